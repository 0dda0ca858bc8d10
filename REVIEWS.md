# Reviews

## 2027-01-07, of ded5ba3

Two bugs, both in a store whose memory is full. Neither was seen to lose a value or to show a wrong one.

### Bugs

**1. A store that has been filled until it answers `f0` crashes, and can crash again after a restart.**

Input:
1. Give it 10,000 options, `option_0` to `option_9999`. Each is always visible, and is a choice of `choice_0` to `choice_3` with the default `choice_0`. Start it with `STET_MEMORY=200M`.
2. Write `choice_1` for each option on `m0`, which takes a minute or two.
3. Copy `m0` to `m1`, `m2` and so on, until a copy gets `f0`. That was the one to `m88`.
4. Release `option_0`, `option_1` and so on, on `m1`, five a second.

Right answer: it goes on serving, and SIGTERM stops it with 0. README.md says that a write or a copy that doesn't fit gets `f0`, and that a release is never put off for lack of memory. It has no exit code 101.

What it did: after 20 seconds of releases it exited by itself with 101, and logged `task stopped: Memory` and `stopped: the long-running work that it started was stopped`. Started again with the same memory, it did so again after 13 seconds. With more memory it ran, and had all its machines. These were filled in the same way:

| `STET_MEMORY` | Options | Choices | Step 4 | After a restart, and 20 seconds more of releases |
|-|-|-|-|-|
| 200M | 10,000, with names and choices of 100 bytes | 2 | exited with 101 | exited with 101 before it answered one fetch |
| 256M | 10,000 | 8 | exited with 101 | exited with 101 |
| 128M | 5,000 | 8 | exited with 101 | ran, but SIGTERM ended it with 101 |
| 1G | 10,000 | 40 | exited with 101 | ran |
| 512M | 10,000 | 16 | ran for 90 seconds | ran |

No release is needed: at the first row's sizes, SIGTERM straight after the `f0` ends it with 101 too.

**2. Such a store cuts off consoles that it has let in, in the middle of a fetch.**

Input: fill a store of the first row's sizes, which takes 36 machines. Then have two consoles each fetch `m1` ten times, at once.

Right answer: each fetch gets its settings, or `f0`. README.md says that half of the memory is for consoles, so ten fit here, and it names only a console that doesn't fit as being disconnected.

What it did: one of the two was disconnected with no reply, and the log had `task stopped: Memory`. Of eight consoles, six were. With 29 machines, eight consoles got every reply.

### For the owner to decide

Each of these was tried. README.md or NOTES.md names most of them, and they may be what you want.

- **One fleet write that's too large stops all writes until a restart.** With 100M, 2,000 written options under one flag, and 1,000 machines that have that flag as their own, turning off the fleet's flag got `f0`. So did every small write after it.
- **The store can take ten times `STET_MEMORY`.** With 9,999 options, that write took 994 MB of a limit of 100M before it got `f0`. A container with that limit would probably kill the store, which wasn't tried. A kill during the write lost nothing.
- **A full store refuses the writes that would empty it.** A fleet write that would hide every own value gets `f0`. A start that only adds an option exits with 1.
- **A store that's given too little memory for its data still says that it's listening.** With 70M for 70 MB of data, a request for the list had no reply after 400 seconds.
- **One fleet write can hold up every console.** Hiding 10,000 own values on each of 1,000 machines took 18 seconds.
- **Anyone who can reach the address can change anything, or keep the technicians out.** With 1G and 10,000 options, 52 consoles that had each sent one request kept out the next. They may stay idle for 30 minutes.
- **After a kill, a data file that's cut short loses accepted writes.** A `boot_delay` of 45 came back as 5. The store started, and logged only that it had set some bytes aside.
- **Replacing the data folder under a running store can lose an accepted write.** After the folder was moved and a copy put in its place, one more write got `82 00`, and a restart didn't have it. Three seconds later, writes got `f0`.
- **A start whose data folder is missing serves the defaults,** with a warning in the log, unless `DATA_THERE=1` is set.
- **With `STET_UNKNOWN_KEYS=warn`, a misspelled `visible_when` lets anyone write an option that should be hidden.**
- **The log can miss most refusals.** While standard error wasn't being read, it kept about 14,000 of 50,000, and said how many it had left out.
- **A copy is refused with `e0` if the target's own value would hide a copied option.** That's the open question in NOTES.md. The reply doesn't say which value to release, and only the log gives a hint.

### What else was tried, with no bug found

- A separate model, written from README.md and the tickets, against the built server: 400 random rule sets and 192,000 writes, releases and copies, with kills, clean stops and changes of rules. Replies, fetches, their order, logged resets and dropped settings all agreed.
- 50 odd rules files, with repeated and misspelled keys, nulls, 64-bit limits, choices that look like numbers, and deep nesting. Also a chain and a cycle of 10,000 options, a million comparisons, and a file of 96 MB.
- Bad and oversized frames, names with line breaks, a bad request among 5,000 good ones, and consoles that hang up straight after a write.
- 16 consoles copying to one machine and fetching it, through kills and stops. None of 107,000 fetches showed a part of a copy. Also SIGTERM during a slow fleet write, which still logged every reset.
- Data files that were removed, emptied, cut or damaged, a folder reached through a link, two stores on one folder, and a file that couldn't grow.
