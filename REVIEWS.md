# Reviews

## 2027-01-07, of ded5ba3

Two bugs, both in a store whose memory is full. Neither was seen to lose a value or to show a wrong one.

### Bugs

**1. A store that has been filled until it answers `f0` crashes, and can crash again after a restart.**

Input:
1. Give it 10,000 options, `option_0` to `option_9999`. Each is always visible, and is a choice of `choice_0` to `choice_3` with the default `choice_0`. Start it with `STET_MEMORY=200M`.
2. Write `choice_1` for each option on `m0`, which takes a minute or two.
3. Copy `m0` to `m1`, `m2` and so on, until a copy gets `f0`. That was the one to `m88`.
4. Release `option_0`, `option_1` and so on, on `m1`, five a second.

Right answer: it goes on serving, and SIGTERM stops it with 0. README.md says that a write or a copy that doesn't fit gets `f0`, and that a release is never put off for lack of memory. It has no exit code 101.

What it did: after 20 seconds of releases it exited by itself with 101, and logged `task stopped: Memory` and `stopped: the long-running work that it started was stopped`. Started again with the same memory, it did so again after 13 seconds. With more memory it ran, and had all its machines. These were filled in the same way:

| `STET_MEMORY` | Options | Choices | Step 4 | After a restart, and 20 seconds more of releases |
|-|-|-|-|-|
| 200M | 10,000, with names and choices of 100 bytes | 2 | exited with 101 | exited with 101 before it answered one fetch |
| 256M | 10,000 | 8 | exited with 101 | exited with 101 |
| 128M | 5,000 | 8 | exited with 101 | ran, but SIGTERM ended it with 101 |
| 1G | 10,000 | 40 | exited with 101 | ran |
| 512M | 10,000 | 16 | ran for 90 seconds | ran |

No release is needed: at the first row's sizes, SIGTERM straight after the `f0` ends it with 101 too.

**2. Such a store cuts off consoles that it has let in, in the middle of a fetch.**

Input: fill a store of the first row's sizes, which takes 36 machines. Then have two consoles each fetch `m1` ten times, at once.

Right answer: each fetch gets its settings, or `f0`. README.md says that half of the memory is for consoles, so ten fit here, and it names only a console that doesn't fit as being disconnected.

What it did: one of the two was disconnected with no reply, and the log had `task stopped: Memory`. Of eight consoles, six were. With 29 machines, eight consoles got every reply.

### For the owner to decide

Each of these was tried. README.md or NOTES.md names most of them, and they may be what you want.

- **One fleet write that's too large stops all writes until a restart.** With 100M, 2,000 written options under one flag, and 1,000 machines that have that flag as their own, turning off the fleet's flag got `f0`. So did every small write after it.
- **The store can take ten times `STET_MEMORY`.** With 9,999 options, that write took 994 MB of a limit of 100M before it got `f0`. A container with that limit would probably kill the store, which wasn't tried. A kill during the write lost nothing.
- **A full store refuses the writes that would empty it.** A fleet write that would hide every own value gets `f0`. A start that only adds an option exits with 1.
- **A store that's given too little memory for its data still says that it's listening.** With 70M for 70 MB of data, a request for the list had no reply after 400 seconds.
- **One fleet write can hold up every console.** Hiding 10,000 own values on each of 1,000 machines took 18 seconds.
- **Anyone who can reach the address can change anything, or keep the technicians out.** With 1G and 10,000 options, 52 consoles that had each sent one request kept out the next. They may stay idle for 30 minutes.
- **After a kill, a data file that's cut short loses accepted writes.** A `boot_delay` of 45 came back as 5. The store started, and logged only that it had set some bytes aside.
- **Replacing the data folder under a running store can lose an accepted write.** After the folder was moved and a copy put in its place, one more write got `82 00`, and a restart didn't have it. Three seconds later, writes got `f0`.
- **A start whose data folder is missing serves the defaults,** with a warning in the log, unless `DATA_THERE=1` is set.
- **With `STET_UNKNOWN_KEYS=warn`, a misspelled `visible_when` lets anyone write an option that should be hidden.**
- **The log can miss most refusals.** While standard error wasn't being read, it kept about 14,000 of 50,000, and said how many it had left out.
- **A copy is refused with `e0` if the target's own value would hide a copied option.** That's the open question in NOTES.md. The reply doesn't say which value to release, and only the log gives a hint.

### What else was tried, with no bug found

- A separate model, written from README.md and the tickets, against the built server: 400 random rule sets and 192,000 writes, releases and copies, with kills, clean stops and changes of rules. Replies, fetches, their order, logged resets and dropped settings all agreed.
- 50 odd rules files, with repeated and misspelled keys, nulls, 64-bit limits, choices that look like numbers, and deep nesting. Also a chain and a cycle of 10,000 options, a million comparisons, and a file of 96 MB.
- Bad and oversized frames, names with line breaks, a bad request among 5,000 good ones, and consoles that hang up straight after a write.
- 16 consoles copying to one machine and fetching it, through kills and stops. None of 107,000 fetches showed a part of a copy. Also SIGTERM during a slow fleet write, which still logged every reset.
- Data files that were removed, emptied, cut or damaged, a folder reached through a link, two stores on one folder, and a file that couldn't grow.

## 2027-01-07, of 6d5812b

The code is the same as in the review above, and this one looked where that didn't. It found two bugs, both in stores that are given little memory but hold few settings. Neither was seen to lose a value or to show a wrong one.

### Bugs

**1. A new store, with no machines, can say that it's listening and then crash, at every start.** This may be bug 1 above. If so, the store doesn't have to be full, so a fix should be tried on this input too.

Input: give it 10,000 options, `option_0` to `option_9999`. Each is always visible, and is a choice of `choice_0` to `choice_39` with the default `choice_0`. That's a file of 6 MB. Start it with `STET_MEMORY=96M` and no data, and send nothing.

Right answer: it serves, or else refuses to start and exits with 1, as it does with 64M. README.md allows 10,000 options, says that a write which doesn't fit gets `f0`, and has no exit code 101.

What it did: it printed `listening on`, and 0.1 seconds later it logged `task stopped: Memory` and exited with 101. It did that on three starts out of three. These were new stores too, and none ever answered `f0`:

| `STET_MEMORY` | Choices | Five fleet writes a second, for 90 seconds | SIGTERM |
|-|-|-|-|
| 128M | 40 | exited with 101 at the third write | |
| 64M | 16 | ran | exited with 101 |
| 32M | 4 | ran | exited with 101 |
| 160M | 40 | ran | exited with 0 |

**2. Own values that a fleet write has hidden still take up memory, until a nearly empty store refuses writes.**

Input: the flags `course` and `advanced` are true by default. The flags `option_0` to `option_999` are false by default, and visible when `advanced` is true. Start it with `STET_MEMORY=64M`, and repeat this round:
1. Write the fleet's `advanced` true.
2. On `m0`, write `course` false, and each of the 1,000 options true.
3. Copy `m0` to 20 machines that haven't been used yet.
4. Write the fleet's `advanced` false. That leaves each machine one own value, `course`.

Right answer: all 49 rounds are accepted. README.md says that only own values are kept, and that each takes up to about 500 bytes. There are never more than 22,000, which would be 11 MB.

What it did: the first `f0` came in round 30 or 31, after about 35 seconds, with `memory is full` in the log. After 30 rounds it held 601 own values and took 53 MB. Some requests were accepted after that, but round 31 was tried twice more, 70 seconds apart, and got `f0` each time. After a restart with the same memory, it took 6 MB and the other 19 rounds were accepted. With 256M, 5,000 options and 100 machines in a round, it got `f0` in the third.

### For the owner to decide

Each of these was tried, and may be what you want.

- **A backup that's copied from a running store can be stale or unusable.** Of 2,858 copies made during heavy writing, four exited with 4. Two started without the last 200 or so writes that had been accepted before the copy began, and logged only that some bytes were set aside. README.md doesn't say to stop the store first.
- **Stopping a start that has `--drop-values` can drop the values and leave most of them out of the log.** SIGTERM came before it had said that it was listening. A million own values were gone, the log named under 2,000, and the next start named none. A start that failed under `ulimit -n 8` dropped its values too, and exited with 102.
- **A console that sends a very large batch before it reads any reply stalls, and is cut off a minute later.** 100,000 fetches were all answered, but of 300,000 about 4,000 were. README.md lets a console send several without waiting, and neither it nor NOTES.md gives this limit.
- **A store whose standard output is closed or full serves as usual, but SIGTERM ends it with 101.**

### What else was tried, with no bug found

- Upgrades from real builds of the versions without machines (2495125) and without copies (8a255b4), after a stop and after a kill. Going back, after a start that was refused, couldn't listen or served, did what README.md says.
- Stores at eight levels of fill, each given a fleet write that hides nearly every own value, and a start with new rules. Also 12 consoles at work while a write was undone for lack of memory, and then a kill or a stop. Every accepted change was kept, no `f0` left a trace, and no release was put off.
- Fleet writes that cost up to 10 million own values, with SIGTERM during the write or during its logging. Up to 3 million, also a console that resets its connection, and a log that goes to a pipe. Every reset was logged.
- Padded and overflowing varints, control characters in logged names, consoles that close only their sending side, a flood of refusals beside a working console, and the 30 minutes of idleness on a real clock.
- Rules files that are doubled, nested, empty, cut short or UTF-16, that have a byte order mark or CRLF, or that come through a link or a named pipe. Also 1,000 options that each name 100 of 500 hardware models, on 1,000 machines.
- Misspellings of `--drop-values`, bad environment variables, closed standard streams, SIGINT and SIGHUP, and a data folder that holds other files with similar names.
