# Notes

## Rules that must always hold
These hold for the fleet and on each machine. A release counts as a write. A copy counts as one write of all the source's own values, whose options have to be visible once it's done.

1. A write to an option that's hidden at that moment is refused, and a refused write changes nothing.
2. After any accepted write, every hidden option holds its default.
3. A write never costs me the value of another option that's still visible afterward. My own value on a machine stays my own, through fleet writes and restarts, until it's written, released, replaced by a copy or hidden there, or dropped with `--drop-values`.
4. A fetch shows me exactly the options that are visible, with their values. A machine with no own values shows just what the fleet shows.
5. A rule set whose visibility conditions depend on each other in a cycle is rejected when it's loaded. A rule that reads its own option is a cycle.
6. Decoding an encoded request or reply gives back the same message.
7. When several of us edit at once, our writes and fetches happen one at a time, so the later of two writes to an option wins. A write that was accepted survives a crash.
8. Unless I pass `--drop-values`, every setting that a fetch showed before a restart is shown with the same value after it, whatever rules file I give. A start that's refused, or that can't listen, costs me no value even with that flag. Nor does one that fails in another way, unless it has the flag and it crashes or the disk fails while it's saving the new rules.
9. A start logs every setting that it drops, unless the store is killed or crashes, or the disk fails. The other exception is a standard error that can't be written at all: a start with `--drop-values` then still drops the values, and those lines are lost.
10. A request for one machine, or a copy to it, changes nothing for the fleet or any other machine.
11. A copy happens whole or not at all. Once it's accepted, the target shows each of the source's own values as its own, and no fetch shows a part of one, even after a crash.
12. A store that has said that it's listening never exits, or cuts off a console that it has let in, for lack of memory. After a stop, it starts again with the same rules and memory.
13. Whether a write fits in memory depends on what the store holds now, and not on own values that are gone.

## Other rules that a user would notice

### Writes and fetches
- Visibility is judged once all of a write's resets are done. An option that would only be hidden partway through keeps its value.
- A fetch lists options in the rules file's order, except that each comes after those that its rule reads. Any of those that would come later move up to just before it, in the order that the rule names them. A write lists its resets in the same order, and a fleet write's reply names only the fleet's.
- Machine names are compared byte by byte, so `PC1` and `pc1` are two machines. A name that isn't UTF-8 isn't a text, so it gets `ff` and not `e3`.
- When the memory or the disk is full, every write and copy that isn't refused for another reason gets `f0`, even one that would change nothing or leave fewer own values.
- A console is disconnected after 30 minutes without a request, after 10 seconds of silence within one, or if one takes over 30 seconds to arrive. Until then it keeps its place, even if it has sent nothing yet.

### The log
- The log names a reset only if it changed the option's value. But each own value that a fleet write costs is logged, even one that equals the default. Those come after the fleet's resets, machine by machine in the list's order. A followed value that it hides on a machine isn't logged for that machine.
- A refused release is logged as a refused write. A fetch with a bad machine name is logged as refused too.
- If several of a copy's options would be hidden, the log names only the first, in the order of a fetch. An own value that a copy replaces isn't a reset, and isn't logged.
- A reset or a dropped value is logged once the change is saved, so a crash or a failing disk just then can leave it out. While the store is serving, lines are also dropped if standard error isn't read in time, and the log says how many. Each field of a line is cut at about 1,000 bytes.

### Starting
- A start checks its memory, then what it would drop, and then its address. The first fault decides its exit code.
- A data folder is new until a start has listened with it.
- A misspelled key in the rules file is rejected. With `STET_UNKNOWN_KEYS=warn` it's only logged, so a misspelled `visible_when` leaves its option always visible.
- After a kill or a crash, a data file that was cut short can't be told from an unfinished write. The store starts with what's left, and logs any bytes that it sets aside. After a clean stop, it exits with 4.
- A start that gets SIGTERM once it has begun to save new rules finishes, says that it's listening, and then exits with 0. Before that, the signal ends it at once.
