# Notes

## Open questions
- What should a start with `--drop-values` do if standard error can't be written at all, as when its reader has exited? Rule 17 makes no exception for that, but the store can't know until it logs, which is after the change is saved. For now those lines are lost.

## Rules that must always hold
1. A write to an option that's hidden at that moment is refused, and a refused write changes nothing.
2. After any accepted write, every hidden option holds its default.
3. A write never costs me the value of another option that's still visible afterward.
4. A fetch shows me exactly the options that are visible, with their values.
5. A rule set whose visibility conditions depend on each other in a cycle is rejected when it's loaded.
6. Decoding an encoded request or reply gives back the same message.
7. When several of us edit at once, our writes and fetches happen one at a time, and a write that was accepted survives a crash.
8. Unless I pass `--drop-values`, every setting that a fetch showed before a restart is shown with the same value after it, whatever rules file I give.
9. A start that's refused, or that can't listen, costs me no value.
10. A request for one machine, or a copy to it, changes nothing for the fleet or any other machine, and a machine with no own values shows just what the fleet shows.
11. My own value on a machine stays, through fleet writes and restarts, until it's written, released, replaced by a copy or hidden there, or dropped with `--drop-values`.
12. Rules 1 to 9 hold on each machine too, and a release counts as a write. A copy counts as one write of all the source's own values, whose options have to be visible once it's done.
13. After an accepted copy, the target shows each of the source's own values, as its own.
14. A copy happens whole or not at all. No fetch shows a part of one, even after a crash.
15. A store that has said that it's listening never exits, or cuts off a console that it has let in, for lack of memory. After a stop, it starts again with the same rules and memory.
16. Whether a write fits in memory depends on what the store holds now, and not on own values that are gone.
17. Unless the store is killed or crashes, or the disk fails, a start logs every setting that it drops.

## Other rules that a user would notice
- There's no sign-in. Anyone who can reach the address can change any visible option, for the fleet or for any machine.
- A rule reads values, and a hidden option counts as its default. So an option whose rule is still true of that default stays visible and keeps its value.
- Visibility is judged once all of a write's resets are done. An option that would only be hidden partway through keeps its value.
- An option that becomes visible again has its default, or on a machine the fleet's value, and not the value that it had before it was hidden.
- A write to a hidden option is refused as hidden whatever its value is, even the default.
- The reply and the log name a reset only if it changed the option's value. But each own value that a fleet write costs is logged, even one that equals the default.
- A fleet write's reply names only the fleet's resets. The log gives those first, and then the own values that were lost, machine by machine in the list's order. A followed value that it hides on a machine isn't logged for that machine.
- A value that a machine kept as its own stays its own, even if the fleet's comes to equal it again.
- Machine names are compared byte by byte, so `PC1` and `pc1` are two machines. A name that isn't UTF-8 isn't a text, so it gets `ff` and not `e3`.
- A refused release is logged as a refused write. A fetch with a bad machine name is logged as refused too.
- If several of a copy's options would be hidden, the log names only the first, in the order of a fetch. An own value that a copy replaces isn't a reset, and isn't logged.
- A copy that changes nothing is saved like any other, so it too gets `f0` when the disk is full or memory is short.
- Under new rules, an option that's still visible on a machine, but doesn't allow the value that it showed, follows the fleet.
- A dropped own value is listed for its machine even if the same setting is listed for the fleet.
- The log isn't an audit trail. A reset or a dropped value is logged once the change is saved, so a crash or a failing disk just then can leave it out of the log. While the store is serving, lines are also dropped if standard error isn't read in time, and the log says how many. Each field of a line is cut at about 1,000 bytes.
- If two technicians write the same option, the later write wins.
- A fetch lists options in the rules file's order, except that each comes after those that its rule reads. Any of those that would come later move up to just before it, in the order that the rule names them. A write lists its resets in the same order.
- A rule that reads its own option is a cycle.
- A visible option keeps its value when its default changes, whether or not anyone has written it.
- A start drops a setting if a fetch, for the fleet or for a machine, showed it under the saved rules, and a fetch under the new ones would lack it or show another value, even if that value is the old default or the new one.
- A start that would drop a setting exits with 2 and lists each one, unless it has `--drop-values`. That's checked before the address is tried, so without the flag a start that has both faults exits with 2.
- With `--drop-values`, each option that was visible keeps its value if it still exists, is still visible and allows it. The log names just the settings that a refusal would have listed, and going back to the old rules doesn't restore them.
- A start that fails drops no value, unless it has `--drop-values` and it crashes or the disk fails while it's saving the new rules. A data folder is new until a start has listened with it.
- A misspelled key in the rules file is rejected. With `STET_UNKNOWN_KEYS=warn` it's only logged, so a misspelled `visible_when` leaves its option always visible.
- After a kill or a crash, a data file that was cut short can't be told from an unfinished write. The store starts with what's left, and logs any bytes that it sets aside. After a clean stop, it exits with 4.
- A start checks its memory before what it would drop, so one that has both faults exits with 1.
- A full store puts off every write and copy that it doesn't refuse for another reason, even one that would leave fewer own values. Releases make room.
- A start that gets SIGTERM once it has begun to save new rules finishes, says that it's listening, and then exits with 0. Before that, the signal ends it at once.
- A console that has connected keeps its place even if it has sent nothing yet.
- A console is disconnected after 30 minutes without a request, after 10 seconds of silence within one, or if one takes over 30 seconds to arrive.
