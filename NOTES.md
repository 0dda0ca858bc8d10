# Notes

## Open questions
- **Does each machine have its own settings?** SPEC.md speaks of a fleet, but never of naming a machine. So a store holds one setup, which the whole fleet shares. Run a store for each group of machines that has to differ.
- **Does hiding an option hide the options whose rules read it?** SPEC.md's first line says that it "reverts everything that depends on it", and its details say "anything hidden by that reset". The store follows the details: a rule reads values, and a hidden option counts as its default. So an option whose rule is still true of that default stays visible and keeps its value. To hide it too, repeat the first option's rule in its own.
- **Who may connect?** SPEC.md has no sign-in, so there's none. Anyone who can reach the address can change any visible option.
- **Should a start ask before it drops values?** Today it doesn't, so one start with the wrong rules file, even `[]`, loses every setting that doesn't fit it, and only the log has them. It could refuse to start unless a flag allows that.
- **Should a new default reach an option that nobody has written?** Today a visible option keeps its old default, so changing `secure_chip`'s default to true turns nothing on. The store could instead remember which options were written.
- **How many consoles must fit?** Each is counted as if it held the largest reply. So with 10,000 options, about 50 fit for each GB of memory, even if they're idle. The next is disconnected with no reply. The store could instead set memory aside for each reply, and tell a console that doesn't fit to try later.
- **Must the log have every reset?** Today it can miss some (see below), so it isn't an audit trail. For that, they'd have to be saved with the settings.

## Rules that must always hold
1. A write to an option that's hidden at that moment is refused, and a refused write changes nothing.
2. After any accepted write, every hidden option holds its default.
3. A write never costs me the value of another option that's still visible afterward.
4. A fetch shows me exactly the options that are visible, with their values.
5. A rule set whose visibility conditions depend on each other in a cycle is rejected when it's loaded.
6. Decoding an encoded request or reply gives back the same message.
7. When several of us edit at once, our writes and fetches happen one at a time, and a write that was accepted survives a crash.

## Other rules that a user would notice
- Visibility is judged once all of a write's resets are done. An option that would only be hidden partway through keeps its value.
- An option that becomes visible again has its default, and not the value that it had before it was hidden.
- A write to a hidden option is refused as hidden whatever its value is, even the default.
- The reply and the log name a reset only if it changed the option's value.
- A reset or a dropped value is logged once the change is saved, so a crash or a failing disk just then can leave it out of the log. While the store is serving, lines are also dropped if standard error isn't read in time, and the log says how many. A line is cut at about 1,000 bytes.
- If two technicians write the same option, the later write wins.
- A fetch lists options in the rules file's order, except that each comes after those that its rule reads. Any of those that would come later move up to just before it, in the order that the rule names them. A write lists its resets in the same order.
- A rule that reads its own option is a cycle.
- When the store starts with changed rules, each option that was visible keeps its value if it still exists, is still visible and allows it, even if its default has changed. Any other value is dropped, and going back to the old rules doesn't restore it. It's logged unless the option still has that value as its default.
- A start that fails drops no value, unless it crashes or the disk fails while it's saving the new rules. A data folder is new until a start has listened with it.
- A misspelled key in the rules file is rejected. With `STET_UNKNOWN_KEYS=warn` it's only logged, so a misspelled `visible_when` leaves its option always visible.
- After a kill or a crash, a data file that was cut short can't be told from an unfinished write. The store starts with what's left, and logs any bytes that it sets aside. After a clean stop, it exits with 4.
- After a kill or a crash, a different build of the store exits with 2. Start the old build and stop it with SIGTERM first, or set `DATA_NEW_RULES=1` for one start.
- A console is disconnected after 30 minutes without a request, after 10 seconds of silence within one, or if one takes over 30 seconds to arrive.
