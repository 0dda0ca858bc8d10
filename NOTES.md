# Notes

## Open questions
- **Does each machine have its own settings?** SPEC.md speaks of a fleet, but never of naming a machine. So a store holds one setup, which the whole fleet shares. Run a store for each group of machines that has to differ.
- **Does hiding an option hide the options whose rules read it?** SPEC.md's first line says that it "reverts everything that depends on it", and its details say "anything hidden by that reset". The store follows the details: a rule reads values, and a hidden option counts as its default. So an option whose rule is still true of that default stays visible and keeps its value. To hide it too, repeat the first option's rule in its own.
- **Who may connect?** SPEC.md has no sign-in, so there's none. Anyone who can reach the address can change any visible option.

## Rules that must always hold
1. A write to an option that's hidden at that moment is refused, and a refused write changes nothing.
2. After any accepted write, every hidden option holds its default.
3. A write never costs me the value of another option that's still visible afterward.
4. A fetch shows me exactly the options that are visible, with their values.
5. A rule set whose visibility conditions depend on each other in a cycle is rejected when it's loaded.
6. Decoding an encoded request or reply gives back the same message.
7. When several of us edit at once, our writes and fetches happen one at a time, and a write that was accepted survives a crash.
