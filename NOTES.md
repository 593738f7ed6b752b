# Notes

## Open questions
- **Must a link keep its target if the program stops without `save_all`?** For now, no, whether it crashes or just drops the workspace. Making room can save a link to a new record before that record's segment is saved. The next record added there gets the same identifier, so the link reaches the wrong record, with no error. A store that commits after `save_all` closes the gap. The package could instead save a link's new targets first, but a release would then write other segments, pinned ones too, and a crash could still part two that link to each other. Or it could never reuse an identifier, which needs a new saved form, and a write before records are added.
- **May the package release a segment by itself?** SPEC.md has the caller release segments, but also loads on demand into a fixed buffer. For now, a load that finds the buffer full releases an unpinned segment that hasn't been used lately, saving it first if it has changed. The other choice is to fail, and have every caller release one and try again.
- **Does an older program have to read what this one saves?** For now, no. Segments are saved in a more compact form than the first version's, which refuses them as damaged. Its own segments still load.
- **Should a second workspace on one store be refused?** For now, only one may use a store at a time, and nothing checks it. Two would give out the same identifiers, and the later save would replace the other's records. A check would need a lock or a conditional write in `Store`.

## Rules that must always hold
1. A link always reaches the same record, whether or not it has been rewritten, and whatever has been loaded or released since. In a later workspace, that needs the target to have been saved (see the first question).
2. A saved segment never contains a working offset.
3. A link is rewritten only after it has been followed as often as the threshold says.
4. A pinned segment is never released.
5. Releasing a segment never loses a change, even if the store fails. A store that can't write doesn't stop reading while an unchanged, unpinned segment is loaded.
6. A damaged segment is refused, and never crashes the program or gets into the buffer.
7. A segment that an earlier version saved still loads.
8. A `Record` only ever reads or changes the record that its identifier names, whichever workspace it came from.

## Other rules
- Each link has its own counter. It starts again from 0 when the link is set, when it's restored, and when its own segment is released. Counters are never saved.
- A `follow` that fails isn't counted, and nor is one whose load pushes out the link's own segment.
- Counting or rewriting a link doesn't make its segment need saving. A call of `edit_data` does, even if it changes nothing.
- A link may name a record that doesn't exist yet. Following it fails until the record does.
- Records are never removed or resized, and `create` refuses a segment that exists.
- Releasing a segment that isn't loaded does nothing. Releasing a pinned one fails, and so does unpinning one that has no pin.
- A segment that's missing, damaged or too large for a frame pushes no other segment out.
- Following a rewritten link doesn't count as a use of its target's segment, when one is chosen to make room. Reading the target, or following its links, does.
