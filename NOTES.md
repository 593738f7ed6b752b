# Notes

## Open questions
- **Is an extra write for each `add` acceptable where the caller already makes one?** For now, yes. Extra writes come from saves, not from `add`, so a thousand new records cost no more than one. But a caller that adds a record, links to it from another segment and releases that segment, again and again, now gets two writes each time where it got one. The other choice is to reserve identifiers in blocks, which needs a new saved form, lets indexes skip, and costs an extra write each time for a caller that calls `save_all` after each `add`.

## Rules that must always hold
1. A link always reaches the same record, whether or not it has been rewritten, and whatever has been loaded or released since. A link that was set to a record never reaches another in a later workspace, however the one that set it ended.
2. A saved segment never contains a working offset.
3. A link is rewritten only after it has been followed as often as the threshold says.
4. A pinned segment is never released.
5. Releasing a segment never loses a change, even if the store fails. A store that can't write doesn't stop reading while an unchanged, unpinned segment is loaded.
6. A damaged segment is refused, and never crashes the program or gets into the buffer.
7. A segment that an earlier version saved still loads.
8. A `Record` only ever reads or changes the record that its identifier names, whichever workspace it came from.

## Other rules
- A full buffer releases an unpinned segment by itself.
- An older version needn't read the segments that a newer one saves.
- Only one workspace may use a store at a time, and nothing checks it.
- A segment that was linked to an unsaved record is saved after that record, even if the link has since been pointed elsewhere. If that record can't be saved, nor can the segment.
- Each link has its own counter. It starts again from 0 when the link is set, when it's restored, and when its own segment is released. Counters are never saved.
- A `follow` that fails isn't counted, and nor is one whose load pushes out the link's own segment.
- Counting or rewriting a link doesn't make its segment need saving. A call of `edit_data` does, even if it changes nothing.
- A link may name a record that doesn't exist yet. Following it fails until the record does.
- Records are never removed or resized, and `create` refuses a segment that exists.
- Releasing a segment that isn't loaded does nothing. Releasing a pinned one fails, and so does unpinning one that has no pin.
- A segment that's missing, damaged or too large for a frame pushes no other segment out.
- Following a rewritten link doesn't count as a use of its target's segment, when one is chosen to make room. Reading the target, or following its links, does.
