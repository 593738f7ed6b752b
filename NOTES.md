# Notes

## Open questions
None.

## Rules that must always hold
1. A link always reaches the same record, whether or not it has been rewritten, and whatever has been loaded or released since, until that record is removed or thrown away by `revert`. A link that was set to a record never reaches another in a later workspace, however the one that set it ended, whichever saves failed, and whatever was reverted, reopened or cut off by a power failure.
2. A saved segment never contains a working offset.
3. A link is rewritten only after it has been followed as often as the threshold says.
4. A pinned segment is never released.
5. Releasing a segment never loses a change, even if the store fails. A store that can't write doesn't stop reading while an unchanged, unpinned segment is loaded.
6. A damaged segment is refused, and never crashes the program or gets into the buffer.
7. A segment that an earlier version saved still loads.
8. A `Record` only ever reads or changes the record that its identifier names, whichever workspace it came from.
9. A link or a `Record` to a removed record never reaches any record, unless the removal was reverted or lost unsaved.
10. Removing or resizing a record changes no other record's identifier, data or link targets, in the buffer or in the store.
11. Room that's given up can always be used again, while the segment has indexes left.
12. Wherever a workspace stops, each saved link is empty or names a target that this very link once had.
13. Data and links that `revert` threw away never come back, in the buffer or in the store.
14. Reverting a segment changes no other segment's records, data or link targets, and loses none of their unsaved changes.
15. Once `save_all`, or a `release` of its segment, has succeeded, a power cut never gives a record's identifier to another.
16. `revert` writes no segment, and nor does a session that only reads. Both work while the disk takes no change. Only rule 15 comes first: `save_all` and `release` fail while the store can't make an unfinished write safe.
17. A program with no claims of its own can be released, whichever of the package's calls it makes.

## Other rules
- An older version needn't read the segments that a newer one saves.
- A store that has only `read` and `write` still compiles, and gets the calls that it always did.
- Only one workspace may use a store at a time, and nothing checks it.
- A segment that was linked to an unsaved record is saved after that record, even if the link has since been pointed elsewhere. If that record can't be saved, nor can the segment. That goes for a record that was added and then removed or thrown away, too.
- A caller that adds a record, links to it from another segment and releases that segment gets two writes each time. The owner has accepted that.
- Each link has its own counter. It starts again from 0 when the link is set, when it's restored, and when its own segment is released. Counters are never saved.
- A `remove` or a `resize` that succeeds does to links what releasing the segment would, and so does a `revert` of a segment with unsaved changes. Each link from the segment is restored and counts from 0 again, and so does each rewritten link into it. A link from another segment that isn't rewritten yet keeps its count. One that fails in a loaded segment restores nothing.
- A `resize` to the shape that the record already has is a change like any other.
- A record that `revert` throws away counts as removed, so its identifier never goes to another. The owner has accepted that it still uses up an index, and needs a write. Until that's been saved, its segment isn't an unchanged one for rule 5, and nor is a reverted segment that has never been saved. But a second `revert` finds no unsaved changes in either.
- `revert` goes back to whatever the store has, even if the write that left it there failed, or was the first of two.
- If the store has lost a segment whose records it had taken, `revert` fails with `:no_such_segment` and changes nothing.
- A `follow` that fails isn't counted, and nor is one whose load pushes out the link's own segment.
- Counting or rewriting a link doesn't make its segment need saving. A call of `edit_data` does, even if it changes nothing.
- A link may name a record that doesn't exist yet. Following it fails until the record does.
- `create` refuses a segment that exists, even if all of its records have been removed.
- Releasing a segment that isn't loaded does nothing but settle the store, if the segment is in doubt. Releasing a pinned one fails, and so does unpinning one that has no pin.
- A segment that's missing, damaged or too large for a frame pushes no other segment out.
- For making room, a call that fails still uses each segment that it found or loaded. A `revert` only uses one that had changes to throw away. `unpin`, saving and the calls that report on the buffer use none.
