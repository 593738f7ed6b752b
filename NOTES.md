# Notes

## Rules that must always hold
1. A link only ever reaches the record that it was set to, whether or not it has been rewritten, and whatever has been loaded or released since.
   - It reaches that record until the record is removed, or thrown away by `revert`. Then it reaches none, unless the removal is reverted or lost unsaved.
   - In a later workspace, it's empty or names a target that this very link once had, and it never reaches another record. That's so however the last workspace ended, whichever saves failed, and whatever was reverted, reopened or cut off by a power failure.
2. A `Record` only ever reads or changes the record that its identifier names, whichever workspace it came from. Like a link, it reaches none while that record is removed.
3. Once `save_all`, or a `release` of its segment, has succeeded, a power cut never gives a record's identifier to another. So those two calls fail while the store can't make an unfinished write safe.
4. A saved segment never contains a working offset.
5. A link is rewritten only after it has been followed as often as the threshold says.
6. A pinned segment is never released.
7. Releasing a segment never loses a change, even if the store fails.
8. `revert` writes no segment, and nor does a session that only reads. Apart from the failures in rule 3, both work while the disk takes no change. In any session, a store that can't write doesn't stop reading while an unpinned segment that needs no saving is loaded.
9. Removing or resizing a record, or reverting a segment, changes no other record's identifier, data or link targets, in the buffer or in the store, and loses none of their unsaved changes.
10. Data and links that `revert` threw away never come back, in the buffer or in the store.
11. A damaged segment is refused, and never crashes the program or gets into the buffer.
12. A segment that an earlier version saved still loads.
13. A program with no claims of its own can be released, whichever of the package's calls it makes.

## Other rules
**Links**
- A link may name a record that doesn't exist yet. Following it fails until the record does.
- A link's count starts again from 0 when the link is set, when it's restored, and when its own segment is released. Counts are never saved.
- A `follow` that fails isn't counted, and nor is one whose load pushes out the link's own segment.
- When a `remove`, a `resize` or a `revert` restores a segment's links, each link from that segment counts from 0 again, but a link into it from another that isn't rewritten yet keeps its count. A call that fails in a loaded segment restores nothing.

**Saving**
- Counting or rewriting a link doesn't make its segment need saving. A call of `edit_data` does, even if it changes nothing, and so does a `resize` to the shape that the record already has.
- A segment that was linked to an unsaved record is saved after that record, even if the link has since been pointed elsewhere, or the record has been removed or thrown away. If that record can't be saved, nor can the segment.

**Segments**
- `create` refuses a segment that exists, even if all of its records have been removed.
- Releasing a segment that isn't loaded does nothing but settle the store, if the segment is in doubt. Releasing a pinned one fails, and so does unpinning one that has no pin.
- If the store has lost a segment whose records it had taken, `revert` fails with `:no_such_segment` and changes nothing.
- A segment that's missing, damaged or too large for a frame pushes no other segment out.
- For making room, a call that fails still uses each segment that it found or loaded. A `revert` only uses one that had changes to throw away. `unpin`, saving and the calls that report on the buffer use none.
