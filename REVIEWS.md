# Reviews

## 2027-01-08, at c3d7aa9

### Bug: after a failed save and a `revert`, a `save_all` can succeed and still lose the record
**Input.** Use demo/main.stet's `FolderStore` with 2 frames, on the `FakeDisk` of demo/main.tests.
1. Create 1 and 2, add "wheel" with one link to 1, and `save_all`.
2. Add "spoke" to 2. It's 2:0.
3. Call `save_all` with `Disk.syncs_before_failure = 1`. It fails, after the file has been renamed but before its folder has been synced. Set that back to none.
4. `revert(2)`. The spoke is still there, as NOTES.md allows.
5. `save_all`, which succeeds.
6. Cut the power by `Disk.restart(0)`, open a new workspace, and add "saddle" to 2.

**Right answer.** 2:0 is the spoke, and the saddle is 2:1. README.md says that an identifier is permanent, and can be kept, once `save_all` has succeeded. The store did what `Store` asks, since its failed write left either the old bytes or the new.

**What it did.** Step 5 didn't touch the disk. The spoke was lost, and its handle gave "saddle", with no error.

**A saved link goes wrong too,** against rule 1 of NOTES.md. Also point the wheel's link at the spoke in step 2, and cut the power during step 5, by `Disk.power_loss_after = 5` and `Disk.restart(9)`. The link should be empty or give "spoke". It gave "saddle".

Without step 4, the answers were right at every power cut that I tried.

### For the owner to decide
README.md or NOTES.md names each of these, so I don't count them as bugs. I saw each happen.
- **A pin doesn't keep a trial from being saved.** With 2 frames, pin 2, add a spoke to it, link to that from 1, empty the link, and revert 2. As a second trial, remove a saved rim from 2. Creating 3 then pushes 1 out, which writes 2 as well. `revert(2)` succeeds, but the rim is gone for good, and nothing tells the caller so.
- **Reverting after a failed save can keep half of a change.** Add "left" to 1 and "right" to 2, link each to the other, and let `save_all` fail on its second write. After reverting both, "left" is there with an empty link, and "right" is gone.
- **Reverting an `add` doesn't let reading go on while the disk is full.** With 2 frames, add a record to each of two saved segments, refuse writes, and revert both. Finding a record in a third gives the store's failure. This and the next belong to the open question in NOTES.md.
- **Canceled trials use a segment up.** After 131 reverted trials of 500 records and one of 36, a segment with no living record refuses `add` with `:segment_full`.
- **Emptying a large segment takes minutes.** Removing 65,536 records in order of index took 25 s with 48 bytes of data in each, and 303 s with 1,000. Adding and saving them took 0.2 s at most.
- **A handle to a record that was lost unsaved reads a stranger.** Add "spoke", drop the workspace, and add "saddle" in the next. The spoke's handle gives "saddle".
- **Two workspaces on one folder lose records without an error.** Each added a record to one segment and saved it. The first one's handle then gave the second one's data.

### What else I tried, and found nothing wrong in
- README.md's example, from a separate program that adds the package.
- Six million random calls in a built program, against a model and a reader of the saved form that I wrote in Python. They had 1 to 9 frames of 16 bytes to 8 KiB, segment numbers up to 2^32 - 1, data that looks like links, old handles, failed reads and writes, lost replies and unsaved stops. All answers agreed, and so did 308,000 writes. `rewritten_count` was exact after each of 281,000 reverts.
- Reverting either end of a record's 65,534, 65,535, 65,536 and 200,000 rewritten links, and reverting with a threshold of 16,384.
- Saving 2,000 new segments that all link to each other, and a ring of 200,000, with some reverted first. Each took under a second.
- A saved segment cut short at every length, and then put back.

I didn't run slow/largest_buffer.stet.

### What's called proved
In a copy, I made these five slips together, and `stet prove` still passed. The committed code has none of them. README.md now lists each as not proved.
- `revert` empties a segment that the store has lost.
- After a `revert` to the first version's form, the indexes that were thrown away aren't saved.
- A segment in that form loads with a wrong checksum.
- Every load marks its segment as changed.
- The buffer has one frame of 16 bytes, whatever the options say.

## 2027-01-08, a second review, at fb1450c

### Bug: a program that calls `remove` or `resize` can't be released
**Input.** With stet 20270105-b000e3838:
1. Run `stet new app tool`, and in it, `stet add PATH/TO/THIS/FOLDER local/swizzle`.
2. Delete src/rules.stet, src/main.tests and the files in test/, and put README.md's example in src/main.stet.
3. Add `model.remove(spoke)` or `model.resize(wheel, 2, 5)` before its `save_all`.
4. Run `stet release`.

**Right answer.** It releases out/main, as it does without step 3, or with `model.revert(2)` there. SPEC.md asks for a package that other programs import, and this program has no claims of its own.

**What it did.** "release: FAILED: the claim at deps/local.swizzle/spec/layout.stet:119 isn't proved", since the search reached its limit in `Layout.with_shape`. Both calls failed so with an empty `STET_CACHE` too. With `remove`, running `stet prove deps` or copying in the package's proofs/found/ didn't help. Yet `stet build` and `stet prove deps` pass in that program, and so does the package's own `stet release`.

### Bug: after a failed save and a reopening, a saved link can reach the wrong record
This is like the first review's bug, but needs no `revert`.

**Input.** Use demo/main.stet's `FolderStore` with 2 frames, on the `FakeDisk` of demo/main.tests.
1. Create 1 and 2, add "wheel" with one link to 1, and `save_all`.
2. Add "spoke" to 2, and call `save_all` with `Disk.syncs_before_failure = 1`. It fails. Set that back to none.
3. Drop the workspace and open another, with no power cut. Finding 2:0 gives "spoke".
4. Point the wheel's link at that, and cut the power during `save_all`, by `Disk.power_loss_after = 5` and `Disk.restart(9)`.
5. Open a new workspace, add "saddle" to 2, and follow the wheel's link.

**Right answer.** The link is empty or gives "spoke", or following it fails. By rule 1 of NOTES.md, it never reaches another record, however the workspace that set it ended.

**What it did.** It gave "saddle", with no error. If step 2's save succeeds, it gives "spoke".

**A kept identifier goes wrong too.** In place of step 4, call `save_all`, which succeeds, and then `Disk.restart(0)`. README.md says that 2:0 may now be kept, but after step 5 it was the saddle.

### For the owner to decide
- **Making room can keep pushing out the busiest segment.** README.md says that it takes one that "hasn't been used lately". With 2 frames of 4 MiB, give a hub 300,000 links. For each, create a segment, add a part, and link the two both ways. Then save, and follow the hub's links. That took 182 s and wrote 146 GB. With the hub pinned, or a third frame, it took 0.1 s and wrote 17 MB. Likewise, with 1,024 frames, 1,000 rounds of editing the same 1,023 segments and reading one other made 510,478 writes. With 1,000 such segments, they made 1,000. tests/clock.tests asks for this way of choosing, so I don't count it as a bug.
- **A caller's type that holds a `RecordId` can't be `Json` or `Bytes`.** README.md says that one "can be stored anywhere", but the compiler refuses both lines for `data Bookmark { id: RecordId }`, and a caller's own `RecordId is Json` too. Storing its segment and index as two fields works.

### What else I tried, and found nothing wrong in
- 574 folders that the real first version (5fd68f1) saved, passed on through builds of efde631, b61ab21 and this commit, against a model in Python. That was 13 million calls in all, with removes, resizes and reverts of old segments, and 68 million steps of long walks in this version.
- slow/largest_buffer.stet, and one record that fills a frame of 4 GiB, saved to a real file and loaded again.
- A store's folder that's reached through a link. A segment's file that's empty, is a folder or links outside gives a failure, and `create` doesn't replace it.
- A store that keeps its segments in another workspace, and link numbers from the least `Int` to the greatest.
- 21 ways to misuse the data that `edit_data` or `with_data` lends, such as keeping it across a load or a save. None compiles.
- The times for segment numbers with awkward steps, for reading from a full disk with 1,023 changed segments that wait for each other, and for repointing 8,000 rewritten links 4,095 times. The memory for resizing and rewriting 13 million links was within what README.md gives.
