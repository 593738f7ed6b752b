# swizzle
swizzle is a Stet package for programs that follow the same links millions of times, in a model that's too large to load at once.

A model is made of *records*, which hold bytes of data and links to other records. Records are saved in groups called *segments*. A *workspace* loads segments from your *store* as they're needed, into a buffer of a fixed size, where each takes one *frame*.

A link normally holds its target's permanent identifier, which has to be looked up. Once it has been followed often enough, the workspace *rewrites* it to hold the target's offset in the buffer, and following it needs no lookup. The identifier is put back when the target leaves the buffer. So a link reaches the same record either way, and no offset is ever saved.

## Building, walking and saving a model
Add the package to a program with `stet add PATH/TO/THIS/FOLDER local/swizzle`.

```stet
import local/swizzle { MemoryStore, Options, Workspace }

fn main() {
  // Build a wheel in segment 1, with one link, which leads to a spoke in segment 2.
  var model = Workspace.new(MemoryStore {}, Options { frames: 64 })
  model.create(1)
  model.create(2)
  wheel = model.add(1, link_count: 1, data: "wheel")
  spoke = model.add(2, link_count: 0, data: "spoke")
  model.set_link(wheel, 0, spoke.id)

  // Walk the link. It's rewritten the second time that it's followed.
  for _ in 0..3 {
    part = model.follow(wheel, 0) else panic("the link was set")
    name = model.data(part).utf8_lossy()
    Console.print("{name}, rewritten: {model.is_rewritten(wheel.id, 0)}")
  }

  // Save the model, and find the wheel again in a new workspace on the same store.
  model.save_all()
  var later = Workspace.new(model.store, Options { frames: 64 })
  found = later.find(wheel.id)
  target = later.link(found, 0) else panic("the link was saved")
  Console.print("{found.id} links to {target}")
}
```
It prints:
```text
spoke, rewritten: false
spoke, rewritten: true
spoke, rewritten: true
1:0 links to 2:0
```

Call `save_all` before you drop a workspace, or the store will have only some of your changes. Only one workspace may use a store at a time, and nothing checks this. Two would give out the same identifiers, and the later save would replace the other's records.

`MemoryStore` keeps its segments in memory. To keep them on a disk or in a database, give a type of yours the `Store` trait, as [Writing a store](#writing-a-store) describes. demo/main.stet has one that keeps a file for each segment.

### Options
| Option | What it sets | Default | Range |
|-|-|-|-|
| `frames` | How many segments the buffer holds | | 1 or more, up to 16 GiB in all |
| `frame_bytes` | The most that a segment holds | 65,536 | A power of two, from 16 bytes to 4 GiB |
| `threshold` | How many follows get a link rewritten | 2 | 1 to 16,384 |

In a frame, a record takes 16 bytes, 8 more for each link, and its data rounded up to a multiple of 8.

### Calls
| Call | What it does |
|-|-|
| `create(segment)` | Starts an empty segment, under a number that you choose. |
| `add(segment, link_count, data)` | Adds a record, or fails with `:segment_full`. |
| `remove(record)` | Takes a record out of the model, and frees all of its room at once. |
| `resize(record, link_count, data_size)` | Changes a record's shape, or fails with `:segment_full`. It keeps its identifier, and the first links and bytes that fit. New links are empty, and new bytes are zero. |
| `find(id)` | Returns a record by its identifier. |
| `records(segment)` | Lists the identifiers of a segment's living records, in order of index. |
| `follow(record, n)` | Returns the record that link `n` leads to, or none if it's empty, and counts the follow. |
| `link(record, n)`, `link_count(record)` | Read a record's links without following them. |
| `set_link(record, n, id)` | Points a link at a record, or empties it if `id` is none. |
| `with_data(record, f)`, `data(record)`, `edit_data(record)` | Lend the data to a closure, copy it, or lend it to be changed. |
| `pin(segment)`, `unpin(segment)` | Keep a segment loaded. Pins nest. |
| `release(segment)` | Saves a segment if it needs it, restores the links into it, and frees its frame. |
| `revert(segment)` | Throws away a segment's edits since its last write. |
| `save_all()` | Saves every segment that needs it, and leaves it loaded. |
| `is_loaded`, `is_pinned`, `is_rewritten`, `rewritten_count` | Report on the buffer without changing it. |

## The finer rules

### Identifiers and handles
A `RecordId` names a record by its segment and its index there, and is shown as in 2:7. Once the record has been saved, its identifier is permanent and can be stored anywhere. A type of yours that holds one can be `Json` or `Bytes`. In JSON, 2:7 is `{"segment":2,"index":7}`, and a number that's missing or out of range is refused.

A `Record` is a handle, which also remembers the record's offset. That offset is checked before it's used, and the segment is loaded again if need be. So a handle stays good when records move, after its segment is released, and in a later workspace.

### Making room
When the buffer is full, a load releases the unpinned segment that has gone longest without a use, or fails with `:all_pinned`. A call uses a segment if it creates, pins, lists or changes it, or finds or reads one of its records. `follow` uses the link's segment and then, unless the link is rewritten, its target's. A segment that's passed over, because it's pinned or can't be saved, counts as used then.

**Pin a segment that has to stay.** Without a pin, it stays only if you use fewer others between two of its uses than there are unpinned frames.
- With 2 frames, a hub stays if it's the last thing that you use before each load, but not if you go back to a part first.
- If you go round more segments than there are frames, each is gone before its next turn, so pin as many as you can spare frames for.
- Pin a segment if you often reach it by a rewritten link without reading it.

A segment that needs saving is saved as it's released. If that fails, it stays, and an unpinned one that needs no saving goes instead, so reading goes on while the disk is full. The call only gives the store's failure if there's no such segment, but `release` and `save_all` always report it. After one failed write, a call tries no more.

### Removing and resizing
Only `resize` and `revert` change how many links and bytes a record has.

A removed record's identifier is never given out again. Finding it, following a link to it or using a handle to it fails with `:removed(id)`. Links to it keep its identifier until you set them, and its own targets stay.

Room that's given up can always be used again, but **a segment can give out only 65,536 indexes in its whole life,** counting those of removed records. After that, `add` fails with `:segment_full`, however much room there is.

`remove` and `resize` load only the record's own segment, and don't use the store if that's loaded. They move the segment's later records, and restore the links from it and into it, which then earn their rewriting again. That takes time in proportion to the segment, counting its removed records, and to the rewritten links into it. **Emptying a large segment is much faster from its highest index down,** since no record then has to move.

### Reverting
`revert` gives a segment just the living records that the store has for it, with their saved shapes, data and links. A record that was removed since is back, and its handles and links reach it again. A segment that was never saved is left with no living records. Either way it stays loaded and keeps its pins, and other segments keep their edits.

**It goes back only to the segment's last write, even one that you didn't ask for.** Making room writes a segment, and so does saving another that was linked to one of its new records. A pin only prevents the first. After a failed save, it goes back to whatever the store then has, which may be the first of the two writes that the next section describes.

A record that was added since counts as removed. It takes no room, its handles and links fail with `:removed`, and its index is used up, so that they never reach a later record. That has to be saved like any removal. So such a segment, like one that was never saved, has no edits left but still needs saving before it can be released.

If the segment isn't loaded, or hasn't been edited since it was loaded, saved or reverted, `revert` does nothing. Otherwise it reads that segment alone, and restores links as `remove` does. It never writes, settles the store or releases a segment, so it works while the disk takes no change. If the read fails, or gives a segment that's damaged or too large, it fails as a load does and changes nothing.

### Stopping without `save_all`
Dropping a workspace doesn't undo its changes. After that or a crash, the store has the segments that had been written, and the other changes are lost. That goes for removals and resizes too. A removal may also be saved before the links to it that you emptied, and those then fail with `:removed`.

Wherever a workspace stops, each saved link is empty or has a target that the same link once had. **It still reaches its own record,** if `add` had returned the target's identifier when the link was set. For that, saving a segment first saves the others whose new records it was linked to, even pinned ones, and leaves them loaded. `add` makes no write of its own, and a session that adds no record needs no extra ones.

If new records link to each other in a circle, one of their segments is written twice. The first write has all of its records and data, but its links are as they were before the first was set to an unsaved record of another segment, and any newer links are empty. A crash or a failed write can leave it so.

**An identifier that's kept anywhere else isn't protected,** as in a `Record`, a record's data or a file of yours. Indexes never skip, so a lost record's identifier goes to the next record that's added there. Only keep one once `save_all`, or a `release` of its segment, has succeeded. A power cut then never gives it to another record, even if a failed save left it in the store. A link that was set before its identifier was given out also leads to whichever record gets that, and so does one that an earlier version saved without its target.

For saving to be all or nothing, have your store hold its writes in a transaction, and commit after `save_all`. tests/unsaved.tests has such a store.

### Writing a store
A store has two or three methods. Whatever they fail with comes back from the workspace's calls.
- `read(segment)` gives what was last written, or none if the segment never was.
- `write(segment, bytes)` replaces the whole segment. If it succeeds, the new bytes have to outlast a power cut, unless you commit them together after `save_all`. If it fails or is cut short, it has to leave either the old bytes or the new ones.
- `settle_earlier_writes()` makes whatever `read` now gives outlast a power cut, for every segment, or else fails. That includes what an earlier workspace or process left.

**Your store needs the third if an unfinished write can leave bytes that `read` gives, but that a power cut would undo,** as with a file that's been renamed before its folder is synced. Without it, such a store can lose a record after a `revert` or a reopening, and a link or a kept identifier then reaches another. If you leave it out, it does nothing. A store that wraps another has to pass it on.

A new workspace doubts every segment, and a failed write puts its own segment in doubt. While any segment is in doubt, the workspace settles the store before it writes and in `save_all`, and `release` does so if its own segment is. So that's once for a workspace and once for each failed write. If settling fails, that counts as a failed write.

Loading, making room without a write and `revert` never settle the store. But `save_all` and `release` do even in a session that only reads, since you may then keep its identifiers. For those two to work while the disk takes no change, only fail if a write really was left unfinished. The demo's store knows that by a file called `unsettled`, which is there during each write. A power cut can bring that file back, and the next settling then has to succeed.

### Memory outside the buffer
- A frame takes about 360 bytes.
- If a segment's records have data of different sizes, or one has been removed or resized, each takes 4 bytes, counting the removed ones. That's at most 256 KiB for a segment, and the list's spare room. A removed record takes no room in the frame itself.
- A link that's rewritten into another segment has an entry of 8 bytes in a list. Old entries are swept away in bulk, so the lists can grow to about four times the most that have been needed at once, and have spare room as well.
- From when a segment is linked to an unsaved record of another until it's saved, it keeps a copy of its links, at about 8 bytes each, and some 40 bytes for each segment that it waits for.
- A load, a save or a revert briefly holds copies of one segment. A `remove` or a `resize` briefly holds three copies of its links, and one of the resized record's data.

### Saved segments
A saved segment is smaller than a loaded one, since it leaves out identifiers, empty links and repeated headers. Each run of removed records costs 10 bytes, and 10 more if it splits a run of one shape.

Segments that an earlier version saved still load, and take today's form when they're next saved. An older version needn't read what a newer one saves. The first can't read today's form at all. The second refuses a segment that has a removed record as damaged, but any other is saved just as it saved it.

## Speed
These are typical times from one core of a shared server, where they vary by up to twice from run to run. To take your own, build and run a program in bench/, as in `stet build bench/session.stet -o tmp/session && tmp/session`.

bench/session.stet builds a model of 400 MiB in a `MemoryStore`, and follows 200 million links through a buffer of 64 MiB, with some edits and saves. That takes 6 s and 292 MiB of memory.

bench/main.stet builds a model of 1 GiB, with 16 million records, in 3.4 s. It then follows chains of random links through the same buffer. These times are for one link and a read of its target.

| The walk covers | With `follow` | By identifier alone |
|-|-:|-:|
| 512 KiB | 14 ns | 34 ns |
| 64 MiB, mostly missing the processor's cache | 65 ns | 116 ns |
| 1 GiB, with a million links in each 512 KiB that it visits | 14 ns | 31 ns |
| 1 GiB, with ten thousand in each | 58 ns | 56 ns |

In the last walk, links are released before their rewriting has paid off. Raise the threshold for work like that. Loads and lookups are fastest where all of a segment's records have one shape.

bench/reshaped.stet walks rewritten links over 512 KiB, which takes 12 ns a link with or without an earlier remove or resize. A handle from before its record moved has to be looked up again, and `find` gives a fresh one. Following one link from each of many handles takes 9 ns before they move, and from 14 to 39 ns afterward.

bench/changes.stet times the calls below. Making room steps over each pinned frame, so it's slow if nearly all of them are pinned.

| Work | Time |
|-|-:|
| Editing one of 500 records, and reverting their segment from a `MemoryStore` | 4 µs |
| Removing the first of those, and reverting | 22 µs |
| Emptying a segment of 16,384 records of 1,000 bytes, from its lowest index up | 8 s |
| The same, from its highest index down | 0.4 s |
| A load, with all but one of 1,024 frames pinned | 7 µs |
| A load, with all but one of 262,144 frames pinned | 7 ms |
| A load, with half of 262,144 frames pinned | 0.5 µs |

## What's proved
These hold for a workspace in any state, for any `Record` wherever it came from, and whatever the store returns or fails with. Each is about a single call, and only rules out a panic where it says so. spec/ defines the terms that the claims use, and proofs/ has their lemmas.

**Links**
- `follow` and `link` give the link's target, whether or not it's rewritten, and even if loading the target pushes out the link's own segment. They fail if the record has no such link.
- While a record stays loaded and its segment isn't reverted, only `set_link` changes where one of its links leads, and only the link that it names. `resize` only cuts links off or adds empty ones.
- A rewritten link always has the offset of a loaded record, so none is left behind when its target is released.
- Only a successful `follow` is counted, at most once and only for its own link. Counting adds one, and rewrites the link just if that reaches the threshold in the options. Nothing else rewrites a link.

**Records**
- `data` and `link_count` answer for the record that the handle names. Overwriting its data by `edit_data` changes no other record and no link.
- `records` lists just the segment's living records, in order.

**Removing and resizing**
- `remove` and `resize` change no other loaded record's identifier, data or link targets. If either fails, it has done no more than load the segment.
- They read no segment but the record's own, and only use the store or release anything if that isn't loaded.
- A resized record has the first links and bytes that fit, and then empty links and zeros.
- While its segment is loaded, a removed record stays removed unless that segment is reverted, and `add` never gives out its identifier. While it's removed, `find` fails with `:removed`, every call on a handle to it fails, and `follow` never returns it.
- In a loaded segment, `remove` succeeds for any living record. `resize` succeeds just if the living records would then fit the frame, and so does `add` while there are indexes left.

**Saving and loading**
- Whatever is written to the store has just its segment's records and data, which of them were removed, and the identifier of each link's target, so it has no offset. Making those bytes never panics, and a load won't call them damaged.
- Where a save writes a segment twice, the first write has each link's earlier target, as "Stopping without `save_all`" describes, even after a `remove` or a `resize`.
- Checking a saved segment never panics, and nor does filling a frame from one that passed and fits. In one that passes, each record lies inside the segment, and no link is an offset.
- A load gives a segment just its saved records, removals, data and targets. So it comes back as it left, if the store returns what it was given.
- `create` only starts a segment if the store has just said that it has none of that number.
- After `create`, `add`, `remove`, `resize`, `set_link` or `edit_data`, a segment has edits, and so needs saving, until it's reverted, or a write of it as it then is has succeeded. A segment that needs saving is never released, and a `save_all` that succeeds leaves none.
- A new record counts as unsaved until a write of it has succeeded, or `revert` finds it in the store. A link that's set to an unsaved record of another segment isn't written until that record counts as saved.
- Making room chooses the segment whose last noted use is the oldest, among those that may go. It only fails if every loaded segment is pinned or needs saving. After a write has failed, a call tries no more.
- A new workspace doubts every segment, a failed write leaves its own in doubt, and only settling the store ends a doubt. Nothing is written while there's one. A `save_all` that succeeds leaves none, and a `release` that succeeds leaves none about its segment.

**Reverting**
- A reverted segment has just the living records, data and targets that the store gave for it. One that was never saved has no living record.
- `revert` frees no index. Each record that the store lacks counts as removed, and the segment still needs saving just if there are some, or if the store lacks the segment itself.
- Every segment stays loaded, with its pins. The others keep their records, data and link targets, and their unsaved edits still count as unsaved.
- If the segment has edits to throw away, `revert` makes one read, of that segment. Otherwise it succeeds with no read. It never writes, or settles the store.
- If it fails or has nothing to throw away, the buffer is exactly as it was. No other call reverts a segment.

**Pins**
- No call releases a pinned segment. `unpin` takes away just one pin, from the segment that it names.

**Two gaps in those rules**
- They don't say that the store keeps anything, or that settling it works.
- For a segment that the package's first version saved, they don't say what a load or a `revert` puts in it, or whether it needs saving afterward.

## What's only tested
Whole sessions are tested: random calls, with store failures and reopenings, are compared with a plain version that has no offsets, down to each link's state and the saved bytes. These are only tested too:
- That the rules on saving add up to a link that reaches its own record after any stop, or fails if that was removed, and that nothing which `revert` threw away is ever saved. tests/stops.tests opens a later workspace on what the store held after every write of a random session.
- That those rules keep links and kept identifiers right through a power cut, and that the workspace keeps its doubts from one call to the next. demo/main.tests runs random sessions of the demo's store, on a simulated disk that fails and loses power.
- That reading doesn't settle the store.
- How many writes a save takes, and that it ends.
- That any other call fails only when it should, which problem a call fails with, and that each `follow` which should be counted is.
- That `revert` fails, and so keeps the only copy, if the store has lost a segment that it had.
- That a good segment in the first version's form loads or reverts with the right records, data and targets, and that one with a wrong checksum is refused.
- That loading, reading, following and a call that fails don't make a segment need saving. Reading while the disk is full depends on that.
- That the buffer has the `frames` and `frame_bytes` that the options ask for.
- That a new record's links are empty.
- Which links a `remove`, a `resize` or a `revert` restores.
- That the package has no other way to write to a store than the one that the claims cover. The compiler keeps the buffer's bytes from other modules, and a new public method that edits a workspace isn't proved until it's listed. test/store_routes.sh looks for any other caller of `write`.
- Which calls are noted as uses of a segment, that the segment which is chosen to make room is the one released, how long the lists of rewritten links get, and what `is_rewritten` and `rewritten_count` report.
- That the other work of a call doesn't panic. Its indexes into the buffer are checked at run time.

test/large_model.stet follows three million links in a model 16 times the size of its buffer. test/busy_segments.stet counts the writes of two jobs whose busiest segments have to stay loaded. slow/largest_buffer.stet tries the largest buffer and segment, and needs about 16 GiB of memory. slow/release.sh releases a program for each call, and for all of them. Run it after changing a proof, since a caller's release proves many of the package's claims again, without its saved proofs.
