// This file is only here for its proofs. A generic method is proved for the types that it's called
// with, so these functions call each one with a store that may return anything, or fail.
import ./buffer { Buffer }
import ./image
import ./store { Doubt }
import ./swizzle { Options, Record, RecordId, Store, Workspace }

pub data Down {}

pub port Anything {
  read(segment: u32) -> List<u8>? fails Down
  write(segment: u32, bytes: [u8]) fails Down
  settle() fails Down
}

pub type AnyStore {}

pub AnyStore is Store {
  fn read(edit self, segment: u32) -> List<u8>? fails Down { Anything.read(segment) }
  fn write(edit self, segment: u32, bytes: [u8]) fails Down { Anything.write(segment, bytes) }
  fn settle_earlier_writes(edit self) fails Down { Anything.settle() }
}

// swizzle.stet lists these too, and refuses any other public method that edits a workspace. One
// that takes a handle belongs in `HandleCall` as well.
pub type Call =
  | create(u32)
  | add(u32, u32, List<u8>)
  | remove(Record)
  | resize(Record, u32, u32)
  | find(RecordId)
  | records(u32)
  | follow(Record, Int)
  | link(Record, Int)
  | link_count(Record)
  | set_link(Record, Int, RecordId?)
  | data(Record)
  | with_data(Record)
  | edit_data(Record, List<u8>)
  | pin(u32)
  | unpin(u32)
  | release(u32)
  | revert(u32)
  | save_all

pub fn open(options: Options) -> Workspace<AnyStore> {
  claim Anything.write never called
  claim not result.doubt.is_empty() and every segment: u32 { result.doubt.covers(segment) }

  Workspace.new(AnyStore {}, options)
}

// Writes a segment, or just settles the store. Nothing else changes a Doubt.
pub fn put_or_settle(edit doubt: Doubt, write: (u32, List<u8>)?) {
  // Nothing is written while a power cut could take back a record that it might link to.
  claim before Anything.write(_, _) { (old doubt).is_empty() or Anything.settle returned _ }

  // A failed write leaves its segment in doubt, and only settling the store takes any out of it.
  claim every Anything.write(segment, _) failed _ { doubt.covers(segment) }
  claim doubt == old doubt or (old doubt).is_empty() or Anything.settle returned _
  claim succeeds == doubt.is_empty()

  var any_store = AnyStore {}
  (segment, bytes) = write else return store.settle(edit any_store, edit doubt)
  store.put(edit any_store, edit doubt, segment, bytes)
}

spec fn is_last_image(segment: u32, bytes: [u8]) -> Bool {
  last Buffer.image_of(source, frame) returned _
    and source.frames.get(frame)?.segment == segment
    and source.memory().is_saved_as(frame, image.body_of(bytes))
    and source.is_ready_to_save(frame)
}

spec fn is_last_draft(segment: u32, bytes: [u8]) -> Bool {
  last Buffer.draft_of(source, frame) returned _
    and source.frames.get(frame)?.segment == segment
    and source.is_drafted_as(frame, image.body_of(bytes))
}

// Makes any call, on a workspace in any state.
pub fn make(edit space: Workspace<AnyStore>, call: Call) {
  // The store is only given a loaded segment's records, with an identifier for each link. Either it
  // has the records that those links waited for, or the links are as they were before they did.
  claim before Anything.write(segment, bytes) {
    image.is_image(bytes, segment)
      and (is_last_image(segment, bytes) or is_last_draft(segment, bytes))
  }

  // Records only count as saved once the store has taken them.
  claim before Buffer.mark_records_saved(source, frame) {
    last Anything.write(segment, bytes) returned _
      and source.frames.get(frame)?.segment == segment
      and source.is_drafted_as(frame, image.body_of(bytes))
  }

  // A change only counts as saved once the store has taken the segment as it is now.
  claim before Buffer.mark_saved(source, frame) {
    last Anything.write(segment, bytes) returned _
      and source.frames.get(frame)?.segment == segment
      and source.memory().is_saved_as(frame, image.body_of(bytes))
  }

  // After a write has failed, the call tries no more.
  claim before store.put(_, _, _, _) { store.put never failed }

  // What's loaded is what the store just gave for that segment.
  claim before Buffer.load(_, segment, checked) {
    last Anything.read(asked) returned some(bytes)
      and asked == segment
      and image.body_of(bytes) == match checked {
        :v1(passed) => passed.records
        :v2(passed) => passed.body
      }
  }

  // A new segment never takes the place of one that the store has.
  claim before Buffer.create(_, segment) {
    last Anything.read(asked) returned none and asked == segment
  }

  // No call sets a link, edits data, reshapes a record or reverts by way of those that may.
  claim if call is not :revert(_) { Buffer.revert never called }
  claim if call is not :remove(_) | :resize(_, _, _) { Buffer.reshape never called }
  claim if call is not :set_link(_, _, _) { Buffer.set_link never called }
  claim if call is not :edit_data(_, _) { Buffer.begin_edit never called }

  match call {
    :create(segment) => space.create(segment)
    :add(segment, link_count, data) => _ = space.add(segment, link_count, data)
    :remove(record) => space.remove(record)
    :resize(record, link_count, data_size) => space.resize(record, link_count, data_size)
    :find(id) => _ = space.find(id)
    :records(segment) => _ = space.records(segment)
    :follow(record, number) => _ = space.follow(record, number)
    :link(record, number) => _ = space.link(record, number)
    :link_count(record) => _ = space.link_count(record)
    :set_link(record, number, target) => space.set_link(record, number, target)
    :data(record) => _ = space.data(record)
    :with_data(record) => _ = space.with_data(record, bytes => bytes.size)
    :edit_data(record, data) => overwrite_data(edit space, record, data)
    :pin(segment) => space.pin(segment)
    :unpin(segment) => space.unpin(segment)
    :release(segment) => space.release(segment)
    :revert(segment) => space.revert(segment)
    :save_all => space.save_all()
  }
}

// `edit_data` lends a place, so it can't have a claim itself.
pub fn overwrite_data(edit space: Workspace<AnyStore>, record: Record, data: [u8]) {
  claim every segment: u32 {
    if (old space).is_pinned(segment) { space.is_pinned(segment) }
  }

  claim space.buffer.memory().counts_nothing_since((old space).buffer.memory())
  claim if succeeds {
    space.buffer.has_edits(record.id.segment)
      and space.buffer.placed(record.id) is some(placed)
      and placed.data(space.buffer.memory().bytes) == data
  }

  // Wherever the Record came from, no other record and no link changes.
  claim if succeeds and (old space).buffer.placed(record.id) is some(placed) {
    space.buffer.memory().differs_only_in_data(placed.at, (old space).buffer.memory())
  }

  claim if (old space).buffer.is_removed(record.id) { fails }
  claim before Buffer.begin_edit(source, at, _) { source.has(at, record.id) }

  space.edit_data(record).copy_from(data)
}

// The calls that take a handle, without that handle. `overwrite_data` covers `edit_data`.
pub type HandleCall =
  | remove
  | resize(u32, u32)
  | follow(Int)
  | link(Int)
  | link_count
  | set_link(Int, RecordId?)
  | data
  | with_data

// Makes any of those calls with a handle to a removed record.
pub fn use_removed(edit space: Workspace<AnyStore>, record: Record, call: HandleCall) {
  proved require space.buffer.is_removed(record.id)
  claim fails

  match call {
    :remove => space.remove(record)
    :resize(link_count, data_size) => space.resize(record, link_count, data_size)
    :follow(number) => _ = space.follow(record, number)
    :link(number) => _ = space.link(record, number)
    :link_count => _ = space.link_count(record)
    :set_link(number, target) => space.set_link(record, number, target)
    :data => _ = space.data(record)
    :with_data => _ = space.with_data(record, bytes => bytes.size)
  }
}

// Removing or resizing a record only uses the store, or releases a segment, to load its own.
pub fn reshape(edit space: Workspace<AnyStore>, record: Record, shape: (u32, u32)?) {
  spec has_to_load = not (old space).is_loaded(record.id.segment)

  claim before Anything.read(segment) { has_to_load and segment == record.id.segment }
  claim before Anything.write(_, _) { has_to_load }
  claim before Anything.settle() { has_to_load }
  claim before Buffer.release(_, _) { has_to_load }

  (link_count, data_size) = shape else return space.remove(record)
  space.resize(record, link_count, data_size)
}

// Reverting reads just its own segment, and only if that has edits. It never writes.
pub fn revert(edit space: Workspace<AnyStore>, segment: u32) {
  claim Anything.write never called and Anything.settle never called
  claim Anything.read.calls.size == Int((old space).buffer.has_edits(segment))
  claim before Anything.read(asked) { asked == segment }

  // The segment's frame is filled from what the store just gave.
  claim before Buffer.revert(source, frame, stored) {
    source.frame_of(segment) == frame and match stored {
      none => last Anything.read(_) returned none
      some(checked) => last Anything.read(_) returned some(bytes)
        and image.body_of(bytes) == match checked {
          :v1(passed) => passed.records
          :v2(passed) => passed.body
        }
    }
  }

  space.revert(segment)
}
