// This file is only here for its proofs. A generic method is proved for the types that it's called
// with, so these functions call each one with a store that may return anything, or fail.
import ./swizzle { Options, Record, RecordId, Store, Workspace }

pub data Down {}

pub port Anything {
  read(segment: u32) -> List<u8>? fails Down
  write(segment: u32, bytes: [u8]) fails Down
}

pub type AnyStore {}

pub AnyStore is Store {
  fn read(edit self, segment: u32) -> List<u8>? fails Down { Anything.read(segment) }
  fn write(edit self, segment: u32, bytes: [u8]) fails Down { Anything.write(segment, bytes) }
}

pub fn call_each(options: Options, id: RecordId, number: Int, link_count: u32, data: [u8]) {
  var space = Workspace.new(AnyStore {}, options)
  space.create(id.segment)
  space.pin(id.segment)
  record = space.add(id.segment, link_count, data)
  space.set_link(record, number, id)
  _ = space.link(record, number)
  _ = space.link_count(record)
  _ = space.follow(record, number)
  _ = space.find(id)
  _ = space.data(record)
  _ = space.with_data(record, bytes => bytes.size)
  space.save_all()
  space.unpin(id.segment)
  space.release(id.segment)
}

// `edit_data` lends a place, so it can't have a claim itself.
pub fn overwrite_data(edit space: Workspace<AnyStore>, record: Record, data: [u8]) {
  claim every segment: u32 {
    if (old space).is_pinned(segment) { space.is_pinned(segment) }
  }

  space.edit_data(record).copy_from(data)
}
