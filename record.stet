// A record's layout, which is the same in the working buffer and in a saved segment.
//
//   identifier: 8 | number of links: 4 | size of the data: 4 | links: 8 each | data | padding
//
// Numbers are little-endian, and zeros pad a record to a multiple of 8 bytes. In each function,
// `at` is where the record starts.

import ./link { RecordId }

pub const header_bytes = 16
pub const link_bytes = 8

pub fn size(link_count: u32, data_size: u32) -> Int {
  header_bytes + link_bytes * Int(link_count) + Int(data_size).round_up(8)
}

// Writes a record whose links are all empty. It fills `place`, so nothing that was there before,
// such as an old offset, can be saved in the padding.
pub fn write(edit place: [u8], id: RecordId, link_count: u32, data: [u8]) {
  require place.size == size(link_count, u32(data.size))

  place.fill(0)
  place.store_le64(0, link.permanent(id))
  place.store_le32(8, link_count)
  place.store_le32(12, u32(data.size))
  start = link_at(0, link_count)
  place[start..start + data.size].copy_from(data)
}

pub inline fn has_id(bytes: [u8], at: Size, id: RecordId) -> Bool {
  bytes.le64(at) == link.permanent(id)
}

pub inline fn id(bytes: [u8], at: Size) -> RecordId {
  require at + 8 <= bytes.size

  link.id_in(bytes.load_le64(at))
}

pub inline fn link_count(bytes: [u8], at: Size) -> u32 {
  require at + header_bytes <= bytes.size

  bytes.load_le32(at + 8)
}

pub inline fn data_size(bytes: [u8], at: Size) -> u32 {
  require at + header_bytes <= bytes.size

  bytes.load_le32(at + 12)
}

// Where a record's link is. The data starts where one more link would.
pub inline fn link_at(at: Size, number: u32) -> Int { at + header_bytes + link_bytes * Int(number) }
