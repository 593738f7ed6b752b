// A record's layout in the working buffer.
//
//   segment: 4 | index: 2 | short count: 2 | size of the data: 4 | first link: 4 | data | padding
//
// Its links are kept apart, so that reading the header and the data touches as few cache lines as
// it can. The header has the first link's place, divided by 8. Numbers are little-endian, and a
// record is padded to a multiple of 8 bytes. In each function, `at` is where the record starts.

import ./link { Offset, RecordId }

pub const header_bytes = 16
pub const link_bytes = 8

// The short count is the number of links, unless there are this many or more.
pub const many_links = 0xffff

// How much of a frame a record takes, with its links.
pub inline fn size(link_count: u32, data_size: u32) -> Int {
  header_bytes + link_bytes * Int(link_count) + Int(data_size).round_up(8)
}

pub inline fn write(edit place: [u8], id: RecordId, link_count: u32, links: Offset, data: [u8]) {
  require place.size == size(0, u32(data.size))

  short_count = u64(min(link_count, many_links))
  place.store_le64(0, u64(id.segment) | (u64(id.index) << 32) | (short_count << 48))
  place.store_le64(8, u64(data.size) | (u64(links >> 3) << 32))
  place[header_bytes..header_bytes + data.size].copy_from(data)
}

pub fn write_run(
  edit place: [u8],
  first: RecordId,
  count: Size,
  link_count: u32,
  links: Offset,
  data_size: u32,
  data: [u8],
) {
  stride = size(0, data_size)
  var end = place.size, from: Size = 0, next = links
  for i in 0..count {
    id = RecordId { segment: first.segment, index: u16(first.index + i) }
    write(edit place[end - stride..end], id, link_count, next, data[from..from + data_size])
    end -= stride
    from += data_size
    next += link_bytes * Int(link_count)
  }
}

pub inline fn has_id(bytes: [u8], at: Size, id: RecordId) -> Bool {
  at + header_bytes <= bytes.size
    and bytes.load_le32(at) == id.segment
    and bytes.load_le16(at + 4) == id.index
}

pub inline fn id(bytes: [u8], at: Size) -> RecordId {
  require at + header_bytes <= bytes.size

  RecordId { segment: bytes.load_le32(at), index: bytes.load_le16(at + 4) }
}

pub inline fn short_count(bytes: [u8], at: Size) -> u16 {
  require at + header_bytes <= bytes.size

  bytes.load_le16(at + 6)
}

pub inline fn data_size(bytes: [u8], at: Size) -> u32 {
  require at + header_bytes <= bytes.size

  bytes.load_le32(at + 8)
}

// Where a record's link is.
pub inline fn link_at(bytes: [u8], at: Size, number: u32) -> Int {
  require at + header_bytes <= bytes.size

  link_bytes * (Int(bytes.load_le32(at + 12)) + Int(number))
}
