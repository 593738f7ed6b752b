// A record's layout in the working buffer.
//
//   segment: 4 | index: 2 | short count: 2 | size of the data: 4 | first link: 4 | data | padding
//
// Its links are kept apart, so that reading the header and the data touches as few cache lines as
// it can. The header has the first link's place, divided by 8. Numbers are little-endian, and a
// record is padded to a multiple of 8 bytes. In each function, `at` is where the record starts.

import ./link { Offset, RecordId }
import ./spec/raw

pub const header_bytes = 16
pub const link_bytes = 8

// The short count is the number of links, unless there are this many or more.
pub const many_links = 0xffff

// How much of a frame a record takes, with its links.
pub inline fn size(link_count: u32, data_size: u32) -> Int {
  claim result == raw.stride(data_size) + 8 * link_count

  header_bytes + link_bytes * Int(link_count) + Int(data_size).round_up(8)
}

// Fills `place` with records of one shape, going down from its end. They have the indexes from
// `first` on, and the links from `links` on, and `data` has the data of each in turn.
pub inline fn write_run(
  edit place: [u8],
  first: RecordId,
  link_count: u32,
  links: Offset,
  data_size: u32,
  data: [u8],
) {
  short_count = u64(min(link_count, many_links))
  var low = u64(first.segment) | (u64(first.index) << 32) | (short_count << 48)
  var high = u64(data_size) | (u64(links >> 3) << 32)
  var end: Size = place.size, rest = data
  stride = size(0, data_size)
  while end >= stride {
    edit record = place[end - stride..end]
    record.store_le64(0, low)
    record.store_le64(8, high)
    copy_data(edit record[header_bytes..][..data_size], rest[..data_size])
    end -= stride
    if end == 0 { break }
    rest = rest[data_size..]
    low += 1 << 32
    high += u64(link_count) << 32
  }
}

// `copy_from` is only inlined up to 32 bytes, and a call costs more than copying twice that.
pub inline fn copy_data(edit to: [u8], from: [u8]) {
  require to.size == from.size

  if 32 < from.size <= 64 {
    to[..32].copy_from(from[..32])
    to[to.size - 32..].copy_from(from[from.size - 32..])
  } else {
    to.copy_from(from)
  }
}

pub inline fn id(bytes: [u8], at: Size) -> RecordId {
  require at + header_bytes <= bytes.size

  RecordId { segment: bytes.load_le32(at), index: bytes.load_le16(at + 4) }
}

pub inline fn short_count(bytes: [u8], at: Size) -> u16 {
  require at + header_bytes <= bytes.size

  bytes.load_le16(at + 6)
}

pub inline fn data_size(bytes: [u8], at: Size) -> u32 {
  require at + header_bytes <= bytes.size

  bytes.load_le32(at + 8)
}

// Where a record's first link is, divided by 8.
pub inline fn first_link(bytes: [u8], at: Size) -> u32 {
  require at + header_bytes <= bytes.size

  bytes.load_le32(at + 12)
}

// Where a record's link is.
pub inline fn link_at(bytes: [u8], at: Size, number: u32) -> Int {
  link_bytes * (Int(first_link(bytes, at)) + Int(number))
}

// The record that a link's word leads to.
pub inline fn target_of(bytes: [u8], word: u64) -> RecordId? {
  claim result == target_in(bytes, word)

  match link.unpack(word) {
    :empty => none
    :stored(stored, _) => stored
    :rewritten(at, _) => id(bytes, at)
  }
}

// The same, for claims.
pub spec fn target_in(bytes: [u8], word: u64) -> RecordId? {
  match link.unpack(word) {
    :empty => none
    :stored(stored, _) => stored
    :rewritten(at, _) if at + 16 <= bytes.size => RecordId {
      segment: bytes.load_le32(at),
      index: bytes.load_le16(at + 4),
    }
    :rewritten(_, _) => none
  }
}
