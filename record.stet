// A record's layout in the working buffer.
//
//   segment: 4 | index: 2 | short count: 2 | size of the data: 4 | first link: 4 | data | padding
//
// Its links are kept apart, so that reading the header and the data touches as few cache lines as
// it can. The header has the first link's place, divided by 8. Numbers are little-endian, and a
// record is padded to a multiple of 8 bytes. In each function, `at` is where the record starts.

import ./link { Offset, RecordId }
import ./spec/contents
import ./spec/layout { Placed }
import ./spec/raw

pub const header_bytes = 16
pub const link_bytes = 8

// The most indexes that a segment can give out.
pub const max_count = 1 << 16

// The short count is the number of links, unless there are this many or more.
pub const many_links = 0xffff

// How much of a frame a record takes, with its links.
pub inline fn size(link_count: u32, data_size: u32) -> Int {
  claim result == raw.stride(data_size) + 8 * link_count

  header_bytes + link_bytes * Int(link_count) + Int(data_size).round_up(8)
}

pub data Shape { link_count: u32, data_size: u32 }

// Some records of one shape. `data` has the data of each in turn. Removed ones have nothing.
pub data Run {
  count: Int where 1 <= it <= max_count,
  link_count: u32,
  data_size: u32,
  data: [u8],
  is_removed: Bool = false,
} where data.size == count * data_size

pub spec fn Run.data_of(self, k: Int) -> [u8] { raw.part_at(@data, k * @data_size, @data_size) }

pub spec fn Run.placed(self, id: RecordId, at: Int, links: Int) -> Placed {
  Placed { id, at, data_size: @data_size, links, link_count: @link_count }
}

// The run can go down from `first`.
spec fn Run.fits(self, bytes: [u8], first: Placed) -> Bool {
  first.id.index + @count <= 65_536
    and @count * raw.stride(@data_size) <= first.end() <= bytes.size
    and first.links % 8 == 0
    and first.links + 8 * (@count * @link_count) < 1 << 34
}

// The run's first `count` records have been written, and nothing else.
spec fn Run.is_written(self, count: Int, before: [u8], after: [u8], first: Placed) -> Bool {
  raw.same_outside(before, after, first.end() - count * raw.stride(@data_size), first.end())
    and every k in 0..count {
      first.later(k).is_in(after) and first.later(k).data(after) == @data_of(k)
    }
}

// Writes a run's records, going down from `at`. They have the indexes from `first` on, and the
// links from `links` on. A single record isn't worth a call, and a loop over many needs all the
// registers.
pub inline fn write_run(edit bytes: [u8], run: Run, first: RecordId, at: Offset, links: Offset) {
  proved require run.fits(bytes, run.placed(first, at, links))
  claim never panics
  claim run.is_written(run.count, old bytes, bytes, run.placed(first, at, links))

  if run.count > 1 { return write_long_run(edit bytes, run, first, at, links) }
  write(edit bytes, first, at, links, run.link_count, run.data)
}

simd fn write_long_run(edit bytes: [u8], run: Run, first: RecordId, at: Offset, links: Offset) {
  spec placed = run.placed(first, at, links)

  proved require run.fits(bytes, placed)
  claim never panics
  claim run.is_written(run.count, old bytes, bytes, placed)

  (stride, data_size) = (size(0, run.data_size), Int(run.data_size))
  for k in 0..run.count {
    spec before = bytes
    spec next = placed.later(k)
    write(
      edit bytes,
      RecordId { segment: first.segment, index: u16(first.index + k) },
      at - k * stride,
      links + link_bytes * (k * Int(run.link_count)),
      run.link_count,
      run.data[k * data_size..k * data_size + data_size],
    )
    prove next.is_in(bytes) and next.data(bytes) == run.data_of(k)
    prove every done in 0..k {
      placed.later(done).is_in(bytes) and placed.later(done).data(bytes) == run.data_of(done)
    } by {
      layout.later_is_apart(placed, done, k)
      layout.record_is_kept(placed.later(done), before, bytes, next.at, next.end())
    }
  }
}

pub inline fn write(
  edit bytes: [u8],
  id: RecordId,
  at: Offset,
  links: Offset,
  link_count: u32,
  data: [u8],
) {
  spec placed = Placed { id, at, data_size: u32(data.size), links, link_count }

  proved require data.size < 1 << 32, placed.end() <= bytes.size, links % 8 == 0
  claim never panics
  claim placed.is_in(bytes) and placed.data(bytes) == data
  claim raw.same_outside(old bytes, bytes, at, placed.end())

  write_header(
    edit bytes[at..at + header_bytes],
    id,
    u16(min(link_count, many_links)),
    u32(data.size),
    u32(links >> 3),
  )
  copy_data(edit bytes[at + header_bytes..at + header_bytes + data.size], data)
}

inline fn write_header(
  edit header: [u8],
  id: RecordId,
  short_count: u16,
  data_size: u32,
  first_link: u32,
) {
  require header.size == header_bytes
  claim header.load_le32(0) == id.segment
    and header.load_le16(4) == id.index
    and header.load_le16(6) == short_count
  claim header.load_le32(8) == data_size and header.load_le32(12) == first_link

  header.store_le64(0, u64(id.segment) | (u64(id.index) << 32) | (u64(short_count) << 48))
  header.store_le64(8, u64(data_size) | (u64(first_link) << 32))
}

// `copy_from` is only inlined up to 32 bytes, and a call costs more than copying twice that.
inline fn copy_data(edit to: [u8], from: [u8]) {
  require to.size == from.size
  claim to == from

  if 32 < from.size <= 64 {
    to[..32].copy_from(from[..32])
    to[to.size - 32..].copy_from(from[from.size - 32..])
  } else {
    to.copy_from(from)
  }
}

pub inline fn id(bytes: [u8], at: Size) -> RecordId {
  require at + header_bytes <= bytes.size

  RecordId { segment: bytes.load_le32(at), index: bytes.load_le16(at + 4) }
}

pub inline fn short_count(bytes: [u8], at: Size) -> u16 {
  require at + header_bytes <= bytes.size

  bytes.load_le16(at + 6)
}

pub inline fn data_size(bytes: [u8], at: Size) -> u32 {
  require at + header_bytes <= bytes.size

  bytes.load_le32(at + 8)
}

// A copy of a record's data, cut short or padded with zeros.
pub fn resized_data(bytes: [u8], at: Size, new_size: u32) -> List<u8> {
  proved require bytes.le32(at + 8) is some(size) and at + 16 + size <= bytes.size
  claim result
    == contents.resized(raw.part_at(bytes, at + 16, bytes.load_le32(at + 8)), new_size, 0)

  start = at + header_bytes
  var data = copy bytes[start..start + min(data_size(bytes, at), new_size)]
  data.grow_to(new_size, 0)
  data
}

// Where a record's first link is, divided by 8.
pub inline fn first_link(bytes: [u8], at: Size) -> u32 {
  require at + header_bytes <= bytes.size

  bytes.load_le32(at + 12)
}

// Changes a record's header to say that its links are `distance` bytes further on.
pub inline fn move_links(edit bytes: [u8], at: Size, distance: Int) {
  require at + header_bytes <= bytes.size
  claim raw.same_outside(old bytes, bytes, at + 12, at + 16)
  claim bytes.load_le32(at + 12) == (old bytes).load_le32(at + 12) + distance / 8

  bytes.store_le32(at + 12, u32(first_link(bytes, at) + distance / link_bytes))
}

// Where a record's link is.
pub inline fn link_at(bytes: [u8], at: Size, number: u32) -> Int {
  link_bytes * (Int(first_link(bytes, at)) + Int(number))
}

// The record that a link's word leads to.
pub inline fn target_of(bytes: [u8], word: u64) -> RecordId? {
  claim result == target_in(bytes, word)

  proof unfold link.meaning(word)
  match link.unpack(word) {
    :empty => none
    :stored(stored, _) => stored
    :rewritten(at, _) => id(bytes, at)
  }
}

// The same, for claims.
pub spec fn target_in(bytes: [u8], word: u64) -> RecordId? {
  match link.meaning(word) {
    :empty => none
    :stored(stored, _) => stored
    :rewritten(at, _) if at + 16 <= bytes.size => RecordId {
      segment: bytes.load_le32(at),
      index: bytes.load_le16(at + 4),
    }
    :rewritten(_, _) => none
  }
}
