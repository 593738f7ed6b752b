// The body of a saved segment. It leaves out whatever a load can work out, and has no way to spell
// an offset or a count.
//
//   body   number of links: 4 | a block for each 64 links | runs, to the end
//   block  near mask: 8 | far mask: 8 | each near link's index: 2 | each far link: 6
//   far    index: 2 | segment: 4
//   run    number of records - 1: 2 | links in each: 4 | size of each one's data: 4 | the data
//
// The blocks hold all the records' links in order. A near link leads to this segment and a far one
// to another, and a link that's in neither mask is empty. A run holds records of one shape.

import masks
import ./image { Damage }
import ./link { RecordId }
import ./record

const block_links = 64
const masks_bytes = 16
const near_bytes = 2
const far_bytes = 6
const run_head_bytes = 10
const max_records = 1 << 16

pub type Checked {
  pub readonly link_count: u32,
  pub readonly loaded_bytes: Int,
  blocks: [u8],
  runs: [u8],
}

pub type Run {
  pub readonly count: Int where 1 <= it <= max_records,
  pub readonly link_count: u32,
  pub readonly data_size: u32,
  pub readonly data: [u8],
} where data.size == count * data_size

pub fn check(body: [u8]) -> Checked fails Damage {
  claim never panics

  link_count = body.le32(0) else fail :bad_link
  var rest = body[4..]
  for first in 0..Int(link_count) by block_links {
    if rest.size < masks_bytes { fail :bad_link }
    (near, far) = (rest.load_le64(0), rest.load_le64(8))
    size = masks_bytes + near_bytes * near.count_ones() + far_bytes * far.count_ones()
    if (near & far) != 0 or (near | far).bit_width() > link_count - first or size > rest.size {
      fail :bad_link
    }

    rest = rest[size..]
  }

  runs = rest
  var records = 0, links = 0, loaded_bytes = 0
  while not rest.is_empty() {
    invariant 0 <= links <= records * (1 << 32) and 0 <= loaded_bytes <= records * (1 << 36)

    run = first_run(rest) else fail :bad_record
    if run.count > max_records - records { fail :bad_record }
    records += run.count
    links += run.count * Int(run.link_count)
    loaded_bytes += run.count * record.size(run.link_count, run.data_size)
    rest = rest[run_head_bytes + run.data.size..]
  }

  if links != link_count { fail :bad_record }
  Checked { link_count, loaded_bytes, blocks: body[4..body.size - runs.size], runs }
}

inline fn first_run(runs: [u8]) -> Run? {
  if runs.size < run_head_bytes { return none }
  (count, data_size) = (Int(runs.load_le16(0)) + 1, runs.load_le32(6))
  data = try runs.slice(run_head_bytes, run_head_bytes + count * Int(data_size))
  Run { count, link_count: runs.load_le32(2), data_size, data }
}

pub inline fn Checked.each_run(self, use: fn(Run)) {
  var rest = @runs
  while first_run(rest) is some(run) {
    use(run)
    rest = rest[run_head_bytes + run.data.size..]
  }
}

// Passes the target of each far link to `use`.
pub inline fn Checked.each_far_target(self, use: fn(RecordId)) {
  var at: Size = 0
  while at < @blocks.size {
    (near, far) = (@blocks.load_le64(at), @blocks.load_le64(at + 8))
    at += masks_bytes + near_bytes * near.count_ones()
    for _ in 0..far.count_ones() {
      use(RecordId { index: @blocks.load_le16(at), segment: @blocks.load_le32(at + 2) })
      at += far_bytes
    }
  }
}

// Writes each of the segment's links as a word.
pub simd fn Checked.unpack_links(self, segment: u32, edit words: [u8]) {
  require words.size == record.link_bytes * Int(@link_count)
  claim all_permanent(words)

  words.fill(0)
  var at: Size = 0
  for first in 0..Int(@link_count) by block_links {
    invariant all_permanent(words)

    var near = @blocks.load_le64(at), far = @blocks.load_le64(at + 8)
    at += masks_bytes
    while near != 0 {
      target = RecordId { segment, index: @blocks.load_le16(at) }
      words.store_le64(record.link_bytes * (first + near.trailing_zeros()), link.permanent(target))
      near = masks.clear_first_set_bit(near)
      at += near_bytes
    }

    while far != 0 {
      target = RecordId { index: @blocks.load_le16(at), segment: @blocks.load_le32(at + 2) }
      words.store_le64(record.link_bytes * (first + far.trailing_zeros()), link.permanent(target))
      far = masks.clear_first_set_bit(far)
      at += far_bytes
    }
  }
}

// No word is an offset or has a count.
spec fn all_permanent(words: [u8]) -> Bool {
  every n in 0..words.size / 8 { link.is_permanent(words.load_le64(8 * n)) }
}

// Begins a body, with a link for each word. `target_of` says where one that isn't 0 leads.
pub inline fn put_links(
  edit image: List<u8>,
  segment: u32,
  words: [u8],
  target_of: fn(u64) -> RecordId?,
) {
  image.put_le32(u32(words.size / record.link_bytes))
  var near_links = [u8(0); block_links * near_bytes], far_links = [u8(0); block_links * far_bytes]
  for block in words.chunks(block_links * record.link_bytes) {
    set = nonzero_words(block)
    var left = set, far: u64 = 0, near_size: Size = 0, far_size: Size = 0
    while left != 0 {
      bit = left.trailing_zeros()
      left = masks.clear_first_set_bit(left)
      target = target_of(block.load_le64(record.link_bytes * bit)) else panic("the link is set")
      if target.segment == segment {
        near_links.store_le16(near_size, target.index)
        near_size += near_bytes
      } else {
        far |= u64(1) << bit
        far_links.store_le16(far_size, target.index)
        far_links.store_le32(far_size + 2, target.segment)
        far_size += far_bytes
      }
    }

    image.put_le64(set ^ far)
    image.put_le64(far)
    image.extend(near_links[..near_size])
    image.extend(far_links[..far_size])
  }
}

// Has a bit for each of up to 64 words.
simd fn nonzero_words(block: [u8]) -> u64 {
  if block.size == 8 * block_links { return masks.bitmask_x64(k => block.load_le64(8 * k) != 0) }
  var mask: u64 = 0
  for k in 0..block.size / 8 { mask |= u64(block.load_le64(8 * k) != 0) << k }
  mask
}

// Adds the records to a body that has its links.
pub type RunWriter {
  // Where the last run starts, and its shape.
  at: Size = 0,
  shape: (u32, u32)? = none,
}

pub fn RunWriter.new() -> RunWriter { RunWriter {} }

pub inline fn RunWriter.put(edit self, edit image: List<u8>, link_count: u32, data: [u8]) {
  shape = (link_count, u32(data.size))
  if @shape == shape {
    image.store_le16(@at, image.load_le16(@at) + 1)
  } else {
    (@at, @shape) = (image.size, shape)
    image.put_le16(0)
    image.put_le32(link_count)
    image.put_le32(u32(data.size))
  }

  image.extend(data)
}
