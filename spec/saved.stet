// What the bytes of a saved body mean, for claims. The reader and the writer are both proved
// against this, so its numbers are written out and not shared with them.

import ../link { RecordId }
import ./raw { part_at, stride, word_at }
import ../proofs/ranks { rank }

pub spec data SavedRecord { link_count: u32 = 0, data: List<u8> = [], is_removed: Bool = false }

// What some runs hold, and how much of a frame their records take, apart from their links.
pub spec data Totals { records: Int = 0, links: Int = 0, bytes: Int = 0 }

// The body is whole, and has as many links as its records need.
pub spec fn is_sound(body: [u8]) -> Bool {
  has_blocks(body, block_count(body))
    and totals(runs(body)) is some(all)
    and all.records <= 65_536
    and all.links == link_count(body)
}

pub spec fn link_count(body: [u8]) -> u32 { body.le32(0) else 0 }

pub spec fn block_count(body: [u8]) -> Int { (link_count(body) + 63) / 64 }

// Where a link leads. They're numbered through all of the segment's records.
pub spec fn target(body: [u8], segment: u32, number: Int) -> RecordId? {
  opaque

  target_in_block(body, block_start(body, number / 64), segment, number % 64)
}

pub spec fn target_in_block(body: [u8], at: Int, segment: u32, bit: Int) -> RecordId? {
  opaque

  (near, far) = (near_mask(body, at), far_mask(body, at))
  if has_bit(near, bit) {
    return RecordId { segment, index: try body.le16(at + 16 + 2 * rank(near, bit)) }
  }

  if not has_bit(far, bit) { return none }
  entry = at + 16 + 2 * rank(near, 64) + 6 * rank(far, bit)
  RecordId { index: try body.le16(entry), segment: try body.le32(entry + 2) }
}

pub spec fn near_mask(body: [u8], at: Int) -> u64 { word_at(body, at) }

pub spec fn far_mask(body: [u8], at: Int) -> u64 { word_at(body, at + 8) }

pub spec fn block_end(body: [u8], at: Int) -> Int {
  at + 16 + 2 * rank(near_mask(body, at), 64) + 6 * rank(far_mask(body, at), 64)
}

pub spec fn block_start(body: [u8], block: Int) -> Int {
  claim 4 <= result <= 4 + 528 * max(block, 0)

  if block <= 0 { 4 } else { block_end(body, block_start(body, block - 1)) }
}

// The first `count` blocks are there. None has a link in both masks, or one past the last.
pub spec fn has_blocks(body: [u8], count: Int) -> Bool {
  block_start(body, count) <= body.size and every block in 0..count { is_block(body, block) }
}

pub spec fn is_block(body: [u8], block: Int) -> Bool {
  opaque

  at = block_start(body, block)
  (near, far) = (near_mask(body, at), far_mask(body, at))
  block_end(body, at) <= body.size
    and near & far == 0
    and (near | far).bit_width() <= link_count(body) - 64 * block
}

pub spec fn runs(body: [u8]) -> [u8] {
  body[min(block_start(body, block_count(body)), body.size)..]
}

pub spec data Run { count: Int, link_count: u32, data_size: u32, end: Int, is_removed: Bool }

// The number of links and the size of the data, as the run's head has them.
pub spec fn Run.shape(self) -> (u32, u32) {
  (if @is_removed { 0xffff_ffff } else { @link_count }, @data_size)
}

pub spec fn first_run(bytes: [u8]) -> Run? {
  claim if result is some(run) { 10 <= run.end <= bytes.size and 1 <= run.count }

  (count, data_size) = (Int(try bytes.le16(0)) + 1, try bytes.le32(6))
  end = 10 + count * data_size
  if end > bytes.size { return none }
  link_count = try bytes.le32(2)
  is_removed = link_count == 0xffff_ffff and data_size == 0
  Run { count, link_count: if is_removed { 0 } else { link_count }, data_size, end, is_removed }
}

// This is none unless the bytes are whole runs.
pub spec fn totals(bytes: [u8]) -> Totals? {
  decreases bytes.size
  claim if result is some(all) { all.records >= 0 and all.links >= 0 and all.bytes >= 0 }

  if bytes.size == 0 { return Totals {} }
  run = try first_run(bytes)
  rest = try totals(bytes[run.end..])
  Totals {
    records: run.count + rest.records,
    links: run.count * run.link_count + rest.links,
    bytes: rest.bytes + if run.is_removed { 0 } else { run.count * stride(run.data_size) },
  }
}

pub spec fn record_in(bytes: [u8], index: Int) -> SavedRecord {
  decreases bytes.size

  run = first_run(bytes) else return SavedRecord {}
  if index >= run.count { return record_in(bytes[run.end..], index - run.count) }
  SavedRecord {
    link_count: run.link_count,
    data: part_at(bytes, 10 + index * run.data_size, run.data_size),
    is_removed: run.is_removed,
  }
}
