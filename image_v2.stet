// The body of a saved segment. It leaves out whatever a load can work out, and has no way to spell
// an offset or a count.
//
//   body   number of links: 4 | a block for each 64 links | runs, to the end
//   block  near mask: 8 | far mask: 8 | each near link's index: 2 | each far link: 6
//   far    index: 2 | segment: 4
//   run    number of records - 1: 2 | links in each: 4 | size of each one's data: 4 | the data
//
// The blocks hold all the records' links in order. A near link leads to this segment and a far one
// to another, and a link that's in neither mask is empty. A run holds records of one shape.
// Removed records have no data, and `removed_links` in place of their number of links.

part image_v2_writer

import masks
import ./image { Damage }
import ./link { RecordId }
import ./proofs/blocks
import ./proofs/runs as run_lemmas
import ./proofs/ranks { rank }
import ./record { Run }
import ./spec/raw { part_at, word_at }
import ./spec/saved

const count_bytes = 4
const block_links = 64
const masks_bytes = 16
const near_bytes = 2
const far_bytes = 6
const run_head_bytes = 10

// No frame has room for this many links, so no earlier version saved a record that has them.
pub const removed_links: u32 = 0xffff_ffff

pub type Checked {
  pub readonly link_count: u32,
  pub readonly loaded_bytes: Int,
  pub readonly body: [u8],
  pub readonly runs: [u8],
}
  claim saved.is_sound(@body)
    and @link_count == saved.link_count(@body)
    and @runs == saved.runs(@body)
  claim saved.totals(@runs) is some(all) and @loaded_bytes == all.bytes + 8 * all.links

pub fn check(body: [u8]) -> Checked fails Damage {
  claim never panics
  claim succeeds == saved.is_sound(body)
  claim if succeeds { result.body == body }

  link_count = body.le32(0) else fail :bad_link
  runs = body[check_blocks(body, link_count)..]
  var rest = runs, records = 0, links = 0, record_bytes = 0
  while not rest.is_empty() {
    invariant 0 <= links <= records * (1 << 32) and 0 <= record_bytes <= records * (1 << 36)
    invariant 0 <= records <= record.max_count
    invariant if saved.totals(rest) is some(left) {
      saved.totals(runs) is some(all)
        and all.records == records + left.records
        and all.links == links + left.links
        and all.bytes == record_bytes + left.bytes
    } else {
      saved.totals(runs) is none
    }

    run = first_run(rest) else fail :bad_record
    if run.count > record.max_count - records { fail :bad_record }
    records += run.count
    links += run.count * Int(run.link_count)
    if not run.is_removed { record_bytes += run.count * record.size(0, run.data_size) }
    rest = after_run(rest, run)
  }

  if links != link_count { fail :bad_record }
  Checked { link_count, loaded_bytes: record_bytes + record.link_bytes * links, body, runs }
}

// Returns where the blocks end.
inline fn check_blocks(body: [u8], link_count: u32) -> Size fails Damage {
  proved require body.le32(0) == link_count
  claim never panics
  claim succeeds == saved.has_blocks(body, saved.block_count(body))
  claim if succeeds { result == saved.block_start(body, saved.block_count(body)) }

  var at: Size = count_bytes
  for block in 0..block_count(link_count) {
    invariant at == saved.block_start(body, block) and saved.has_blocks(body, block)

    proof unfold saved.is_block(body, block)
    if at > body.size - masks_bytes { fail :bad_link }
    (near, far) = (body.load_le64(at), body.load_le64(at + 8))
    proof {
      ranks.counts_all(near)
      ranks.counts_all(far)
    }

    at += masks_bytes + near_bytes * near.count_ones() + far_bytes * far.count_ones()
    links_left = link_count - block * block_links
    if (near & far) != 0 or (near | far).bit_width() > links_left or at > body.size {
      fail :bad_link
    }
  }

  at
}

inline fn block_count(link_count: u32) -> Int { (Int(link_count) + block_links - 1) / block_links }

// The run that some bytes begin with, unless it's cut short.
pub inline fn first_run(runs: [u8]) -> Run? {
  claim never panics
  claim if result is some(run) {
    saved.first_run(runs) == saved.Run {
      count: run.count,
      link_count: run.link_count,
      data_size: run.data_size,
      end: 10 + run.data.size,
      is_removed: run.is_removed,
    } and run.data == part_at(runs, 10, run.data.size)
  } else {
    saved.first_run(runs) is none
  }

  if runs.size < run_head_bytes { return none }
  (count, data_size) = (Int(runs.load_le16(0)) + 1, runs.load_le32(6))
  data = try runs.slice(run_head_bytes, run_head_bytes + count * Int(data_size))
  link_count = runs.load_le32(2)
  is_removed = link_count == removed_links and data_size == 0
  Run { count, link_count: if is_removed { 0 } else { link_count }, data_size, data, is_removed }
}

// What follows `run`, in some bytes that begin with it.
pub inline fn after_run(runs: [u8], run: Run) -> [u8] { runs[run_head_bytes + run.data.size..] }

// Passes the target of each far link to `use`.
pub inline fn Checked.each_far_target(self, use: fn(RecordId)) {
  var at: Size = count_bytes
  for block in 0..block_count(@link_count) {
    (near, far) = @masks_at(at, block)
    at += masks_bytes + near_bytes * near.count_ones()
    spec first = at
    for done in 0..far.count_ones() {
      invariant at == first + far_bytes * done

      use(RecordId { index: @body.load_le16(at), segment: @body.load_le32(at + 2) })
      at += far_bytes
    }
  }
}

// The near and far masks of a block.
inline fn Checked.masks_at(self, at: Size, block: Int) -> (u64, u64) {
  proved require 0 <= block < saved.block_count(@body), at == saved.block_start(@body, block)
  claim never panics
  claim result.0 == saved.near_mask(@body, at) and result.1 == saved.far_mask(@body, at)
  claim result.0.count_ones() == rank(result.0, 64) and result.1.count_ones() == rank(result.1, 64)
  claim saved.block_start(@body, block + 1) == saved.block_end(@body, at)
    and saved.block_end(@body, at) <= @body.size
  claim every bit in 0..64 {
    if has_bit(result.0, bit) or has_bit(result.1, bit) {
      has_bit(result.0, bit) != has_bit(result.1, bit) and 64 * block + bit < @link_count
    }
  }

  prove saved.is_block(@body, block)
  proof unfold saved.is_block(@body, block)
  (near, far) = (@body.load_le64(at), @body.load_le64(at + 8))
  proof {
    ranks.counts_all(near)
    ranks.counts_all(far)
    ranks.are_apart(near, far)
  }

  (near, far)
}

// Writes each of the segment's links as a word.
pub simd fn Checked.unpack_links(self, segment: u32, edit words: [u8]) {
  require words.size == record.link_bytes * Int(@link_count)
  claim never panics

  // Each word is the saved target's identifier, so none is an offset or has a count.
  claim every n in 0..@link_count { word_at(words, 8 * n) == @word(segment, n) }

  words.fill(0)
  var at: Size = count_bytes
  for block in 0..block_count(@link_count) {
    invariant every n in 0..@link_count {
      word_at(words, 8 * n) == if n < 64 * block { @word(segment, n) } else { 0 }
    }

    at = @unpack_block(segment, at, block, edit words)
  }
}

// Writes those of a block's links that aren't empty, and returns where the block ends.
inline fn Checked.unpack_block(
  self,
  segment: u32,
  start: Size,
  block: Int,
  edit words: [u8],
) -> Size {
  proved require 0 <= block < saved.block_count(@body), start == saved.block_start(@body, block)
  proved require words.size == 8 * @link_count
  claim never panics
  claim result == saved.block_start(@body, block + 1)
  claim every n in 0..@link_count {
    word_at(words, 8 * n)
      == if 64 * block <= n < 64 * block + 64 and saved.target(@body, segment, n) is not none {
        @word(segment, n)
      } else {
        word_at(old words, 8 * n)
      }
  }

  first = block * block_links
  (all_near, all_far) = @masks_at(start, block)
  proof blocks.masks_show_targets(@body, segment, block)
  var near = all_near, far = all_far, at: Size = start + masks_bytes
  proof {
    ranks.first_bit(near)
    ranks.first_bit(far)
  }

  while near != 0 {
    // The next invariant only stays to shorten the search in a caller's release.
    invariant ranks.is_tail(near, all_near)
    invariant at == start + 16 + 2 * rank(all_near, near.trailing_zeros())
    invariant every n in 0..@link_count {
      is_done = has_bit(all_near, n - first) and n - first < near.trailing_zeros()
      word_at(words, 8 * n) == if is_done { @word(segment, n) } else { word_at(old words, 8 * n) }
    }

    proof ranks.next_bit(all_near, near)
    number = first + near.trailing_zeros()
    target = RecordId { segment, index: @body.load_le16(at) }
    proof blocks.near_target(@body, segment, block, near.trailing_zeros(), at)
    store_word(edit words, number, link.permanent(target))
    near = masks.clear_first_set_bit(near)
    at += near_bytes
  }

  // The near links are done.
  prove every n in 0..@link_count {
    word_at(words, 8 * n)
      == if has_bit(all_near, n - 64 * block) {
        @word(segment, n)
      } else {
        word_at(old words, 8 * n)
      }
  }

  spec with_near = words
  while far != 0 {
    // The next invariant only stays to shorten the search in a caller's release.
    invariant ranks.is_tail(far, all_far)
    invariant at == start + 16 + 2 * rank(all_near, 64) + 6 * rank(all_far, far.trailing_zeros())
    invariant every n in 0..@link_count {
      is_done = has_bit(all_far, n - first) and n - first < far.trailing_zeros()
      word_at(words, 8 * n) == if is_done { @word(segment, n) } else { word_at(with_near, 8 * n) }
    }

    proof ranks.next_bit(all_far, far)
    number = first + far.trailing_zeros()
    target = RecordId { index: @body.load_le16(at), segment: @body.load_le32(at + 2) }
    proof blocks.far_target(@body, segment, block, far.trailing_zeros(), at)
    store_word(edit words, number, link.permanent(target))
    far = masks.clear_first_set_bit(far)
    at += far_bytes
  }

  // So are the far ones.
  prove every n in 0..@link_count {
    word_at(words, 8 * n)
      == if has_bit(all_far, n - 64 * block) {
        @word(segment, n)
      } else {
        word_at(with_near, 8 * n)
      }
  }

  // Without this, a caller's release takes a long search.
  prove every n in 0..@link_count {
    word_at(words, 8 * n)
      == if 64 * block <= n < 64 * block + 64 and saved.target(@body, segment, n) is not none {
        @word(segment, n)
      } else {
        word_at(old words, 8 * n)
      }
  } by {
    is_near = has_bit(all_near, n - 64 * block)
    is_far = has_bit(all_far, n - 64 * block)
    prove (is_near or is_far)
      == (64 * block <= n < 64 * block + 64 and saved.target(@body, segment, n) is not none)
    prove if is_far or is_near { word_at(words, 8 * n) == @word(segment, n) }
    prove is_far or is_near or word_at(words, 8 * n) == word_at(old words, 8 * n)
  }

  at
}

// What a link should be unpacked to.
pub spec fn Checked.word(self, segment: u32, number: Int) -> u64 {
  link.permanent_word(saved.target(@body, segment, number))
}

pub inline fn store_word(edit words: [u8], number: Int, word: u64) {
  proved require 0 <= number < words.size / 8
  claim never panics
  claim every n in 0..words.size / 8 {
    word_at(words, 8 * n) == if n == number { word } else { word_at(old words, 8 * n) }
  }

  words.store_le64(record.link_bytes * number, word)
}
