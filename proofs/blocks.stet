// Lemmas for reading and writing a saved body's blocks of links.

import ../link { RecordId }
import ../spec/raw { same_bytes, same_numbers, same_outside }
import ../spec/saved {
  block_end, block_start, far_mask, has_blocks, link_count, near_mask, target, target_in_block,
}
import ./ranks { rank }

pub proof fn masks_show_targets(body: [u8], segment: u32, block: Int) {
  spec at = block_start(body, block)

  require block >= 0, block_end(body, at) <= body.size

  claim every n in 64 * block..64 * block + 64 {
    bit = n - 64 * block
    (target(body, segment, n) is not none)
      == (has_bit(near_mask(body, at), bit) or has_bit(far_mask(body, at), bit))
  } by {
    bit = n - 64 * block

    // The next step only stays to shorten the search in a caller's release.
    in_block(body, segment, block, bit)
    if has_bit(far_mask(body, at), bit) { ranks.grows(far_mask(body, at), bit, 64) }
  }
}

pub proof fn in_block(body: [u8], segment: u32, block: Int, bit: Int) {
  require block >= 0, 0 <= bit < 64
  claim target(body, segment, 64 * block + bit)
    == target_in_block(body, block_start(body, block), segment, bit)
}

pub proof fn near_target(body: [u8], segment: u32, block: Int, bit: Int, entry: Int) {
  spec at = block_start(body, block)

  require block >= 0, has_bit(near_mask(body, at), bit)
  require entry == at + 16 + 2 * rank(near_mask(body, at), bit), entry + 2 <= body.size

  claim target(body, segment, 64 * block + bit)
    == RecordId { segment, index: body.load_le16(entry) }
}

pub proof fn far_target(body: [u8], segment: u32, block: Int, bit: Int, entry: Int) {
  spec at = block_start(body, block)

  require block >= 0, has_bit(far_mask(body, at), bit), not has_bit(near_mask(body, at), bit)
  require entry == at + 16 + 2 * rank(near_mask(body, at), 64) + 6 * rank(far_mask(body, at), bit)
  require entry + 6 <= body.size

  claim target(body, segment, 64 * block + bit)
    == RecordId { index: body.load_le16(entry), segment: body.load_le32(entry + 2) }
}

// A body that's being written has `blocks` blocks so far, of `links` links in all.
pub spec fn has_only_links(body: [u8], links: Int, blocks: Int) -> Bool {
  opaque

  link_count(body) == links and has_blocks(body, blocks) and block_start(body, blocks) == body.size
}

// The mask and the entries have just the near links among the first `done` targets.
pub spec fn has_near(
  mask: u64,
  entries: [u8],
  segment: u32,
  targets: [RecordId?],
  done: Int,
) -> Bool {
  opaque

  every bit in 0..64 {
    if bit < done and bit < targets.size and targets[bit] is some(id) and id.segment == segment {
      has_bit(mask, bit) and entries.le16(2 * rank(mask, bit)) == id.index
    } else {
      not has_bit(mask, bit)
    }
  }
}

pub spec fn has_far(
  mask: u64,
  entries: [u8],
  segment: u32,
  targets: [RecordId?],
  done: Int,
) -> Bool {
  opaque

  every bit in 0..64 {
    if bit < done and bit < targets.size and targets[bit] is some(id) and id.segment != segment {
      has_bit(mask, bit)
        and entries.le16(6 * rank(mask, bit)) == id.index
        and entries.le32(6 * rank(mask, bit) + 2) == id.segment
    } else {
      not has_bit(mask, bit)
    }
  }
}

// The link at `bit` leads to `id`, and those between it and `next` are empty.
pub spec fn is_next(targets: [RecordId?], bit: Int, next: Int, id: RecordId) -> Bool {
  0 <= bit < next <= 64
    and bit < targets.size
    and targets[bit] == id
    and every between in bit + 1..min(next, targets.size) { targets[between] is none }
}

pub proof fn has_room(
  near: u64,
  far: u64,
  near_entries: [u8],
  far_entries: [u8],
  segment: u32,
  targets: [RecordId?],
  bit: Int,
) {
  require 0 <= bit < 64,
    has_near(near, near_entries, segment, targets, bit),
    has_far(far, far_entries, segment, targets, bit)
  claim rank(near, 64) < 64 and rank(far, 64) < 64
}

pub proof fn near_added(
  mask: u64,
  before: [u8],
  after: [u8],
  segment: u32,
  targets: [RecordId?],
  bit: Int,
  next: Int,
  id: RecordId,
) {
  spec at = 2 * rank(mask, 64)
  spec more = mask | (u64(1) << bit)

  require is_next(targets, bit, next, id),
    id.segment == segment,
    has_near(mask, before, segment, targets, bit)
  require same_outside(before, after, at, at + 2), after.le16(at) == id.index

  claim has_near(more, after, segment, targets, next) and rank(more, 64) == rank(mask, 64) + 1

  ranks.adds_top_bit(mask, bit)
  prove every low in 0..bit {
    if has_bit(mask, low) {
      after.le16(2 * rank(more, low)) == before.le16(2 * rank(mask, low))
    }
  }
}

pub proof fn far_added(
  mask: u64,
  before: [u8],
  after: [u8],
  segment: u32,
  targets: [RecordId?],
  bit: Int,
  next: Int,
  id: RecordId,
) {
  spec at = 6 * rank(mask, 64)
  spec more = mask | (u64(1) << bit)

  require is_next(targets, bit, next, id),
    id.segment != segment,
    has_far(mask, before, segment, targets, bit)
  require same_outside(before, after, at, at + 6),
    after.le16(at) == id.index,
    after.le32(at + 2) == id.segment

  claim has_far(more, after, segment, targets, next) and rank(more, 64) == rank(mask, 64) + 1

  ranks.adds_top_bit(mask, bit)
  prove every low in 0..bit {
    if has_bit(mask, low) {
      after.le16(6 * rank(more, low)) == before.le16(6 * rank(mask, low))
        and after.le32(6 * rank(more, low) + 2) == before.le32(6 * rank(mask, low) + 2)
    }
  }
}

pub proof fn near_skipped(
  mask: u64,
  entries: [u8],
  segment: u32,
  targets: [RecordId?],
  bit: Int,
  next: Int,
  id: RecordId,
) {
  require is_next(targets, bit, next, id),
    id.segment != segment,
    has_near(mask, entries, segment, targets, bit)
  claim has_near(mask, entries, segment, targets, next)
}

pub proof fn far_skipped(
  mask: u64,
  entries: [u8],
  segment: u32,
  targets: [RecordId?],
  bit: Int,
  next: Int,
  id: RecordId,
) {
  require is_next(targets, bit, next, id),
    id.segment == segment,
    has_far(mask, entries, segment, targets, bit)
  claim has_far(mask, entries, segment, targets, next)
}

// The block at `at` is whole, and has these targets.
pub spec fn spells(bytes: [u8], at: Int, segment: u32, targets: [RecordId?]) -> Bool {
  opaque

  (near, far) = (near_mask(bytes, at), far_mask(bytes, at))
  near & far == 0
    and (near | far).bit_width() <= targets.size
    and every bit, expected in targets { target_in_block(bytes, at, segment, bit) == expected }
}

pub proof fn block_written(
  bytes: [u8],
  at: Int,
  segment: u32,
  targets: [RecordId?],
  near_entries: [u8],
  far_entries: [u8],
) {
  spec near = near_mask(bytes, at)
  spec far = far_mask(bytes, at)
  spec far_at = at + 16 + 2 * rank(near, 64)

  require targets.size <= 64,
    has_near(near, near_entries, segment, targets, 64),
    has_far(far, far_entries, segment, targets, 64)
  require same_bytes(near_entries, 0, bytes, at + 16, 2 * rank(near, 64))
  require same_bytes(far_entries, 0, bytes, far_at, 6 * rank(far, 64))

  claim spells(bytes, at, segment, targets)

  ranks.fit_together(near, far, targets.size)
  prove every bit in 0..targets.size {
    target_in_block(bytes, at, segment, bit) == targets[bit]
  } by {
    if has_bit(near, bit) { ranks.grows(near, bit, 64) }

    // The next step only stays to shorten the search in a caller's release.
    if has_bit(far, bit) {
      same_numbers(far_entries, 0, bytes, far_at, 6 * rank(far, 64), 6 * rank(far, bit) + 2)
    }
  }
}

// A block means the same wherever its bytes are.
proof fn same_block(a: [u8], i: Int, b: [u8], j: Int, segment: u32) {
  spec size = block_end(a, i) - i
  spec near = near_mask(a, i)
  spec far = far_mask(a, i)

  require same_bytes(a, i, b, j, size)

  claim near_mask(b, j) == near and far_mask(b, j) == far
  claim every bit in 0..64 {
    target_in_block(b, j, segment, bit) == target_in_block(a, i, segment, bit)
  }

  prove every bit in 0..64 {
    target_in_block(b, j, segment, bit) == target_in_block(a, i, segment, bit)
  } by {
    if has_bit(near, bit) { ranks.grows(near, bit, 64) }
  }
}

// What's added to a body doesn't change the blocks that it has.
pub proof fn keeps_blocks(body: [u8], longer: [u8], segment: u32, blocks: Int) {
  require blocks >= 0, body.is_prefix_of(longer), has_blocks(body, blocks)
  decreases blocks
  claim link_count(longer) == link_count(body) and has_blocks(longer, blocks)
  claim block_start(longer, blocks) == block_start(body, blocks)
  claim every n in 0..64 * blocks { target(longer, segment, n) == target(body, segment, n) }

  if blocks == 0 { return }
  last = blocks - 1
  keeps_blocks(body, longer, segment, last)
  same_block(body, block_start(body, last), longer, block_start(body, last), segment)
}

// `before` and `after` are images, whose bodies begin at `start`.
pub proof fn block_added(
  before: [u8],
  after: [u8],
  start: Int,
  segment: u32,
  links: Int,
  block: Int,
  targets: [RecordId?],
) {
  require 0 <= start <= before.size,
    block >= 0,
    before.is_prefix_of(after),
    has_only_links(before[start..], links, block)
  require spells(after, before.size, segment, targets), block_end(after, before.size) == after.size
  require targets.size == min(64, links - 64 * block)
  claim has_only_links(after[start..], links, block + 1)
  claim every n in 0..64 * block {
    target(after[start..], segment, n) == target(before[start..], segment, n)
  }

  claim every n in 64 * block..64 * block + targets.size {
    target(after[start..], segment, n) == targets[n - 64 * block]
  }

  body = after[start..]
  keeps_blocks(before[start..], body, segment, block)
  same_block(after, before.size, body, before.size - start, segment)
}
