// Lemmas that tie a frame to the body that it's loaded from or saved as.

import ../image_v2
import ../link { RecordId }
import ../spec/layout { Layout }
import ../spec/memory { Memory }
import ../spec/raw { word_at }
import ../spec/saved
import ./blocks
import ./writes

// The frame has the body's records, and the permanent form of each of its links.
pub spec fn is_unpacked(frame: Layout, bytes: [u8], body: [u8]) -> Bool {
  opaque

  frame.segment is some(segment)
    and saved.is_sound(body)
    and frame.has_saved_records(bytes, saved.runs(body))
    and every n in 0..saved.link_count(body) {
      word_at(bytes, frame.start + 8 * n) == link.permanent_word(saved.target(body, segment, n))
    }
}

pub proof fn frame_unpacked(now: Memory, frame: Int, body: [u8]) {
  require 0 <= frame < now.plan.layouts.size, is_unpacked(now.plan.layouts[frame], now.bytes, body)
  claim now.is_saved_as(frame, body)
}

// The frame's first `count` records are just the body's, and so are all of its links.
pub spec fn begins_with(frame: Layout, count: Int, bytes: [u8], body: [u8]) -> Bool {
  opaque

  frame.segment is some(segment)
    and saved.totals(saved.runs(body))?.records == count
    and count <= frame.records.size
    and (every index in 0..count {
      frame.records[index].saved(bytes) == saved.record_in(saved.runs(body), index)
    })
    and frame.start + 8 * saved.link_count(body) == frame.links_end
    and every n in 0..saved.link_count(body) {
      word_at(bytes, frame.start + 8 * n) == link.permanent_word(saved.target(body, segment, n))
    }
}

pub proof fn frame_reverted(filled: Layout, now: Layout, bytes: [u8], body: [u8]) {
  require is_unpacked(filled, bytes, body), now.extends(filled), now.links_end == filled.links_end
  claim begins_with(now, filled.records.size, bytes, body)
}

// The writer will find each of a frame's targets.
pub proof fn frame_has_links(now: Memory, frame: Int) {
  spec own = now.plan.layouts[frame]
  spec words = now.bytes[own.start..own.links_end]

  require now.has_records(), now.has_no_dangling_link()
  require 0 <= frame < now.plan.layouts.size, own.end <= now.bytes.size

  claim every n, target in image_v2.targets_in(words, now.bytes) {
    target == now.target(own.start + 8 * n) and (word_at(words, 8 * n) == 0) == (target is none)
  } by {
    writes.reads_target(now, own.start + 8 * n)
  }
}

// The body has just the frame's records. Its first links have these targets, and the rest are
// empty.
pub spec fn is_body(frame: Layout, bytes: [u8], targets: [RecordId?], body: [u8]) -> Bool {
  frame.segment is some(segment)
    and saved.is_sound(body)
    and frame.has_saved_records(bytes, saved.runs(body))
    and every n in 0..saved.link_count(body) {
      saved.target(body, segment, n) == if n < targets.size { targets[n] } else { none }
    }
}

pub proof fn body_written(
  frame: Layout,
  bytes: [u8],
  targets: [RecordId?],
  links: [u8],
  body: [u8],
) {
  spec count = (frame.links_end - frame.start) / 8

  require links.is_prefix_of(body), blocks.has_only_links(links, count, (count + 63) / 64)
  require frame.segment is some(segment) and every n in 0..count {
    saved.target(links, segment, n) == if n < targets.size { targets[n] } else { none }
  }

  require frame.has_saved_records(bytes, body[links.size..])

  claim is_body(frame, bytes, targets, body)

  blocks.keeps_blocks(links, body, frame.segment else 0, (count + 63) / 64)
}
