// Lemmas for moving a frame's records and links, when one record is removed or resized.

import ../link { RecordId }
import ../record as records { Shape }
import ../spec/contents { resized }
import ../spec/layout as layouts { Layout, Placed }
import ../spec/memory { Memory }
import ../spec/plan as plans
import ../spec/raw { same_outside, word_at }

// Changing where one header says that its links are leaves the other records alone, whatever theirs
// say.
pub proof fn links_moved(layout: Layout, index: Int, links_by: Int, before: [u8], after: [u8]) {
  spec record = layout.records[index]

  require layout.living(index) is not none, record.is_in(before), record.matches_header(before)
  require same_outside(before, after, record.at + 12, record.at + 16)
  require 8 * after.load_le32(record.at + 12) == record.links + links_by

  claim record.is_moved(0, links_by, before, after)
  claim every n, other in layout.records {
    if n != index and other.is_in(before) { other.is_moved(0, 0, before, after) }
  } by {
    layouts.keeps_apart(layout, n, index)
    layouts.record_is_kept(other, before, after, record.at + 12, record.at + 16)
  }

  claim every n, other in layout.records {
    if n != index and other.moved(0, links_by).is_in(before) {
      other.moved(0, links_by).is_moved(0, 0, before, after)
    }
  }
}

pub proof fn record_copied(record: Placed, distance: Int, before: [u8], after: [u8]) {
  spec size = record.end() - record.at

  require record.is_in(before)
  require raw.same_bytes(before, record.at, after, record.at + distance, size)

  claim record.is_moved(distance, 0, before, after)
}

// The later records have been moved, and then the reshaped one has been written.
pub proof fn records_moved(
  before: Layout,
  after: Layout,
  index: Int,
  shape: Shape?,
  old_bytes: [u8],
  moved: [u8],
  bytes: [u8],
) {
  spec was = before.records[index]
  spec now = was.reshaped(shape)
  spec low = min(before.records_start, after.records_start)

  require after.is_reshaped(index, shape, before), before.is_in(old_bytes)
  require same_outside(old_bytes, moved, low, max(was.at, now.at))
  require every later in index + 1..before.records.size {
    before.records[later].is_moved(
      now.at - was.at,
      now.links_end() - was.links_end(),
      old_bytes,
      moved,
    )
  }

  require same_outside(moved, bytes, now.at, now.end()), now.is_in(bytes)
  require now.data(bytes) == resized(was.data(old_bytes), now.data_size, 0)

  claim after.keeps_data(bytes, before, old_bytes)

  prove every n, record in after.records {
    record.is_in(bytes)
      and record.data(bytes) == resized(before.records[n].data(old_bytes), record.data_size, 0)
  } by {
    if n < index {
      layouts.is_in_order(before, n, index)
      layouts.record_is_kept(record, old_bytes, moved, low, max(was.at, now.at))
    }

    if n != index { layouts.keeps_apart(after, n, index) }
  }
}

pub proof fn links_written(
  layout: Layout,
  bytes: [u8],
  targets: [RecordId?],
  before: Layout,
  old_targets: [RecordId?],
) {
  require layout.keeps_targets(targets, before, old_targets),
    layout.start + 8 * targets.size == layout.links_end
  require every n, target in targets {
    word_at(bytes, layout.start + 8 * n) == link.permanent_word(target)
  }

  claim layout.keeps_links(bytes, before, old_targets)

  prove every index, record in layout.records {
    every number in 0..record.link_count {
      word_at(bytes, record.links + 8 * number)
        == link.permanent_word(layout.target_of(index, number, targets))
    }
  }
}

// Each record of the frame has as much of its data, and as many of its targets, as fit.
pub proof fn keeps_contents(
  before: Memory,
  restored: Memory,
  after: Memory,
  frame: Int,
  index: Int,
  shape: Shape?,
  targets: [RecordId?],
) {
  spec was = before.plan.layouts[frame]
  spec now = after.plan.layouts[frame]

  require after.plan.differs_only_in(frame, before.plan), now.is_reshaped(index, shape, was)
  require restored.keeps_records_of(before),
    before.has_targets(frame, targets),
    was.end <= before.bytes.size
  require now.keeps_data(after.bytes, was, restored.bytes),
    now.keeps_links(after.bytes, was, targets)
  require every other: Size { other == frame or after.keeps_frame(other, before) }

  claim after.has_reshaped(frame, index, shape, before)

  prove every n, record in now.records {
    if not record.is_removed {
      after.contents(record) == before.contents(was.records[n]).reshaped(record.shape())
    }
  } by {
    earlier = was.records[n]
    plans.finds_record(before.plan, frame, n)
    prove record.data(after.bytes) == resized(earlier.data(before.bytes), record.data_size, 0)
    prove every number in 0..record.link_count {
      after.target(record.links + 8 * number) == was.target_of(n, number, targets)
    }

    // Without these two, a caller's release takes a long search.
    prove every number in 0..earlier.link_count {
      was.target_of(n, number, targets) == before.target(earlier.links + 8 * number)
    }

    prove after.contents(record).targets
      == resized(before.contents(earlier).targets, record.link_count, none)
  }

  prove every other, layout in before.plan.layouts {
    every record in layout.records {
      if other != frame and not record.is_removed {
        after.contents(record) == before.contents(record)
      }
    }
  } by {
    if other != frame { frame_keeps_contents(before, after, other) }
  }
}

pub proof fn frame_keeps_contents(before: Memory, after: Memory, frame: Int) {
  require 0 <= frame < before.plan.layouts.size, after.keeps_frame(frame, before)
  claim every n, record in before.plan.layouts[frame].records {
    if not record.is_removed { after.contents(record) == before.contents(record) }
  } by {
    unfold after.keeps_frame(frame, before)
    plans.finds_record(before.plan, frame, n)
    prove after.is_same_at(record.at, before)
    prove every number in 0..record.link_count {
      after.target(record.links + 8 * number) == before.target(record.links + 8 * number)
    } by {
      plans.finds_links_of(before.plan, record.at, number)
    }
  }
}
