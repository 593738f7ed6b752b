// Lemmas for emptying a frame or replacing what's in it, once the links into it are restored.

import ../link { Offset }
import ../spec/layout as layouts
import ../spec/memory { Memory }
import ../spec/plan as plans
import ../spec/raw { same_outside }
import ../tracker { Tracker }
import ./writes

// No other frame's link leads into this one, and the links among the others are still listed.
pub spec fn is_detached(
  before: Memory,
  restored: Memory,
  frame: Int,
  was: Tracker,
  now: Tracker,
) -> Bool {
  plan = before.plan
  writes.only_restores(before, restored, frame)
    and (every place: Offset {
      plan.frame_at(place) == frame or not restored.leads_into(place, frame)
    })
    and every place: Offset {
      every target: Size {
        if plan.frame_at(place) != frame
            and target != frame
            and was.lists(place, plan.frame_at(place), target) {
          now.lists(place, plan.frame_at(place), target)
        }
      }
    }
}

// A detached frame can be emptied.
pub proof fn frame_emptied(
  before: Memory,
  restored: Memory,
  after: Memory,
  frame: Int,
  was: Tracker,
  now: Tracker,
) {
  spec plan = before.plan

  require before.has_no_dangling_link(),
    before.is_tracked_by(was),
    is_detached(before, restored, frame, was, now)
  require after.bytes == restored.bytes,
    after.plan.differs_only_in(frame, plan),
    after.plan.layouts[frame].records.size == 0

  claim after.has_records() and after.has_no_dangling_link() and after.is_tracked_by(now)
  claim after.counts_nothing_since(before)
  claim every other: Size { other == frame or after.keeps_frame(other, before) }

  prove every at: Offset {
    if plan.frame_at(at) == frame {
      not after.plan.is_link(at) and after.plan.record_at(at) is none
    } else {
      after.plan.is_link(at) == plan.is_link(at) and after.plan.record_at(at) == plan.record_at(at)
    }
  }
}

// A detached frame can be given other records and links.
pub proof fn frame_replaced(
  before: Memory,
  restored: Memory,
  after: Memory,
  frame: Int,
  was: Tracker,
  now: Tracker,
) {
  spec plan = before.plan

  require before.has_no_dangling_link(),
    before.is_tracked_by(was),
    is_detached(before, restored, frame, was, now)
  require has_replaced(restored, after, frame)

  claim after.has_records() and after.has_no_dangling_link() and after.is_tracked_by(now)
  claim after.counts_nothing_since(before)
  claim every other: Size { other == frame or after.keeps_frame(other, before) }

  prove every at: Offset { is_replaced_at(restored, after, frame, at) } by {
    offset_replaced(restored, after, frame, at)
  }

  // The next step only stays to shorten the search in a caller's release.
  unfold before.has_no_dangling_link()
  prove every at: Offset { plan.frame_at(at) == frame or after.is_same_at(at, before) }
}

// A frame has other records, and links that aren't rewritten. Nothing outside it has been written.
pub spec fn has_replaced(before: Memory, after: Memory, frame: Int) -> Bool {
  after.plan.differs_only_in(frame, before.plan)
    and after.plan.layouts.get(frame) is some(own)
    and own.is_in(after.bytes)
    and same_outside(before.bytes, after.bytes, own.start, own.end)
    and raw.are_permanent(after.bytes, own.start, own.links_end)
}

// What that means for any record or link at one offset.
spec fn is_replaced_at(before: Memory, after: Memory, frame: Int, at: Int) -> Bool {
  (if after.plan.record_at(at) is some(record) { record.is_in(after.bytes) })
    and if before.plan.frame_at(at) == frame {
      not after.plan.is_link(at) or after.link(at) is :empty | :stored(_, 0)
    } else {
      after.plan.is_link(at) == before.plan.is_link(at)
        and after.plan.record_at(at) == before.plan.record_at(at)
        and (if after.plan.is_link(at) { after.link(at) == before.link(at) })
        and (if after.plan.record_at(at) is some(record) {
          record.data(after.bytes) == record.data(before.bytes)
        })
    }
}

proof fn offset_replaced(before: Memory, after: Memory, frame: Int, at: Offset) {
  require before.has_records(), has_replaced(before, after, frame)
  claim is_replaced_at(before, after, frame, at)

  own = after.plan.layouts[frame]
  if before.plan.frame_at(at) != frame and before.plan.record_at(at) is some(record) {
    plans.is_in_one_frame(before.plan, frame, at)
    layouts.record_is_kept(record, before.bytes, after.bytes, own.start, own.end)
  }

  // The next step only stays to shorten the search in a caller's release.
  if before.plan.frame_at(at) != frame and before.plan.is_link(at) {
    raw.words_are_kept(before.bytes, after.bytes, own.start, own.end)
  }
}
