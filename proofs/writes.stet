// Lemmas for each kind of write to the working buffer, which say what it leaves alone.

import ../link { Offset, RecordId }
import ../record as records
import ../shortcuts { Shortcuts }
import ../spec/layout as layouts { Placed }
import ../spec/memory { Memory, are_right }
import ../spec/plan as plans { Plan }
import ../spec/raw { same_outside, word_at }
import ../tracker { Tracker }

pub proof fn link_written(before: Memory, after: Memory, place: Int) {
  require before.has_records(), before.plan.is_link(place), after.plan == before.plan
  require same_outside(before.bytes, after.bytes, place, place + 8)
  claim after.has_records() and after.differs_only_at(place, before)

  prove every at: Offset {
    if before.plan.record_at(at) is some(record) {
      record.is_in(after.bytes) and record.data(after.bytes) == record.data(before.bytes)
    }
  } by {
    if before.plan.record_at(at) is some(kept) {
      layouts.record_is_kept(kept, before.bytes, after.bytes, place, place + 8)
    }
  }
}

// Reading a record's header gives what the plan says.
pub proof fn has_header(now: Memory, at: Int) {
  require now.has_records()
  claim if now.plan.record_at(at) is some(record) { record.matches_header(now.bytes) }
}

pub proof fn has_layout(now: Memory, frame: Int) {
  require now.has_records(), 0 <= frame < now.plan.layouts.size
  claim every index, record in now.plan.layouts[frame].records { record.is_in(now.bytes) } by {
    plans.finds_record(now.plan, frame, index)
  }
}

// A frame has been given records in its free part, and links that aren't rewritten.
spec fn has_grown(before: Memory, after: Memory, frame: Int) -> Bool {
  after.plan.differs_only_in(frame, before.plan)
    and before.plan.layouts.get(frame) is some(was)
    and after.plan.layouts.get(frame) is some(now)
    and now.extends(was)
    and now.is_in(after.bytes)
    and same_outside(before.bytes, after.bytes, was.links_end, was.records_start)
    and raw.are_permanent(after.bytes, was.links_end, now.links_end)
}

pub proof fn frame_grown(
  before: Memory,
  after: Memory,
  frame: Int,
  tracker: Tracker,
  shortcuts: Shortcuts,
) {
  require has_grown(before, after, frame), before.has_records(), before.has_no_dangling_link()
  require before.is_tracked_by(tracker), are_right(shortcuts, before.plan)
  claim after.has_records() and after.has_no_dangling_link() and after.is_tracked_by(tracker)
  claim are_right(shortcuts, after.plan)
  claim after.keeps_records_of(before) and after.keeps_targets_of(before)
  claim after.counts_nothing_since(before)
  claim every other: Size { other == frame or after.keeps_frame(other, before) }

  prove every at: Offset {
    if before.plan.record_at(at) is some(record) {
      after.plan.record_at(at) == record and record.data(after.bytes) == record.data(before.bytes)
    }
  } by {
    old_record(before, after, frame, at)
  }

  prove every at: Offset {
    if after.plan.record_at(at) is some(record) { record.is_in(after.bytes) }
  } by {
    plans.other_frames_are_kept(before.plan, after.plan, frame, at)
    old_record(before, after, frame, at)
  }

  prove every place: Offset {
    if before.plan.is_link(place) {
      after.plan.is_link(place) and after.link(place) == before.link(place)
    } else {
      not after.plan.is_link(place) or after.link(place) is :empty | :stored(_, 0)
    }
  } by {
    old_or_new_link(before, after, frame, place)
  }

  unfold before.has_no_dangling_link()
  prove every at: Offset {
    before.plan.frame_at(at) == frame or after.is_same_at(at, before)
  } by {
    plans.other_frames_are_kept(before.plan, after.plan, frame, at)
  }
}

proof fn old_record(before: Memory, after: Memory, frame: Int, at: Int) {
  require has_grown(before, after, frame), before.has_records()
  claim if before.plan.record_at(at) is some(record) {
    after.plan.record_at(at) == record
      and record.is_in(after.bytes)
      and record.data(after.bytes) == record.data(before.bytes)
  }

  was = before.plan.layouts[frame]
  if before.plan.record_at(at) is some(record) {
    plans.is_in_one_frame(before.plan, frame, at)
    layouts.record_is_kept(record, before.bytes, after.bytes, was.links_end, was.records_start)
  }
}

proof fn old_or_new_link(before: Memory, after: Memory, frame: Int, place: Int) {
  require has_grown(before, after, frame)
  claim if before.plan.is_link(place) {
    after.plan.is_link(place) and after.link(place) == before.link(place)
  } else {
    not after.plan.is_link(place) or after.link(place) is :empty | :stored(_, 0)
  }

  // The next step only stays to shorten the search in a caller's release.
  was = before.plan.layouts[frame]
  raw.words_are_kept(before.bytes, after.bytes, was.links_end, was.records_start)
}

// Whatever is written to a record's data, every header, link and other record stays as it was.
proof fn data_written(before: Memory, after: Memory, record: Placed, tracker: Tracker) {
  require before.has_records(), before.has_no_dangling_link(), before.is_tracked_by(tracker)
  require before.plan.record_at(record.at) == record, after.plan == before.plan
  require same_outside(before.bytes, after.bytes, record.at + 16, record.end())
  claim after.has_records() and after.has_no_dangling_link() and after.is_tracked_by(tracker)
  claim after.differs_only_in_data(record.at, before)

  frame = before.plan.frame_at(record.at)
  prove every place: Offset {
    if before.plan.is_link(place) { after.link(place) == before.link(place) }
  } by {
    plans.is_in_one_frame(before.plan, frame, place)
  }

  prove every at: Offset {
    if before.plan.record_at(at) is some(other) {
      other.is_in(after.bytes)
        and (at == record.at or other.data(after.bytes) == other.data(before.bytes))
    }
  } by {
    if at == record.at {
      layouts.header_is_kept(record, before.bytes, after.bytes, at + 16, record.end())
    }
  }
}

// A link has been given a word that's either not an offset, or is a good one that's tracked.
pub proof fn link_stays_sound(
  before: Memory,
  after: Memory,
  place: Int,
  was: Tracker,
  now: Tracker,
) {
  require before.has_no_dangling_link(),
    before.is_tracked_by(was),
    after.differs_only_at(place, before)
  require now.lists_all_of(was)
  require if after.link(place) is :rewritten(at, first_link) {
    (source, target) = (after.plan.frame_at(place), after.plan.frame_at(at))
    after.plan.record_at(at)?.links == 8 * first_link
      and (source == target or now.lists(place, source, target))
  }

  claim after.has_no_dangling_link() and after.is_tracked_by(now)
}

// Some of the links into a frame have been restored, and nothing else has changed.
pub spec fn only_restores(before: Memory, after: Memory, frame: Int) -> Bool {
  after.plan == before.plan
    and after.has_records()
    and after.keeps_records_of(before)
    and every place: Offset {
      if before.plan.is_link(place) and after.link(place) != before.link(place) {
        before.leads_into(place, frame)
          and after.link(place) is :stored(id, 0)
          and before.target(place) == id
      }
    }
}

pub proof fn still_reads_target(before: Memory, now: Memory, frame: Int, place: Int) {
  require before.has_no_dangling_link(),
    only_restores(before, now, frame),
    now.leads_into(place, frame)
  claim before.leads_into(place, frame) and before.target(place) is not none
  claim records.target_in(now.bytes, word_at(now.bytes, place)) == before.target(place)

  unfold before.has_no_dangling_link()
  if now.link(place) is :rewritten(at, _) { has_header(now, at) }
}

pub proof fn shortcuts_outlast(before: Plan, after: Plan, frame: Int, shortcuts: Shortcuts) {
  require after.differs_only_in(frame, before), are_right(shortcuts, before)
  require every id: RecordId {
    shortcuts.answer(id) is none or before.layouts[frame].segment != id.segment
  }

  claim are_right(shortcuts, after)

  unfold are_right(shortcuts, before)
}

pub spec fn is_sound_edit(before: Memory, bytes: [u8], at: Int, tracker: Tracker) -> Bool {
  after = Memory(bytes, before.plan)
  after.has_records()
    and after.has_no_dangling_link()
    and after.is_tracked_by(tracker)
    and after.differs_only_in_data(at, before)
}

// The same, said before the write, for a function that lends the data.
pub proof fn data_may_be_written(before: Memory, at: Int, tracker: Tracker) {
  require before.has_records(), before.has_no_dangling_link(), before.is_tracked_by(tracker)
  claim every bytes: List<u8> {
    if before.plan.record_at(at) is some(record)
        and same_outside(before.bytes, bytes, at + 16, record.end()) {
      is_sound_edit(before, bytes, at, tracker)
    }
  } by {
    if before.plan.record_at(at) is some(edited) {
      data_written(before, Memory(bytes, before.plan), edited, tracker)
    }
  }
}

// Reading the header that a link leads to gives its target.
pub proof fn reads_target(now: Memory, place: Int) {
  require now.has_records(), now.has_no_dangling_link(), now.plan.is_link(place)
  claim records.target_in(now.bytes, word_at(now.bytes, place)) == now.target(place)
  claim (now.target(place) is none) == (word_at(now.bytes, place) == 0)

  if now.link(place) is :rewritten(at, _) { has_header(now, at) }
}

pub proof fn frame_kept_twice(first: Memory, second: Memory, third: Memory, frame: Int) {
  require second.keeps_frame(frame, first), third.keeps_frame(frame, second)
  claim third.keeps_frame(frame, first)
}
