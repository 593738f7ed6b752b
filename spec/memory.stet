// What the working buffer's bytes mean, and the ways in which a call may change them, for claims.

import ../link { Link, Offset, RecordId }
import ../record as record_layout { Shape }
import ../shortcuts { Shortcuts }
import ../tracker { Tracker }
import ./contents { Contents }
import ./layout as layouts { Placed }
import ./plan { Plan }
import ./raw { word_at }
import ./saved

pub spec data Memory { bytes: List<u8>, plan: Plan }

pub spec fn Memory.new(bytes: [u8], plan: Plan) -> Memory { Memory { bytes, plan } }

pub spec fn Memory.link(self, place: Int) -> Link { link.meaning(word_at(@bytes, place)) }

// The record that a link leads to, whether or not it's rewritten.
pub spec fn Memory.target(self, place: Int) -> RecordId? {
  match @link(place) {
    :empty => none
    :stored(id, _) => id
    :rewritten(at, _) => @plan.record_at(at)?.id
  }
}

pub spec fn Memory.contents(self, record: Placed) -> Contents {
  opaque

  claim result.data == record.data(@bytes) and result.targets.size == record.link_count
  claim every n, target in result.targets { target == @target(record.links + 8 * n) }

  Contents {
    data: record.data(@bytes),
    targets: range_list(0, record.link_count).map(n => @target(record.links + 8 * n)),
  }
}

// The same by a frame and an index, or none if no living record has those.
pub spec fn Memory.contents_at(self, frame: Int, index: Int) -> Contents? {
  @contents(try (try @plan.layouts.get(frame)).living(index))
}

// One record has another shape or has been removed. Every other has the data and targets it had.
pub spec fn Memory.has_reshaped(
  self,
  frame: Int,
  index: Int,
  shape: Shape?,
  before: Memory,
) -> Bool {
  was = before.contents_at(frame, index) else return false
  @contents_at(frame, index) == was.reshaped(shape) and every other: Size {
    every n: u16 {
      (other == frame and n == index) or @contents_at(other, n) == before.contents_at(other, n)
    }
  }
}

// These are where each of a frame's links leads.
pub spec fn Memory.has_targets(self, frame: Int, targets: [RecordId?]) -> Bool {
  @plan.layouts.get(frame) is some(layout)
    and layout.start + 8 * targets.size == layout.links_end
    and every n, target in targets { target == @target(layout.start + 8 * n) }
}

pub spec fn Memory.leads_into(self, place: Int, frame: Int) -> Bool {
  @plan.is_link(place) and @link(place) is :rewritten(at, _) and @plan.frame_at(at) == frame
}

// Each record's header is where the plan says.
pub spec fn Memory.has_records(self) -> Bool {
  opaque

  every at: Offset {
    if @plan.record_at(at) is some(record) { record.is_in(@bytes) }
  }
}

// Each rewritten link has the places of a record that's loaded, and of that record's links.
pub spec fn Memory.has_no_dangling_link(self) -> Bool {
  opaque

  every place: Offset {
    if @plan.is_link(place) and @link(place) is :rewritten(at, first_link) {
      @plan.record_at(at) is some(record) and record.links == 8 * first_link
    }
  }
}

// Each link that's rewritten into another frame will be found when that frame is released.
pub spec fn Memory.is_tracked_by(self, tracker: Tracker) -> Bool {
  opaque

  every place: Offset {
    if @plan.is_link(place) and @link(place) is :rewritten(at, _) {
      @plan.frame_at(at) == @plan.frame_at(place)
        or tracker.lists(place, @plan.frame_at(place), @plan.frame_at(at))
    }
  }
}

// Wherever the table says that a record is, it is.
pub spec fn are_right(shortcuts: Shortcuts, plan: Plan) -> Bool {
  opaque

  every id: RecordId {
    if shortcuts.answer(id) is some(at) { plan.record_at(at)?.id == id }
  }
}

// Each record is where it was, with the same data.
pub spec fn Memory.keeps_records_of(self, before: Memory) -> Bool {
  every at: Offset {
    if before.plan.record_at(at) is some(record) {
      @plan.record_at(at) == record and record.data(@bytes) == record.data(before.bytes)
    }
  }
}

// Each link leads to the record that it did.
pub spec fn Memory.keeps_targets_of(self, before: Memory) -> Bool {
  every place: Offset {
    if before.plan.is_link(place) {
      @plan.is_link(place) and @target(place) == before.target(place)
    }
  }
}

// No link has been counted or rewritten, other than the one at `counted`. Any other that's new or
// different is empty or has a count of 0.
pub spec fn Memory.counts_only_at(self, counted: Int?, before: Memory) -> Bool {
  every place: Offset {
    if @plan.is_link(place) and counted != place {
      @link(place) is :empty | :stored(_, 0)
        or (before.plan.is_link(place) and @link(place) == before.link(place))
    }
  }
}

pub spec fn Memory.counts_nothing_since(self, before: Memory) -> Bool {
  @counts_only_at(none, before)
}

pub spec fn Memory.only_adds_to(self, before: Memory) -> Bool {
  @keeps_records_of(before) and @keeps_targets_of(before) and @counts_nothing_since(before)
}

// A frame has the same segment, records and data, and its links lead where they did.
pub spec fn Memory.keeps_frame(self, frame: Int, before: Memory) -> Bool {
  opaque

  claim if result { @plan.layouts.get(frame) == before.plan.layouts.get(frame) }
  claim if self == before { result }

  @plan.shift == before.plan.shift
    and @plan.layouts.get(frame) == before.plan.layouts.get(frame)
    and every at: Offset {
      if @plan.frame_at(at) == frame { @is_same_at(at, before) }
    }
}

pub spec fn Memory.is_same_at(self, at: Int, before: Memory) -> Bool {
  @plan.is_link(at) == before.plan.is_link(at)
    and @plan.record_at(at) == before.plan.record_at(at)
    and (if @plan.is_link(at) { @target(at) == before.target(at) })
    and (if @plan.record_at(at) is some(record) {
      record.data(@bytes) == record.data(before.bytes)
    })
}

// Nothing has changed but one link.
pub spec fn Memory.differs_only_at(self, place: Int, before: Memory) -> Bool {
  @plan == before.plan and @keeps_records_of(before) and every other: Offset {
    if other != place and @plan.is_link(other) { @link(other) == before.link(other) }
  }
}

// Nothing has changed but the data of the record at `edited`.
pub spec fn Memory.differs_only_in_data(self, edited: Int, before: Memory) -> Bool {
  @plan == before.plan
    and (every place: Offset {
      if @plan.is_link(place) { @link(place) == before.link(place) }
    })
    and every at: Offset {
      if at != edited and @plan.record_at(at) is some(record) {
        record.data(@bytes) == record.data(before.bytes)
      }
    }
}

// The body has just the frame's records, and the identifier of each link's target.
pub spec fn Memory.is_saved_as(self, frame: Int, body: [u8]) -> Bool {
  opaque

  @plan.layouts.get(frame) is some(layout)
    and layout.segment is some(segment)
    and saved.is_sound(body)
    and layout.has_saved_records(@bytes, saved.runs(body))
    and every n in 0..saved.link_count(body) {
      @target(layout.start + 8 * n) == saved.target(body, segment, n)
    }
}
