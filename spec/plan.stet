// Where everything in the working buffer is, for claims: a layout for each frame.

import ./layout as layouts { Layout, Placed }

pub spec fn frame_start(shift: Int, frame: Int) -> Int {
  opaque

  if 4 <= shift <= 32 { frame * (1 << shift) } else { 0 }
}

pub spec fn frame_number(shift: Int, at: Int) -> Int {
  opaque

  if 4 <= shift <= 32 and at >= 0 { at >> shift } else { -1 }
}

pub proof fn frame_has(shift: Int, frame: Int, at: Int) {
  require 4 <= shift <= 32, frame >= 0

  about frame_start(shift, frame), frame_number(shift, at)
  claim (frame_start(shift, frame) <= at) == (frame <= frame_number(shift, at))
}

pub proof fn frames_are_in_order(shift: Int, low: Int, high: Int) {
  require 4 <= shift <= 32, low <= high
  claim frame_start(shift, low) <= frame_start(shift, high)
}

pub proof fn frame_is_aligned(shift: Int, frame: Int) {
  require 4 <= shift <= 32, frame >= 0
  claim frame_start(shift, frame) >= 0 and frame_start(shift, frame) % 8 == 0
  claim frame_start(shift, frame + 1) == frame_start(shift, frame) + (1 << shift)
  claim frame_start(shift, frame) == frame << shift
}

pub spec type Plan { pub readonly shift: Int, pub readonly layouts: List<Layout> }
  claim 4 <= @shift <= 32
  claim every frame, layout in @layouts {
    layout.start == frame_start(@shift, frame) and layout.end == frame_start(@shift, frame + 1)
  }

pub spec fn Plan.new(shift: Int, all: [Layout]) -> Plan {
  require 4 <= shift <= 32
  require every frame, layout in all {
    layout.start == frame_start(shift, frame) and layout.end == frame_start(shift, frame + 1)
  }

  Plan { shift, layouts: all }
}

pub spec fn Plan.frame_at(self, at: Int) -> Int { frame_number(@shift, at) }

pub spec fn Plan.is_link(self, place: Int) -> Bool {
  opaque

  claim if result {
    @layouts.get(@frame_at(place)) is some(layout)
      and layout.start <= place
      and place + 8 <= layout.links_end
      and place % 8 == 0
  }

  @layouts.get(@frame_at(place)) is some(layout) and place < layout.links_end and place % 8 == 0
}

// The record that starts at an offset.
pub spec fn Plan.record_at(self, at: Int) -> Placed? {
  opaque

  claim if result is some(record) {
    record.at == at
      and not record.is_removed
      and @layouts.get(@frame_at(at)) is some(layout)
      and record.id.index < layout.records.size
      and layout.records[record.id.index] == record
  }

  layout = try @layouts.get(@frame_at(at))
  try layout.records.first_where(record => record.at == at and not record.is_removed)
}

pub proof fn finds_record(plan: Plan, frame: Int, index: Int) {
  spec record = plan.layouts[frame].records[index]

  require 0 <= frame < plan.layouts.size, 0 <= index < plan.layouts[frame].records.size

  claim record.is_removed
    or (plan.frame_at(record.at) == frame and plan.record_at(record.at) == record)
}

pub proof fn finds_link(plan: Plan, frame: Int, place: Int) {
  require plan.layouts.get(frame) is some(layout) and layout.start <= place < layout.links_end
  require place % 8 == 0
  claim plan.frame_at(place) == frame and plan.is_link(place)
}

pub proof fn finds_links_of(plan: Plan, at: Int, number: Int) {
  claim if plan.record_at(at) is some(record) and 0 <= number < record.link_count {
    plan.is_link(record.links + 8 * number)
      and plan.frame_at(record.links + 8 * number) == plan.frame_at(at)
  }
}

// A record, or a link, is either in a frame or wholly outside it.
pub proof fn is_in_one_frame(plan: Plan, frame: Int, at: Int) {
  spec layout = plan.layouts[frame]
  spec own = plan.layouts[plan.frame_at(at)]

  require 0 <= frame < plan.layouts.size, 0 <= plan.frame_at(at) < plan.layouts.size

  claim plan.frame_at(at) == frame or own.end <= layout.start or layout.end <= own.start

  // The next step only stays to shorten the search in a caller's release.
  if plan.frame_at(at) < frame {
    frames_are_in_order(plan.shift, plan.frame_at(at) + 1, frame)
  }
}

pub spec fn Plan.with_layout(self, frame: Int, layout: Layout) -> Plan {
  opaque

  require @layouts.get(frame) is some(was) and layout.start == was.start and layout.end == was.end
  claim result.differs_only_in(frame, self) and result.layouts[frame] == layout

  Plan { shift: @shift, layouts: @layouts.with_item_at(frame, layout) }
}

pub spec fn Plan.differs_only_in(self, frame: Int, before: Plan) -> Bool {
  @shift == before.shift
    and @layouts.size == before.layouts.size
    and 0 <= frame < @layouts.size
    and every other in 0..@layouts.size {
      other == frame or @layouts[other] == before.layouts[other]
    }
}

pub proof fn other_frames_are_kept(before: Plan, after: Plan, frame: Int, at: Int) {
  require after.differs_only_in(frame, before)
  claim if before.frame_at(at) != frame {
    after.is_link(at) == before.is_link(at) and after.record_at(at) == before.record_at(at)
  }
}
