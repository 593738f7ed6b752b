// A frame of the buffer, and how records are added to it.

part of buffer

// A place in the working buffer, or its end.
type Bound = Int where 0 <= it <= link.max_buffer_bytes

// A near link leads into its own frame, and a far one into another.
data LinkCounts { near: Size = 0, far: Size = 0 }

// How a frame's segment differs from what the store has.
pub type SaveState =
  // It doesn't, or the frame is vacant.
  | saved
  // Its edits have been thrown away, but the store lacks the segment, or indexes that it gave out.
  | reverted
  // It has edits for a save to write, or for a revert to throw away.
  | edited

pub type Frame {
  pub readonly segment: u32?,
  pub readonly state: SaveState = :saved,
  pub readonly pins: Size = 0,

  // How many of its records the store is known to have, counting removed ones.
  pub readonly saved_count: Size = 0,
  wait: Wait? = none,

  // The part of the buffer that's free, between the frame's links and its records.
  links_end: Bound,
  records_start: Bound,
  starts: Starts = Starts.new(),

  // How many of the frame's own links are rewritten.
  rewritten: LinkCounts = LinkCounts {},
  layout: ProofOnly<Layout>,
}
  claim @segment == @layout.segment
  claim @links_end == @layout.links_end and @records_start == @layout.records_start
  claim @starts.size() == @layout.records.size
  claim every index, placed in @layout.records { @starts.at(index) == entry_for(placed) }
  claim @saved_count <= @starts.size()
  claim if @wait is some(wait) {
    @state is not :saved and @layout.start + 8 * wait.earlier_targets.size <= @links_end
  }

spec fn entry_for(placed: Placed) -> Int {
  if placed.is_removed { starts.removed + placed.links } else { placed.at }
}

inline fn Frame.empty(segment: u32?, shift: FrameShift, frame: Size) -> Frame {
  proved require plans.frame_start(shift, frame + 1) <= 1 << 34
  claim never panics
  claim result.segment == segment and result.is_empty_at(shift, frame)

  start = start_of(shift, frame)
  end = start + (1 << shift)
  Frame {
    segment,
    links_end: start,
    records_start: end,
    layout: proof_only(Layout.empty(segment, start, end)),
  }
}

pub inline fn Frame.needs_saving(self) -> Bool { @state is not :saved }

pub fn Frame.is_waiting(self) -> Bool { @wait is not none }

inline fn Frame.must_stay(self, can_save: Bool) -> Bool {
  @pins > 0 or (@needs_saving() and not can_save)
}

spec fn Frame.is_empty_at(self, shift: Int, frame: Int) -> Bool {
  @pins == 0
    and @state is :saved
    and @layout.records.size == 0
    and @layout.start == plans.frame_start(shift, frame)
    and @layout.end == plans.frame_start(shift, frame + 1)
}

// The frame has more records than it had, and they're all in `bytes`. Nothing was written outside
// its free part.
spec fn Frame.has_grown(self, bytes: [u8], before: Frame, old_bytes: [u8]) -> Bool {
  @pins == before.pins
    and @state == before.state
    and @layout.extends(before.layout)
    and @layout.is_in(bytes)
    and same_outside(old_bytes, bytes, before.links_end, before.records_start)
}

// Adds a record and returns its offset, or none if it doesn't fit. The caller fills in its links.
inline fn Frame.add(edit self, edit bytes: [u8], link_count: u32, data: [u8]) -> Size? {
  spec before = old @layout

  proved require @segment is not none, @layout.is_in(bytes)
  claim never panics
  claim (result is not none)
    == (u32.of(data.size) is some(size) and before.has_room(1, link_count, size))
  claim if result is none { self == old self and bytes == old bytes }
  claim if result is some(at) {
    placed = before.next(link_count, u32(data.size))
    @has_grown(bytes, old self, old bytes)
      and @layout.records.size == before.records.size + 1
      and @layout.records[before.records.size] == placed
      and @links_end == placed.links_end()
      and @records_start == at
      and placed.at == at
      and placed.data(bytes) == data
  }

  data_size = try u32.of(data.size)
  if @starts.size() == record.max_count { return none }
  if record.size(link_count, data_size) > @records_start - @links_end { return none }
  @add_run(edit bytes, Run { count: 1, link_count, data_size, data })
  @records_start
}

inline fn Frame.add_with_empty_links(
  edit self,
  edit bytes: [u8],
  link_count: u32,
  data: [u8],
) -> Size? {
  proved require @segment is not none, @layout.is_in(bytes)
  claim (result is not none)
    == (u32.of(data.size) is some(size) and (old @layout).has_room(1, link_count, size))
  claim if result is some(at) {
    @has_grown(bytes, old self, old bytes)
      and raw.are_permanent(bytes, old @links_end, @links_end)
      and @layout.living(@layout.records.size - 1) is some(placed)
      and placed.at == at
      and placed.link_count == link_count
      and placed.data(bytes) == data
  } else {
    self == old self and bytes == old bytes
  }

  links = @links_end
  at = try @add(edit bytes, link_count, data)
  spec before = bytes
  bytes[links..@links_end].fill(0)
  proof layouts.records_are_kept(@layout, before, bytes, links, @links_end)
  at
}

inline fn Frame.add_run(edit self, edit bytes: [u8], run: Run) {
  spec before = old @layout

  proved require @layout.has_room(run.count, run.link_count, run.data_size), @layout.is_in(bytes)
  claim never panics
  claim @layout == before.with_run(run.count, run.link_count, run.data_size)
  claim @has_grown(bytes, old self, old bytes)
  claim every index in 0..before.records.size {
    @layout.records[index].data(bytes) == before.records[index].data(old bytes)
  }

  claim every index in before.records.size..@layout.records.size {
    @layout.records[index].link_count == run.link_count
      and not @layout.records[index].is_removed
      and @layout.records[index].data(bytes) == run.data_of(index - before.records.size)
  }

  first = RecordId {
    segment: @segment else panic("the frame is in use"),
    index: u16(@starts.size()),
  }

  stride = record.size(0, run.data_size)
  at = @records_start - stride
  spec after = before.with_run(run.count, run.link_count, run.data_size)
  prove before.next(run.link_count, run.data_size) == run.placed(first, at, @links_end)
  record.write_run(edit bytes, run, first, at, @links_end)
  proof layouts.records_are_kept(
    before,
    old bytes,
    bytes,
    after.records_start,
    before.records_start,
  )
  prove @starts.size() == 0 or at <= before.records[0].at
  @starts.push_run(at, stride, run.count)
  prove every index in before.records.size..after.records.size {
    @starts.at(index) == after.records[index].at
      and after.records[index].link_count == run.link_count
      and not after.records[index].is_removed
  } by {
    unfold before.next(run.link_count, run.data_size).later(index - before.records.size)
  }

  @links_end += record.link_bytes * (run.count * Int(run.link_count))
  @records_start -= run.count * stride
  @layout = proof_only(after)
}

// Uses up the indexes of some records that were removed.
fn Frame.add_removed(edit self, count: Size) {
  proved require @segment is not none, 1 <= count <= 65_536 - @layout.records.size
  claim never panics
  claim @layout == (old @layout).with_removed(count)

  @starts.push_removed(@links_end, count)
  @layout = proof_only(@layout.with_removed(count))
}

// Fills an empty frame from a saved segment.
inline fn Frame.fill(edit self, edit bytes: [u8], segment: u32, checked: image.Checked) {
  proved require @segment == segment, @is_ready_for(bytes, checked.loaded_bytes())
  claim never panics
  claim @has_grown(bytes, old self, old bytes)
    and raw.are_permanent(bytes, @layout.start, @links_end)
  claim if checked is :v2(passed) { images.is_unpacked(@layout, bytes, passed.body) }

  match checked {
    :v1(passed) => @fill_from_v1(edit bytes, passed)
    :v2(passed) => { @fill_from_v2(edit bytes, segment, passed) }
  }
}

fn Frame.fill_from_v2(edit self, edit bytes: [u8], segment: u32, checked: image_v2.Checked) {
  proved require @segment == segment, @is_ready_for(bytes, checked.loaded_bytes)
  claim never panics
  claim @has_grown(bytes, old self, old bytes)
  claim images.is_unpacked(@layout, bytes, checked.body)

  links = @links_end
  links_end = links + record.link_bytes * Int(checked.link_count)

  // Filling memory doesn't have to fetch it, and leaves it in the cache for the smaller writes.
  bytes[@records_start - (checked.loaded_bytes - (links_end - links))..@records_start].fill(0)
  @add_runs(edit bytes, checked.runs)

  spec before = bytes
  checked.unpack_links(segment, edit bytes[links..links_end])
  proof layouts.records_are_kept(@layout, before, bytes, links, links_end)
}

spec fn Frame.is_ready_for(self, bytes: [u8], size: Int) -> Bool {
  @segment is not none
    and @layout.records.size == 0
    and @layout.end <= bytes.size
    and size <= @layout.end - @layout.start
}

inline fn Frame.add_runs(edit self, edit bytes: [u8], runs: [u8]) {
  spec all = saved.totals(runs) else saved.Totals {}

  proved require saved.totals(runs) is not none,
    all.records <= 65_536,
    @is_ready_for(bytes, all.bytes + 8 * all.links)
  claim never panics
  claim @has_grown(bytes, old self, old bytes) and @layout.has_saved_records(bytes, runs)

  var rest = runs
  while image_v2.first_run(rest) is some(run) {
    invariant @has_grown(bytes, old self, old bytes)
    invariant saved.totals(rest) is some(left)
      and @layout.records.size + left.records == all.records
      and @links_end + 8 * left.links == @layout.start + 8 * all.links
      and @records_start - left.bytes == @layout.end - all.bytes
    invariant every index, placed in @layout.records {
      placed.saved(bytes) == saved.record_in(runs, index)
    }

    invariant every index in @layout.records.size..all.records {
      saved.record_in(runs, index) == saved.record_in(rest, index - @layout.records.size)
    }

    proof unfold saved.totals(rest)
    spec done = @layout.records.size
    if run.is_removed { @add_removed(run.count) } else { @add_run(edit bytes, run) }

    // Without this, a caller's release takes a long search.
    prove every index in done..@layout.records.size {
      @layout.records[index].saved(bytes) == saved.record_in(rest, index - done)
    } by {
      unfold saved.record_in(rest, index - done)
      prove @layout.records[index].is_removed == run.is_removed
      prove @layout.records[index].link_count == run.link_count
      prove @layout.records[index].data(bytes) == run.data_of(index - done)
      prove run.data_of(index - done)
        == raw.part_at(rest, 10 + (index - done) * run.data_size, run.data_size)
    }

    rest = image_v2.after_run(rest, run)
  }
}

// Fills an empty frame from the form that the first version saved.
fn Frame.fill_from_v1(edit self, edit bytes: [u8], checked: image_v1.Checked) {
  proved require @is_ready_for(bytes, checked.records.size)
  claim never panics
  claim @has_grown(bytes, old self, old bytes)
    and raw.are_permanent(bytes, @layout.start, @links_end)

  for index in 0..checked.starts.size {
    invariant @has_grown(bytes, old self, old bytes)
      and raw.are_permanent(bytes, @layout.start, @links_end)
    invariant @layout.records.size == index
    invariant (@links_end - @layout.start) + (@layout.end - @records_start)
      == checked.start_of(index)

    (links, data) = checked.parts_of(index)
    @add_with_links(edit bytes, links, data)
  }
}

inline fn Frame.add_with_links(edit self, edit bytes: [u8], links: [u8], data: [u8]) {
  proved require @segment is not none, @layout.is_in(bytes), @layout.records.size < 65_536
  proved require data.size < 1 << 32,
    @links_end + links.size + raw.stride(u32(data.size)) <= @records_start
  proved require links.size % 8 == 0,
    raw.are_permanent(links, 0, links.size),
    raw.are_permanent(bytes, @layout.start, @links_end)
  claim never panics
  claim @has_grown(bytes, old self, old bytes)
    and raw.are_permanent(bytes, @layout.start, @links_end)
  claim @layout.records.size == old @layout.records.size + 1
  claim @links_end == old @links_end + links.size
    and @records_start == old @records_start - raw.stride(u32(data.size))

  place = @links_end
  _ = @add(edit bytes, u32(links.size / record.link_bytes), data) else panic("the segment fits")
  spec before = bytes
  bytes[place..@links_end].copy_from(links)
  proof layouts.records_are_kept(@layout, before, bytes, place, @links_end)
  proof raw.part_is_permanent(bytes, place, @links_end)
}
