// Where a frame's records and links are, for claims. The code keeps this only in the records' own
// headers, which can't vouch for themselves.

import ../link { RecordId }
import ../record as record_layout { Shape }
import ./contents { resized }
import ./raw { part_at, same_outside, stride, word_at }
import ./saved { SavedRecord }

// A record, with the places of its header and of its first link. A removed one has the places where
// those would be, and takes no room.
pub spec data Placed {
  id: RecordId,
  at: Int,
  data_size: u32,
  links: Int,
  link_count: u32,
  is_removed: Bool = false,
}

pub spec fn Placed.end(self) -> Int {
  if @is_removed { @at } else { @at + stride(@data_size) }
}

pub spec fn Placed.links_end(self) -> Int { @links + 8 * @link_count }

// The record `count` places further on, in a run of one shape.
pub spec fn Placed.later(self, count: Int) -> Placed {
  opaque

  Placed {
    ..self,
    id: RecordId { segment: @id.segment, index: u16.of(@id.index + count) else 0 },
    at: @at - count * stride(@data_size),
    links: @links + 8 * (count * @link_count),
  }
}

// How much of its frame the record takes, with its links.
pub spec fn Placed.room(self) -> Int {
  if @is_removed { 0 } else { stride(@data_size) + 8 * @link_count }
}

pub spec fn Placed.shape(self) -> Shape { Shape { link_count: @link_count, data_size: @data_size } }

// The record in another shape, or removed if that's none. It ends where it did.
pub spec fn Placed.reshaped(self, shape: Shape?) -> Placed {
  new = shape
    else return Placed { ..self, at: @end(), data_size: 0, link_count: 0, is_removed: true }
  Placed {
    ..self,
    at: @end() - stride(new.data_size),
    data_size: new.data_size,
    link_count: new.link_count,
  }
}

pub spec fn Placed.moved(self, distance: Int, links_by: Int) -> Placed {
  Placed { ..self, at: @at + distance, links: @links + links_by }
}

// `after` has the record in its new place, with the data that it had in `before`.
pub spec fn Placed.is_moved(self, distance: Int, links_by: Int, before: [u8], after: [u8]) -> Bool {
  @moved(distance, links_by).is_in(after)
    and @moved(distance, links_by).data(after) == @data(before)
}

// The record is inside the buffer, and its header is right, unless it's been removed.
pub spec fn Placed.is_in(self, bytes: [u8]) -> Bool {
  opaque

  if @is_removed { @data_size == 0 } else { @matches_header(bytes) }
}

pub spec fn Placed.matches_header(self, bytes: [u8]) -> Bool {
  0 <= @at
    and @end() <= bytes.size
    and bytes.load_le32(@at) == @id.segment
    and bytes.load_le16(@at + 4) == @id.index
    and bytes.load_le16(@at + 6) == min(@link_count, 0xffff)
    and bytes.load_le32(@at + 8) == @data_size
    and 8 * bytes.load_le32(@at + 12) == @links
}

pub spec fn Placed.data(self, bytes: [u8]) -> [u8] {
  opaque

  part_at(bytes, @at + 16, @data_size)
}

pub spec fn Placed.saved(self, bytes: [u8]) -> SavedRecord {
  SavedRecord { link_count: @link_count, data: @data(bytes), is_removed: @is_removed }
}

pub proof fn record_is_kept(record: Placed, before: [u8], after: [u8], start: Int, end: Int) {
  require record.is_in(before), same_outside(before, after, start, end)
  require record.end() <= start or end <= record.at
  claim record.is_in(after) and record.data(after) == record.data(before)
}

pub proof fn header_is_kept(record: Placed, before: [u8], after: [u8], start: Int, end: Int) {
  require record.is_in(before), same_outside(before, after, start, end)
  require record.at + 16 <= start or end <= record.at
  claim record.is_in(after)
}

pub spec type Layout {
  pub readonly segment: u32?,
  pub readonly start: Int,
  pub readonly links_end: Int,
  pub readonly records_start: Int,
  pub readonly end: Int,
  pub readonly records: List<Placed>,
}
  claim 0 <= @start <= @links_end <= @records_start <= @end <= 1 << 34 and @end - @start <= 1 << 32
  claim @start % 8 == 0 and @links_end % 8 == 0 and @records_start % 8 == 0 and @end % 8 == 0
  claim @records.size <= 65_536 and @links_end < @end
  claim @records.size > 0 or (@links_end == @start and @records_start == @end)
  claim every index, record in @records {
    @segment == record.id.segment
      and record.id.index == index
      and record.at % 8 == 0
      and record.links % 8 == 0
      and @records_start <= record.at
      and record.end() <= @end
      and @start <= record.links
      and record.links_end() <= @links_end
      and (not record.is_removed or (record.link_count == 0 and record.data_size == 0))
  }
  claim are_apart(@records)
  claim are_packed(@records, @start, @links_end, @records_start, @end)

// The record and its links are aligned, and inside the used parts of a frame.
spec fn Placed.lies_in(self, start: Int, links_end: Int, records_start: Int, end: Int) -> Bool {
  @at % 8 == 0
    and @links % 8 == 0
    and records_start <= @at
    and @end() <= end
    and start <= @links
    and @links_end() <= links_end
    and (not @is_removed or (@link_count == 0 and @data_size == 0))
}

// No two records share a byte or a link.
spec fn are_apart(records: [Placed]) -> Bool {
  opaque

  every j in 0..records.size {
    every i in 0..j {
      records[j].end() <= records[i].at and records[i].links_end() <= records[j].links
    }
  }
}

// There are no gaps between the records, or between their links.
spec fn are_packed(
  records: [Placed],
  start: Int,
  links_end: Int,
  records_start: Int,
  end: Int,
) -> Bool {
  opaque

  last = records.last() else return true
  records[0].links == start
    and records[0].end() == end
    and last.links_end() == links_end
    and last.at == records_start
    and every i in 1..records.size {
      records[i].links == records[i - 1].links_end() and records[i].end() == records[i - 1].at
    }
}

pub spec fn Layout.living(self, index: Int) -> Placed? {
  record = try @records.get(index)
  if record.is_removed { none } else { record }
}

pub proof fn keeps_apart(layout: Layout, i: Int, j: Int) {
  spec (a, b) = (layout.records[i], layout.records[j])

  require 0 <= i < layout.records.size, 0 <= j < layout.records.size

  claim i == j or a.end() <= b.at or b.end() <= a.at
  claim i == j or a.links_end() <= b.links or b.links_end() <= a.links
}

pub proof fn is_in_order(layout: Layout, i: Int, j: Int) {
  spec (a, b) = (layout.records[i], layout.records[j])

  require 0 <= i < j < layout.records.size

  claim b.end() <= a.at and a.links_end() <= b.links
}

// Where the links of the first `count` records end.
pub spec fn Layout.links_after(self, count: Int) -> Int {
  opaque

  if @records.get(count - 1) is some(last) { last.links_end() } else { @start }
}

// Where the first `count` records start.
pub spec fn Layout.start_after(self, count: Int) -> Int {
  opaque

  if @records.get(count - 1) is some(last) { last.at } else { @end }
}

pub proof fn has_no_gap(layout: Layout, index: Int) {
  require 0 <= index <= layout.records.size
  claim layout.links_after(0) == layout.start and layout.start_after(0) == layout.end
  claim if layout.records.get(index) is some(record) {
    record.links == layout.links_after(index)
      and record.links_end() == layout.links_after(index + 1)
      and record.end() == layout.start_after(index)
      and record.at == layout.start_after(index + 1)
  } else {
    layout.links_end == layout.links_after(index)
      and layout.records_start == layout.start_after(index)
  }
}

// The frame's size, less what its living records take. All of that is free, in one piece.
pub spec fn Layout.room_left(self) -> Int {
  opaque

  claim result == @records_start - @links_end

  proof adds_up(self, @records.size)
  proof has_no_gap(self, @records.size)

  @end - @start - @records.sum(record => record.room())
}

proof fn adds_up(layout: Layout, count: Int) {
  require 0 <= count <= layout.records.size
  decreases count
  claim layout.records[..count].sum(record => record.room())
    == (layout.links_after(count) - layout.start) + (layout.end - layout.start_after(count))

  has_no_gap(layout, max(count - 1, 0))
  if count > 0 { adds_up(layout, count - 1) }
}

pub spec fn Layout.empty(segment: u32?, start: Int, end: Int) -> Layout {
  require 0 <= start < end <= 1 << 34, end - start <= 1 << 32, start % 8 == 0, end % 8 == 0

  Layout { segment, start, links_end: start, records_start: end, end, records: [] }
}

pub spec fn Layout.has_room(self, count: Int, link_count: u32, data_size: u32) -> Bool {
  @segment is not none
    and 1 <= count <= 65_536 - @records.size
    and @links_end + 8 * (count * link_count) + count * stride(data_size) <= @records_start
}

// Where the next record would go.
pub spec fn Layout.next(self, link_count: u32, data_size: u32) -> Placed {
  Placed {
    id: RecordId { segment: @segment else 0, index: u16.of(@records.size) else 0 },
    at: @records_start - stride(data_size),
    data_size,
    links: @links_end,
    link_count,
  }
}

// The layout with `count` more records of one shape.
pub spec fn Layout.with_run(self, count: Int, link_count: u32, data_size: u32) -> Layout {
  opaque

  require @has_room(count, link_count, data_size)
  claim result.extends(self) and result.records.size == @records.size + count
  claim result.links_end == @links_end + 8 * (count * link_count)
  claim result.records_start == @records_start - count * stride(data_size)
  claim every index in @records.size..result.records.size {
    result.records[index] == @next(link_count, data_size).later(index - @records.size)
  }

  first = @next(link_count, data_size)
  run = range_list(0, count).map(k => first.later(k))
  proof run_fits(first, count, run)
  links_end = @links_end + 8 * (count * link_count)
  records_start = @records_start - count * stride(data_size)
  prove are_apart(@records + run) by {
    unfold are_apart(@records)
    unfold are_apart(run)
    unfold are_apart(@records + run)
  }

  prove are_packed(@records + run, @start, links_end, records_start, @end) by {
    unfold are_packed(@records, @start, @links_end, @records_start, @end)
    unfold are_packed(run, @links_end, links_end, records_start, @records_start)
    unfold are_packed(@records + run, @start, links_end, records_start, @end)
  }

  Layout { ..self, links_end, records_start, records: @records + run }
}

// The layout with `count` more records, which have been removed.
pub spec fn Layout.with_removed(self, count: Int) -> Layout {
  opaque

  require @segment is not none, 1 <= count <= 65_536 - @records.size
  claim result.extends(self) and result.records.size == @records.size + count
  claim result.links_end == @links_end and result.records_start == @records_start
  claim every index in @records.size..result.records.size {
    result.records[index].is_removed and result.records[index].links == @links_end
  }

  run = range_list(@records.size, @records.size + count).map(index => Placed {
    id: RecordId { segment: @segment else 0, index: u16.of(index) else 0 },
    at: @records_start,
    data_size: 0,
    links: @links_end,
    link_count: 0,
    is_removed: true,
  })

  Layout { ..self, records: @records + run }
}

proof fn run_fits(first: Placed, count: Int, run: [Placed]) {
  spec links_end = first.links + 8 * (count * first.link_count)
  spec records_start = first.end() - count * stride(first.data_size)

  require 1 <= count <= 65_536 - first.id.index, first.at % 8 == 0, first.links % 8 == 0
  require not first.is_removed,
    run.size == count,
    every k, record in run { record == first.later(k) }

  claim records_start % 8 == 0 and records_start <= first.at and links_end >= first.links
  claim every k, record in run {
    record.id.segment == first.id.segment
      and record.id.index == first.id.index + k
      and record.at % 8 == 0
      and record.links % 8 == 0
      and records_start <= record.at
      and record.end() <= first.end()
      and first.links <= record.links
      and record.links_end() <= links_end
  }

  claim are_apart(run)

  claim are_packed(run, first.links, links_end, records_start, first.end())
}

pub proof fn later_is_apart(first: Placed, i: Int, j: Int) {
  require i < j, not first.is_removed
  claim first.later(j).end() <= first.later(i).at
    and first.later(i).links_end() <= first.later(j).links
}

// It's the same frame, and still has any segment and records that it had.
pub spec fn Layout.extends(self, before: Layout) -> Bool {
  (before.segment is none or @segment == before.segment)
    and @start == before.start
    and @end == before.end
    and @links_end >= before.links_end
    and @records_start <= before.records_start
    and @records.size >= before.records.size
    and every index in 0..before.records.size { @records[index] == before.records[index] }
}

pub spec fn Layout.is_in(self, bytes: [u8]) -> Bool {
  @end <= bytes.size and every record in @records { record.is_in(bytes) }
}

// Writing below a frame's records leaves them alone.
pub proof fn records_are_kept(layout: Layout, before: [u8], after: [u8], start: Int, end: Int) {
  require layout.is_in(before), same_outside(before, after, start, end), end <= layout.records_start
  claim every record in layout.records {
    record.is_in(after) and record.data(after) == record.data(before)
  }
}

// The frame has just the records that these runs do.
pub spec fn Layout.has_saved_records(self, bytes: [u8], runs: [u8]) -> Bool {
  saved.totals(runs) is some(all)
    and all.records == @records.size
    and @start + 8 * all.links == @links_end
    and @end - all.bytes == @records_start
    and every index, record in @records { record.saved(bytes) == saved.record_in(runs, index) }
}

// The record is living, and the frame's free room covers however much it would grow.
pub spec fn Layout.can_reshape(self, index: Int, shape: Shape?) -> Bool {
  was = @living(index) else return false
  now = was.reshaped(shape)
  (now.links_end() - was.links_end()) + (was.at - now.at) <= @records_start - @links_end
}

// One record has another shape or has been removed, and the later ones have moved to fit.
pub spec fn Layout.is_reshaped(self, index: Int, shape: Shape?, before: Layout) -> Bool {
  was = before.living(index) else return false
  now = was.reshaped(shape)
  (distance, links_by) = (now.at - was.at, now.links_end() - was.links_end())
  @segment == before.segment
    and @start == before.start
    and @end == before.end
    and @links_end == before.links_end + links_by
    and @records_start == before.records_start + distance
    and @records.size == before.records.size
    and every n, record in @records { record == before.records[n].after_reshaping(was, now) }
}

// Where a record is once `was`, which is in its frame, has become `now`.
pub spec fn Placed.after_reshaping(self, was: Placed, now: Placed) -> Placed {
  if @id.index < was.id.index { return self }
  if @id.index == was.id.index { return now }
  @moved(now.at - was.at, now.links_end() - was.links_end())
}

pub spec fn Layout.with_shape(self, index: Int, shape: Shape?) -> Layout {
  opaque

  require @can_reshape(index, shape)
  claim result.is_reshaped(index, shape, self)

  was = @records[index]
  now = was.reshaped(shape)
  links_end = @links_end + now.links_end() - was.links_end()
  records_start = @records_start + now.at - was.at
  moved = @records.map(record => record.after_reshaping(was, now))

  // Without this, a caller's release may give up on the claim that each record is in its frame.
  prove every n, record in moved {
    record.id == @records[n].id and record.lies_in(@start, links_end, records_start, @end)
  } by {
    stays_in_frame(self, was, now, n)
  }

  proof unfold are_apart(@records)
  prove are_apart(moved) by { unfold are_apart(moved) }
  prove are_packed(moved, @start, links_end, records_start, @end) by {
    unfold are_packed(@records, @start, @links_end, @records_start, @end)
    unfold are_packed(moved, @start, links_end, records_start, @end)
  }

  Layout { ..self, links_end, records_start, records: moved }
}

proof fn stays_in_frame(layout: Layout, was: Placed, now: Placed, n: Int) {
  spec links_end = layout.links_end + now.links_end() - was.links_end()
  spec records_start = layout.records_start + now.at - was.at

  require 0 <= n < layout.records.size, layout.records.get(was.id.index) == was
  require now.id == was.id, now.end() == was.end(), now.links == was.links, now.at % 8 == 0
  require not now.is_removed or (now.link_count == 0 and now.data_size == 0)

  claim layout.records[n].after_reshaping(was, now)
    .lies_in(layout.start, links_end, records_start, layout.end)

  // Any other record is wholly before the reshaped one, or wholly after it.
  if n < was.id.index { is_in_order(layout, n, was.id.index) }

  // The next step only stays to shorten the search in a caller's release.
  if n > was.id.index { is_in_order(layout, was.id.index, n) }
}

// Each record is in `bytes`, with as much of the data that it had as fits.
pub spec fn Layout.keeps_data(self, bytes: [u8], before: Layout, old_bytes: [u8]) -> Bool {
  @is_in(bytes) and @records.size == before.records.size and every n, record in @records {
    record.data(bytes) == resized(before.records[n].data(old_bytes), record.data_size, 0)
  }
}

// Where a record's link leads, given the targets of the frame's first links. The rest are empty,
// and so is a link that the record doesn't have.
pub spec fn Layout.target_of(self, index: Int, number: Int, targets: [RecordId?]) -> RecordId? {
  opaque

  record = try @records.get(index)
  if number < record.link_count {
    try targets.get((record.links - @start) / 8 + number)
  } else {
    none
  }
}

// Each link has the target that it had, and each new one is empty.
pub spec fn Layout.keeps_targets(
  self,
  targets: [RecordId?],
  before: Layout,
  old_targets: [RecordId?],
) -> Bool {
  opaque

  every index, record in @records {
    every number in 0..record.link_count {
      @target_of(index, number, targets) == before.target_of(index, number, old_targets)
    }
  }
}

// Each link in `bytes` has the identifier of the target that it had, and each new one is empty.
pub spec fn Layout.keeps_links(self, bytes: [u8], before: Layout, targets: [RecordId?]) -> Bool {
  opaque

  every index, record in @records {
    every number in 0..record.link_count {
      word_at(bytes, record.links + 8 * number)
        == link.permanent_word(before.target_of(index, number, targets))
    }
  }
}
