// Reads, sets, counts and rewrites the links in the buffer.

part of buffer

// Selects a record if `holds` would be true of it, or if it's selected already. The caller gives
// its first link, so that the processor can read a link while it waits for the header.
pub inline fn Buffer.select(edit self, at: Size, id: RecordId, first_link: u32) -> Bool {
  key = u64(id.segment) | (u64(id.index) << 32)
  if key == @selected { return true }
  if not @holds(at, id) or record.first_link(@bytes, at) != first_link { return false }
  (links, count) = (8 * Int(first_link), record.short_count(@bytes, at))
  if links + 8 * Int(count) > @bytes.size { panic("a record is inside the buffer") }
  (@selected, @selected_links, @selected_count) = (key, links, count)
  true
}

// The place of one of the selected record's links. It may miss one whose number is very large.
pub inline fn Buffer.selected_link(self, number: Int) -> Size? {
  if 0 <= number < @selected_count { @selected_links + 8 * number } else { none }
}

pub inline fn Buffer.link_count(self, at: Size) -> u32 {
  count = record.short_count(@bytes, at)
  if count < record.many_links { count } else { @long_link_count(at) }
}

// A record's links end where the next record's begin.
fn Buffer.long_link_count(self, at: Size) -> u32 {
  frame = @frame_at(at)
  end = if u16.of(Int(record.id(@bytes, at).index) + 1) is some(index)
      and @offset_of(frame, index) is some(next) {
    record.link_at(@bytes, next, 0)
  } else {
    @frames[frame].links_end
  }

  u32((end - record.link_at(@bytes, at, 0)) / record.link_bytes)
}

// The place of a record's link, if it has one of that number.
pub inline fn Buffer.link_place(self, at: Size, number: Int) -> Size? {
  if 0 <= number < @link_count(at) { record.link_at(@bytes, at, u32(number)) } else { none }
}

pub inline fn Buffer.link(self, place: Size) -> Link { link.unpack(@bytes.load_le64(place)) }

// The record that a link leads to.
pub fn Buffer.target(self, place: Size) -> RecordId? {
  record.target_of(@bytes, @bytes.load_le64(place))
}

pub inline fn Buffer.set_link(edit self, place: Size, target: RecordId?) {
  frame = @frame_at(place)
  if @link(place) is :rewritten(_, _) { @frames[frame].rewritten_count -= 1 }
  @bytes.store_le64(place, link.permanent(target))
  @frames[frame].is_changed = true
}

// Counts a use of a stored link and returns its target's offset, if the target's frame is marked as
// used. Otherwise it does nothing, and returns none.
pub fn Buffer.follow_recent(edit self, place: Size) -> Size? {
  require place + record.link_bytes <= @bytes.size and @link(place) is :stored(_, _)

  id = link.id_in(@bytes.load_le64(place))
  target = try @recent_offset_of(id)
  @uses_since_load += 1
  @count_use(place, target)
  target
}

// Counts a use of a stored link, whose target is at `target`, and rewrites the link if that brings
// it to the threshold.
pub inline fn Buffer.count_use(edit self, place: Size, target: Size) {
  require @link(place) is :stored(_, _)
  claim (old self).link(place) is :stored(id, uses)
    and if uses + 1 < @threshold {
      @link(place) is :stored(same, more) and same == id and more == uses + 1
    } else {
      @link(place) is :rewritten(at, _) and if target % 8 == 0 { at == target }
    }

  word = @bytes.load_le64(place)
  if link.uses_in(word) + 1 < @threshold {
    @bytes.store_le64(place, link.with_another_use(word))
  } else {
    @rewrite(place, target)
  }
}

inline fn Buffer.rewrite(edit self, place: Size, target: Size) {
  @bytes.store_le64(place, link.pack(:rewritten(target, record.first_link(@bytes, target))))
  (source_frame, target_frame) = (@frame_at(place), @frame_at(target))
  @frames[source_frame].rewritten_count += 1
  if source_frame == target_frame { return }
  @tracker.add(place, source_frame, target_frame)
  if @tracker.needs_sweep() { @sweep() }
}

simd fn Buffer.sweep(edit self) {
  shift = @frame_shift
  @tracker.sweep(
    @rewritten_count(),
    place => place >> shift,
    (place, frame) => { leads_into(@bytes, @frames, shift, place, frame) },
  )
}

pub fn Buffer.rewritten_count(self) -> Int { @frames.sum(frame => frame.rewritten_count) }

// Whether a place holds a rewritten link into a frame. It may be any place, so data that only looks
// like a link is ruled out first.
inline fn leads_into(
  bytes: [u8],
  frames: [Frame],
  shift: FrameShift,
  place: Size,
  frame: Size,
) -> Bool {
  frames.get(place >> shift) is some(source)
    and place < source.links_end
    and bytes.le64(place) is some(word)
    and link.unpack(word) is :rewritten(target, _)
    and target >> shift == frame
}
