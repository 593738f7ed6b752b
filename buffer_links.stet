// Reads, sets, counts and rewrites the links in the buffer.

part of buffer

// This record's link of this number is at this place.
pub spec fn Buffer.has_link(self, place: Int, id: RecordId, number: Int) -> Bool {
  @place_of(id, number) == place
    and @plan.is_link(place)
    and @frame_of(id.segment) is some(frame)
    and frame == @plan.frame_at(place)
}

pub inline fn Buffer.link_count(self, at: Size) -> u32 {
  proved require @plan.record_at(at) is not none
  claim never panics
  claim @plan.record_at(at)?.link_count == result

  proof writes.has_header(@memory(), at)
  count = record.short_count(@bytes, at)
  if count < record.many_links { count } else { @long_link_count(at) }
}

// A record's links end where the next record's begin.
fn Buffer.long_link_count(self, at: Size) -> u32 {
  proved require @plan.record_at(at) is not none
  claim never panics
  claim @plan.record_at(at)?.link_count == result

  frame = @frame_at(at)
  next_index = Int(@id_at(at).index) + 1
  proof writes.has_header(@memory(), at)
  proof layouts.has_no_gap(@plan.layouts[frame], next_index)
  end = if u16.of(next_index) is some(index) and @offset_of(frame, index) is some(next) {
    proof writes.has_header(@memory(), next)
    record.link_at(@bytes, next, 0)
  } else if u16.of(next_index) is some(index)
      and @frames[frame].starts.links_of_removed(index) is some(links) {
    links
  } else {
    @frames[frame].links_end
  }

  u32((end - record.link_at(@bytes, at, 0)) / record.link_bytes)
}

// The place of a record's link, if it has one of that number.
pub inline fn Buffer.link_place(self, at: Size, number: Int) -> Size? {
  proved require @plan.record_at(at) is not none
  claim @plan.record_at(at) is some(placed)
    and @has(at, placed.id)
    and if result is some(place) {
      @has_link(place, placed.id, number)
    } else {
      @place_of(placed.id, number) is none
    }

  proof { writes.has_header(@memory(), at) }

  if 0 <= number < @link_count(at) { record.link_at(@bytes, at, u32(number)) } else { none }
}

pub inline fn Buffer.link(self, place: Size) -> Link {
  claim result == @memory().link(place)
  claim if @plan.is_link(place) and result is :rewritten(at, _) { @plan.record_at(at) is not none }

  link.unpack(@bytes.load_le64(place))
}

// The record that a link leads to.
pub fn Buffer.target(self, place: Size) -> RecordId? {
  proved require @plan.is_link(place)
  claim result == @memory().target(place)

  proof writes.reads_target(@memory(), place)
  record.target_of(@bytes, @bytes.load_le64(place))
}

pub inline fn Buffer.set_link(edit self, place: Size, target: RecordId?) {
  proved require @plan.is_link(place)
  claim @memory().target(place) == target and @memory().differs_only_at(place, (old self).memory())
  claim @frames[@plan.frame_at(place)].state is :edited and @keeps_pins_of(old self)
  claim @only_waits_longer(@plan.frame_at(place), old self)
  claim if target is some(id) and @store_lacks(id) {
    own = @frames[@plan.frame_at(place)]
    own.segment == id.segment or own.waits_for(id)
  }

  frame = @frame_at(place)
  @mark_edited(frame)
  if target is some(id) and @frames[frame].segment != id.segment and @is_unsaved(id) {
    @wait_for(frame, id)
  }

  if @link(place) is :rewritten(at, _) { @add_rewritten(place, at, -1) }
  @store_link(place, link.permanent(target))
}

// Writes a link that isn't an offset.
inline fn Buffer.store_link(edit self, place: Size, word: u64) {
  proved require @plan.is_link(place), link.meaning(word) is not :rewritten(_, _)
  claim @memory().link(place) == link.meaning(word)
    and @memory().differs_only_at(place, (old self).memory())

  write_link(edit @bytes, place, word, @plan)
  proof writes.link_stays_sound(
    (old self).memory(),
    Memory(@bytes, @plan),
    place,
    @tracker,
    @tracker,
  )
}

inline fn write_link(edit bytes: [u8], place: Size, word: u64, plan: ProofOnly<Plan>) {
  proved require plan.is_link(place), Memory(bytes, plan).has_records()
  claim Memory(bytes, plan).has_records()
    and Memory(bytes, plan).differs_only_at(place, Memory(old bytes, plan))
  claim word_at(bytes, place) == word

  bytes.store_le64(place, word)
  proof writes.link_written(Memory(old bytes, plan), Memory(bytes, plan), place)
}

inline fn Buffer.add_rewritten(edit self, place: Size, target: Size, change: Int) {
  claim differ_only_in_counts(@frames, old @frames)

  (source_frame, target_frame) = (@frame_at(place), @frame_at(target))
  edit counts = @frames[source_frame].rewritten
  if source_frame == target_frame { counts.near += change } else { counts.far += change }
}

spec fn differ_only_in_counts(frames: [Frame], before: [Frame]) -> Bool {
  frames.size == before.size and every index in 0..frames.size {
    frames[index] == Frame { ..before[index], rewritten: frames[index].rewritten }
  }
}

// Counts a follow of a stored link and returns its target's offset, if the hints give that offset
// or the target's frame. Otherwise it does nothing, and returns none.
pub fn Buffer.follow_quickly(edit self, place: Size) -> Size? {
  require place + record.link_bytes <= @bytes.size
  proved require @plan.is_link(place), @memory().link(place) is :stored(_, _)
  claim Buffer.count_follow.calls.size <= Int(result is not none)
  claim if result is some(at) {
    @plan.record_at(at)?.id == (old self).memory().target(place) and @has_counted(place, old self)
  } else {
    identical(self, old self)
  }

  proof link.reads_stored(word_at(@bytes, place))
  id = link.id_in(@bytes.load_le64(place))
  target = try @quick_offset_of(id)
  @quick_follows_since_load += 1
  @note_use(@frame_at(target))
  @count_follow(place, target)
  target
}

// Counts a follow of a stored link, whose target is at `target`, and rewrites the link if that
// brings it to the threshold.
pub inline fn Buffer.count_follow(edit self, place: Size, target: Size) {
  proved require @plan.is_link(place), @memory().link(place) is :stored(id, _) and @has(target, id)
  claim @has_counted(place, old self)
  claim if @memory().link(place) is :rewritten(at, _) { at == target }

  word = @bytes.load_le64(place)
  proof link.reads_stored(word)
  if link.follows_in(word) + 1 < @threshold {
    @store_link(place, link.with_another_follow(word))
  } else {
    @rewrite(place, target)
    @add_rewritten(place, target, 1)
    if @tracker.needs_sweep() { @sweep() }
  }
}

// One link has had one more follow, and is rewritten just if that reached the threshold. It leads
// to the same record either way.
pub spec fn Buffer.has_counted(self, place: Int, before: Buffer) -> Bool {
  before.memory().link(place) is :stored(id, follows)
    and @memory().target(place) == id
    and @memory().differs_only_at(place, before.memory())
    and differ_only_in_counts(@frames, before.frames)
    and if follows + 1 < @threshold {
      @memory().link(place) is :stored(_, more) and more == follows + 1
    } else {
      @memory().link(place) is :rewritten(_, _)
    }
}

inline fn Buffer.rewrite(edit self, place: Size, target: Size) {
  proved require @plan.is_link(place), @plan.record_at(target) is not none
  claim @memory().link(place) is :rewritten(at, _) and at == target
  claim @memory().differs_only_at(place, (old self).memory())

  proof writes.has_header(@memory(), target)
  (source_frame, target_frame) = (@frame_at(place), @frame_at(target))
  word = link.offset_word(target, record.first_link(@bytes, target))
  write_link(edit @bytes, place, word, @plan)
  if source_frame != target_frame { @tracker.add(place, source_frame, target_frame) }
  proof writes.link_stays_sound(
    (old self).memory(),
    Memory(@bytes, @plan),
    place,
    old @tracker,
    @tracker,
  )
}

simd fn Buffer.sweep(edit self) {
  shift = @frame_shift
  prove every place: Offset { frame_at(shift, place) == @plan.frame_at(place) }
  prove every place: Offset {
    if @plan.is_link(place) and @memory().link(place) is :rewritten(at, _) {
      leads_into(@bytes, @frames, shift, place, @plan.frame_at(at))
    }
  }

  @tracker.sweep(
    @frames.sum(frame => frame.rewritten.far),
    place => frame_at(shift, place),
    (place, frame) => { leads_into(@bytes, @frames, shift, place, frame) },
  )
}

pub fn Buffer.rewritten_count(self) -> Int {
  @frames.sum(frame => frame.rewritten.near + frame.rewritten.far)
}

// Restores each link that leads into a frame from another, before that frame's records move or go.
// Its own links are no longer tracked, so the caller has to drop or replace them. Until it has, the
// buffer's claims don't hold, which is why this isn't a method.
inline fn detach_frame(
  edit bytes: [u8],
  edit frames: [Frame],
  edit tracker: Tracker,
  shift: FrameShift,
  frame: Size,
  plan: ProofOnly<Plan>,
) {
  spec before = Memory(old bytes, plan)

  proved require before.has_records(), before.has_no_dangling_link(), before.is_tracked_by(tracker)
  proved require plan.shift == shift,
    plan.layouts.size == frames.size,
    every index, each in frames { each.layout == plan.layouts[index] }
  claim detached.is_detached(before, Memory(bytes, plan), frame, old tracker, tracker)
  claim differ_only_in_counts(frames, old frames)

  places = tracker.detach(frame, place => frame_at(shift, place))
  prove every place: Offset { frame_at(shift, place) == plan.frame_at(place) }
  restore_links(edit bytes, edit frames, shift, places, frame, plan)
}

// Puts the identifier back in each of these places that has a link into the frame.
fn restore_links(
  edit bytes: [u8],
  edit frames: [Frame],
  shift: FrameShift,
  places: [Offset],
  frame: Size,
  plan: ProofOnly<Plan>,
) {
  spec before = Memory(old bytes, plan)

  proved require before.has_records(),
    before.has_no_dangling_link(),
    every place in places { place % 8 == 0 }
  proved require plan.shift == shift,
    plan.layouts.size == frames.size,
    every index, each in frames { each.layout == plan.layouts[index] }
  claim writes.only_restores(before, Memory(bytes, plan), frame)
    and differ_only_in_counts(frames, old frames)
  claim every place in places { not Memory(bytes, plan).leads_into(place, frame) }

  for done, place in places {
    invariant writes.only_restores(before, Memory(bytes, plan), frame)
      and differ_only_in_counts(frames, old frames)
    invariant every index in 0..done { not Memory(bytes, plan).leads_into(places[index], frame) }

    spec now = Memory(bytes, plan)
    if not leads_into(bytes, frames, shift, place, frame) { continue }
    proof writes.still_reads_target(before, now, frame, place)
    word = link.permanent(record.target_of(bytes, bytes.load_le64(place)))
    write_link(edit bytes, place, word, plan)
    frames[frame_at(shift, place)].rewritten.far -= 1
  }
}

// Whether a place holds a rewritten link into a frame. It may be any place, so data that only looks
// like a link is ruled out first.
inline fn leads_into(
  bytes: [u8],
  frames: [Frame],
  shift: FrameShift,
  place: Size,
  frame: Size,
) -> Bool {
  claim never panics
  claim result
    == (frames.get(plans.frame_number(shift, place)) is some(source)
      and place < source.links_end
      and link.meaning(word_at(bytes, place)) is :rewritten(at, _)
      and plans.frame_number(shift, at) == frame)

  frames.get(frame_at(shift, place)) is some(source)
    and place < source.links_end
    and bytes.le64(place) is some(word)
    and link.unpack(word) is :rewritten(target, _)
    and frame_at(shift, target) == frame
}
