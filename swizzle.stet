// Loads linked records on demand into a working buffer of a fixed size. A link that's followed
// often enough is rewritten to its target's offset in the buffer, which saves looking the target
// up, and gets its permanent identifier back when that target is released.

pub module

import ./buffer { Buffer }
import ./image
import ./link
import ./record as record_layout { Shape }
import ./store { Doubt }

pub trait Store = store.Store
pub type MemoryStore = store.MemoryStore
pub type RecordId = link.RecordId
pub type Threshold = link.Threshold
pub type Damage = image.Damage
pub type FrameBytes = buffer.FrameBytes

// The buffer holds `frames` segments at a time, each of up to `frame_bytes`. A link is rewritten
// once it has been followed `threshold` times.
pub data Options { frames: Size, frame_bytes: FrameBytes = 65_536, threshold: Threshold = 2 }
  where 1 <= frames <= link.max_buffer_bytes / frame_bytes

// Refers to a record, and remembers where it and its links were in the buffer. It stays good after
// the record has moved or been released, since using it then finds the record again.
pub type Record { pub readonly id: RecordId, offset: Size, first_link: u32 }

pub type Problem =
  | no_such_segment(u32)
  | no_such_record(RecordId)
  | removed(RecordId)
  | no_such_link(RecordId, Int)
  | segment_exists(u32)
  | segment_full(u32)
  | segment_too_large(u32)
  | damaged(u32, Damage)
  | pinned(u32)
  | not_pinned(u32)
  | all_pinned

Problem is Shown {
  fn text(self) -> Text {
    match self {
      :no_such_segment(segment) => "there's no segment {segment}"
      :no_such_record(id) => "there's no record {id}"
      :removed(id) => "record {id} was removed"
      :no_such_link(id, number) => "record {id} has no link {number}"
      :segment_exists(segment) => "segment {segment} already exists"
      :segment_full(segment) => "the record doesn't fit in segment {segment}"
      :segment_too_large(segment) => "segment {segment} is larger than frame_bytes"
      :damaged(segment, damage) => "segment {segment} is damaged: {damage.reason}"
      :pinned(segment) => "segment {segment} is pinned"
      :not_pinned(segment) => "segment {segment} isn't pinned"
      :all_pinned => "the buffer is full, and every segment in it is pinned"
    }
  }
}

// A working buffer and the store behind it. A call that needs a frame when none is vacant releases
// the unpinned segment that was used longest ago. If that can't be saved, one that needs no saving
// goes instead.
//
// Nothing else may change the store's segments while the workspace is in use. Dropping it before
// `save_all` leaves the store with only some of the changes, since a release saves its segment.
// But a link is never saved without the record that it was set to.
pub unique type Workspace<S: Store> {
  pub store: S,
  internal readonly buffer: Buffer,

  // A new workspace can't know how the last one's writes ended.
  internal readonly doubt: Doubt = Doubt.everything(),
}
  // No pin is lost. `unpin` has a claim of its own, and proved.stet has those for `edit_data`.
  claim every pub method except [unpin, edit_data] { @buffer.keeps_pins_of(old @buffer) }
  // Only `follow` counts or rewrites a link.
  claim every pub method except [follow, edit_data] {
    @buffer.memory().counts_nothing_since((old @buffer).memory())
  }
  // The only call that isn't listed here is `unpin`. The rules on what reaches the store just cover
  // the calls that proved.stet makes, so add a new one to `Call` there before you list it.
  claim every pub method except [
    create,
    add,
    remove,
    resize,
    find,
    records,
    follow,
    link,
    link_count,
    set_link,
    data,
    with_data,
    edit_data,
    pin,
    release,
    revert,
    save_all,
  ] { @buffer.keeps_pins_of(old @buffer) == fails }

// proved.stet shows what these two write, and that they only mark it as saved once the store has
// taken it.
claim never uses store.put except [Workspace.write_image, Workspace.write_draft]
claim never uses Buffer.image_of except [Workspace.write_image]
claim never uses Buffer.mark_saved except [Workspace.write_image]
claim never uses Buffer.draft_of except [Workspace.write_draft]
claim never uses Buffer.mark_records_saved except [Workspace.write_draft]

// No other call changes where a link leads, or a record's data.
claim never uses Buffer.set_link except [Workspace.set_link]
claim never uses Buffer.begin_edit except [Workspace.edit_data]
claim never uses Buffer.reshape except [Workspace.remove, Workspace.resize]
claim never uses Buffer.revert except [Workspace.revert]

pub fn Workspace.new(take store: S, options: Options) -> Workspace<S> {
  claim result.buffer.threshold == options.threshold

  Workspace { store, buffer: Buffer.new(options.frames, options.frame_bytes, options.threshold) }
}

// Starts a segment with no records.
pub fn Workspace.create(edit self, segment: u32) fails Problem | S.Failure {
  claim if succeeds { @buffer.has_edits(segment) }

  if @is_loaded(segment) or @store.read(segment) is not none {
    fail Problem.segment_exists(segment)
  }

  _ = @make_room(can_save: true)
  @buffer.create(segment)
}

// Adds a record whose links are all empty. A segment's records get the indexes 0, 1, 2 and so on.
pub fn Workspace.add(edit self, segment: u32, link_count: u32, data: [u8]) -> Record
    fails Problem | S.Failure {
  claim if succeeds {
    result.id.segment == segment
      and @buffer.has_edits(segment)
      and @buffer.store_lacks(result.id)
      and @buffer.placed(result.id) is some(placed)
      and placed.link_count == link_count
      and placed.data(@buffer.memory().bytes) == data
  }

  // Only living records count against a frame.
  claim if (old @buffer).frame_of(segment) is some(frame) {
    succeeds
      == ((old @buffer).index_count(frame) < 65_536
        and 16 + 8 * link_count + data.size <= (old @buffer).room_left(segment))
  }

  frame = @find_or_load(segment).frame

  // A segment that was loaded has the room that it had. Without this, a caller's release takes a
  // long search.
  prove if (old @buffer).frame_of(segment) is some(own) {
    own == frame
      and @buffer.plan.layouts[frame] == (old @buffer).plan.layouts[frame]
      and @buffer.plan.layouts[frame].records.size == (old @buffer).index_count(frame)
  }

  offset = @buffer.add(frame, link_count, data) else fail Problem.segment_full(segment)
  record = @record_at(offset, @buffer.id_at(offset))
  prove @buffer.has(offset, record.id)
  record
}

// Takes a record out of the model, and frees its room at once. Its identifier is never given out
// again, and from then on its handles and the links to it fail with `:removed`.
pub fn Workspace.remove(edit self, record: Record) fails Problem | S.Failure {
  claim if succeeds {
    @buffer.is_removed(record.id) and @buffer.has_edits(record.id.segment)
  }

  claim if (old @buffer).placed(record.id) is not none {
    succeeds and @buffer.only_reshapes(record.id, none, old @buffer)
  }

  // If it has to load the record's segment first, that's all else that it does.
  claim if fails {
    Buffer.reshape never called and @buffer.only_loads(record.id.segment, old @buffer)
  }

  claim before Buffer.reshape(loaded, at, shape) {
    loaded.has(at, record.id)
      and shape is none
      and loaded.only_loads(record.id.segment, old @buffer)
  }

  at = @locate(record)
  @buffer.reshape(at, none)
}

// Changes a record's shape. It keeps its identifier, and as many of its first links and bytes as
// fit. New links are empty, and new bytes are zero.
pub fn Workspace.resize(edit self, record: Record, link_count: u32, data_size: u32)
    fails Problem | S.Failure {
  spec wanted = Shape { link_count, data_size }

  claim if succeeds {
    @buffer.placed(record.id)?.shape() == wanted and @buffer.has_edits(record.id.segment)
  }

  claim if (old @buffer).placed(record.id) is some(was) {
    succeeds
        == (was.reshaped(wanted).room() <= was.room() + (old @buffer).room_left(record.id.segment))
      and if succeeds { @buffer.only_reshapes(record.id, wanted, old @buffer) }
  }

  // If it has to load the record's segment first, that's all else that it does.
  claim if fails {
    Buffer.reshape never called and @buffer.only_loads(record.id.segment, old @buffer)
  }

  claim before Buffer.reshape(loaded, at, shape) {
    loaded.has(at, record.id)
      and shape == wanted
      and loaded.only_loads(record.id.segment, old @buffer)
  }

  at = @locate(record)
  shape = Shape { link_count, data_size }
  if not @buffer.has_room_for(at, shape) { fail Problem.segment_full(record.id.segment) }
  @buffer.reshape(at, shape)
}

// Finds a record by its identifier, and loads its segment if need be.
pub fn Workspace.find(edit self, id: RecordId) -> Record fails Problem | S.Failure {
  claim if succeeds { result.id == id and @buffer.has(result.offset, id) }
  claim if (old @buffer).placed(id) is not none { succeeds }
  claim if (old @buffer).is_removed(id) { fails Problem.removed(_) }
  claim @buffer.only_loads(id.segment, old @buffer)

  frame = @find_or_load(id.segment).frame
  offset = @look_up(frame, id)
  @record_at(offset, id)
}

// The identifiers of a segment's living records, in order of index. It loads the segment if need
// be.
pub fn Workspace.records(edit self, segment: u32) -> List<RecordId> fails Problem | S.Failure {
  claim if succeeds { @is_loaded(segment) and @buffer.has_just(segment, result) }
  claim @buffer.only_loads(segment, old @buffer)

  frame = @find_or_load(segment).frame
  @buffer.ids_in(frame, segment)
}

// Lends a record's data to `use`, straight from the buffer, and returns what that returns.
pub inline fn Workspace.with_data<S: Store, R: Owned, E>(
  edit self,
  record: Record,
  use: fn([u8]) -> R fails E,
) -> R fails Problem | S.Failure | E {
  // With `locate`, the two paths would join, and the common one would repeat its checks.
  if @buffer.holds(record.offset, record.id) {
    @buffer.note_use(@buffer.frame_at(record.offset))
    return use(@buffer.data(record.offset))
  }

  at = @relocate(record.id)
  use(@buffer.data(at))
}

// Returns a copy of a record's data.
pub fn Workspace.data(edit self, record: Record) -> List<u8> fails Problem | S.Failure {
  claim if succeeds {
    @buffer.placed(record.id) is some(placed) and result == placed.data(@buffer.memory().bytes)
  }

  @with_data(record, data => copy data)
}

// Lends a record's data to be changed in place. The segment then counts as edited.
pub fn Workspace.edit_data(edit self, record: Record) -> edit [u8] fails Problem | S.Failure {
  at = @locate(record)
  @buffer.edit_data(at, record.id)
}

// Returns the record that a link leads to, loading it if need be, or none if the link is empty.
pub inline fn Workspace.follow(edit self, record: Record, number: Int) -> Record?
    fails Problem | S.Failure {
  // It reaches the link's target, whether or not the link is rewritten.
  claim if succeeds { @buffer.leads_to(record.id, number, result?.id, old @buffer) }
  claim if succeeds and result is some(found) { @buffer.has(found.offset, found.id) }

  // It never reaches a removed record.
  claim if succeeds and result is some(found) { not @buffer.is_removed(found.id) }

  // If loading the target pushed the link's own segment out, it's where the link led just before.
  claim if succeeds and not @is_loaded(record.id.segment) {
    last Buffer.link_place(source, _, _) returned _
      and source.has_target(record.id, number, result?.id)
  }

  // It counts at most one follow, of this link, and none if it fails.
  claim Buffer.count_follow.calls.size <= Int(succeeds)
  claim if succeeds { @buffer.counts_only(record.id, number, old @buffer) }

  (offset, first_link) = try @find_target(record, number)
  @buffer.reach(offset)
  Record { id: @buffer.id_at(offset), offset, first_link }
}

// How many links a record has, counting the empty ones. They're numbered from 0.
pub inline fn Workspace.link_count(edit self, record: Record) -> Int fails Problem | S.Failure {
  claim if succeeds {
    @buffer.placed(record.id) is some(placed) and result == placed.link_count
  }

  at = @locate(record)
  @buffer.link_count(at)
}

// The identifier that a link leads to. This doesn't load the target, or count as a follow.
pub fn Workspace.link(edit self, record: Record, number: Int) -> RecordId?
    fails Problem | S.Failure {
  claim if succeeds {
    @is_loaded(record.id.segment) and @buffer.leads_to(record.id, number, result, old @buffer)
  }

  place = @locate_link(record, number)
  @buffer.target(place)
}

// Points a link at a record, or empties it, and starts its count again. The target needn't exist
// until the link is followed.
pub inline fn Workspace.set_link(edit self, record: Record, number: Int, target: RecordId?)
    fails Problem | S.Failure {
  claim if succeeds {
    @buffer.place_of(record.id, number) is some(place)
      and @buffer.memory().target(place) == target
      and @buffer.has_edits(record.id.segment)
  }

  // If the store lacks the target, the link will be saved either with it or after it.
  claim if succeeds and target is some(id) and @buffer.store_lacks(id) {
    id.segment == record.id.segment
      or (@buffer.frame_of(record.id.segment) is some(frame)
        and @buffer.frames[frame].waits_for(id))
  }

  // It sets no other link, and none if it fails.
  claim before Buffer.set_link(source, written, _) { source.has_link(written, record.id, number) }
  claim if fails { Buffer.set_link never called }

  place = @locate_link(record, number)
  @buffer.set_link(place, target)
}

// Whether a link holds an offset now. It never does if its record isn't loaded.
pub fn Workspace.is_rewritten(self, id: RecordId, number: Int) -> Bool {
  frame = @buffer.frame_of(id.segment) else return false
  at = @buffer.offset_of(frame, id.index) else return false
  @buffer.link_place(at, number) is some(place) and @buffer.link(place) is :rewritten(_, _)
}

// How many links hold an offset now.
pub fn Workspace.rewritten_count(self) -> Int { @buffer.rewritten_count() }

pub fn Workspace.is_loaded(self, segment: u32) -> Bool { @buffer.frame_of(segment) is not none }

pub fn Workspace.is_pinned(self, segment: u32) -> Bool {
  @buffer.frame_of(segment) is some(frame) and @buffer.frames[frame].pins > 0
}

// Loads a segment if need be, and keeps it loaded until each pin has had its `unpin`.
pub fn Workspace.pin(edit self, segment: u32) fails Problem | S.Failure {
  claim if succeeds {
    @is_pinned(segment) and @buffer.pins_of(segment) == (old @buffer).pins_of(segment) + 1
  }

  frame = @find_or_load(segment).frame
  @buffer.pin(frame)
}

pub fn Workspace.unpin(edit self, segment: u32) fails Problem {
  claim fails == not (old self).is_pinned(segment)
  claim every other: u32 {
    @buffer.frame_of(other) == (old @buffer).frame_of(other)
      and @buffer.pins_of(other)
        == (old @buffer).pins_of(other) - Int(succeeds and other == segment)
  }

  frame = @buffer.frame_of(segment) else fail :not_pinned(segment)
  if @buffer.frames[frame].pins == 0 { fail :not_pinned(segment) }
  @buffer.unpin(frame)
}

// Writes each segment that needs saving, and leaves it loaded. It stops at the first failure,
// and can be called again. Once it succeeds, every record's identifier may be kept.
pub fn Workspace.save_all(edit self) fails S.Failure {
  claim if succeeds {
    @doubt.is_empty() and every frame in @buffer.frames { frame.state is :saved }
  }

  for frame in 0..@buffer.frames.size {
    invariant every done in 0..frame { @buffer.frames[done].state is :saved }

    @save_frame(frame)
  }

  store.settle(edit @store, edit @doubt)
}

// Takes a segment out of the buffer, if it's there, after saving any changes, and any new records
// elsewhere that it links to. If the save fails, the segment stays. Once it succeeds, the
// identifiers of the segment's records may be kept.
pub fn Workspace.release(edit self, segment: u32) fails Problem | S.Failure {
  claim succeeds == not (@is_loaded(segment) or @doubt.covers(segment))
  claim if fails and not @is_loaded(segment) {
    store.settle failed _ and not (old self).is_loaded(segment)
  }

  if @is_pinned(segment) { fail Problem.pinned(segment) }
  if @doubt.covers(segment) { store.settle(edit @store, edit @doubt) }
  frame = @buffer.frame_of(segment) else return
  @release_frame(frame)
}

// Throws away a segment's edits since its last write, even one that making room caused. The
// records that were added since count as removed. It never writes, and the segment stays loaded.
pub fn Workspace.revert(edit self, segment: u32) fails Problem | S.Failure {
  spec is_done = succeeds and (old @buffer).has_edits(segment)

  claim Buffer.revert.calls.size == Int(is_done)
  claim if is_done {
    @buffer.frame_of(segment) is some(own) and @buffer.only_reverts(own, old @buffer)
  } else {
    identical(@buffer, old @buffer)
  }

  claim succeeds or (old @buffer).has_edits(segment)

  frame = @buffer.frame_of(segment) else return
  if @buffer.frames[frame].state is not :edited { return }
  if @store.read(segment) is some(bytes) {
    checked = check_image(segment, bytes, @buffer.frame_bytes())
    @buffer.revert(frame, checked)
  } else {
    // If the store has lost the segment, the frame has the only copy.
    if @buffer.frames[frame].saved_count > 0 { fail Problem.no_such_segment(segment) }
    @buffer.revert(frame, none)
  }
}

// The caller gives the identifier, so that using it needn't wait for the record's header.
inline fn Workspace.record_at(self, offset: Size, id: RecordId) -> Record {
  Record { id, offset, first_link: @buffer.first_link(offset) }
}

inline fn Workspace.with_first_link(self, offset: Size) -> (Size, u32) {
  (offset, @buffer.first_link(offset))
}

// A record's offset in its segment's frame.
inline fn Workspace.look_up(edit self, frame: Size, id: RecordId) -> Size {
  proved require @buffer.frame_of(id.segment) == frame
  claim if succeeds { @buffer.has(result, id) }
  claim if (old @buffer).placed(id) is not none { succeeds }

  offset = @buffer.offset_of(frame, id.index) else fail @why_missing(frame, id)
  @buffer.expect_walk(frame)
  offset
}

fn Workspace.why_missing(self, frame: Size, id: RecordId) -> Problem {
  if id.index < @buffer.index_count(frame) { :removed(id) } else { :no_such_record(id) }
}

// Where a record is now.
inline fn Workspace.locate(edit self, record: Record) -> Size {
  claim if succeeds { @buffer.has(result, record.id) }
  claim if (old @buffer).placed(record.id) is not none { succeeds }
  claim @buffer.only_loads(record.id.segment, old @buffer)
  claim if (old self).is_loaded(record.id.segment) {
    every segment: u32 { @buffer.frame_of(segment) == (old @buffer).frame_of(segment) }
  } by {
    buffer.has_same_frames(@buffer, old @buffer)
  }

  if not @buffer.holds(record.offset, record.id) { return @relocate(record.id) }
  @buffer.note_use(@buffer.frame_at(record.offset))
  record.offset
}

// This and `follow_any` are `simd` because that keeps them from being inlined into a caller's loop,
// where they'd take registers from the common paths.
simd fn Workspace.relocate(edit self, id: RecordId) -> Size {
  claim if succeeds { @buffer.has(result, id) }
  claim @buffer.only_loads(id.segment, old @buffer)
  claim if (old @buffer).placed(id) is not none { succeeds }

  frame = @find_or_load(id.segment).frame
  @look_up(frame, id)
}

inline fn Workspace.locate_link(edit self, record: Record, number: Int) -> Size {
  claim if succeeds { @buffer.has_link(result, record.id, number) }
  claim @buffer.only_loads(record.id.segment, old @buffer)

  at = @locate(record)
  @buffer.link_place(at, number) else fail Problem.no_such_link(record.id, number)
}

// Follows a link, and returns its target's offset and first link. Most calls find both records
// quickly, and only that case is worth inlining.
inline fn Workspace.find_target(edit self, record: Record, number: Int) -> (Size, u32)? {
  claim Buffer.count_follow.calls.size <= Int(succeeds)
  claim if succeeds { @buffer.counts_only(record.id, number, old @buffer) }
  claim @buffer.keeps_pins_of(old @buffer)
  claim if succeeds {
    @buffer.has_reached(
      record.id,
      number,
      if result is some(found) { some(found.0) } else { none },
      old @buffer,
    )
  }

  if @buffer.select(record.offset, record.id, record.first_link)
      and @buffer.selected_link(number) is some(place) {
    match @buffer.link(place) {
      :empty => return none
      :rewritten(offset, first_link) => return (offset, u32(first_link))
      :stored(_, _) => if @buffer.follow_quickly(place) is some(offset) {
        return @with_first_link(offset)
      }
    }
  }

  @with_first_link(try @follow_any(record, number))
}

// No other call can load two segments. If a write fails while this loads the link's own, it loads
// the target's without trying another. The link's segment needs no saving then, so it can go.
simd fn Workspace.follow_any(edit self, record: Record, number: Int) -> Size? {
  claim Buffer.count_follow.calls.size <= Int(succeeds)
  claim if succeeds { @buffer.counts_only(record.id, number, old @buffer) }
  claim @buffer.keeps_pins_of(old @buffer)
  claim if succeeds { @buffer.has_reached(record.id, number, result, old @buffer) }

  source = record.id.segment
  own = @find_or_load(source)
  is_in_place = @buffer.holds(record.offset, record.id)
  at = if is_in_place { record.offset } else { @look_up(own.frame, record.id) }
  place = @buffer.link_place(at, number) else fail Problem.no_such_link(record.id, number)
  prove @buffer.only_loads(source, old @buffer) and @buffer.has_link(place, record.id, number)
  match @buffer.link(place) {
    :rewritten(offset, _) => offset
    :stored(id, _) => {
      spec located = @buffer
      frame = @find_or_load(id.segment, own.can_still_save).frame
      proof buffer.keeps_stored_link(located, @buffer, id, source, place)
      @follow_stored(source, place, frame, id)
    }
    :empty => none
  }
}

// Finishes following a stored link from the segment `source`, once its target's is in `frame`.
fn Workspace.follow_stored(edit self, source: u32, place: Size, frame: Size, id: RecordId) -> Size {
  proved require @buffer.frame_of(id.segment) == frame
  proved require if @is_loaded(source) { @buffer.has_stored_link(source, place, id) }
  claim @buffer.keeps_pins_of(old @buffer) and @buffer.plan == (old @buffer).plan
  claim if succeeds { @buffer.has(result, id) }
  claim Buffer.count_follow.calls.size <= Int(succeeds)
  claim @buffer.memory()
    .counts_only_at(if @is_loaded(source) { some(place) } else { none }, (old @buffer).memory())
  claim if @is_loaded(source) { @buffer.memory().target(place) == id }

  target = @look_up(frame, id)

  // Loading the target may have pushed the link's own segment out.
  if @buffer.frames[@buffer.frame_at(place)].segment == source {
    @buffer.count_follow(place, target)
  }

  target
}

data Loaded { frame: Size, can_still_save: Bool }

// Gives a segment's frame, and notes the use.
inline fn Workspace.find_or_load(edit self, segment: u32, can_save: Bool = true) -> Loaded {
  claim @buffer.only_loads(segment, old @buffer)
  claim if succeeds { @buffer.frame_of(segment) == result.frame }
  claim if succeeds {
    result.frame < @buffer.frames.size and @buffer.frames[result.frame].segment == segment
  }

  claim if (old self).is_loaded(segment) { succeeds }
  claim @buffer.pins_of(segment) == (old @buffer).pins_of(segment)

  loaded = if @buffer.find_frame(segment) is some(frame) {
    Loaded { frame, can_still_save: can_save }
  } else {
    @load(segment, can_save)
  }

  @buffer.note_use(loaded.frame)
  loaded
}

// Room is made last, so that a segment that can't be loaded doesn't push another one out.
fn Workspace.load(edit self, segment: u32, can_save: Bool) -> Loaded {
  proved require not @is_loaded(segment)
  claim @buffer.only_loads(segment, old @buffer)
  claim if succeeds { @buffer.frame_of(segment) == result.frame }
  claim @buffer.pins_of(segment) == (old @buffer).pins_of(segment)

  bytes = @store.read(segment) else fail Problem.no_such_segment(segment)
  checked = check_image(segment, bytes, @buffer.frame_bytes())
  can_still_save = @make_room(can_save)
  spec with_room = @buffer
  frame = @buffer.load(segment, checked)
  proof buffer.loads_after_release(old @buffer, with_room, @buffer, frame, segment)
  Loaded { frame, can_still_save }
}

inline fn check_image(segment: u32, bytes: [u8], frame_bytes: Size) -> image.Checked {
  checked = image.decode(segment, bytes) catch damage { fail Problem.damaged(segment, damage) }
  if checked.loaded_bytes() > frame_bytes { fail Problem.segment_too_large(segment) }
  checked
}

// Sees that a frame is vacant, and returns whether the call may still save. After one failed write
// it may not, and only a segment that needs no saving can go.
fn Workspace.make_room(edit self, can_save: Bool) -> Bool {
  claim @buffer.only_releases(old @buffer)
  claim if succeeds { not @buffer.is_full() }

  // It only fails if no segment could have gone without a write.
  claim if fails {
    every frame in @buffer.frames { frame.pins > 0 or frame.state is not :saved }
  }

  if not @buffer.is_full() { return can_save }
  frame = @buffer.victim(can_save) else fail Problem.all_pinned
  @release_frame(frame) catch failure {
    saved = @buffer.victim(can_save: false) else fail failure
    @buffer.release(saved)
    return false
  }

  can_save
}

fn Workspace.release_frame(edit self, frame: Size) {
  proved require frame < @buffer.frames.size and @buffer.frames[frame].pins == 0
  claim @buffer.only_releases(old @buffer)
  claim if succeeds {
    @buffer.has_emptied(frame, old @buffer) and @doubt.is_within(old @doubt)
  } else {
    @buffer.only_saves(old @buffer)
  }

  @save_frame(frame)
  @buffer.release(frame)
}

// Saves a frame after the frames that have the new records which it links to, and those likewise.
// Where that leads back to a frame that's still waiting, a draft of it gives the store its records.
fn Workspace.save_frame(edit self, frame: Size) {
  proved require frame < @buffer.frames.size
  claim @buffer.only_saves(old @buffer)
  claim if succeeds {
    @buffer.frames[frame].state is :saved and @doubt.is_within(old @doubt)
  }

  if not @buffer.frames[frame].needs_saving() { return }
  var pending: List<Size> = [frame], entered = Set<Size>()
  while pending.last() is some(next) {
    // The next invariant only stays to shorten the search in a caller's release.
    invariant @buffer.only_saves(old @buffer) and @doubt.is_within(old @doubt)
    invariant every each in pending { each < @buffer.frames.size }
    invariant if pending.first() is some(first) {
      first == frame
    } else {
      @buffer.frames[frame].state is :saved
    }

    awaited = @buffer.awaited_frames(next)
    if awaited.is_empty() {
      @write_image(next)
      _ = pending.pop()
    } else if not entered.has(next) {
      entered.add(next)
      for other in awaited {
        if not entered.has(other) { pending.push(other) }
      }
    } else {
      for other in awaited { @write_draft(other) }
    }
  }
}

fn Workspace.write_image(edit self, frame: Size) {
  proved require @buffer.is_ready_to_save(frame)
  claim @buffer.only_saves(old @buffer)
  claim if succeeds {
    @buffer.frames[frame].state is :saved and @doubt.is_within(old @doubt)
  }

  if not @buffer.frames[frame].needs_saving() { return }
  store.put(edit @store, edit @doubt, @buffer.segment_in(frame), @buffer.image_of(frame))
  @buffer.mark_saved(frame)
}

fn Workspace.write_draft(edit self, frame: Size) {
  require frame < @buffer.frames.size, @buffer.frames[frame].is_waiting()
  claim @buffer.only_saves(old @buffer)
  claim if succeeds { @doubt.is_empty() }

  store.put(edit @store, edit @doubt, @buffer.segment_in(frame), @buffer.draft_of(frame))
  @buffer.mark_records_saved(frame)
}
