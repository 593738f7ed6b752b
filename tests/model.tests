// Compares a workspace with a plain version, which keeps every record in a Map and has no offsets.

import random
import swizzle { Problem, Record, RecordId, Workspace }
import ./helpers { StoreDown, TestStore, id, sample, sealed, small_options }

const segment_count = 4

type Segment = u32 where it < segment_count
type OneToFour = Int where 1 <= it <= 4
type LinkCount = u32 where it <= 8
type DataSize = u32 where it <= 160

// A u8 picks one of the records that there are so far, or one of its links.
type Step =
  | follow(u8, u8)
  | set_link(u8, u8, u8)
  | clear_link(u8, u8)
  | fill(u8, u8)
  | read(u8)
  | add(Segment, OneToFour)
  | remove(u8)
  | resize(u8, LinkCount, DataSize)
  | list(Segment)
  | pin(Segment)
  | unpin(Segment)
  | release(Segment)
  | revert(Segment)
  | save_all
  | reopen

type Outage = up | no_reads | no_writes | no_replies

// A reverted segment may have nothing unsaved but the indexes that it used up.
type Unsaved = nothing | indexes | edits

data PlainLink { target: RecordId? = none, follows: Int = 0 }
data PlainRecord { data: List<u8>, links: List<PlainLink>, is_removed: Bool = false }

type Trial {
  space: Workspace<TestStore>,
  frames: Int,
  threshold: Int,
  plain: Map<RecordId, PlainRecord> = Map(),
  pins: [Int; segment_count] = [0; segment_count],
  unsaved: [Unsaved; segment_count] = [:edits; segment_count],

  // These are kept from the start, so their offsets are often stale.
  records: List<Record> = [],
}

fn Trial.new(frames: OneToFour, threshold: OneToFour) -> Trial {
  var trial = Trial { space: sample(frames, threshold), frames, threshold }
  trial.space.store.saved.clear()
  for n in 0..2 * segment_count {
    record = trial.space.find(id(u32(n / 2), u16(n % 2)))
    target = id(u32(n % segment_count), 0)
    trial.space.set_link(record, 0, target)
    trial.records.push(record)
    trial.plain[record.id] = PlainRecord {
      data: copy "{n / 2}:{n % 2}".bytes,
      links: [PlainLink { target }, PlainLink {}],
    }
  }

  trial
}

fn Trial.pick(self, n: u8) -> Record { @records[Int(n) % @records.size] }

fn Trial.pick_link(self, n: u8, link: u8) -> (Record, Int) {
  (@pick(n), Int(link) % max(@plain[@pick(n).id].links.size, 1))
}

// What a step has to fail with, if a record or a link that it needs has gone.
fn Trial.missing(self, step: Step) -> Problem? {
  match step {
    :fill(n, _) | :read(n) | :remove(n) | :resize(n, _, _) => @removal(@pick(n).id)
    :set_link(n, _, _) | :clear_link(n, _) => @missing_link(@pick(n).id)
    :follow(n, link) => {
      (record, number) = @pick_link(n, link)
      @missing_link(record.id) else @removal(try @plain[record.id].links[number].target)
    }
    else => none
  }
}

fn Trial.removal(self, key: RecordId) -> Problem? {
  if @plain[key].is_removed { :removed(key) } else { none }
}

fn Trial.missing_link(self, key: RecordId) -> Problem? {
  if @plain[key].links.is_empty() { @removal(key) else :no_such_link(key, 0) } else { none }
}

// Takes a step in both versions. The plain one is left alone if the workspace fails.
fn Trial.apply(edit self, step: Step) {
  match step {
    :follow(n, link) => {
      (record, number) = @pick_link(n, link)
      found = @space.follow(record, number)
      expect found?.id == @plain[record.id].links[number].target
      target = found else return
      @forget_released()
      if @space.is_loaded(record.id.segment) { @plain[record.id].links[number].follows += 1 }
      expect @space.data(target) == @plain[target.id].data
    }
    :set_link(n, link, target) => @set_link(n, link, @pick(target).id)
    :clear_link(n, link) => @set_link(n, link, none)
    :fill(n, byte) => {
      record = @pick(n)
      @space.edit_data(record).fill(byte)
      @plain[record.id].data.fill(byte)
      @unsaved[record.id.segment] = :edits
    }
    :read(n) => @compare(@pick(n))
    :add(segment, size) => {
      data = List.filled(3 * size, u8(0xfe))
      fits = @plain_v1(segment).size + 16 + 8 * size + data.size <= 256
      record = @space.add(segment, u32(size), data) catch Problem.segment_full(_) {
        expect not fits
        return
      }

      expect fits
      expect record.id == id(segment, u16(@plain.count((key, _) => key.segment == segment)))
      @records.push(record)
      @plain[record.id] = PlainRecord { data, links: List.filled(size, PlainLink {}) }
      @unsaved[segment] = :edits
    }
    :remove(n) => {
      record = @pick(n)
      @space.remove(record)
      @reshape(record.id, PlainRecord { data: [], links: [], is_removed: true })
    }
    :resize(n, link_count, data_size) => @resize(@pick(n), link_count, data_size)
    :list(segment) => {
      listed = @space.records(segment)
      expect listed
        == @plain.filter((key, record) => key.segment == segment and not record.is_removed).keys()
    }
    :pin(segment) => {
      @space.pin(segment)
      @forget_released()  // This pin only holds from now on.
      @pins[segment] += 1
    }
    :unpin(segment) => {
      @space.unpin(segment)
      @pins[segment] -= 1
    }
    :release(segment) => {
      @space.release(segment)
      expect not @space.is_loaded(segment)
    }
    :revert(segment) => @revert(segment)
    :save_all => {
      @space.save_all()
      for segment in u32(0)..segment_count {
        saved = @space.store.segments[segment]
        expect saved[8..saved.size - 4] == @plain_v2(segment)
      }
    }
    :reopen => {
      @space.save_all()
      @space = Workspace.new(@space.store, small_options(@frames, @threshold))
      @pins.fill(0)
    }
  }
}

fn Trial.set_link(edit self, n: u8, link: u8, target: RecordId?) {
  (record, number) = @pick_link(n, link)
  @space.set_link(record, number, target)
  @plain[record.id].links[number] = PlainLink { target }
  @unsaved[record.id.segment] = :edits
}

fn Trial.resize(edit self, record: Record, link_count: u32, data_size: u32) {
  was = @plain[record.id]
  others = @plain_v1(record.id.segment).size - 8 * was.links.size - was.data.size.round_up(8)
  fits = others + 8 * link_count + data_size <= 256
  @space.resize(record, link_count, data_size) catch Problem.segment_full(_) {
    expect not fits
    return
  }

  expect fits
  @reshape(record.id, PlainRecord {
    data: List.filled_by(data_size, n => was.data.get(n) else 0),
    links: List.filled_by(link_count, n => was.links.get(n) else PlainLink {}),
  })
}

fn Trial.reshape(edit self, key: RecordId, take record: PlainRecord) {
  @plain[key] = record
  @unsaved[key.segment] = :edits
  @restore([key.segment])
}

fn Trial.revert(edit self, segment: u32) {
  before = @space.store
  @space.revert(segment)
  if @unsaved[segment] != :edits {
    expect @space.store == before
    return
  }

  expect @space.store.reads.pop() == segment
  expect @space.store == before and @space.is_loaded(segment)
  @restore([segment])
  @unsaved[segment] = :nothing

  // Another workspace shows what the store has.
  var other = Workspace.new(before, small_options(frames: 1))
  for key, edit record in @plain {
    if key.segment != segment { continue }
    record = read_record(edit other, key) catch Problem(problem) {
      if problem is :no_such_record(_) { @unsaved[segment] = :indexes }
      PlainRecord { data: [], links: [], is_removed: true }
    }
  }
}

fn read_record(edit space: Workspace<TestStore>, key: RecordId) -> PlainRecord {
  record = space.find(key)
  count = space.link_count(record)
  links = List.filled_by(count, number => PlainLink { target: space.link(record, number) })
  PlainRecord { data: space.data(record), links }
}

fn Trial.compare(edit self, record: Record) {
  data = @space.data(record)  // This can fail, if it has to load the record.
  expect data == @plain[record.id].data
  expect @space.link_count(record) == @plain[record.id].links.size
  for number, link in @plain[record.id].links { expect @space.link(record, number) == link.target }
}

// What a saved segment's body should be, byte for byte, from identifiers alone.
fn Trial.plain_v2(self, segment: u32) -> List<u8> {
  records = @plain.filter((key, _) => key.segment == segment).values()
  links = records.flat_map(record => record.links)
  var bytes = List<u8>()
  bytes.put_le32(u32(links.size))
  for block in links.chunks(64) {
    var near_mask: u64 = 0, far_mask: u64 = 0, near = List<u8>(), far = List<u8>()
    for bit, link in block {
      target = link.target else continue
      if target.segment == segment {
        near_mask |= u64(1) << bit
        near.put_le16(target.index)
      } else {
        far_mask |= u64(1) << bit
        far.put_le16(target.index)
        far.put_le32(target.segment)
      }
    }

    bytes.extend(concat([near_mask.le_bytes(), far_mask.le_bytes(), near, far]))
  }

  for run in records.chunks_by(record => (record.is_removed, record.links.size, record.data.size)) {
    bytes.put_le16(u16(run.size - 1))
    bytes.put_le32(if run[0].is_removed { 0xffff_ffff } else { u32(run[0].links.size) })
    bytes.put_le32(u32(run[0].data.size))
    for record in run { bytes.extend(record.data) }
  }

  bytes
}

// The same, as the package's first version saved it. This is also its size in a frame.
fn Trial.plain_v1(self, segment: u32) -> List<u8> {
  var bytes = List<u8>()
  for key, record in @plain {
    if key.segment != segment or record.is_removed { continue }
    put_id(edit bytes, key)
    bytes.put_le32(u32(record.links.size))
    bytes.put_le32(u32(record.data.size))
    for link in record.links {
      if link.target is some(target) { put_id(edit bytes, target) } else { bytes.put_le64(0) }
    }

    bytes.extend(record.data)
    while bytes.size % 8 != 0 { bytes.push(0) }
  }

  bytes
}

fn put_id(edit bytes: List<u8>, key: RecordId) {
  bytes.put_le16(1)
  bytes.put_le16(key.index)
  bytes.put_le32(key.segment)
}

// A link's count starts again when its own segment leaves memory, or when it's restored because its
// target's does. A segment that the store was asked for had left, even if it's back.
fn Trial.forget_released(edit self) {
  var gone = @space.store.reads.take()
  for segment in u32(0)..segment_count {
    if not @space.is_loaded(segment) { gone.push(segment) }
    expect @pins[segment] == 0 or not gone.has(segment)
  }

  @restore(gone)
}

fn Trial.restore(edit self, gone: [u32]) {
  for key, edit record in @plain {
    for edit link in record.links {
      target = link.target else continue
      is_restored = link.follows >= @threshold and gone.has(target.segment)
      if is_restored or gone.has(key.segment) { link.follows = 0 }
    }
  }
}

// Whether there's a frame that can be had without a write.
fn Trial.has_room(self) -> Bool {
  var kept = 0
  for segment in u32(0)..segment_count {
    kept += Int(@space.is_loaded(segment) and (@pins[segment] > 0 or @unsaved[segment] != :nothing))
  }

  kept < @frames
}

fn Trial.step(edit self, step: Step, outage: Outage) {
  for segment in @space.store.saved.take() { @unsaved[segment] = :nothing }
  @space.store.failed_writes = 0
  @space.store.can_read = outage != :no_reads
  @space.store.can_write = outage != :no_writes
  @space.store.loses_replies = outage == :no_replies
  missing = @missing(step)
  var has_failed = false
  @apply(step) catch e {
    has_failed = true
    expect match e {
      StoreDown(_) => match outage {
        :up => false
        :no_reads => if step is :revert(segment) { @unsaved[segment] == :edits } else { true }
        :no_writes | :no_replies if step is :revert(_) => false
        :no_writes | :no_replies => step is :release(_) | :save_all | :reopen or not @has_room()
      }
      Problem(:all_pinned) => @pins.count(pins => pins > 0) == @frames
      Problem(:pinned(segment)) => step is :release(_) and @pins[segment] > 0
      Problem(:not_pinned(segment)) => step is :unpin(_) and @pins[segment] == 0
      Problem(problem) => missing == problem
    }
  }

  expect has_failed or missing is none
  expect @space.store.failed_writes <= 1
  @forget_released()
  var rewritten = 0
  for key, record in @plain {
    for number, link in record.links {
      expect @space.is_rewritten(key, number) == (link.follows >= @threshold)
      if link.follows >= @threshold { rewritten += 1 }
    }
  }

  expect @space.rewritten_count() == rewritten
  for segment, pins in @pins { expect @space.is_pinned(u32(segment)) == (pins > 0) }
}

// Nothing has been lost, in the buffer or in the store.
fn Trial.finish(edit self) {
  for segment in u32(0)..segment_count {
    while @pins[segment] > 0 { @step(:unpin(segment), :up) }
  }

  for n in 0..@records.size { @step(:read(u8(n)), :up) }
  @step(:save_all, :up)

  // The same model opens from what the first version would have saved, where it could have.
  var store = TestStore { segments: @space.store.segments }
  for segment in u32(0)..segment_count {
    if @plain.any((key, record) => key.segment == segment and record.is_removed) { continue }
    store.segments[segment] = sealed(1, segment, @plain_v1(segment))
  }

  @space = Workspace.new(store, small_options(@frames))
  for record in copy @records {
    if @plain[record.id].is_removed {
      expect @space.data(record) fails Problem.removed(_)
      continue
    }

    @compare(record)
    _ = @space.edit_data(record).size  // This has it saved in the new form.
  }

  @apply(:save_all)
}

test "it agrees with the plain version" (
  frames: OneToFour,
  threshold: OneToFour,
  steps: List<(Step, Outage)>,
) {
  var trial = Trial.new(frames, threshold)
  for (step, outage) in steps { trial.step(step, outage) }
  trial.finish()
}

// Generated lists are short. These runs are mostly follows, so that many links reach the threshold.
test "it agrees with the plain version over a long run" (seed: u64) {
  var rng = random.new(seed)
  var trial = Trial.new(1 + rng.below(4), 1 + rng.below(4))
  (can_reshape, can_revert) = each((false, false), (true, false), (true, true))
  for _ in 0..500 {
    (a, b, c) = (u8(rng.below(256)), u8(rng.below(256)), u8(rng.below(256)))
    segment = u32(rng.below(segment_count))
    step: Step = match rng.below(40) {
      0 => :pin(segment)
      1..=3 => :unpin(segment)
      4 => :release(segment)
      5 => :save_all
      6 => :add(segment, 1 + rng.below(4))
      7 => :fill(a, b)
      8 => :read(a)
      9 => :clear_link(a, b)
      10..=14 => :set_link(a, b, c)
      15 if a < 64 => :reopen
      16 if can_reshape => :remove(a)
      17 | 18 if can_reshape => :resize(a, u32(rng.below(9)), u32(rng.below(161)))
      19 if can_reshape => :add(segment, 1 + rng.below(4))
      20 => :list(segment)
      21..=23 if can_revert => :revert(segment)
      else => :follow(a, b)
    }

    outage = Outage.all[1 + rng.below(Outage.all.size - 1)]
    trial.step(step, if rng.below(8) == 0 { outage } else { :up })
  }

  trial.finish()
}
