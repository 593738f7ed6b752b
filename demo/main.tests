import random
import swizzle { MemoryStore, Problem }
import system { FakeDisk, FakeEnv, FakeLog, FakeStdout }
import unix

with Fs, Disk, FileInfo, FileControl = FakeDisk.new(), Process = unix.FakeProcess.new()

test "the bicycle weighs the same, whichever links hold offsets" {
  var stdout = FakeStdout.new()
  code = with Console = edit stdout, Log = FakeLog.new(), Env = FakeEnv.new() { main() }
  expect code == 0
  expect stdout.out.utf8_lossy().lines() == [
    "The bicycle weighs 7120 g.",
    "A wheel weighs 1060 g, and 0 links hold offsets.",
    "A wheel weighs 1060 g, and 0 links hold offsets.",
    "A wheel weighs 1060 g, and 32 links hold offsets.",
    "With the wheels released, 0 links hold offsets.",
    "The bicycle still weighs 7120 g.",
  ]
}

const spoke_id = RecordId { segment: 2, index: 0 }
const wheel_id = RecordId { segment: 1, index: 0 }

fn open() -> Model {
  Workspace.new(FolderStore { folder: "parts" }, Options { frames: 2 })
}

fn name_of(edit model: Model, id: RecordId) -> Text {
  record = model.find(id)
  model.data(record).utf8_lossy()
}

// The wheel has been saved, and the spoke hasn't.
fn with_new_spoke() -> Model {
  io.make_folders("parts")
  var model = open()
  model.create(1)
  model.create(2)
  _ = model.add(1, 1, "wheel")
  model.save_all()
  expect model.add(2, 0, "spoke").id == spoke_id
  model
}

fn link_wheel_to_spoke(edit model: Model) {
  wheel = model.find(wheel_id)
  model.set_link(wheel, 0, spoke_id)
}

// The spoke's file is renamed, but its folder isn't synced.
fn fail_to_save(edit model: Model) {
  Disk.syncs_before_failure = 1
  expect model.save_all() fails io.Error { .. }
  Disk.syncs_before_failure = none
}

type Keeping = save_all | release | release_when_pushed_out

fn keep_spoke(edit model: Model, how: Keeping) {
  if how == :save_all { return model.save_all() }
  if how == :release_when_pushed_out {
    model.pin(1)
    model.create(3)
    model.unpin(1)
    expect not model.is_loaded(2)
  }

  model.release(2)
}

test "an identifier that may be kept outlasts a power cut, though a failed save left its record" {
  var model = with_new_spoke()
  fail_to_save(edit model)

  // An earlier version of the store left no marker.
  if each(false, true) { io.remove(model.store.marker(), durable: false) }
  if each(false, true) { model.revert(2) } else { model = open() }
  expect name_of(edit model, spoke_id) == "spoke"
  keep_spoke(edit model, each(Keeping.all))

  Disk.restart(0)
  model = open()
  expect model.add(2, 0, "saddle").id == RecordId { segment: 2, index: 1 }
  expect name_of(edit model, spoke_id) == "spoke"
}

type Recovery = revert | reopen_and_find | reopen

test "a link to a record that a failed save left reaches no other, wherever the power goes" {
  var model = with_new_spoke()
  recovery = each(Recovery.all)
  if recovery == :revert { link_wheel_to_spoke(edit model) }
  fail_to_save(edit model)
  if recovery == :revert {
    model.revert(2)
  } else {
    model = open()
    if recovery == :reopen_and_find { expect name_of(edit model, spoke_id) == "spoke" }
    link_wheel_to_spoke(edit model)
  }

  // With the last of these, the save succeeds.
  Disk.power_loss_after = each(0..=16)
  model.save_all() catch io.Error(_) {}
  Disk.restart(each(0..12))

  model = open()
  _ = model.add(2, 0, "saddle")
  wheel = model.find(wheel_id)
  if model.follow(wheel, 0) is some(part) { expect model.data(part) == "spoke" }
}

test "reading and reverting work while every sync fails, and write no segment" {
  var model = with_new_spoke()
  if each(false, true) {
    fail_to_save(edit model)
    model.revert(2)
  }

  model.save_all()
  Disk.syncs_before_failure = 0
  changes = Disk.changes_tried

  model = open()
  expect name_of(edit model, wheel_id) == "wheel" and name_of(edit model, spoke_id) == "spoke"
  wheel = model.find(wheel_id)
  model.edit_data(wheel).copy_from("WHEEL")
  model.revert(1)
  expect model.data(wheel) == "wheel"
  expect Disk.changes_tried == changes

  // These have nothing to make safe. A write would fail.
  keep_spoke(edit model, each(:save_all, :release))
}

test "a save or a release fails while a record that a failed save left can't be made safe" {
  var model = with_new_spoke()
  fail_to_save(edit model)
  Disk.syncs_before_failure = 0
  if each(false, true) { model.revert(2) } else { model = open() }
  expect name_of(edit model, spoke_id) == "spoke"
  expect keep_spoke(edit model, each(Keeping.all)) fails io.Error { .. }
  expect name_of(edit model, spoke_id) == "spoke"
}

test "the marker stays from a failed save until a later one succeeds" {
  io.make_folders("parts")
  var model = open()
  model.create(1)
  _ = model.add(1, 0, "wheel")
  model.save_all()
  expect io.list_names("parts") == ["1.segment"]

  _ = model.add(1, 0, "spoke")
  fail_to_save(edit model)
  expect io.list_names("parts") == ["1.segment", "unsettled"]
  model = open()
  expect name_of(edit model, RecordId { segment: 1, index: 1 }) == "spoke"
  expect io.list_names("parts") == ["1.segment", "unsettled"]
  model.save_all()
  expect io.list_names("parts") == ["1.segment"]
}

const segment_count = 3

// A random session on a disk that fails. Each record's data is a name that no other has had.
type Trial {
  model: Model,
  rng: random.Rng,
  added: Int = 0,

  // The records that the workspace has, or would find in the folder.
  names: Map<RecordId, Text> = Map(),

  // Those whose identifiers README.md says may be kept.
  kept: Map<RecordId, Text> = Map(),

  // The names of each link's record, and of each record that it's been set to.
  links: Set<(Text, Text)> = Set(),
}

// A workspace on a copy of the folder, so that using it can't sync anything.
fn open_copy() -> Workspace<MemoryStore> {
  var store = MemoryStore {}
  for segment in u32(0)..segment_count {
    store.segments[segment] = Fs.files.get("parts/{segment}.segment") else continue
  }

  var later = Workspace.new(store, Options { frames: segment_count })
  for segment in u32(0)..segment_count {
    later.create(segment) catch Problem.segment_exists(_) {}
  }

  later
}

fn names_in(edit later: Workspace<MemoryStore>) -> Map<RecordId, Text> {
  var names = Map<RecordId, Text>()
  for segment in u32(0)..segment_count {
    for id in later.records(segment) {
      record = later.find(id)
      names[id] = later.data(record).utf8_lossy()
    }
  }

  names
}

fn Trial.reopen(edit self) {
  var later = open_copy()
  @names = names_in(edit later)
  @model = Workspace.new(FolderStore { folder: "parts" }, Options { frames: 1 + @rng.below(3) })
}

fn Trial.revert(edit self, segment: u32) {
  @model.revert(segment)
  var later = open_copy()
  stored = names_in(edit later)
  @names.retain((id, _) => id.segment != segment or stored.has(id))
}

// Newer records are likelier, since they're the ones that the disk may lack.
fn Trial.pick(edit self) -> RecordId? {
  ids = @names.keys().sorted_by(id => @names[id].to_int() else 0)
  try @rng.choice(ids.last_items(1 + @rng.below(6)))
}

fn Trial.set_link(edit self) {
  source = @pick() else return
  target = @pick() else return
  record = @model.find(source)
  @model.set_link(record, 0, target)
  @links.add((@names[source], @names[target]))
}

fn Trial.make_call(edit self) {
  segment = u32(@rng.below(segment_count))
  match @rng.below(12) {
    0 => @model.create(segment) catch Problem.segment_exists(_) {}
    1..=3 => {
      @added += 1
      record = @model.add(segment, 1, "{@added}") catch Problem.no_such_segment(_) { return }
      @names[record.id] = "{@added}"
    }
    4..=6 => @set_link()
    7 | 8 => @revert(segment)
    9 | 10 => {
      @model.release(segment)
      for id, name in @names {
        if id.segment == segment { @kept[id] = name }
      }
    }
    else => {
      @model.save_all()
      for id, name in @names { @kept[id] = name }
    }
  }
}

// Each kept identifier is still its record's, and each saved link reaches one that it was set to,
// or one that was thrown away. A link to a missing record would reach the next that's added.
fn Trial.cut_power(edit self) {
  Disk.restart(@rng.below(20))
  @reopen()
  for id, name in @kept { expect @names.get(id) == name }

  var later = open_copy()
  for id, name in @names {
    record = later.find(id)
    target = later.follow(record, 0) catch Problem.removed(_) { continue }
    if target is some(found) { expect @links.has((name, @names[found.id])) }
  }
}

fn Trial.step(edit self) {
  fault = @rng.below(12)
  if fault < 4 { Disk.syncs_before_failure = @rng.below(4) }
  if fault == 4 { Disk.failing_changes = [@rng.below(16)] }
  if fault == 5 { Disk.power_loss_after = @rng.below(24) }
  @make_call() catch io.Error(_) { expect fault <= 5 }
  Disk.syncs_before_failure = none
  Disk.failing_changes = []
  if fault == 5 or @rng.below(20) == 0 { @cut_power() } else if @rng.below(6) == 0 { @reopen() }
}

test "no link or kept identifier reaches another record, whatever fails or is cut off" (seed: u64) {
  io.make_folders("parts")
  var trial = Trial { model: open(), rng: random.new(seed) }
  for _ in 0..150 { trial.step() }
  trial.cut_power()
}
