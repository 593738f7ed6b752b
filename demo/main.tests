import system { FakeDisk, FakeEnv, FakeLog, FakeStdout }
import unix

with Fs, Disk, FileInfo, FileControl = FakeDisk.new(), Process = unix.FakeProcess.new()

test "the bicycle weighs the same, whichever links hold offsets" {
  var stdout = FakeStdout.new()
  code = with Console = edit stdout, Log = FakeLog.new(), Env = FakeEnv.new() { main() }
  expect code == 0
  expect stdout.out.utf8_lossy().lines() == [
    "The bicycle weighs 7120 g.",
    "A wheel weighs 1060 g, and 0 links hold offsets.",
    "A wheel weighs 1060 g, and 0 links hold offsets.",
    "A wheel weighs 1060 g, and 32 links hold offsets.",
    "With the wheels released, 0 links hold offsets.",
    "The bicycle still weighs 7120 g.",
  ]
}

const spoke_id = RecordId { segment: 2, index: 0 }
const wheel_id = RecordId { segment: 1, index: 0 }

fn open() -> Model {
  Workspace.new(FolderStore { folder: "parts" }, Options { frames: 2 })
}

fn name_of(edit model: Model, id: RecordId) -> Text {
  record = model.find(id)
  model.data(record).utf8_lossy()
}

// The wheel has been saved, and the spoke hasn't.
fn with_new_spoke() -> Model {
  io.make_folders("parts")
  var model = open()
  model.create(1)
  model.create(2)
  _ = model.add(1, 1, "wheel")
  model.save_all()
  expect model.add(2, 0, "spoke").id == spoke_id
  model
}

fn link_wheel_to_spoke(edit model: Model) {
  wheel = model.find(wheel_id)
  model.set_link(wheel, 0, spoke_id)
}

// The spoke's file is renamed, but its folder isn't synced.
fn fail_to_save(edit model: Model) {
  Disk.syncs_before_failure = 1
  expect model.save_all() fails io.Error { .. }
  Disk.syncs_before_failure = none
}

type Keeping = save_all | release | release_when_pushed_out

fn keep_spoke(edit model: Model, how: Keeping) {
  if how == :save_all { return model.save_all() }
  if how == :release_when_pushed_out {
    model.pin(1)
    model.create(3)
    expect not model.is_loaded(2)
  }

  model.release(2)
}

test "an identifier that may be kept outlasts a power cut, though a failed save left its record" {
  var model = with_new_spoke()
  fail_to_save(edit model)
  if each(false, true) { model.revert(2) } else { model = open() }
  expect name_of(edit model, spoke_id) == "spoke"
  keep_spoke(edit model, each(Keeping.all))

  Disk.restart(0)
  model = open()
  expect model.add(2, 0, "saddle").id == RecordId { segment: 2, index: 1 }
  expect name_of(edit model, spoke_id) == "spoke"
}

type Recovery = revert | reopen_and_find | reopen

test "a link to a record that a failed save left reaches no other, wherever the power goes" {
  var model = with_new_spoke()
  recovery = each(Recovery.all)
  if recovery == :revert { link_wheel_to_spoke(edit model) }
  fail_to_save(edit model)
  if recovery == :revert {
    model.revert(2)
  } else {
    model = open()
    if recovery == :reopen_and_find { expect name_of(edit model, spoke_id) == "spoke" }
    link_wheel_to_spoke(edit model)
  }

  // With the last of these, the save succeeds.
  Disk.power_loss_after = each(0..=16)
  model.save_all() catch io.Error(_) {}
  Disk.restart(each(0..12))

  model = open()
  _ = model.add(2, 0, "saddle")
  wheel = model.find(wheel_id)
  if model.follow(wheel, 0) is some(part) { expect model.data(part) == "spoke" }
}

test "reading and reverting work while every sync fails, and write no segment" {
  var model = with_new_spoke()
  model.save_all()
  Disk.syncs_before_failure = 0
  changes = Disk.changes_tried

  model = open()
  expect name_of(edit model, wheel_id) == "wheel" and name_of(edit model, spoke_id) == "spoke"
  wheel = model.find(wheel_id)
  model.edit_data(wheel).copy_from("WHEEL")
  model.revert(1)
  expect model.data(wheel) == "wheel"
  expect Disk.changes_tried == changes

  // With no failed save behind them, these have nothing to make safe. A write would fail.
  keep_spoke(edit model, each(:save_all, :release))
}

test "a save or a release fails while a record that a failed save left can't be made safe" {
  var model = with_new_spoke()
  fail_to_save(edit model)
  Disk.syncs_before_failure = 0
  if each(false, true) { model.revert(2) } else { model = open() }
  expect name_of(edit model, spoke_id) == "spoke"
  expect keep_spoke(edit model, each(Keeping.all)) fails io.Error { .. }
  expect name_of(edit model, spoke_id) == "spoke"
}
