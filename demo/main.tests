import system { FakeDisk, FakeEnv, FakeLog, FakeStdout }
import unix

with Fs, Disk, FileInfo, FileControl = FakeDisk.new(), Process = unix.FakeProcess.new()

test "the bicycle weighs the same, whichever links hold offsets" {
  var stdout = FakeStdout.new()
  code = with Console = edit stdout, Log = FakeLog.new(), Env = FakeEnv.new() { main() }
  expect code == 0
  expect stdout.out.utf8_lossy().lines() == [
    "The bicycle weighs 7120 g.",
    "A wheel weighs 1060 g, and 0 links hold offsets.",
    "A wheel weighs 1060 g, and 0 links hold offsets.",
    "A wheel weighs 1060 g, and 32 links hold offsets.",
    "With the wheels released, 0 links hold offsets.",
    "The bicycle still weighs 7120 g.",
  ]
}
