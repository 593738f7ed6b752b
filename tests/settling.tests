// When a workspace asks its store to make earlier writes outlast a power cut.

import swizzle { MemoryStore, Options, Store, Workspace }
import ./helpers { StoreDown, TestStore, id, sample, small_options }

data SettlingStore { inner: TestStore, can_settle: Bool = true, calls: List<Text> = [] }

SettlingStore is Store {
  fn read(edit self, segment: u32) -> List<u8>? fails StoreDown { @inner.read(segment) }

  fn write(edit self, segment: u32, bytes: [u8]) fails StoreDown {
    @calls.push("write {segment}")
    @inner.write(segment, bytes)
  }

  fn settle_earlier_writes(edit self) fails StoreDown {
    @calls.push("settle")
    if not @can_settle { fail StoreDown {} }
    @inner.settle_earlier_writes()
  }
}

fn open() -> Workspace<SettlingStore> {
  Workspace.new(SettlingStore { inner: sample(2).store }, small_options())
}

test "a store is settled once for a workspace, and once after each failed write" {
  var space = open()
  for segment in u32(0)..2 { _ = space.add(segment, 0, "new") }
  space.save_all()
  space.save_all()
  space.release(0)
  expect space.store.calls.take() == ["settle", "write 0", "write 1"]

  _ = space.add(1, 0, "newer")
  space.store.inner.loses_replies = true
  expect space.save_all() fails StoreDown {}
  space.revert(1)
  space.release(0)
  expect space.store.calls.take() == ["write 1"]
  for _ in 0..2 { space.release(1) }
  expect space.store.calls == ["settle"]
}

test "reading, making room and reverting don't settle the store" {
  var space = open()
  for segment in u32(0)..4 { _ = space.find(id(segment, 0)) }
  _ = space.add(3, 0, "new")
  space.revert(3)
  expect space.store.calls.is_empty()
}

test "a store that can't be settled gets no write, and reading goes on" {
  var space = open()
  space.store.can_settle = false
  new = space.add(0, 0, "new")
  for segment in u32(1)..4 { _ = space.find(id(segment, 0)) }
  expect space.save_all() fails StoreDown {}
  expect space.release(3) fails StoreDown {}
  expect space.is_loaded(0) and space.is_loaded(3)
  expect space.store.calls.take().all(call => call == "settle")

  space.store.can_settle = true
  space.release(0)
  expect space.store.calls == ["settle", "write 0"] and space.data(new) == "new"
}

// A store's own method can't have the name of a member that it leaves out.
type EarlierStore { inner: MemoryStore = MemoryStore {} }

EarlierStore is Store {
  fn read(edit self, segment: u32) -> List<u8>? { @inner.read(segment) }
  fn write(edit self, segment: u32, bytes: [u8]) { @inner.write(segment, bytes) }
}

fn EarlierStore.sync(self) -> Int { @inner.segments.size }

test "a store with only a read, a write and a sync of its own still works" {
  var space = Workspace.new(EarlierStore {}, small_options())
  space.create(1)
  space.save_all()
  expect space.store.sync() == 1
}
