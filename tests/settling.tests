// When a workspace asks its store to make earlier writes outlast a power cut.

import swizzle { MemoryStore, Problem, Store, Workspace }
import ./helpers { StoreDown, TestStore, id, sample, small_options }

data SettlingStore {
  inner: TestStore,
  can_settle: Bool = true,
  calls: List<Text> = [],
  lists_reads: Bool = false,
}

SettlingStore is Store {
  fn read(edit self, segment: u32) -> List<u8>? fails StoreDown {
    if @lists_reads { @calls.push("read {segment}") }
    @inner.read(segment)
  }

  fn write(edit self, segment: u32, bytes: [u8]) fails StoreDown {
    @calls.push("write {segment}")
    @inner.write(segment, bytes)
  }

  fn settle_earlier_writes(edit self) fails StoreDown {
    @calls.push("settle")
    if not @can_settle { fail StoreDown {} }
    @inner.settle_earlier_writes()
  }
}

fn open() -> Workspace<SettlingStore> {
  Workspace.new(SettlingStore { inner: sample(2).store }, small_options())
}

test "a store is settled once for a workspace, and once after each failed write" {
  var space = open()
  for segment in u32(0)..2 { _ = space.add(segment, 0, "new") }
  space.save_all()
  space.save_all()
  space.release(0)
  expect space.store.calls.take() == ["settle", "write 0", "write 1"]

  _ = space.add(1, 0, "newer")
  space.store.inner.loses_replies = true
  expect space.save_all() fails StoreDown {}
  space.revert(1)
  space.release(0)
  expect space.store.calls.take() == ["write 1"]
  for _ in 0..2 { space.release(1) }
  expect space.store.calls == ["settle"]
}

test "reading, making room and reverting don't settle the store" {
  var space = open()
  for segment in u32(0)..4 { _ = space.find(id(segment, 0)) }
  _ = space.add(3, 0, "new")
  space.revert(3)
  expect space.store.calls.is_empty()
}

test "a store that can't be settled gets no write, and reading goes on" {
  var space = open()
  space.store.can_settle = false
  new = space.add(0, 0, "new")
  for segment in u32(1)..4 { _ = space.find(id(segment, 0)) }
  expect space.save_all() fails StoreDown {}
  expect space.release(3) fails StoreDown {}
  expect space.is_loaded(0) and space.is_loaded(3)
  expect space.store.calls.take().all(call => call == "settle")

  space.store.can_settle = true
  space.release(0)
  expect space.store.calls == ["settle", "write 0"] and space.data(new) == "new"
}

test "a follow that loads both of its segments tries to settle the store once" {
  var first = sample(2)
  source = first.find(id(2, 0))
  first.set_link(source, 0, id(3, 0))
  first.save_all()

  var space = Workspace.new(SettlingStore { inner: first.store }, small_options())
  edited = space.find(id(0, 0))
  space.edit_data(edited).copy_from("new")
  _ = space.find(id(1, 0))
  (space.store.can_settle, space.store.lists_reads) = (false, true)
  expect space.follow(source, 0)?.id == id(3, 0)
  expect space.store.calls == ["read 2", "settle", "read 3"]
  expect space.is_loaded(0) and space.is_loaded(3)
}

test "releasing a pinned segment fails before it settles the store" {
  var space = open()
  space.pin(3)
  (space.store.can_settle, space.store.lists_reads) = (false, true)
  expect space.release(3) fails Problem.pinned(3)
  expect space.store.calls.is_empty()
}

// A store's own method can't have the name of a member that it leaves out.
type EarlierStore { inner: MemoryStore = MemoryStore {} }

EarlierStore is Store {
  fn read(edit self, segment: u32) -> List<u8>? { @inner.read(segment) }
  fn write(edit self, segment: u32, bytes: [u8]) { @inner.write(segment, bytes) }
}

fn EarlierStore.sync(self) -> Int { @inner.segments.size }

test "a store with only a read, a write and a sync of its own still works" {
  var space = Workspace.new(EarlierStore {}, small_options())
  space.create(1)
  space.save_all()
  expect space.store.sync() == 1
}
