// What a store holds if its workspace is dropped before `save_all`.

import swizzle { MemoryStore, Options, Store, Workspace }
import ./helpers { id }

const options = Options { frames: 2, frame_bytes: 256 }

// Keeps what's written apart until it's committed, as a database's transaction does.
data CommittingStore { committed: Map<u32, List<u8>> = Map(), pending: Map<u32, List<u8>> = Map() }

CommittingStore is Store {
  fn read(edit self, segment: u32) -> List<u8>? {
    try (@pending.get(segment) else @committed.get(segment))
  }

  fn write(edit self, segment: u32, bytes: [u8]) { @pending[segment] = copy bytes }
}

fn CommittingStore.commit(edit self) {
  for segment, bytes in replace(edit @pending, Map()) { @committed[segment] = bytes }
}

fn save_wheel<S: Store>(edit space: Workspace<S>) {
  space.create(1)
  space.create(2)
  _ = space.add(1, 1, "wheel")
  space.save_all()
}

// The wheel's segment is saved to make room, and the spoke's isn't.
fn attach_spoke<S: Store>(edit space: Workspace<S>) {
  space.pin(2)
  wheel = space.find(id(1, 0))
  spoke = space.add(2, 0, "spoke")
  space.set_link(wheel, 0, spoke.id)
  space.create(3)
}

// NOTES.md asks whether this should stay so.
test "a link that's saved before its target leads to the next record with that identifier" {
  var space = Workspace.new(MemoryStore {}, options)
  save_wheel(edit space)
  attach_spoke(edit space)

  var later = Workspace.new(space.store, options)
  wheel = later.find(id(1, 0))
  saddle = later.add(2, 0, "saddle")
  expect later.follow(wheel, 0)?.id == saddle.id
}

test "a store that commits after save_all drops the link along with its target" {
  var space = Workspace.new(CommittingStore {}, options)
  save_wheel(edit space)
  space.store.commit()
  attach_spoke(edit space)

  var later = Workspace.new(CommittingStore { committed: space.store.committed }, options)
  wheel = later.find(id(1, 0))
  _ = later.add(2, 0, "saddle")
  expect later.follow(wheel, 0) is none
}
