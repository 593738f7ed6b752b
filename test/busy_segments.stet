// Runs two jobs whose busiest segments have to stay loaded, with no pins, and counts the store's
// reads and writes.
import swizzle { MemoryStore, Options, RecordId, Store, Workspace }

const parts = 100_000
const edited_segments = 1_023
const rounds = 1_000

type CountingStore {
  inner: MemoryStore = MemoryStore {},
  writes: Int = 0,
  hub_reads: Int = 0,
  hub_writes: Int = 0,
}

CountingStore is Store {
  fn read(edit self, segment: u32) -> List<u8>? {
    @hub_reads += Int(segment == 0)
    @inner.read(segment)
  }

  fn write(edit self, segment: u32, bytes: [u8]) {
    @writes += 1
    @hub_writes += Int(segment == 0)
    @inner.write(segment, bytes)
  }

  fn settle_earlier_writes(edit self) { @inner.settle_earlier_writes() }
}

fn first_in(segment: Int) -> RecordId { RecordId { segment: u32(segment), index: 0 } }

fn keeps_a_hub() -> Bool {
  var space = Workspace.new(CountingStore {}, Options { frames: 2, frame_bytes: 4 << 20 })
  space.create(0)
  hub = space.add(0, parts, "hub")
  for n in 1..=parts {
    space.create(u32(n))
    part = space.add(u32(n), 1, "part")
    space.set_link(part, 0, hub.id)
    space.set_link(hub, n - 1, part.id)
  }

  space.save_all()
  for n in 1..=parts {
    if space.follow(hub, n - 1)?.id != first_in(n) { panic("a link reached the wrong record") }
  }

  (reads, writes) = (space.store.hub_reads, space.store.hub_writes)
  Console.print("The hub was read {reads} times, and written {writes} times.")
  reads <= 10 and writes <= 10
}

fn keeps_edited_segments() -> Bool {
  options = Options { frames: edited_segments + 1 }
  var first = Workspace.new(MemoryStore {}, options)
  for segment in u32(0)..edited_segments + rounds {
    first.create(segment)
    _ = first.add(segment, 0, "part")
  }

  first.save_all()
  var space = Workspace.new(CountingStore { inner: first.store }, options)
  for round in 0..rounds {
    for segment in 0..edited_segments {
      record = space.find(first_in(segment))
      space.edit_data(record).store_le32(0, u32(round))
    }

    _ = space.find(first_in(edited_segments + round))
  }

  space.save_all()
  Console.print("The rounds of edits made {space.store.writes} writes.")
  space.store.writes <= 10_000
}

fn main() {
  if [keeps_a_hub(), keeps_edited_segments()].has(false) { panic("busy segments were pushed out") }
}
