import swizzle { Options, RecordId, Store, Threshold, Workspace }

pub data StoreDown {}

// A store that can be told to fail, and that records its use.
pub data TestStore {
  segments: Map<u32, List<u8>> = Map(),
  reads: List<u32> = [],
  writes: Int = 0,
  failed_writes: Int = 0,

  // The segment of each write that succeeded.
  saved: List<u32> = [],
  can_read: Bool = true,
  can_write: Bool = true,

  // Whether a write fails after it has taken effect, as one that times out may.
  loses_replies: Bool = false,
}

pub TestStore is Store {
  fn read(edit self, segment: u32) -> List<u8>? fails StoreDown {
    if not @can_read { fail StoreDown {} }
    @reads.push(segment)
    try @segments.get(segment)
  }

  fn write(edit self, segment: u32, bytes: [u8]) fails StoreDown {
    if not @can_write or @loses_replies { @failed_writes += 1 }
    if not @can_write { fail StoreDown {} }
    @segments[segment] = copy bytes
    @writes += 1
    if @loses_replies { fail StoreDown {} }
    @saved.push(segment)
  }
}

pub fn id(segment: u32, index: u16) -> RecordId { RecordId { segment, index } }

// A workspace with nothing loaded. Its store has segments 0 to 3, each with two records that have
// two empty links. A record's data is its identifier, as in "3:1".
pub fn sample(frames: Size, threshold: Threshold = 1) -> Workspace<TestStore> {
  var space = Workspace.new(TestStore {}, Options { frames, frame_bytes: 256, threshold })
  for segment in u32(0)..4 {
    space.create(segment)
    for index in 0..2 { _ = space.add(segment, 2, "{segment}:{index}") }
    space.release(segment)
  }

  space.store.writes = 0
  space
}
