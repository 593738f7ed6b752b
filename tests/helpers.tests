import crc
import swizzle { Options, Record, RecordId, Store, Threshold, Workspace }

pub data StoreDown {}

// A store that can be told to fail, and that records its use.
pub data TestStore {
  segments: Map<u32, List<u8>> = Map(),
  reads: List<u32> = [],
  writes: Int = 0,
  failed_writes: Int = 0,

  // The segment of each write that succeeded.
  saved: List<u32> = [],
  can_read: Bool = true,
  can_write: Bool = true,

  // Whether a write fails after it has taken effect, as one that times out may.
  loses_replies: Bool = false,

  // How many more writes succeed in spite of `can_write` and `loses_replies`.
  good_writes: Int = 0,
}

pub TestStore is Store {
  fn read(edit self, segment: u32) -> List<u8>? fails StoreDown {
    if not @can_read { fail StoreDown {} }
    @reads.push(segment)
    try @segments.get(segment)
  }

  fn write(edit self, segment: u32, bytes: [u8]) fails StoreDown {
    is_good = @good_writes > 0 or (@can_write and not @loses_replies)
    if @good_writes > 0 { @good_writes -= 1 }
    if is_good or @can_write {
      @segments[segment] = copy bytes
      @writes += 1
    }

    if not is_good {
      @failed_writes += 1
      fail StoreDown {}
    }

    @saved.push(segment)
  }
}

pub fn id(segment: u32, index: u16) -> RecordId { RecordId { segment, index } }

pub fn small_options(frames: Size = 2, threshold: Threshold = 2) -> Options {
  Options { frames, frame_bytes: 256, threshold }
}

// A workspace with nothing loaded. Its store has segments 0 to 3, each with two records that have
// two empty links. A record's data is its identifier, as in "3:1".
pub fn sample(frames: Size, threshold: Threshold = 1) -> Workspace<TestStore> {
  var space = Workspace.new(TestStore {}, small_options(frames, threshold))
  for segment in u32(0)..4 {
    space.create(segment)
    for index in 0..2 { _ = space.add(segment, 2, "{segment}:{index}") }
    space.release(segment)
  }

  space.store.writes = 0
  space
}

// A small workspace that has just created these segments.
pub fn with_segments(segments: [u32]) -> Workspace<TestStore> {
  var space = Workspace.new(TestStore {}, small_options())
  for segment in segments { space.create(segment) }
  space
}

// The same, with segment 1 full of records that each have their index 48 times as their data.
pub fn with_four_records() -> Workspace<TestStore> {
  var space = with_segments([1])
  for index in 0..4 { _ = space.add(1, 0, "{index}".repeat(48)) }
  space
}

// Drops a small workspace without saving, and starts another on its store, which works again.
pub fn reopen(edit space: Workspace<TestStore>) {
  space = Workspace.new(TestStore { segments: space.store.segments }, small_options())
}

// The data of the record that has this identifier.
pub fn found(edit space: Workspace<TestStore>, key: RecordId) -> List<u8> {
  record = space.find(key)
  space.data(record)
}

// The data of the record that a link leads to.
pub fn reached<S: Store>(edit space: Workspace<S>, source: Record, number: Int) -> List<u8>? {
  target = try space.follow(source, number)
  space.data(target)
}

// A saved segment with this body, in the first version's form or the second's.
pub fn sealed(version: Int, segment: u32, body: [u8]) -> List<u8> {
  var image = concat(["SWZ{version}", segment.le_bytes(), body])
  image.put_le32(crc.crc32(0, image))
  image
}

// Segment 1 in the first version's form. Record 1:0 links to 1:1 and 2:0, and 1:1 has "abc".
pub fn first_version_sample() -> List<u8> {
  var body = List<u8>()
  for word in [u64(0x1_0000_0001), 2, 0x1_0001_0001, 0x2_0000_0001] { body.put_le64(word) }
  for word in [u64(0x1_0001_0001), 3 << 32, 0x63_6261] { body.put_le64(word) }
  sealed(1, 1, body)
}
