// Where segments are kept while they're out of memory.

// A store keeps each segment's bytes under its number. Whatever it fails with is passed on to the
// workspace's caller.
pub trait Store: Owned {
  type Failure

  // Returns what was last written, or none if the segment has never been written.
  read(edit self, segment: u32) -> List<u8>? fails Self.Failure

  // Replaces the whole segment. If it fails, it has to leave either the old bytes or the new ones.
  // If it succeeds, the new ones have to outlast a power cut.
  write(edit self, segment: u32, bytes: [u8]) fails Self.Failure

  // Makes whatever `read` now gives outlast a power cut, for every segment, or else fails. A store
  // only needs this if a write that failed or was cut short can leave bytes that might not.
  //
  // The name is long since a store that has a method called the same would stop compiling.
  settle_earlier_writes(edit self) fails Self.Failure {}
}

type Segments = nothing | one(u32) | all

// The segments that a power cut might still take back, though they can be read. Only `settle` and
// `put` can take one out of doubt.
pub type Doubt { segments: Segments }

pub fn Doubt.everything() -> Doubt { Doubt { segments: :all } }

pub fn Doubt.is_empty(self) -> Bool {
  claim every segment: u32 { not (result and @covers(segment)) }

  @segments is :nothing
}

pub fn Doubt.covers(self, segment: u32) -> Bool {
  match @segments {
    :nothing => false
    :one(failed) => segment == failed
    :all => true
  }
}

pub spec fn Doubt.is_within(self, other: Doubt) -> Bool { @is_empty() or self == other }

pub fn settle<S: Store>(edit store: S, edit doubt: Doubt) fails S.Failure {
  if doubt.is_empty() { return }
  store.settle_earlier_writes()
  doubt.segments = :nothing
}

// The package's only call of `write`, as test/store_routes.sh checks. A claim can limit who calls
// this, which it can't do for a trait's member.
pub fn put<S: Store>(edit store: S, edit doubt: Doubt, segment: u32, bytes: [u8]) fails S.Failure {
  settle(edit store, edit doubt)  // The bytes may link to any record that can be read.
  doubt.segments = :one(segment)
  store.write(segment, bytes)
  doubt.segments = :nothing
}

// A store for tests and trials.
pub data MemoryStore { segments: Map<u32, List<u8>> = Map() }

pub MemoryStore is Store {
  fn read(edit self, segment: u32) -> List<u8>? { try @segments.get(segment) }
  fn write(edit self, segment: u32, bytes: [u8]) { @segments[segment] = copy bytes }
}
