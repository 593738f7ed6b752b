// Where segments are kept while they're out of memory.

// A store keeps each segment's bytes under its number. Whatever it fails with is passed on to the
// workspace's caller.
pub trait Store: Owned {
  type Failure

  // Returns what was last written, or none if the segment has never been written.
  read(edit self, segment: u32) -> List<u8>? fails Self.Failure

  // Replaces the whole segment. If it fails, it has to leave either the old bytes or the new ones.
  write(edit self, segment: u32, bytes: [u8]) fails Self.Failure
}

// The package's only call of `write`, as test/store_routes.sh checks. A claim can limit who calls
// this, which it can't do for a trait's member.
pub fn put<S: Store>(edit store: S, segment: u32, bytes: [u8]) fails S.Failure {
  store.write(segment, bytes)
}

// A store for tests and trials.
pub data MemoryStore { segments: Map<u32, List<u8>> = Map() }

pub MemoryStore is Store {
  fn read(edit self, segment: u32) -> List<u8>? { try @segments.get(segment) }
  fn write(edit self, segment: u32, bytes: [u8]) { @segments[segment] = copy bytes }
}
