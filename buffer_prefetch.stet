// Starts fetching what a walk is about to read. Nothing here can change an answer.

part of buffer

// A larger segment and its targets wouldn't stay in the processor's cache until they were used.
const max_prefetch_bytes = 256 * 1024
const max_prefetch_credit = 4

// If `follow_quickly` follows fewer links than this between loads, the caller isn't walking, and
// prefetching wouldn't pay.
const min_walk_follows = 128
const cache_line_bytes = 64

// A frame that's just been loaded is in the processor's cache, but its links' targets may not be.
simd fn Buffer.prefetch_after_load(edit self, frame: Size, checked: image.Checked) {
  claim never panics

  @last_prefetched = frame
  if replace(edit @quick_follows_since_load, 0) < min_walk_follows { return }
  @prefetch_credit = min(@prefetch_credit + 1, max_prefetch_credit)
  if checked is :v2(body) and body.loaded_bytes <= max_prefetch_bytes {
    body.each_far_target(id => @prefetch_target(id))
  }
}

// Starts bringing a frame and its links' targets into the processor's cache, since a walk may be
// about to begin there. That's only a guess, so it's made at most once for each load.
pub inline fn Buffer.expect_walk(edit self, frame: Size) {
  if frame != @last_prefetched and @prefetch_credit > 0 {
    @last_prefetched = frame
    @prefetch_credit -= 1
    @prefetch_frame(frame)
  }
}

simd fn Buffer.prefetch_frame(self, frame: Size) {
  if @used_bytes(frame) > max_prefetch_bytes { return }
  (start, end) = @bounds_of(frame)
  for at in start..@frames[frame].links_end by cache_line_bytes { @bytes.prefetch(at) }
  for at in @frames[frame].records_start..end by cache_line_bytes { @bytes.prefetch(at) }

  for place in start..@frames[frame].links_end by record.link_bytes {
    match @link(place) {
      :empty => {}
      :stored(id, _) => @prefetch_target(id)
      :rewritten(at, _) => @bytes.prefetch(at)
    }
  }
}

inline fn Buffer.prefetch_target(self, id: RecordId) {
  @bytes.prefetch(@quick_offset_of(id) else return)
}
