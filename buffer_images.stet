// Fills a frame from a saved segment, and makes one from a frame.

part of buffer

// A frame's segment, as it should be saved. The links are restored in a copy, so those in the
// buffer stay fast.
pub fn Buffer.image_of(self, frame: Size) -> List<u8> {
  segment = @segment_in(frame)
  start = @start_of(frame)
  var out = image.begin(segment)
  out.reserve(@used_bytes(frame))
  image_v2.put_links(edit out, segment, @bytes[start..@frames[frame].links_end], @bytes)
  var runs = image_v2.RunWriter.new(out)
  for index in 0..@frames[frame].starts.size() {
    at = @offset_of(frame, u16(index)) else panic("the frame has that many records")
    runs.put(edit out, @link_count(at), @data(at))
  }

  image.finish(edit out)
  out
}
