import ./link

type Small = Int where 0 <= it < 8

test "it never gives a wrong offset, or one that's been removed" (steps: List<(Small, Small?)>) {
  var shortcuts = Shortcuts.new(1), plain = Map<u32, Starts>()
  for (number, count) in steps {
    segment = u32(number)
    if count is some(records) {
      var starts = Starts.new()
      for i in 1..=records { starts.push(link.max_buffer_bytes - 1024 * number - 24 * i) }
      shortcuts.set(segment, starts)
      expect records == 0 or shortcuts.offset_of(segment, u16(records - 1)) is not none
      plain[segment] = starts
    } else {
      shortcuts.remove(segment)
      plain.swap_remove(segment)
    }

    for other in u32(0)..8 {
      for index in u16(0)..8 {
        offset = shortcuts.offset_of(other, index) else continue
        expect plain.get(other)?.get(index) == offset
      }
    }
  }
}
