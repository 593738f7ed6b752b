// Saved segments hold these words, so changing one changes the format.
test permanent {
  none                              => 0
  RecordId { segment: 0, index: 0 } => 1
  RecordId { segment: 7, index: 3 } => 0x0000_0007_0003_0001
  RecordId { segment: 0xffff_ffff, index: 0xffff } => 0xffff_ffff_ffff_0001
}

test "the largest values fit in a word" {
  link = each(
    Link.stored(RecordId { segment: 0xffff_ffff, index: 0xffff }, max_threshold - 1),
    Link.rewritten(max_buffer_bytes - 8, (1 << 31) - 1),
  )

  expect unpack(pack(link)) == link
}

test "an offset or a count isn't permanent" {
  expect not is_permanent(pack(:rewritten(0, 0)))
  expect not is_permanent(pack(:stored(RecordId { segment: 0, index: 0 }, 1)))
}
