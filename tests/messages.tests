// How problems are shown.

import swizzle { Problem }
import ./helpers { id }

test "a problem says which record or segment it's about" {
  expect "{Problem.no_such_link(id(3, 1), 2)}" == "record 3:1 has no link 2"
  expect "{Problem.removed(id(2, 0))}" == "record 2:0 was removed"
  expect "{Problem.damaged(3, :bad_checksum)}" == "segment 3 is damaged: its checksum is wrong"
}
