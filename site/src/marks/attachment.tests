// Each letter is one point of a mark, and a dot is open air.
table part_for(letter: u8) -> Part? {
  'B'  => Part.body
  'H'  => Part.head
  'L'  => Part.left_horn
  'R'  => Part.right_horn
  'N'  => Part.near_front_leg
  'F'  => Part.far_front_leg
  else => none
}

fn along(letters: Str) -> Contact { Contact { touches: letters.bytes.map(part_for) } }

test "a mark that misses is scenery" {
  expect choose(along("")) == :scenery
  expect choose(along("......")) == :scenery
}

test "a mark on the hide is skin, even if it slips over the edge or runs down a leg" {
  expect choose(along(each("B", "BBBBBB", "BBBB....", "......NNNN.....", "BBBBNNNN"))) == :skin
}

test "a hat, which leaves a part and comes back to it, is skin" {
  expect choose(along("H............H")) == :skin
}

test "a mark dangles from the end that touches, whichever way it was drawn" {
  expect choose(along("RR.....")) == :dangle(0)
  expect choose(along(".....RR")) == :dangle(6)
  expect choose(along("..RR..HH........")) == :dangle(2)
}

test "a ring dangles, unless it lies on the hide or sits on it" {
  expect choose(Contact { ..along("R........R"), is_loop: true }) == :dangle(0)
  expect choose(Contact { ..along("BBBB..BBBB"), is_loop: true }) == :skin
  expect choose(Contact { ..along(each("HH......", "........")), is_loop: true, seat: :head })
    == :skin
}

test "a mark that spans two parts is a cord" {
  expect choose(along("L......R")) == :cord(0, 7)
  expect choose(along("..LL....RR.")) == :cord(2, 9)
  expect choose(along(each("NNFF", "HHBB"))) == :cord(0, 3)
}

test "coloring that strays onto another part is still skin, but a curly cord is a cord" {
  expect choose(Contact { ..along("BBBB.BBBBHH"), is_winding: true }) == :skin
  expect choose(Contact { ..along("L........R"), is_winding: true }) == :cord(0, 9)
}

test "a little mark is a bird if it stands on the back, and skin if it lies on it" {
  expect choose(Contact { ..along("...BB....."), stands_on_back: true }) == :bird
  expect choose(Contact { ..along(".BBBBBBBB."), stands_on_back: true }) == :skin
}
