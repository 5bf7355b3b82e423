// Paint on the hide, as a child sees it on the page.
import test_tabs
import ./geometry { point }
import ./testing/child { draw_in, go_to, open_bare, seen_at }
import ./testing/colors { blue, red }

with test_tabs

test "paint goes down with the buffalo, and is back where it was drawn on its own frame" {
  tab = open_bare()
  draw_in(tab, "Blue", [point(400, 260), point(480, 260)])
  expect seen_at(tab, point(440, 260)) == blue
  go_to(tab, 540)
  expect seen_at(tab, point(440, 260)) != blue
  expect seen_at(tab, point(440, 372)) == blue
  go_to(tab, 0)
  expect seen_at(tab, point(440, 260)) == blue
}

test "paint just above a leg isn't cut off by it" {
  tab = open_bare()
  draw_in(tab, "Red", [point(520, 319), point(600, 319)], tip: "Thick")
  expect seen_at(tab, point(560, 327)) == red
}
