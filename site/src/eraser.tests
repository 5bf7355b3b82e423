// The eraser takes the mark that's seen, as a child tries it on the page.
import test_tabs { BrowserTab, wait }
import ./child { counts, draw_line, go_to, move_to, open_bare, pour, seen_at }
import ./draw/halo { glow }
import ./geometry { Point, point }
import ./marks/shapes { ring }

with test_tabs

const red = "#f0412f"
const teal = "#2fd6d0"

const in_sky = point(150, 300)

fn open_with_sky() -> BrowserTab {
  tab = open_bare()
  draw_line(tab, [point(110, 30), point(960, 30), point(960, 560), point(110, 560), point(110, 30)])
  pour(tab, "Teal", in_sky)
  tab.click("Medium")
  tab.click("Red")
  tab
}

test "a line that was drawn on a folded leg is lit and taken in its middle, and the sky stays" {
  set_time_limit(120s)
  middle = point(528, 420)
  tab = open_with_sky()
  go_to(tab, 540)
  draw_line(tab, [point(560, 440), point(560, 515)])
  go_to(tab, 0)
  expect counts(tab) == "1 0 0 0 1" and seen_at(tab, middle) == red
  tab.click("Eraser")
  move_to(tab, middle)
  wait(200ms)
  expect List.filled_by(16, i => seen_at(tab, middle + point(F64(i), 0))).has(glow)
  draw_line(tab, [middle])
  expect counts(tab) == "0 0 0 0 1" and seen_at(tab, in_sky) == teal
}

test "paint is taken where it's seen at the top of a near leg, and a bird by its lent tail" {
  set_time_limit(120s)
  (on_line, on_tail, dab) = (point(560, 326), point(359, 166), point(560, 341))
  tab = open_with_sky()
  draw_line(tab, ring(point(400, 180), 26))
  draw_line(tab, [dab])
  tab.click("Thick")
  draw_line(tab, [point(520, 319), point(600, 319)])
  tab.click("Eraser")
  for (at, left) in [(on_tail, "2 0 0 0 1"), (on_line, "1 0 0 0 1")] {
    expect seen_at(tab, at) == red
    draw_line(tab, [at])
    expect counts(tab) == left and seen_at(tab, at) != red and seen_at(tab, dab) == red
  }
}
