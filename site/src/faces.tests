// Shapes that are filled in, and what's drawn inside them, as a child sees them on the page.
import test_tabs { BrowserTab }
import ./child { counts, draw_line, open_bare, reopen, seen_at }
import ./geometry { Point, point }
import ./marks/shapes { ring }

with test_tabs

const black = "#221d26"

const face = ring(point(260, 85), 55)

fn is_black_at(tab: BrowserTab, places: [Point]) -> Bool {
  places.all(at => seen_at(tab, at) == black)
}

test "a mouth shows on a face that's drawn round it and joins it, once round or twice" {
  set_time_limit(120s)
  outline: List<Point> = each(face, ring(point(260, 85), 52) + ring(point(260, 85), 52))
  mouth = [point(260, 85), point(260, 125)]
  tab = open_bare()
  tab.click("Black")
  draw_line(tab, mouth)
  tab.click("Yellow")
  draw_line(tab, outline)
  expect counts(tab) == "0 0 0 0 1" and is_black_at(tab, mouth)
  reopen(tab)
  expect counts(tab) == "0 0 0 0 1" and is_black_at(tab, mouth)
}
