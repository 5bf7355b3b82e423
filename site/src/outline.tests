// The buffalo that's seen has to be the buffalo that a crayon can touch.
import test_tabs
import ./child { counts, draw_line, open_bare, seen_at }
import ./draw/buffalo { outline_color }
import ./geometry { point }

with test_tabs

const red = "#f0412f"

test "a dab on the very top of the hair is paint, and can be seen" {
  tab = open_bare()
  tab.click("Thin")
  top = List
      .filled_by(20, i => point(730, 165.0 + F64(i) * 2.0))
      .first_where(at => seen_at(tab, at) == outline_color)
    else panic("there's no hair")
  draw_line(tab, [top])
  expect counts(tab) == "1 0 0 0 0" and seen_at(tab, top) == red
}
