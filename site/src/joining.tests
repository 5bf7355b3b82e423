// Which mark a stroke joins, as a child sees it on the page.
import test_tabs { BrowserTab, wait }
import ./geometry { point }
import ./marks/shapes { ring }
import ./testing/child { counts, draw_in, draw_line, go_to, open_bare, pour, remark, seen_at }
import ./testing/colors { green, red, teal }
import ./testing/doodles { sky_frame }

with test_tabs

// A bell hangs from the belly, and a thick green crayon is in hand.
fn open_with_bell() -> BrowserTab {
  tab = open_bare()
  draw_in(tab, "Red", [point(430, 400), point(430, 480)], tip: "Thin")
  draw_line(tab, ring(point(430, 500), 20))
  expect counts(tab) == "0 1 0 0 0"
  tab.click("Green")
  tab.click("Thick")
  tab
}

test "grass that brushes a bell is scenery, and lies where it was drawn" {
  set_time_limit(120s)
  tab = open_with_bell()
  draw_line(tab, [point(100, 535), point(960, 535)])
  expect counts(tab) == "0 1 0 0 1"
  go_to(tab, 540)
  wait(2s)
  expect [100.0, 160.0, 900.0, 955.0].all(x => seen_at(tab, point(x, 535)) == green)
}

test "a short line in place of the grass joins the bell" {
  set_time_limit(120s)
  tab = open_with_bell()
  draw_line(tab, [point(380, 535), point(480, 535)])
  expect counts(tab) == "0 1 0 0 0" and remark(tab).starts_with("Added to the dangle!")
}

test "in a poured sky, a ring that's drawn before its string stays with the sky" {
  set_time_limit(120s)
  (on_ring, in_sky) = (point(448, 480), point(150, 300))
  tab = open_bare()
  draw_in(tab, "Teal", sky_frame)
  pour(tab, "Teal", in_sky)
  draw_in(tab, "Red", ring(point(430, 480), 18))
  draw_line(tab, [point(430, 400), point(430, 462)])
  expect counts(tab) == "0 1 0 0 1"
  go_to(tab, 20)
  expect seen_at(tab, on_ring) == red

  go_to(tab, 0)
  tab.click("Eraser")
  draw_line(tab, [on_ring])
  expect counts(tab) == "0 1 0 0 0"
    and seen_at(tab, on_ring) != red
    and seen_at(tab, in_sky) != teal
}
