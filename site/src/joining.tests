// Which mark a stroke joins, as a child sees it on the page.
import test_tabs { BrowserTab, wait }
import ./geometry { point }
import ./marks/shapes { ring }
import ./testing/child { counts, draw_in, draw_line, go_to, open_bare, remark, seen_at }
import ./testing/colors { green }

with test_tabs

// A bell hangs from the belly, and a thick green crayon is in hand.
fn open_with_bell() -> BrowserTab {
  tab = open_bare()
  draw_in(tab, "Red", [point(430, 400), point(430, 480)], tip: "Thin")
  draw_line(tab, ring(point(430, 500), 20))
  expect counts(tab) == "0 1 0 0 0"
  tab.click("Green")
  tab.click("Thick")
  tab
}

test "grass that brushes a bell is scenery, and lies where it was drawn" {
  set_time_limit(120s)
  tab = open_with_bell()
  draw_line(tab, [point(100, 535), point(960, 535)])
  expect counts(tab) == "0 1 0 0 1"
  go_to(tab, 540)
  wait(2s)
  expect [100.0, 160.0, 900.0, 955.0].all(x => seen_at(tab, point(x, 535)) == green)
}

test "a short line in place of the grass joins the bell" {
  set_time_limit(120s)
  tab = open_with_bell()
  draw_line(tab, [point(380, 535), point(480, 535)])
  expect counts(tab) == "0 1 0 0 0" and remark(tab).starts_with("Added to the dangle!")
}
