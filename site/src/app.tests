import test_tabs { css, open_blank_tab, open_tab, wait }
import ./geometry { point }
import ./testing/child { counts, draw_line, frame, open_bare, seen_at }
import ./testing/colors { red }

with test_tabs

test "the buffalo walks at thirty frames a second until it's paused" {
  tab = open_tab("/")
  tab.type("Frame", "100")
  expect tab.texts(css(".frame")) == ["Frame 100"]
  tab.click("Play")
  wait(1s)
  tab.click("Pause")
  paused_on = frame(tab)
  expect 129 <= paused_on <= 133
  wait(500ms)
  expect frame(tab) == paused_on
}

test "each act's button plays that act" {
  tab = open_tab("/")
  for (button, doing) in [("Shake", "shaking"), ("Lie down", "lying down"), ("Walk", "walking")] {
    tab.click("Pause")
    tab.click(button)
    expect tab.name_of(css("canvas")).starts_with("A buffalo, {doing}")
    expect tab.texts(css("[aria-current=true]")) == [button]
  }
}

test "the routine starts over when it ends" {
  tab = open_tab("/")
  tab.type("Frame", "655")
  tab.click("Play")
  wait(500ms)
  expect 8 <= frame(tab) <= 13
}

test "it starts paused for someone who wants less motion" {
  tab = open_blank_tab()
  tab.set_reduced_motion(true)
  tab.visit("/")
  wait(200ms)
  expect tab.is_visible("Play") and frame(tab) == 0
}

test "it fits phones and tablets, and a line lands under the pointer on each" {
  (width, height) = each((360, 740), (844, 390), (820, 1180))
  tab = open_bare()
  tab.resize(width, height, pixel_ratio: 2.0)
  expect not tab.overflows_horizontally(css("html"))
  draw_line(tab, [point(400, 300), point(480, 300)])
  expect counts(tab) == "1 0 0 0 0" and seen_at(tab, point(440, 300)) == red
}

test "random play breaks nothing" {
  set_time_limit(120s)
  tab = open_tab("/")
  tab.set_frame_rate(4)
  tab.run_random_steps(40)
}

test "the frame's number is clear of the buttons on a small phone that's on its side" {
  tab = open_bare()
  tab.resize(667, 375)
  expect not tab.bounding_box("Lie down").overlaps(tab.bounding_box(css(".frame")))
}

test "nothing on the timeline overlaps or sticks out, in a window of any width" {
  set_time_limit(120s)
  height = each(375, 600, 900)
  tab = open_bare()
  for width in 320..=1100 by 30 {
    tab.resize(width, height)
    boxes = tab.bounding_boxes(css(".timeline :is(button, input, p)"))
    for i, box in boxes { expect boxes[..i].all(other => not other.overlaps(box)) }
    expect boxes.size == 6 and not tab.overflows_horizontally(css(".timeline"))
  }
}
