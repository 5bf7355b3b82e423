// Shapes that the bucket has filled, as a child sees them on the page.
import test_tabs { BrowserTab, open_tab, wait }
import ./child { counts, draw_line, go_to, open_bare, pour, remark, reopen, seen_at }
import ./draw/buffalo { coat, outline_color }
import ./geometry { Point, point }
import ./marks/shapes { ring }

with test_tabs

const red = "#f0412f"
const orange = "#ff922b"
const green = "#37c45f"
const blue = "#2563eb"

test "a nose ring and a bird are solid inside their own lines, and the eraser takes the color too" {
  set_time_limit(120s)
  (nose_ring, bird) = (point(728, 410), point(405, 198))
  tab = open_bare()
  draw_line(tab, ring(point(728, 400), 30))
  tab.click("Blue")
  draw_line(tab, ring(point(400, 180), 32))
  wait(3s)
  features = List.filled_by(50, i => point(400.0 + F64(i), 172.0 + F64(i / 30) * 2.0))
  pale = features.map(at => seen_at(tab, at))
  for at in [nose_ring, point(400, 180)] { pour(tab, "Orange", at) }
  expect counts(tab) == "0 1 0 1 0" and remark(tab).starts_with("Orange bird!")
  expect seen_at(tab, nose_ring) == orange and seen_at(tab, point(728, 430)) == red
  expect seen_at(tab, bird) == orange and seen_at(tab, point(400, 148)) == blue
  for color in [outline_color, "#f59f00"] {
    expect seen_at(tab, features[pale.find(color) else panic("there's no eye or beak")]) == color
  }

  tab.click("Eraser")
  draw_line(tab, [point(728, 400)])
  expect counts(tab) == "0 0 0 1 0" and seen_at(tab, nose_ring) != orange
}

test "a frame is poured behind the buffalo, and an open saddle is ignored" {
  set_time_limit(120s)
  (beside, saddle) = (point(150, 300), point(430, 260))
  tab = open_bare()
  draw_line(tab, [point(110, 30), point(960, 30), point(960, 560), point(110, 560), point(110, 30)])
  draw_line(tab, [point(380, 205), point(380, 300), point(480, 300), point(480, 205)])
  pour(tab, "Blue", beside)
  expect seen_at(tab, beside) == blue and seen_at(tab, saddle) == coat
  pour(tab, "Green", saddle)
  reopen(tab)
  expect seen_at(tab, saddle) == green and seen_at(tab, point(300, 280)) == green
  expect seen_at(tab, point(430, 300)) == red and counts(tab) == "1 0 0 0 1"
  second = open_tab("/")
  wait(200ms)
  expect seen_at(tab, beside) == blue and seen_at(second, beside) == blue
}
