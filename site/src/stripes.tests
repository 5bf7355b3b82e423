// Paint that's drawn across a poured shape, as a child sees it on the page.
import test_tabs { BrowserTab, wait }
import ./animal/pose { Pose }
import ./child { counts, draw_line, go_to, open_bare, pour, reopen, seen_at }
import ./geometry { Point, point }
import ./marks/paint { Pin }

with test_tabs

const yellow = "#ffd92e"
const green = "#37c45f"
const blue = "#2563eb"

const blanket = [
  point(400, 230), point(540, 230), point(540, 360), point(400, 360), point(400, 230),
]

const green_stripe = [point(360, 280), point(480, 280)]

fn draw_in(tab: BrowserTab, color: Str, path: [Point]) {
  tab.click("Medium")
  tab.click(color)
  draw_line(tab, path)
}

test "new stripes show on a blanket that reaches a leg, and can be erased there" {
  set_time_limit(120s)
  (on_blue, on_green) = (point(440, 320), point(420, 280))
  tab = open_bare()
  draw_line(tab, blanket)
  pour(tab, "Yellow", point(500, 300))
  draw_in(tab, "Blue", [point(440, 230), point(440, 360)])
  draw_in(tab, "Green", green_stripe)
  for is_reopened in [false, true] {
    if is_reopened { reopen(tab) }
    expect counts(tab) == "3 0 0 0 0"
    expect [on_blue, on_green, point(440, 280), point(500, 300)].map(at => seen_at(tab, at))
      == [blue, green, green, yellow]

    // The blanket's line leaves no seam where the stripe crosses it.
    for x in 388..412 { expect seen_at(tab, point(F64(x), 280)) == green }
    go_to(tab, 540)
    expect [on_blue, on_green].map(at => seen_at(tab, Pin(:body, at, Pose.on(0)).at(Pose.on(540))))
      == [blue, green]
    go_to(tab, 0)
  }

  tab.click("Eraser")
  draw_line(tab, [on_blue])
  expect counts(tab) == "2 0 0 0 0"
  expect seen_at(tab, on_blue) == yellow and seen_at(tab, on_green) == green
}

test "a stripe that's older than the blanket is covered by it" {
  set_time_limit(120s)
  tab = open_bare()
  draw_in(tab, "Green", green_stripe)
  draw_in(tab, "Red", blanket)
  pour(tab, "Yellow", point(500, 300))
  expect seen_at(tab, point(370, 280)) == green and seen_at(tab, point(420, 280)) == yellow
}
