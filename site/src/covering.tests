// The paint that shows on a poured color, and the paint that it covers.
import test_tabs { BrowserTab }
import ./animal/pose { Pose }
import ./geometry { Point, point }
import ./marks/shapes { ring }
import ./testing/child {
  all_seen_at, camera_of, canvas, color_of, counts, draw_in, draw_line, go_to, open_bare, pixel,
  pour, remark, reopen, seen_at,
}
import ./testing/colors { black, blue, gray, green, red, teal, white, yellow }
import ./testing/doodles { medium, wear }
import ./testing/places { carried }

with test_tabs

const blanket = [
  point(400, 230), point(540, 230), point(540, 360), point(400, 360), point(400, 230),
]

const green_stripe = [point(360, 280), point(480, 280)]

test "new stripes show on a blanket that reaches a leg, and can be erased there" {
  set_time_limit(120s)
  (on_blue, on_green) = (point(440, 320), point(420, 280))
  tab = open_bare()
  draw_line(tab, blanket)
  pour(tab, "Yellow", point(500, 300))
  draw_in(tab, "Blue", [point(440, 230), point(440, 360)])
  draw_in(tab, "Green", green_stripe)
  for is_reopened in [false, true] {
    if is_reopened { reopen(tab) }
    expect counts(tab) == "3 0 0 0 0"
    expect [on_blue, on_green, point(440, 280), point(500, 300)].map(at => seen_at(tab, at))
      == [blue, green, green, yellow]

    // The blanket's line leaves no seam where the stripe crosses it, though green that's blended
    // with green can be rounded down.
    for x in 388..412 {
      at = pixel(tab, point(F64(x), 280))
      expect tab.color_at(canvas(), at.x, at.y).r is 0x36 | 0x37
    }

    go_to(tab, 540)
    expect [on_blue, on_green].map(at => seen_at(tab, carried(:body, at, Pose.on(540))))
      == [blue, green]
    go_to(tab, 0)
  }

  tab.click("Eraser")
  draw_line(tab, [on_blue])
  expect counts(tab) == "2 0 0 0 0"
  expect seen_at(tab, on_blue) == yellow and seen_at(tab, on_green) == green
}

test "a stripe that's older than the blanket is covered by it" {
  set_time_limit(120s)
  tab = open_bare()
  draw_in(tab, "Green", green_stripe)
  draw_in(tab, "Red", blanket)
  pour(tab, "Yellow", point(500, 300))
  expect seen_at(tab, point(370, 280)) == green and seen_at(tab, point(420, 280)) == yellow
}

// Whether a pixel is blue, allowing for the soft edge of a line that's drawn over it.
fn is_blue(tab: BrowserTab, pixel: Point) -> Bool {
  color = tab.color_at(canvas(), pixel.x, pixel.y)
  color.r < 100 and color.b > 170
}

// Shapes on the body and a near leg, a far leg too, both back legs and the tail, and the head. Each
// has a place to pour, and stripes that run in over its line.
const striped_shapes: List<(List<Point>, Point, List<List<Point>>)> = [
  (blanket, point(500, 250), [green_stripe, [point(500, 270), point(560, 420)]]),
  (
    [point(480, 270), point(615, 300), point(615, 450), point(480, 450), point(480, 270)],
    point(500, 290),
    [[point(590, 420), point(615, 490)], [point(440, 310), point(560, 310)]],
  ),
  (
    [point(200, 260), point(330, 260), point(330, 440), point(200, 440), point(200, 260)],
    point(310, 275),
    [[point(250, 415), point(245, 490)], [point(380, 300), point(240, 300)]],
  ),
  (
    ring(point(630, 310), 62),
    point(630, 300),
    [[point(500, 290), point(650, 330)], [point(550, 440), point(600, 335)]],
  ),
]

test "a pour hides none of the newer paint that was seen before it, in any pose" {
  set_time_limit(120s)
  (shape, inside, stripes) = striped_shapes[each(0..striped_shapes.size)]
  tab = open_bare()
  draw_line(tab, shape)
  for stripe in stripes { draw_in(tab, "Blue", stripe) }
  expect counts(tab) == "3 0 0 0 0"
  camera = camera_of(tab)
  worn = stripes.map(path => wear(medium(path, crayon: :blue)))
  var seen = List<(Int, List<Point>)>()
  for frame in [36, 350, 540, 0] {
    go_to(tab, frame)
    pixels = worn.flat_map(stripe => stripe.points(Pose.on(frame))).map(at => camera.to_pixel(at))
    seen.push((frame, pixels.filter(at => color_of(tab, at) == blue)))
  }

  pour(tab, "Yellow", inside)
  expect remark(tab).starts_with("Yellow paint!")
  for (frame, pixels) in seen {
    go_to(tab, frame)
    expect pixels.size > 20 and pixels.filter(at => not is_blue(tab, at)) == []
  }
}

// It joins a flag on the back while the buffalo is lying down, and pokes into the hat when it
// stands.
fn draw_plume(tab: BrowserTab) {
  go_to(tab, 540)
  draw_in(tab, "Blue", [point(459, 242), point(500, 188)])
  go_to(tab, 0)
}

test "a stroke that joins older paint is as new as when it was drawn, after a reload too" {
  set_time_limit(120s)
  hat = [point(728, 205), point(485, 90), point(485, 20), point(728, 20), point(728, 205)]
  is_plume_newer = each(true, false)
  tab = open_bare()
  draw_in(tab, "Green", [point(440, 250), point(460, 120), point(480, 250)])
  if not is_plume_newer { draw_plume(tab) }
  draw_in(tab, "Red", hat)
  if is_plume_newer { draw_plume(tab) }
  pour(tab, "Yellow", point(680, 60))
  reopen(tab)
  expect counts(tab) == "2 0 0 0 0"
  expect seen_at(tab, point(497, 74)) == if is_plume_newer { blue } else { yellow }
}

fn draw_target(tab: BrowserTab) {
  draw_in(tab, "White", [point(430, 300)])
  for radius in [30.0, 70.0] { draw_in(tab, "Black", ring(point(430, 300), radius)) }
}

test "rings round a dab make a target, whichever is poured first" {
  set_time_limit(120s)
  tab = open_bare()
  draw_target(tab)
  pours = [("Green", point(430, 315)), ("Red", point(430, 350))]
  for i in each([0, 1], [1, 0]) { pour(tab, pours[i].0, pours[i].1) }
  expect [300.0, 315.0, 330.0, 350.0, 370.0].map(y => seen_at(tab, point(430, y)))
    == [white, green, black, red, black]
  expect seen_at(tab, point(300, 280)) == gray and counts(tab) == "3 0 0 0 0"
}

test "a spot on the body shows on a blanket that lies over a leg too, whichever came first" {
  set_time_limit(120s)
  spot = point(490, 360)
  lines: List<(Text, List<Point>)> = [("Black", [spot]), ("Red", ring(point(510, 335), 65))]
  tab = open_bare()
  for i in each([0, 1], [1, 0]) { draw_in(tab, lines[i].0, lines[i].1) }

  pour(tab, "Yellow", point(500, 300))
  expect counts(tab) == "2 0 0 0 0" and seen_at(tab, point(500, 300)) == yellow
  for frame in [0, 10, 20, 30, 350, 540] {
    go_to(tab, frame)
    expect seen_at(tab, carried(:body, spot, Pose.on(frame))) == black
  }
}

test "a stripe shows on two colors that overlap, and stays when the top one is erased" {
  set_time_limit(120s)
  places = [point(480, 300), point(520, 300), point(480, 280), point(520, 280)]
  tab = open_bare()
  draw_in(tab, "Red", blanket)
  pour(tab, "Yellow", point(420, 300))
  draw_in(tab, "Purple", ring(point(540, 300), 40))
  pour(tab, "Teal", point(560, 300))
  draw_in(tab, "Blue", [point(470, 300), point(600, 300)])
  expect counts(tab) == "3 0 0 0 0" and all_seen_at(tab, places) == [blue, blue, yellow, teal]
  tab.click("Eraser")
  draw_line(tab, [point(520, 280)])
  expect counts(tab) == "2 0 0 0 0" and all_seen_at(tab, places) == [blue, blue, yellow, yellow]
}
