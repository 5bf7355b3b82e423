// The mark that the eraser is about to take, as a child sees it on the page.
import test_tabs { BrowserTab, becomes_true, css, wait }
import ./animal/pose { Pose }
import ./draw/halo { glow, shadow }
import ./geometry { Point, point }
import ./marks/examples { example }
import ./marks/mark { Mark }
import ./marks/shapes { ring }
import ./marks/stroke { Crayon, Tip }
import ./testing/child {
  begin_line, canvas, counts, draw_in, draw_line, frame, go_to, open_bare, pixel, point_at,
  point_away, pour, press_key, remark, save_marks, saved_marks, seen_at,
}
import ./testing/colors { beak_orange, blue, gray, pink, purple, red, yellow }
import ./testing/doodles { medium, party_hat, sky_frame }
import ./testing/places { carried }

with test_tabs

const pompom = point(728, 92)
const stripe = [point(400, 300), point(480, 300)]
const on_stripe = point(440, 300)

const up = point(0, -1)
const down = point(0, 1)
const left = point(-1, 0)

// Whether both bands of a halo are found, going `way` from a point on a line.
fn has_halo(tab: BrowserTab, at: Point, way: Point) -> Bool {
  beside = List.filled_by(14, i => seen_at(tab, at + way * F64(i + 5)))
  expect beside.has(glow) == beside.has(shadow)
  beside.has(glow)
}

fn draw_hat(tab: BrowserTab) {
  draw_in(tab, "Purple", party_hat)
  tab.click("Red")
}

test "a pompom is lit with its whole hat, and a press takes just those" {
  set_time_limit(120s)
  (brim, string) = (point(728, 205), point(430, 450))
  tab = open_bare()
  draw_hat(tab)
  draw_line(tab, [pompom])
  draw_line(tab, [point(430, 400), point(430, 480)])
  wait(3s)
  expect counts(tab) == "1 1 0 0 0"
  tab.click("Eraser")
  point_at(tab, pompom)
  expect has_halo(tab, pompom, up) and has_halo(tab, brim, down)
  expect has_halo(tab, party_hat[0].mix(party_hat[1], 0.5), left)
    and has_halo(tab, party_hat[1].mix(party_hat[2], 0.5), -left)
  expect seen_at(tab, pompom) == red and seen_at(tab, brim) == purple
  expect seen_at(tab, string) == red and not has_halo(tab, string, left)

  draw_line(tab, [pompom])
  expect counts(tab) == "0 1 0 0 0" and seen_at(tab, string) == red
  expect not (has_halo(tab, pompom, up) or has_halo(tab, brim, down) or has_halo(tab, string, left))
}

test "a lit line comes to the front, but the next is chosen as if it hadn't" {
  set_time_limit(120s)
  (on_red, on_blue) = (point(405, 300), point(440, 260))
  tab = open_bare()
  draw_line(tab, stripe)
  draw_in(tab, "Blue", [point(440, 250), point(440, 350)], tip: "Thick")
  tab.click("Eraser")
  point_at(tab, on_red)
  expect seen_at(tab, on_stripe) == red
  expect has_halo(tab, on_red, up) and not has_halo(tab, on_blue, left)
  point_at(tab, on_stripe)
  expect seen_at(tab, on_stripe) == blue
  expect has_halo(tab, on_blue, left) and not has_halo(tab, on_red, up)
  point_away(tab)
  expect not has_halo(tab, on_blue, left) and not has_halo(tab, on_red, up)

  expect counts(tab) == "2 0 0 0 0"
  press_key(tab, "ctrl+z")
  expect counts(tab) == "1 0 0 0 0" and seen_at(tab, on_stripe) == red
}

test "lit scenery shows through the buffalo, but can't be pointed at there" {
  set_time_limit(120s)
  (in_sky, hidden) = (point(170, 250), point(400, 250))
  tab = open_bare()
  go_to(tab, 540)
  draw_line(tab, [point(150, 250), point(450, 250)])
  go_to(tab, 0)
  expect counts(tab) == "0 0 0 0 1" and seen_at(tab, hidden) == gray
  tab.click("Eraser")
  point_at(tab, in_sky)
  expect seen_at(tab, hidden) == red and has_halo(tab, in_sky, up)
  point_at(tab, hidden)
  expect seen_at(tab, hidden) == gray and not has_halo(tab, in_sky, up)
}

fn open_with_stripe_on_coat() -> BrowserTab {
  tab = open_bare()
  pour(tab, "Pink", point(430, 300))
  draw_in(tab, "Blue", stripe)
  tab
}

test "only the eraser lights a mark, as soon as it's picked, and a coat is never lit" {
  set_time_limit(120s)
  tab = open_with_stripe_on_coat()
  point_at(tab, on_stripe)
  expect not has_halo(tab, on_stripe, up)
  for (key, is_lit) in [("b", false), ("e", true), ("e", false), ("e", true)] {
    press_key(tab, key)
    expect has_halo(tab, on_stripe, up) == is_lit
  }

  point_at(tab, point(440, 250))
  expect not has_halo(tab, on_stripe, up) and seen_at(tab, point(440, 250)) == pink
}

fn take_photo(tab: BrowserTab) -> List<u8> {
  taken = tab.downloads().size
  tab.press_in("Photo", "enter")
  expect becomes_true(5s, () => tab.downloads().size > taken)
  wait(200ms)
  tab.downloads()[taken].body
}

test "a photo of a lit mark is just the same as one with nothing lit" {
  set_time_limit(120s)
  tab = open_with_stripe_on_coat()
  point_at(tab, on_stripe)
  unlit = take_photo(tab)
  press_key(tab, "e")
  expect has_halo(tab, on_stripe, up)
  expect take_photo(tab) == unlit and has_halo(tab, on_stripe, up)
  draw_line(tab, [on_stripe])
  expect take_photo(tab) != unlit
}

test "the buffalo walks on past a lit ring and says nothing, and Undo takes the halo too" {
  set_time_limit(120s)
  top = point(200, 70)
  tab = open_bare()
  draw_line(tab, ring(point(200, 100), 30))
  (said, saved) = (remark(tab), saved_marks(tab))
  tab.click("Eraser")
  point_at(tab, top)
  press_key(tab, "p")
  for step in 0..3 {
    before = frame(tab)
    point_at(tab, top + left * F64(step))
    expect frame(tab) > before and has_halo(tab, top, up) and remark(tab) == said
  }

  expect saved_marks(tab) == saved
  press_key(tab, "ctrl+z")
  expect counts(tab) == "0 0 0 0 0" and seen_at(tab, top) != red and not has_halo(tab, top, up)
}

test "in a poured frame a pompom joins its hat, and the frame is lit with only its star" {
  set_time_limit(120s)
  (sky, star) = (point(150, 300), point(250, 100))
  tab = open_bare()
  draw_hat(tab)
  draw_line(tab, sky_frame)
  pour(tab, "Blue", sky)
  draw_in(tab, "Red", [pompom])
  expect remark(tab).starts_with("Added to the paint!")
  go_to(tab, 540)
  expect seen_at(tab, pompom) == blue
  expect seen_at(tab, carried(:head, pompom, Pose.on(540))) == red

  go_to(tab, 0)
  draw_in(tab, "Yellow", [star])
  expect counts(tab) == "1 0 0 0 1"
  tab.click("Eraser")
  point_at(tab, sky)
  expect has_halo(tab, point(110, 300), left) and has_halo(tab, star, up)
  expect not has_halo(tab, pompom, up) and not has_halo(tab, point(728, 205), down)
  expect seen_at(tab, point(430, 300)) == gray and seen_at(tab, sky) == blue
}

test "while a card draws an example, what's lit is still what a press takes" {
  set_time_limit(120s)

  // The example crosses the line at its very end, which isn't drawn until last.
  crossing = example(:skin, 1, Pose.on(0))[0].end()
  far_end = crossing + point(0, 100)
  (pointed, is_line_lit) = each((crossing, false), (far_end, true))
  tab = open_bare()
  draw_line(tab, [far_end, crossing])
  tab.click("Eraser")
  tab.click(css(".kind-skin"))
  point_at(tab, pointed)
  expect counts(tab) == "1 0 0 0 0" and has_halo(tab, far_end, left) == is_line_lit
  draw_line(tab, [pointed])
  expect counts(tab) == "1 0 0 0 0" and (seen_at(tab, far_end) == red) != is_line_lit
}

// The pointer is on a red stripe, which is lit.
fn open_with_lit_stripe() -> BrowserTab {
  tab = open_bare()
  draw_line(tab, stripe)
  tab.click("Eraser")
  point_at(tab, on_stripe)
  expect has_halo(tab, on_stripe, up)
  tab
}

test "nothing is lit until a press is lifted, even if a key has ended its stroke" {
  set_time_limit(120s)
  tab = open_bare()
  begin_line(tab, [stripe[0], stripe[1], on_stripe])
  press_key(tab, "e")
  expect counts(tab) == "1 0 0 0 0" and not has_halo(tab, on_stripe, up)
  point_at(tab, stripe[0])
  expect not has_halo(tab, on_stripe, up)
  tab.pointer_up()
  wait(200ms)
  expect counts(tab) == "1 0 0 0 0" and has_halo(tab, on_stripe, up)
}

test "the mark under the one that's pressed is only lit once the press is lifted" {
  set_time_limit(120s)
  tab = open_bare()
  for _ in 0..2 { draw_line(tab, stripe) }
  tab.click("Eraser")
  begin_line(tab, [on_stripe])
  wait(200ms)
  expect counts(tab) == "1 0 0 0 0" and not has_halo(tab, on_stripe, up)
  tab.pointer_up()
  wait(200ms)
  expect has_halo(tab, on_stripe, up)
}

test "a press that's lifted off the scene lights nothing at its edge" {
  set_time_limit(120s)
  (edge, beyond, in_view) = (point(80, 200), point(70, 200), point(140, 200))
  tab = open_bare()
  begin_line(tab, [point(160, 200), edge, beyond])
  press_key(tab, "e")
  tab.pointer_up()
  wait(200ms)
  expect counts(tab) == "0 0 0 0 1" and not has_halo(tab, in_view, up)
  point_at(tab, point(82, 200))
  expect has_halo(tab, in_view, up)
}

test "a finger erases and lights nothing, and the mouse's mark is lit again once it's lifted" {
  set_time_limit(120s)
  dab = point(330, 260)
  tab = open_with_lit_stripe()
  dabs = List.filled(2, Mark { frame: 0, stroke: medium([dab]) })
  save_marks(tab, saved_marks(tab) + dabs)
  touched = pixel(tab, dab)
  tab.finger_down(canvas(), touched.x, touched.y)
  wait(200ms)
  expect counts(tab) == "2 0 0 0 0"
    and not has_halo(tab, dab, up)
    and not has_halo(tab, on_stripe, up)
  tab.finger_up()
  wait(200ms)
  expect counts(tab) == "2 0 0 0 0" and not has_halo(tab, dab, up) and has_halo(tab, on_stripe, up)
}

test "under a still pointer, the light moves on when the pose or the window changes" {
  set_time_limit(120s)
  above = on_stripe + up * 50.0
  tab = open_bare()
  for height in [0.0, 50.0] { draw_line(tab, stripe.map(at => at + up * height)) }
  tab.click("Eraser")
  point_at(tab, on_stripe)
  go_to(tab, 540)
  lying = carried(:body, on_stripe, Pose.on(540))
  expect seen_at(tab, lying) == red and not has_halo(tab, lying, up)
  go_to(tab, 0)
  expect has_halo(tab, on_stripe, up) and not has_halo(tab, above, up)

  tab.resize(1280, 900)
  wait(200ms)
  expect has_halo(tab, above, up) and not has_halo(tab, on_stripe, up)
  tab.pointer_down()
  tab.pointer_up()
  wait(200ms)
  expect seen_at(tab, on_stripe) == red and seen_at(tab, above) == gray
}

test "a lit line keeps its color and width, and has its halo on a coat of that color" {
  set_time_limit(120s)
  (crayon, tip) = each((Crayon.white, Tip.thin), (Crayon.black, Tip.thick))
  tab = open_bare()
  pour(tab, crayon.label, on_stripe)
  draw_in(tab, crayon.label, stripe, tip: tip.label)
  tab.click("Eraser")
  point_at(tab, on_stripe)
  (edge, band) = (on_stripe + up * tip.width / 2.0, if crayon == :white { shadow } else { glow })
  expect seen_at(tab, edge + down * 1.5) == crayon.color and seen_at(tab, edge + up * 1.5) == band
  expect has_halo(tab, edge + down * 5.0, up)
}

test "a lit ring's fill stays behind the line that covers it, and a lit bird keeps its beak" {
  set_time_limit(120s)
  (center, beak) = (point(400, 300), point(440, 172))
  tab = open_bare()
  draw_line(tab, ring(point(400, 180), 32))
  draw_line(tab, ring(center, 50))
  pour(tab, "Yellow", center)
  draw_in(tab, "Blue", [center, point(500, 300)])
  tab.click("Eraser")
  point_at(tab, center + up * 25.0)
  expect seen_at(tab, point(450, 300)) == red and seen_at(tab, point(420, 300)) == blue
  expect seen_at(tab, center + up * 25.0) == yellow
  point_at(tab, point(400, 180))
  expect has_halo(tab, point(400, 148), up) and seen_at(tab, beak) == beak_orange
}

test "in a tab that was frozen, what's lit is the mark that another tab has drawn on top" {
  set_time_limit(120s)
  (top, picks_eraser_later) = (point(440, 260), each(true, false))
  tab = open_with_lit_stripe()
  if picks_eraser_later { press_key(tab, "e") }
  across = Mark { frame: 0, stroke: medium([top, point(440, 340)], crayon: :blue) }
  tab.hide()
  save_marks(tab, saved_marks(tab) + [across], is_heard: false)
  tab.show()
  if picks_eraser_later { press_key(tab, "e") }
  point_at(tab, on_stripe)
  expect has_halo(tab, top, left) and not has_halo(tab, stripe[0], up)
  draw_line(tab, [on_stripe])
  expect counts(tab) == "1 0 0 0 0" and seen_at(tab, on_stripe) == red
}

test "the light follows a page that's scrolled under the pointer, and stays off during a press" {
  set_time_limit(120s)
  is_pressing = each(false, true)
  tab = open_bare()
  tab.resize(600, 600)
  draw_line(tab, stripe)
  start = pixel(tab, on_stripe) - point(0, 40)
  tab.point_at(canvas(), start.x, start.y)
  if is_pressing { tab.pointer_down() }
  press_key(tab, "e")
  expect not has_halo(tab, on_stripe, up)
  top = tab.bounding_box(canvas()).y
  press_key(tab, "down")
  wait(1s)
  expect tab.bounding_box(canvas()).y == top - 40.0
  expect has_halo(tab, on_stripe, up) != is_pressing
}
