// The mark that the eraser is about to take, as a child sees it on the page.
import test_tabs { BrowserTab, becomes_true, css, wait }
import ./animal/pose { Pose }
import ./child { counts, draw_line, frame, go_to, move_to, open_bare, pour, remark, seen_at }
import ./draw/buffalo { coat }
import ./draw/halo { glow, shadow }
import ./geometry { Point, point }
import ./marks/examples { example }
import ./marks/paint { Pin }
import ./marks/shapes { ring }

with test_tabs

const red = "#f0412f"
const blue = "#2563eb"
const purple = "#9333ea"

const hat = [point(690, 205), point(728, 100), point(766, 205), point(690, 205)]
const pompom = point(728, 92)
const stripe = [point(400, 300), point(480, 300)]
const on_stripe = point(440, 300)

const up = point(0, -1)
const down = point(0, 1)
const left = point(-1, 0)

fn point_at(tab: BrowserTab, at: Point) {
  move_to(tab, at)
  wait(200ms)
}

fn point_away(tab: BrowserTab) {
  tab.hover("Red")
  wait(200ms)
}

fn press_key(tab: BrowserTab, key: Str) {
  tab.press(key)
  wait(200ms)
}

// Whether both bands of a halo are found, going `way` from a point on a line.
fn has_halo(tab: BrowserTab, at: Point, way: Point) -> Bool {
  beside = List.filled_by(14, i => seen_at(tab, at + way * F64(i + 5)))
  expect beside.has(glow) == beside.has(shadow)
  beside.has(glow)
}

fn draw_hat(tab: BrowserTab) {
  tab.click("Purple")
  draw_line(tab, hat)
  tab.click("Red")
}

test "a pompom is lit with its whole hat, and a press takes just those" {
  set_time_limit(120s)
  (brim, string) = (point(728, 205), point(430, 450))
  tab = open_bare()
  draw_hat(tab)
  draw_line(tab, [pompom])
  draw_line(tab, [point(430, 400), point(430, 480)])
  wait(3s)
  expect counts(tab) == "1 1 0 0 0"
  tab.click("Eraser")
  point_at(tab, pompom)
  expect has_halo(tab, pompom, up) and has_halo(tab, brim, down)
  expect has_halo(tab, hat[0].mix(hat[1], 0.5), left)
    and has_halo(tab, hat[1].mix(hat[2], 0.5), -left)
  expect seen_at(tab, pompom) == red and seen_at(tab, brim) == purple
  expect seen_at(tab, string) == red and not has_halo(tab, string, left)

  draw_line(tab, [pompom])
  expect counts(tab) == "0 1 0 0 0" and seen_at(tab, string) == red
  expect not (has_halo(tab, pompom, up) or has_halo(tab, brim, down) or has_halo(tab, string, left))
}

test "a lit line comes to the front, but the next is chosen as if it hadn't" {
  set_time_limit(120s)
  (on_red, on_blue) = (point(405, 300), point(440, 260))
  tab = open_bare()
  draw_line(tab, stripe)
  tab.click("Blue")
  tab.click("Thick")
  draw_line(tab, [point(440, 250), point(440, 350)])
  tab.click("Eraser")
  point_at(tab, on_red)
  expect seen_at(tab, on_stripe) == red
  expect has_halo(tab, on_red, up) and not has_halo(tab, on_blue, left)
  point_at(tab, on_stripe)
  expect seen_at(tab, on_stripe) == blue
  expect has_halo(tab, on_blue, left) and not has_halo(tab, on_red, up)
  point_away(tab)
  expect not has_halo(tab, on_blue, left) and not has_halo(tab, on_red, up)

  expect counts(tab) == "2 0 0 0 0"
  press_key(tab, "ctrl+z")
  expect counts(tab) == "1 0 0 0 0" and seen_at(tab, on_stripe) == red
}

test "lit scenery shows through the buffalo, but can't be pointed at there" {
  set_time_limit(120s)
  (in_sky, hidden) = (point(170, 250), point(400, 250))
  tab = open_bare()
  go_to(tab, 540)
  draw_line(tab, [point(150, 250), point(450, 250)])
  go_to(tab, 0)
  expect counts(tab) == "0 0 0 0 1" and seen_at(tab, hidden) == coat
  tab.click("Eraser")
  point_at(tab, in_sky)
  expect seen_at(tab, hidden) == red and has_halo(tab, in_sky, up)
  point_at(tab, hidden)
  expect seen_at(tab, hidden) == coat and not has_halo(tab, in_sky, up)
}

fn open_with_stripe_on_coat() -> BrowserTab {
  tab = open_bare()
  pour(tab, "Pink", point(430, 300))
  tab.click("Medium")
  tab.click("Blue")
  draw_line(tab, stripe)
  tab
}

test "only the eraser lights a mark, as soon as it's picked, and a coat is never lit" {
  set_time_limit(120s)
  tab = open_with_stripe_on_coat()
  point_at(tab, on_stripe)
  expect not has_halo(tab, on_stripe, up)
  for (key, is_lit) in [("b", false), ("e", true), ("e", false), ("e", true)] {
    press_key(tab, key)
    expect has_halo(tab, on_stripe, up) == is_lit
  }

  point_at(tab, point(440, 250))
  expect not has_halo(tab, on_stripe, up) and seen_at(tab, point(440, 250)) == "#ff7ac0"
}

fn take_photo(tab: BrowserTab) -> List<u8> {
  taken = tab.downloads().size
  tab.press_in("Photo", "enter")
  expect becomes_true(5s, () => tab.downloads().size > taken)
  wait(200ms)
  tab.downloads()[taken].body
}

test "a photo of a lit mark is just the same as one with nothing lit" {
  set_time_limit(120s)
  tab = open_with_stripe_on_coat()
  point_at(tab, on_stripe)
  unlit = take_photo(tab)
  press_key(tab, "e")
  expect has_halo(tab, on_stripe, up)
  expect take_photo(tab) == unlit and has_halo(tab, on_stripe, up)
  draw_line(tab, [on_stripe])
  expect take_photo(tab) != unlit
}

test "the buffalo walks on past a lit ring and says nothing, and Undo takes the halo too" {
  set_time_limit(120s)
  top = point(200, 70)
  tab = open_bare()
  draw_line(tab, ring(point(200, 100), 30))
  said = remark(tab)
  tab.click("Eraser")
  point_at(tab, top)
  press_key(tab, "p")
  for step in 0..3 {
    before = frame(tab)
    point_at(tab, top + left * F64(step))
    expect frame(tab) > before and has_halo(tab, top, up) and remark(tab) == said
  }

  press_key(tab, "ctrl+z")
  expect counts(tab) == "0 0 0 0 0" and seen_at(tab, top) != red and not has_halo(tab, top, up)
}

test "in a poured frame a pompom joins its hat, and the frame is lit with only its star" {
  set_time_limit(120s)
  (sky, star) = (point(150, 300), point(250, 100))
  tab = open_bare()
  draw_hat(tab)
  draw_line(tab, [point(110, 30), point(960, 30), point(960, 560), point(110, 560), point(110, 30)])
  pour(tab, "Blue", sky)
  tab.click("Medium")
  tab.click("Red")
  draw_line(tab, [pompom])
  expect remark(tab).starts_with("Added to the paint!")
  go_to(tab, 540)
  expect seen_at(tab, pompom) == blue
  expect seen_at(tab, Pin(:head, pompom, Pose.on(0)).at(Pose.on(540))) == red

  go_to(tab, 0)
  tab.click("Yellow")
  draw_line(tab, [star])
  expect counts(tab) == "1 0 0 0 1"
  tab.click("Eraser")
  point_at(tab, sky)
  expect has_halo(tab, point(110, 300), left) and has_halo(tab, star, up)
  expect not has_halo(tab, pompom, up) and not has_halo(tab, point(728, 205), down)
  expect seen_at(tab, point(430, 300)) == coat and seen_at(tab, sky) == blue
}

test "while a card draws an example, what's lit is still what a press takes" {
  set_time_limit(120s)

  // The example crosses the line at its very end, which isn't drawn until last.
  crossing = example(:skin, 1, Pose.on(0))[0].end()
  far_end = crossing + point(0, 100)
  (pointed, is_line_lit) = each((crossing, false), (far_end, true))
  tab = open_bare()
  draw_line(tab, [far_end, crossing])
  tab.click("Eraser")
  tab.click(css(".kind-skin"))
  point_at(tab, pointed)
  expect counts(tab) == "1 0 0 0 0" and has_halo(tab, far_end, left) == is_line_lit
  draw_line(tab, [pointed])
  expect counts(tab) == "1 0 0 0 0" and (seen_at(tab, far_end) == red) != is_line_lit
}
