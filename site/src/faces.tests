// Shapes that are filled in, and what's drawn inside them, as a child sees them on the page.
import test_tabs { BrowserTab, wait }
import ./animal/pose { Pose }
import ./geometry { Point, point }
import ./marks/shapes { ring }
import ./testing/child { counts, draw_in, go_to, is_seen_at, open_bare, reopen, seen_at }
import ./testing/colors { black, pale_yellow }
import ./testing/places { carried }

with test_tabs

const eyes = [point(240, 75), point(280, 75)]
const face = ring(point(260, 85), 55)

test "a mouth shows on a face that's drawn round it and joins it, once round or twice" {
  set_time_limit(120s)
  outline: List<Point> = each(face, ring(point(260, 85), 52) + ring(point(260, 85), 52))
  mouth = [point(260, 85), point(260, 125)]
  tab = open_bare()
  draw_in(tab, "Black", mouth)
  draw_in(tab, "Yellow", outline)
  expect counts(tab) == "0 0 0 0 1" and is_seen_at(tab, black, mouth)
  reopen(tab)
  expect counts(tab) == "0 0 0 0 1" and is_seen_at(tab, black, mouth)
}

fn draw_eyes_then_face(tab: BrowserTab) {
  for eye in eyes { draw_in(tab, "Black", [eye]) }
  draw_in(tab, "Yellow", face)
}

test "a face takes in the eyes that it's drawn round, and one Undo gives them back" {
  set_time_limit(120s)
  tab = open_bare()
  draw_eyes_then_face(tab)
  expect counts(tab) == "0 0 0 0 1" and is_seen_at(tab, black, eyes)
  expect seen_at(tab, point(260, 110)) == pale_yellow

  tab.click("Undo")
  wait(200ms)
  expect counts(tab) == "0 0 0 0 2" and is_seen_at(tab, black, eyes)
  expect seen_at(tab, point(260, 110)) != pale_yellow

  tab.click("Redo")
  reopen(tab)
  expect counts(tab) == "0 0 0 0 1" and is_seen_at(tab, black, eyes)
  expect seen_at(tab, point(260, 110)) == pale_yellow
}

test "both eyes swing with a face that a string picks up" {
  set_time_limit(120s)
  tab = open_bare()
  draw_eyes_then_face(tab)
  draw_in(tab, "Yellow", [point(260, 215), point(260, 140)], tip: "Thin")
  expect counts(tab) == "0 1 0 0 0"

  // It falls, and ends up hanging upside down from where it's tied.
  wait(8s)
  expect is_seen_at(tab, black, eyes.map(eye => point(260, 215) * 2.0 - eye))
  expect seen_at(tab, point(260, 330)) == pale_yellow
  expect eyes.all(eye => seen_at(tab, eye) != black)
}

test "a bird takes in the dab that it's drawn round, and carries it" {
  set_time_limit(120s)
  dab = point(400, 180)
  tab = open_bare()
  draw_in(tab, "Black", [dab])
  draw_in(tab, "Blue", ring(dab, 32))
  expect counts(tab) == "0 0 0 1 0" and is_seen_at(tab, black, [dab])

  go_to(tab, 540)
  wait(2s)
  perch = carried(:body, point(400, 212), Pose.on(540))
  expect is_seen_at(tab, black, [perch - point(0, 32)]) and seen_at(tab, dab) != black
}

test "a large bird shows the dab that it's drawn round, in spite of the wing that it's lent" {
  set_time_limit(120s)
  (radius, toward_tail) = each((42.0, 0.0), (56.0, 0.0), (56.0, 34.0))
  center = point(400, 212.0 - radius)
  dab = center - point(toward_tail, 0)
  tab = open_bare()
  draw_in(tab, "Black", [dab])
  draw_in(tab, "Blue", ring(center, radius))
  expect counts(tab) == "0 0 0 1 0" and is_seen_at(tab, black, [dab])
}
