// Cords with one end on a far leg, as a child sees them on the page.
import test_tabs { wait }
import ./animal/pose { Pose }
import ./draw/halo { glow }
import ./geometry { point }
import ./testing/child { counts, draw_line, go_to, open_bare, point_at, seen_at }
import ./testing/colors { gray, red }
import ./testing/places { carried }

with test_tabs

test "a collar that ends on a far leg shows over the neck, and is erased there" {
  set_time_limit(120s)
  (collar, neck) = ([point(600, 225), point(600, 395)], point(600, 250))
  tab = open_bare()
  draw_line(tab, each(collar[..], collar.reversed()))
  wait(2s)
  expect counts(tab) == "0 0 1 0 0" and seen_at(tab, neck) == red

  // It sags, so it may be to either side of where it was drawn.
  for frame in [30, 540] {
    go_to(tab, frame)
    wait(2s)
    middle = carried(:body, point(600, 300), Pose.on(frame))
    expect List
      .filled_by(20, i => middle + point(F64(i) * 5.0 - 50.0, 0))
      .any(at => seen_at(tab, at) == red)
  }

  go_to(tab, 0)
  wait(3s)
  tab.click("Eraser")
  point_at(tab, neck)
  expect List.filled_by(16, i => seen_at(tab, neck - point(F64(i), 0))).has(glow)
  draw_line(tab, [neck])
  expect counts(tab) == "0 0 0 0 0"
}

test "a rein from a far leg shows on the muzzle, and passes behind the near leg" {
  set_time_limit(120s)
  muzzle = point(728, 380)
  tab = open_bare()
  draw_line(tab, [point(608, 475), muzzle])
  expect counts(tab) == "0 0 1 0 0" and seen_at(tab, muzzle) == red
  go_to(tab, 36)
  wait(2s)
  expect seen_at(tab, point(660, 410)) == red and seen_at(tab, point(575, 454)) == gray
}
