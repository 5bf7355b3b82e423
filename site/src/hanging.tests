// Dangles and cords, which have to be on the buffalo in every picture, even while it holds still.
import test_tabs { BrowserTab, open_tab, wait }
import ./animal/pose { Pose }
import ./animal/routine { Frame }
import ./draw/halo { glow }
import ./geometry { Point, point }
import ./testing/child {
  begin_line, counts, draw_in, draw_line, frame, go_to, open_bare, point_at, seen_at,
}
import ./testing/colors { blue, gray, red }
import ./testing/places { carried, left_tip, right_tip }

with test_tabs

const in_the_sky = point(250, 60)

// Whether there's red ink on the bit of the buffalo that was at `drawn` on the first frame.
fn is_tied(tab: BrowserTab, drawn: Point) -> Bool {
  part = Pose.on(0).part_at(drawn) else panic("that isn't on the buffalo")
  seen_at(tab, carried(part, drawn, Pose.on(Frame(frame(tab))))) == red
}

test "a dangle and a cord stay on the horns when a stroke stops the buffalo in mid-shake" {
  set_time_limit(120s)
  tab = open_bare()
  draw_in(tab, "Red", [right_tip, point(960, 100)], tip: "Thin")
  draw_line(tab, [left_tip, point(400, 230)])
  tab.click("Blue")
  for playing in [210ms, 226ms, 242ms, 274ms] {
    go_to(tab, 345)
    tab.set_frame_rate(60)
    tab.click("Play")
    wait(playing)
    begin_line(tab, [in_the_sky])
    tab.set_frame_rate(10)
    wait(200ms)
    expect is_tied(tab, right_tip) and is_tied(tab, left_tip)
    tab.pointer_up()
  }
}

test "a dangle stays on its horn when a stroke begins just as the timeline jumps" {
  tab = open_bare()
  draw_line(tab, [right_tip, point(960, 100)])
  tab.type("Frame", "540")
  begin_line(tab, [in_the_sky])
  wait(200ms)
  expect is_tied(tab, right_tip) and seen_at(tab, right_tip) != red
}

test "a dangle that another tab adds in the middle of a stroke is on its horn" {
  first = open_bare()
  second = open_tab("/")
  second.set_frame_rate(10)
  go_to(second, 540)
  begin_line(second, [in_the_sky])
  draw_line(first, [right_tip, point(960, 100)])
  expect is_tied(second, right_tip) and seen_at(second, right_tip) != red
}

test "a line from a horn drops, and one between the horns sags" {
  tab = open_bare()
  draw_line(tab, [point(892, 140), point(952, 50)])
  draw_in(tab, "Blue", [point(570, 100), point(886, 100)])
  wait(3s)
  expect seen_at(tab, point(932, 80)) != red and seen_at(tab, point(892, 240)) == red
  expect seen_at(tab, point(728, 100)) != blue and seen_at(tab, point(728, 156)) == blue
}

test "a falling string waits while the next stroke is drawn" {
  tab = open_bare()
  begin_line(tab, [point(892, 140), point(952, 50)])
  tab.pointer_up()
  tab.pointer_down()
  wait(3s)
  expect seen_at(tab, point(892, 240)) != red
  tab.pointer_up()
  wait(3s)
  expect seen_at(tab, point(892, 240)) == red
}

test "a collar that ends on a far leg shows over the neck, and is erased there" {
  set_time_limit(120s)
  (collar, neck) = ([point(600, 225), point(600, 395)], point(600, 250))
  tab = open_bare()
  draw_line(tab, each(collar[..], collar.reversed()))
  wait(2s)
  expect counts(tab) == "0 0 1 0 0" and seen_at(tab, neck) == red

  // It sags, so it may be to either side of where it was drawn.
  for frame in [30, 540] {
    go_to(tab, frame)
    wait(2s)
    middle = carried(:body, point(600, 300), Pose.on(frame))
    expect List
      .filled_by(20, i => middle + point(F64(i) * 5.0 - 50.0, 0))
      .any(at => seen_at(tab, at) == red)
  }

  go_to(tab, 0)
  wait(3s)
  tab.click("Eraser")
  point_at(tab, neck)
  expect List.filled_by(16, i => seen_at(tab, neck - point(F64(i), 0))).has(glow)
  draw_line(tab, [neck])
  expect counts(tab) == "0 0 0 0 0"
}

test "a rein from a far leg shows on the muzzle, and passes behind the near leg" {
  set_time_limit(120s)
  muzzle = point(728, 380)
  tab = open_bare()
  draw_line(tab, [point(608, 475), muzzle])
  expect counts(tab) == "0 0 1 0 0" and seen_at(tab, muzzle) == red
  go_to(tab, 36)
  wait(2s)
  expect seen_at(tab, point(660, 410)) == red and seen_at(tab, point(575, 454)) == gray
}
