import test_tabs { BrowserTab, wait }
import ./testing/child {
  begin_line, canvas, counts, draw_in, draw_line, frame, go_to, move_to, open_bare, pixel,
  saved_marks, seen_at,
}
import ./testing/colors { blue, gray, red }

with test_tabs

test "paint goes down with the buffalo, and is back where it was drawn on its own frame" {
  tab = open_bare()
  draw_in(tab, "Blue", [point(400, 260), point(480, 260)])
  expect seen_at(tab, point(440, 260)) == blue
  go_to(tab, 540)
  expect seen_at(tab, point(440, 260)) != blue
  expect seen_at(tab, point(440, 372)) == blue
  go_to(tab, 0)
  expect seen_at(tab, point(440, 260)) == blue
}

test "a thick tip covers what a thin one misses" {
  tab = open_bare()
  for (tip, beside) in [("Thin", gray), ("Thick", red)] {
    draw_in(tab, "Red", [point(400, 300)], tip: tip)
    expect seen_at(tab, point(400, 300)) == red and seen_at(tab, point(408, 300)) == beside
  }
}

test "paint on a far leg goes behind the near leg, and comes out again" {
  tab = open_bare()
  spot = Pose.on(0).hide(:far_front_leg).nearest_spot(point(608, 475))
  draw_line(tab, [point(608, 475)])
  var seen = List<Text>()
  for frame in 0..50 by 2 {
    pose = Pose.on(frame)
    at = pose.hide(:far_front_leg).axes_at(spot).origin
    near_leg = pose.hide(:near_front_leg)
    is_covered =
      near_leg.spot_under(at) is some(cover) and 0.1 < cover.across < 0.9 and cover.along < 16.5
    if not is_covered and near_leg.distance_to(at) < 20.0 { continue }
    go_to(tab, frame)
    seen.push(seen_at(tab, at))
    expect seen.last() == if is_covered { gray } else { red }
  }

  expect seen.first() == red and seen.has(gray) and seen.last() == red
}

test "a line from a horn drops, and one between the horns sags" {
  tab = open_bare()
  draw_line(tab, [point(892, 140), point(952, 50)])
  draw_in(tab, "Blue", [point(570, 100), point(886, 100)])
  wait(3s)
  expect seen_at(tab, point(932, 80)) != red and seen_at(tab, point(892, 240)) == red
  expect seen_at(tab, point(728, 100)) != blue and seen_at(tab, point(728, 156)) == blue
}

test "the buffalo holds still for a stroke, and walks on a moment after it" {
  tab = open_bare()
  tab.click("Play")
  wait(500ms)
  begin_line(tab, [point(400, 300), point(440, 300)])
  held_on = frame(tab)
  wait(2s)
  tab.pointer_up()
  wait(1s)
  expect frame(tab) == held_on
  wait(1s)
  expect frame(tab) > held_on
}

test "a stroke keeps its own frame if the timeline moves before it's done" {
  tab = open_bare()
  begin_line(tab, [point(400, 260), point(480, 260)])
  go_to(tab, 540)
  tab.pointer_up()
  expect seen_at(tab, point(440, 372)) == red
}

test "a stroke keeps its own frame if the buffalo is set going before it's done" {
  tab = open_bare()
  begin_line(tab, [point(400, 260), point(480, 260)])
  if each(true, false) { tab.press("p") } else { tab.press_in("Lie down", "enter") }
  wait(500ms)
  tab.pointer_up()
  expect frame(tab) > 0
  expect tab.stored(:local, "marks") is some(saved) and saved.starts_with(`[{"frame":0,`)
}

test "a second finger doesn't draw, and an interrupted touch keeps its line" {
  tab = open_bare()
  (start, end, palm) =
    (pixel(tab, point(360, 260)), pixel(tab, point(480, 260)), pixel(tab, point(400, 330)))
  tab.finger_down(canvas(), start.x, start.y)
  tab.finger_down(canvas(), palm.x, palm.y, finger: 2)
  tab.finger_move(canvas(), palm.x + 20.0, palm.y, finger: 2)
  tab.finger_up(finger: 2)
  tab.finger_move(canvas(), end.x, end.y)
  tab.cancel_touch()
  wait(200ms)
  expect seen_at(tab, point(440, 260)) == red and seen_at(tab, point(402, 330)) == gray
  draw_line(tab, [point(402, 330)])
  expect seen_at(tab, point(402, 330)) == red
}

test "paint just above a leg isn't cut off by it" {
  tab = open_bare()
  draw_in(tab, "Red", [point(520, 319), point(600, 319)], tip: "Thick")
  expect seen_at(tab, point(560, 327)) == red
}

test "a very long scribble carries on as a second mark, with no gap" {
  tab = open_bare()
  scribble = List.filled_by(25, i => point(280.0 + F64(i % 2) * 260.0, 240.0 + F64(i) * 2.0))
  draw_line(tab, scribble + [point(420, 380)])
  expect counts(tab) == "2 0 0 0 0" and seen_at(tab, point(385, 357)) == red
}

// Draws more than one stroke can hold, and presses a button from the keyboard soon after starting.
fn scribble_and_press(tab: BrowserTab, button: Str) {
  scribble = List.filled_by(25, i => point(280.0 + F64(i % 2) * 260.0, 240.0 + F64(i) * 2.0))
  begin_line(tab, scribble[..3])
  tab.press_in(button, "enter")
  for at in scribble[3..] + [point(420, 380)] { move_to(tab, at) }
  tab.pointer_up()
  wait(200ms)
}

test "a very long scribble doesn't rub itself out if the eraser is picked meanwhile" {
  tab = open_bare()
  scribble_and_press(tab, "Eraser")
  expect counts(tab) == "2 0 0 0 0"
}

test "a line keeps its own crayon and tip to the end, whatever is picked meanwhile" {
  set_time_limit(120s)
  tab = open_bare()
  scribble_and_press(tab, each("Blue", "Thin", "Thick", "Eraser"))
  marks = saved_marks(tab)
  expect marks.size == 2
    and marks.all(mark => mark.stroke.crayon == :red and mark.stroke.tip == :medium)
}

test "a falling string waits while the next stroke is drawn" {
  tab = open_bare()
  begin_line(tab, [point(892, 140), point(952, 50)])
  tab.pointer_up()
  tab.pointer_down()
  wait(3s)
  expect seen_at(tab, point(892, 240)) != red
  tab.pointer_up()
  wait(3s)
  expect seen_at(tab, point(892, 240)) == red
}

// The colors down a line through the right horn, which moves quickly in a shake.
fn slice_of_horn(tab: BrowserTab) -> List<Text> {
  List.filled_by(30, i => seen_at(tab, point(850, 120.0 + F64(i) * 5.0)))
}

test "a pause shows exactly the frame that it names" {
  tab = open_bare()
  go_to(tab, 345)
  tab.set_frame_rate(60)
  tab.click("Play")

  // One of these ends between two of the routine's frames.
  wait(each(210ms, 226ms, 242ms))
  tab.click("Pause")
  tab.set_frame_rate(10)
  wait(200ms)
  (paused_on, paused) = (frame(tab), slice_of_horn(tab))
  go_to(tab, 540)
  expect slice_of_horn(tab) != paused
  go_to(tab, paused_on)
  expect slice_of_horn(tab) == paused
}
