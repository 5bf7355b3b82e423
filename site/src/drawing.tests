// Drawing a stroke with a mouse or a finger, whatever else happens meanwhile.
import test_tabs { BrowserTab, wait }
import ./geometry { point }
import ./testing/child {
  begin_line, canvas, counts, draw_in, draw_line, frame, go_to, move_to, open_bare, pixel,
  saved_marks, seen_at,
}
import ./testing/colors { gray, red }

with test_tabs

test "a thick tip covers what a thin one misses" {
  tab = open_bare()
  for (tip, beside) in [("Thin", gray), ("Thick", red)] {
    draw_in(tab, "Red", [point(400, 300)], tip: tip)
    expect seen_at(tab, point(400, 300)) == red and seen_at(tab, point(408, 300)) == beside
  }
}

test "the buffalo holds still for a stroke, and walks on a moment after it" {
  tab = open_bare()
  tab.click("Play")
  wait(500ms)
  begin_line(tab, [point(400, 300), point(440, 300)])
  held_on = frame(tab)
  wait(2s)
  tab.pointer_up()
  wait(1s)
  expect frame(tab) == held_on
  wait(1s)
  expect frame(tab) > held_on
}

test "a stroke keeps its own frame if the timeline moves before it's done" {
  tab = open_bare()
  begin_line(tab, [point(400, 260), point(480, 260)])
  go_to(tab, 540)
  tab.pointer_up()
  expect seen_at(tab, point(440, 372)) == red
}

test "a stroke keeps its own frame if the buffalo is set going before it's done" {
  tab = open_bare()
  begin_line(tab, [point(400, 260), point(480, 260)])
  if each(true, false) { tab.press("p") } else { tab.press_in("Lie down", "enter") }
  wait(500ms)
  tab.pointer_up()
  expect frame(tab) > 0
  expect tab.stored(:local, "marks") is some(saved) and saved.starts_with(`[{"frame":0,`)
}

test "a second finger doesn't draw, and an interrupted touch keeps its line" {
  tab = open_bare()
  (start, end, palm) =
    (pixel(tab, point(360, 260)), pixel(tab, point(480, 260)), pixel(tab, point(400, 330)))
  tab.finger_down(canvas(), start.x, start.y)
  tab.finger_down(canvas(), palm.x, palm.y, finger: 2)
  tab.finger_move(canvas(), palm.x + 20.0, palm.y, finger: 2)
  tab.finger_up(finger: 2)
  tab.finger_move(canvas(), end.x, end.y)
  tab.cancel_touch()
  wait(200ms)
  expect seen_at(tab, point(440, 260)) == red and seen_at(tab, point(402, 330)) == gray
  draw_line(tab, [point(402, 330)])
  expect seen_at(tab, point(402, 330)) == red
}

test "a very long scribble carries on as a second mark, with no gap" {
  tab = open_bare()
  scribble = List.filled_by(25, i => point(280.0 + F64(i % 2) * 260.0, 240.0 + F64(i) * 2.0))
  draw_line(tab, scribble + [point(420, 380)])
  expect counts(tab) == "2 0 0 0 0" and seen_at(tab, point(385, 357)) == red
}

// Draws more than one stroke can hold, and presses a button from the keyboard soon after starting.
fn scribble_and_press(tab: BrowserTab, button: Str) {
  scribble = List.filled_by(25, i => point(280.0 + F64(i % 2) * 260.0, 240.0 + F64(i) * 2.0))
  begin_line(tab, scribble[..3])
  tab.press_in(button, "enter")
  for at in scribble[3..] + [point(420, 380)] { move_to(tab, at) }
  tab.pointer_up()
  wait(200ms)
}

test "a very long scribble doesn't rub itself out if the eraser is picked meanwhile" {
  tab = open_bare()
  scribble_and_press(tab, "Eraser")
  expect counts(tab) == "2 0 0 0 0"
}

test "a line keeps its own crayon and tip to the end, whatever is picked meanwhile" {
  set_time_limit(120s)
  tab = open_bare()
  scribble_and_press(tab, each("Blue", "Thin", "Thick", "Eraser"))
  marks = saved_marks(tab)
  expect marks.size == 2
    and marks.all(mark => mark.stroke.crayon == :red and mark.stroke.tip == :medium)
}
