import test_tabs { becomes_true, wait }
import ./geometry { point }
import ./marks/mark { Mark }
import ./testing/child {
  begin_line, counts, draw_in, draw_line, go_to, move_to, open_bare, save_marks, seen_at,
}
import ./testing/colors { red }
import ./testing/doodles { thin }

with test_tabs

test "a wash can be undone, and so can each stroke before it" {
  tab = open_bare()
  expect tab.is_disabled("Undo") and tab.is_disabled("Wash")
  draw_line(tab, [point(400, 300), point(480, 300)])
  draw_line(tab, [point(892, 140), point(900, 260)])
  for (button, after) in [
    ("Wash", "0 0 0 0 0"), ("Undo", "1 1 0 0 0"), ("Undo", "1 0 0 0 0"), ("Redo", "1 1 0 0 0"),
  ] {
    tab.click(button)
    expect counts(tab) == after
  }

  draw_line(tab, [point(400, 250)])
  expect tab.is_disabled("Redo") and seen_at(tab, point(440, 300)) == red
}

test "undo in the middle of a stroke takes back just that stroke" {
  tab = open_bare()
  draw_line(tab, [point(892, 140), point(900, 260)])
  begin_line(tab, [point(400, 300), point(440, 300)])
  tab.press("ctrl+z")
  move_to(tab, point(480, 300))
  tab.pointer_up()
  expect counts(tab) == "0 1 0 0 0"
}

test "the eraser takes the top mark at a tap, and each one that it's rubbed over" {
  tab = open_bare()
  draw_line(tab, [point(360, 300), point(480, 300)])
  draw_line(tab, [point(420, 360)])
  draw_in(tab, "Blue", [point(420, 270), point(420, 320)])
  tab.click("Eraser")
  draw_line(tab, [point(420, 300), point(423, 301)])
  expect counts(tab) == "2 0 0 0 0" and seen_at(tab, point(420, 300)) == red
  draw_line(tab, [point(420, 260), point(420, 300), point(420, 360)])
  expect counts(tab) == "0 0 0 0 0"

  // Picking a color puts the eraser down.
  tab.click("Red")
  draw_line(tab, [point(420, 300)])
  expect counts(tab) == "1 0 0 0 0"
}

test "a quick swipe of the eraser takes a stripe that it crosses" {
  tab = open_bare()
  draw_line(tab, [point(420, 270), point(420, 330)])
  tab.click("Eraser")
  draw_line(tab, [point(380, 300), point(460, 300)])
  expect counts(tab) == "0 0 0 0 0"
}

test "the eraser takes the marks along its way and no others, at any speed and either way" {
  set_time_limit(120s)
  (from, to) = each((point(290, 250), point(560, 340)), (point(560, 340), point(290, 250)))
  moves = each(1, 3, 40)
  on_the_way = [0.1, 0.28, 0.45, 0.6, 0.83, 1.0].map(share => from.mix(to, share))
  beside = on_the_way.map(at => at - point(0, 22))
  dabs = (on_the_way + beside).map(at => Mark { frame: 0, stroke: thin([at]) })

  tab = open_bare()
  save_marks(tab, dabs)
  tab.click("Eraser")
  draw_line(tab, List.filled_by(moves + 1, i => from.mix(to, F64(i) / F64(moves))))
  expect counts(tab) == "6 0 0 0 0" and beside.all(at => seen_at(tab, at) == red)
}

test "the eraser finds paint where it is now, and not where it was drawn" {
  tab = open_bare()
  draw_line(tab, [point(400, 260), point(480, 260)])
  go_to(tab, 540)
  tab.click("Eraser")
  draw_line(tab, [point(440, 260)])
  expect counts(tab) == "1 0 0 0 0"
  draw_line(tab, [point(440, 372)])
  expect counts(tab) == "0 0 0 0 0"
}

test "P plays and pauses" {
  tab = open_bare()
  tab.press("p")
  wait(100ms)
  expect tab.is_visible("Pause")
  tab.press("p")
  expect tab.is_visible("Play")
}

test "Photo downloads a picture" {
  tab = open_bare()
  tab.click("Photo")
  expect becomes_true(5s, () => tab.downloads().size == 1)
  photo = tab.downloads()[0]
  expect photo.name == "buffalo.png" and photo.body[1..4] == "PNG".bytes
}
