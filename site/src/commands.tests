// Undo, Redo, Wash and Photo.
import test_tabs { becomes_true, wait }
import ./geometry { point }
import ./testing/child { begin_line, counts, draw_line, move_to, open_bare, pour, seen_at }
import ./testing/colors { gray, pink, red }
import ./testing/places { flank }

with test_tabs

test "a wash can be undone, and so can each stroke before it" {
  tab = open_bare()
  expect tab.is_disabled("Undo") and tab.is_disabled("Wash")
  draw_line(tab, [point(400, 300), point(480, 300)])
  draw_line(tab, [point(892, 140), point(900, 260)])
  for (button, after) in [
    ("Wash", "0 0 0 0 0"), ("Undo", "1 1 0 0 0"), ("Undo", "1 0 0 0 0"), ("Redo", "1 1 0 0 0"),
  ] {
    tab.click(button)
    expect counts(tab) == after
  }

  draw_line(tab, [point(400, 250)])
  expect tab.is_disabled("Redo") and seen_at(tab, point(440, 300)) == red
}

test "undo in the middle of a stroke takes back just that stroke" {
  tab = open_bare()
  draw_line(tab, [point(892, 140), point(900, 260)])
  begin_line(tab, [point(400, 300), point(440, 300)])
  tab.press("ctrl+z")
  move_to(tab, point(480, 300))
  tab.pointer_up()
  expect counts(tab) == "0 1 0 0 0"
}

test "Photo downloads a picture" {
  tab = open_bare()
  tab.click("Photo")
  expect becomes_true(5s, () => tab.downloads().size == 1)
  photo = tab.downloads()[0]
  expect photo.name == "buffalo.png" and photo.body[1..4] == "PNG".bytes
}

test "Wash takes coats even when there are no marks, and can be undone" {
  set_time_limit(120s)
  tab = open_bare()
  pour(tab, "Pink", flank)
  tab.click("Wash")
  wait(200ms)
  expect seen_at(tab, flank) == gray and tab.is_disabled("Wash")
  tab.click("Undo")
  wait(200ms)
  expect seen_at(tab, flank) == pink
}
