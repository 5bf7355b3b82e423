// Undo, Redo, Wash and Photo.
import test_tabs { becomes_true, wait }
import ./geometry { point }
import ./testing/child {
  begin_line, camera_of, canvas, counts, draw_line, move_to, open_bare, pour, seen_at,
}
import ./testing/colors { gray, pink, red }
import ./testing/places { flank }

with test_tabs

test "a wash can be undone, and so can each stroke before it" {
  tab = open_bare()
  expect tab.is_disabled("Undo") and tab.is_disabled("Wash")
  draw_line(tab, [point(400, 300), point(480, 300)])
  draw_line(tab, [point(892, 140), point(900, 260)])
  for (button, after) in [
    ("Wash", "0 0 0 0 0"), ("Undo", "1 1 0 0 0"), ("Undo", "1 0 0 0 0"), ("Redo", "1 1 0 0 0"),
  ] {
    tab.click(button)
    expect counts(tab) == after
  }

  draw_line(tab, [point(400, 250)])
  expect tab.is_disabled("Redo") and seen_at(tab, point(440, 300)) == red
}

test "Undo goes back 100 steps, and no more" {
  set_time_limit(240s)
  tab = open_bare()
  tab.set_frame_rate(1)
  tab.click("Thin")

  // It's quicker not to wait for a picture after each dab.
  camera = camera_of(tab)
  for i in 0..103 {
    dab = camera.to_pixel(point(300, 240) + point(F64(i % 15), F64(i / 15)) * 20.0)
    tab.point_at(canvas(), dab.x, dab.y)
    tab.pointer_down()
    tab.pointer_up()
  }

  expect counts(tab) == "103 0 0 0 0"
  for _ in 0..110 { tab.press("ctrl+z") }
  wait(2s)
  expect counts(tab) == "3 0 0 0 0" and tab.is_disabled("Undo")
  expect seen_at(tab, point(340, 240)) == red and seen_at(tab, point(360, 240)) == gray
}

test "undo in the middle of a stroke takes back just that stroke" {
  tab = open_bare()
  draw_line(tab, [point(892, 140), point(900, 260)])
  begin_line(tab, [point(400, 300), point(440, 300)])
  tab.press("ctrl+z")
  move_to(tab, point(480, 300))
  tab.pointer_up()
  expect counts(tab) == "0 1 0 0 0"
}

test "Photo downloads a picture" {
  tab = open_bare()
  tab.click("Photo")
  expect becomes_true(5s, () => tab.downloads().size == 1)
  photo = tab.downloads()[0]
  expect photo.name == "buffalo.png" and photo.body[1..4] == "PNG".bytes
}

test "Wash takes coats even when there are no marks, and can be undone" {
  set_time_limit(120s)
  tab = open_bare()
  pour(tab, "Pink", flank)
  tab.click("Wash")
  wait(200ms)
  expect seen_at(tab, flank) == gray and tab.is_disabled("Wash")
  tab.click("Undo")
  wait(200ms)
  expect seen_at(tab, flank) == pink
}
