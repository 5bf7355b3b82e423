// What's drawn on a bird, as a child sees it on the page.
import test_tabs { BrowserTab, wait }
import ./animal/pose { Pose }
import ./animal/routine { Frame }
import ./geometry { point }
import ./marks/shapes { ring }
import ./testing/child {
  all_seen_at, begin_line, counts, draw_in, draw_line, frame, go_to, open_bare, pour, press_key,
  remark, reopen, seen_at,
}
import ./testing/colors { beak_orange, black, blue, green, red }
import ./testing/places { carried }

with test_tabs

fn open_with_bird() -> BrowserTab {
  tab = open_bare()
  draw_in(tab, "Blue", ring(point(400, 195), 36))
  tab
}

test "a wing, an eye and a ring that are drawn on a bird join it, though the hide is behind them" {
  set_time_limit(120s)
  (wing, eye, on_ring) = (point(398, 215), point(415, 212), point(390, 190))
  tab = open_with_bird()
  draw_in(tab, "Red", [point(385, 215), point(410, 215)])
  expect remark(tab).starts_with("Added to the bird!")
  draw_in(tab, "Black", [eye])
  expect counts(tab) == "0 0 0 1 0" and seen_at(tab, wing) == red and seen_at(tab, eye) == black

  draw_in(tab, "Red", ring(point(390, 200), 10), tip: "Thin")
  expect counts(tab) == "0 0 0 1 0" and seen_at(tab, on_ring) == red
  tab.click("Undo")
  wait(200ms)
  expect counts(tab) == "0 0 0 1 0" and seen_at(tab, on_ring) != red
  expect seen_at(tab, wing) == red and seen_at(tab, eye) == black

  // A stroke in the sky stops the bird in the middle of a hop, straight above its perch.
  go_to(tab, 340)
  tab.click("Play")
  wait(300ms)
  begin_line(tab, [point(200, 60)])
  wait(200ms)
  feet = point(400, 231)
  perch = carried(:body, feet, Pose.on(Frame(frame(tab))))
  top = List
      .filled_by(90, i => point(perch.x, 30.0 + F64(i) * 2.0))
      .first_where(at => seen_at(tab, at) == blue)
    else panic("there's no bird")
  shift = top + point(0, 76.5) - feet
  expect (feet + shift).y < perch.y - 8.0
  expect seen_at(tab, wing + shift) == red and seen_at(tab, eye + shift) == black
}

test "a line that runs out of a bird is paint" {
  set_time_limit(120s)
  tab = open_with_bird()
  draw_in(tab, "Green", [point(400, 215), point(400, 300)])
  expect counts(tab) == "1 0 0 1 0" and seen_at(tab, point(400, 280)) == green
}

test "a bird is seen to hop when the buffalo shakes" {
  tab = open_bare()
  draw_line(tab, [point(380, 206), point(350, 166), point(410, 166), point(380, 206)])
  above = point(380, 145)
  sky = seen_at(tab, above)
  tab.click("Shake")
  expect sky != red
  var seen = List<Text>()
  for _ in 0..35 {
    wait(100ms)
    seen.push(seen_at(tab, above))
  }

  expect seen.has(red)
}

test "a wing stays on a bird that's poured into again, after a reload too" {
  set_time_limit(120s)
  places = [point(400, 175), point(398, 215)]
  tab = open_with_bird()
  pour(tab, "Yellow", point(400, 180))
  draw_in(tab, "Red", [point(385, 215), point(410, 215)])
  expect remark(tab).starts_with("Added to the bird!")
  pour(tab, "Green", places[0])
  expect counts(tab) == "0 0 0 1 0" and all_seen_at(tab, places) == [green, red]
  reopen(tab)
  wait(2s)
  expect counts(tab) == "0 0 0 1 0" and all_seen_at(tab, places) == [green, red]
}

test "a lent beak gives way to a dab, and comes back with Undo" {
  set_time_limit(120s)
  (beak, tail) = (point(436, 180), point(360, 179))
  diamond = [point(400, 154), point(428, 180), point(400, 206), point(372, 180), point(400, 154)]
  tab = open_bare()
  draw_in(tab, "Blue", diamond)
  expect seen_at(tab, beak) == beak_orange and seen_at(tab, tail) == blue
  draw_in(tab, "Red", [point(419, 180)])
  expect counts(tab) == "0 0 0 1 0"
  expect seen_at(tab, beak) != beak_orange and seen_at(tab, tail) == blue
  press_key(tab, "ctrl+z")
  expect counts(tab) == "0 0 0 1 0" and seen_at(tab, beak) == beak_orange
}
