import test_tabs { css, wait }
import ./animal/pose { Pose }
import ./animal/routine { Frame }
import ./geometry { point }
import ./testing/child { counts, draw_line, go_to, open_bare, remark, seen_at }
import ./testing/colors { beak_orange, red, yellow }

with test_tabs

test "each stroke is named and counted as just one kind" {
  tab = open_bare()
  expect counts(tab) == "0 0 0 0 0"
  draw_line(tab, [point(400, 300), point(480, 300)])
  expect counts(tab) == "1 0 0 0 0" and remark(tab) == "Paint! That had better wash off."
  draw_line(tab, [point(892, 140), point(900, 260)])
  expect counts(tab) == "1 1 0 0 0" and remark(tab) == "Dangle! I am not a coat hook."
  draw_line(tab, [point(570, 100), point(886, 100)])
  expect counts(tab) == "1 1 1 0 0" and remark(tab).starts_with("Cord!")
  draw_line(tab, [point(380, 206), point(355, 170), point(405, 170), point(380, 206)])
  expect counts(tab) == "1 1 1 1 0" and remark(tab).starts_with("Bird!")
  draw_line(tab, [point(250, 60), point(300, 60)])
  expect counts(tab) == "1 1 1 1 1" and remark(tab).starts_with("Scenery!")
  draw_line(tab, [point(380, 170), point(380, 150)])
  expect counts(tab) == "1 1 1 1 1" and remark(tab).starts_with("Added to the bird!")
}

test "an example that's interrupted is still finished, once" {
  tab = open_bare()
  tab.click(css(".kind-bird"))
  tab.click(css(".kind-bird"))
  tab.click(css(".kind-cord"))
  draw_line(tab, [point(400, 300)])
  tab.click(css(".kind-dangle"))
  go_to(tab, 540)
  wait(2s)
  expect counts(tab) == "1 1 1 2 0"
}

test "a bird is seen to hop when the buffalo shakes" {
  tab = open_bare()
  draw_line(tab, [point(380, 206), point(350, 166), point(410, 166), point(380, 206)])
  above = point(380, 145)
  sky = seen_at(tab, above)
  tab.click("Shake")
  expect sky != red
  var seen = List<Text>()
  for _ in 0..35 {
    wait(100ms)
    seen.push(seen_at(tab, above))
  }

  expect seen.has(red)
}

test "an example finishes by itself, and a round bird is lent a beak" {
  tab = open_bare()
  tab.click(css(".kind-bird"))
  wait(500ms)
  expect counts(tab) == "0 0 0 0 0"
  wait(1s)
  expect counts(tab) == "0 0 0 1 0" and seen_at(tab, point(373, 175)) == beak_orange
}

test "an example that's drawn on the sleeping buffalo belongs to that frame" {
  tab = open_bare()
  go_to(tab, 540)
  tab.click(css(".kind-skin"))
  wait(2s)
  expect counts(tab) == "1 0 0 0 0"
  for frame in [540, 0] {
    go_to(tab, frame)

    // That's where the yellow spiral begins.
    expect seen_at(tab, Pose.on(Frame(frame)).hide(:body).at(18.2, 0.5)) == yellow
  }
}
