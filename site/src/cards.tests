// The cards, each of which draws an example.
import test_tabs { css, wait }
import ./animal/pose { Pose }
import ./animal/routine { Frame }
import ./geometry { point }
import ./testing/child { counts, draw_line, go_to, open_bare, seen_at }
import ./testing/colors { beak_orange, orange, yellow }

with test_tabs

test "an example that's interrupted is still finished, once" {
  tab = open_bare()
  tab.click(css(".kind-bird"))
  tab.click(css(".kind-bird"))
  tab.click(css(".kind-cord"))
  draw_line(tab, [point(400, 300)])
  tab.click(css(".kind-dangle"))
  go_to(tab, 540)
  wait(2s)
  expect counts(tab) == "1 1 1 2 0"
}

test "an example finishes by itself, and a round bird is lent a beak" {
  tab = open_bare()
  tab.click(css(".kind-bird"))
  wait(500ms)
  expect counts(tab) == "0 0 0 0 0"
  wait(1s)
  expect counts(tab) == "0 0 0 1 0" and seen_at(tab, point(373, 175)) == beak_orange
}

test "an example that's drawn on the sleeping buffalo belongs to that frame" {
  tab = open_bare()
  go_to(tab, 540)
  tab.click(css(".kind-skin"))
  wait(2s)
  expect counts(tab) == "1 0 0 0 0"
  for frame in [540, 0] {
    go_to(tab, frame)

    // That's where the yellow spiral begins.
    expect seen_at(tab, Pose.on(Frame(frame)).hide(:body).at(18.2, 0.5)) == yellow
  }
}

test "an example that comes round again is in the next color" {
  set_time_limit(120s)
  tab = open_bare()
  for color in [orange, orange, yellow] {
    tab.click(css(".kind-scenery"))
    wait(2s)
    expect seen_at(tab, point(300, 38)) == color
  }

  expect counts(tab) == "0 0 0 0 3"
}
