// The page as a whole. Each subject has a file of its own, and README.md lists them.
import test_tabs { open_tab, wait }
import ./animal/pose { Pose }
import ./animal/routine { Frame }
import ./geometry { point }
import ./testing/child { counts, draw_line, frame, pour, remark, seen_at }
import ./testing/colors { yellow }
import ./testing/doodles { party_hat }
import ./testing/places { carried }

with test_tabs

test "random play breaks nothing" {
  set_time_limit(120s)
  tab = open_tab("/")
  tab.set_frame_rate(4)
  tab.run_random_steps(40)
}

test "the example in README.md goes as it says" {
  set_time_limit(120s)
  (in_hat, on_string) = (point(728, 170), point(896, 200))
  tab = open_tab("/")
  tab.set_frame_rate(10)
  tab.click("Pause")
  expect counts(tab) == "1 1 1 1 0"
  tab.click("Wash")
  expect remark(tab).starts_with("All clean!")

  tab.click("Purple")
  draw_line(tab, party_hat)
  expect remark(tab).starts_with("Paint!")
  pour(tab, "Yellow", in_hat)
  expect remark(tab).starts_with("Yellow paint!")
  tab.click("Medium")
  draw_line(tab, [point(892, 140), point(900, 260)])
  expect remark(tab).starts_with("Dangle!") and seen_at(tab, on_string) == yellow

  tab.click("Shake")
  wait(1600ms)
  tab.click("Pause")
  wait(200ms)
  expect seen_at(tab, carried(:head, in_hat, Pose.on(Frame(frame(tab))))) == yellow
  expect seen_at(tab, on_string) != yellow and counts(tab) == "1 1 0 0 0"
}
