// The page as a whole. Each subject has a file of its own, and README.md lists them.
import test_tabs { open_tab }

with test_tabs

test "random play breaks nothing" {
  set_time_limit(120s)
  tab = open_tab("/")
  tab.set_frame_rate(4)
  tab.run_random_steps(40)
}
