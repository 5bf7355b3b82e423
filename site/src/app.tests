import test_tabs { css, open_blank_tab, open_tab, wait }
import ./child { frame }

with test_tabs

test "the buffalo walks at thirty frames a second until it's paused" {
  tab = open_tab("/")
  tab.type("Frame", "100")
  expect tab.texts(css(".frame")) == ["Frame 100"]
  tab.click("Play")
  wait(1s)
  tab.click("Pause")
  paused_on = frame(tab)
  expect 129 <= paused_on <= 133
  wait(500ms)
  expect frame(tab) == paused_on
}

test "each act's button plays that act" {
  tab = open_tab("/")
  for (button, doing) in [("Shake", "shaking"), ("Lie down", "lying down"), ("Walk", "walking")] {
    tab.click("Pause")
    tab.click(button)
    expect tab.name_of(css("canvas")).starts_with("A buffalo, {doing}")
    expect tab.texts(css("[aria-current=true]")) == [button]
  }
}

test "the routine starts over when it ends" {
  tab = open_tab("/")
  tab.type("Frame", "655")
  tab.click("Play")
  wait(500ms)
  expect 8 <= frame(tab) <= 13
}

test "it starts paused for someone who wants less motion" {
  tab = open_blank_tab()
  tab.set_reduced_motion(true)
  tab.visit("/")
  wait(200ms)
  expect tab.is_visible("Play") and frame(tab) == 0
}
