// Playing, pausing and choosing a frame.
import test_tabs { BrowserTab, css, open_blank_tab, open_tab, wait }
import ./geometry { point }
import ./testing/child { frame, go_to, open_bare, seen_at }

with test_tabs

test "the buffalo walks at thirty frames a second until it's paused" {
  tab = open_tab("/")
  tab.type("Frame", "100")
  expect tab.texts(css(".frame")) == ["Frame 100"]
  tab.click("Play")
  wait(1s)
  tab.click("Pause")
  paused_on = frame(tab)
  expect 129 <= paused_on <= 133
  wait(500ms)
  expect frame(tab) == paused_on
}

test "each act's button plays that act" {
  tab = open_tab("/")
  for (button, doing) in [("Shake", "shaking"), ("Lie down", "lying down"), ("Walk", "walking")] {
    tab.click("Pause")
    tab.click(button)
    expect tab.name_of(css("canvas")).starts_with("A buffalo, {doing}")
    expect tab.texts(css("[aria-current=true]")) == [button]
  }
}

test "the routine starts over when it ends" {
  tab = open_tab("/")
  tab.type("Frame", "655")
  tab.click("Play")
  wait(500ms)
  expect 8 <= frame(tab) <= 13
}

test "it starts paused for someone who wants less motion" {
  tab = open_blank_tab()
  tab.set_reduced_motion(true)
  tab.visit("/")
  wait(200ms)
  expect tab.is_visible("Play") and frame(tab) == 0
}

test "P plays and pauses" {
  tab = open_bare()
  tab.press("p")
  wait(100ms)
  expect tab.is_visible("Pause")
  tab.press("p")
  expect tab.is_visible("Play")
}

// The colors down a line through the right horn, which moves quickly in a shake.
fn slice_of_horn(tab: BrowserTab) -> List<Text> {
  List.filled_by(30, i => seen_at(tab, point(850, 120.0 + F64(i) * 5.0)))
}

test "a pause shows exactly the frame that it names" {
  tab = open_bare()
  go_to(tab, 345)
  tab.set_frame_rate(60)
  tab.click("Play")

  // One of these ends between two of the routine's frames.
  wait(each(210ms, 226ms, 242ms))
  tab.click("Pause")
  tab.set_frame_rate(10)
  wait(200ms)
  (paused_on, paused) = (frame(tab), slice_of_horn(tab))
  go_to(tab, 540)
  expect slice_of_horn(tab) != paused
  go_to(tab, paused_on)
  expect slice_of_horn(tab) == paused
}
