// What's tied to the buffalo has to be on it in every picture, even while the scene holds still.
import test_tabs { BrowserTab, open_tab, wait }
import ./animal/pose { Pose }
import ./animal/routine { Frame }
import ./geometry { Point, point }
import ./testing/child { begin_line, draw_in, draw_line, frame, go_to, open_bare, seen_at }
import ./testing/colors { red }
import ./testing/places { carried }

with test_tabs

const left_tip = point(570, 100)
const right_tip = point(886, 100)
const in_the_sky = point(250, 60)

// Whether there's red ink on the bit of the buffalo that was at `drawn` on the first frame.
fn is_tied(tab: BrowserTab, drawn: Point) -> Bool {
  part = Pose.on(0).part_at(drawn) else panic("that isn't on the buffalo")
  seen_at(tab, carried(part, drawn, Pose.on(Frame(frame(tab))))) == red
}

test "a dangle and a cord stay on the horns when a stroke stops the buffalo in mid-shake" {
  set_time_limit(120s)
  tab = open_bare()
  draw_in(tab, "Red", [right_tip, point(960, 100)], tip: "Thin")
  draw_line(tab, [left_tip, point(400, 230)])
  tab.click("Blue")
  for playing in [210ms, 226ms, 242ms, 274ms] {
    go_to(tab, 345)
    tab.set_frame_rate(60)
    tab.click("Play")
    wait(playing)
    begin_line(tab, [in_the_sky])
    tab.set_frame_rate(10)
    wait(200ms)
    expect is_tied(tab, right_tip) and is_tied(tab, left_tip)
    tab.pointer_up()
  }
}

test "a dangle stays on its horn when a stroke begins just as the timeline jumps" {
  tab = open_bare()
  draw_line(tab, [right_tip, point(960, 100)])
  tab.type("Frame", "540")
  begin_line(tab, [in_the_sky])
  wait(200ms)
  expect is_tied(tab, right_tip) and seen_at(tab, right_tip) != red
}

test "a dangle that another tab adds in the middle of a stroke is on its horn" {
  first = open_bare()
  second = open_tab("/")
  second.set_frame_rate(10)
  go_to(second, 540)
  begin_line(second, [in_the_sky])
  draw_line(first, [right_tip, point(960, 100)])
  expect is_tied(second, right_tip) and seen_at(second, right_tip) != red
}
