// What's in the window without scrolling.
import test_tabs { BrowserTab, css, open_blank_tab, wait }
import ./geometry { point }
import ./testing/child { canvas, counts, pixel, seen_at }
import ./testing/colors { red }

with test_tabs

fn open_on_phone(width: Int, height: Int) -> BrowserTab {
  tab = open_blank_tab()
  tab.add_touch_screen()
  tab.resize(width, height)
  tab.store(:local, "marks", "[]")
  tab.set_reduced_motion(true)
  tab.visit("/")
  tab.set_frame_rate(10)
  wait(200ms)
  tab
}

// Whether the window has the scene, which always has the whole buffalo, and Play and the crayons.
fn fits(tab: BrowserTab, width: Int, height: Int) -> Bool {
  boxes = tab.bounding_boxes(css("canvas, .play, .crayon"))
  boxes.size == 12
    and boxes.all(
      box => box.x >= 0.0
        and box.y >= 0.0
        and box.x + box.width <= F64(width)
        and box.y + box.height <= F64(height)
    )
    and not tab.overflows_horizontally(css("html"))
}

test "a small phone on its side shows the buffalo, Play and the crayons, and a finger draws on it" {
  set_time_limit(120s)
  (width, height) = each((640, 360), (568, 320))
  tab = open_on_phone(width, height)
  expect fits(tab, width, height)
  (from, to) = (pixel(tab, point(400, 300)), pixel(tab, point(480, 300)))
  tab.finger_down(canvas(), from.x, from.y)
  tab.finger_move(canvas(), to.x, to.y)
  tab.finger_up()
  wait(200ms)
  expect counts(tab) == "1 0 0 0 0" and seen_at(tab, point(440, 300)) == red
}

test "any window that's wider than it's high, from 568 by 320 up, shows them without scrolling" {
  set_time_limit(120s)
  tab = open_on_phone(568, 320)
  tab.set_frame_rate(1)
  var too_small = List<(Int, Int)>()
  for height in [320, 352, 353, 375, 480, 567, 576, 577, 620, 639, 800] {
    for width in [568, 600, 640, 641, 667, 736, 737, 844, 1057, 1920] {
      if width <= height { continue }
      tab.resize(width, height)

      // The scene is big enough to draw on, and the crayons' column is beside it to scroll by.
      (scene, tools) = (tab.bounding_box(canvas()), tab.bounding_box(css(".tools")))
      if not fits(tab, width, height) or scene.height < 150.0 or scene.x < tools.x + tools.width {
        too_small.push((width, height))
      }
    }
  }

  expect too_small == []
}

test "on a phone on its side, no control covers another, and all can be scrolled to from the crayons" {
  set_time_limit(120s)
  (width, height) = each((568, 320), (640, 360), (667, 320), (844, 340), (620, 600))
  tab = open_on_phone(width, height)
  boxes = tab.bounding_boxes(css("button, input, canvas"))
  for i, box in boxes { expect boxes[..i].all(other => not other.overlaps(box)) }
  tab.scroll_by(css(".tools"), 0, 2000)
  wait(1s)
  expect tab.bounding_boxes(css("button")).all(box => box.y + box.height <= F64(height) + 1.0)
}
