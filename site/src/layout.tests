// Where the scene and the controls are, in windows of many sizes.
import test_tabs { BrowserTab, css, open_blank_tab, wait }
import ./geometry { point }
import ./testing/child { canvas, counts, draw_line, open_bare, pixel, seen_at }
import ./testing/colors { red }

with test_tabs

fn open_on_phone(width: Int, height: Int) -> BrowserTab {
  tab = open_blank_tab()
  tab.add_touch_screen()
  tab.resize(width, height)
  tab.store(:local, "marks", "[]")
  tab.set_reduced_motion(true)
  tab.visit("/")
  tab.set_frame_rate(10)
  wait(200ms)
  tab
}

// Whether the window has the scene, which always has the whole buffalo, and Play and the crayons.
fn fits(tab: BrowserTab, width: Int, height: Int) -> Bool {
  boxes = tab.bounding_boxes(css("canvas, .play, .crayon"))
  boxes.size == 12
    and boxes.all(
      box => box.x >= 0.0
        and box.y >= 0.0
        and box.x + box.width <= F64(width)
        and box.y + box.height <= F64(height)
    )
    and not tab.overflows_horizontally(css("html"))
}

test "a small phone on its side shows the buffalo, Play and the crayons, and a finger draws on it" {
  set_time_limit(120s)
  (width, height) = each((640, 360), (568, 320))
  tab = open_on_phone(width, height)
  expect fits(tab, width, height)
  (from, to) = (pixel(tab, point(400, 300)), pixel(tab, point(480, 300)))
  tab.finger_down(canvas(), from.x, from.y)
  tab.finger_move(canvas(), to.x, to.y)
  tab.finger_up()
  wait(200ms)
  expect counts(tab) == "1 0 0 0 0" and seen_at(tab, point(440, 300)) == red
}

test "any window that's wider than it's high, from 568 by 320 up, shows them without scrolling" {
  set_time_limit(120s)
  tab = open_on_phone(568, 320)
  tab.set_frame_rate(1)
  var too_small = List<(Int, Int)>()
  for height in [320, 352, 353, 375, 480, 567, 576, 577, 620, 639, 800] {
    for width in [568, 600, 640, 641, 667, 736, 737, 844, 1057, 1920] {
      if width <= height { continue }
      tab.resize(width, height)

      // The scene is big enough to draw on, and the crayons' column is beside it to scroll by.
      (scene, tools) = (tab.bounding_box(canvas()), tab.bounding_box(css(".tools")))
      if not fits(tab, width, height) or scene.height < 150.0 or scene.x < tools.x + tools.width {
        too_small.push((width, height))
      }
    }
  }

  expect too_small == []
}

test "on a phone on its side, no control covers another, and all can be scrolled to from the crayons" {
  set_time_limit(120s)
  (width, height) = each((568, 320), (640, 360), (667, 320), (844, 340), (620, 600))
  tab = open_on_phone(width, height)
  boxes = tab.bounding_boxes(css("button, input, canvas"))
  for i, box in boxes { expect boxes[..i].all(other => not other.overlaps(box)) }
  tab.scroll_by(css(".tools"), 0, 2000)
  wait(1s)
  expect tab.bounding_boxes(css("button")).all(box => box.y + box.height <= F64(height) + 1.0)
}

test "it fits phones and tablets, and a line lands under the pointer on each" {
  (width, height) = each((360, 740), (844, 390), (820, 1180))
  tab = open_bare()
  tab.resize(width, height, pixel_ratio: 2.0)
  expect not tab.overflows_horizontally(css("html"))
  draw_line(tab, [point(400, 300), point(480, 300)])
  expect counts(tab) == "1 0 0 0 0" and seen_at(tab, point(440, 300)) == red
}

test "the frame's number is clear of the buttons on a small phone that's on its side" {
  tab = open_bare()
  tab.resize(667, 375)
  expect not tab.bounding_box("Lie down").overlaps(tab.bounding_box(css(".frame")))
}

test "nothing on the timeline overlaps or sticks out, in a window of any width" {
  set_time_limit(120s)
  height = each(375, 600, 900)
  tab = open_bare()
  for width in 320..=1100 by 30 {
    tab.resize(width, height)
    boxes = tab.bounding_boxes(css(".timeline :is(button, input, p)"))
    for i, box in boxes { expect boxes[..i].all(other => not other.overlaps(box)) }
    expect boxes.size == 6 and not tab.overflows_horizontally(css(".timeline"))
  }
}

test "the bucket is beside the eraser, and in view, on phones and larger screens" {
  set_time_limit(120s)
  tab = open_bare()
  for (width, height) in [
    (320, 700), (360, 740), (667, 375), (844, 390), (820, 1180), (1280, 640),
  ] {
    tab.resize(width, height)
    (eraser, bucket) = (tab.bounding_box("Eraser"), tab.bounding_box("Bucket"))
    expect bucket.y == eraser.y and 0.0 < bucket.x - eraser.x - eraser.width < 10.0
    expect bucket.width >= 44.0 and bucket.y + bucket.height <= F64(height)
    expect not tab.overflows_horizontally(css("html"))
  }
}
