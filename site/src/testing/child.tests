// What a child does with the page, and sees on it, for the page tests to share.
import test_tabs { BrowserTab, css, open_blank_tab, wait }
import ../camera { Camera }
import ../geometry { Point, point }

pub fn canvas() -> Text { css("canvas") }

pub fn frame(tab: BrowserTab) -> Int {
  tab.value("Frame").to_int() else panic("the slider has no number")
}

pub fn go_to(tab: BrowserTab, frame: Int) {
  tab.type("Frame", "{frame}")
  wait(200ms)
}

// A buffalo with nothing on, paused on its first frame.
pub fn open_bare() -> BrowserTab {
  tab = open_blank_tab()
  tab.store(:local, "marks", "[]")
  tab.visit("/")
  tab.set_frame_rate(10)
  tab.type("Frame", "9")
  go_to(tab, 0)
  tab
}

// Reloads the page, and pauses on the first frame.
pub fn reopen(tab: BrowserTab) {
  tab.reload()
  tab.set_frame_rate(10)
  go_to(tab, 9)
  go_to(tab, 0)
}

pub fn camera_of(tab: BrowserTab) -> Camera {
  box = tab.bounding_box(canvas())
  Camera { size: point(box.width, box.height) }
}

pub fn pixel(tab: BrowserTab, at: Point) -> Point { camera_of(tab).to_pixel(at) }

pub fn move_to(tab: BrowserTab, at: Point) {
  target = pixel(tab, at)
  tab.point_at(canvas(), target.x, target.y)
}

pub fn begin_line(tab: BrowserTab, path: [Point]) {
  move_to(tab, path[0])
  tab.pointer_down()
  for at in path[1..] { move_to(tab, at) }
}

pub fn draw_line(tab: BrowserTab, path: [Point]) {
  begin_line(tab, path)
  tab.pointer_up()
  wait(200ms)
}

// The color that shows at a point of the scene, such as "#f0412f".
pub fn seen_at(tab: BrowserTab, at: Point) -> Text { color_of(tab, pixel(tab, at)) }

pub fn color_of(tab: BrowserTab, target: Point) -> Text {
  color = tab.color_at(canvas(), target.x, target.y)
  "#{color.r.hex(2)}{color.g.hex(2)}{color.b.hex(2)}"
}

// How many marks the page says there are of each kind: paint, dangle, cord, bird and scenery.
pub fn counts(tab: BrowserTab) -> Text { tab.texts(css(".count")).join(" ") }

pub fn remark(tab: BrowserTab) -> Text { tab.texts(css(".remark")).join("") }

// Picks up the bucket, and presses with a color such as "Pink".
pub fn pour(tab: BrowserTab, color: Str, at: Point) {
  tab.click("Bucket")
  tab.click(color)
  draw_line(tab, [at])
}
