// What a child does with the page, and sees on it, for the page tests to share.
import json
import test_tabs { BrowserTab, css, open_blank_tab, wait }
import ../camera { Camera }
import ../geometry { Point, point }
import ../marks/mark { Mark }

pub fn canvas() -> Text { css("canvas") }

pub fn frame(tab: BrowserTab) -> Int {
  tab.value("Frame").to_int() else panic("the slider has no number")
}

pub fn go_to(tab: BrowserTab, frame: Int) {
  tab.type("Frame", "{frame}")
  wait(200ms)
}

// A buffalo with nothing on, paused on its first frame.
pub fn open_bare() -> BrowserTab {
  tab = open_blank_tab()
  tab.store(:local, "marks", "[]")
  tab.visit("/")
  tab.set_frame_rate(10)
  tab.type("Frame", "9")
  go_to(tab, 0)
  tab
}

// Reloads the page, and pauses on the first frame.
pub fn reopen(tab: BrowserTab) {
  tab.reload()
  tab.set_frame_rate(10)
  go_to(tab, 9)
  go_to(tab, 0)
}

pub fn camera_of(tab: BrowserTab) -> Camera {
  box = tab.bounding_box(canvas())
  Camera { size: point(box.width, box.height) }
}

pub fn pixel(tab: BrowserTab, at: Point) -> Point { camera_of(tab).to_pixel(at) }

pub fn move_to(tab: BrowserTab, at: Point) {
  target = pixel(tab, at)
  tab.point_at(canvas(), target.x, target.y)
}

// Points without pressing, and waits for the picture to catch up.
pub fn point_at(tab: BrowserTab, at: Point) {
  move_to(tab, at)
  wait(200ms)
}

pub fn point_away(tab: BrowserTab) {
  tab.hover("Red")
  wait(200ms)
}

pub fn press_key(tab: BrowserTab, key: Str) {
  tab.press(key)
  wait(200ms)
}

pub fn begin_line(tab: BrowserTab, path: [Point]) {
  move_to(tab, path[0])
  tab.pointer_down()
  for at in path[1..] { move_to(tab, at) }
}

// Presses along a path with whatever is in hand, which can be the eraser or the bucket.
pub fn draw_line(tab: BrowserTab, path: [Point]) {
  begin_line(tab, path)
  tab.pointer_up()
  wait(200ms)
}

// Picks up a crayon such as "Blue", and draws with it.
pub fn draw_in(tab: BrowserTab, color: Str, path: [Point], tip: Str = "Medium") {
  tab.click(tip)
  tab.click(color)
  draw_line(tab, path)
}

// Picks up the bucket, and presses with a color such as "Pink".
pub fn pour(tab: BrowserTab, color: Str, at: Point) {
  tab.click("Bucket")
  tab.click(color)
  draw_line(tab, [at])
}

// The color that shows at a point of the scene, such as "#f0412f".
pub fn seen_at(tab: BrowserTab, at: Point) -> Text { color_of(tab, pixel(tab, at)) }

pub fn all_seen_at(tab: BrowserTab, places: [Point]) -> List<Text> {
  places.map(at => seen_at(tab, at))
}

pub fn is_seen_at(tab: BrowserTab, color: Str, places: [Point]) -> Bool {
  places.all(at => seen_at(tab, at) == color)
}

pub fn color_of(tab: BrowserTab, target: Point) -> Text {
  color = tab.color_at(canvas(), target.x, target.y)
  "#{color.r.hex(2)}{color.g.hex(2)}{color.b.hex(2)}"
}

// How many marks the page says there are of each kind: paint, dangle, cord, bird and scenery.
pub fn counts(tab: BrowserTab) -> Text { tab.texts(css(".count")).join(" ") }

pub fn remark(tab: BrowserTab) -> Text { tab.texts(css(".remark")).join("") }

pub fn saved_marks(tab: BrowserTab) -> List<Mark> {
  json.decode<List<Mark>>(tab.stored(:local, "marks") else panic("nothing is saved"))
}

// Saves marks as another tab would. A tab that's frozen doesn't hear of it.
pub fn save_marks(tab: BrowserTab, marks: [Mark], is_heard: Bool = true) {
  tab.store(:local, "marks", json.encode(marks), is_heard: is_heard)
}
