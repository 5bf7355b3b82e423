// The country that the buffalo walks through. Nearer things slide past faster.
import browser
import ../animal/body { ground }
import ../geometry { Bounds, Point, point }
import ./pen { Pen, line, oval, patch }

const horizon = 452.0

// `walked` is how far the ground has slid to the left.
pub fn draw(pen: Pen, seen: Bounds, walked: F64) {
  sky(pen, seen)
  scatter(seen, walked * 0.05, 430, (x, luck) => cloud(pen, point(x, 50.0 + luck * 120.0)))
  hills(pen, seen, walked * 0.1, 150, "#cfe3dc")
  hills(pen, seen, walked * 0.22 + 900.0, 70, "#b5d5bd")
  scatter(seen, walked * 0.45, 520, (x, luck) => tree(pen, point(x, horizon), 95.0 + luck * 60.0))
  band(pen, seen, horizon, "#c3d888")
  band(pen, seen, ground - 34.0, "#ecd9a4")
  band(pen, seen, ground + 28.0, "#a9c96f")
  scatter(
    seen,
    walked * 0.7,
    120,
    (x, luck) => tuft(pen, point(x, 468.0 + luck * 14.0), 11, "#a3c06a"),
  )
  scatter(
    seen,
    walked,
    95,
    (x, luck) => oval(pen, point(x, 496.0 + luck * 44.0), point(7, 3), "#dbc48a"),
  )
  scatter(
    seen,
    walked * 1.2,
    85,
    (x, luck) => tuft(pen, point(x, 560.0 + luck * 30.0), 19, "#82ab52"),
  )
  oval(pen, point(450, ground - 2.0), point(290, 15), "rgb(110 80 30 / 0.2)")
}

// A number from 0 to 1 that looks random, and is always the same for the same seed.
fn luck_of(seed: F64) -> F64 { ((seed * 12.9898).sin() * 43758.5453).floor_mod(1.0) }

// Calls `place` for each of an endless row of things that's in view, or nearly so.
fn scatter(seen: Bounds, slid: F64, spacing: F64, place: fn(F64, F64)) {
  first = ((seen.low.x + slid) / spacing).floor().to_int_clamped() - 1
  last = ((seen.high.x + slid) / spacing).ceil().to_int_clamped()
  for i in first..=last {
    place((F64(i) + luck_of(F64(i)) * 0.6) * spacing - slid, luck_of(F64(i) + spacing))
  }
}

fn sky(pen: Pen, seen: Bounds) {
  wash = pen.create_linear_gradient(0, -60, 0, horizon)
  wash.add_color_stop(0, "#bfe3f0")
  wash.add_color_stop(0.75, "#fdf3d8")
  pen.fill_style = wash
  pen.fill_rect(seen.low.x, seen.low.y, seen.high.x - seen.low.x, seen.high.y - seen.low.y)
  oval(pen, point(150, 92), point(62, 62), "rgb(255 246 205 / 0.5)")
  oval(pen, point(150, 92), point(42, 42), "#ffeaa0")
}

fn band(pen: Pen, seen: Bounds, top: F64, color: Str) {
  pen.fill_style = color
  pen.fill_rect(seen.low.x, top, seen.high.x - seen.low.x, seen.high.y - top)
}

fn cloud(pen: Pen, at: Point) {
  color = "#fbfdf9"
  line(pen, [at - point(52, 0), at + point(52, 0)], color, 30)
  oval(pen, at + point(-18, -15), point(28, 26), color)
  oval(pen, at + point(22, -10), point(22, 20), color)
}

fn hills(pen: Pen, seen: Bounds, slid: F64, height: F64, color: Str) {
  var ridge: List<Point> = [point(seen.high.x, horizon + 1.0), point(seen.low.x, horizon + 1.0)]
  var x = seen.low.x
  while x < seen.high.x + 10.0 {
    rise = 0.6 + ((x + slid) / 130.0).sin() * 0.28 + ((x + slid) / 57.0).sin() * 0.14
    ridge.push(point(x, horizon - height * rise))
    x += 10.0
  }

  patch(pen, ridge, color)
}

fn tree(pen: Pen, root: Point, height: F64) {
  (fork, crown) = (root - point(0, height * 0.5), root - point(0, height))
  line(pen, [root, fork, crown - point(20, 0), fork, crown + point(24, 0)], "#a9a584", 6)
  oval(pen, crown, point(height * 0.55, 15), "#9cc497")
  oval(pen, crown - point(6, 13), point(height * 0.34, 14), "#9cc497")
}

fn tuft(pen: Pen, root: Point, height: F64, color: Str) {
  blades = [point(-0.5, -0.7), point(0, 0), point(0.05, -1), point(0, 0), point(0.6, -0.65)]
  line(pen, blades.map(tip => root + tip * height), color, height / 6.0)
}
