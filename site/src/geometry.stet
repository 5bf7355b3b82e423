// Points and curves, in the scene's units, where y grows downward. camera.stet says how much shows.
import vectors

pub type Point = vectors.Vec2<F64>

pub fn point(x: F64, y: F64) -> Point { vectors.vec2(x, y) }

// A rotation is kept as the unit vector that it turns the x axis to.
pub const no_turn = point(1, 0)

pub fn turn_by(angle: F64) -> Point { point(angle.cos(), angle.sin()) }

pub fn unturn(offset: Point, turn: Point) -> Point { offset.rotate(point(turn.x, -turn.y)) }

pub fn heading(from: Point, to: Point) -> Point { (to - from).normalize() else no_turn }

pub fn distance(a: Point, b: Point) -> F64 { (b - a).length() }

// An origin and a rotation, against which something can be measured and later put back.
pub data Axes { origin: Point, turn: Point = no_turn }

pub fn Axes.place(self, local: Point) -> Point { @origin + local.rotate(@turn) }

pub fn Axes.measure(self, at: Point) -> Point { unturn(at - @origin, @turn) }

pub fn mix(from: F64, to: F64, share: F64) -> F64 { from + (to - from) * share }

// How far `value` has got from `from` to `to`, as a share from 0 to 1.
pub fn progress(from: F64, to: F64, value: F64) -> F64 {
  ((value - from) / (to - from)).clamp(0.0, 1.0)
}

// The same, but it starts and stops gently.
pub fn ease(from: F64, to: F64, value: F64) -> F64 {
  share = progress(from, to, value)
  share * share * (3.0 - 2.0 * share)
}

// How far along a segment its nearest point to `target` is, from 0 to 1.
pub fn nearest_share(from: Point, to: Point, target: Point) -> F64 {
  span = to - from
  if span.length_squared() == 0.0 { return 0.0 }
  ((target - from).dot(span) / span.length_squared()).clamp(0.0, 1.0)
}

// How far `target` is from a line that's drawn through the points.
pub fn distance_to_line(points: [Point], target: Point) -> F64 {
  var least = F64.infinity()
  for i, to in points {
    from = points[max(i - 1, 0)]
    least = min(least, distance(from.mix(to, nearest_share(from, to, target)), target))
  }

  least
}

// A Catmull-Rom curve through all the keys, with `steps` segments from each to the next.
pub fn curve_through(keys: [Point], steps: Int) -> List<Point> {
  last = keys.last() else return []
  var curve = List<Point>()
  for i in 0..keys.size - 1 {
    (from, to) = (keys[i], keys[i + 1])
    leaving = (to - keys[max(i - 1, 0)]) / 2.0
    arriving = (keys[min(i + 2, keys.size - 1)] - from) / 2.0
    square = (to - from) * 3.0 - leaving * 2.0 - arriving
    cube = (from - to) * 2.0 + leaving + arriving
    for step in 0..steps {
      t = F64(step) / F64(steps)
      curve.push(from + (leaving + (square + cube * t) * t) * t)
    }
  }

  curve.push(last)
  curve
}

pub data Bounds { low: Point, high: Point }

pub fn Bounds.around(points: [Point]) -> Bounds {
  first = points.first() else point(0, 0)
  var bounds = Bounds { low: first, high: first }
  for at in points {
    bounds = Bounds { low: bounds.low.min(at), high: bounds.high.max(at) }
  }

  bounds
}

pub fn Bounds.center(self) -> Point { @low.mix(@high, 0.5) }

pub fn Bounds.longer_side(self) -> F64 { (@high - @low).max_abs_component() }

pub fn Bounds.reaches(self, target: Point, reach: F64) -> Bool {
  distance(target.max(@low).min(@high), target) <= reach
}

pub fn Bounds.grown(self, reach: F64) -> Bounds {
  Bounds { low: @low - point(reach, reach), high: @high + point(reach, reach) }
}

pub fn Bounds.union(self, other: Bounds) -> Bounds {
  Bounds { low: @low.min(other.low), high: @high.max(other.high) }
}

pub fn Bounds.overlaps(self, other: Bounds) -> Bool {
  @low.x <= other.high.x
    and other.low.x <= @high.x
    and @low.y <= other.high.y
    and other.low.y <= @high.y
}

// A point is inside a closed line that goes round it, however many times, as the canvas fills it.
// Then the line crosses a ray from the point more often one way than the other.
pub fn encloses(outline: [Point], target: Point) -> Bool {
  var turns = 0
  for i, from in outline {
    to = outline[(i + 1) % outline.size]
    if (from.y > target.y) == (to.y > target.y) { continue }
    if target.x < mix(from.x, to.x, progress(from.y, to.y, target.y)) {
      turns += if to.y > from.y { 1 } else { -1 }
    }
  }

  turns != 0
}

// The inside of a closed line. Most points are settled without following the line, since they're
// either beyond its bounds, or nearer to their center than `room`, within which all is inside.
pub type Area { pub readonly edge: List<Point>, pub readonly bounds: Bounds, room: F64 }

pub fn Area.new(take edge: List<Point>) -> Area {
  bounds = Bounds.around(edge)
  center = bounds.center()
  var room = if encloses(edge, center) { F64.infinity() } else { 0.0 }
  for i, from in edge {
    to = edge[(i + 1) % edge.size]
    room = min(room, distance(from.mix(to, nearest_share(from, to, center)), center))
  }

  Area { edge, bounds, room }
}

// Its bounds themselves are outside it, so an area only holds what's narrower, and never itself.
pub fn Area.covers(self, target: Point) -> Bool {
  @bounds.low.x < target.x < @bounds.high.x
    and @bounds.low.y < target.y < @bounds.high.y
    and (distance(@bounds.center(), target) < @room or encloses(@edge, target))
}

pub fn Area.holds(self, points: [Point]) -> Bool { points.all(at => @covers(at)) }

// How much it covers, as the canvas fills it, so a line that crosses itself or goes round twice
// counts each place once. It's added up in rows that are 1 high, which is exact for a simple shape
// whose corners are on whole numbers.
pub fn Area.size(self) -> F64 {
  var rows = List.filled(@row_at(@bounds.high.y), List<(F64, Int)>())
  for i, from in @edge {
    to = @edge[(i + 1) % @edge.size]
    for row in @row_at(min(from.y, to.y))..@row_at(max(from.y, to.y)) {
      x = mix(from.x, to.x, progress(from.y, to.y, @bounds.low.y + F64(row) + 0.5))
      rows[row].push((x, if to.y > from.y { 1 } else { -1 }))
    }
  }

  rows.sum(crossings => width_inside(crossings.sorted_by(((x, _)) => x)))
}

fn Area.row_at(self, y: F64) -> Int { (y - @bounds.low.y).round().to_int_clamped() }

// Each crossing is where the edge cuts a row, from left to right, and 1 or -1 for which way it
// goes.
fn width_inside(crossings: [(F64, Int)]) -> F64 {
  var width = 0.0, turns = 0
  for i, (x, way) in crossings {
    if turns != 0 { width += x - crossings[i - 1].0 }
    turns += way
  }

  width
}
