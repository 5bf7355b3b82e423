// Dangles and cords. A mark's dots are threaded on a hidden rope, each at its own distance from it,
// so a star on a string swings and bends but is still a star.
import ../animal/parts { Part }
import ../animal/pose { Pose }
import ../geometry { Axes, Point, distance, nearest_share }
import ./paint { Pin }
import ./rope { Air, Rope }
import ./stroke { Stroke, dot_spacing }

const shortest_link = 20.0
const most_links = 16

// Even a cord that's drawn dead straight is this much longer than the gap that it spans.
const cord_slack = 1.08

data Bead { along: F64, offset: Point }

// One of the mark's dots, and the pin that holds it to the buffalo.
pub data Tie { dot: Int, pin: Pin }

// The dots from `first` to `last`.
pub data Stretch { first: Int, last: Int }

// A cord has a `front` if just one of its ends is on a far leg.
pub type Hanging {
  pub readonly start: Tie,
  pub readonly end: Tie?,
  pub readonly front: Stretch? = none,
  rope: Rope,
  beads: List<Bead>,
}
  claim 0 <= @start.dot < @beads.size
  claim if @end is some(tie) { @start.dot < tie.dot < @beads.size }

fn thread(rope: Rope, along: F64, at: Point) -> Bead {
  Bead { along, offset: rope.axes_at(along).measure(at) }
}

// The rope runs straight from the pin to the mark's farthest point. A ring swings in one piece.
pub fn Hanging.dangle(stroke: Stroke, start: Tie, pose: Pose) -> Hanging {
  require 0 <= start.dot < stroke.dots.size
  claim identical(result.start, start) and result.end is none

  points = stroke.points()
  root = start.pin.at(pose)
  tip = points.max_by(at => distance(root, at)) else root
  links = if stroke.is_loop() {
    1
  } else {
    (distance(root, tip) / 36.0).to_int_clamped(1, most_links)
  }

  rope = Rope(List.filled_by(links + 1, i => root.mix(tip, F64(i) / F64(links))), 1)
  beads = points.map(at => thread(rope, nearest_share(root, tip, at) * F64(links), at))
  Hanging { start, end: none, rope, beads }
}

// The rope follows the mark from one tie to the other. Any dots beyond those stick out as stubs.
pub fn Hanging.cord(stroke: Stroke, start: Tie, end: Tie, front: Stretch? = none) -> Hanging {
  require 0 <= start.dot < end.dot < stroke.dots.size
  claim identical(result.start, start) and identical(result.end, some(end))

  points = stroke.points()
  knots = knots_between(points, start.dot, end.dot)
  rope = Rope(knots.map(i => points[i]), cord_slack)
  beads = List.filled_by(points.size, i => thread(rope, links_before(knots, i), points[i]))
  Hanging { start, end, front, rope, beads }
}

// A cord that has one end on a far leg comes to the front where it was first drawn over another
// part. `from` and `to` are its tied dots.
pub fn front_of_cord(touches: [Part?], from: Int, to: Int) -> Stretch? {
  require 0 <= from < to < touches.size

  // Nothing that was drawn over another part is left behind with the far leg.
  claim if touches[from] is some(one) and touches[to] is some(other) {
    leg = if one.is_far_leg() { one } else { other }
    match result {
      some(front) => one.is_far_leg() != other.is_far_leg()
        and (every i, touch in touches {
          touch is none or touch == leg or front.first <= i <= front.last
        })
      none => one.is_far_leg() == other.is_far_leg()
    }
  }

  (start, end) = (try touches[from], try touches[to])
  if start.is_far_leg() == end.is_far_leg() { return none }
  if start.is_far_leg() {
    first = try touches.find_where(touch => touch is some(part) and part != start)
    Stretch { first, last: touches.size - 1 }
  } else {
    last = try touches.find_last_where(touch => touch is some(part) and part != end)
    Stretch { first: 0, last }
  }
}

// Chooses the dots that get a knot. They're spaced as the crow flies, which keeps small curls
// whole.
fn knots_between(points: [Point], from: Int, to: Int) -> List<Int> {
  link = max(shortest_link, F64(to - from) * dot_spacing / F64(most_links))
  var knots: List<Int> = [from]
  for i in from..to {
    is_clear = distance(points[knots[knots.size - 1]], points[i]) >= link
    if is_clear and distance(points[i], points[to]) >= link / 2.0 { knots.push(i) }
  }

  // A short cord still needs a middle to sag at.
  if knots.size == 1 and to - from >= 2 { knots.push((from + to) / 2) }
  knots.push(to)
  knots
}

fn links_before(knots: [Int], dot: Int) -> F64 {
  link = knots[..knots.size - 1].find_last_where(knot => knot <= dot) else return 0.0
  F64(link) + min(F64(dot - knots[link]) / F64(knots[link + 1] - knots[link]), 1.0)
}

pub spec fn Hanging.size(self) -> Int { @beads.size }

pub fn Hanging.swing(edit self, seconds: F64, pose: Pose, air: Air) {
  claim identical(@start, old @start) and identical(@end, old @end)
  claim @has_caught_up(pose)

  @rope.swing(seconds, @start.pin.at(pose), @end.map(tie => tie.pin.at(pose)), air)
}

pub spec fn Hanging.has_caught_up(self, pose: Pose) -> Bool {
  identical(@rope.start(), @start.pin.at(pose))
    and (if @end is some(tie) { identical(@rope.end(), tie.pin.at(pose)) })
}

// A tied dot is the rope's own end. Its bead is there too, but only to within rounding.
pub fn Hanging.axes_at(self, dot: Int) -> Axes {
  axes = @bead_axes(dot)
  if dot == @start.dot { return Axes { ..axes, origin: @rope.start() } }
  if dot == @end?.dot { Axes { ..axes, origin: @rope.end() } } else { axes }
}

fn Hanging.bead_axes(self, dot: Int) -> Axes {
  axes = @rope.axes_at(@beads[dot].along)
  Axes { ..axes, origin: axes.place(@beads[dot].offset) }
}

pub fn Hanging.points(self) -> List<Point> {
  List.filled_by(@beads.size, dot => @axes_at(dot).origin)
}
