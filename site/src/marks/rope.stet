// A chain of knots that swings under gravity. Dangles and cords are both drawn around one.
import ../animal/body { ground }
import ../geometry { Axes, Point, distance, heading, point }

pub const gravity = 1500.0

const floor = ground + 4.0
const longest_step = 1.0 / 240.0

// Dragging the timeline can move a horn across the scene at once, which mustn't fling the rope.
const top_speed = 1100.0

// `wind` pushes to the right, and `drag` is the share of its speed that a knot loses in a second.
pub data Air { wind: F64, drag: F64 }

data Knot { at: Point, velocity: Point }

pub type Rope { knots: List<Knot>, links: List<F64> }
  claim @links.size >= 1 and @knots.size == @links.size + 1

// Each link is `slack` times as long as the gap that it starts in.
pub fn Rope.new(path: [Point], slack: F64) -> Rope {
  require path.size >= 2

  // Without a nudge, a rope that's drawn straight up would balance there.
  knots = path.map(at => Knot { at, velocity: point(-40, 0) })
  Rope { knots, links: List.filled_by(path.size - 1, i => distance(path[i], path[i + 1]) * slack) }
}

pub fn Rope.start(self) -> Point { @knots[0].at }

pub fn Rope.end(self) -> Point { @knots[@links.size].at }

// Where the rope is, `along` links from its start, and which way it runs there.
pub fn Rope.axes_at(self, along: F64) -> Axes {
  i = along.to_int_clamped(0, @links.size - 1)
  share = along - F64(i)
  Axes {
    origin: @knots[i].at.mix(@knots[i + 1].at, share),
    turn: heading(point(0, 0), @way_at(i).mix(@way_at(i + 1), share)),
  }
}

fn Rope.way_at(self, i: Int) -> Point {
  heading(@knots[max(i - 1, 0)].at, @knots[min(i + 1, @links.size)].at)
}

// Lets time pass, while the rope's start moves to `start`, and its end to `end` if that's tied.
pub fn Rope.swing(edit self, seconds: F64, start: Point, end: Point?, air: Air) {
  claim identical(@start(), start)
  claim if end is some(at) { identical(@end(), at) }

  steps = (seconds / longest_step).ceil().to_int_clamped(0, 240)
  (old_start, old_end) = (@start(), @end())
  for step in 1..=steps {
    share = F64(step) / F64(steps)
    @step(
      seconds / F64(steps),
      old_start.mix(start, share),
      end.map(at => old_end.mix(at, share)),
      air,
    )
  }

  @carry_to(start, end)
}

// Moves the rope, just as it hangs, until its ends are in place. If time has passed then they're
// already there, but for rounding.
fn Rope.carry_to(edit self, start: Point, end: Point?) {
  last = @links.size
  start_shift = start - @start()
  end_shift = end.map(at => at - @end()) else start_shift
  for i in 1..=last {
    @knots[i].at = above_floor(@knots[i].at + start_shift.mix(end_shift, F64(i) / F64(last)))
  }

  @knots[0].at = start
  if end is some(at) { @knots[last].at = at }
}

// Each knot flies freely, the links pull it back, and its velocity is whatever move is left.
fn Rope.step(edit self, seconds: F64, start: Point, end: Point?, air: Air) {
  push = point(air.wind, gravity) * seconds
  var places = @knots.map(knot => knot.at + (knot.velocity + push) * seconds)
  for _ in 0..3 { tighten(edit places, @links, start, end) }
  for i in 0..@knots.size {
    velocity = (places[i] - @knots[i].at) / seconds
    drag = if places[i].y >= floor { 14.0 } else { air.drag }
    kept = min(1.0 - drag * seconds, top_speed / max(velocity.length(), 1.0))
    @knots[i] = Knot { at: places[i], velocity: velocity * kept }
  }
}

fn tighten(edit places: List<Point>, links: [F64], start: Point, end: Point?) {
  places[0] = start
  for i, length in links {
    excess = heading(places[i], places[i + 1]) * (distance(places[i], places[i + 1]) - length)
    share = if i == 0 { 0.0 } else { 0.5 }
    places[i] = above_floor(places[i] + excess * share)
    places[i + 1] = above_floor(places[i + 1] - excess * (1.0 - share))
  }

  places[0] = start
  if end is some(at) { places[links.size] = at }
}

// A knot skids a little as it lands, so that a rope which comes straight down folds over.
fn above_floor(at: Point) -> Point {
  if at.y <= floor { at } else { point(at.x - (at.y - floor) * 0.05, floor) }
}
