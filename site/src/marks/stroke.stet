// One line of crayon, as the child drew it.
import json { Json }
import ../geometry { Area, Point, distance, heading, point }

pub table Crayon | label: Str | color: Literal {
  red            | "Red"      | "#f0412f"
  orange         | "Orange"   | "#ff922b"
  yellow         | "Yellow"   | "#ffd92e"
  green          | "Green"    | "#37c45f"
  teal           | "Teal"     | "#2fd6d0"
  blue           | "Blue"     | "#2563eb"
  purple         | "Purple"   | "#9333ea"
  pink           | "Pink"     | "#ff7ac0"
  white          | "White"    | "#ffffff"
  black          | "Black"    | "#221d26"
}

pub table Tip | label: Str | width: F64 {
  thin        | "Thin"     | 6.0
  medium      | "Medium"   | 11.0
  thick       | "Thick"    | 22.0
}

// Dots are whole tenths of a unit. So they're saved exactly, and adding to them never rounds.
pub type Tenths = Int where -1_000_000 <= it <= 1_000_000
pub data Dot { x: Tenths, y: Tenths }

// `poured` is the color that the bucket has filled it with. A newer stroke has a greater `turn`,
// whichever mark it's in. old_saves.stet deals with saves that have no turns.
pub data Stroke { crayon: Crayon, tip: Tip, dots: List<Dot>, poured: Crayon? = none, turn: Int = 0 }
  where dots.size >= 1

pub Crayon is Json
pub Tip is Json
pub Dot is Json
pub Stroke is Json

// Dots are evenly spaced, so a mark is judged the same however fast it was drawn.
pub const dot_spacing = 4.0

fn tenths(units: F64) -> Tenths { (units * 10.0).round().to_int_clamped(-1_000_000, 1_000_000) }

pub fn Dot.near(at: Point) -> Dot { Dot { x: tenths(at.x), y: tenths(at.y) } }

pub fn from_tenths(x: Int, y: Int) -> Point { point(F64(x) / 10.0, F64(y) / 10.0) }

pub fn Dot.point(self) -> Point { from_tenths(@x, @y) }

pub fn Stroke.through(crayon: Crayon, tip: Tip, path: [Point]) -> Stroke {
  require path.size >= 1

  var stroke = Stroke { crayon, tip, dots: [Dot.near(path[0])] }
  for at in path { stroke.extend_to(at) }
  stroke
}

pub fn Stroke.end(self) -> Point { @dots[@dots.size - 1].point() }

pub fn Stroke.extend_to(edit self, pointer: Point) {
  target = Dot.near(pointer).point()
  while distance(@end(), target) >= dot_spacing {
    next = Dot.near(@end() + heading(@end(), target) * dot_spacing)
    @dots.push(next)
  }
}

pub fn Stroke.points(self) -> List<Point> { @dots.map(dot => dot.point()) }

pub fn Stroke.moved(self, move: fn(Dot) -> Dot) -> Stroke {
  Stroke { crayon: @crayon, tip: @tip, dots: @dots.map(move), poured: @poured, turn: @turn }
}

// How near the middle of the line has to come to something to touch it. It allows for a near miss.
pub fn Stroke.reach(self) -> F64 { @tip.width / 2.0 + 6.0 }

// Whether it's wider or higher than `size`.
pub fn Stroke.is_larger_than(self, size: Tenths) -> Bool {
  spread(@dots.map(dot => dot.x)) > size or spread(@dots.map(dot => dot.y)) > size
}

fn spread(places: [Tenths]) -> Int { (places.max() else 0) - (places.min() else 0) }

fn Stroke.length(self) -> F64 { F64(@dots.size - 1) * dot_spacing }

fn Stroke.gap(self) -> F64 { distance(@dots[0].point(), @end()) }

// Whether the line from one dot to another comes back to its start, and goes somewhere first.
fn Stroke.closes(self, first: Int, last: Int) -> Bool {
  gap = distance(@dots[first].point(), @dots[last].point())
  gap < 18.0 and F64(last - first) * dot_spacing > gap * 4.0 + 20.0
}

pub fn Stroke.ends_meet(self) -> Bool { @closes(0, @dots.size - 1) }

// A crayon often runs on past its start, so this many dots at each end, or 40 units, can be spare.
const longest_overrun = 10

// The first and last dots of the loop, with as few as possible left off, or none if it's open.
pub fn Stroke.loop_ends(self) -> (Int, Int)? {
  spec end = @dots.size - 1
  claim if result is some((first, last)) {
    0 <= first <= 10 and end - 10 <= last <= end and @closes(first, last)
  }

  claim if result is none {
    every first in 0..=10 {
      every last in end - 10..=end { last < first or not @closes(first, last) }
    }
  }

  for left_off in 0..=min(longest_overrun * 2, @dots.size - 1) {
    for first in max(left_off - longest_overrun, 0)..=min(left_off, longest_overrun) {
      last = @dots.size - 1 - (left_off - first)
      if @closes(first, last) { return (first, last) }
    }
  }

  none
}

pub fn Stroke.is_loop(self) -> Bool { @loop_ends() is not none }

pub fn Stroke.is_winding(self) -> Bool { @length() > @gap() * 2.5 }

pub fn Stroke.is_straight(self) -> Bool { @length() <= @gap() * 1.2 }

// The stroke as it was drawn, before anything was poured into it.
pub fn Stroke.line(self) -> Stroke { Stroke { ..self, poured: none } }

// Whether two strokes are the same but for what's been poured into them.
pub fn Stroke.is_same_line(self, other: Stroke) -> Bool {
  @crayon == other.crayon and @tip == other.tip and @dots == other.dots and @turn == other.turn
}

// What's inside its loop when the dots are at `points`, which leaves out any overrun.
pub fn Stroke.inside(self, points: [Point]) -> Area? {
  require points.size == @dots.size

  if @loop_ends() is some((first, last)) { return Area(points[first..last + 1]) }

  // Rounding can part ends that only just met, as a shape is picked up. It keeps its color.
  if @poured is none { none } else { Area(points) }
}

// What's filled in, like a shape cut from paper. A long loop is hollow until it's poured into.
pub fn Stroke.cutout(self, points: [Point]) -> Area? {
  if @poured is none and @length() >= 700.0 { none } else { @inside(points) }
}

// How much its loop covers as it was drawn, in halves of a square tenth. That's a whole number, so
// two shapes that are alike come out equal, wherever they lie.
pub fn Stroke.area(self) -> Int {
  tenths = @dots.map(dot => point(F64(dot.x - @dots[0].x), F64(dot.y - @dots[0].y)))
  area = @inside(tenths) else return 0
  (area.size() * 2.0).round().to_int_clamped()
}

pub fn Stroke.fill(self) -> Area? { @cutout(@points()) }

// As much of the strokes as there is once `share` of all their dots have been drawn.
pub fn partly_drawn(strokes: [Stroke], share: F64) -> List<Stroke> {
  var left = (F64(strokes.sum(stroke => stroke.dots.size)) * share).to_int_clamped()
  var drawn = List<Stroke>()
  for stroke in strokes {
    if left <= 0 { break }
    drawn.push(Stroke { ..stroke, dots: stroke.dots[..min(left, stroke.dots.size)] })
    left -= stroke.dots.size
  }

  drawn
}
