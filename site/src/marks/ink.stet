// One thing that the canvas draws for a mark, where it is in one pose.
import ../animal/parts { Part }
import ../geometry { Area, Bounds, Point, distance }
import ./layers { Layer }
import ./mark { StrokeId }
import ./old_saves { is_newer_without_turns }
import ./stroke { Crayon, Tip }

// Most strokes are just one `line`, with its fill if it has one. There are two exceptions:
// - A cord from a far leg is a `line` on that leg, and then a stretch of it is drawn again in
//   `front`.
// - Paint is a `line` for each run of its dots that's on one part. So what's poured into it is a
//   `color` of its own, which has the dots of all the runs, and draws only their fill.
pub type Form = line | front | color(runs: List<Run>)

pub data Run { part: Part, from: Int, to: Int }

pub data Ink {
  // Which of its mark's strokes it's from, and that stroke's turn.
  stroke: StrokeId,
  turn: Int,
  form: Form,
  layer: Layer,
  crayon: Crayon,
  tip: Tip,
  points: List<Point>,
  fill: Area? = none,
  // The fill's color, if it's not just a pale shade of the line's.
  poured: Crayon? = none,
}
  where match form {
    :line | :front => true
    :color(runs) => runs.all(run => 0 <= run.from <= run.to <= points.size)
  }

pub fn Ink.has_line(self) -> Bool { @form is not :color(_) }

pub fn Ink.reaches(self, targets: [Point], reach: F64) -> Bool {
  (bounds, gap) = (Bounds.around(@points), reach + @tip.width / 2.0)
  targets.filter(target => bounds.reaches(target, gap)).any(target => {
    @points.any(at => distance(at, target) <= gap) or @is_filled_at(target)
  })
}

pub fn Ink.is_filled_at(self, target: Point) -> Bool { @fill is some(fill) and fill.covers(target) }

// Whether `other` lies wholly inside this ink's fill. A run of its own line doesn't.
pub fn Ink.surrounds(self, other: Ink) -> Bool {
  @fill is some(fill)
    and fill.holds(other.points)
    and not (@form is :color(runs) and runs.any(run => @points[run.from..run.to] == other.points))
}

// An ink among those of all the marks, with the number of its own.
pub data MarkedInk { mark: Int, is_paint: Bool, ink: Ink }

pub fn MarkedInk.is_poured_paint(self) -> Bool { @is_paint and @ink.poured is not none }

pub fn MarkedInk.is_newer_than(self, other: MarkedInk) -> Bool {
  if @ink.turn == other.ink.turn {
    is_newer_without_turns(self, other)
  } else {
    @ink.turn > other.ink.turn
  }
}

// Whether this is paint's color, and `other` is a run of its line.
pub fn MarkedInk.is_color_of(self, other: MarkedInk) -> Bool {
  @ink.form is :color(_)
    and other.ink.has_line()
    and other.mark == @mark
    and other.ink.stroke == :first
}
