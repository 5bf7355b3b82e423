// What the child has drawn. How it's attached isn't kept here, since that follows from the rest.
import json { Json }
import ../animal/routine { Frame }
import ./stroke { Stroke }

// A later stroke that belongs to a mark, such as a bird's wing or a flag on a cord. Its dots are
// measured from one dot of the mark's first stroke, as that's attached. `knows_seats` is false only
// in the saves that old_saves.stet mends, so make a trimming with `Trimming.new`.
pub data Trimming { dot: Int, stroke: Stroke, knows_seats: Bool = false }

pub fn Trimming.new(dot: Int, take stroke: Stroke) -> Trimming {
  Trimming { dot, stroke, knows_seats: true }
}

pub data Mark { frame: Frame, stroke: Stroke, trimmings: List<Trimming> = [] }
  where trimmings.all(trimming => 0 <= trimming.dot < stroke.dots.size)

// One of a mark's strokes.
pub type StrokeId = first | trimming(index: Int)

// It's greater for a stroke that became part of the mark later.
pub fn StrokeId.order(self) -> Int {
  match self {
    :first => -1
    :trimming(index) => index
  }
}

pub fn Mark.stroke_at(self, id: StrokeId) -> edit Stroke {
  match id {
    :first => @stroke
    :trimming(index) => @trimmings[index].stroke
  }
}

pub fn Mark.newest_turn(self) -> Int {
  claim @stroke.turn <= result and (every trimming in @trimmings { trimming.stroke.turn <= result })

  var newest = @stroke.turn
  for trimming in @trimmings { newest = max(newest, trimming.stroke.turn) }
  newest
}

pub Trimming is Json
pub Mark is Json
