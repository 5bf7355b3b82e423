// A piece of scenery stays put, unless it becomes part of another mark. There are two ways:
// - A fill takes in the pieces that are wholly inside it. Otherwise a face that's drawn round its
//   eyes would hide them.
// - A new mark picks up the small pieces that it touches. So a star that's drawn before its string
//   waits in the air until the string comes.
import ../animal/pose { Pose }
import ../geometry { Area, Bounds }
import ./attachment { Kind }
import ./inking { inks }
import ./joining { largest_trimming }
import ./stroke { Stroke }
import ./touch { reaches }
import ./worn { Worn }

const largest_load = 200.0

// The strokes of one piece, where they lie.
pub type Strokes = List<Stroke>

// A fill that takes in scenery. If it's poured, it says into which kind of mark.
pub data Intake { fill: Area?, poured_into: Kind? = none }

pub fn Intake.takes(self, worn: Worn, pose: Pose) -> Bool {
  claim if result { worn.kind() == :scenery }
  claim if result and @poured_into is some(kind) and kind != :scenery {
    every stroke in strokes_of(worn, pose) {
      every dot in stroke.dots {
        every other in stroke.dots { dot.x - other.x <= 4000 and dot.y - other.y <= 4000 }
      }
    }
  }

  if not is_scenery_in(@fill, worn, pose) { return false }

  // A poured shape can be large enough to hold grass, which only joins scenery.
  @poured_into is none | some(:scenery)
    or not strokes_of(worn, pose).any(stroke => stroke.is_larger_than(largest_trimming))
}

pub fn is_scenery_in(fill: Area?, worn: Worn, pose: Pose) -> Bool {
  worn.kind() == :scenery
    and fill is some(area)
    and strokes_of(worn, pose).all(stroke => area.holds(stroke.points()))
}

// Removes the pieces that a fill takes in, and returns them.
pub fn take_in(edit marks: List<Worn>, intake: Intake, pose: Pose) -> List<Strokes> {
  claim identical(marks, (old marks).filter(worn => not intake.takes(worn, pose)))
  claim marks.count(worn => intake.takes(worn, pose)) == 0
  claim marks.size == (old marks).size - (old marks).count(worn => intake.takes(worn, pose))

  inside = marks.filter(worn => intake.takes(worn, pose))
  marks.retain(worn => not intake.takes(worn, pose))
  inside.map(worn => strokes_of(worn, pose))
}

// The same for a fill that belongs to the mark at `host`, which mustn't take in itself. This also
// returns where that mark is afterward.
pub fn take_in_round(
  edit marks: List<Worn>,
  host: Int,
  intake: Intake,
  pose: Pose,
) -> (Int, List<Strokes>) {
  // The host is where it's said to be, and no mark but scenery goes.
  claim 0 <= result.0 < marks.size and identical(marks[result.0], (old marks)[host])
  claim every i, before in old marks {
    i == host
      or before.kind() == :scenery
      or (any j in 0..marks.size { j != result.0 and identical(marks[j], before) })
  }

  // No more go than the fill takes in, and none of those is left but the host.
  claim 0 <= (old marks).size - marks.size <= (old marks).count(worn => intake.takes(worn, pose))
  claim every i, worn in marks { i == result.0 or not intake.takes(worn, pose) }

  var newer = marks.split_off(host + 1)
  own = marks.remove(host)
  pieces = take_in(edit marks, intake, pose) + take_in(edit newer, intake, pose)
  place = marks.size
  marks.push(own)
  marks.append(newer)
  (place, pieces)
}

// Removes the pieces that a new mark's stroke picks up, and returns them.
pub fn pick_up(edit marks: List<Worn>, stroke: Stroke, pose: Pose) -> List<Strokes> {
  in_air = stroke.points().filter(at => pose.part_at(at) is none)
  var pieces = List<Strokes>()
  while marks.find_where(
    worn => is_portable(worn, pose) and reaches(worn, in_air, stroke.reach(), pose)
  ) is some(i) {
    pieces.push(strokes_of(marks.remove(i), pose))
  }

  pieces
}

fn is_portable(worn: Worn, pose: Pose) -> Bool {
  worn.kind() == :scenery
    and Bounds.around(inks(worn, pose).flat_map(ink => ink.points)).longer_side() <= largest_load
}

fn strokes_of(worn: Worn, pose: Pose) -> Strokes {
  [worn.mark.stroke] + worn.mark.trimmings.map(trimming => worn.place(trimming, pose))
}
