// Chooses the mark that a new stroke joins, if there is one.
import ../animal/pose { Pose }
import ../geometry { Bounds }
import ./contact { is_leg_sized, measure }
import ./inking { inks }
import ./stroke { Stroke }
import ./touch { reaches, reaches_without_color }
import ./worn { Worn }

const leg_spread = 18.0

// In tenths of a unit, as dots are, so that a line of just this size is never rounded past it.
pub const largest_trimming = 4000

// A child draws one thing in several strokes. So a stroke that misses the buffalo joins a mark that
// it touches. A bird's legs join the bird although they touch the back, and so does what's on it.
pub fn host_for(marks: [Worn], newcomer: Worn, pose: Pose) -> Int? {
  spec drawn = newcomer.mark.stroke
  spec is_on_bird = any worn in marks { is_bird_round(worn, drawn, pose) }
  claim if result is some(host) { 0 <= host < marks.size }
  claim if is_on_bird { result is some(host) and marks[host].kind() == :bird }

  // Otherwise, what touches the buffalo joins only a bird, and is either a bird or a short leg.
  claim if result is some(host) and newcomer.kind() != :scenery and not is_on_bird {
    marks[host].kind() == :bird
      and (newcomer.kind() == :bird
        or (measure(drawn, pose).stands_on_back
          and Bounds.around(drawn.points()).longer_side() <= 34.0))
  }

  // What's in the air and as large as grass joins only scenery.
  claim if result is some(host)
      and newcomer.kind() == :scenery
      and marks[host].kind() != :scenery
      and not is_on_bird {
    every dot in drawn.dots {
      every other in drawn.dots { dot.x - other.x <= 4000 and dot.y - other.y <= 4000 }
    }
  }

  stroke = newcomer.mark.stroke
  if marks.find_last_where(worn => is_bird_round(worn, stroke, pose)) is some(bird) { return bird }

  points = stroke.points()
  if newcomer.kind() == :scenery { return host_in_air(marks, stroke, pose) }

  // A short leg can be mostly on the hide, and so not be a bird by itself.
  is_short_leg = is_leg_sized(stroke) and measure(stroke, pose).stands_on_back
  is_leg = (newcomer.kind() == :bird or is_short_leg)
    and not stroke.is_loop()
    and points.any(at => pose.part_at(at) is none)
  if not is_leg { return none }
  marks.find_last_where(worn => worn.kind() == :bird and reaches(worn, points, leg_spread, pose))
}

// Whether a mark is a bird, and the stroke is wholly inside one of its fills.
pub fn is_bird_round(worn: Worn, stroke: Stroke, pose: Pose) -> Bool {
  worn.kind() == :bird
    and inks(worn, pose).any(ink => ink.fill is some(fill) and fill.holds(stroke.points()))
}

// The newest mark that the stroke touches, though something as large as grass or a horizon only
// joins scenery. A poured sky is behind everything, so scenery's color alone is the last resort.
fn host_in_air(marks: [Worn], stroke: Stroke, pose: Pose) -> Int? {
  // No other mark has a better claim to the stroke, and no newer one has as good a claim.
  claim match result {
    some(host) => 0 <= host < marks.size
      and rank(marks[host], stroke, pose) > 0
      and (every i, worn in marks {
        if i > host {
          rank(worn, stroke, pose) < rank(marks[host], stroke, pose)
        } else {
          rank(worn, stroke, pose) <= rank(marks[host], stroke, pose)
        }
      })
    none => every worn in marks { rank(worn, stroke, pose) == 0 }
  }

  (points, reach) = (stroke.points(), stroke.reach())
  is_landscape = stroke.is_larger_than(largest_trimming)
  var last_resort: Int? = none
  for i, worn in reverse marks {
    invariant every j in i..marks.size {
      rank(marks[j], stroke, pose) <= if last_resort is some(found) and j <= found { 1 } else { 0 }
    }

    invariant if last_resort is some(found) {
      i <= found < marks.size and rank(marks[found], stroke, pose) == 1
    }

    is_scenery = worn.kind() == :scenery
    if (is_scenery or not is_landscape) and reaches(worn, points, reach, pose) {
      if not is_scenery or reaches_without_color(worn, points, reach, pose) { return i }
      if last_resort is none { last_resort = i }
    }
  }

  last_resort
}

// This is 0 for a mark that the stroke can't join, 1 for scenery that it touches only by poured
// color, and 2 for any other.
spec fn rank(worn: Worn, stroke: Stroke, pose: Pose) -> Int {
  if not reaches(worn, stroke.points(), stroke.reach(), pose) { return 0 }
  if worn.kind() != :scenery {
    return if stroke.is_larger_than(4000) { 0 } else { 2 }
  }

  if reaches_without_color(worn, stroke.points(), stroke.reach(), pose) { 2 } else { 1 }
}
