// Measures how a stroke meets the buffalo, which is all that `attachment.choose` goes by.
import ../animal/parts { Part }
import ../animal/pose { Pose }
import ../geometry { Bounds, Point }
import ./attachment { Contact }
import ./seat { base_of, seat_of }
import ./stroke { Stroke }

const largest_bird = 115.0
const longest_bird_leg = 34.0

// Without `can_sit`, even a closed shape is measured as if it didn't sit.
pub fn measure(stroke: Stroke, pose: Pose, can_sit: Bool = true) -> Contact {
  claim result.touches.size == stroke.dots.size

  // A dot touches the part that it's drawn on, and no part that's out of its reach.
  claim every i, dot in stroke.dots {
    every part: Part {
      if pose.shows(part, dot.point()) { result.touches[i] == part }
    }
  }

  claim every i, dot in stroke.dots {
    if result.touches[i] is some(part) {
      pose.shows(part, dot.point()) or pose.hide(part).distance_to(dot.point()) <= stroke.reach()
    }
  }

  seat = if can_sit { seat_of(stroke, pose) } else { none }
  points = stroke.points()
  feet = lowest(stroke)
  footing: List<Point> = if seat is none { [feet] } else { base_of(stroke) }
  stands_on_back =
    could_be_bird(stroke) and footing.any(at => is_top_of_back(at, stroke.reach(), pose))

  // A near miss counts where the child was aiming, which is at the ends and at a bird's feet. The
  // ends of a shape that sits are only where it happened to begin.
  touches = List.filled_by(points.size, i => {
    is_aimed =
      seat is none and (i == 0 or i == points.size - 1 or (stands_on_back and points[i] == feet))
    pose.part_at(points[i], reach: if is_aimed { stroke.reach() } else { stroke.tip.width / 2.0 })
  })

  Contact {
    touches,
    stands_on_back,
    is_loop: stroke.is_loop(),
    is_winding: stroke.is_winding(),
    seat,
  }
}

pub fn lowest(stroke: Stroke) -> Point { stroke.points().max_by(at => at.y) else stroke.end() }

// A straight line is a string, unless it's short enough to be the leg of a bird that's just begun.
fn could_be_bird(stroke: Stroke) -> Bool {
  limit = if stroke.is_straight() { longest_bird_leg } else { largest_bird }
  Bounds.around(stroke.points()).longer_side() <= limit
}

pub fn is_leg_sized(stroke: Stroke) -> Bool {
  Bounds.around(stroke.points()).longer_side() <= longest_bird_leg
}

fn is_top_of_back(at: Point, reach: F64, pose: Pose) -> Bool {
  spot = pose.hide(:body).nearest_spot(at)
  pose.part_at(at, reach: reach) == :body and spot.across < 0.15 and spot.along > 5.0
}
