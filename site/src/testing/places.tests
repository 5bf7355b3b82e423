// Finds places on the buffalo for a test to look at.
import ../animal/parts { Part }
import ../animal/pose { Pose }
import ../geometry { Point, point }
import ../marks/paint { Pin }

// Plain hide on the body, the head and the near front leg, on the first frame.
pub const flank = point(430, 300)
pub const cheek = point(728, 295)
pub const shin = point(535, 470)

// The ends of the horns.
pub const left_tip = point(570, 100)
pub const right_tip = point(886, 100)

// Open air, above the rump.
pub const above_rump = point(260, 85)

// Where a bit of skin that's at `at` on the first frame has got to.
pub fn carried(part: Part, at: Point, pose: Pose) -> Point { Pin(part, at, Pose.on(0)).at(pose) }

// A pixel on an edge is a blend of two colors. So a test looks only where something is true all
// round the point, for `margin` units each way.
fn is_true_round(at: Point, margin: F64, is_true: fn(Point) -> Bool) -> Bool {
  corners = [point(-1, -1), point(1, -1), point(-1, 1), point(1, 1)]
  corners.all(corner => is_true(at + corner * margin))
}

// Whether a part is all round a point, even if a nearer one hides it there.
pub fn is_well_inside(pose: Pose, part: Part, at: Point) -> Bool {
  is_true_round(at, 3, near => pose.hide(part).spot_under(near) is not none)
}

// Whether a part is seen all round a point.
pub fn is_well_on(pose: Pose, part: Part, at: Point) -> Bool {
  is_true_round(at, 5, near => pose.part_at(near) == part)
}

// Whether a point is clear of a part and its dark line, or well behind a nearer part.
pub fn is_clear_of(pose: Pose, part: Part, at: Point) -> Bool {
  pose.hide(part).distance_to(at) > 5.5 or is_true_round(at, 3, near => {
    pose.part_at(near) is some(seen)
      and seen.depth > part.depth
      and pose.hide(seen).nearest_spot(at).along > 2.0
  })
}

// Whether no part but this one is near a point.
pub fn is_clear_of_others(pose: Pose, part: Part, at: Point) -> Bool {
  Part.all.all(other => other == part or pose.hide(other).distance_to(at) > 8.0)
}
