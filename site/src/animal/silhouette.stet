// What each part covers in the picture. That's not quite its hide, which is what a crayon touches.
import ../geometry { Bounds, Point, curve_through, distance_to_line, encloses, point }
import ./hide { Hide }
import ./parts { Part }
import ./pose { Pose }

pub const outline_width = 7.0

// The part's dark line runs along `line`, and `patch` is filled in.
pub data Silhouette { line: List<Point>, patch: List<Point> }

pub fn Silhouette.new(part: Part, hide: Hide) -> Silhouette {
  // The top of a leg isn't drawn, so that it melts into the body and cuts off no paint there.
  if part.is_near_leg() or part.is_far_leg() {
    Silhouette { line: hide.outline(from: 3), patch: hide.outline(from: 2) }
  } else {
    Silhouette { line: hide.outline(), patch: hide.outline() }
  }
}

pub fn Silhouette.bounds(self) -> Bounds { Bounds.around(@patch).grown(outline_width / 2.0) }

pub fn Silhouette.covers(self, target: Point) -> Bool {
  encloses(@patch, target) or distance_to_line(@line, target) <= outline_width / 2.0
}

// The top of a leg, with its corners rounded off.
pub fn leg_top(hide: Hide) -> List<Point> {
  side: List<Point> = [point(4, 0), point(3, 0), point(2, 0), point(0.8, 0.04), point(0.15, 0.2)]
  around = side + [point(0, 0.5)] + side.reversed().map(at => point(at.x, 1.0 - at.y))
  curve_through(around, 4).map(at => hide.at(at.x, at.y))
}

pub fn near_leg_tops(pose: Pose) -> List<List<Point>> {
  Part.all.filter(part => part.is_near_leg()).map(leg => leg_top(pose.hide(leg)))
}
