// Paths for a crayon to follow.
import math { pi, tau }
import ./geometry { Point, point, turn_by }

pub fn ring(center: Point, radius: F64) -> List<Point> {
  List.filled_by(25, i => center + turn_by(F64(i) / 24.0 * tau) * radius)
}
