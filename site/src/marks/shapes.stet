// Paths for a crayon to follow. Those that are closed start and end at the top.
import math { tau }
import ../geometry { Point, curve_through, point }

fn polar(center: Point, turns: F64, radius: F64) -> Point {
  center + point((turns * tau).sin(), -(turns * tau).cos()) * radius
}

pub fn ring(center: Point, radius: F64) -> List<Point> {
  List.filled_by(25, i => polar(center, F64(i) / 24.0, radius))
}

pub fn spiral(center: Point, radius: F64) -> List<Point> {
  List.filled_by(65, i => polar(center, F64(i) / 24.0, radius * F64(i) / 64.0))
}

pub fn star(center: Point, radius: F64) -> List<Point> {
  List.filled_by(11, i => polar(center, F64(i) / 10.0, radius * (1.0 - F64(i % 2) * 0.52)))
}

pub fn flower(center: Point, radius: F64) -> List<Point> {
  List.filled_by(61, i => {
    turns = F64(i) / 60.0
    polar(center, turns, radius * (0.35 + 0.65 * (turns * 2.5 * tau).cos().abs()))
  })
}

pub fn flag(top: Point) -> List<Point> {
  [point(0, 0), point(15, 0), point(0, 32), point(-15, 0), point(0, 0)].map(at => top + at)
}

// Completes a shape from its right half.
fn symmetric(top: Point, half: [Point]) -> List<Point> {
  right = curve_through(half, 5)
  right.map(at => top + at) + right.reversed().map(at => top + point(-at.x, at.y))
}

pub fn bell(top: Point) -> List<Point> {
  symmetric(top, [point(0, 0), point(15, 8), point(20, 30), point(29, 46), point(0, 48)])
}

pub fn heart(top: Point) -> List<Point> {
  symmetric(top, [point(0, 0), point(14, -13), point(28, -3), point(22, 18), point(0, 40)])
}
