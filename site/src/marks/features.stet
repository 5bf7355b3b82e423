// A bird that's drawn as a plain loop is lent a beak, an eye, a wing and a tail.
import ../animal/pose { Pose }
import ../geometry { Bounds, Point, distance, distance_to_line, encloses, point, turn_by, unturn }
import ./worn { Worn }

pub const tail_width = 6.0
pub const eye_radius = 5.5

pub type Feature =
  | tail(List<Point>)
  | beak(List<Point>)
  | wing(center: Point, radii: Point, tilt: F64)
  | eye(Point)

pub fn Feature.covers(self, target: Point) -> Bool {
  match self {
    :tail(points) => distance_to_line(points, target) <= tail_width / 2.0
    :beak(corners) => encloses(corners, target)
    :wing(center, radii, tilt) => {
      offset = unturn(target - center, turn_by(tilt))
      point(offset.x / radii.x, offset.y / radii.y).length() <= 1.0
    }
    :eye(center) => distance(center, target) <= eye_radius
  }
}

// What a mark is lent, from back to front.
pub fn lent_features(worn: Worn, pose: Pose) -> List<Feature> {
  :bird(bird) = worn.hold else return []
  if not worn.mark.stroke.is_loop() { return [] }

  outline = worn.points(pose)
  center = Bounds.around(outline).center()
  front = outline.max_by(at => at.x - at.y * 0.25) else return []
  rear = outline.min_by(at => at.x) else return []
  edge = point(worn.mark.stroke.tip.width / 2.0, 0)

  // Each feature gives way if the child draws their own there.
  added = worn.mark.trimmings.flat_map(trimming => worn.place(trimming, pose).points())
  (eye, wing) = (center.mix(front, 0.45) - point(0, 4), center.mix(rear, 0.3) + point(0, 3))
  var lent = List<Feature>()
  if is_clear(rear, added) {
    lent.push(:tail([rear + point(-14, -13), rear, rear + point(-17, -2)]))
  }

  if is_clear(front, added) {
    lent.push(:beak([point(-2, -6), point(13, 1), point(-1, 6)].map(at => front + edge + at)))
  }

  wing_radii = point(0.42, 0.24) * distance(center, rear)
  if is_clear(wing, added, reach: wing_radii.x) {
    flap = if bird.is_hopping() { 0.9 + (bird.shift().y * 0.25).sin() * 0.6 } else { -0.3 }
    lent.push(:wing(wing, wing_radii, flap))
  }

  if is_clear(eye, added) { lent.push(:eye(eye)) }
  lent
}

// A feature needs 12 units of room, or as much as it can `reach` if that's more.
fn is_clear(place: Point, added: [Point], reach: F64 = 0.0) -> Bool {
  added.all(at => distance(at, place) > max(reach, 12.0))
}
