// Marks on the skin, and the third rule: they return to their drawn positions on the frame where
// they were made.
import ../animal/hide { Spot }
import ../animal/parts { Part, grows_from }
import ../animal/pose { Pose }
import ../animal/routine { Frame }
import ../geometry { Axes, Point }
import ./stroke { Dot, from_tenths }

// Holds a point to the buffalo. `offset` is how far it sticks out past the edge of the hide.
pub data Pin { part: Part, spot: Spot, offset: Point }

pub fn Pin.new(part: Part, at: Point, pose: Pose) -> Pin {
  hide = pose.hide(part)
  spot = hide.nearest_spot(at)
  Pin { part, spot, offset: hide.axes_at(spot).measure(at) }
}

pub fn Pin.skin(self, pose: Pose) -> Axes { pose.hide(@part).axes_at(@spot) }

pub fn Pin.at(self, pose: Pose) -> Point { @skin(pose).place(@offset) }

// Finding the skin under a dot is never quite exact. So a dot isn't shown where its pin is. It's
// shown where it was drawn, plus however far its pin has moved from home, in whole numbers.
pub type Paint {
  pub readonly frame: Frame,
  pub readonly dots: List<Dot>,
  pub readonly pins: List<Pin>,
  homes: List<Dot>,
}
  claim @pins.size == @dots.size and @homes.size == @dots.size
  claim every i in 0..@dots.size { @homes[i] == Dot.near(@pins[i].at(Pose.on(@frame))) }

// `parts` has the part that each dot belongs to.
pub fn Paint.new(frame: Frame, dots: [Dot], parts: [Part]) -> Paint {
  require parts.size == dots.size
  claim result.frame == frame and result.dots == dots
  claim every i in 0..dots.size { result.pins[i].part == parts[i] }

  pose = Pose.on(frame)
  pins = List.filled_by(dots.size, i => Pin(parts[i], dots[i].point(), pose))
  Paint { frame, dots, pins, homes: pins.map(pin => Dot.near(pin.at(pose))) }
}

pub fn Paint.points(self, pose: Pose) -> List<Point> {
  claim result.size == @dots.size
  claim if identical(pose, Pose.on(@frame)) {
    every i in 0..@dots.size { identical(result[i], @dots[i].point()) }
  }

  List.filled_by(@dots.size, i => {
    (drawn, home, now) = (@dots[i], @homes[i], Dot.near(@pins[i].at(pose)))
    from_tenths(drawn.x + now.x - home.x, drawn.y + now.y - home.y)
  })
}

// A dot that has slipped off the buffalo belongs to the part that the line touched last. But a line
// that's mostly in the air and has both ends on one part is a wing, which that part carries.
pub fn owners(touches: [Part?]) -> List<Part> {
  claim result.size == touches.size
  claim every i in 0..touches.size { touches[i] is none or touches[i] == result[i] }
  claim if touches.count(touch => touch is none) * 2 > touches.size
      and touches[0] is some(root)
      and touches[touches.size - 1] == root {
    every i in 0..touches.size { touches[i] is not none or result[i] == root }
  }

  var owner = touches.filter_map(touch => touch).first() else panic("paint has to touch something")
  is_mostly_in_air = touches.count(touch => touch is none) * 2 > touches.size
  if is_mostly_in_air and touches[0] is some(root) and touches[touches.size - 1] == root {
    return touches.map(touch => touch else root)
  }

  var parts = List<Part>()
  for touch in touches {
    owner = touch else owner
    parts.push(owner)
  }

  parts
}

// All that a sitting shape has in the air belongs to its seat, whatever else the line brushes. But
// a blanket that reaches down onto a leg is carried by the body, and doesn't kick with the leg.
pub fn seated_owners(touches: [Part?], seat: Part) -> List<Part> {
  claim result.size == touches.size
  claim every i in 0..touches.size { touches[i] is none or touches[i] == result[i] }

  carrier = if grows_from(seat) is some(root) and touches.has(root) { root } else { seat }
  touches.map(touch => touch else carrier)
}
