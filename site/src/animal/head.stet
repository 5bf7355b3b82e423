// The buffalo's head, which it keeps turned toward the child, with its horns and ears.
import ../geometry { Axes, Point, point, turn_by }
import ./body { carry }
import ./hide { Hide, Rib }
import ./routine { Stance }

// As the child sees them.
pub table Side | sign: F64 {
  left         | -1.0
  right        | 1.0
}

pub fn Side.mirror(self, at: Point) -> Point { point(at.x * @sign, at.y) }

// The shapes below are measured from these axes, whose origin is between the eyes.
pub fn axes(stance: Stance) -> Axes {
  toss = stance.shudder(0) * stance.head_shaking
  droop = point(0, stance.bob(2.6) * 4.0 + stance.dozing * 26.0 - stance.front_down * 14.0)
  Axes {
    origin: carry(point(728, 272), stance) + droop + point(toss * 7.0, 0),
    turn: turn_by(toss * 0.24 + stance.sway(1.5) * 0.045 + stance.dozing * 0.15),
  }
}

fn level(y: F64, half_width: F64) -> Rib {
  Rib { start: point(-half_width, y), end: point(half_width, y) }
}

const face_shape = Hide.through(
  [
    level(-80, 2), level(-72, 36), level(-45, 62), level(-5, 68), level(40, 55), level(76, 61),
    level(104, 45), level(115, 2),
  ],
  4,
)

const horn_shape = Hide.tube(
  [
    point(30, -52), point(84, -68), point(134, -88), point(163, -128), point(158, -172),
    point(130, -204),
  ],
  [24.0, 23.0, 20.0, 15.0, 9.0, 1.0],
  4,
)

const ear_shape = Hide.tube(
  [point(0, 0), point(24, 0), point(50, 2), point(72, 1), point(88, -2)],
  [9.0, 14.0, 21.0, 15.0, 1.0],
  3,
)

pub fn face(stance: Stance) -> Hide {
  head = axes(stance)
  face_shape.moved(at => head.place(at))
}

pub fn horn(side: Side, stance: Stance) -> Hide {
  head = axes(stance)
  horn_shape.moved(at => head.place(side.mirror(at)))
}

pub fn ear(side: Side, stance: Stance) -> Hide {
  head = axes(stance)
  flap = stance.shudder(1.6) * stance.head_shaking * 0.5 * side.sign
  twitch = max(stance.wave(5, lag: side.sign), 0.0).powi(60) * 0.4
  hinge = Axes {
    origin: point(52, -24),
    turn: turn_by(0.28 + flap - twitch + stance.bob(3.6) * 0.07 + stance.dozing * 0.4),
  }

  ear_shape.moved(at => head.place(side.mirror(hinge.place(at))))
}
