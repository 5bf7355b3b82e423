// The buffalo's trunk and tail. It faces right.
import ../geometry { Point, ease, mix, point, progress, turn_by }
import ./hide { Hide, Rib }
import ./routine { Stance }

pub const ground = 520.0

const rump = 205.0
const neck = 715.0
const lying_drop = 104.0

// Each rib runs from the back down to the belly.
const standing_body = Hide.through(
  [
    Rib { start: point(205, 290), end: point(205, 296) },
    Rib { start: point(215, 248), end: point(213, 340) },
    Rib { start: point(250, 213), end: point(246, 383) },
    Rib { start: point(310, 203), end: point(310, 405) },
    Rib { start: point(380, 209), end: point(380, 418) },
    Rib { start: point(450, 203), end: point(450, 417) },
    Rib { start: point(520, 186), end: point(520, 407) },
    Rib { start: point(585, 194), end: point(585, 396) },
    Rib { start: point(650, 222), end: point(645, 372) },
    Rib { start: point(700, 250), end: point(695, 326) },
    Rib { start: point(715, 282), end: point(715, 288) },
  ],
  4,
)

// Where a point of the standing body has got to.
pub fn carry(at: Point, stance: Stance) -> Point {
  forward = progress(rump, neck, at.x)
  low = progress(200, 420, at.y)
  belly = 4.0 * forward * (1.0 - forward)
  down = mix(stance.rear_down, stance.front_down, ease(-0.1, 1.0, forward))

  // The haunch and the shoulder drag the hide along with their legs.
  pull = mix(stance.sway(4.7), stance.sway(0.8), forward) * (3.0 + 11.0 * low)
  bob = stance.bob(forward * 2.0 + low) * (3.0 + 3.0 * low * belly)
  breath = stance.wave(7) * (low - 0.8) * belly * (4.0 + 6.0 * down)
  shudder = point(
    stance.shudder(7.0 * (1.0 - forward)) * 6.0,
    stance.shudder(3.0 * (1.0 - forward)) * (10.0 - 14.0 * low),
  )
  spread = (at.x - 440.0) * 0.06 * low * down
  jiggle = stance.jiggle * 13.0 * (1.0 - low) * (1.0 - forward)
  at
    + point(pull + spread, down * (lying_drop + 10.0 - 16.0 * low) + bob + breath + jiggle)
    + shudder * stance.body_shaking
}

pub fn body(stance: Stance) -> Hide {
  roll = stance.shudder(0.8) * stance.body_shaking * 0.45 + stance.sway(0) * 0.07
  Hide { ..standing_body.moved(at => carry(at, stance)), roll }
}

// The same as `carry`, but for the skin, which also slides over the body.
pub fn skin_from(at: Point, trunk: Hide) -> Point {
  trunk.axes_at(standing_body.nearest_spot(at)).origin
}

const tail_radii = [10.0, 8.0, 7.0, 6.5, 7.0, 14.0, 0.5]
const tail_angles = [2.75, 2.1, 1.75, 1.62, 1.57, 1.57]
const tail_link = 31.0

pub fn tail(stance: Stance) -> Hide {
  var joint = carry(point(228, 246), stance)
  var joints: List<Point> = [joint]
  for i, angle in tail_angles {
    out = F64(i)
    swish = stance.wave(11, lag: out * 0.6) * 0.07
      + stance.shudder(3.0 + out * 0.9) * stance.body_shaking * 0.17
    lift = stance.body_shaking * 0.14 + stance.rear_down * 0.045 * out
    joint += turn_by(angle + (swish + lift) * out) * tail_link
    joints.push(joint)
  }

  Hide.tube(joints, tail_radii, 4)
}
