// The buffalo's legs. The gait says where each hoof is, and the knee bends to reach it.
import math { pi }
import ../geometry { Point, distance, ease, heading, mix, point, progress, turn_by }
import ./body { carry, ground, skin_from }
import ./hide { Hide, Rib, ribs_around }
import ./routine { Stance }

pub const stride_length = 125.0

// The share of each stride for which a hoof is on the ground.
const planted_share = 0.65
const half_step = stride_length * planted_share / 2.0
const hip_height = 352.0
const bone_length = 75.0
const hoof_height = 26.0

// `lead` is how far through its stride the leg is when the buffalo stands still.
pub data Leg { hip_x: F64, lead: F64, is_front: Bool, floor: F64 = ground }

pub const near_hind = Leg { hip_x: 282, lead: 0, is_front: false }
pub const far_hind = Leg { hip_x: 290, lead: 0.5, is_front: false, floor: ground - 8.0 }
pub const near_front = Leg { hip_x: 560, lead: 0.62, is_front: true }
pub const far_front = Leg { hip_x: 580, lead: 0.12, is_front: true, floor: ground - 8.0 }

// How far ahead of the hip a hoof is, and how high it's lifted, from 0 to 1.
fn step(strides: F64) -> (F64, F64) {
  phase = strides.floor_mod(1.0)
  if phase < planted_share { return (half_step - phase * stride_length, 0.0) }
  swing = progress(planted_share, 1, phase)
  (mix(-half_step, half_step, ease(0, 1, swing)), (swing * pi).sin())
}

// `bend` is 1 for a knee that points forward, and -1 for a hock, which points back.
fn knee_between(hip: Point, ankle: Point, bend: F64) -> Point {
  half = distance(hip, ankle) / 2.0
  out = max(bone_length * bone_length - half * half, 16.0).sqrt()
  hip.mix(ankle, 0.5) - heading(hip, ankle).perpendicular() * (out * bend * 0.85)
}

pub fn Leg.hide(self, stance: Stance, trunk: Hide) -> Hide {
  (down, bend) = if @is_front { (stance.front_down, 1.0) } else { (stance.rear_down, -1.0) }
  (ahead, lift) = step(stance.strides + @lead)
  standing = point(@hip_x + ahead, @floor - hoof_height - lift * 24.0)
  tucked = point(@hip_x - bend * 24.0, @floor - 13.0)
  ankle = standing.mix(tucked, down)
  sole = ankle + turn_by(pi / 2.0 + lift * 0.7 + bend * down * 1.5) * hoof_height
  hip = carry(point(@hip_x, hip_height), stance)
  knee = knee_between(hip, ankle, bend)

  // The top of the leg is carried by the body, so that the two skins don't slide apart there.
  top = Rib {
    start: skin_from(point(@hip_x - 56.0, 322), trunk),
    end: skin_from(point(@hip_x + 56.0, 322), trunk),
  }

  joints = [
    top.start.mix(top.end, 0.5),
    hip.mix(knee, 0.35),
    knee,
    knee.mix(ankle, 0.55),
    ankle,
    sole,
  ]
  var ribs = ribs_around(joints, [56.0, 44.0, 26.0, 19.0, 21.0, 25.0])
  ribs[0] = top
  Hide.through(ribs, 4)
}
