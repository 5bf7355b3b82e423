// A little mark that stands on the back. It's moved about but never turned, so it stays upright.
import ../animal/pose { Pose }
import ../geometry { Point, point }
import ./paint { Pin }
import ./rope { gravity }

// The back bobs more slowly than this in a walk, and faster in a shake or a flop.
const jolt_speed = 95.0

pub type Bird { perch: Pin, drawn_at: Point, perch_at: Point, height: F64 = 0.0, climb: F64 = 0.0 }
  claim @height >= 0.0

pub fn Bird.new(feet: Point, pose: Pose) -> Bird {
  Bird { perch: Pin(:body, feet, pose), drawn_at: feet, perch_at: feet }
}

pub fn Bird.ride(edit self, seconds: F64, pose: Pose) {
  // It never sinks below its perch.
  claim @height >= 0.0

  perch_at = @perch.at(pose)
  drop = perch_at.y - @perch_at.y
  @perch_at = perch_at

  // A move that takes no time carries the bird along, and doesn't jolt it.
  if seconds == 0.0 { return }
  if @height == 0.0 {
    if drop.abs() <= jolt_speed * seconds + 0.01 { return }

    // Neighbors hop to different heights, so that a row of birds doesn't move as one.
    @climb = 330.0 + @drawn_at.x.sin() * 60.0
  }

  @climb -= gravity * seconds
  height = @height + drop + @climb * seconds
  @height = if height > 0.0 { height } else { 0.0 }
}

// How far the whole bird is from where it was drawn.
pub fn Bird.shift(self) -> Point { @perch_at - @drawn_at - point(0, @height) }

pub fn Bird.is_hopping(self) -> Bool { @height > 0.0 }
