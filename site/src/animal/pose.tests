import ../geometry { distance, point }
import ./routine { frame_count, routine_seconds }

fn sole(pose: Pose, leg: Part) -> Point { pose.hide(leg).at(pose.hide(leg).length(), 0.5) }

const all_legs = Part.all.filter(part => part.is_far_leg() or part.is_near_leg())

test "the part that's touched is the one in front" {
  pose = Pose.on(0)
  expect pose.part_at(point(420, 300)) == Part.body
  expect pose.part_at(point(700, 280)) == Part.head
  expect pose.part_at(point(282, 370)) == Part.near_hind_leg
  expect pose.part_at(point(605, 480)) == Part.far_front_leg
}

test "a point just off the hide only touches it with some reach" {
  pose = Pose.on(0)
  expect pose.part_at(point(380, 203)) is none
  expect pose.part_at(point(380, 203), reach: 8.0) == Part.body
}

test "the routine ends in the pose that it began with" {
  (first, last) = (Pose.at(0), Pose.at(routine_seconds))
  for part in Part.all {
    ending = last.hide(part).outline()
    for i, at in first.hide(part).outline() { expect distance(at, ending[i]) < 0.001 }
  }
}

test "on every frame, each part has all its ribs, and they're all within the scene" {
  first = Pose.on(0)
  for frame in 0..frame_count {
    pose = Pose.on(frame)
    for part in Part.all {
      expect pose.hide(part).ribs.size == first.hide(part).ribs.size
      for at in pose.hide(part).outline() { expect 80.0 < at.x < 960.0 and 20.0 < at.y < 540.0 }
    }
  }
}

test "at least two hooves are planted, and they keep pace with the ground" {
  for frame in 0..300 {
    (before, after) = (Pose.on(frame), Pose.on(frame + 1))
    slide = point((before.stance.strides - after.stance.strides) * legs.stride_length, 0)
    expect all_legs.count(leg => distance(sole(before, leg) + slide, sole(after, leg)) < 0.01) >= 2
  }
}

test "the body's skin never slides under the top of a leg" {
  spot = Pose.on(0).hide(:body).nearest_spot(point(each(282.0, 560.0), 316))
  for frame in 0..frame_count {
    pose = Pose.on(frame)
    expect pose.part_at(pose.hide(:body).axes_at(spot).origin) == Part.body
  }
}
