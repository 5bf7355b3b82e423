import ../geometry { Bounds, Point, distance, nearest_share, point }
import ./routine { frame_count, routine_seconds }

fn sole(pose: Pose, leg: Part) -> Point { pose.hide(leg).at(pose.hide(leg).length(), 0.5) }

const all_legs = Part.all.filter(part => part.is_far_leg() or part.is_near_leg())

test "the part that's touched is the one in front" {
  pose = Pose.on(0)
  expect pose.part_at(point(420, 300)) == Part.body
  expect pose.part_at(point(700, 280)) == Part.head
  expect pose.part_at(point(282, 370)) == Part.near_hind_leg
  expect pose.part_at(point(605, 480)) == Part.far_front_leg
}

test "a point just off the hide only touches it with some reach" {
  pose = Pose.on(0)
  expect pose.part_at(point(380, 203)) is none
  expect pose.part_at(point(380, 203), reach: 8.0) == Part.body
}

test "the routine ends in the pose that it began with" {
  (first, last) = (Pose.at(0), Pose.at(routine_seconds))
  for part in Part.all {
    ending = last.hide(part).outline()
    for i, at in first.hide(part).outline() { expect distance(at, ending[i]) < 0.001 }
  }
}

test "on every frame, each part has all its ribs, and they're all within the scene" {
  first = Pose.on(0)
  for frame in 0..frame_count {
    pose = Pose.on(frame)
    for part in Part.all {
      expect pose.hide(part).ribs.size == first.hide(part).ribs.size
      for at in pose.hide(part).outline() { expect 80.0 < at.x < 960.0 and 20.0 < at.y < 540.0 }
    }
  }
}

test "at least two hooves are planted, and they keep pace with the ground" {
  for frame in 0..300 {
    (before, after) = (Pose.on(frame), Pose.on(frame + 1))
    slide = point((before.stance.strides - after.stance.strides) * legs.stride_length, 0)
    expect all_legs.count(leg => distance(sole(before, leg) + slide, sole(after, leg)) < 0.01) >= 2
  }
}

test "the body's skin never slides under the top of a leg" {
  spot = Pose.on(0).hide(:body).nearest_spot(point(each(282.0, 560.0), 316))
  for frame in 0..frame_count {
    pose = Pose.on(frame)
    expect pose.part_at(pose.hide(:body).axes_at(spot).origin) == Part.body
  }
}

fn distance_to_edge(outline: [Point], at: Point) -> F64 {
  var least = F64.infinity()
  for i, from in outline {
    to = outline[(i + 1) % outline.size]
    least = min(least, distance(from.mix(to, nearest_share(from, to, at)), at))
  }

  least
}

// A canvas fills each point that the line winds round, even twice, as it does on a folded leg.
fn is_filled(outline: [Point], at: Point) -> Bool {
  var windings = 0
  for i, from in outline {
    to = outline[(i + 1) % outline.size]
    side = (to - from).cross(at - from)
    if from.y <= at.y < to.y and side > 0.0 { windings += 1 }
    if to.y <= at.y < from.y and side < 0.0 { windings -= 1 }
  }

  windings != 0
}

// The claims about what's under a dot all rest on `spot_under`, and the canvas goes by the outline.
test "a part is found under a point just where its outline is filled, give or take a unit" {
  set_time_limit(120s)
  part = each(Part.all)
  var wrong = List<(Int, Point, Bool)>()
  for frame in 0..frame_count by 7 {
    hide = Pose.on(frame).hide(part)
    outline = hide.outline()
    bounds = Bounds.around(outline)
    for i in 0..400 {
      share = point(F64(i % 20), F64(i / 20)) / 17.0 - point(0.05, 0.05)
      at = bounds.low + (bounds.high - bounds.low) * share
      is_found = hide.spot_under(at) is not none
      if is_found != is_filled(outline, at) and distance_to_edge(outline, at) > 1.0 {
        wrong.push((frame, at, is_found))
      }
    }
  }

  expect wrong == []
}

// The claims about a near miss all rest on `distance_to`.
test "a point outside a part is as far from it as from its outline, all the way round" (
  frame: Frame,
  part: Part,
  place: u16,
  x: u8,
  y: u8,
) {
  hide = Pose.on(frame).hide(part)
  outline = hide.outline()
  at = outline[Int(place) % outline.size] + point(F64(x) - 128.0, F64(y) - 128.0) / 4.0
  if hide.spot_under(at) is none {
    expect hide.distance_to(at).is_near(distance_to_edge(outline, at), 0.001)
  }
}
