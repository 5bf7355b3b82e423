import ../animal/routine { frame_count }

// The highest that a bird gets above its perch, between two times.
fn highest_hop(x: F64, from: F64, to: F64, rate: F64) -> F64 {
  var bird = Bird(point(x, 205), Pose.at(from)), highest = 0.0, time = from
  while time < to {
    time += 1.0 / rate
    bird.ride(1.0 / rate, Pose.at(time))
    highest = max(highest, bird.height)
  }

  highest
}

test "a bird sits through the walk, and hops at the shake and the flop, on any screen" {
  (x, rate) = (each(270.0, 400.0), each(30.0, 144.0))
  expect highest_hop(x, 0, 10, rate) == 0.0
  expect 20.0 < highest_hop(x, 10, 14, rate) < 90.0
  expect highest_hop(x, 15.6, 17, rate) > 40.0
}

test "a bird that's in the air comes down on its perch" {
  var bird = Bird(point(380, 209), Pose.on(0))
  lying = Pose.on(540)
  bird.ride(0.02, lying)
  expect bird.is_hopping()
  for _ in 0..100 { bird.ride(0.02, lying) }
  expect not bird.is_hopping()
  expect lying.hide(:body).distance_to(point(380, 209) + bird.shift()) < 0.1
}

test "a move that takes no time carries a bird along, and doesn't make it hop" {
  var bird = Bird(point(380, 209), Pose.on(0))
  lying = Pose.on(540)
  for seconds in [0.0, 0.02] {
    bird.ride(seconds, lying)
    expect not bird.is_hopping()
    expect lying.hide(:body).distance_to(point(380, 209) + bird.shift()) < 0.1
  }
}

test "a bird is always right above its bit of the back, and on it unless it's hopping" {
  feet = Pose.on(0).hide(:body).at(12, 0)
  var bird = Bird(feet, Pose.on(0))
  for frame in 0..frame_count {
    pose = Pose.on(frame)
    bird.ride(1.0 / 30.0, pose)
    gap = feet + bird.shift() - pose.hide(:body).at(12, 0)
    expect gap.x.abs() < 0.01 and gap.y < 0.01 and (bird.is_hopping() or gap.y > -0.01)
  }
}
