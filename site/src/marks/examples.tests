import ../animal/routine { frame_count }
import ./attachment { choose }
import ./contact { measure }

test "each example is of its own kind, on every frame" {
  set_time_limit(120s)
  (kind, turns) =
    each((Kind.skin, 6), (Kind.dangle, 3), (Kind.cord, 2), (Kind.bird, 4), (Kind.scenery, 2))
  var wrong = List<(Int, Int, Kind)>()
  for frame in 0..frame_count {
    pose = Pose.on(frame)
    for turn in 0..turns {
      got = choose(measure(example(kind, turn, pose)[0], pose)).kind()
      if got != kind { wrong.push((turn, frame, got)) }
    }
  }

  expect wrong == []
}
