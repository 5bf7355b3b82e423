expect [act_on(0), act_on(299), act_on(300), act_on(419), act_on(420), act_on(659)]
  == [:walk, :walk, :shake, :shake, :rest, :rest]

expect nearest_frame(21.999) == 0

test "a frame's time leads back to that frame" {
  for frame in 0..frame_count { expect nearest_frame(time_of(frame)) == frame }
}

test "the buffalo only does what the act says" {
  for frame in 0..frame_count {
    (act, stance) = (act_on(frame), stance_at(time_of(frame)))
    if stance.walking > 0.0 { expect act == :walk }
    if stance.head_shaking + stance.body_shaking > 0.0 { expect act == :shake }
    if stance.front_down + stance.rear_down > 0.0 { expect act == :rest }
  }
}

test "it kneels before its rump drops, and lifts its rump first" {
  for time in [15.6, 20.7] {
    expect stance_at(time).front_down > stance_at(time).rear_down + 0.9
  }
}
