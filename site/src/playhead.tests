import ./animal/routine { frame_count, frames_a_second }

type Step = wait(ms: u8) | play | pause | hold_still | pause_on(Frame)

test "the frame that's named is always the nearest to the pose that's shown" (
  start: Frame,
  steps: List<Step>,
) {
  var playhead = Playhead(false)
  for step in [Step.pause_on(start), Step.play] + steps {
    match step {
      :wait(ms) => playhead.advance(F64(ms) / 1000.0)
      :play => playhead.play()
      :pause => playhead.pause()
      :hold_still => playhead.hold_still()
      :pause_on(frame) => playhead.pause_on(frame)
    }

    frames_off = (playhead.pose().stance.time * F64(frames_a_second) - F64(playhead.frame)).abs()
    expect min(frames_off, F64(frame_count) - frames_off) < 0.5001
  }
}

test "it waits after a stroke and then walks on, unless it's paused" {
  is_playing = each(true, false)
  var playhead = Playhead(is_playing)
  playhead.hold_still()
  playhead.advance(1.5)
  expect playhead.frame == 0 and not playhead.is_moving()
  playhead.advance(0.2)
  expect playhead.is_moving() == is_playing and (playhead.frame > 0) == is_playing
}

test "the landscape doesn't jump back when the routine starts over, even at a pause" {
  var playhead = Playhead(false)
  playhead.pause_on(frame_count - 1)
  walked = playhead.walked()
  playhead.play()

  // The first stops just short of the end, and the second just past it.
  playhead.advance(each(0.03, 0.04))
  playhead.pause()
  expect playhead.frame == 0 and playhead.walked() == walked and walked > 0.0
}
