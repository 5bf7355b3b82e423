// Where the buffalo has got to in its routine, and whether it's moving.
import ./animal/legs { stride_length }
import ./animal/pose { Pose }
import ./animal/routine {
  Frame, nearest_frame, routine_seconds, stance_at, strides_a_walk, time_of,
}

// How long it waits after a stroke, in seconds, in case another is coming.
const patience = 1.6

pub type Playhead {
  pub readonly is_playing: Bool,
  // The frame that the page names, and that a new mark belongs to.
  pub readonly frame: Frame = 0,
  time: F64 = 0.0,
  // The routine starts over, but the landscape goes on.
  laps: Int = 0,
  seconds_to_wait: F64 = 0.0,
}
  // It only ever stops on a whole frame.
  claim @is_moving() or identical(@time, time_of(@frame))

pub fn Playhead.new(is_playing: Bool) -> Playhead { Playhead { is_playing } }

pub fn Playhead.is_moving(self) -> Bool { @is_playing and @seconds_to_wait == 0.0 }

pub fn Playhead.pose(self) -> Pose {
  // Whenever the buffalo is still, it's in the very pose of the frame that's named.
  claim @is_moving() or identical(result, Pose.on(@frame))

  Pose.at(@time)
}

pub fn Playhead.walked(self) -> F64 {
  (F64(@laps) * strides_a_walk + stance_at(@time).strides) * stride_length
}

pub fn Playhead.advance(edit self, seconds: F64) {
  claim @is_playing == old @is_playing
  claim @is_playing or @frame == old @frame

  if @seconds_to_wait > 0.0 { @seconds_to_wait = max(@seconds_to_wait - seconds, 0.0) }
  if not @is_moving() { return }
  @time += seconds
  if @time >= routine_seconds {
    @time -= routine_seconds
    @laps += 1
  }

  @frame = nearest_frame(@time)
}

pub fn Playhead.play(edit self) {
  claim @is_moving() and @frame == old @frame

  @is_playing = true
  @seconds_to_wait = 0.0
}

// Stops for a moment, without pausing.
pub fn Playhead.hold_still(edit self) {
  claim not @is_moving() and @is_playing == old @is_playing and @frame == old @frame

  @settle_on_frame()
  @seconds_to_wait = patience
}

pub fn Playhead.pause(edit self) {
  claim not @is_playing and @frame == old @frame

  @settle_on_frame()
  @is_playing = false
}

pub fn Playhead.pause_on(edit self, frame: Frame) {
  claim not @is_playing and @frame == frame

  @frame = frame
  @time = time_of(frame)
  @is_playing = false
}

fn Playhead.settle_on_frame(edit self) {
  is_next_lap = @frame == 0 and @time > 1.0
  if is_next_lap { @laps += 1 }
  @time = time_of(@frame)
}
