// Where the buffalo has got to in its routine, and whether it's moving.
import ./animal/legs { stride_length }
import ./animal/routine {
  Frame, nearest_frame, routine_seconds, stance_at, strides_a_walk, time_of,
}

// How long it waits after a stroke, in seconds, in case another is coming.
const patience = 1.6

pub var time = 0.0
pub var is_playing = not Window.matches_media("(prefers-reduced-motion: reduce)")

// The routine starts over, but the landscape goes on.
var laps = 0
var seconds_to_wait = 0.0

pub live frame: Frame = nearest_frame(@time)

pub fn walked() -> F64 {
  (F64(@laps) * strides_a_walk + stance_at(@time).strides) * stride_length
}

pub fn is_moving() -> Bool { @is_playing and @seconds_to_wait == 0.0 }

pub fn advance(seconds: F64) {
  @seconds_to_wait = max(@seconds_to_wait - seconds, 0.0)
  if not is_moving() { return }
  @time += seconds
  if @time >= routine_seconds {
    @time -= routine_seconds
    @laps += 1
  }
}

pub fn play() {
  @is_playing = true
  @seconds_to_wait = 0.0
}

// Stops for a moment, without pausing.
pub fn hold_still() {
  settle_on_frame()
  @seconds_to_wait = patience
}

pub fn pause() {
  settle_on_frame()
  @is_playing = false
}

pub fn pause_on(frame: Frame) {
  @time = time_of(frame)
  @is_playing = false
}

fn settle_on_frame() {
  is_next_lap = @frame == 0 and @time > 1.0
  if is_next_lap { @laps += 1 }
  @time = time_of(@frame)
}
