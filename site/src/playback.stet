// Where the buffalo has got to in its routine, and whether it's moving.
import ./legs { stride_length }
import ./routine { Frame, nearest_frame, routine_seconds, stance_at, strides_a_walk, time_of }

pub var time = 0.0
pub var is_playing = not Window.matches_media("(prefers-reduced-motion: reduce)")

// The routine starts over, but the landscape goes on.
var laps = 0

pub live frame: Frame = nearest_frame(@time)

pub fn walked() -> F64 {
  (F64(@laps) * strides_a_walk + stance_at(@time).strides) * stride_length
}

pub fn advance(seconds: F64) {
  if not @is_playing { return }
  @time += seconds
  if @time >= routine_seconds {
    @time -= routine_seconds
    @laps += 1
  }
}

pub fn play() { @is_playing = true }

pub fn pause() {
  settle_on_frame()
  @is_playing = false
}

pub fn pause_on(frame: Frame) {
  @time = time_of(frame)
  @is_playing = false
}

fn settle_on_frame() {
  is_next_lap = @frame == 0 and @time > 1.0
  if is_next_lap { @laps += 1 }
  @time = time_of(@frame)
}
