// What the buffalo does, and when. Everything here follows from the time alone, so any frame can be
// visited again and looks just as it did.
import math { tau }
import ../geometry { ease, progress }

pub const frames_a_second = 30
pub const frame_count = 660
pub const routine_seconds = F64(frame_count) / F64(frames_a_second)

pub type Frame = Int where 0 <= it < frame_count

pub fn time_of(frame: Frame) -> F64 { F64(frame) / F64(frames_a_second) }

pub fn nearest_frame(time: F64) -> Frame {
  (time * F64(frames_a_second)).round().to_int_clamped(0, frame_count) % frame_count
}

pub table Act | label: Str | doing: Str   | first_frame: Frame {
  walk        | "Walk"     | "walking"    | 0
  shake       | "Shake"    | "shaking"    | 300
  rest        | "Lie down" | "lying down" | 420
}

pub fn act_on(frame: Frame) -> Act {
  Act.all.last_where(act => act.first_frame <= frame) else :walk
}

// The walk is a whole number of strides, so it ends with the hooves where they began.
pub const strides_a_walk = 8.0

// How the buffalo holds itself. Each amount runs from 0 to 1, unless it says otherwise.
pub data Stance {
  // In seconds, from the start of the routine.
  time: F64,
  // How many strides it has taken.
  strides: F64,
  walking: F64,
  // A shake begins at the head, and travels back to the tail.
  head_shaking: F64,
  body_shaking: F64,
  // As cattle do, it lies down front end first, and gets up back end first.
  front_down: F64,
  rear_down: F64,
  // The wobble after the rump lands, from -1 to 1.
  jiggle: F64,
  dozing: F64,
}

const flop_start = 15.7
const flop_end = 16.15

pub fn stance_at(time: F64) -> Stance {
  // The rump isn't lowered. It falls.
  flop = progress(flop_start, flop_end, time).powi(2)
  since_flop = max(time - flop_end, 0.0)
  Stance {
    time,
    strides: strides_by(time),
    walking: progress(0, 1, time) - progress(9, 10, time),
    head_shaking: ease(10.4, 10.9, time) - ease(12.2, 13.1, time),
    body_shaking: ease(10.9, 11.6, time) - ease(12.9, 13.8, time),
    front_down: ease(14.2, 15.5, time) - ease(20.7, 21.8, time),
    rear_down: flop - ease(19.8, 20.8, time),
    jiggle: (since_flop * 20.0).sin() * (1.0 - progress(0, 1.1, since_flop)).powi(2),
    dozing: ease(16.9, 17.9, time) - ease(19.2, 19.8, time),
  }
}

// The sum of `walking` so far, which speeds up for a second, holds for eight and slows for one.
fn strides_by(time: F64) -> F64 {
  starting = progress(0, 1, time).powi(2) / 2.0
  cruising = progress(1, 9, time) * 8.0
  stopping = (1.0 - (1.0 - progress(9, 10, time)).powi(2)) / 2.0
  (starting + cruising + stopping) / 9.0 * strides_a_walk
}

// A sine wave that fits the routine a whole number of times, so that there's no jump at its end.
pub fn Stance.wave(self, cycles: Int, lag: F64 = 0.0) -> F64 {
  (@time / routine_seconds * F64(cycles) * tau - lag).sin()
}

pub fn Stance.shudder(self, lag: F64) -> F64 { @wave(77, lag: lag) }

pub fn Stance.sway(self, lag: F64) -> F64 { (@strides * tau - lag).sin() * @walking }

pub fn Stance.bob(self, lag: F64) -> F64 { (@strides * 2.0 * tau - lag).sin() * @walking }
