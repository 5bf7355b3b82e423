// Axes for whole dots, which put back exactly what they measured. Turning a dot and rounding it
// would lose a little each way. So a turn is made of three slides, each of which changes one
// coordinate by an amount that depends only on the other, and so can be taken back.
import ../geometry { Axes, no_turn }
import ./stroke { Dot, Tenths }

// Slides can only make a quarter turn well, so a greater one begins by flipping the dot over.
pub type Mount { pub readonly origin: Dot, is_flipped: Bool, sideways: F64, downward: F64 }

pub fn Mount.new(axes: Axes) -> Mount {
  claim result.origin == Dot.near(axes.origin)
  claim if axes.turn == no_turn { result.is_upright() }

  is_flipped = axes.turn.x < 0.0
  turn = if is_flipped { -axes.turn } else { axes.turn }
  Mount {
    origin: Dot.near(axes.origin),
    is_flipped,
    sideways: -turn.y / (1.0 + turn.x),
    downward: turn.y,
  }
}

pub spec fn Mount.is_upright(self) -> Bool {
  not @is_flipped and @sideways == 0.0 and @downward == 0.0
}

// Whether `to` is `from` plus `shift`. It leaves out a sum that's too great for a dot.
pub spec fn is_shifted(from: Dot, shift: Dot, to: Dot) -> Bool {
  (x, y) = (from.x + shift.x, from.y + shift.y)
  if -1_000_000 <= x <= 1_000_000 and -1_000_000 <= y <= 1_000_000 { to.x == x and to.y == y }
}

pub fn Mount.place(self, local: Dot) -> Dot {
  claim if @is_upright() { is_shifted(local, @origin, result) }

  var dot = @flip(local)
  dot.x = wrapped(dot.x + slide(dot.y, @sideways))
  dot.y = wrapped(dot.y + slide(dot.x, @downward))
  dot.x = wrapped(dot.x + slide(dot.y, @sideways))
  Dot { x: wrapped(dot.x + @origin.x), y: wrapped(dot.y + @origin.y) }
}

pub fn Mount.measure(self, at: Dot) -> Dot {
  claim @place(result) == at

  var dot = Dot { x: wrapped(at.x - @origin.x), y: wrapped(at.y - @origin.y) }
  dot.x = wrapped(dot.x - slide(dot.y, @sideways))
  dot.y = wrapped(dot.y - slide(dot.x, @downward))
  dot.x = wrapped(dot.x - slide(dot.y, @sideways))
  @flip(dot)
}

fn Mount.flip(self, dot: Dot) -> Dot {
  if @is_flipped { Dot { x: -dot.x, y: -dot.y } } else { dot }
}

fn slide(distance: Tenths, slope: F64) -> Tenths {
  claim if slope == 0.0 { result == 0 }

  (F64(distance) * slope).round().to_int_clamped(-1_000_000, 1_000_000)
}

// Clamping couldn't be taken back, so a dot that's a hundred scenes away comes round the other
// side.
fn wrapped(tenths: Int) -> Tenths {
  require -2_000_000 <= tenths <= 2_000_000

  if tenths > 1_000_000 { return tenths - 2_000_001 }
  if tenths < -1_000_000 { tenths + 2_000_001 } else { tenths }
}
