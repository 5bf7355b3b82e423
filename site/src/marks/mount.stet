// Axes for whole dots, which put back exactly what they measured. Turning a dot and rounding it
// would lose a little each way. So a turn is made of three slides, each of which changes one
// coordinate by an amount that depends only on the other, and so can be taken back.
import ../geometry { Axes }
import ./stroke { Dot, Tenths }

// Slides can only make a quarter turn well, so a greater one begins by flipping the dot over.
pub type Mount { pub readonly origin: Dot, is_flipped: Bool, sideways: F64, downward: F64 }

pub fn Mount.new(axes: Axes) -> Mount {
  claim result.origin == Dot.near(axes.origin)

  is_flipped = axes.turn.x < 0.0
  turn = if is_flipped { -axes.turn } else { axes.turn }
  Mount {
    origin: Dot.near(axes.origin),
    is_flipped,
    sideways: -turn.y / (1.0 + turn.x),
    downward: turn.y,
  }
}

pub fn Mount.place(self, local: Dot) -> Dot {
  var dot = @flip(local)
  dot.x = wrapped(dot.x + slide(dot.y, @sideways))
  dot.y = wrapped(dot.y + slide(dot.x, @downward))
  dot.x = wrapped(dot.x + slide(dot.y, @sideways))
  Dot { x: wrapped(dot.x + @origin.x), y: wrapped(dot.y + @origin.y) }
}

pub fn Mount.measure(self, at: Dot) -> Dot {
  claim @place(result) == at

  var dot = Dot { x: wrapped(at.x - @origin.x), y: wrapped(at.y - @origin.y) }
  dot.x = wrapped(dot.x - slide(dot.y, @sideways))
  dot.y = wrapped(dot.y - slide(dot.x, @downward))
  dot.x = wrapped(dot.x - slide(dot.y, @sideways))
  @flip(dot)
}

fn Mount.flip(self, dot: Dot) -> Dot {
  if @is_flipped { Dot { x: -dot.x, y: -dot.y } } else { dot }
}

fn slide(distance: Tenths, slope: F64) -> Tenths {
  (F64(distance) * slope).round().to_int_clamped(-1_000_000, 1_000_000)
}

// Clamping couldn't be taken back, so a dot that's a hundred scenes away comes round the other
// side.
fn wrapped(tenths: Int) -> Tenths {
  require -2_000_000 <= tenths <= 2_000_000

  if tenths > 1_000_000 { return tenths - 2_000_001 }
  if tenths < -1_000_000 { tenths + 2_000_001 } else { tenths }
}
