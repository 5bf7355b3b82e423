// The crayon in the child's hand, and the line that it's drawing.
import ./geometry { Point }
import ./playback
import ./stroke { Crayon, Stroke, Tip }
import ./wardrobe

// A line that gets longer than this carries on as a new stroke, so no one stroke is slow to attach.
const most_dots = 1500

type Gesture = idle | drawing(pointer: Int, stroke: Stroke)

pub var crayon = Crayon.red
pub var tip = Tip.medium

// Where the pointer is, while it's over the scene.
pub var hovering: Point? = none

var gesture: Gesture = :idle

pub fn pick_crayon(crayon: Crayon) { @crayon = crayon }

pub fn pick_tip(tip: Tip) { @tip = tip }

// While this is true the whole scene holds still, so that a stroke belongs to one frame.
pub fn is_busy() -> Bool { @gesture is not :idle }

// What's been drawn, but isn't attached yet.
pub fn wet_strokes() -> List<Stroke> {
  match @gesture {
    :drawing(_, stroke) => [stroke]
    :idle => []
  }
}

// Only one pointer draws at a time, so that a resting palm does no harm.
pub fn press(pointer: Int, at: Point) {
  if is_busy() { return }
  playback.hold_still()
  @hovering = at
  @gesture = :drawing(pointer, Stroke.through(@crayon, @tip, [at]))
}

pub fn move(pointer: Int, at: Point) {
  if is_busy() and not is_held_by(pointer) { return }
  @hovering = at
  if @gesture is :drawing(_, stroke) and stroke.dots.size >= most_dots {
    end = stroke.end()
    finish()
    press(pointer, end)
  }

  if edit @gesture is :drawing(_, stroke) { stroke.extend_to(at) }
}

pub fn leave() { @hovering = none }

pub fn lift(pointer: Int) {
  if is_held_by(pointer) { finish() }
}

fn is_held_by(pointer: Int) -> Bool { @gesture is :drawing(holder, _) and holder == pointer }

// Ends the gesture, and keeps what it drew. Call this before changing the frame or the outfit.
pub fn finish() {
  match replace(edit @gesture, :idle) {
    :drawing(_, stroke) => wardrobe.add(stroke)
    :idle => {}
  }
}
