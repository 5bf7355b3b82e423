// The crayon in the child's hand, and the line that it's drawing.
import ./animal/parts { Part }
import ./animal/pose { Pose }
import ./geometry { Point, distance, heading }
import ./marks/attachment { Kind }
import ./marks/examples { example }
import ./marks/stroke { Crayon, Stroke, Tip, partly_drawn }
import ./marks/worn { Worn }
import ./playback
import ./wardrobe

// A line that gets longer than this carries on as a new stroke, so no one stroke is slow to attach.
const most_dots = 1500

// The eraser has to move this far between rubs, so that a shaky tap takes only the top mark.
const rub_length = 14.0

const demonstration_seconds = 1.1

pub type Tool = crayon | eraser | bucket

type Gesture =
  | idle
  | drawing(pointer: Int, stroke: Stroke)
  // `to_strip` is the part that was pressed, until a mark is taken in place of its coat.
  | erasing(pointer: Int, last_rub: Point, to_strip: Part?)
  | pouring(pointer: Int)
  | demonstrating(strokes: List<Stroke>, share: F64)

pub var crayon = Crayon.red
pub var tip = Tip.medium
pub var tool = Tool.crayon

// Where the pointer is, while it's over the scene.
pub var hovering: Point? = none

var gesture: Gesture = :idle

// So a stroke is drawn over the pose of the frame that it will belong to.
tested claim if @gesture is not :idle { not playback.playhead.is_moving() }

pub fn pick_crayon(crayon: Crayon) {
  @crayon = crayon
  if @tool == :eraser { @tool = :crayon }
}

pub fn pick_tip(tip: Tip) {
  @tip = tip
  @tool = :crayon
}

pub fn toggle_eraser() {
  @tool = if @tool == :eraser { :crayon } else { :eraser }
}

pub fn pick_bucket() { @tool = :bucket }

// While this is true the whole scene holds still, so that a stroke belongs to one frame.
pub fn is_busy() -> Bool { @gesture is not :idle }

// What's been drawn, but isn't attached yet.
pub fn wet_strokes() -> List<Stroke> {
  match @gesture {
    :drawing(_, stroke) => [stroke]
    :demonstrating(strokes, share) => partly_drawn(strokes, share)
    :idle | :erasing(_, _, _) | :pouring(_) => []
  }
}

// The mark that a press would take.
pub fn about_to_take(at: Point, pose: Pose) -> Worn? {
  if @tool != :eraser { return none }
  match @gesture {
    :idle => wardrobe.outfit.under_eraser(at, pose)
    // A press would finish the example first.
    :demonstrating(strokes, _) => {
      var finished = copy wardrobe.outfit
      _ = finished.add_whole(playback.frame, strokes)
      finished.under_eraser(at, pose)
    }
    :drawing(_, _) | :erasing(_, _, _) | :pouring(_) => none
  }
}

// A press catches up with other tabs, so without this it could take a mark that hadn't been shown.
task catch_up_for_eraser {
  run while @tool == :eraser

  loop {
    wardrobe.catch_up()
    await Window.wait_for(["visibilitychange", "pageshow"])
  }
}

// Draws an example by itself, as if another hand held the crayon.
pub fn demonstrate(kind: Kind) {
  finish()
  playback.hold_still()
  @gesture = :demonstrating(example(kind, wardrobe.outfit.count(kind), Pose.on(playback.frame)), 0)
}

pub fn advance(seconds: F64) {
  if edit @gesture is :demonstrating(_, share) { share += seconds / demonstration_seconds }
  if @gesture is :demonstrating(_, share) and share >= 1.0 { finish() }
}

// Only one pointer draws at a time. So a palm that lands during a stroke is ignored, but one that
// lands first shuts the pen out.
pub fn press(pointer: Int, at: Point) {
  if @gesture is :demonstrating(_, _) { finish() }
  if is_busy() { return }
  playback.hold_still()
  @hovering = at
  match @tool {
    :crayon => @gesture = :drawing(pointer, Stroke.through(@crayon, @tip, [at]))
    :eraser => rub(pointer, at, Pose.on(playback.frame).part_at(at))
    :bucket => {
      @gesture = :pouring(pointer)
      wardrobe.pour(@crayon, at)
    }
  }
}

fn rub(pointer: Int, at: Point, to_strip: Part?) {
  took_mark = wardrobe.erase(at)
  @gesture = :erasing(pointer, at, if took_mark { none } else { to_strip })
}

pub fn move(pointer: Int, at: Point) {
  if is_busy() and not is_held_by(pointer) { return }
  @hovering = at
  if @gesture is :drawing(_, stroke) and stroke.dots.size >= most_dots {
    rest = Stroke.through(stroke.crayon, stroke.tip, [stroke.end()])
    finish()
    @gesture = :drawing(pointer, rest)
  }

  if edit @gesture is :drawing(_, stroke) { stroke.extend_to(at) }

  // A quick hand goes far in one move, and rubs all the way there.
  while @gesture is :erasing(_, last_rub, to_strip) and distance(last_rub, at) >= rub_length {
    rub(pointer, last_rub + heading(last_rub, at) * rub_length, to_strip)
  }
}

pub fn leave() { @hovering = none }

pub fn lift(pointer: Int) {
  if is_held_by(pointer) { finish() }
}

fn is_held_by(pointer: Int) -> Bool {
  match @gesture {
    :drawing(holder, _) | :erasing(holder, _, _) | :pouring(holder) => holder == pointer
    :idle | :demonstrating(_, _) => false
  }
}

// Ends the gesture, and keeps what it drew. Call this before changing the frame or the outfit.
pub fn finish() {
  match replace(edit @gesture, :idle) {
    :drawing(_, stroke) => wardrobe.add(stroke)
    :demonstrating(strokes, _) => wardrobe.add_whole(strokes)
    :erasing(_, _, some(part)) => wardrobe.strip(part)
    :idle | :erasing(_, _, none) | :pouring(_) => {}
  }
}
