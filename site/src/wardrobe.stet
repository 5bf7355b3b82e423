// The outfit that's on the page, and the ways to change it.
import storage
import extra/undo { History }
import ./animal/parts { Part }
import ./animal/pose { Pose }
import ./geometry { Point }
import ./marks/attachment { Kind }
import ./marks/coats { Coats }
import ./marks/examples { example }
import ./marks/mark { Mark }
import ./marks/old_saves { brought_up_to_date }
import ./marks/outfit { Outcome, Outfit }
import ./marks/rope { Air }
import ./marks/stroke { Crayon, Stroke }
import ./playback
import ./words { Remark, remark_on, remark_on_pour }

// All that's saved of an outfit, and that Undo brings back.
pub data Look { marks: List<Mark>, coats: Coats }

pub var outfit = Outfit()
pub var history = History<Look>.new(max_steps: 100)
pub var remark = Remark { grumble: "Please don't draw on me." }

live saved = storage.slot("marks", List<Mark>(), on.outside_change: follow_other_tab())
live saved_coats = storage.slot("coats", Coats(), on.outside_change: follow_other_coats())

// On a first visit the buffalo already wears a few examples, to show what the page is for.
task get_dressed {
  @outfit.coats = @saved_coats.value
  if @saved.found is some(marks) {
    @outfit.change_into(marks.map(brought_up_to_date))
  } else {
    for kind in [Kind.skin, Kind.dangle, Kind.cord, Kind.bird] {
      _ = @outfit.add_whole(0, example(kind, 0, Pose.on(0)))
    }
  }
}

// The history has to go, or Undo would throw away what was drawn in the other tab.
fn follow_other_tab() {
  @outfit.change_into(@saved.value.map(brought_up_to_date))
  @history.clear()
}

fn follow_other_coats() {
  @outfit.coats = @saved_coats.value
  @history.clear()
}

// A tab that was frozen hasn't heard what the others have saved.
pub fn catch_up() {
  @saved.read_again()
  @saved_coats.read_again()
}

// Every change starts here.
fn newest_look() -> Look {
  catch_up()
  Look { marks: @outfit.marks(), coats: @outfit.coats }
}

pub fn add(stroke: Stroke) {
  before = newest_look()
  record(before, describe(@outfit.add(playback.frame, stroke)))
}

pub fn add_whole(strokes: [Stroke]) {
  before = newest_look()
  record(before, describe(@outfit.add_whole(playback.frame, strokes)))
}

fn describe(outcome: Outcome) -> Remark {
  match outcome {
    :made(kind) | :joined(kind) => remark_on(outcome, @outfit.count(kind))
  }
}

pub fn pour(crayon: Crayon, at: Point) {
  before = newest_look()
  if @outfit.pour(crayon, at, Pose.on(playback.frame)) is some(poured) {
    record(before, remark_on_pour(poured, crayon))
  }
}

// Returns whether there was a mark to take.
pub fn erase(at: Point) -> Bool {
  before = newest_look()
  if not @outfit.erase(at, Pose.on(playback.frame)) { return false }
  record(before, Remark { label: "Rubbed out!", grumble: "Keep going." })
  true
}

// Takes the coat off a part, if it has one.
pub fn strip(part: Part) {
  before = newest_look()
  if @outfit.coats.swap_remove(part) is not none {
    record(before, Remark { label: "Rubbed out!", grumble: "It wasn't my color." })
  }
}

pub fn wash() {
  before = newest_look()
  @outfit = Outfit()
  record(before, Remark { label: "All clean!", grumble: "At last. Let's keep it that way." })
}

fn record(take before: Look, remark: Remark) {
  @history.record(before)
  save(remark)
}

fn save(remark: Remark) {
  @saved.set(@outfit.marks())
  @saved_coats.set(@outfit.coats)
  @remark = remark
}

pub fn undo() {
  var look = newest_look()
  if @history.undo(edit look) {
    return_to(look, Remark { label: "Undone!", grumble: "Make up your mind." })
  }
}

pub fn redo() {
  var look = newest_look()
  if @history.redo(edit look) {
    return_to(look, Remark { label: "Redone!", grumble: "Here we go again." })
  }
}

fn return_to(look: Look, remark: Remark) {
  @outfit.change_into(look.marks)
  @outfit.coats = look.coats
  save(remark)
}

pub fn ride(seconds: F64, pose: Pose) {
  // While the buffalo stands still, things settle quickly, so that they're easy to draw on.
  breeze = Air { wind: (pose.stance.sway(0) * 0.9 - 1.0) * pose.stance.walking * 130.0, drag: 1.3 }
  air = if playback.playhead.is_moving() { breeze } else { Air { wind: 0, drag: 4 } }
  @outfit.ride(seconds, pose, air)
}
