// The outfit that's on the page, and the ways to change it.
import storage
import extra/undo { History }
import ./animal/pose { Pose }
import ./geometry { Point }
import ./marks/attachment { Kind }
import ./marks/examples { example }
import ./marks/mark { Mark }
import ./marks/outfit { Outcome, Outfit }
import ./marks/rope { Air }
import ./marks/stroke { Stroke }
import ./marks/worn { brought_up_to_date }
import ./playback
import ./words { Remark, remark_on }

pub var outfit = Outfit()
pub var history = History<List<Mark>>.new(max_steps: 100)
pub var remark = Remark { grumble: "Please don't draw on me." }

live saved = storage.slot("marks", List<Mark>(), on.outside_change: follow_other_tab())

// On a first visit the buffalo already wears a few examples, to show what the page is for.
task get_dressed {
  if @saved.found is some(marks) {
    @outfit.change_into(marks.map(brought_up_to_date))
  } else {
    for kind in [Kind.skin, Kind.dangle, Kind.cord, Kind.bird] {
      _ = @outfit.add_whole(0, example(kind, 0, Pose.on(0)))
    }
  }
}

// The history has to go, or Undo would throw away what was drawn in the other tab.
fn follow_other_tab() {
  @outfit.change_into(@saved.value.map(brought_up_to_date))
  @history.clear()
}

// Every change starts here, since a tab that was frozen hasn't heard what the others have saved.
fn newest_marks() -> List<Mark> {
  @saved.read_again()
  @outfit.marks()
}

pub fn add(stroke: Stroke) {
  before = newest_marks()
  record(before, describe(@outfit.add(playback.frame, stroke)))
}

pub fn add_whole(strokes: [Stroke]) {
  before = newest_marks()
  record(before, describe(@outfit.add_whole(playback.frame, strokes)))
}

fn describe(outcome: Outcome) -> Remark {
  match outcome {
    :made(kind) | :joined(kind) => remark_on(outcome, @outfit.count(kind))
  }
}

pub fn erase(at: Point) {
  before = newest_marks()
  if @outfit.erase(at, Pose.on(playback.frame)) {
    record(before, Remark { label: "Rubbed out!", grumble: "Keep going." })
  }
}

pub fn wash() {
  before = newest_marks()
  @outfit.change_into([])
  record(before, Remark { label: "All clean!", grumble: "At last. Let's keep it that way." })
}

fn record(take before: List<Mark>, remark: Remark) {
  @history.record(before)
  @saved.set(@outfit.marks())
  @remark = remark
}

pub fn undo() {
  var marks = newest_marks()
  if @history.undo(edit marks) {
    return_to(marks, Remark { label: "Undone!", grumble: "Make up your mind." })
  }
}

pub fn redo() {
  var marks = newest_marks()
  if @history.redo(edit marks) {
    return_to(marks, Remark { label: "Redone!", grumble: "Here we go again." })
  }
}

fn return_to(marks: [Mark], remark: Remark) {
  @outfit.change_into(marks)
  @saved.set(marks)
  @remark = remark
}

pub fn ride(seconds: F64, pose: Pose) {
  // While the buffalo stands still, things settle quickly, so that they're easy to draw on.
  breeze = Air { wind: (pose.stance.sway(0) * 0.9 - 1.0) * pose.stance.walking * 130.0, drag: 1.3 }
  air = if playback.playhead.is_moving() { breeze } else { Air { wind: 0, drag: 4 } }
  @outfit.ride(seconds, pose, air)
}
