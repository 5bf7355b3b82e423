// The outfit that's on the page, and the ways to change it.
import ./outfit { Outcome, Outfit }
import ./playback
import ./pose { Pose }
import ./rope { Air }
import ./stroke { Stroke }
import ./words { Remark, remark_on }

pub var outfit = Outfit()
pub var remark = Remark { grumble: "Please don't draw on me." }

pub fn add(stroke: Stroke) { report(@outfit.add(playback.frame, stroke)) }

pub fn add_whole(strokes: [Stroke]) { report(@outfit.add_whole(playback.frame, strokes)) }

fn report(outcome: Outcome) {
  kind = match outcome {
    :made(kind) | :joined(kind) => kind
  }

  @remark = remark_on(outcome, @outfit.count(kind))
}

pub fn ride(seconds: F64, pose: Pose) {
  // While the buffalo stands still, things settle quickly, so that they're easy to draw on.
  breeze = Air { wind: (pose.stance.sway(0) * 0.9 - 1.0) * pose.stance.walking * 130.0, drag: 1.3 }
  air = if playback.is_moving() { breeze } else { Air { wind: 0, drag: 4 } }
  @outfit.ride(seconds, pose, air)
}
