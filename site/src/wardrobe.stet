// The outfit that's on the page, and the ways to change it.
import ./outfit { Outfit }
import ./playback
import ./pose { Pose }
import ./rope { Air }
import ./stroke { Stroke }

pub var outfit = Outfit()

pub fn add(stroke: Stroke) { _ = @outfit.add(playback.frame, stroke) }

pub fn ride(seconds: F64, pose: Pose) {
  // While the buffalo stands still, things settle quickly, so that they're easy to draw on.
  breeze = Air { wind: (pose.stance.sway(0) * 0.9 - 1.0) * pose.stance.walking * 130.0, drag: 1.3 }
  air = if playback.is_moving() { breeze } else { Air { wind: 0, drag: 4 } }
  @outfit.ride(seconds, pose, air)
}
