// The whole buffalo at one moment.
import ../geometry { Point }
import ./body
import ./head
import ./hide { Hide }
import ./legs
import ./parts { Part }
import ./routine { Frame, Stance, stance_at, time_of }

pub type Pose { pub readonly stance: Stance, hides: List<Hide> }

pub fn Pose.at(time: F64) -> Pose {
  stance = stance_at(time)
  trunk = body.body(stance)
  Pose { stance, hides: Part.all.map(part => shape(part, stance, trunk)) }
}

pub fn Pose.on(frame: Frame) -> Pose { Pose.at(time_of(frame)) }

fn shape(part: Part, stance: Stance, trunk: Hide) -> Hide {
  match part {
    :far_hind_leg => legs.far_hind.hide(stance, trunk)
    :far_front_leg => legs.far_front.hide(stance, trunk)
    :tail => body.tail(stance)
    :body => trunk
    :near_hind_leg => legs.near_hind.hide(stance, trunk)
    :near_front_leg => legs.near_front.hide(stance, trunk)
    :left_ear => head.ear(:left, stance)
    :right_ear => head.ear(:right, stance)
    :left_horn => head.horn(:left, stance)
    :right_horn => head.horn(:right, stance)
    :head => head.face(stance)
  }
}

pub fn Pose.hide(self, part: Part) -> read Hide { @hides[Int(part)] }

// Whether the child sees this part at `target`: it's there, and no nearer part is.
pub spec fn Pose.shows(self, part: Part, target: Point) -> Bool {
  @hide(part).spot_under(target) is not none
    and (every other in Part.all {
      other.depth <= part.depth or @hide(other).spot_under(target) is none
    })
}

// The part that's seen at `target`, or else the nearest one that's within `reach`.
pub fn Pose.part_at(self, target: Point, reach: F64 = 0.0) -> Part? {
  claim every part: Part {
    if @shows(part, target) { result == part }
  }

  claim if result is some(part) {
    @shows(part, target) or @hide(part).distance_to(target) <= reach
  }

  covering = Part.all.filter(part => @hide(part).spot_under(target) is not none)
  if covering.max_by(part => part.depth) is some(seen) { return seen }
  nearest = try Part.all.min_by(part => @hide(part).distance_to(target))
  if @hide(nearest).distance_to(target) <= reach { nearest } else { none }
}
