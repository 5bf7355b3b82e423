// Everything that the buffalo is wearing, oldest first.
import ./attachment { Kind }
import ./mark { Mark }
import ./pose { Pose }
import ./rope { Air }
import ./routine { Frame }
import ./stroke { Stroke }
import ./worn { Worn }

pub type Outfit { pub readonly worn: List<Worn> }

pub fn Outfit.new() -> Outfit { Outfit { worn: [] } }

pub fn Outfit.count(self, kind: Kind) -> Int { @worn.count(worn => worn.kind() == kind) }

pub fn Outfit.ride(edit self, seconds: F64, pose: Pose, air: Air) {
  for edit worn in @worn { worn.ride(seconds, pose, air) }
}

pub fn Outfit.add(edit self, frame: Frame, stroke: Stroke) {
  @worn.push(Worn(Mark { frame, stroke }))
}
