// Whether a new stroke touches a mark that's being worn.
import ../animal/pose { Pose }
import ../geometry { Point }
import ./ink { Ink }
import ./inking { inks }
import ./worn { Worn }

// Whether any of `targets` is within `reach` of some of the mark's ink.
pub fn reaches(worn: Worn, targets: [Point], reach: F64, pose: Pose) -> Bool {
  inks(worn, pose).any(ink => ink.reaches(targets, reach))
}

// The same for just its lines and its pale fills, leaving out any color that's been poured.
pub fn reaches_without_color(worn: Worn, targets: [Point], reach: F64, pose: Pose) -> Bool {
  inks(worn, pose).any(ink => without_color(ink).reaches(targets, reach))
}

fn without_color(ink: Ink) -> Ink {
  if ink.poured is none { ink } else { Ink { ..ink, fill: none, poured: none } }
}
