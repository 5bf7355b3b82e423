// The lines that come to the front when a mark is lit.
import ../animal/pose { Pose }
import ./fills { with_fills_behind }
import ./ink { Ink }
import ./inking { inks }
import ./worn { Worn }

// All of a mark's lines, from back to front. Paint's color only repeats its line, and is left out.
pub fn lit_lines(worn: Worn, pose: Pose) -> List<Ink> {
  // Each keeps its place, its crayon, its tip and the layer of the part that it's on.
  claim is_permutation(result, inks(worn, pose).filter(ink => ink.has_line()))

  with_fills_behind(inks(worn, pose))
    .filter(ink => ink.has_line())
    .sorted_by(ink => ink.layer.depth())
}

// The lines of a lit mark that come in front of the near legs too. That's all of them but paint on
// a far leg, which always passes behind those.
pub fn over_near_legs(worn: Worn, lines: [Ink]) -> List<Ink> {
  claim if worn.kind() == :skin {
    every ink in result {
      ink.layer != :on(:far_front_leg) and ink.layer != :on(:far_hind_leg)
    }
  }

  claim every ink in lines {
    (worn.kind() == :skin and ink.layer.is_far_leg())
      or (any shown in result { identical(shown, ink) })
  }

  lines.filter(ink => not (worn.kind() == :skin and ink.layer.is_far_leg()))
}
