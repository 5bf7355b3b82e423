// Arranges one mark's inks so that a fill never hides one that lies wholly inside it. It goes by
// where they are now, since the strokes of a mark that bends can move in and out of each other.
import ./layers { Ink }

// Paint can be on several layers, and an ink that's on a farther one than its fill comes forward.
// But what's on a far leg has to stay behind the near legs, so there it's the fill that goes back.
pub fn with_layers_shared(take inks: List<Ink>) -> List<Ink> {
  while find_sunken(inks) is some((outer, inner)) {
    if inks[inner].layer.is_far_leg() {
      inks[outer].layer = inks[inner].layer
    } else {
      inks[inner].layer = inks[outer].layer
    }
  }

  inks
}

// A fill, and an ink inside it that's on a farther layer.
fn find_sunken(inks: [Ink]) -> (Int, Int)? {
  farthest = try inks.map(ink => ink.layer.depth()).min()
  for outer, ink in inks {
    depth = ink.layer.depth()
    if ink.fill is none or depth == farthest { continue }
    if inks.find_where(other => other.layer.depth() < depth and ink.holds(other)) is some(inner) {
      return (outer, inner)
    }
  }

  none
}

// Lays the inks down in turn. Whatever a fill would hide is picked up, and laid again on top of it.
pub fn with_fills_behind(take inks: List<Ink>) -> List<Ink> {
  var laid = List<Ink>()
  inks.reverse()
  while inks.pop() is some(ink) {
    if ink.fill is not none {
      for i in reverse 0..laid.size {
        if ink.holds(laid[i]) { inks.push(laid.remove(i)) }
      }
    }

    laid.push(ink)
  }

  laid
}
