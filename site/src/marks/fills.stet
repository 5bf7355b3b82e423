// Puts inks in order, so that a fill doesn't hide one that lies wholly inside it. It goes by where
// they are now, since the strokes of a mark that bends can move in and out of each other. These are
// passes 2 to 4 of those that layers.stet lists.
import ./covering { gives_way_by_order }
import ./ink { Ink, MarkedInk }

// Arranges the inks of one mark. Paint can be on several layers, and an ink that's on a farther one
// than its fill comes forward. But what's on a far leg has to stay behind the near legs, so there
// it's the fill that goes back.
pub fn with_layers_shared(take inks: List<Ink>) -> List<Ink> {
  claim result.size == (old inks).size
  claim every i, before in old inks { is_moved_fairly(before, result[i]) }
  claim every outer in result {
    every inner in result {
      not outer.surrounds(inner) or outer.layer.depth() <= inner.layer.depth()
    }
  }

  while find_sunken(inks) is some((outer, inner)) {
    if inks[inner].layer.stays_behind() {
      inks[outer].layer = inks[inner].layer
    } else {
      inks[inner].layer = inks[outer].layer
    }
  }

  inks
}

// Only its layer changes. It never leaves the far legs, and it only goes back if it's filled in.
pub spec fn is_moved_fairly(before: Ink, after: Ink) -> Bool {
  identical(after, Ink { ..before, layer: after.layer })
    and (if before.layer.is_far_leg() { after.layer.is_far_leg() })
    and (if before.layer.stays_behind() { after.layer.stays_behind() })
    and (if before.fill is none {
      after.layer.depth() >= before.layer.depth()
        and (if before.layer.is_far_leg() { after.layer == before.layer })
    })
}

// A fill, and an ink inside it that's on a farther layer.
fn find_sunken(inks: [Ink]) -> (Int, Int)? {
  farthest = try inks.map(ink => ink.layer.depth()).min()
  for outer, ink in inks {
    depth = ink.layer.depth()
    if ink.fill is none or depth == farthest { continue }
    if inks.find_where(other => other.layer.depth() < depth and ink.surrounds(other))
        is some(inner) {
      return (outer, inner)
    }
  }

  none
}

// What `with_fills_behind` can put in order, which is the inks of one mark, or those of them all.
pub trait Stackable {
  has_fill(self) -> Bool

  // Whether `other` has to be drawn after this one. That's never so if this has no fill.
  must_precede(self, other: Self) -> Bool
}

pub Ink is Stackable {
  fn has_fill(self) -> Bool { @fill is not none }

  fn must_precede(self, other: Ink) -> Bool { @surrounds(other) }
}

pub MarkedInk is Stackable {
  fn has_fill(self) -> Bool { @ink.fill is not none }

  fn must_precede(self, other: MarkedInk) -> Bool { gives_way_by_order(self, other) }
}

// Lays the inks down in turn. Whatever a fill would hide is picked up, and laid again on top of it.
pub fn with_fills_behind<T: Stackable + Copy>(take inks: List<T>) -> List<T> {
  claim is_permutation(result, old inks)
  claim hides_nothing(result)

  var laid = List<T>()
  inks.reverse()
  while inks.pop() is some(ink) {
    invariant is_permutation(laid + inks, old inks) and hides_nothing(laid)

    if ink.has_fill() {
      for i in reverse 0..laid.size {
        invariant is_permutation(laid + inks + [ink], old inks) and hides_nothing(laid)
        invariant i <= laid.size and (every j in i..laid.size { not ink.must_precede(laid[j]) })

        if ink.must_precede(laid[i]) { inks.push(laid.remove(i)) }
      }
    }

    laid.push(ink)
  }

  laid
}

// Arranges the inks of all the marks. Only poured paint gives way to another mark than its own.
pub fn with_paint_uncovered(take inks: List<MarkedInk>) -> List<MarkedInk> {
  claim is_permutation(result, old inks)
  claim if any marked in old inks { marked.is_poured_paint() } {
    hides_nothing(result)
  } else {
    identical(result, old inks)
  }

  if inks.any(marked => marked.is_poured_paint()) { with_fills_behind(inks) } else { inks }
}

// No fill comes after an ink that it has to precede.
spec fn hides_nothing<T: Stackable>(inks: [T]) -> Bool {
  every later in 0..inks.size {
    every earlier in 0..later { not inks[later].must_precede(inks[earlier]) }
  }
}
