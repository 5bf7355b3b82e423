// Puts the buffalo and its marks in order from back to front, which keeps the second rule: paint on
// a far leg always passes behind the near legs.
//
// Every picture goes through these passes. `back_to_front` runs the first five.
//
// For each mark:
// 1. `inks`, in inking.stet, turns its strokes into inks, each on a layer.
// 2. `with_layers_shared`, in fills.stet, moves a fill and what's inside it onto one layer, if that
//    was farther away.
// 3. `with_fills_behind`, in fills.stet, puts each fill before what's inside it.
//
// Then for all the marks together:
// 4. `with_paint_uncovered`, in fills.stet, runs `with_fills_behind` again, since poured paint
//    gives way to other marks too. That compares each fill with the inks of every mark, so it's
//    skipped if no paint has been poured into, and can't take the place of pass 3.
// 5. The inks and the buffalo's parts are sorted by depth, which keeps the order within a layer.
// 6. `steps_for`, in steps.stet, holds back the paint that a color would still hide, until the
//    color has been drawn.
//
// draw/scene.stet draws the steps, and seen.stet reads them for the eraser. covering.stet says what
// a fill mustn't hide.
import ../animal/parts { Part }
import ../animal/pose { Pose }
import ../geometry { Point }
import ./attachment { Kind }
import ./fills { is_moved_fairly, with_fills_behind, with_layers_shared, with_paint_uncovered }
import ./ink { Ink, MarkedInk }
import ./inking { inks }
import ./worn { Worn }

// What's `tucked` is as near to being on that part as it can be, while it's behind the near legs.
pub type Layer = backdrop | on(Part) | tucked(Part) | foreground

pub type Piece = hide(Part) | ink(MarkedInk)

pub fn Layer.is_far_leg(self) -> Bool { self is :on(part) | :tucked(part) and part.is_far_leg() }

pub fn Layer.stays_behind(self) -> Bool { @is_far_leg() or self is :tucked(_) }

pub fn Layer.depth(self) -> Int {
  match self {
    :backdrop => 0
    :on(part) => part.depth * 2 + 1
    :tucked(part) => min(part.depth, Part.body.depth) * 2 + 1
    :foreground => Int.max_value()
  }
}

pub fn Piece.depth(self) -> Int {
  match self {
    :hide(part) => part.depth * 2
    :ink(marked) => marked.ink.layer.depth()
  }
}

pub fn back_to_front(marks: [Worn], pose: Pose) -> List<Piece> {
  claim every i, early in result {
    every j, late in result {
      if early is :hide(part) and late is :ink(marked) and marked.ink.layer is :on(painted) {
        // Far paint is never drawn after a near leg, and no part is drawn over its own paint.
        (if part.is_near_leg() and painted.is_far_leg() { j < i })
          and (if part == painted { i < j })
      }
    }
  }

  // The top of a near leg isn't drawn, so there it's the body that has to cover far paint.
  claim every i, early in result {
    every j, late in result {
      if early is :hide(:body) and late is :ink(marked) and marked.ink.layer.is_far_leg() { j < i }
    }
  }

  // A color whose line is partly on a far leg comes before the near legs too.
  claim every i, early in result {
    every j, late in result {
      if early is :hide(part) and late is :ink(marked) {
        if part.is_near_leg() and marked.ink.layer.stays_behind() { j < i }
      }
    }
  }

  // The list has every part and every ink, once each, and nothing else.
  claim is_permutation(
    result,
    Part.all.map(part => Piece.hide(part)) + all_inks(marks, pose).map(marked => Piece.ink(marked)),
  )

  var pieces = Part.all.map(part => Piece.hide(part))
  arranged = as_pieces(with_paint_uncovered(all_inks(marks, pose)))
  prove is_permutation(arranged, all_inks(marks, pose).map(marked => Piece.ink(marked)))
  pieces.append(arranged)
  pieces.sort_by(piece => piece.depth())
  pieces
}

// This and `marked_with` run for every picture, so they move the inks, which `map` would copy.
fn as_pieces(take inks: List<MarkedInk>) -> List<Piece> {
  claim identical(result, (old inks).map(marked => Piece.ink(marked)))

  var pieces = List<Piece>()
  for marked in take inks { pieces.push(:ink(marked)) }
  pieces
}

// The inks of each mark in turn.
fn all_inks(marks: [Worn], pose: Pose) -> List<MarkedInk> {
  claim identical(
    result.map(marked => marked.ink),
    marks.flat_map(worn => stacked_inks(worn, pose)),
  )

  var all = List<MarkedInk>()
  for mark, worn in marks {
    all.append(marked_with(mark, worn.kind(), stacked_inks(worn, pose)))
  }

  all
}

fn marked_with(mark: Int, kind: Kind, take inks: List<Ink>) -> List<MarkedInk> {
  claim identical(result.map(marked => marked.ink), old inks)
  claim every marked in result { marked.mark == mark and marked.is_paint == (kind == :skin) }

  var all = List<MarkedInk>()
  for ink in take inks { all.push(MarkedInk { mark, is_paint: kind == :skin, ink }) }
  all
}

// A mark's inks as they're drawn, which is oldest first unless a fill would hide one.
fn stacked_inks(worn: Worn, pose: Pose) -> List<Ink> {
  // What's inside a fill comes after it, and isn't on a farther layer.
  claim every i, outer in result {
    every j, inner in result {
      if outer.surrounds(inner) { i <= j and outer.layer.depth() <= inner.layer.depth() }
    }
  }

  // No ink is lost, and none leaves the far legs.
  claim result.size == inks(worn, pose).size
  claim every ink in inks(worn, pose) {
    any shown in result { is_moved_fairly(ink, shown) }
  }

  with_fills_behind(with_layers_shared(inks(worn, pose)))
}

// The depth of the part that's seen at `target`. It hides any ink that's farther away than that.
pub fn depth_of_buffalo(target: Point, pose: Pose) -> Int {
  pose.part_at(target).map(part => Piece.hide(part).depth()) else 0
}
