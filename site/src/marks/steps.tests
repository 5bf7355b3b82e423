import ../animal/routine { Frame }
import ../geometry { distance_to_line, encloses, point }
import ../testing/doodles { inks_in, thin, wear }
import ./ink { Run }
import ./layers { Layer, back_to_front }
import ./shapes { ring }
import ./stroke { Crayon }
import ./worn { Worn }

// Rings round the shoulder, where they can be on the body, both front legs, an ear and the head.
// Each has a crayon of its own, and the even sizes are poured.
pub fn crowded(rings: [(u8, u8, u8)]) -> List<Worn> {
  List.filled_by(min(rings.size, 8), i => {
    (x, y, size) = rings[i]
    center = point(540.0 + F64(x % 110), 290.0 + F64(y % 130))
    poured = if size % 2 == 0 { some(Crayon.white) } else { none }
    wear(thin(ring(center, 5.0 + F64(size % 120)), crayon: Crayon.all[i], poured: poured))
  })
}

// All that's drawn, in order, with the parts that are cut out of some inks just after them. A copy
// that's drawn only inside a color is left out, unless `has_copies`.
pub fn as_drawn(pieces: [Piece], pose: Pose = Pose.on(0), has_copies: Bool = true) -> List<Piece> {
  steps_for(pieces, pose).flat_map(step => match step {
    :hide(part) => [Piece.hide(part)]
    :inks(batch) if not has_copies and not batch.within.is_empty() => []
    :inks(batch) =>
      batch.inks.map(marked => Piece.ink(marked)) + batch.behind.map(part => Piece.hide(part))
  })
}

// Far paint that's drawn after a near leg has that leg cut out of it, unless it's clear of the leg.
fn is_far_paint_behind(pieces: [Piece], pose: Pose) -> Bool {
  var legs = List<Part>()
  for step in steps_for(pieces, pose) {
    if step is :hide(part) and part.is_near_leg() { legs.push(part) }
    :inks(batch) = step else continue
    for ink in batch.inks.map(marked => marked.ink).filter(ink => ink.layer.stays_behind()) {
      for leg in legs.filter(leg => not batch.behind.has(leg)) {
        edge = pose.hide(leg).outline(from: 2)
        if ink.points.any(
          at => encloses(edge, at) or distance_to_line(edge, at) < ink.tip.width / 2.0
        ) or edge.any(at => ink.is_filled_at(at)) {
          return false
        }
      }
    }
  }

  true
}

test "far paint is behind both near legs, even when it's drawn after a color that's on them" (
  rings: List<(u8, u8, u8)>,
  frame: Frame,
) {
  pose = Pose.on(each(0, frame))
  expect is_far_paint_behind(back_to_front(crowded(rings), pose), pose)
}

test "far paint is behind the near legs in a color on the body, that's on a blanket over a leg" {
  inks = [
    Ink { ..round_shin(:on(:far_front_leg), 5), fill: none, poured: none },
    round_shin(:on(:body), 20),
    Ink {
      ..round_shin(:on(:near_front_leg), 40),
      form: :color([
        Run { part: :body, from: 0, to: 10 },
        Run { part: :near_front_leg, from: 10, to: 25 },
      ]),
    },
  ]
  pieces = Part.all.map(part => Piece.hide(part))
    + inks.map(ink => Piece.ink(MarkedInk { mark: 0, is_paint: true, ink }))
  expect is_far_paint_behind(pieces.sorted_by(piece => piece.depth()), Pose.on(each(0, 36)))
}

fn round_shin(layer: Layer, radius: F64) -> Ink {
  points = ring(point(612, 465), radius)
  Ink {
    stroke: :first,
    turn: 0,
    form: :line,
    layer,
    crayon: :red,
    tip: :thin,
    points,
    fill: Area(points),
    poured: :white,
  }
}

test "rings that are nested or piled across several layers are each drawn only once or twice" {
  (growth, spread) = each((3.0, 0.0), (-3.0, 0.0), (0.0, 100.0))
  marks = List.filled_by(40, i => {
    center = point(560, 290) + point(F64(i * 7).sin(), F64(i * 3).cos() / 2.0) * spread
    wear(thin(ring(center, 70.0 + F64(i - 20) * growth), poured: :white))
  })

  pieces = back_to_front(marks, Pose.on(0))
  expect pieces.size
    <= as_drawn(pieces).count(piece => piece is :ink(_)) + Part.all.size
    < pieces.size * 2
}

test "a color whose line is on a far leg comes before both near legs, whatever else is worn" (
  rings: List<(u8, u8, u8)>,
  frame: Frame,
) {
  pieces = back_to_front(crowded(rings), Pose.on(frame))
  near = pieces.find(Piece.hide(:near_hind_leg)) else panic("there's no leg")
  expect not inks_in(pieces[near..])
    .any(ink => ink.form is :color(runs) and runs.any(run => run.part.is_far_leg()))
}
