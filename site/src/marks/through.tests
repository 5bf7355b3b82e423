import ../animal/pose { Pose }
import ../animal/routine { Frame }
import ../geometry { point }
import ./layers { back_to_front }
import ./mark { Mark }
import ./shapes { ring }
import ./stroke { Crayon, Stroke }
import ./worn { Worn }

// Rings round the shoulder, where they can be on the body, both front legs, an ear and the head.
// Each has a crayon of its own, and the even sizes are poured.
fn crowded(rings: [(u8, u8, u8)]) -> List<Worn> {
  List.filled_by(min(rings.size, 8), i => {
    (x, y, size) = rings[i]
    center = point(540.0 + F64(x % 110), 290.0 + F64(y % 130))
    stroke = Stroke.through(Crayon.all[i], :thin, ring(center, 5.0 + F64(size % 120)))
    poured = if size % 2 == 0 { some(Crayon.white) } else { none }
    Worn(Mark { frame: 0, stroke: Stroke { ..stroke, poured } })
  })
}

test "paint that's wholly inside a poured shape is drawn after it, or else again inside it" (
  rings: List<(u8, u8, u8)>,
  frame: Frame,
) {
  marks = crowded(rings).filter(worn => worn.kind() == :skin)
  pieces = back_to_front(marks, Pose.on(each(0, frame)))
  for i, piece in pieces {
    :ink(color) = piece else continue
    fill = color.fill else continue
    again = seen_through(color, pieces[..i])
    for earlier in pieces[..i] {
      :ink(ink) = earlier else continue

      // What lies along the very edge, as the shape's own line does, is neither in nor out.
      if color.points.has(ink.points[0]) { continue }
      expect again.has(earlier) == fill.holds(ink.points)
    }
  }
}

test "far paint that's drawn again has each near leg after it that the color is in front of" (
  rings: List<(u8, u8, u8)>,
  frame: Frame,
) {
  pieces = back_to_front(crowded(rings), Pose.on(each(0, frame)))
  for i, piece in pieces {
    :ink(color) = piece else continue
    again = seen_through(color, pieces[..i])
    last_far =
      again.find_last_where(shown => shown is :ink(ink) and ink.layer.stays_behind()) else continue
    for leg in [Piece.hide(:near_hind_leg), Piece.hide(:near_front_leg)] {
      expect again[last_far..].has(leg) == pieces[..i].has(leg)
    }
  }
}

test "a color whose line is on a far leg comes before both near legs, whatever else is worn" (
  rings: List<(u8, u8, u8)>,
  frame: Frame,
) {
  pieces = back_to_front(crowded(rings), Pose.on(frame))
  near = pieces.find(Piece.hide(:near_hind_leg)) else panic("there's no leg")
  expect not pieces[near..].any(
    piece => piece is :ink(ink) and ink.runs.any(run => run.part.is_far_leg())
  )
}

test "a pale fill still hides another mark's paint, whatever is poured elsewhere" {
  pose = Pose.on(0)
  dab = Worn(Mark { frame: 0, stroke: Stroke.through(:blue, :thin, [point(430, 300)]) })
  var pale = Worn(Mark { frame: 0, stroke: Stroke.through(:red, :thin, [point(400, 300)]) })
  pale.trim([Stroke.through(:red, :thin, ring(point(430, 300), 20))], pose)
  var poured =
    Worn(Mark { frame: 0, stroke: Stroke.through(:green, :thin, ring(point(300, 270), 20)) })
  poured.pour(0, :white)
  crayons = back_to_front([dab, pale, poured], pose)
    .filter_map(piece => if piece is :ink(ink) { some(ink.crayon) } else { none })
  expect crayons == [:blue, :red, :red, :green, :green]
}
