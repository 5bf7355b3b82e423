// Poured paint hides no other paint that's wholly inside it, even on a farther layer. Neither can
// change layers, or a spot on a far leg would pull the color off a near one as it passed behind. So
// the paint is drawn again on the color, wherever the buffalo lets it be seen.
import ../animal/parts { Part }
import ./fills { with_paint_uncovered }
import ./layers { Ink, Piece }

pub fn shows_through(color: Ink, ink: Ink) -> Bool {
  color.is_poured_paint()
    and ink.is_paint
    and ink.layer.depth() < color.layer.depth()
    and color.surrounds(ink)
}

// A blanket over the body and a leg is one sheet, so the leg doesn't hide a spot that's on it.
pub fn is_on_sheet(color: Ink, ink: Ink) -> Bool {
  not ink.layer.stays_behind() and color.runs.any(run => ink.layer == :on(run.part))
}

// For each piece, what to draw again inside its color. Paint is only drawn again in the last color
// that it shows through, since that covers the others there.
pub fn seen_through(pieces: [Piece]) -> List<List<Piece>> {
  colors = List
    .filled_by(pieces.size, i => i)
    .filter(i => pieces[i] is :ink(ink) and ink.is_poured_paint())
  var shown = pieces.map(_ => List<Ink>())
  for piece in pieces {
    :ink(ink) = piece else continue
    last = colors.last_where(i => pieces[i] is :ink(color) and shows_through(color, ink))
    if last is some(i) { shown[i].push(ink) }
  }

  List.filled_by(pieces.size, i => {
    if pieces[i] is :ink(color) and not shown[i].is_empty() {
      among_parts(color, shown[i])
    } else {
      []
    }
  })
}

// Puts the paint in order with the parts that are behind the color, but could be in front of the
// paint. Those are drawn in the color itself.
fn among_parts(color: Ink, inks: [Ink]) -> List<Piece> {
  parts = Part.all.map(part => Piece.hide(part)).filter(part => part.depth() < color.layer.depth())
  lifted =
    inks.map(ink => if is_on_sheet(color, ink) { Ink { ..ink, layer: color.layer } } else { ink })
  var pieces = parts + with_paint_uncovered(lifted).map(ink => Piece.ink(ink))
  pieces.sort_by(piece => piece.depth())
  first = pieces.find_where(piece => piece is :ink(_)) else return []
  pieces[first..]
}
