// Poured paint hides no other paint that's wholly inside it, even on a farther layer. Neither can
// change layers, or a spot on a far leg would pull the color off a near one as it passed behind. So
// the paint is drawn again on the color, wherever the buffalo lets it be seen.
import ./layers { Ink, Piece }

pub fn shows_through(color: Ink, ink: Ink) -> Bool {
  color.is_poured_paint()
    and ink.is_paint
    and ink.layer.depth() < color.layer.depth()
    and color.surrounds(ink)
}

// A blanket over the body and a leg is one sheet, so the leg doesn't hide a spot that's on it.
pub fn is_on_sheet(color: Ink, ink: Ink) -> Bool {
  not ink.layer.stays_behind() and color.runs.any(run => ink.layer == :on(run.part))
}

// What to draw again inside a color, of the pieces that came before it. That's the paint that shows
// through, and the parts that are in front of it, which are drawn in the color itself.
pub fn seen_through(color: Ink, earlier: [Piece]) -> List<Piece> {
  if not color.is_poured_paint() { return [] }
  var pieces =
    earlier.filter(piece => if piece is :ink(ink) { shows_through(color, ink) } else { true })
  pieces.sort_by(piece => (piece is :ink(ink) and is_on_sheet(color, ink), piece.depth()))
  first = pieces.find_where(piece => piece is :ink(_)) else return []
  pieces[first..]
}
