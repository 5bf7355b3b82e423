// Poured paint hides no paint that's newer than its line, or that's wholly inside it, even on a
// farther layer. Neither can change layers, or a spot on a far leg would pull the color off a near
// one as it passed behind. So the paint is drawn again on the color, wherever the buffalo lets it
// be seen.
import ../animal/parts { Part }
import ../geometry { Bounds, Point, distance, distance_to_line }
import ./layers { Ink, Piece }

// A clip has a soft edge. So it's made this much wider than a line, or it would leave a seam.
const seam_allowance = 3.0

// Whether an ink is seen on a color that's drawn after it.
pub fn shows_through(color: Ink, ink: Ink) -> Bool {
  color.is_poured_paint() and ink.is_paint and (color.surrounds(ink) or goes_over(ink, color))
}

// A blanket over the body and a leg is one sheet, so the leg doesn't hide a spot that's on it.
pub fn is_on_sheet(color: Ink, ink: Ink) -> Bool {
  not ink.layer.stays_behind() and color.runs.any(run => ink.layer == :on(run.part))
}

// Poured paint, and its place among the pieces. `within` is that of the last earlier color which
// it's wholly inside.
data Color { at: Int, ink: Ink, disc: Disc, within: Int? }

fn colors_in(pieces: [Piece]) -> List<Color> {
  var colors = List<Color>()
  for at, piece in pieces {
    if piece is :ink(ink) and ink.is_poured_paint() {
      within = colors.last_where(color => color.ink.surrounds(ink))?.at
      colors.push(Color { at, ink, disc: Disc.around(ink), within })
    }
  }

  colors
}

// A circle that all of an ink lies in.
data Disc { center: Point, radius: F64 }

fn Disc.around(ink: Ink) -> Disc {
  center = Bounds.around(ink.points).center()
  farthest = ink.points.map(at => distance(at, center)).max() else panic("an ink has no dots")
  Disc { center, radius: farthest + ink.tip.width / 2.0 }
}

// This only saves work, so it can say yes to an ink that just comes near. `disc` is that ink's.
fn Disc.may_touch(self, ink: Ink, disc: Disc) -> Bool {
  distance(@center, disc.center) <= @radius + disc.radius
    and (ink.fill is not none or distance_to_line(ink.points, @center) <= @radius + ink.tip.width / 2.0)
}

// The places of the colors that paint is drawn again in, when its own place is `at`.
fn shown_in(colors: [Color], ink: Ink, at: Int) -> List<Int> {
  later = colors[colors.partition_point(color => color.at <= at)..]
  if later.is_empty() { return [] }

  // The last color that the paint is wholly inside covers the others there, unless its line is too
  // thin to cover the paint's edge.
  holder = later.find_last_where(color => color.ink.surrounds(ink))
  first = if holder is some(i) and later[i].ink.tip.width >= ink.tip.width { i } else { 0 }
  disc = Disc.around(ink)
  var places = List<Int>()
  for i in first..later.size {
    color = later[i]

    // What an outer color has covered doesn't come back in an inner one.
    is_covered = color.within is some(outer) and outer > (places.last() else at)
    if i == holder
        or (not is_covered and goes_over(ink, color.ink) and color.disc.may_touch(ink, disc)) {
      places.push(color.at)
    }
  }

  places
}

fn goes_over(ink: Ink, color: Ink) -> Bool { ink.is_newer_than(color) and not carries(ink, color) }

// Whether `ink` is a fill that mustn't hide `other`, whatever their layers.
fn carries(ink: Ink, other: Ink) -> Bool {
  (ink.mark == other.mark or (ink.is_poured_paint() and other.is_paint)) and ink.surrounds(other)
}

// For each piece, what to draw again inside its color.
pub fn seen_through(pieces: [Piece]) -> List<List<Piece>> {
  colors = colors_in(pieces)
  var shown = pieces.map(_ => Set<Int>())
  for at, piece in pieces {
    if piece is :ink(ink) and ink.is_paint {
      for place in shown_in(colors, ink, at) { shown[place].add(at) }
    }
  }

  List.filled_by(pieces.size, i => {
    if pieces[i] is :ink(color) and not shown[i].is_empty() {
      among_parts(color, with_carried(pieces[..i], at => shown[i].has(at)))
    } else {
      []
    }
  })
}

// The pieces that are chosen, by their places, and any others that their fills would hide.
fn with_carried(pieces: [Piece], is_chosen: fn(Int) -> Bool) -> List<Piece> {
  places = List.filled_by(pieces.size, at => at)
  fills = places.filter(at => is_chosen(at) and pieces[at] is :ink(ink) and ink.fill is not none)
  kept = places.filter(at => {
    is_chosen(at)
      or (pieces[at] is :ink(ink)
        and fills.any(i => pieces[i] is :ink(fill) and carries(fill, ink)))
  })

  kept.map(at => pieces[at])
}

// Puts the paint in order with the parts that are behind the color, but could be in front of the
// paint. Those are drawn in the color itself.
fn among_parts(color: Ink, paint: [Piece]) -> List<Piece> {
  parts = Part.all.map(part => Piece.hide(part)).filter(part => part.depth() < color.layer.depth())
  lifted = paint.map(piece => {
    if piece is :ink(ink) and is_on_sheet(color, ink) { Piece.ink(Ink { ..ink, layer: color.layer }) } else { piece }
  })

  var pieces = parts + lifted
  pieces.sort_by(piece => piece.depth())
  from_first_ink(pieces)
}

fn from_first_ink(pieces: [Piece]) -> List<Piece> {
  first = pieces.find_where(piece => piece is :ink(_)) else return []
  pieces[first..]
}

// Newer paint also goes over the lines that a color draws again. Of what's seen through the color,
// this gives the pieces to draw along those, and in how wide a band.
pub fn over_lines(color: Ink, through: [Piece]) -> (List<Piece>, F64) {
  pieces = from_first_ink(
    with_carried(through, at => through[at] is not :ink(ink) or ink.is_newer_than(color))
  )

  // A part is drawn in the line's color, and would make it look wider.
  has_parts = pieces.any(piece => piece is :hide(_))
  (pieces, color.tip.width + if has_parts { 0.0 } else { seam_allowance })
}
