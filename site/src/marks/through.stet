// Poured paint hides no paint that's newer than its line, or that's wholly inside it, even on a
// farther layer. Neither can change layers, or a spot on a far leg would pull the color off a near
// one as it passed behind. So the paint waits until the color has been drawn, and the parts that it
// has waited for are cut out of it.
import ../animal/parts { Part }
import ../animal/pose { Pose }
import ../animal/silhouette { Silhouette, near_leg_tops }
import ../geometry { Area, Bounds }
import ./ink { Ink, MarkedInk }
import ./layers { Piece }

// Inks that are drawn together, but not on the parts that they're `behind`, and only where they're
// `within` all of some areas.
pub data Batch { inks: List<MarkedInk>, bounds: Bounds, behind: List<Part>, within: List<Area> }

pub type Step = hide(Part) | inks(Batch)

// Whether an ink has to be seen on a color that comes after it.
pub fn shows_through(color: MarkedInk, other: MarkedInk) -> Bool {
  color.is_poured_paint()
    and other.is_paint
    and ((other.is_newer_than(color) and not carries(other, color))
      or color.ink.surrounds(other.ink))
}

// Whether `fill` mustn't hide `other`, whatever their layers.
fn carries(fill: MarkedInk, other: MarkedInk) -> Bool {
  (fill.mark == other.mark or (fill.is_poured_paint() and other.is_paint))
    and fill.ink.surrounds(other.ink)
}

// A blanket over the body and a leg is one sheet, so the leg doesn't hide a spot that's on it.
pub fn is_on_sheet(color: Ink, ink: Ink) -> Bool {
  not ink.layer.stays_behind()
    and color.form is :color(runs)
    and runs.any(run => ink.layer == :on(run.part))
}

// A color, by its place among the picture's pieces, and its depth.
data Sheet { place: Int, depth: Int }

// Parts that are nearer than `depth` hide an ink, except on the `sheets` that lie over them. A copy
// of one is only seen `within` some areas.
data Showing { depth: Int, sheets: List<Sheet> = [], within: List<Area> = [] }

data Laid { piece: Piece, place: Int, bounds: Bounds, showing: Showing }

fn Laid.marked(self) -> read MarkedInk {
  :ink(marked) = @piece else panic("it's a part")
  marked
}

fn Laid.is_color(self) -> Bool { @piece is :ink(marked) and marked.is_poured_paint() }

fn Laid.is_paint_near(self, bounds: Bounds) -> Bool {
  @piece is :ink(marked) and marked.is_paint and @bounds.overlaps(bounds)
}

// How to draw a picture's pieces, from back to front.
pub fn steps_for(pieces: [Piece], pose: Pose) -> List<Step> {
  var laid = List<Laid>()
  for place, piece in pieces {
    bounds = match piece {
      :hide(part) => Silhouette(part, pose.hide(part)).bounds()
      :ink(MarkedInk { ink, .. }) => Bounds.around(ink.points).grown(ink.tip.width / 2.0)
    }

    next = Laid { piece, place, bounds, showing: Showing { depth: piece.depth() } }
    lifted: List<Laid> = if next.is_color() { lift_for(edit laid, next) } else { [] }
    laid.push(next)
    laid.append(lifted)
  }

  holes = near_leg_tops(pose).map(top => Area(top))
  var all = List<Laid>()
  for i, next in laid {
    all.push(next)
    if next.is_color() { all.append(left_under(next, laid[..i], holes)) }
  }

  in_batches(all, pieces)
}

// Takes up what has to be laid again on top of a color. That's the older paint that's inside it,
// then its own line, which it would half cover, and then the newer paint.
fn lift_for(edit laid: List<Laid>, next: Laid) -> List<Laid> {
  color = next.marked()

  // This color has to stay on top of any that it's wholly inside.
  outer = laid.find_last_where(earlier => earlier.is_color() and carries(earlier.marked(), color))
  var older = List<Laid>(), line = List<Laid>(), newer = List<Laid>()
  var fills = List<MarkedInk>(), reach = next.bounds
  for earlier in laid.split_off(outer.map(i => i + 1) else 0) {
    if not earlier.is_paint_near(reach) {
      laid.push(earlier)
      continue
    }

    paint = earlier.marked()
    is_newer = paint.is_newer_than(color) and not carries(paint, color)
    if color.is_color_of(paint) {
      piece = Piece.ink(MarkedInk { ..paint, ink: Ink { ..paint.ink, layer: color.ink.layer } })
      line.push(Laid { ..earlier, piece, showing: next.showing })

      // A newer fill mustn't hide the stretch that's inside it, so that's drawn on top too.
      if fills.any(fill => carries(fill, paint)) { newer.push(earlier) }
    } else if is_newer or fills.any(fill => carries(fill, paint)) {
      // What's on top of this paint has to come with it, even away from the color.
      reach = reach.union(earlier.bounds)
      if paint.ink.fill is not none { fills.push(paint) }
      newer.push(earlier.lifted_on(next))
    } else if carries(color, paint) {
      older.push(earlier.lifted_on(next))
    } else {
      laid.push(earlier)
    }
  }

  older + line + newer
}

fn Laid.lifted_on(self, next: Laid) -> Laid {
  (ink, color) = (@marked().ink, next.marked().ink)
  if not is_on_sheet(color, ink) or not @bounds.overlaps(next.bounds) { return self }
  if color.surrounds(ink) { return Laid { ..self, showing: next.showing } }
  sheet = Sheet { place: next.place, depth: next.showing.depth }
  Laid { ..self, showing: Showing { ..@showing, sheets: @showing.sheets + [sheet] } }
}

// A color that's wholly inside a newer one is on top of that, and so can be left over newer paint.
// This gives copies of such paint to draw in it, unless an outer color covers that paint anyway.
// One that's tucked has `holes` for the tops of the near legs.
fn left_under(next: Laid, laid: [Laid], holes: [Area]) -> List<Laid> {
  color = next.marked()
  var copies = List<Laid>(), covered_to = 0, tucked_to = 0
  for earlier in reverse laid {
    if not earlier.is_paint_near(next.bounds) or not earlier.marked().is_newer_than(color) {
      continue
    }

    (paint, showing) = (earlier.marked(), earlier.showing)
    depth = showing.sheets.last()?.depth else showing.depth
    if depth <= covered_to { continue }
    if carries(paint, color) {
      edit limit = if paint.ink.layer is :tucked(_) { tucked_to } else { covered_to }
      limit = max(limit, showing.depth)
      continue
    }

    fill = fill_of(next.piece)
    if depth > tucked_to {
      copies.push(earlier.copied_in([fill]))
    } else if not paint.ink.layer.stays_behind() {
      for hole in holes {
        if hole.bounds.overlaps(next.bounds) and hole.bounds.overlaps(earlier.bounds) {
          copies.push(earlier.copied_in([fill, hole]))
        }
      }
    }
  }

  copies.reversed()
}

fn Laid.copied_in(self, take within: List<Area>) -> Laid {
  Laid { ..self, showing: Showing { ..@showing, within } }
}

// Puts neighbors together if they show alike, since cutting parts out of a batch is slow.
fn in_batches(laid: [Laid], pieces: [Piece]) -> List<Step> {
  var steps = List<Step>(), parts = List<Laid>(), from = 0
  for i, next in laid {
    if laid.get(i + 1)?.showing == next.showing { continue }
    (alike, showing) = (laid[from..i + 1], next.showing)
    from = i + 1
    if next.piece is :hide(part) {
      steps.push(:hide(part))
      parts.push(next)
      continue
    }

    bounds = Bounds.around(alike.flat_map(one => [one.bounds.low, one.bounds.high]))
    batch = Batch {
      inks: alike.map(one => one.marked()),
      bounds,
      behind: parts_over(parts, showing.depth, bounds),
      within: showing.within,
    }

    steps.push(:inks(batch))
    for sheet in showing.sheets {
      behind = parts_over(parts, sheet.depth, bounds)
      if behind != batch.behind {
        steps.push(:inks(Batch {
          ..batch,
          behind,
          within: batch.within + [fill_of(pieces[sheet.place])],
        }))
      }
    }
  }

  steps
}

fn fill_of(color: Piece) -> Area {
  :ink(marked) = color else panic("it's a part")
  marked.ink.fill else panic("a color has a fill")
}

fn parts_over(parts: [Laid], depth: Int, bounds: Bounds) -> List<Part> {
  over = parts.filter(laid => laid.showing.depth > depth and laid.bounds.overlaps(bounds))
  over.filter_map(laid => if laid.piece is :hide(part) { some(part) } else { none })
}
