// The last pass of a picture, which makes the steps that draw it. By now a color can still hide
// newer paint, or paint that's inside it on a farther layer, and covering.stet says that it
// mustn't. Neither can change layers, or a spot on a far leg would pull the color off a near one as
// it passed behind. So the paint waits until the color has been drawn, and the parts that it has
// waited for are cut out of it.
import ../animal/parts { Part }
import ../animal/pose { Pose }
import ../animal/silhouette { Silhouette, near_leg_tops }
import ../geometry { Area, Bounds }
import ./covering { gives_way_to_inner, gives_way_to_newer, shares_part_with }
import ./ink { Ink, MarkedInk }
import ./layers { Piece }

// Inks that are drawn together, but not on the parts that they're `behind`, and only where they're
// `within` all of some areas.
pub data Batch { inks: List<MarkedInk>, bounds: Bounds, behind: List<Part>, within: List<Area> }

pub type Step = hide(Part) | inks(Batch)

// A color that an ink has been lifted onto, by its place among the picture's pieces, and its depth.
data Backing { place: Int, depth: Int }

// Parts that are nearer than `depth` hide an ink, except where one of its `backings` lies over
// them. A copy of an ink is only seen `within` some areas.
data Showing { depth: Int, backings: List<Backing> = [], within: List<Area> = [] }

// A piece that has been put in order, with its place in the list that it came from.
data Laid { piece: Piece, place: Int, bounds: Bounds, showing: Showing }

fn Laid.marked(self) -> read MarkedInk {
  :ink(marked) = @piece else panic("it's a part")
  marked
}

fn Laid.is_color(self) -> Bool { @piece is :ink(marked) and marked.is_poured_paint() }

fn Laid.is_paint_near(self, bounds: Bounds) -> Bool {
  @piece is :ink(marked) and marked.is_paint and @bounds.overlaps(bounds)
}

// How to draw a picture's pieces, from back to front.
pub fn steps_for(pieces: [Piece], pose: Pose) -> List<Step> {
  var laid = List<Laid>()
  for place, piece in pieces {
    bounds = match piece {
      :hide(part) => Silhouette(part, pose.hide(part)).bounds()
      :ink(MarkedInk { ink, .. }) => Bounds.around(ink.points).grown(ink.tip.width / 2.0)
    }

    next = Laid { piece, place, bounds, showing: Showing { depth: piece.depth() } }
    lifted: List<Laid> = if next.is_color() { lift_for(edit laid, next) } else { [] }
    laid.push(next)
    laid.append(lifted)
  }

  leg_tops = near_leg_tops(pose).map(top => Area(top))
  var all = List<Laid>()
  for i, next in laid {
    all.push(next)
    if next.is_color() { all.append(left_under(next, laid[..i], leg_tops)) }
  }

  in_batches(all, pieces)
}

// Takes up what has to be laid again on top of a color. That's the older paint that's inside it,
// then its own line, which it would half cover, and then the newer paint.
fn lift_for(edit laid: List<Laid>, next: Laid) -> List<Laid> {
  color = next.marked()

  // This color has to stay on top of any that it's wholly inside.
  outer = laid.find_last_where(
    earlier => earlier.is_color() and gives_way_to_inner(earlier.marked(), color)
  )
  var older = List<Laid>(), line = List<Laid>(), newer = List<Laid>()

  // These are the fills among the newer paint so far, and the bounds of that paint and the color.
  var fills = List<MarkedInk>(), reach = next.bounds
  for earlier in laid.split_off(outer.map(i => i + 1) else 0) {
    if not earlier.is_paint_near(reach) {
      laid.push(earlier)
      continue
    }

    paint = earlier.marked()
    if color.is_color_of(paint) {
      piece = Piece.ink(MarkedInk { ..paint, ink: Ink { ..paint.ink, layer: color.ink.layer } })
      line.push(Laid { ..earlier, piece, showing: next.showing })

      // A newer fill mustn't hide the stretch that's inside it, so that's drawn on top too.
      if fills.any(fill => gives_way_to_inner(fill, paint)) { newer.push(earlier) }
    } else if gives_way_to_newer(color, paint)
        or fills.any(fill => gives_way_to_inner(fill, paint)) {
      // What's on top of this paint has to come with it, even away from the color.
      reach = reach.union(earlier.bounds)
      if paint.ink.fill is not none { fills.push(paint) }
      newer.push(earlier.lifted_on(next))
    } else if gives_way_to_inner(color, paint) {
      older.push(earlier.lifted_on(next))
    } else {
      laid.push(earlier)
    }
  }

  older + line + newer
}

// Paint that shares a part with the color is as near as the color is, wherever it lies on it.
fn Laid.lifted_on(self, next: Laid) -> Laid {
  (ink, color) = (@marked().ink, next.marked().ink)
  if not shares_part_with(color, ink) or not @bounds.overlaps(next.bounds) { return self }
  if color.surrounds(ink) { return Laid { ..self, showing: next.showing } }
  backing = Backing { place: next.place, depth: next.showing.depth }
  Laid { ..self, showing: Showing { ..@showing, backings: @showing.backings + [backing] } }
}

// A color that's wholly inside a newer one is on top of that, and so can be left over newer paint.
// This gives copies of such paint to draw in it, unless an outer color covers that paint anyway.
fn left_under(next: Laid, laid: [Laid], leg_tops: [Area]) -> List<Laid> {
  color = next.marked()
  var copies = List<Laid>()

  // Going from front to back, these are the greatest depths of the outer colors so far. Paint
  // that's no nearer than `covered_to` is under one of them, and needs no copy. A tucked color
  // isn't drawn on the tops of the near legs, so paint that's no nearer than `tucked_to` is copied
  // only there.
  var covered_to = 0, tucked_to = 0
  for earlier in reverse laid {
    if not earlier.is_paint_near(next.bounds) or not earlier.marked().is_newer_than(color) {
      continue
    }

    (paint, showing) = (earlier.marked(), earlier.showing)
    depth = showing.backings.last()?.depth else showing.depth
    if depth <= covered_to { continue }
    if gives_way_to_inner(paint, color) {
      edit limit = if paint.ink.layer is :tucked(_) { tucked_to } else { covered_to }
      limit = max(limit, showing.depth)
      continue
    }

    fill = fill_of(next.piece)
    if depth > tucked_to {
      copies.push(earlier.copied_in([fill]))
    } else if not paint.ink.layer.stays_behind() {
      for top in leg_tops {
        if top.bounds.overlaps(next.bounds) and top.bounds.overlaps(earlier.bounds) {
          copies.push(earlier.copied_in([fill, top]))
        }
      }
    }
  }

  copies.reversed()
}

fn Laid.copied_in(self, take within: List<Area>) -> Laid {
  Laid { ..self, showing: Showing { ..@showing, within } }
}

// Puts neighbors together if they show alike, since cutting parts out of a batch is slow.
fn in_batches(laid: [Laid], pieces: [Piece]) -> List<Step> {
  var steps = List<Step>(), parts = List<Laid>(), from = 0
  for i, next in laid {
    if laid.get(i + 1)?.showing == next.showing { continue }
    (alike, showing) = (laid[from..i + 1], next.showing)
    from = i + 1
    if next.piece is :hide(part) {
      steps.push(:hide(part))
      parts.push(next)
      continue
    }

    bounds = Bounds.around(alike.flat_map(one => [one.bounds.low, one.bounds.high]))
    batch = Batch {
      inks: alike.map(one => one.marked()),
      bounds,
      behind: parts_over(parts, showing.depth, bounds),
      within: showing.within,
    }

    steps.push(:inks(batch))
    for backing in showing.backings {
      behind = parts_over(parts, backing.depth, bounds)
      if behind != batch.behind {
        steps.push(:inks(Batch {
          ..batch,
          behind,
          within: batch.within + [fill_of(pieces[backing.place])],
        }))
      }
    }
  }

  steps
}

fn fill_of(color: Piece) -> Area {
  :ink(marked) = color else panic("it's a part")
  marked.ink.fill else panic("a color has a fill")
}

fn parts_over(parts: [Laid], depth: Int, bounds: Bounds) -> List<Part> {
  over = parts.filter(laid => laid.showing.depth > depth and laid.bounds.overlaps(bounds))
  over.filter_map(laid => if laid.piece is :hide(part) { some(part) } else { none })
}
