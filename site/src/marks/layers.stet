// Puts the buffalo and its marks in order from back to front, which keeps the second rule: paint on
// a far leg always passes behind the near legs.
import ../animal/parts { Part }
import ../animal/pose { Pose }
import ../geometry { Area, Bounds, Point, distance }
import ./attachment { Kind }
import ./fills { is_moved_fairly, with_fills_behind, with_layers_shared, with_paint_uncovered }
import ./hanging { Hanging }
import ./mark { Trimming }
import ./paint { Paint }
import ./stroke { Crayon, Stroke, Tip }
import ./worn { Worn }

// What's `tucked` is as near to being on that part as it can be, while it's behind the near legs.
pub type Layer = backdrop | on(Part) | tucked(Part) | foreground

pub data Ink {
  layer: Layer,
  crayon: Crayon,
  tip: Tip,
  points: List<Point>,
  fill: Area? = none,
  // The fill's color, if it's not just a pale shade of the line's.
  poured: Crayon? = none,
  // Paint's color is an ink of its own, since its line is cut into these runs, each with its ink.
  runs: List<Run> = [],
  // Its stroke's turn, and that stroke's number in its mark.
  turn: Int = 0,
  number: Int = 0,
  // These tell marks apart, once the inks of several are put together.
  mark: Int = 0,
  is_paint: Bool = false,
} where runs.all(run => 0 <= run.from <= run.to <= points.size)

pub type Piece = hide(Part) | ink(Ink)

pub fn Layer.is_far_leg(self) -> Bool { self is :on(part) | :tucked(part) and part.is_far_leg() }

pub fn Layer.stays_behind(self) -> Bool { @is_far_leg() or self is :tucked(_) }

pub fn Layer.depth(self) -> Int {
  match self {
    :backdrop => 0
    :on(part) => part.depth * 2 + 1
    :tucked(part) => min(part.depth, Part.body.depth) * 2 + 1
    :foreground => Int.max_value()
  }
}

pub fn Piece.depth(self) -> Int {
  match self {
    :hide(part) => part.depth * 2
    :ink(ink) => ink.layer.depth()
  }
}

pub fn back_to_front(marks: [Worn], pose: Pose) -> List<Piece> {
  claim every i, early in result {
    every j, late in result {
      if early is :hide(part) and late is :ink(ink) and ink.layer is :on(painted) {
        // Far paint is never drawn after a near leg, and no part is drawn over its own paint.
        (if part.is_near_leg() and painted.is_far_leg() { j < i })
          and (if part == painted { i < j })
      }
    }
  }

  // The top of a near leg isn't drawn, so there it's the body that has to cover far paint.
  claim every i, early in result {
    every j, late in result {
      if early is :hide(:body) and late is :ink(ink) and ink.layer.is_far_leg() { j < i }
    }
  }

  // A color whose line is partly on a far leg comes before the near legs too.
  claim every i, early in result {
    every j, late in result {
      if early is :hide(part) and late is :ink(ink) {
        if part.is_near_leg() and ink.layer.stays_behind() { j < i }
      }
    }
  }

  // The list has every part and every ink, once each, and nothing else.
  claim is_permutation(
    result,
    Part.all.map(part => Piece.hide(part)) + all_inks(marks, pose).map(ink => Piece.ink(ink)),
  )

  var pieces = Part.all.map(part => Piece.hide(part))
  arranged = with_paint_uncovered(all_inks(marks, pose)).map(ink => Piece.ink(ink))
  prove is_permutation(arranged, all_inks(marks, pose).map(ink => Piece.ink(ink)))
  pieces.append(arranged)
  pieces.sort_by(piece => piece.depth())
  pieces
}

// The inks of each mark in turn.
fn all_inks(marks: [Worn], pose: Pose) -> List<Ink> {
  claim identical(
    result.map(unlabeled),
    marks.flat_map(worn => stacked_inks(worn, pose).map(unlabeled)),
  )

  var all = List<Ink>()
  for i, worn in marks {
    all.append(labeled(stacked_inks(worn, pose), i, worn.kind()))
  }

  all
}

fn labeled(take inks: List<Ink>, mark: Int, kind: Kind) -> List<Ink> {
  claim identical(result.map(unlabeled), (old inks).map(unlabeled))
  claim every ink in result { ink.mark == mark and ink.is_paint == (kind == :skin) }

  for edit ink in inks {
    ink.mark = mark
    ink.is_paint = kind == :skin
  }

  inks
}

spec fn unlabeled(ink: Ink) -> Ink { Ink { ..ink, mark: 0, is_paint: false } }

// A mark's inks as they're drawn, which is oldest first unless a fill would hide one.
fn stacked_inks(worn: Worn, pose: Pose) -> List<Ink> {
  // What's inside a fill comes after it, and isn't on a farther layer.
  claim every i, outer in result {
    every j, inner in result {
      if outer.surrounds(inner) { i <= j and outer.layer.depth() <= inner.layer.depth() }
    }
  }

  // No ink is lost, and none leaves the far legs.
  claim result.size == inks(worn, pose).size
  claim every ink in inks(worn, pose) {
    any shown in result { is_moved_fairly(ink, shown) }
  }

  with_fills_behind(with_layers_shared(inks(worn, pose)))
}

pub fn inks(worn: Worn, pose: Pose) -> List<Ink> {
  claim identical(
    result.map(unnumbered),
    (color_inks(worn, pose) + first_inks(worn, pose) + front_inks(worn, pose)).map(unnumbered)
      + worn.mark.trimmings.map(added => unnumbered(trimming_ink(worn, added, pose))),
  )

  claim every ink in result { ink.mark == 0 }

  var all = color_inks(worn, pose) + first_inks(worn, pose) + front_inks(worn, pose)
  spec first = all
  for i, trimming in worn.mark.trimmings {
    invariant identical(
      all.map(unnumbered),
      first.map(unnumbered)
        + worn.mark.trimmings[..i].map(added => unnumbered(trimming_ink(worn, added, pose))),
    )

    all.push(Ink { ..trimming_ink(worn, trimming, pose), number: i + 1 })
  }

  all
}

spec fn unnumbered(ink: Ink) -> Ink { Ink { ..ink, number: 0 } }

// The color that's been poured into paint's first stroke, if there is any.
fn color_inks(worn: Worn, pose: Pose) -> List<Ink> {
  claim result.size
    == if worn.kind() == :skin and worn.mark.stroke.poured is not none { 1 } else { 0 }

  // It follows the line, so on the mark's own frame it's back where it was drawn.
  claim every ink in result {
    identical(ink.points, worn.points(pose))
      and ink.poured == worn.mark.stroke.poured
      and ink.mark == 0
  }

  claim if worn.hold is :skin(paint) {
    every ink in result { ink.layer == color_layer(paint) }
  }

  // If any dot was drawn on a far leg, it stays behind the near legs in every pose.
  claim every ink in result {
    every dot in worn.mark.stroke.dots {
      every part: Part {
        if part.is_far_leg() and Pose.on(worn.mark.frame).shows(part, dot.point()) {
          ink.layer.stays_behind()
        }
      }
    }
  }

  :skin(paint) = worn.hold else return []
  if worn.mark.stroke.poured is none { return [] }
  color = fillable_ink(worn.mark.stroke, color_layer(paint), worn.points(pose))
  [Ink { ..color, runs: runs(paint.pins.map(pin => pin.part)) }]
}

// It lies on the nearest of the line's parts. But if any is a far leg, it's behind the near legs.
fn color_layer(paint: Paint) -> Layer {
  claim result.stays_behind() == (any pin in paint.pins { pin.part.is_far_leg() })
  claim result is :on(part) | :tucked(part)
    and (any pin in paint.pins { pin.part == part })
    and (every pin in paint.pins { pin.part.depth <= part.depth })

  parts = paint.pins.map(pin => pin.part)
  nearest = parts.max_by(part => part.depth) else panic("paint has no dots")
  is_tucked = parts.any(part => part.is_far_leg()) and not nearest.is_far_leg()
  if is_tucked { :tucked(nearest) } else { :on(nearest) }
}

// Where each dot of the inks is drawn, and on which layer, in order.
spec fn places_of(inks: [Ink]) -> [Point] { inks.flat_map(ink => ink.points) }

spec fn layers_of(inks: [Ink]) -> [Layer] { inks.flat_map(ink => ink.points.map(_ => ink.layer)) }

fn first_inks(worn: Worn, pose: Pose) -> List<Ink> {
  // Each dot is drawn just once, where the mark has it.
  claim identical(places_of(result), worn.points(pose))
  claim every ink in result { ink.mark == 0 }

  // In any pose, a dot of paint is on the layer of the part that it was drawn on.
  claim if worn.kind() == :skin {
    every i, dot in worn.mark.stroke.dots {
      every part: Part {
        if Pose.on(worn.mark.frame).shows(part, dot.point()) { layers_of(result)[i] == :on(part) }
      }
    }
  }

  (stroke, points) = (worn.mark.stroke, worn.points(pose))
  match worn.hold {
    :skin(paint) => split_by_part(stroke, paint, points)
    // A ring that hangs from the nose or an ear is left open, until it's poured into.
    :dangle(hanging) | :cord(hanging) if stroke.poured is none => [
      ink_of(stroke, hanging_layer(hanging), points),
    ]
    :dangle(hanging) | :cord(hanging) => [fillable_ink(stroke, hanging_layer(hanging), points)]
    :bird(_) | :scenery => [fillable_ink(stroke, layer_at(worn, 0), points)]
  }
}

// All of a cord from a far leg is drawn there, so that it's one unbroken line. What doesn't belong
// behind is then drawn again in front.
fn front_inks(worn: Worn, pose: Pose) -> List<Ink> {
  claim every ink in result { ink.mark == 0 }

  :cord(hanging) = worn.hold else return []
  front = hanging.front else return []
  (stroke, points) = (worn.mark.stroke, worn.points(pose))
  line = ink_of(stroke, :foreground, points[front.first..front.last + 1])
  if stroke.poured is none or not is_loop_in_front(stroke, hanging) { return [line] }
  [Ink { ..line, fill: stroke.cutout(points), poured: stroke.poured }]
}

// A cord's color comes to the front if any of its loop does.
fn is_loop_in_front(stroke: Stroke, hanging: Hanging) -> Bool {
  hanging.front is some(front)
    and stroke.loop_ends() is some((first, last))
    and first <= front.last
    and front.first <= last
}

fn trimming_ink(worn: Worn, trimming: Trimming, pose: Pose) -> Ink {
  claim identical(result.points, worn.place(trimming, pose).points()) and result.mark == 0

  // A stroke that's joined to paint is on the layer of the dot that it's joined to.
  claim if worn.hold is :skin(paint) { result.layer == :on(paint.pins[trimming.dot].part) }

  fillable_ink(trimming.stroke, layer_at(worn, trimming.dot), worn.place(trimming, pose).points())
}

fn fillable_ink(stroke: Stroke, layer: Layer, take points: List<Point>) -> Ink {
  Ink { ..ink_of(stroke, layer, points), fill: stroke.cutout(points), poured: stroke.poured }
}

fn ink_of(stroke: Stroke, layer: Layer, take points: List<Point>) -> Ink {
  Ink { layer, crayon: stroke.crayon, tip: stroke.tip, points, turn: stroke.turn }
}

// Paint that crosses from one part to another is cut there, and each piece goes with its own part.
fn split_by_part(stroke: Stroke, paint: Paint, points: [Point]) -> List<Ink> {
  require points.size == paint.pins.size
  claim identical(places_of(result), points)
  claim layers_of(result) == paint.pins.map(pin => Layer.on(pin.part))
  claim every ink in result { ink.mark == 0 }

  found = runs(paint.pins.map(pin => pin.part))
  var all = List<Ink>()
  spec var done = 0
  for i, run in found {
    invariant done == if i == 0 { 0 } else { found[i - 1].to }
    invariant identical(places_of(all), points[..done])
    invariant layers_of(all) == paint.pins[..done].map(pin => Layer.on(pin.part))

    all.push(ink_of(stroke, :on(run.part), points[run.from..run.to]))
    spec done = run.to
  }

  all
}

pub data Run { part: Part, from: Int, to: Int }

fn runs(parts: [Part]) -> List<Run> {
  claim every run in result {
    0 <= run.from < run.to <= parts.size and (every i in run.from..run.to { parts[i] == run.part })
  }

  claim result.sum(run => run.to - run.from) == parts.size

  // Each run begins where the one before it ended.
  claim every i, run in result {
    run.from == if i == 0 { 0 } else { result[i - 1].to }
  }

  claim parts.size == if result.is_empty() { 0 } else { result[result.size - 1].to }

  var found = List<Run>(), from = 0
  for i, part in parts {
    invariant found.sum(run => run.to - run.from) == from and (from == i or i < parts.size)

    if parts.get(i + 1) != part {
      found.push(Run { part, from, to: i + 1 })
      from = i + 1
    }
  }

  found
}

fn layer_at(worn: Worn, dot: Int) -> Layer {
  match worn.hold {
    :skin(paint) => :on(paint.pins[dot].part)
    :cord(hanging) if hanging.front is some(front) and front.first <= dot <= front.last =>
      :foreground
    :dangle(hanging) | :cord(hanging) => hanging_layer(hanging)
    :bird(_) => :foreground
    :scenery => :backdrop
  }
}

// Whatever is tied to a far leg is on the far side, though a cord can have a stretch in front too.
fn hanging_layer(hanging: Hanging) -> Layer {
  claim (result is :on(part) and part.is_far_leg())
    == (hanging.start.pin.part.is_far_leg()
      or (hanging.end is some(tie) and tie.pin.part.is_far_leg()))

  if hanging.start.pin.part.is_far_leg() { return :on(hanging.start.pin.part) }
  if hanging.end?.pin.part is some(part) and part.is_far_leg() { :on(part) } else { :foreground }
}

// Whether any of `targets` is within `reach` of some of the mark's ink.
pub fn reaches(worn: Worn, targets: [Point], reach: F64, pose: Pose) -> Bool {
  inks(worn, pose).any(ink => ink.reaches(targets, reach))
}

// The same for just its lines and its pale fills, leaving out any color that's been poured.
pub fn reaches_without_color(worn: Worn, targets: [Point], reach: F64, pose: Pose) -> Bool {
  inks(worn, pose).any(ink => ink.without_color().reaches(targets, reach))
}

fn Ink.without_color(self) -> Ink {
  if @poured is none { self } else { Ink { ..self, fill: none, poured: none } }
}

pub fn Ink.reaches(self, targets: [Point], reach: F64) -> Bool {
  (bounds, gap) = (Bounds.around(@points), reach + @tip.width / 2.0)
  targets.filter(target => bounds.reaches(target, gap)).any(target => {
    @points.any(at => distance(at, target) <= gap) or @is_filled_at(target)
  })
}

pub fn Ink.is_filled_at(self, target: Point) -> Bool { @fill is some(fill) and fill.covers(target) }

// Whether `other` lies wholly inside this ink's fill. A run of its own line doesn't.
pub fn Ink.surrounds(self, other: Ink) -> Bool {
  @fill is some(fill)
    and fill.holds(other.points)
    and not @runs.any(run => @points[run.from..run.to] == other.points)
}

pub fn Ink.is_poured_paint(self) -> Bool { @is_paint and @poured is not none }

// Strokes from an older save all have one turn, and go by the order that they're kept in.
pub fn Ink.is_newer_than(self, other: Ink) -> Bool {
  (@turn, @mark, @number) > (other.turn, other.mark, other.number)
}

// Whether this is paint's color, and `other` is a run of its line.
pub fn Ink.has_line(self, other: Ink) -> Bool {
  not @runs.is_empty() and other.runs.is_empty() and other.mark == @mark and other.number == 0
}

// Whether `other` has to be drawn after this ink. A fill gives way to its own mark, and poured
// paint also does to other paint on its layer. What's on a farther one shows through it instead.
pub fn Ink.holds(self, other: Ink) -> Bool {
  (@mark == other.mark
      or (@is_poured_paint() and other.is_paint and @layer.depth() == other.layer.depth()))
    and @surrounds(other)
}

// The depth of the part that's seen at `target`. It hides any ink that's farther away than that.
pub fn depth_of_buffalo(target: Point, pose: Pose) -> Int {
  pose.part_at(target).map(part => Piece.hide(part).depth()) else 0
}

// The layer on which each of a mark's strokes has its fill, or would if it were poured into.
pub fn fill_layers(worn: Worn, pose: Pose) -> List<Layer> {
  layers = with_layers_shared(inks(worn, pose)).map(ink => ink.layer)
  first = match worn.hold {
    :skin(paint) if worn.mark.stroke.poured is none => color_layer(paint)
    :cord(hanging) if is_loop_in_front(worn.mark.stroke, hanging) => layers[1]
    else => layers[0]
  }

  [first][..] + layers.last_items(worn.mark.trimmings.size)
}
