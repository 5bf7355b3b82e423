// Turns a mark's strokes into inks, each on the layer that its attachment gives it.
import ../animal/parts { Part }
import ../animal/pose { Pose }
import ../geometry { Point }
import ./hanging { Hanging }
import ./ink { Ink, Run }
import ./layers { Layer }
import ./mark { Mark, StrokeId }
import ./paint { Paint }
import ./stroke { Stroke }
import ./worn { Worn }

// The inks of the first stroke, and then one for each trimming, oldest first.
pub fn inks(worn: Worn, pose: Pose) -> List<Ink> {
  spec first = color_inks(worn, pose) + first_inks(worn, pose) + front_inks(worn, pose)
  claim result.size == first.size + worn.mark.trimmings.size
    and identical(result[..first.size], first)
  claim every index in 0..worn.mark.trimmings.size {
    identical(result[first.size + index], trimming_ink(worn, index, pose))
  }

  var all = color_inks(worn, pose) + first_inks(worn, pose) + front_inks(worn, pose)
  for index in 0..worn.mark.trimmings.size { all.push(trimming_ink(worn, index, pose)) }
  all
}

// The color that's been poured into paint's first stroke, if there is any.
fn color_inks(worn: Worn, pose: Pose) -> List<Ink> {
  claim result.size
    == if worn.kind() == :skin and worn.mark.stroke.poured is not none { 1 } else { 0 }

  // It follows the line, so on the mark's own frame it's back where it was drawn.
  claim every ink in result {
    identical(ink.points, worn.points(pose)) and ink.poured == worn.mark.stroke.poured
  }

  claim if worn.hold is :skin(paint) {
    every ink in result { ink.layer == color_layer(paint) }
  }

  // If any dot was drawn on a far leg, it stays behind the near legs in every pose.
  claim every ink in result {
    every dot in worn.mark.stroke.dots {
      every part: Part {
        if part.is_far_leg() and Pose.on(worn.mark.frame).shows(part, dot.point()) {
          ink.layer.stays_behind()
        }
      }
    }
  }

  :skin(paint) = worn.hold else return []
  if worn.mark.stroke.poured is none { return [] }
  color = fillable_ink(worn.mark, :first, color_layer(paint), worn.points(pose))
  [Ink { ..color, form: :color(runs(paint.pins.map(pin => pin.part))) }]
}

// It lies on the nearest of the line's parts. But if any is a far leg, it's behind the near legs.
pub fn color_layer(paint: Paint) -> Layer {
  claim result.stays_behind() == (any pin in paint.pins { pin.part.is_far_leg() })
  claim result is :on(part) | :tucked(part)
    and (any pin in paint.pins { pin.part == part })
    and (every pin in paint.pins { pin.part.depth <= part.depth })

  parts = paint.pins.map(pin => pin.part)
  nearest = parts.max_by(part => part.depth) else panic("paint has no dots")
  is_tucked = parts.any(part => part.is_far_leg()) and not nearest.is_far_leg()
  if is_tucked { :tucked(nearest) } else { :on(nearest) }
}

// Where each dot of the inks is drawn, and on which layer, in order.
spec fn places_of(inks: [Ink]) -> [Point] { inks.flat_map(ink => ink.points) }

spec fn layers_of(inks: [Ink]) -> [Layer] { inks.flat_map(ink => ink.points.map(_ => ink.layer)) }

fn first_inks(worn: Worn, pose: Pose) -> List<Ink> {
  // Each dot is drawn just once, where the mark has it.
  claim identical(places_of(result), worn.points(pose))

  // In any pose, a dot of paint is on the layer of the part that it was drawn on.
  claim if worn.kind() == :skin {
    every i, dot in worn.mark.stroke.dots {
      every part: Part {
        if Pose.on(worn.mark.frame).shows(part, dot.point()) { layers_of(result)[i] == :on(part) }
      }
    }
  }

  (mark, points) = (worn.mark, worn.points(pose))
  match worn.hold {
    :skin(paint) => split_by_part(mark, paint, points)
    // A ring that hangs from the nose or an ear is left open, until it's poured into.
    :dangle(hanging) | :cord(hanging) if mark.stroke.poured is none => [
      line_ink(mark, :first, hanging_layer(hanging), points),
    ]
    :dangle(hanging) | :cord(hanging) => [
      fillable_ink(mark, :first, hanging_layer(hanging), points),
    ]
    :bird(_) | :scenery => [fillable_ink(mark, :first, layer_at(worn, 0), points)]
  }
}

// All of a cord from a far leg is drawn there, so that it's one unbroken line. What doesn't belong
// behind is then drawn again in front.
fn front_inks(worn: Worn, pose: Pose) -> List<Ink> {
  :cord(hanging) = worn.hold else return []
  front = hanging.front else return []
  (stroke, points) = (worn.mark.stroke, worn.points(pose))
  line = Ink {
    ..line_ink(worn.mark, :first, :foreground, points[front.first..front.last + 1]),
    form: :front,
  }

  if stroke.poured is none or not is_loop_in_front(stroke, hanging) { return [line] }
  [Ink { ..line, fill: stroke.cutout(points), poured: stroke.poured }]
}

// A cord's color comes to the front if any of its loop does.
pub fn is_loop_in_front(stroke: Stroke, hanging: Hanging) -> Bool {
  hanging.front is some(front)
    and stroke.loop_ends() is some((first, last))
    and first <= front.last
    and front.first <= last
}

fn trimming_ink(worn: Worn, index: Int, pose: Pose) -> Ink {
  spec joined = worn.mark.trimmings[index]
  claim identical(result.points, worn.place(joined, pose).points())

  // A stroke that's joined to paint is on the layer of the dot that it's joined to.
  claim if worn.hold is :skin(paint) { result.layer == :on(paint.pins[joined.dot].part) }

  trimming = worn.mark.trimmings[index]
  points = worn.place(trimming, pose).points()
  fillable_ink(worn.mark, :trimming(index), layer_at(worn, trimming.dot), points)
}

fn fillable_ink(mark: Mark, id: StrokeId, layer: Layer, take points: List<Point>) -> Ink {
  stroke = mark.stroke_at(id)
  Ink { ..line_ink(mark, id, layer, points), fill: stroke.cutout(points), poured: stroke.poured }
}

fn line_ink(mark: Mark, id: StrokeId, layer: Layer, take points: List<Point>) -> Ink {
  stroke = mark.stroke_at(id)
  Ink {
    stroke: id,
    turn: stroke.turn,
    form: :line,
    layer,
    crayon: stroke.crayon,
    tip: stroke.tip,
    points,
  }
}

// Paint that crosses from one part to another is cut there, and each piece goes with its own part.
fn split_by_part(mark: Mark, paint: Paint, points: [Point]) -> List<Ink> {
  require points.size == paint.pins.size
  claim identical(places_of(result), points)
  claim layers_of(result) == paint.pins.map(pin => Layer.on(pin.part))

  found = runs(paint.pins.map(pin => pin.part))
  var all = List<Ink>()
  spec var done = 0
  for i, run in found {
    invariant done == if i == 0 { 0 } else { found[i - 1].to }
    invariant identical(places_of(all), points[..done])
    invariant layers_of(all) == paint.pins[..done].map(pin => Layer.on(pin.part))

    all.push(line_ink(mark, :first, :on(run.part), points[run.from..run.to]))
    spec done = run.to
  }

  all
}

fn runs(parts: [Part]) -> List<Run> {
  claim every run in result {
    0 <= run.from < run.to <= parts.size and (every i in run.from..run.to { parts[i] == run.part })
  }

  claim result.sum(run => run.to - run.from) == parts.size

  // Each run begins where the one before it ended.
  claim every i, run in result {
    run.from == if i == 0 { 0 } else { result[i - 1].to }
  }

  claim parts.size == if result.is_empty() { 0 } else { result[result.size - 1].to }

  var found = List<Run>(), from = 0
  for i, part in parts {
    invariant found.sum(run => run.to - run.from) == from and (from == i or i < parts.size)

    if parts.get(i + 1) != part {
      found.push(Run { part, from, to: i + 1 })
      from = i + 1
    }
  }

  found
}

fn layer_at(worn: Worn, dot: Int) -> Layer {
  match worn.hold {
    :skin(paint) => :on(paint.pins[dot].part)
    :cord(hanging) if hanging.front is some(front) and front.first <= dot <= front.last =>
      :foreground
    :dangle(hanging) | :cord(hanging) => hanging_layer(hanging)
    :bird(_) => :foreground
    :scenery => :backdrop
  }
}

// Whatever is tied to a far leg is on the far side, though a cord can have a stretch in front too.
fn hanging_layer(hanging: Hanging) -> Layer {
  claim (result is :on(part) and part.is_far_leg())
    == (hanging.start.pin.part.is_far_leg()
      or (hanging.end is some(tie) and tie.pin.part.is_far_leg()))

  if hanging.start.pin.part.is_far_leg() { return :on(hanging.start.pin.part) }
  if hanging.end?.pin.part is some(part) and part.is_far_leg() { :on(part) } else { :foreground }
}
