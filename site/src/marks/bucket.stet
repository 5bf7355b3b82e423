// Finds the shape that the bucket pours into.
import ../animal/pose { Pose }
import ../geometry { Point }
import ./fills { with_layers_shared }
import ./ink { Ink }
import ./inking { color_layer, inks, is_loop_in_front }
import ./layers { Layer, depth_of_buffalo }
import ./mark { StrokeId }
import ./worn { Worn }

// One of the outfit's marks, by its number, and one of that mark's strokes.
pub data Shape { mark: Int, stroke: StrokeId }

// Of the closed strokes that are seen round `target`, the smallest as drawn, and then the newest.
pub fn shape_at(marks: [Worn], target: Point, pose: Pose) -> Shape? {
  spec round = shapes_round(marks, target, pose)
  claim (result is none) == round.is_empty()
  claim if result is some(shape) {
    round.has(shape)
      and (every other in round {
        area_of(shape, marks) < area_of(other, marks)
          or (area_of(shape, marks) == area_of(other, marks)
            and (other.mark < shape.mark
              or (other.mark == shape.mark and other.stroke.order() <= shape.stroke.order())))
      })
  }

  shapes_round(marks, target, pose)
    .min_by(shape => (area_of(shape, marks), -shape.mark, -shape.stroke.order()))
}

fn area_of(shape: Shape, marks: [Worn]) -> Int {
  marks[shape.mark].mark.stroke_at(shape.stroke).area()
}

fn shapes_round(marks: [Worn], target: Point, pose: Pose) -> List<Shape> {
  hidden_below = depth_of_buffalo(target, pose)
  var found = List<Shape>()
  for mark, worn in marks {
    for (stroke, layer) in fill_layers(worn, pose) {
      if layer.depth() >= hidden_below
          and worn.inside(stroke, pose) is some(area)
          and area.covers(target) {
        found.push(Shape { mark, stroke })
      }
    }
  }

  found
}

// The layer on which each of a mark's strokes has its fill, or would if it were poured into.
fn fill_layers(worn: Worn, pose: Pose) -> List<(StrokeId, Layer)> {
  var layers = with_layers_shared(inks(worn, pose)).filter_map(ink => {
    if takes_color(worn, ink) { some((ink.stroke, ink.layer)) } else { none }
  })

  // Paint has no ink for its color until it's poured into.
  if worn.hold is :skin(paint) and worn.mark.stroke.poured is none {
    layers.push((:first, color_layer(paint)))
  }

  layers
}

// A first stroke can have several inks, of which this picks the one that shows what's poured.
fn takes_color(worn: Worn, ink: Ink) -> Bool {
  if ink.stroke != :first { return true }
  match worn.hold {
    :skin(_) => ink.form is :color(_)
    :cord(hanging) if is_loop_in_front(worn.mark.stroke, hanging) => ink.form is :front
    else => ink.form is :line
  }
}
