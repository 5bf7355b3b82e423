// Finds the shape that the bucket pours into.
import ../animal/pose { Pose }
import ../geometry { Point }
import ./fills { with_layers_shared }
import ./inking { color_layer, inks, is_loop_in_front }
import ./layers { Layer, depth_of_buffalo }
import ./mark { StrokeId }
import ./worn { Worn }

// One of the outfit's marks, by its number, and one of that mark's strokes.
pub data Shape { mark: Int, stroke: StrokeId }

// Of the closed strokes that are seen round `target`, the smallest as drawn, and then the newest.
pub fn shape_at(marks: [Worn], target: Point, pose: Pose) -> Shape? {
  spec round = shapes_round(marks, target, pose)
  claim (result is none) == round.is_empty()
  claim if result is some(shape) {
    round.has(shape)
      and (every other in round {
        area_of(shape, marks) < area_of(other, marks)
          or (area_of(shape, marks) == area_of(other, marks)
            and (other.mark < shape.mark
              or (other.mark == shape.mark and other.stroke.order() <= shape.stroke.order())))
      })
  }

  shapes_round(marks, target, pose)
    .min_by(shape => (area_of(shape, marks), -shape.mark, -shape.stroke.order()))
}

fn area_of(shape: Shape, marks: [Worn]) -> Int {
  marks[shape.mark].mark.stroke_at(shape.stroke).area()
}

fn shapes_round(marks: [Worn], target: Point, pose: Pose) -> List<Shape> {
  hidden_below = depth_of_buffalo(target, pose)
  var found = List<Shape>()
  for mark, worn in marks {
    for (stroke, layer) in fill_layers(worn, pose) {
      if layer.depth() >= hidden_below
          and worn.inside(stroke, pose) is some(area)
          and area.covers(target) {
        found.push(Shape { mark, stroke })
      }
    }
  }

  found
}

// The layer on which each of a mark's strokes has its fill, or would if it were poured into.
fn fill_layers(worn: Worn, pose: Pose) -> List<(StrokeId, Layer)> {
  layers = with_layers_shared(inks(worn, pose)).map(ink => (ink.stroke, ink.layer))
  first = match worn.hold {
    :skin(paint) if worn.mark.stroke.poured is none => (StrokeId.first, color_layer(paint))
    :cord(hanging) if is_loop_in_front(worn.mark.stroke, hanging) => layers[1]
    else => layers[0]
  }

  [first][..] + layers.last_items(worn.mark.trimmings.size)
}
