// Finds the mark that the child sees at a point. It reads the list that draw/scene.stet draws, from
// front to back, so a change to how that's drawn has to be made here too.
import ../animal/parts { Part }
import ../animal/pose { Pose }
import ../animal/silhouette { Silhouette, near_leg_tops }
import ../geometry { Point, distance, distance_to_line, encloses }
import ./covering { color_gives_way, shares_part_with }
import ./features { lent_features }
import ./ink { Ink }
import ./layers { Piece, back_to_front, depth_of_buffalo }
import ./steps { Batch, Step, steps_for }
import ./worn { Worn }

// Which of the marks the picture shows at `target`, or else the nearest that's within `reach`.
pub fn mark_seen_at(marks: [Worn], target: Point, reach: F64, pose: Pose) -> Int? {
  lender = marks.find_last_where(worn => lent_features(worn, pose).any(lent => lent.covers(target)))
  if lender is not none { return lender }

  pieces = back_to_front(marks, pose)
  if shown_at(steps_for(pieces, pose), target, pose) is some(mark) { return mark }
  nearest_to(pieces, target, reach, pose)
}

// The mark that's on top at `target`, or none if there's a part of the buffalo there, or nothing.
fn shown_at(steps: [Step], target: Point, pose: Pose) -> Int? {
  for step in reverse steps {
    match step {
      :hide(part) => if is_on_part(part, target, pose) { return none }
      :inks(batch) => if batch.inks.last_where(marked => is_on_ink(marked.ink, target, pose))
            is some(top)
          and not is_cut_out(batch, target, pose) {
        return top.mark
      }
    }
  }

  none
}

fn is_on_part(part: Part, target: Point, pose: Pose) -> Bool {
  Silhouette(part, pose.hide(part)).covers(target)
}

fn is_on_ink(ink: Ink, target: Point, pose: Pose) -> Bool {
  is_on_line = ink.has_line() and distance_to_line(ink.points, target) <= ink.tip.width / 2.0
  (is_on_line or ink.is_filled_at(target))
    and not (ink.layer is :tucked(_) and near_leg_tops(pose).any(top => encloses(top, target)))
}

fn is_cut_out(batch: Batch, target: Point, pose: Pose) -> Bool {
  batch.within.any(area => not area.covers(target))
    or batch.behind.any(part => is_on_part(part, target, pose))
}

// The mark with the nearest dot, or the top one of several. One that the buffalo would hide at
// `target` doesn't count.
fn nearest_to(pieces: [Piece], target: Point, reach: F64, pose: Pose) -> Int? {
  hidden_below = depth_of_buffalo(target, pose)
  var near = pieces.filter_map(piece => {
    if piece is :ink(marked) and marked.ink.reaches([target], reach) { some(marked) } else { none }
  })

  in_view = near.filter(marked => marked.ink.layer.depth() >= hidden_below)
  least_gap = try in_view.map(marked => gap_to(marked.ink, target)).min()
  near.retain(marked => gap_to(marked.ink, target) == least_gap)
  var top = near.size - 1
  for i in reverse 0..top {
    is_seen =
      near[i].ink.layer.depth() >= hidden_below or shares_part_with(near[top].ink, near[i].ink)
    if is_seen and color_gives_way(near[top], near[i]) { top = i }
  }

  near[top].mark
}

// How far a point is from the edge of the ink's nearest dot, or 0 if it's on a dot or on the fill.
fn gap_to(ink: Ink, target: Point) -> F64 {
  if ink.is_filled_at(target) { return 0.0 }
  nearest = ink.points.map(at => distance(at, target)).min() else panic("an ink has no dots")
  max(nearest - ink.tip.width / 2.0, 0.0)
}
