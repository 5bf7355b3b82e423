// Finds the mark that the child sees at a point. It reads the list that draw/scene.stet draws, from
// front to back, so a change to how that's drawn has to be made here too.
import ../animal/pose { Pose }
import ../animal/silhouette { Silhouette, near_leg_tops }
import ../geometry { Point, distance, distance_to_line, encloses }
import ./features { lent_features }
import ./layers { Ink, Piece, back_to_front, depth_of_buffalo }
import ./through { is_on_sheet, over_lines, seen_through, shows_through }
import ./worn { Worn }

// Which of the marks the picture shows at `target`, or else the nearest that's within `reach`.
pub fn mark_seen_at(marks: [Worn], target: Point, reach: F64, pose: Pose) -> Int? {
  lender = marks.find_last_where(worn => lent_features(worn, pose).any(lent => lent.covers(target)))
  if lender is not none { return lender }

  pieces = back_to_front(marks, pose)
  if shown_at(pieces, target, pose) is some(mark) { return mark }
  nearest_to(pieces, target, reach, pose)
}

// The mark that's on top at `target`, or none if there's a part of the buffalo there, or nothing.
fn shown_at(pieces: [Piece], target: Point, pose: Pose) -> Int? {
  through = seen_through(pieces)
  for i, piece in reverse pieces {
    match piece {
      :hide(part) => if Silhouette(part, pose.hide(part)).covers(target) { return none }
      :ink(ink) => if shown_by(ink, through[i], target, pose) is some(mark) { return mark }
    }
  }

  none
}

// The mark that one ink puts at `target`, which is its own unless another is seen through it.
fn shown_by(ink: Ink, through: [Piece], target: Point, pose: Pose) -> Int? {
  if ink.layer is :tucked(_) and near_leg_tops(pose).any(top => encloses(top, target)) {
    return none
  }

  lines = if ink.runs.is_empty() { [ink.points] } else { ink.covered_lines() }
  gap = lines.map(points => distance_to_line(points, target)).min() else F64.infinity()
  if not ink.runs.is_empty() {
    (newer, width) = over_lines(ink, through)
    if gap <= width / 2.0 and shown_at(newer, target, pose) is some(mark) { return mark }
  }

  if gap <= ink.tip.width / 2.0 { return ink.mark }
  if not ink.is_filled_at(target) { return none }
  shown_at(through, target, pose) else ink.mark
}

// The mark with the nearest dot, or the top one of several. One that the buffalo would hide at
// `target` doesn't count.
fn nearest_to(pieces: [Piece], target: Point, reach: F64, pose: Pose) -> Int? {
  hidden_below = depth_of_buffalo(target, pose)
  var near = pieces.filter_map(piece => {
    if piece is :ink(ink) and ink.reaches([target], reach) { some(ink) } else { none }
  })

  least_gap =
    try near.filter(ink => ink.layer.depth() >= hidden_below).map(ink => gap_to(ink, target)).min()
  near.retain(ink => gap_to(ink, target) == least_gap)
  var top = near.size - 1
  for i in reverse 0..top {
    is_seen = near[i].layer.depth() >= hidden_below or is_on_sheet(near[top], near[i])
    if is_seen and shows_through(near[top], near[i]) { top = i }
  }

  near[top].mark
}

// How far a point is from the edge of the ink's nearest dot, or 0 if it's on a dot or on the fill.
fn gap_to(ink: Ink, target: Point) -> F64 {
  if ink.is_filled_at(target) { return 0.0 }
  nearest = ink.points.map(at => distance(at, target)).min() else panic("an ink has no dots")
  max(nearest - ink.tip.width / 2.0, 0.0)
}
