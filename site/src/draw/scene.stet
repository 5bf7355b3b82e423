// Draws one whole picture. marks/seen.stet has to agree with it about what ends up on top.
import browser
import ../animal/parts { Part }
import ../animal/pose { Pose }
import ../animal/silhouette { near_leg_tops }
import ../camera { Camera }
import ../geometry { Point, point, progress }
import ../marks/coats { Coats }
import ../marks/layers { Ink, Piece, back_to_front }
import ../marks/outfit { Outfit }
import ../marks/stroke { Stroke }
import ../marks/through { over_lines, seen_through }
import ./birds
import ./buffalo
import ./face
import ./pen { Pen, along, inside, line, outside, patch }

pub fn aim(pen: Pen, camera: Camera) {
  origin = camera.to_pixel(point(0, 0))
  pen.set_transform(camera.scale(), 0, 0, camera.scale(), origin.x, origin.y)
  pen.line_cap = :round
  pen.line_join = :round
}

pub fn draw_buffalo(pen: Pen, pose: Pose, outfit: Outfit, watching: Point?) {
  (marks, coats) = (outfit.worn, outfit.coats)
  gloom = progress(0, 12, F64(marks.count(worn => worn.kind() != :scenery)))
  pieces = back_to_front(marks, pose)
  through = seen_through(pieces)
  for i, piece in pieces {
    match piece {
      :hide(part) => {
        buffalo.draw(pen, part, pose.hide(part), coats.get(part))
        if part == :body { draw_leg_tops(pen, pose, coats) }
        if part == :head {
          face.draw(pen, pose.stance, watching, gloom, coats.get(part))
        }
      }
      :ink(ink) => draw_ink(pen, ink, through[i], pose)
    }
  }

  for worn in marks { birds.lend_features(pen, worn, pose) }
}

fn draw_leg_tops(pen: Pen, pose: Pose, coats: Coats) {
  for leg in Part.all {
    if leg.is_near_leg() and coats.get(leg) != coats.get(:body) {
      buffalo.draw_leg_top(pen, pose.hide(leg), pose.hide(:body), coats.get(leg))
    }
  }
}

fn draw_ink(pen: Pen, ink: Ink, through: [Piece], pose: Pose) {
  if ink.layer is not :tucked(_) { return fill_and_line(pen, ink, through, pose) }

  // The tops of the near legs aren't drawn in their turn, so they have to be left out of this.
  outside(pen, near_leg_tops(pose), () => fill_and_line(pen, ink, through, pose))
}

fn fill_and_line(pen: Pen, ink: Ink, through: [Piece], pose: Pose) {
  if ink.fill is some(fill) {
    color = (ink.poured else ink.crayon).color
    patch(pen, fill.edge, color)
    if ink.poured is none { patch(pen, fill.edge, "rgb(255 255 255 / 0.45)") }
    if not through.is_empty() {
      inside(pen, fill.edge, () => draw_again(pen, through, color, pose))
    }
  }

  if ink.runs.is_empty() { return line(pen, ink.points, ink.crayon.color, ink.tip.width) }

  lines = ink.covered_lines()
  for points in lines { line(pen, points, ink.crayon.color, ink.tip.width) }
  (newer, width) = over_lines(ink, through)
  if not lines.is_empty() and not newer.is_empty() {
    along(pen, lines, width, () => draw_again(pen, newer, ink.crayon.color, pose))
  }
}

fn draw_again(pen: Pen, pieces: [Piece], color: Str, pose: Pose) {
  through = seen_through(pieces)
  for i, piece in pieces {
    match piece {
      :hide(part) => buffalo.cover(pen, part, pose.hide(part), color)
      :ink(ink) => draw_ink(pen, ink, through[i], pose)
    }
  }
}

pub fn draw_stroke(pen: Pen, stroke: Stroke) {
  line(pen, stroke.points(), stroke.crayon.color, stroke.tip.width)
}
