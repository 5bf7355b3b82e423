// Draws one whole picture. marks/seen.stet has to agree with it about what ends up on top.
import browser
import ../animal/parts { Part }
import ../animal/pose { Pose }
import ../animal/silhouette { near_leg_tops }
import ../camera { Camera }
import ../geometry { Point, point, progress }
import ../marks/coats { Coats }
import ../marks/ink { Ink, MarkedInk }
import ../marks/layers { back_to_front }
import ../marks/outfit { Outfit }
import ../marks/steps { Batch, steps_for }
import ../marks/stroke { Stroke }
import ./birds
import ./buffalo
import ./face
import ./pen { Pen, inside_all, line, outside, patch }
import ./stencil { draw_cut }

pub fn aim(pen: Pen, camera: Camera) {
  origin = camera.to_pixel(point(0, 0))
  pen.set_transform(camera.scale(), 0, 0, camera.scale(), origin.x, origin.y)
  pen.line_cap = :round
  pen.line_join = :round
}

pub fn draw_buffalo(pen: Pen, pose: Pose, outfit: Outfit, watching: Point?) {
  (marks, coats) = (outfit.worn, outfit.coats)
  gloom = progress(0, 12, F64(marks.count(worn => worn.kind() != :scenery)))
  for step in steps_for(back_to_front(marks, pose), pose) {
    match step {
      :hide(part) => {
        buffalo.draw(pen, part, pose.hide(part), coats.get(part))
        if part == :body { draw_leg_tops(pen, pose, coats) }
        if part == :head {
          face.draw(pen, pose.stance, watching, gloom, coats.get(part))
        }
      }
      :inks(batch) => inside_all(pen, batch.within, () => draw_behind_parts(pen, batch, pose))
    }
  }

  for worn in marks { birds.lend_features(pen, worn, pose) }
}

fn draw_leg_tops(pen: Pen, pose: Pose, coats: Coats) {
  for leg in Part.all {
    if leg.is_near_leg() and coats.get(leg) != coats.get(:body) {
      buffalo.draw_leg_top(pen, pose.hide(leg), pose.hide(:body), coats.get(leg))
    }
  }
}

fn draw_behind_parts(pen: Pen, batch: Batch, pose: Pose) {
  if batch.behind.is_empty() { return draw_inks(pen, batch.inks, pose) }
  draw_cut(
    pen,
    batch.bounds,
    spare => draw_inks(spare, batch.inks, pose),
    spare => {
      for part in batch.behind { buffalo.cover(spare, part, pose.hide(part), "black") }
    },
  )
}

fn draw_inks(pen: Pen, inks: [MarkedInk], pose: Pose) {
  for MarkedInk { ink, .. } in inks {
    // The tops of the near legs aren't drawn in their turn, so they have to be left out of this.
    if ink.layer is :tucked(_) {
      outside(pen, near_leg_tops(pose), () => fill_and_line(pen, ink))
    } else {
      fill_and_line(pen, ink)
    }
  }
}

fn fill_and_line(pen: Pen, ink: Ink) {
  if ink.fill is some(fill) {
    patch(pen, fill.edge, (ink.poured else ink.crayon).color)
    if ink.poured is none { patch(pen, fill.edge, "rgb(255 255 255 / 0.45)") }
  }

  if ink.has_line() { line(pen, ink.points, ink.crayon.color, ink.tip.width) }
}

pub fn draw_stroke(pen: Pen, stroke: Stroke) {
  line(pen, stroke.points(), stroke.crayon.color, stroke.tip.width)
}
