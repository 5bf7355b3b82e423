// Lights up a mark, in front of the picture.
import browser
import ../animal/parts { Part }
import ../animal/pose { Pose }
import ../camera { Camera }
import ../marks/ink { Ink }
import ../marks/lit { lit_lines, over_near_legs }
import ../marks/stroke { Crayon }
import ../marks/worn { Worn }
import ./birds
import ./buffalo
import ./pen { Pen, line }
import ./stencil { draw_cut }

// The halo is a band of each, so one of them shows on any color. Neither is a crayon's.
pub const glow = "#fffbc8"
pub const shadow = "#1b1145"

// How far each band reaches beyond the edge of the line.
const inner_reach = 4.0
const outer_reach = 7.0

pub fn light(pen: Pen, camera: Camera, worn: Worn, pose: Pose) {
  lines = lit_lines(worn, pose)
  in_front = over_near_legs(worn, lines)
  draw_lit(pen, in_front)
  if in_front.size < lines.size { draw_round_near_legs(pen, camera, lines, pose) }
  birds.lend_features(pen, worn, pose)
}

fn draw_round_near_legs(pen: Pen, camera: Camera, lines: [Ink], pose: Pose) {
  draw_cut(
    pen,
    camera.in_view(),
    spare => draw_lit(spare, lines),
    spare => {
      for leg in Part.all {
        if leg.is_near_leg() { buffalo.solid(spare, pose.hide(leg).outline(), "black") }
      }
    },
  )
}

// Each band goes round all the lines before the next, so that no halo cuts across a line.
fn draw_lit(pen: Pen, lines: [Ink]) {
  for ink in lines {
    color = if is_pale(ink.crayon) { glow } else { shadow }
    line(pen, ink.points, color, ink.tip.width + outer_reach * 2.0)
  }

  for ink in lines {
    color = if is_pale(ink.crayon) { shadow } else { glow }
    line(pen, ink.points, color, ink.tip.width + inner_reach * 2.0)
  }

  for ink in lines { line(pen, ink.points, ink.crayon.color, ink.tip.width) }
}

// Such a line would look wider if the glow were next to it.
fn is_pale(crayon: Crayon) -> Bool { crayon is :white | :yellow }
