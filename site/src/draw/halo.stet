// Lights up a mark, in front of everything else.
import browser
import ../animal/pose { Pose }
import ../marks/layers { Ink }
import ../marks/lit { lit_lines }
import ../marks/stroke { Crayon }
import ../marks/worn { Worn }
import ./birds
import ./pen { Pen, line }

// The halo is a band of each, so one of them shows on any color. Neither is a crayon's.
pub const glow = "#fffbc8"
pub const shadow = "#1b1145"

// How far each band reaches beyond the edge of the line.
const inner_reach = 4.0
const outer_reach = 7.0

pub fn light(pen: Pen, worn: Worn, pose: Pose) {
  draw_lit(pen, lit_lines(worn, pose))
  birds.lend_features(pen, worn, pose)
}

// Each band goes round all the lines before the next, so that no halo cuts across a line.
fn draw_lit(pen: Pen, lines: [Ink]) {
  for ink in lines {
    color = if is_pale(ink.crayon) { glow } else { shadow }
    line(pen, ink.points, color, ink.tip.width + outer_reach * 2.0)
  }

  for ink in lines {
    color = if is_pale(ink.crayon) { shadow } else { glow }
    line(pen, ink.points, color, ink.tip.width + inner_reach * 2.0)
  }

  for ink in lines { line(pen, ink.points, ink.crayon.color, ink.tip.width) }
}

// Such a line would look wider if the glow were next to it.
fn is_pale(crayon: Crayon) -> Bool { crayon is :white | :yellow }
