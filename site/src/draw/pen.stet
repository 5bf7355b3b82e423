// The few shapes that everything else is drawn with.
import browser
import math { tau }
import ../geometry { Area, Axes, Point }

pub type Pen = CanvasRenderingContext2D

// No canvas shows the scene this far out.
const far_off = 20_000.0

pub fn follow(pen: Pen, points: [Point]) {
  pen.begin_path()
  add_to_path(pen, points)
}

fn add_to_path(pen: Pen, points: [Point]) {
  first = points.first() else return

  // A browser may skip a line that has no length, and a single point has to show as a dot.
  pen.move_to(first.x - 0.01, first.y)
  for at in points { pen.line_to(at.x, at.y) }
}

pub fn line(pen: Pen, points: [Point], color: Str, width: F64) {
  follow(pen, points)
  pen.stroke_style = color
  pen.line_width = width
  pen.stroke()
}

pub fn patch(pen: Pen, points: [Point], color: Str) {
  follow(pen, points)
  pen.fill_style = color
  pen.fill()
}

pub fn oval(pen: Pen, center: Point, radii: Point, color: Str, tilt: F64 = 0.0) {
  pen.begin_path()
  pen.ellipse(center.x, center.y, radii.x, radii.y, tilt, 0, tau)
  pen.fill_style = color
  pen.fill()
}

pub fn within(pen: Pen, axes: Axes, draw: fn()) {
  pen.save()
  pen.transform(axes.turn.x, axes.turn.y, -axes.turn.y, axes.turn.x, axes.origin.x, axes.origin.y)
  draw()
  pen.restore()
}

// Draws only what falls inside an outline.
pub fn inside(pen: Pen, outline: [Point], draw: fn()) {
  pen.save()
  follow(pen, outline)
  pen.clip()
  draw()
  pen.restore()
}

// Draws only what falls inside every one of some areas.
pub fn inside_all(pen: Pen, areas: [Area], draw: fn()) {
  pen.save()
  for area in areas {
    follow(pen, area.edge)
    pen.clip()
  }

  draw()
  pen.restore()
}

// Draws only what falls outside some outlines, which mustn't overlap.
pub fn outside(pen: Pen, outlines: [List<Point>], draw: fn()) {
  pen.save()
  pen.begin_path()
  pen.rect(-far_off, -far_off, far_off * 2.0, far_off * 2.0)
  for outline in outlines { add_to_path(pen, outline) }
  pen.clip(:evenodd)
  draw()
  pen.restore()
}
