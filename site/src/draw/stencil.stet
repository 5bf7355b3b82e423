// Draws with shapes cut out. A clip wouldn't do for a part, since a folded leg overlaps itself, and
// its dark line is outside its outline.
import browser
import ../geometry { Bounds, point }
import ./pen { Pen }

// It's made when it's first needed.
var spare_canvas: HTMLCanvasElement? = none

// What's drawn has to be within `bounds`. It goes on the spare canvas, where `cut` rubs some out.
pub fn draw_cut(pen: Pen, bounds: Bounds, draw: fn(Pen), cut: fn(Pen)) {
  aim = pen.get_transform()
  (origin, size) = (point(aim.e, aim.f), point(F64(pen.canvas.width), F64(pen.canvas.height)))
  low = (origin + bounds.low * aim.a).map(place => place.floor() - 1.0).max(point(0, 0))
  high = (origin + bounds.high * aim.a).map(place => place.ceil() + 1.0).min(size)
  if high.x <= low.x or high.y <= low.y { return }

  canvas = @spare_canvas else document.create_element("canvas")
  @spare_canvas = canvas

  // Setting the size also wipes it.
  canvas.width = (high.x - low.x).to_int_clamped(1, 8192)
  canvas.height = (high.y - low.y).to_int_clamped(1, 8192)
  spare = canvas.get_context("2d") else panic("the browser couldn't make a second canvas")
  spare.set_transform(aim.a, 0, 0, aim.a, origin.x - low.x, origin.y - low.y)
  spare.line_cap = pen.line_cap
  spare.line_join = pen.line_join
  draw(spare)
  spare.global_composite_operation = :destination_out
  cut(spare)

  pen.save()
  pen.reset_transform()
  pen.draw_image(canvas, low.x, low.y)
  pen.restore()
}
