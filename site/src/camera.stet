// Fits the scene to a canvas of any shape. The buffalo is always in view, and the landscape fills
// whatever is left over.
import ./geometry { Bounds, Point, point }

const middle = point(530, 295)
const least_view = point(900, 590)

// `size` is the canvas's, in pixels.
pub data Camera { size: Point }

pub fn Camera.scale(self) -> F64 { min(@size.x / least_view.x, @size.y / least_view.y) }

pub fn Camera.to_scene(self, pixel: Point) -> Point { middle + (pixel - @size / 2.0) / @scale() }

pub fn Camera.to_pixel(self, at: Point) -> Point { @size / 2.0 + (at - middle) * @scale() }

pub fn Camera.in_view(self) -> Bounds {
  Bounds { low: @to_scene(point(0, 0)), high: @to_scene(@size) }
}

expect Camera { size: point(2000, 1180) }.in_view()
  == Bounds { low: point(30, 0), high: point(1030, 590) }

expect Camera { size: point(450, 500) }.to_pixel(point(80, 295)) == point(0, 250)
