// Draws the buffalo's parts. Its own markings are placed on its hide, so they bend as paint does.
import browser
import ../animal/hide { Hide }
import ../animal/parts { Part }
import ../animal/silhouette { Silhouette, leg_top, outline_width }
import ../geometry { Point, mix }
import ../marks/stroke { Crayon }
import ./pen { Pen, inside, line, patch }
import ./shades { Shades, shades_of }

pub const outline_color = "#3a3340"

const gray = Shades { plain: "#8b8797", light: "#9a96a6", dark: "#7a7688", far: "#666274" }
const ivory = Shades { ..gray, plain: "#f3e6c8", dark: "#d6c39b" }
const hair = "#4a4352"

pub fn draw(pen: Pen, part: Part, hide: Hide, poured: Crayon?) {
  shades = poured.map(shades_of) else bare(part)
  match part {
    :far_hind_leg | :far_front_leg => leg(pen, part, hide, shades.far)
    :near_hind_leg | :near_front_leg => leg(pen, part, hide, shades.plain)
    :tail => tail(pen, hide, shades.plain)
    :body => body(pen, hide, shades)
    :left_ear | :right_ear => ear(pen, hide, shades.plain)
    :left_horn | :right_horn => horn(pen, hide, shades)
    :head => solid(pen, hide.outline(), shades.plain)
  }
}

// Draws the shape of a part in one flat color.
pub fn cover(pen: Pen, part: Part, hide: Hide, color: Str) {
  shape = Silhouette(part, hide)
  line(pen, shape.line, color, outline_width)
  patch(pen, shape.patch, color)
}

fn bare(part: Part) -> Shades {
  match part {
    :left_horn | :right_horn => ivory
    :tail => Shades { ..gray, plain: gray.dark }
    else => gray
  }
}

// The fill goes on last, to hide any crease where the outline folds over itself.
pub fn solid(pen: Pen, outline: [Point], color: Str) {
  line(pen, outline, outline_color, outline_width)
  patch(pen, outline, color)
}

// A line along the hide, whose distance across it is given for each share of the way.
fn lengthwise(hide: Hide, from: F64, to: F64, across: fn(F64) -> F64) -> List<Point> {
  List.filled_by(25, i => hide.at(mix(from, to, F64(i) / 24.0), across(F64(i) / 24.0)))
}

// A line across the hide, which bows by `bow` ribs in the middle.
fn crease(hide: Hide, along: F64, from: F64, to: F64, bow: F64) -> List<Point> {
  List.filled_by(9, i => hide.at(along + bow * arch(F64(i) / 8.0), mix(from, to, F64(i) / 8.0)))
}

fn arch(share: F64) -> F64 { 4.0 * share * (1.0 - share) }

// A shape that's pointed at both ends, and whose sides bulge to `across + low` and `across + high`.
fn leaf(hide: Hide, from: F64, to: F64, across: F64, low: F64, high: F64) -> List<Point> {
  lengthwise(hide, from, to, share => across + low * arch(share))
    + lengthwise(hide, to, from, share => across + high * arch(share))
}

fn body(pen: Pen, hide: Hide, shades: Shades) {
  solid(pen, hide.outline(), shades.plain)
  patch(pen, leaf(hide, 3, 39, 1, 0, -0.2), shades.dark)
  patch(pen, leaf(hide, 6, 30, 0.07, -0.03, 0.05), shades.light)
  for along in [28.6, 30.2] {
    line(pen, crease(hide, along, 0.25, 0.62, -0.6), shades.dark, 4)
  }
}

fn leg(pen: Pen, part: Part, hide: Hide, color: Str) {
  shape = Silhouette(part, hide)
  line(pen, shape.line, outline_color, outline_width)
  patch(pen, shape.patch, color)

  // The shin is outlined again, so that it shows against the thigh when the leg is folded.
  line(pen, hide.outline(from: 11), outline_color, outline_width)
  patch(pen, hide.outline(from: 9), color)
  patch(pen, hide.outline(from: 17), hair)
}

// The top of a near leg, for when it can't melt into the body. It's drawn with the body, and only
// on it, so that it too cuts off no paint.
pub fn draw_leg_top(pen: Pen, hide: Hide, trunk: Hide, poured: Crayon?) {
  inside(pen, trunk.outline(), () => solid(pen, leg_top(hide), poured?.color else gray.plain))
}

fn tail(pen: Pen, hide: Hide, color: Str) {
  solid(pen, hide.outline(), color)
  patch(pen, hide.outline(from: 16), hair)
}

fn ear(pen: Pen, hide: Hide, color: Str) {
  solid(pen, hide.outline(), color)
  patch(pen, leaf(hide, 2, 11, 0.5, -0.27, 0.27), "#dba9a6")
}

fn horn(pen: Pen, hide: Hide, shades: Shades) {
  solid(pen, hide.outline(), shades.plain)
  for along in [3.5, 5.5, 7.5, 9.5, 11.5] {
    line(pen, crease(hide, along, 0.06, 0.94, 0.4), shades.dark, 3)
  }
}
