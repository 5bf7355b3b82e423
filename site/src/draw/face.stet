// The buffalo's face, which shows what it thinks of all this.
import browser
import math { pi }
import ../animal/head { Side }
import ../animal/routine { Stance }
import ../geometry { Axes, Point, curve_through, heading, mix, point }
import ../marks/stroke { Crayon }
import ./buffalo { outline_color }
import ./pen { Pen, line, oval, patch, within }
import ./shades { shades_of }

const eye_radius = 16.0

// It keeps within the head's outline, since a crayon can only touch the hide.
const forelock = curve_through(
  [
    point(-46, -64), point(-35, -73), point(-18, -78), point(0, -81), point(18, -78),
    point(35, -73), point(46, -64), point(28, -48), point(15, -56), point(0, -40), point(-13, -56),
    point(-29, -48), point(-46, -64),
  ],
  4,
)

// The colors of the features that have to stand out from the coat.
data Features { lines: Literal = outline_color, hair: Literal = outline_color, lids: Literal }

fn features_on(coat: Crayon?) -> Features {
  match coat {
    none => Features { lids: "#767284" }
    some(:black) => Features { lines: "#cfcad9", hair: "#5d566a", lids: "#4a4352" }
    some(crayon) => Features { lids: shades_of(crayon).dark }
  }
}

// `watching` is a point of the scene, and `gloom` runs from 0 to 1.
pub fn draw(pen: Pen, stance: Stance, watching: Point?, gloom: F64, coat: Crayon?) {
  features = features_on(coat)
  axes = head.axes(stance)
  blink = max(stance.wave(6, lag: 2.0), 0.0).powi(80)
  shut = max(blink, max(stance.dozing, stance.head_shaking))
  within(pen, axes, () => {
    patch(pen, forelock, features.hair)
    muzzle(pen, stance, gloom)
    for side in Side.all {
      center = side.mirror(point(31, -6))
      gaze = watching.map(at => heading(center, axes.measure(at))) else point(0, 0.3)
      eye(pen, center, gaze, mix(0.36 + gloom * 0.16, 1, shut), features)
      brow = [point(17, -30.0 + gloom * 5.0), point(45, -29.0 - gloom * 4.0)]
      line(pen, brow.map(at => side.mirror(at)), features.lines, 4.5)
    }
  })
}

fn muzzle(pen: Pen, stance: Stance, gloom: F64) {
  oval(pen, point(0, 77), point(58, 37), "#cbb5b3")
  for side in Side.all {
    oval(pen, side.mirror(point(24, 66)), point(10, 6.5), outline_color, tilt: -0.5 * side.sign)
  }

  chew = stance.wave(26) * 5.0
  corners = 95.0 + gloom * 4.0
  mouth = [
    point(chew - 23.0, corners),
    point(chew, 93.0 - gloom * 3.0),
    point(chew + 23.0, corners),
  ]
  line(pen, curve_through(mouth, 4), outline_color, 4)
}

// `shut` is how much of the eye the lid covers.
fn eye(pen: Pen, center: Point, gaze: Point, shut: F64, features: Features) {
  if shut > 0.88 {
    lashes = [center + point(-16, 3), center + point(0, 11), center + point(16, 3)]
    line(pen, curve_through(lashes, 4), features.lines, 5)
    return
  }

  oval(pen, center, point(eye_radius + 2.5, eye_radius + 2.5), features.lines)
  oval(pen, center, point(eye_radius - 0.5, eye_radius - 0.5), "#fffdf6")
  oval(pen, center + point(gaze.x * 7.0, 3.0 + gaze.y * 4.5), point(7, 7), outline_color)

  edge = (shut * 2.0 - 1.0).asin()
  pen.begin_path()
  pen.arc(center.x, center.y, eye_radius, pi - edge, 2.0 * pi + edge)
  pen.fill_style = features.lids
  pen.fill()
  corner = point(edge.cos(), edge.sin()) * eye_radius
  line(pen, Side.all.map(side => center + side.mirror(corner)), outline_color, 3)
}
