// Draws what a bird is lent.
import browser
import ../animal/pose { Pose }
import ../geometry { point }
import ../marks/features { eye_radius, lent_features, tail_width }
import ../marks/worn { Worn }
import ./buffalo { outline_color }
import ./pen { Pen, line, oval, patch }

pub fn lend_features(pen: Pen, worn: Worn, pose: Pose) {
  color = worn.mark.stroke.crayon.color
  for feature in lent_features(worn, pose) {
    match feature {
      :tail(points) => line(pen, points, color, tail_width)
      :beak(corners) => patch(pen, corners, "#f59f00")
      :wing(center, radii, tilt) => oval(pen, center, radii, color, tilt: tilt)
      :eye(center) => {
        oval(pen, center, point(eye_radius, eye_radius), "white")
        oval(pen, center + point(1, 0), point(3.2, 3.2), outline_color)
      }
    }
  }
}
