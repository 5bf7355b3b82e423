// Paint on the far legs, as it's seen in the canvas's pixels.
import test_tabs
import ./animal/hide { Spot }
import ./animal/parts { Part }
import ./animal/pose { Pose }
import ./child { counts, draw_line, go_to, open_bare, seen_at }
import ./geometry { Point, point }

with test_tabs

const red = "#f0412f"

// Whether a point is so far inside a part that no pixel there is on its edge.
fn is_well_inside(pose: Pose, part: Part, at: Point) -> Bool {
  [point(-3, -3), point(3, -3), point(-3, 3), point(3, 3)].all(
    step => pose.hide(part).spot_under(at + step) is not none
  )
}

fn is_well_clear(pose: Pose, leg: Part, at: Point) -> Bool {
  Part.all.all(part => part == leg or pose.hide(part).distance_to(at) > 8.0)
}

test "spots all down either far leg go behind the near leg, in a walk, a shake and a nap" {
  set_time_limit(120s)
  (far, near) =
    each((Part.far_front_leg, Part.near_front_leg), (Part.far_hind_leg, Part.near_hind_leg))

  tab = open_bare()
  spots = List.filled_by(6, i => Spot { along: 9.0 + F64(i) * 2.0, across: 0.4 + F64(i % 2) * 0.2 })
  for spot in spots {
    at = Pose.on(0).hide(far).axes_at(spot).origin
    expect is_well_clear(Pose.on(0), far, at)
    draw_line(tab, [at])
  }

  expect counts(tab) == "6 0 0 0 0"
  var times_hidden = spots.map(_ => 0), times_shown = spots.map(_ => 0)
  for frame in List.filled_by(12, i => 34 + i * 3) + [350, 450, 465, 480, 540, 610, 635] {
    pose = Pose.on(frame)
    go_to(tab, frame)
    for i, spot in spots {
      at = pose.hide(far).axes_at(spot).origin
      if is_well_inside(pose, near, at) or is_well_inside(pose, :body, at) {
        expect seen_at(tab, at) != red
        if not is_well_inside(pose, :body, at) { times_hidden[i] += 1 }
      } else if is_well_clear(pose, far, at) {
        expect seen_at(tab, at) == red
        times_shown[i] += 1
      }
    }
  }

  expect times_hidden.all(times => times > 0) and times_shown.all(times => times > 0)
}
