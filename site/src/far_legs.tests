// Paint on the far legs, as it's seen in the canvas's pixels.
import test_tabs
import ./animal/hide { Spot }
import ./animal/parts { Part }
import ./animal/pose { Pose }
import ./geometry { distance, point }
import ./marks/layers { inks }
import ./testing/child { counts, draw_line, go_to, open_bare, point_at, save_marks, seen_at }
import ./testing/colors { red }
import ./testing/doodles { medium, wear }
import ./testing/places { carried, is_clear_of_others, is_well_inside }

with test_tabs

test "spots all down either far leg go behind the near leg, in a walk, a shake and a nap" {
  set_time_limit(120s)
  (far, near) =
    each((Part.far_front_leg, Part.near_front_leg), (Part.far_hind_leg, Part.near_hind_leg))

  tab = open_bare()
  spots = List.filled_by(6, i => Spot { along: 9.0 + F64(i) * 2.0, across: 0.4 + F64(i % 2) * 0.2 })
  for spot in spots {
    at = Pose.on(0).hide(far).axes_at(spot).origin
    expect is_clear_of_others(Pose.on(0), far, at)
    draw_line(tab, [at])
  }

  expect counts(tab) == "6 0 0 0 0"
  var times_hidden = spots.map(_ => 0), times_shown = spots.map(_ => 0)
  for frame in List.filled_by(12, i => 34 + i * 3) + [350, 450, 465, 480, 540, 610, 635] {
    pose = Pose.on(frame)
    go_to(tab, frame)
    for i, spot in spots {
      at = pose.hide(far).axes_at(spot).origin
      if is_well_inside(pose, near, at) or is_well_inside(pose, :body, at) {
        expect seen_at(tab, at) != red
        if not is_well_inside(pose, :body, at) { times_hidden[i] += 1 }
      } else if is_clear_of_others(pose, far, at) {
        expect seen_at(tab, at) == red
        times_shown[i] += 1
      }
    }
  }

  expect times_hidden.all(times => times > 0) and times_shown.all(times => times > 0)
}

test "lit paint on a far leg shows through the body, but it and its halo stay behind the near leg" {
  set_time_limit(120s)
  (shin, flank) = (point(612, 480), point(480, 270))
  path = [shin, point(612, 360), point(640, 300), point(560, 300), flank]
  var paint = wear(medium(path))
  paint.trim([medium([shin, point(440, 360)])], Pose.on(0))
  tab = open_bare()
  save_marks(tab, [paint.mark])
  tab.click("Eraser")
  expect counts(tab) == "1 0 0 0 0"
  var times_hidden = 0, times_shown = 0
  for frame in [20, 45, 55, 465, 540] {
    pose = Pose.on(frame)
    [on_leg, on_body, joined] = inks(paint, pose) else panic("it isn't on just two parts")
    expect on_leg.layer == :on(:far_front_leg) and joined.layer == on_leg.layer
    far = on_leg.points + joined.points
    dots = List.filled_by(far.size / 3, i => far[i * 3])

    // The rest of the line is on the body, so its halo does come in front of the near leg.
    covered = dots
      .flat_map(at => [at, at + point(8, 0), at - point(8, 0)])
      .filter(at => is_well_inside(pose, :near_front_leg, at))
      .filter(at => on_body.points.all(dot => distance(dot, at) > 14.0))
    tab.hover("Red")
    go_to(tab, frame)
    unlit = covered.map(at => seen_at(tab, at))

    point_at(tab, carried(:body, flank, pose))
    expect covered.map(at => seen_at(tab, at)) == unlit and not unlit.has(red)
    clear = dots.filter(at => pose.hide(:near_front_leg).distance_to(at) > 6.0)
    expect clear.all(at => seen_at(tab, at) == red)
    times_hidden += covered.size
    times_shown += clear.count(at => is_well_inside(pose, :body, at))
  }

  expect times_hidden > 0 and times_shown > 0
}
