// Paint and color on the far legs, which always pass behind the near ones.
import test_tabs
import ./animal/hide { Spot }
import ./animal/parts { Part }
import ./animal/pose { Pose }
import ./draw/shades { shades_of }
import ./geometry { Point, distance, point }
import ./marks/inking { inks }
import ./marks/mark { Mark }
import ./marks/shapes { ring }
import ./testing/child {
  counts, draw_in, draw_line, go_to, open_bare, point_at, pour, save_marks, seen_at,
}
import ./testing/colors { black, blue, gray, red, yellow }
import ./testing/doodles { medium, thin, wear }
import ./testing/places { carried, is_clear_of_others, is_well_inside, is_well_on }

with test_tabs

test "spots all down either far leg go behind the near leg, in a walk, a shake and a nap" {
  set_time_limit(120s)
  (far, near) =
    each((Part.far_front_leg, Part.near_front_leg), (Part.far_hind_leg, Part.near_hind_leg))

  tab = open_bare()
  spots = List.filled_by(6, i => Spot { along: 9.0 + F64(i) * 2.0, across: 0.4 + F64(i % 2) * 0.2 })
  for spot in spots {
    at = Pose.on(0).hide(far).axes_at(spot).origin
    expect is_clear_of_others(Pose.on(0), far, at)
    draw_line(tab, [at])
  }

  expect counts(tab) == "6 0 0 0 0"
  var times_hidden = spots.map(_ => 0), times_shown = spots.map(_ => 0)
  for frame in List.filled_by(12, i => 34 + i * 3) + [350, 450, 465, 480, 540, 610, 635] {
    pose = Pose.on(frame)
    go_to(tab, frame)
    for i, spot in spots {
      at = pose.hide(far).axes_at(spot).origin
      if is_well_inside(pose, near, at) or is_well_inside(pose, :body, at) {
        expect seen_at(tab, at) != red
        if not is_well_inside(pose, :body, at) { times_hidden[i] += 1 }
      } else if is_clear_of_others(pose, far, at) {
        expect seen_at(tab, at) == red
        times_shown[i] += 1
      }
    }
  }

  expect times_hidden.all(times => times > 0) and times_shown.all(times => times > 0)
}

test "lit paint on a far leg shows through the body, but it and its halo stay behind the near leg" {
  set_time_limit(120s)
  (shin, flank) = (point(612, 480), point(480, 270))
  path = [shin, point(612, 360), point(640, 300), point(560, 300), flank]
  var paint = wear(medium(path))
  paint.trim([medium([shin, point(440, 360)])], Pose.on(0))
  tab = open_bare()
  save_marks(tab, [paint.mark])
  tab.click("Eraser")
  expect counts(tab) == "1 0 0 0 0"
  var times_hidden = 0, times_shown = 0
  for frame in [20, 45, 55, 465, 540] {
    pose = Pose.on(frame)
    [on_leg, on_body, joined] = inks(paint, pose) else panic("it isn't on just two parts")
    expect on_leg.layer == :on(:far_front_leg) and joined.layer == on_leg.layer
    far = on_leg.points + joined.points
    dots = List.filled_by(far.size / 3, i => far[i * 3])

    // The rest of the line is on the body, so its halo does come in front of the near leg.
    covered = dots
      .flat_map(at => [at, at + point(8, 0), at - point(8, 0)])
      .filter(at => is_well_inside(pose, :near_front_leg, at))
      .filter(at => on_body.points.all(dot => distance(dot, at) > 14.0))
    tab.hover("Red")
    go_to(tab, frame)
    unlit = covered.map(at => seen_at(tab, at))

    point_at(tab, carried(:body, flank, pose))
    expect covered.map(at => seen_at(tab, at)) == unlit and not unlit.has(red)
    clear = dots.filter(at => pose.hide(:near_front_leg).distance_to(at) > 6.0)
    expect clear.all(at => seen_at(tab, at) == red)
    times_hidden += covered.size
    times_shown += clear.count(at => is_well_inside(pose, :body, at))
  }

  expect times_hidden > 0 and times_shown > 0
}

test "paint on a far leg goes behind the near leg, and comes out again" {
  tab = open_bare()
  spot = Pose.on(0).hide(:far_front_leg).nearest_spot(point(608, 475))
  draw_line(tab, [point(608, 475)])
  var seen = List<Text>()
  for frame in 0..50 by 2 {
    pose = Pose.on(frame)
    at = pose.hide(:far_front_leg).axes_at(spot).origin
    near_leg = pose.hide(:near_front_leg)
    is_covered =
      near_leg.spot_under(at) is some(cover) and 0.1 < cover.across < 0.9 and cover.along < 16.5
    if not is_covered and near_leg.distance_to(at) < 20.0 { continue }
    go_to(tab, frame)
    seen.push(seen_at(tab, at))
    expect seen.last() == if is_covered { gray } else { red }
  }

  expect seen.first() == red and seen.has(gray) and seen.last() == red
}

test "a ring on a far leg is solid on a coat, and all of it passes behind the near leg" {
  set_time_limit(120s)
  middle = point(612, 465)
  tab = open_bare()
  pour(tab, "Teal", point(612, 470))
  draw_in(tab, "Red", ring(middle, 14))
  pour(tab, "Yellow", middle)
  expect seen_at(tab, middle) == yellow and seen_at(tab, middle - point(0, 14)) == red
  expect seen_at(tab, middle - point(0, 30)) == shades_of(:teal).far

  var times_hidden = 0
  for frame in 15..70 {
    pose = Pose.on(frame)
    places = [middle, middle - point(0, 14), middle - point(0, 30)].map(
      at => carried(:far_front_leg, at, pose)
    )
    hidden = places.filter(
      at => is_well_on(pose, :near_front_leg, at)
        and 12.0 < pose.hide(:near_front_leg).nearest_spot(at).along < 16.5
    )
    if hidden.is_empty() { continue }
    go_to(tab, frame)
    expect hidden.all(at => seen_at(tab, at) == gray)
    if hidden.has(places[0]) { times_hidden += 1 }
  }

  expect times_hidden > 0
}

test "a shape that's partly on a far leg is poured on the body, but behind all of a near leg" {
  set_time_limit(120s)
  shape = [point(480, 270), point(615, 270), point(615, 450), point(480, 450), point(480, 270)]
  tab = open_bare()
  draw_line(tab, shape)
  expect counts(tab) == "1 0 0 0 0"
  pour(tab, "Yellow", point(540, 295))
  expect [point(540, 295), point(600, 430), point(500, 430)].all(at => seen_at(tab, at) == yellow)
  for frame in [0, 20, 45, 350, 540] {
    leg = Pose.on(frame).hide(:near_front_leg)
    go_to(tab, frame)
    for along in [0.7, 1.5, 3.0, 6.0] { expect seen_at(tab, leg.at(along, 0.5)) == gray }
  }

  // The leg hides the shape, so a pour there is a coat.
  go_to(tab, 0)
  pour(tab, "Blue", point(560, 380))
  expect seen_at(tab, point(560, 380)) == blue and seen_at(tab, point(540, 295)) == yellow
}

// A mark of paint on one part, with a poured ring joined to it.
fn poured_ring(on: Point, center: Point, radius: F64) -> Mark {
  var worn = wear(thin([on]))
  worn.trim([thin(ring(center, radius))], Pose.on(0))
  worn.pour(:trimming(0), :yellow)
  worn.mark
}

test "a spot on a far leg shows inside a color on a near one, but still passes behind that leg" {
  set_time_limit(120s)
  (spot, shin) = (point(612, 465), point(540, 450))
  marks = [Mark { frame: 0, stroke: medium([spot], crayon: :black) }, poured_ring(shin, shin, 150)]
  tab = open_bare()
  save_marks(tab, marks)
  var times_hidden = 0, times_shown = 0
  for frame in 0..60 by 3 {
    pose = Pose.on(frame)
    at = carried(:far_front_leg, spot, pose)
    go_to(tab, frame)
    expect seen_at(tab, carried(:near_front_leg, point(552, 400), pose)) == yellow
    if is_well_on(pose, :near_front_leg, at) {
      expect seen_at(tab, at) == yellow
      times_hidden += 1
    } else if pose.hide(:near_front_leg).distance_to(at) > 6.0 {
      expect seen_at(tab, at) == black
      times_shown += 1
    }
  }

  expect times_hidden > 0 and times_shown > 0
}
