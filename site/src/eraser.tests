// What the eraser takes. lit.tests has what it lights first.
import random
import test_tabs { BrowserTab, wait }
import ./animal/pose { Pose }
import ./animal/routine { Frame }
import ./draw/halo { glow }
import ./geometry { point }
import ./marks/inking { inks }
import ./marks/mark { Mark }
import ./marks/outfit { Outfit }
import ./marks/shapes { ring }
import ./marks/stroke { Crayon, Stroke, Tip }
import ./marks/worn { Worn }
import ./testing/child {
  begin_line, camera_of, color_of, counts, draw_in, draw_line, go_to, open_bare, point_at, pour,
  save_marks, seen_at,
}
import ./testing/colors { blue, gray, pink, red, teal }
import ./testing/doodles { calm, sky_frame, thin }
import ./testing/places { cheek, flank }

with test_tabs

const in_sky = point(150, 300)

fn open_with_sky() -> BrowserTab {
  tab = open_bare()
  draw_line(tab, sky_frame)
  pour(tab, "Teal", in_sky)
  tab.click("Medium")
  tab.click("Red")
  tab
}

test "a line that was drawn on a folded leg is lit and taken in its middle, and the sky stays" {
  set_time_limit(120s)
  middle = point(528, 420)
  tab = open_with_sky()
  go_to(tab, 540)
  draw_line(tab, [point(560, 440), point(560, 515)])
  go_to(tab, 0)
  expect counts(tab) == "1 0 0 0 1" and seen_at(tab, middle) == red
  tab.click("Eraser")
  point_at(tab, middle)
  expect List.filled_by(16, i => seen_at(tab, middle + point(F64(i), 0))).has(glow)
  draw_line(tab, [middle])
  expect counts(tab) == "0 0 0 0 1" and seen_at(tab, in_sky) == teal
}

test "paint is taken where it's seen at the top of a near leg, and a bird by its lent tail" {
  set_time_limit(120s)
  (on_line, on_tail, dab) = (point(560, 326), point(359, 166), point(560, 341))
  tab = open_with_sky()
  draw_line(tab, ring(point(400, 180), 26))
  draw_line(tab, [dab])
  draw_in(tab, "Red", [point(520, 319), point(600, 319)], tip: "Thick")
  tab.click("Eraser")
  for (at, left) in [(on_tail, "2 0 0 0 1"), (on_line, "1 0 0 0 1")] {
    expect seen_at(tab, at) == red
    draw_line(tab, [at])
    expect counts(tab) == left and seen_at(tab, at) != red and seen_at(tab, dab) == red
  }
}

// A sky, a bird, and lines and poured rings that are crowded round the front legs, standing or
// lying down. Each has a crayon of its own. None hangs, since the page's ropes would settle
// differently.
fn crowded_outfit(seed: u64) -> Outfit {
  var rng = random.new(seed), outfit = Outfit()
  _ = outfit.add(0, thin(sky_frame, crayon: :teal))
  _ = outfit.pour(:teal, in_sky, Pose.on(0))
  _ = outfit.add(0, thin(ring(point(480, 180), 26), crayon: :blue))
  var crayons = Crayon.all.filter(crayon => crayon is not :teal | :blue | :white)
  while crayons.last() is some(crayon) {
    frame: Frame = if rng.below(2) == 0 { 0 } else { 540 }
    from = Pose.on(frame).hide(:near_front_leg).at(4, 0.5)
      + point(rng.float() - 0.5, rng.float() - 0.5) * 160.0
    is_ring = rng.below(2) == 0
    path = if is_ring {
      ring(from, 15.0 + rng.float() * 70.0)
    } else {
      [from, from + point(rng.float() - 0.5, rng.float() - 0.5) * 200.0]
    }

    stroke = Stroke {
      ..Stroke.through(crayon, Tip.all[rng.below(3)], path),
      poured: if is_ring { some(crayon) } else { none },
      turn: outfit.worn.size + 1,
    }

    mark = Mark { frame, stroke }
    if Worn(mark).kind() == :skin {
      outfit.change_into(outfit.marks() + [mark])
      _ = crayons.pop()
    }
  }

  outfit
}

test "wherever the canvas shows a mark's crayon, the eraser would take that mark" {
  set_time_limit(120s)
  seed = each(u64(1), u64(2), u64(3))
  var outfit = crowded_outfit(seed), rng = random.new(seed), times_seen = 0
  tab = open_bare()
  save_marks(tab, outfit.marks())
  camera = camera_of(tab)
  for frame in [0, 36, 540] {
    pose = Pose.on(frame)
    go_to(tab, frame)

    // The bird has to land.
    wait(2s)
    for _ in 0..20 { outfit.ride(0.1, pose, calm) }
    for worn in outfit.worn[1..] {
      dots = inks(worn, pose).flat_map(ink => ink.points)
      for _ in 0..25 {
        i = rng.below(dots.size - 1)
        near =
          dots[i].mix(dots[i + 1], rng.float()) + point(rng.float() - 0.5, rng.float() - 0.5) * 30.0
        pixel = camera.to_pixel(near).map(place => place.floor() + 0.5)
        color = color_of(tab, pixel)
        crayon =
          Crayon.all.first_where(crayon => crayon != :white and crayon.color == color) else continue
        expect outfit.under_eraser(camera.to_scene(pixel), pose)?.mark.stroke.crayon == crayon
        times_seen += 1
      }
    }
  }

  expect times_seen > 300
}

test "the eraser takes the top mark at a tap, and each one that it's rubbed over" {
  tab = open_bare()
  draw_line(tab, [point(360, 300), point(480, 300)])
  draw_line(tab, [point(420, 360)])
  draw_in(tab, "Blue", [point(420, 270), point(420, 320)])
  tab.click("Eraser")
  draw_line(tab, [point(420, 300), point(423, 301)])
  expect counts(tab) == "2 0 0 0 0" and seen_at(tab, point(420, 300)) == red
  draw_line(tab, [point(420, 260), point(420, 300), point(420, 360)])
  expect counts(tab) == "0 0 0 0 0"

  // Picking a color puts the eraser down.
  tab.click("Red")
  draw_line(tab, [point(420, 300)])
  expect counts(tab) == "1 0 0 0 0"
}

test "a quick swipe of the eraser takes a stripe that it crosses" {
  tab = open_bare()
  draw_line(tab, [point(420, 270), point(420, 330)])
  tab.click("Eraser")
  draw_line(tab, [point(380, 300), point(460, 300)])
  expect counts(tab) == "0 0 0 0 0"
}

test "the eraser takes the marks along its way and no others, at any speed and either way" {
  set_time_limit(120s)
  (from, to) = each((point(290, 250), point(560, 340)), (point(560, 340), point(290, 250)))
  moves = each(1, 3, 40)
  on_the_way = [0.1, 0.28, 0.45, 0.6, 0.83, 1.0].map(share => from.mix(to, share))
  beside = on_the_way.map(at => at - point(0, 22))
  dabs = (on_the_way + beside).map(at => Mark { frame: 0, stroke: thin([at]) })

  tab = open_bare()
  save_marks(tab, dabs)
  tab.click("Eraser")
  draw_line(tab, List.filled_by(moves + 1, i => from.mix(to, F64(i) / F64(moves))))
  expect counts(tab) == "6 0 0 0 0" and beside.all(at => seen_at(tab, at) == red)
}

test "the eraser finds paint where it is now, and not where it was drawn" {
  tab = open_bare()
  draw_line(tab, [point(400, 260), point(480, 260)])
  go_to(tab, 540)
  tab.click("Eraser")
  draw_line(tab, [point(440, 260)])
  expect counts(tab) == "1 0 0 0 0"
  draw_line(tab, [point(440, 372)])
  expect counts(tab) == "0 0 0 0 0"
}

test "the eraser takes a coat only if it takes no mark, and each is one step" {
  set_time_limit(120s)
  (on_line, above) = (point(440, 300), point(440, 250))
  tab = open_bare()
  draw_line(tab, [point(400, 300), point(480, 300)])
  pour(tab, "Blue", on_line)
  expect seen_at(tab, on_line) == red and seen_at(tab, above) == blue

  tab.click("Eraser")
  draw_line(tab, each([above, on_line], [on_line, above]))
  expect counts(tab) == "0 0 0 0 0" and seen_at(tab, on_line) == blue
  for _ in 0..2 { draw_line(tab, [on_line]) }
  expect seen_at(tab, on_line) == gray
  for color in [blue, red] {
    tab.click("Undo")
    wait(200ms)
    expect seen_at(tab, on_line) == color and seen_at(tab, above) == blue
  }
}

test "the eraser takes the coat where it was pressed, when it's lifted, and no other" {
  set_time_limit(120s)
  tab = open_bare()
  for at in [flank, cheek] { pour(tab, "Pink", at) }
  tab.click("Eraser")
  draw_line(tab, [point(430, 100), flank])
  begin_line(tab, [cheek, flank])
  wait(200ms)
  expect seen_at(tab, cheek) == pink and seen_at(tab, flank) == pink
  tab.pointer_up()
  wait(200ms)
  expect seen_at(tab, cheek) == gray and seen_at(tab, flank) == pink
}
