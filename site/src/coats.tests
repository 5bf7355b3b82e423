// The coats that the bucket gives the buffalo's parts, and how they look.
import json
import test_tabs { BrowserTab, open_tab, wait }
import ./animal/head
import ./animal/parts { Part }
import ./animal/pose { Pose }
import ./animal/routine { Frame }
import ./draw/buffalo { outline_color }
import ./draw/shades { shades_of }
import ./geometry { Point, point }
import ./marks/coats { Coats }
import ./marks/stroke { Crayon }
import ./testing/child { all_seen_at, counts, draw_in, go_to, open_bare, pour, reopen, seen_at }
import ./testing/colors { blue, gray, hair_gray, pink, red, yellow }
import ./testing/places { cheek, flank, is_clear_of, shin }

with test_tabs

fn give_coats(tab: BrowserTab, parts: [Part], crayon: Crayon, frame: Frame) {
  coats: Coats = Map.of(parts, part => (part, crayon))
  tab.store(:local, "coats", json.encode(coats))
  go_to(tab, frame)
}

fn channel(color: Str, at: Int) -> Int {
  color[at * 2 + 1..at * 2 + 3].parse_digits(16) else panic("that's not a color")
}

// From 0 for black to 255 for white.
fn lightness(color: Str) -> Int {
  (channel(color, 0) * 30 + channel(color, 1) * 59 + channel(color, 2) * 11) / 100
}

// Where the edge of a patch lies on the same color, the canvas can round a channel by one.
fn is_like(color: Str, other: Str) -> Bool {
  [0, 1, 2].all(at => (channel(color, at) - channel(other, at)).abs() <= 1)
}

// Points that are a step away from the edge of a part, on both sides of it.
fn beside_edge(pose: Pose, part: Part) -> List<Point> {
  hide = pose.hide(part)
  steps: List<Point> = [point(7, 0), point(-7, 0), point(0, 7), point(0, -7)]
  edge = hide.outline() + [hide.at(0, 0.25), hide.at(0, 0.5), hide.at(0, 0.75)]
  List.filled_by(edge.size, i => edge[i] + steps[i % 4])
}

test "the picture outside a coated part is as for a bare buffalo" {
  set_time_limit(120s)
  frame: Frame = each(0, 350, 540)
  pose = Pose.on(frame)
  tab = open_bare()
  for part in Part.all {
    outside = beside_edge(pose, part).filter(at => is_clear_of(pose, part, at))
    give_coats(tab, [], :pink, frame)
    bare = all_seen_at(tab, outside)
    give_coats(tab, [part], :pink, frame)
    expect outside.size > 5 and all_seen_at(tab, outside) == bare
  }
}

test "hide is the crayon's color, or a shade of it, and hooves, tuft and ears still show" {
  set_time_limit(120s)
  pose = Pose.on(0)
  tab = open_bare()
  plain: List<(Part, F64, F64)> = [
    (:body, 18, 0.5), (:near_hind_leg, 10, 0.5), (:near_front_leg, 1, 0.5), (:tail, 10, 0.5),
    (:right_ear, 6, 0.1), (:left_horn, 6.5, 0.5), (:right_horn, 14, 0.5), (:head, 15, 0.5),
  ]
  kept: List<(Part, F64, F64)> = [
    (:near_hind_leg, 19, 0.5), (:far_front_leg, 19, 0.5), (:tail, 20, 0.5), (:right_ear, 6, 0.5),
    (:head, 22, 0.5),
  ]
  features = kept.map(((part, along, across)) => pose.hide(part).at(along, across))
  bare = all_seen_at(tab, features)
  for crayon in Crayon.all {
    give_coats(tab, Part.all, crayon, 0)
    shades = shades_of(crayon)
    for (part, along, across) in plain {
      expect seen_at(tab, pose.hide(part).at(along, across)) == crayon.color
    }

    expect all_seen_at(tab, features) == bare
    expect seen_at(tab, pose.hide(:body).at(18, 0.93)) == shades.dark
    expect seen_at(tab, pose.hide(:body).at(18, 0.08)) == shades.light
    expect seen_at(tab, point(612, 470)) == shades.far
    expect lightness(shades.far) < lightness(shades.dark) < lightness(crayon.color)
  }
}

test "a coat that's poured standing up is there in a shake and a nap, even where it was hidden" {
  set_time_limit(120s)
  tab = open_bare()
  pour(tab, "Pink", point(430, 300))
  for frame in [350, 540] {
    go_to(tab, frame)
    expect seen_at(tab, Pose.on(frame).hide(:body).at(18, 0.5)) == pink
  }

  // The knee of this far leg is behind the near one when it's poured on.
  (pose, leg) = (Pose.on(19), Pose.on(19).hide(:far_front_leg))
  expect pose.part_at(leg.at(9.6, 0.4)) == :near_front_leg
  go_to(tab, 19)
  pour(tab, "Teal", leg.at(15, 0.8))
  go_to(tab, 0)
  expect seen_at(tab, Pose.on(0).hide(:far_front_leg).at(9.6, 0.4)) == shades_of(:teal).far
}

test "the expression stands out on every coat, with the eyes open or shut" {
  set_time_limit(120s)
  frame: Frame = each(0, 540)
  axes = head.axes(Pose.on(frame).stance)
  tab = open_bare()

  // Each is paired with what's beside it: a brow, an eye or its lashes, a nostril, and the
  // forelock.
  eye = if frame == 0 { point(41, 0) } else { point(31, 5) }
  pairs = [
    (point(31, -29.5), point(0, -20)),
    (eye, if frame == 0 { point(31, 0) } else { point(0, 5) }),
    (point(24, 66), point(0, 66)),
    (point(0, -65), point(0, -20)),
  ]
  for crayon in Crayon.all {
    give_coats(tab, [:head], crayon, frame)
    for (feature, beside) in pairs {
      contrast =
        lightness(seen_at(tab, axes.place(feature))) - lightness(seen_at(tab, axes.place(beside)))
      expect contrast.abs() >= 40
    }
  }
}

test "a near leg is whole and outlined on a body of another color, and melts into one of its own" {
  set_time_limit(120s)
  frame: Frame = each(0, 45, 540)
  leg = Pose.on(frame).hide(:near_front_leg)
  (top, hoof) = (leg.at(0, 0.5), leg.at(19, 0.5))
  down_from_body = List.filled_by(20, i => top + point(0, F64(i) * 2.0 - 10.0))
  tab = open_bare()
  for (part, above, below) in [(Part.near_front_leg, gray, yellow), (Part.body, yellow, gray)] {
    give_coats(tab, [part], :yellow, frame)
    seen = all_seen_at(tab, down_from_body)
    expect seen[0] == above
      and seen.has(outline_color)
      and seen[7..].all(color => is_like(color, below))
    expect seen_at(tab, leg.at(12, 0.5)) == below and seen_at(tab, hoof) == hair_gray
  }

  give_coats(tab, [:near_front_leg, :body], :yellow, frame)
  expect all_seen_at(tab, down_from_body).all(color => is_like(color, yellow))
}

test "a coat on a leg or the body cuts off no paint just above the leg" {
  set_time_limit(120s)
  tab = open_bare()
  draw_in(tab, "Red", [point(490, 319), point(630, 319)], tip: "Thick")
  pour(tab, "Yellow", each(point(535, 470), point(430, 300)))
  for x in [505.0, 515.0, 560.0, 615.0] {
    expect [314.0, 320.0, 327.0].all(y => seen_at(tab, point(x, y)) == red)
  }
}

test "a coat is one step, isn't a mark, and is kept for a reload and a second tab" {
  set_time_limit(120s)
  tab = open_bare()
  pour(tab, "Pink", flank)
  expect seen_at(tab, flank) == pink and seen_at(tab, point(300, 280)) == pink
  expect seen_at(tab, cheek) == gray and seen_at(tab, shin) == gray
  expect counts(tab) == "0 0 0 0 0" and tab.is_enabled("Wash")

  pour(tab, "Pink", flank)
  pour(tab, "Pink", point(150, 150))
  tab.click("Undo")
  wait(200ms)
  expect seen_at(tab, flank) == gray and tab.is_disabled("Undo")

  tab.click("Redo")
  reopen(tab)
  expect seen_at(tab, flank) == pink
  second = open_tab("/")
  second.set_frame_rate(10)
  wait(200ms)
  expect seen_at(second, flank) == pink

  // A new coat replaces it in both, and neither tab can undo the other's work.
  pour(tab, "Red", cheek)
  pour(second, "Blue", flank)
  expect seen_at(tab, flank) == blue and seen_at(second, flank) == blue and tab.is_disabled("Undo")
}
