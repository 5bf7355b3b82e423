// Outfits that were saved by earlier versions, as they open on the page.
import json
import test_tabs { wait }
import ./animal/pose { Pose }
import ./geometry { point }
import ./marks/mark { Mark, Trimming }
import ./marks/paint { Pin }
import ./marks/shapes { ring }
import ./marks/stroke { Stroke }
import ./testing/child {
  counts, draw_line, is_seen_at, open_bare, reopen, save_marks, saved_marks, seen_at,
}
import ./testing/colors { black, blue, red }
import ./testing/doodles { crown, medium }

with test_tabs

// What the page saved before shapes could sit, for the crown with a blue jewel at (728, 116).
fn old_save() -> Text {
  outline = json.encode(medium(crown))
  jewel = `{"dot":37,"stroke":{"crayon":"blue","tip":"medium","dots":[{"x":96,"y":-109}]}}`
  `[{"frame":0,"stroke":` + outline + `,"trimmings":[` + jewel + `]}]`
}

test "a crown that was saved as a dangle stands up, with its jewel in place" {
  set_time_limit(120s)
  tab = open_bare()

  // The page hears this as a save by another tab.
  tab.store(:local, "marks", old_save())
  wait(1s)
  expect counts(tab) == "1 0 0 0 0" and is_seen_at(tab, red, crown)
  expect seen_at(tab, point(728, 116)) == blue

  reopen(tab)
  expect is_seen_at(tab, red, crown) and seen_at(tab, point(728, 116)) == blue

  // A second jewel has it saved afresh.
  draw_line(tab, [point(771, 127)])
  reopen(tab)
  expect counts(tab) == "1 0 0 0 0"
  expect seen_at(tab, point(728, 116)) == blue and seen_at(tab, point(771, 127)) == red
}

// A mark with one stroke that's measured from its first dot.
fn saved_mark(stroke: Stroke, added: Stroke) -> Mark {
  Mark { frame: 0, stroke, trimmings: [Trimming(0, added)] }
}

test "an earlier outfit opens with all its strokes, by today's rules, and isn't joined or parted" {
  set_time_limit(120s)
  hat = [point(700, 177), point(728, 100), point(766, 205), point(690, 205), point(710, 149)]
  marks = [
    // A hat that was a dangle, with a dab on its first dot.
    saved_mark(medium(hat), medium([point(0, 0)], crayon: :blue)),
    // A face that hid the eye that it had joined, and one that's round an eye that it hadn't.
    saved_mark(
      medium([point(260, 85)], crayon: :black),
      medium(ring(point(0, 0), 40), crayon: :yellow),
    ),
    Mark { frame: 0, stroke: medium([point(400, 85)], crayon: :black) },
    Mark { frame: 0, stroke: medium(ring(point(400, 85), 40), crayon: :yellow) },
    // A string with a line of 500 units on it.
    saved_mark(
      medium([point(430, 400), point(430, 480)]),
      medium([point(0, 0), point(0, 500)], crayon: :green),
    ),
  ]

  tab = open_bare()
  save_marks(tab, marks)
  reopen(tab)
  expect counts(tab) == "1 1 0 0 3"
  expect seen_at(tab, hat[1]) == red and seen_at(tab, point(260, 85)) == black

  // Paint measures what's joined to it from the skin, so the dab has shifted there.
  expect seen_at(tab, Pin(:head, hat[0], Pose.on(0)).skin(Pose.on(0)).origin) == blue

  // The next stroke has it all saved afresh.
  draw_line(tab, [point(330, 300)])
  kept = saved_marks(tab)
  expect kept.size == 6 and kept[..5] == marks
}
