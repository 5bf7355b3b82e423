// The buffalo that's seen has to be the buffalo that a crayon can touch.
import test_tabs
import ./animal/parts { Part }
import ./animal/pose { Pose }
import ./animal/routine { Frame }
import ./draw/buffalo { outline_color }
import ./geometry { Point, heading, point }
import ./marks/mark { Mark, Trimming }
import ./marks/stroke { Stroke }
import ./testing/child { counts, draw_line, go_to, open_bare, save_marks, seen_at }
import ./testing/colors { red }
import ./testing/doodles { thin }

with test_tabs

test "a dab on the very top of the hair is paint, and can be seen" {
  tab = open_bare()
  tab.click("Thin")
  top = List
      .filled_by(20, i => point(730, 165.0 + F64(i) * 2.0))
      .first_where(at => seen_at(tab, at) == outline_color)
    else panic("there's no hair")
  draw_line(tab, [top])
  expect counts(tab) == "1 0 0 0 0" and seen_at(tab, top) == red
}

// Scenery that colors in the whole scene.
fn red_backdrop() -> Mark {
  coloring = List.filled_by(130, i => point(F64(i % 2) * 1100.0, F64(i) * 5.0))
  Mark {
    frame: 0,
    stroke: Stroke.through(:red, :thick, [point(0, 0)]),
    trimmings: [Trimming { dot: 0, stroke: Stroke.through(:red, :thick, coloring) }],
  }
}

// Points all round the buffalo, just clear of the line that's drawn round its parts.
fn just_outside(pose: Pose) -> List<Point> {
  var around = List<Point>()
  for part in Part.all {
    edge = thin(pose.hide(part).outline()).points()
    for i in 1..edge.size by 2 {
      aside = heading(edge[i - 1], edge[i]).perpendicular() * 6.5
      around.extend([edge[i] + aside, edge[i] - aside])
    }
  }

  around.filter(at => pose.part_at(at, reach: 6.0) is none)
}

test "nothing of the buffalo is drawn where a crayon would miss it" {
  set_time_limit(120s)
  frame: Frame = each(40, 350, 540)
  tab = open_bare()
  save_marks(tab, [red_backdrop()])
  go_to(tab, frame)
  around = just_outside(Pose.on(frame))
  expect around.size > 250 and around.filter(at => seen_at(tab, at) != red) == []
}
