// The kind that a stroke gets, as the page names and counts it.
import test_tabs
import ./geometry { point }
import ./marks/shapes { ring }
import ./testing/child { counts, draw_line, open_bare, remark }

with test_tabs

test "each stroke is named and counted as just one kind" {
  tab = open_bare()
  expect counts(tab) == "0 0 0 0 0"
  draw_line(tab, [point(400, 300), point(480, 300)])
  expect counts(tab) == "1 0 0 0 0" and remark(tab) == "Paint! That had better wash off."
  draw_line(tab, [point(892, 140), point(900, 260)])
  expect counts(tab) == "1 1 0 0 0" and remark(tab) == "Dangle! I am not a coat hook."
  draw_line(tab, [point(570, 100), point(886, 100)])
  expect counts(tab) == "1 1 1 0 0" and remark(tab).starts_with("Cord!")
  draw_line(tab, [point(380, 206), point(355, 170), point(405, 170), point(380, 206)])
  expect counts(tab) == "1 1 1 1 0" and remark(tab).starts_with("Bird!")
  draw_line(tab, [point(250, 60), point(300, 60)])
  expect counts(tab) == "1 1 1 1 1" and remark(tab).starts_with("Scenery!")
  draw_line(tab, [point(380, 170), point(380, 150)])
  expect counts(tab) == "1 1 1 1 1" and remark(tab).starts_with("Added to the bird!")
}

test "a nose ring, a round bird and a circle in the sky keep their kinds" {
  set_time_limit(120s)
  (center, expected) = each(
    (point(728, 400), "0 1 0 0 0"),
    (point(380, 178), "0 0 0 1 0"),
    (point(250, 80), "0 0 0 0 1"),
  )

  tab = open_bare()
  draw_line(tab, ring(center, 30))
  expect counts(tab) == expected
}
