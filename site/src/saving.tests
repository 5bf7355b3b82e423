// Keeping the outfit between visits, and sharing it between tabs.
import test_tabs { BrowserTab, css, open_blank_tab, open_tab, wait }
import ./geometry { point }
import ./marks/mark { Mark }
import ./testing/child {
  begin_line, counts, draw_line, go_to, open_bare, pour, reopen, save_marks, saved_marks, seen_at,
}
import ./testing/colors { blue, gray, pink, red }
import ./testing/doodles { thin }
import ./testing/places { cheek, flank }

with test_tabs

test "the first visit's examples don't come back once they're washed off" {
  tab = open_tab("/")
  expect counts(tab) == "1 1 1 1 0"
  tab.click("Wash")
  tab.reload()
  expect counts(tab) == "0 0 0 0 0"
}

test "after a reload, paint is back on its frame, and what was undone stays undone" {
  tab = open_bare()
  go_to(tab, 540)
  draw_line(tab, [point(400, 400), point(460, 400)])
  draw_line(tab, [point(300, 100)])
  tab.click("Undo")
  tab.reload()
  go_to(tab, 540)
  expect counts(tab) == "1 0 0 0 0" and seen_at(tab, point(430, 400)) == red
}

test "two tabs dress the same buffalo, and neither can undo the other's work" {
  first = open_bare()
  draw_line(first, [point(400, 300)])
  second = open_tab("/")
  draw_line(second, [point(300, 100)])
  wait(200ms)
  expect counts(first) == "1 0 0 0 1" and counts(second) == "1 0 0 0 1"
  expect first.is_disabled("Undo")
}

fn with_dab_in_sky(tab: BrowserTab) -> List<Mark> {
  saved_marks(tab) + [Mark { frame: 0, stroke: thin([point(300, 100)], crayon: :blue) }]
}

// Another tab draws a dab in the sky, while this one is frozen in the background and doesn't hear.
fn miss_a_save(tab: BrowserTab) {
  tab.hide()
  save_marks(tab, with_dab_in_sky(tab), is_heard: false)
  tab.show()
}

test "a stroke in a tab that was frozen keeps what another tab drew meanwhile" {
  tab = open_bare()
  miss_a_save(tab)
  draw_line(tab, [point(400, 300)])
  tab.reload()
  expect counts(tab) == "1 0 0 0 1"
}

type Change = stroke | example | erase | undo | redo | wash

test "no change in a tab that was frozen loses what another tab drew meanwhile" {
  set_time_limit(120s)
  tab = open_bare()
  for x in [400.0, 480.0] { draw_line(tab, [point(x, 300)]) }
  tab.click("Undo")
  miss_a_save(tab)
  match each(Change.all) {
    :stroke => draw_line(tab, [point(440, 300)])
    :example => {
      tab.click(css(".kind-bird"))
      wait(2s)
    }
    :erase => {
      tab.click("Eraser")
      draw_line(tab, [point(400, 300)])
    }
    :undo => tab.click("Undo")
    :redo => tab.click("Redo")
    :wash => {
      tab.click("Wash")
      tab.click("Undo")
    }
  }

  expect tab.texts(css(".kind-scenery .count")) == ["1"]
  expect tab.stored(:local, "marks") is some(saved) and saved.contains(`{"x":3000,"y":1000}`)
}

test "the eraser keeps what another tab drew, even if this one is never told that it was frozen" {
  tab = open_bare()
  draw_line(tab, [point(400, 300)])
  tab.click("Eraser")
  save_marks(tab, with_dab_in_sky(tab), is_heard: false)
  draw_line(tab, [point(400, 300)])
  tab.reload()
  expect counts(tab) == "0 0 0 0 1"
}

test "a damaged save is set aside" {
  stroke = `{"crayon":"red","tip":"thin","dots":[{"x":4000,"y":3000}]}`
  (mark, expected) = each(
    (`"frame":0,"stroke":` + stroke, "1 0 0 0 0"),
    (`"frame":660,"stroke":` + stroke, "1 1 1 1 0"),
    (`"frame":0,"stroke":` + `{"crayon":"red","tip":"thin","dots":[]}`, "1 1 1 1 0"),
    (
      `"frame":0,"stroke":` + stroke + `,"trimmings":[{"dot":1,"stroke":` + stroke + `}]`,
      "1 1 1 1 0",
    ),
  )

  tab = open_blank_tab()
  tab.store(:local, "marks", `[{` + mark + `}]`)
  tab.visit("/")
  expect counts(tab) == expected
}

test "drawing goes on when there's no room to save" {
  tab = open_bare()
  tab.set_storage_full(true)
  draw_line(tab, [point(400, 300)])
  draw_line(tab, [point(440, 300)])
  expect counts(tab) == "2 0 0 0 0"
}

test "with no save to read, strokes add to the examples and can be undone, room or no room" {
  set_time_limit(120s)
  tab = open_blank_tab()
  tab.store(:local, "marks", each(none, some("[oops")))
  tab.visit("/")
  tab.set_frame_rate(10)
  tab.set_storage_full(each(true, false))
  for x in [200.0, 300.0] { draw_line(tab, [point(x, 60)]) }
  expect counts(tab) == "1 1 1 1 2"
  for _ in 0..2 { tab.click("Undo") }
  expect counts(tab) == "1 1 1 1 0"
}

test "a line or an example that's still being drawn is kept when the page is reloaded" {
  tab = open_bare()
  if each(true, false) {
    begin_line(tab, [point(400, 300), point(480, 300)])
  } else {
    tab.click(css(".kind-skin"))
  }

  tab.reload()
  expect counts(tab) == "1 0 0 0 0"
}

test "a pour in a tab that was frozen keeps the coat that another tab poured meanwhile" {
  set_time_limit(120s)
  tab = open_bare()
  tab.hide()
  tab.store(:local, "coats", `[["head","blue"]]`, is_heard: false)
  tab.show()
  pour(tab, "Pink", flank)
  reopen(tab)
  expect seen_at(tab, flank) == pink and seen_at(tab, cheek) == blue
}

test "damaged coats are set aside, and the marks still open" {
  tab = open_bare()
  draw_line(tab, [flank])
  tab.store(:local, "coats", `[["wing","blue"]]`)
  reopen(tab)
  expect counts(tab) == "1 0 0 0 0" and seen_at(tab, point(300, 280)) == gray
}
