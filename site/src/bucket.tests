// The bucket as a tool, and the coats that it pours, as a child sees them on the page.
import test_tabs { BrowserTab, css, open_tab, wait }
import ./geometry { point }
import ./testing/child {
  begin_line, counts, draw_line, frame, open_bare, pour, remark, reopen, seen_at,
}
import ./testing/colors { blue, gray, pink, red }

with test_tabs

const flank = point(430, 300)
const cheek = point(728, 295)
const shin = point(535, 470)

fn in_hand(tab: BrowserTab) -> List<Text> {
  labels: List<Text> = ["Red", "Blue", "Medium", "Thin", "Eraser", "Bucket"]
  labels.filter(label => tab.attribute(label, "aria-pressed") == "true")
}

test "picking a color keeps the bucket in hand, and picking a tip or the eraser puts it down" {
  tab = open_bare()
  tab.press("b")
  expect in_hand(tab) == ["Red", "Bucket"]
  for (button, held) in [
    ("Blue", "Blue Bucket"), ("Bucket", "Blue Bucket"), ("Thin", "Blue Thin"),
    ("Bucket", "Blue Bucket"), ("Eraser", "Eraser"), ("Bucket", "Blue Bucket"),
    ("Eraser", "Eraser"), ("Red", "Red Thin"),
  ] {
    tab.click(button)
    expect in_hand(tab).join(" ") == held
  }
}

test "the bucket is beside the eraser, and in view, on phones and larger screens" {
  set_time_limit(120s)
  tab = open_bare()
  for (width, height) in [
    (320, 700), (360, 740), (667, 375), (844, 390), (820, 1180), (1280, 640),
  ] {
    tab.resize(width, height)
    (eraser, bucket) = (tab.bounding_box("Eraser"), tab.bounding_box("Bucket"))
    expect bucket.y == eraser.y and 0.0 < bucket.x - eraser.x - eraser.width < 10.0
    expect bucket.width >= 44.0 and bucket.y + bucket.height <= F64(height)
    expect not tab.overflows_horizontally(css("html"))
  }
}

test "a press pours once, and the buffalo remarks on it and holds still until a moment after" {
  set_time_limit(120s)
  tab = open_bare()
  tab.click("Pink")
  tab.click("Bucket")
  tab.click("Play")
  wait(500ms)
  begin_line(tab, [flank, cheek])
  held_on = frame(tab)
  wait(2s)
  expect seen_at(tab, flank) == pink and seen_at(tab, cheek) == gray
  expect remark(tab).starts_with("Pink body!")
  tab.pointer_up()
  wait(1s)
  expect frame(tab) == held_on and seen_at(tab, cheek) == gray and counts(tab) == "0 0 0 0 0"
  wait(1s)
  expect frame(tab) > held_on
}

test "a coat is one step, isn't a mark, and is kept for a reload and a second tab" {
  set_time_limit(120s)
  tab = open_bare()
  pour(tab, "Pink", flank)
  expect seen_at(tab, flank) == pink and seen_at(tab, point(300, 280)) == pink
  expect seen_at(tab, cheek) == gray and seen_at(tab, shin) == gray
  expect counts(tab) == "0 0 0 0 0" and tab.is_enabled("Wash")

  pour(tab, "Pink", flank)
  pour(tab, "Pink", point(150, 150))
  tab.click("Undo")
  wait(200ms)
  expect seen_at(tab, flank) == gray and tab.is_disabled("Undo")

  tab.click("Redo")
  reopen(tab)
  expect seen_at(tab, flank) == pink
  second = open_tab("/")
  second.set_frame_rate(10)
  wait(200ms)
  expect seen_at(second, flank) == pink

  // A new coat replaces it in both, and neither tab can undo the other's work.
  pour(tab, "Red", cheek)
  pour(second, "Blue", flank)
  expect seen_at(tab, flank) == blue and seen_at(second, flank) == blue and tab.is_disabled("Undo")
}

test "a pour in a tab that was frozen keeps the coat that another tab poured meanwhile" {
  set_time_limit(120s)
  tab = open_bare()
  tab.hide()
  tab.store(:local, "coats", `[["head","blue"]]`, is_heard: false)
  tab.show()
  pour(tab, "Pink", flank)
  reopen(tab)
  expect seen_at(tab, flank) == pink and seen_at(tab, cheek) == blue
}

test "damaged coats are set aside, and the marks still open" {
  tab = open_bare()
  draw_line(tab, [flank])
  tab.store(:local, "coats", `[["wing","blue"]]`)
  reopen(tab)
  expect counts(tab) == "1 0 0 0 0" and seen_at(tab, point(300, 280)) == gray
}

test "Wash takes coats even when there are no marks, and can be undone" {
  set_time_limit(120s)
  tab = open_bare()
  pour(tab, "Pink", flank)
  tab.click("Wash")
  wait(200ms)
  expect seen_at(tab, flank) == gray and tab.is_disabled("Wash")
  tab.click("Undo")
  wait(200ms)
  expect seen_at(tab, flank) == pink
}

test "the eraser takes a coat only if it takes no mark, and each is one step" {
  set_time_limit(120s)
  (on_line, above) = (point(440, 300), point(440, 250))
  tab = open_bare()
  draw_line(tab, [point(400, 300), point(480, 300)])
  pour(tab, "Blue", on_line)
  expect seen_at(tab, on_line) == red and seen_at(tab, above) == blue

  tab.click("Eraser")
  draw_line(tab, each([above, on_line], [on_line, above]))
  expect counts(tab) == "0 0 0 0 0" and seen_at(tab, on_line) == blue
  for _ in 0..2 { draw_line(tab, [on_line]) }
  expect seen_at(tab, on_line) == gray
  for color in [blue, red] {
    tab.click("Undo")
    wait(200ms)
    expect seen_at(tab, on_line) == color and seen_at(tab, above) == blue
  }
}

test "the eraser takes the coat where it was pressed, when it's lifted, and no other" {
  set_time_limit(120s)
  tab = open_bare()
  for at in [flank, cheek] { pour(tab, "Pink", at) }
  tab.click("Eraser")
  draw_line(tab, [point(430, 100), flank])
  begin_line(tab, [cheek, flank])
  wait(200ms)
  expect seen_at(tab, cheek) == pink and seen_at(tab, flank) == pink
  tab.pointer_up()
  wait(200ms)
  expect seen_at(tab, cheek) == gray and seen_at(tab, flank) == pink
}
