// Picking up the bucket, and pressing with it.
import test_tabs { BrowserTab, wait }
import ./testing/child { begin_line, counts, frame, open_bare, remark, seen_at }
import ./testing/colors { gray, pink }
import ./testing/places { cheek, flank }

with test_tabs

fn in_hand(tab: BrowserTab) -> List<Text> {
  labels: List<Text> = ["Red", "Blue", "Medium", "Thin", "Eraser", "Bucket"]
  labels.filter(label => tab.attribute(label, "aria-pressed") == "true")
}

test "picking a color keeps the bucket in hand, and picking a tip or the eraser puts it down" {
  tab = open_bare()
  tab.press("b")
  expect in_hand(tab) == ["Red", "Bucket"]
  for (button, held) in [
    ("Blue", "Blue Bucket"), ("Bucket", "Blue Bucket"), ("Thin", "Blue Thin"),
    ("Bucket", "Blue Bucket"), ("Eraser", "Eraser"), ("Bucket", "Blue Bucket"),
    ("Eraser", "Eraser"), ("Red", "Red Thin"),
  ] {
    tab.click(button)
    expect in_hand(tab).join(" ") == held
  }
}

test "a press pours once, and the buffalo remarks on it and holds still until a moment after" {
  set_time_limit(120s)
  tab = open_bare()
  tab.click("Pink")
  tab.click("Bucket")
  tab.click("Play")
  wait(500ms)
  begin_line(tab, [flank, cheek])
  held_on = frame(tab)
  wait(2s)
  expect seen_at(tab, flank) == pink and seen_at(tab, cheek) == gray
  expect remark(tab).starts_with("Pink body!")
  tab.pointer_up()
  wait(1s)
  expect frame(tab) == held_on and seen_at(tab, cheek) == gray and counts(tab) == "0 0 0 0 0"
  wait(1s)
  expect frame(tab) > held_on
}
