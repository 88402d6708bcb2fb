// A notice can be read, and is never in the way of a button.
import test_tabs { css }
import ./probes { busiest_fish, open_meadow }
import ./visit { Visit }

with test_tabs

test "on a phone, a notice leaves all six buttons in view, and Pause works at once" {
  set_time_limit(12m)
  var visit = Visit(width: 390, height: 800)
  visit.tap(visit.place_at(270, 312))
  expect visit.tab.is_visible("There's no room for a sponge just there.")

  (notice, buttons) =
    (visit.tab.bounding_box(css(".toast")), visit.tab.bounding_boxes(css(".toolbar button")))
  expect visit.is_in_window(notice) and buttons.size == 6
  expect not buttons.any(button => button.overlaps(notice))
  visit.toggle_pause()
  expect visit.tab.attribute("Pause", "aria-pressed") == "false"
}

fn expect_nothing_covered(visit: Visit) {
  if visit.tab.texts(css(".toast")).is_empty() { return }
  needed = visit.tab.bounding_boxes(css("button:not(.toast button), summary, .journal li"))
  covering = visit.tab.bounding_boxes(css(".toast"))
    .filter(notice => needed.any(box => box.overlaps(notice)))
  expect covering == []
}

// With a sponge in the middle, C finds no room for a crumb. With 15, S gets the longest notice.
fn fill_reef(edit visit: Visit) {
  while visit.reef.sponges.size < 15 {
    place = if visit.reef.sponges.size == 8 { visit.reef.size / 2 } else { open_meadow(visit.reef) }
    visit.tap(place)
    visit.reef.plant(place)
  }
}

// No more than three show at once.
fn show_three_notices(edit visit: Visit) {
  for key in ["s", "s", "s", "c"] { visit.tab.press(key) }
  visit.wait(500ms)
}

test "no notice covers any button or the journal, in any window, whatever else is open" {
  set_time_limit(25m)
  var visit = Visit(has_touch: each(false, true))
  fill_reef(edit visit)
  for (width, height) in [
    (360, 640), (390, 800), (640, 360), (641, 360), (800, 390), (641, 500), (1280, 800),
  ] {
    visit.resize(width, height)
    for panel in ["escape", "?", "m"] {
      show_three_notices(edit visit)
      notices = visit.tab.bounding_boxes(css(".toast"))
      expect notices.size == 3 and notices.all(notice => visit.is_in_window(notice))
      expect not visit.tab.overflows_horizontally(css(".toasts"))
      expect visit.tab.is_visible("The reef is full. Tap a sponge to pull it up.")
      expect visit.tab.is_visible("There's no room for a crumb just there.")
      visit.tab.press(panel)
      visit.wait(300ms)
      expect_nothing_covered(visit)
      if panel == "?" { visit.tab.press("escape") }
    }

    visit.tab.click(busiest_fish(visit.reef).name)
    for _ in 0..3 { visit.tab.press("s") }
    visit.wait(500ms)
    expect visit.tab.count(css(".fish-card")) == 1 and visit.tab.texts(css(".toast")).size == 3
    expect_nothing_covered(visit)
    visit.tab.press("escape")
    visit.wait(3s)
  }
}
