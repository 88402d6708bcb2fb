// A notice can be read, and is never in the way of a button.
import test_tabs { BrowserTab, css, wait }
import ./life/reef { Reef }
import ./page/card
import ./probes { is_inside, open_meadow, open_reef, opening, tap }

with test_tabs

test "on a phone, a notice leaves all six buttons in view, and Pause works at once" {
  set_time_limit(12m)
  tab = open_reef(width: 390, height: 800)
  tab.point_at(css("canvas"), 270.0, 312.0)
  tab.pointer_down()
  tab.pointer_up()
  expect tab.is_visible("There's no room for a sponge just there.")

  (notice, buttons) = (tab.bounding_box(css(".toast")), tab.bounding_boxes(css(".toolbar button")))
  expect is_inside(notice, 390, 800) and buttons.size == 6
  expect not buttons.any(button => button.overlaps(notice))
  tab.click("Pause")
  expect tab.attribute("Pause", "aria-pressed") == "false"
}

fn expect_nothing_covered(tab: BrowserTab) {
  if tab.texts(css(".toast")).is_empty() { return }
  needed = tab.bounding_boxes(css("button:not(.toast button), summary, .journal li"))
  covering =
    tab.bounding_boxes(css(".toast")).filter(notice => needed.any(box => box.overlaps(notice)))
  expect covering == []
}

// With a sponge in the middle, C finds no room for a crumb. With 15, S gets the longest notice.
fn fill_reef(tab: BrowserTab, edit reef: Reef) {
  while reef.sponges.size < 15 {
    place = if reef.sponges.size == 8 { reef.size / 2 } else { open_meadow(reef) }
    tap(tab, place)
    reef.plant(place)
  }
}

// No more than three show at once.
fn show_three_notices(tab: BrowserTab) {
  for key in ["s", "s", "s", "c"] { tab.press(key) }
  wait(500ms)
}

test "no notice covers any button or the journal, in any window, whatever else is open" {
  set_time_limit(25m)
  tab = open_reef(has_touch: each(false, true))
  var reef = opening()
  fill_reef(tab, edit reef)
  busiest =
    reef.shoal.fish.max_by(one => card.partners(reef.shoal, one.id).size) else panic("there are 30")
  for (width, height) in [
    (360, 640), (390, 800), (640, 360), (641, 360), (800, 390), (641, 500), (1280, 800),
  ] {
    tab.resize(width, height)
    for panel in ["escape", "?", "m"] {
      show_three_notices(tab)
      notices = tab.bounding_boxes(css(".toast"))
      expect notices.size == 3 and notices.all(notice => is_inside(notice, width, height))
      expect not tab.overflows_horizontally(css(".toasts"))
      expect tab.is_visible("The reef is full. Tap a sponge to pull it up.")
      expect tab.is_visible("There's no room for a crumb just there.")
      tab.press(panel)
      wait(300ms)
      expect_nothing_covered(tab)
      if panel == "?" { tab.press("escape") }
    }

    tab.click(busiest.name)
    for _ in 0..3 { tab.press("s") }
    wait(500ms)
    expect tab.count(css(".fish-card")) == 1 and tab.texts(css(".toast")).size == 3
    expect_nothing_covered(tab)
    tab.press("escape")
    wait(3s)
  }
}
