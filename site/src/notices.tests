// A notice can be read, and is never in the way of a button.
import test_tabs { BrowserTab, css, wait }
import ./probes { is_inside, open_reef }

with test_tabs

test "on a phone, a notice leaves all six buttons in view, and Pause works at once" {
  set_time_limit(12m)
  tab = open_reef(width: 390, height: 800)
  tab.point_at(css("canvas"), 270.0, 312.0)
  tab.pointer_down()
  tab.pointer_up()
  expect tab.is_visible("There's no room for a sponge just there.")

  (notice, buttons) = (tab.bounding_box(css(".toast")), tab.bounding_boxes(css(".toolbar button")))
  expect is_inside(notice, 390, 800) and buttons.size == 6
  expect not buttons.any(button => button.overlaps(notice))
  tab.click("Pause")
  expect tab.attribute("Pause", "aria-pressed") == "false"
}
