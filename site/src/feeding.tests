// Dropping crumbs, as it's done on the page.
import shading { Vec2, vec2 }
import test_tabs { BrowserTab, TestColor, css, wait }
import ./probes { colors_around, draw, open_reef, opening, play_until }

with test_tabs

const no_room = "There's no room for a crumb just there."

fn is_crust(color: TestColor) -> Bool { color.r > 240 and 205 < color.g < 240 and color.b < 140 }

fn shows_crumb(tab: BrowserTab, place: Vec2) -> Bool {
  colors_around(tab, place, 0.5).count(is_crust) >= 3
}

fn point(tab: BrowserTab, place: Vec2) {
  tab.point_at(css("canvas"), F64(place.x) * 5.0, F64(place.y) * 5.0)
}

test "C drops a crumb in the middle of the window, which outlasts a minute's pause" {
  set_time_limit(12m)
  tab = open_reef()
  tab.press("c")
  wait(1m)
  draw(tab)
  expect shows_crumb(tab, vec2(80, 50)) and not tab.is_visible(no_room)
}

// A close-up stays on the reef, so the frogfish is first walked away from the edge.
test "a long drag drops no crumb, and C finds no room while my frogfish is in the middle" {
  set_time_limit(12m)
  tab = open_reef()
  var reef = opening()
  (from, to) = (vec2(80, 50), vec2(110, 58))
  point(tab, from)
  tab.pointer_down()
  point(tab, to)
  wait(2s)
  tab.pointer_up()
  draw(tab)
  expect tab.has_text(css(".masthead"), "It is walking on its fins.")
  expect not shows_crumb(tab, from) and not shows_crumb(tab, to)

  reef.lead_frogfish(to)
  play_until(tab, edit reef, now => now.hunter.goal is none)
  tab.press("f")
  wait(4s)
  tab.press("c")
  expect tab.is_visible(no_room)
  draw(tab)
  expect not shows_crumb(tab, vec2(80, 50))
}
