// Dropping crumbs, as it's done on the page.
import shading { Vec2, direction, vec2 }
import test_tabs { BrowserTab, css, wait }
import ./life/fish { Fish }
import ./life/reef { Reef }
import ./probes {
  colors_around, count_lumps, draw, hold, is_crust, is_inside, open_meadow, open_reef, opening,
  play, play_until, roster_on, tap,
}
import ./life/lump

with test_tabs

const no_room = "There's no room for a crumb just there."

fn shows_crumb(tab: BrowserTab, place: Vec2) -> Bool {
  colors_around(tab, place, 0.5).count(is_crust) >= 3
}

fn point(tab: BrowserTab, place: Vec2) {
  tab.point_at(css("canvas"), F64(place.x) * 5.0, F64(place.y) * 5.0)
}

test "C drops a crumb in the middle of the window, which outlasts a minute's pause" {
  set_time_limit(12m)
  tab = open_reef()
  tab.press("c")
  wait(1m)
  draw(tab)
  expect shows_crumb(tab, vec2(80, 50)) and not tab.is_visible(no_room)
}

// A close-up stays on the reef, so the frogfish is first walked away from the edge.
test "a long drag drops no crumb, and C finds no room while my frogfish is in the middle" {
  set_time_limit(12m)
  tab = open_reef()
  var reef = opening()
  (from, to) = (vec2(80, 50), vec2(110, 58))
  point(tab, from)
  tab.pointer_down()
  point(tab, to)
  wait(2s)
  tab.pointer_up()
  draw(tab)
  expect tab.has_text(css(".masthead"), "It is walking on its fins.")
  expect not shows_crumb(tab, from) and not shows_crumb(tab, to)

  reef.lead_frogfish(to)
  play_until(tab, edit reef, now => now.hunter.goal is none)
  tab.press("f")
  wait(4s)
  tab.press("c")
  expect tab.is_visible(no_room)
  draw(tab)
  expect not shows_crumb(tab, vec2(80, 50))
}

fn ahead_of(one: Fish) -> Vec2 { one.at + one.forward() * 10 }

// It's cruising far from the frogfish, and no other fish is as near to what's ahead of it.
fn loner(reef: Reef) -> Fish? {
  reef.shoal.fish.first_where(one => {
    one.activity == :cruising
      and ahead_of(one) == lump.within_reef(ahead_of(one), reef.size)
      and one.distance_to(reef.hunter.at) > 40
      and reef.shoal.fish.count(other => other.distance_to(ahead_of(one)) < 20) == 1
  })
}

test "a press that's held ahead of a lone fish drops one crumb, which it goes for and eats" {
  set_time_limit(12m)
  tab = open_reef()
  var reef = opening()
  for sponge in copy reef.sponges {
    tab.press("u")
    expect reef.uproot(sponge.at)
  }

  play_until(tab, edit reef, now => loner(now) is not none and now.hunter.goal is none)
  one = loner(reef) else panic("there's one by now")
  roster = roster_on(tab)
  hold(tab, ahead_of(one), 3s)
  expect count_lumps(tab, reef) == 1 and not tab.has_text(css(".masthead"), "walking")

  tap(tab, one.at)
  play(tab, 200ms)
  expect tab.has_text(css(".fish-card"), "fish, going for a crumb.")
  play(tab, 1800ms)
  expect tab.texts(css(".journal li")).filter(line => line.contains("crumb"))
    == ["{one.name} ate a crumb."]
  expect tab.has_text(css(".fish-card"), "fish, cruising.") and roster_on(tab) == roster
}

test "a press that's let go within half a second still plants a sponge" {
  set_time_limit(12m)
  (tab, reef) = (open_reef(), opening())
  hold(tab, open_meadow(reef), 450ms)
  wait(1s)
  expect count_lumps(tab, reef) == 10 and not tab.is_visible(no_room)
}

test "a press that's held on a fish follows it, even once it has swum off" {
  set_time_limit(12m)
  (tab, reef) = (open_reef(), opening())
  one = reef.shoal.fish.first_where(other => other.activity == :cruising and 25 < other.at.y < 80)
    else panic("none is cruising")
  var later = copy reef
  for _ in 0..60 { later.step() }
  expect later.fish_near(one.at) != one.id

  tab.click("Pause")
  point(tab, one.at)
  tab.pointer_down()
  wait(800ms)
  draw(tab)
  expect not shows_crumb(tab, one.at) and not tab.has_text(css(".journal"), "crumb")
  tab.pointer_up()
  expect tab.texts(css(".fish-card h2")) == [one.name]
  expect tab.has_text(css(".fish-card"), "of 9 lumps")
}

test "a second finger or an interrupted touch drops no crumb, and one finger does" {
  set_time_limit(12m)
  tab = open_reef()
  tab.finger_down(css("canvas"), 400.0, 250.0)
  tab.finger_down(css("canvas"), 450.0, 250.0, finger: 2)
  wait(1s)
  for finger in [1, 2] { tab.finger_up(finger: finger) }
  tab.finger_down(css("canvas"), 400.0, 250.0)
  tab.cancel_touch()
  wait(1s)

  // It falls while the finger is still down.
  tab.finger_down(css("canvas"), 425.0, 300.0)
  wait(550ms)
  draw(tab)
  expect [vec2(80, 50), vec2(90, 50), vec2(85, 60)].map(place => shows_crumb(tab, place))
    == [false, false, true]
}

// The places on a grid that are clear of every lump and fish, and of the page's words.
fn open_places(reef: Reef) -> List<Vec2> {
  List
    .filled_by(45, k => vec2(F32(20 + k % 9 * 15), F32(25 + k / 9 * 12)))
    .filter(
      at => reef.lumps().all(one => one.gap_to(at) > 7)
        and reef.shoal.fish.all(one => one.distance_to(at) > 5)
    )
}

test "a sixth crumb replaces the first, a tap plants on the second, and W clears the rest" {
  set_time_limit(12m)
  (tab, reef) = (open_reef(), opening())
  places = open_places(reef)[..6]
  for place in places { hold(tab, place) }
  draw(tab)
  expect places.map(at => shows_crumb(tab, at)) == [false, true, true, true, true, true]

  tap(tab, places[1])
  draw(tab)
  expect places.map(at => shows_crumb(tab, at)) == [false, false, true, true, true, true]
  expect count_lumps(tab, reef) == 10

  tab.press("w")
  draw(tab)
  expect not places.any(at => shows_crumb(tab, at))
  expect tab.texts(css(".score")) == ["Hidden 3, you 0, shoal 0, misses 0"]
}

test "a crumb that nobody eats lasts 5 seconds in a hurry, and goes without a word" {
  set_time_limit(12m)
  (tab, reef) = (open_reef(), opening())
  place = List
      .filled_by(16, k => vec2(80, 50) + direction(F32(k) * 0.3927) * vec2(78, 48))
      .first_where(at => at.y > 25 and at.x > 70 and is_neglected(reef, at))
    else panic("the fish go everywhere")
  hold(tab, place)
  tab.click("Hurry")
  play(tab, 4700ms)
  draw(tab)
  expect shows_crumb(tab, place)
  play(tab, 400ms)
  draw(tab)
  expect not shows_crumb(tab, place) and not tab.has_text(css(".journal"), "crumb")
}

// Whether a crumb that's dropped here now would be left alone for its whole life.
fn is_neglected(reef: Reef, place: Vec2) -> Bool {
  var later = copy reef
  if not later.drop_crumb(place) { return false }
  for _ in 1..20 * 60 { later.step() }
  not later.shoal.crumbs.lying.is_empty()
}

test "the hint and the guide tell of crumbs, and the heading is clear of the buttons on a phone" {
  set_time_limit(12m)
  tab = open_reef(width: 390, height: 800)
  expect tab.texts(css(".hint"))
    == ["Drag to walk it. Tap to plant a sponge, or to follow a fish. Hold to drop a crumb."]
  for (width, height) in [(390, 800), (800, 390), (320, 568), (667, 375), (641, 360)] {
    tab.resize(width, height)
    wait(200ms)
    heading = tab.bounding_box(css(".masthead"))
    expect is_inside(heading, width, height) and not tab.overflows_horizontally(css(".hint"))
    expect not heading.overlaps(tab.bounding_box(css(".toolbar")))
  }

  tab.click("Field guide")
  expect tab.has_text(css("dialog"), "Hold a press on open floor to drop a crumb.")
  tab.click("Keys")
  expect tab.has_text(css("dialog"), "Drop a crumb in the middle of the window")
}
