// Dropping crumbs, as it's done on the page.
import shading { Vec2, direction, vec2 }
import test_tabs { css }
import ./life/fish { Fish }
import ./life/lump
import ./life/reef { Reef }
import ./probes { open_meadow }
import ./visit { Visit }

with test_tabs

const no_room = "There's no room for a crumb just there."

test "C drops a crumb in the middle of the window, which outlasts a minute's pause" {
  set_time_limit(12m)
  var visit = Visit()
  visit.tab.press("c")
  visit.wait(1m)
  visit.draw()
  expect visit.shows_crumb(vec2(80, 50)) and not visit.tab.is_visible(no_room)
}

// A close-up stays on the reef, so the frogfish is first walked away from the edge.
test "a long drag drops no crumb, and C finds no room while my frogfish is in the middle" {
  set_time_limit(12m)
  var visit = Visit()
  (from, to) = (vec2(80, 50), vec2(110, 58))
  visit.press(from)
  visit.point_at(to)
  visit.wait(2s)
  visit.tab.pointer_up()
  visit.draw()
  expect visit.tab.has_text(css(".masthead"), "It is walking on its fins.")
  expect not visit.shows_crumb(from) and not visit.shows_crumb(to)

  visit.reef.lead_frogfish(to)
  visit.play_until(now => now.hunter.goal is none)
  visit.tab.press("f")
  visit.wait(4s)
  visit.tab.press("c")
  expect visit.tab.is_visible(no_room)
  visit.draw()
  expect not visit.shows_crumb(vec2(80, 50))
}

fn ahead_of(one: Fish) -> Vec2 { one.at + one.forward() * 10 }

// It's cruising far from the frogfish, and no other fish is as near to what's ahead of it.
fn loner(reef: Reef) -> Fish? {
  reef.shoal.fish.first_where(one => {
    one.activity == :cruising
      and ahead_of(one) == lump.within_reef(ahead_of(one), reef.size)
      and one.distance_to(reef.hunter.at) > 40
      and reef.shoal.fish.count(other => other.distance_to(ahead_of(one)) < 20) == 1
  })
}

test "a press that's held ahead of a lone fish drops one crumb, which it goes for and eats" {
  set_time_limit(12m)
  var visit = Visit()
  for sponge in copy visit.reef.sponges {
    visit.tab.press("u")
    visit.reef.uproot(sponge.id)
  }

  visit.play_until(now => loner(now) is not none and now.hunter.goal is none)
  one = loner(visit.reef) else panic("there's one by now")
  roster = visit.roster()
  visit.hold(ahead_of(one), time: 3s)
  expect visit.count_lumps() == 1 and not visit.tab.has_text(css(".masthead"), "walking")

  visit.tap(one.at)
  visit.play(200ms)
  expect visit.tab.has_text(css(".fish-card"), "fish, going for a crumb.")
  visit.play(1800ms)
  expect visit.journal().filter(line => line.contains("crumb")) == ["{one.name} ate a crumb."]
  expect visit.tab.has_text(css(".fish-card"), "fish, cruising.") and visit.roster() == roster
}

test "a press that's let go within half a second still plants a sponge" {
  set_time_limit(12m)
  var visit = Visit()
  visit.hold(open_meadow(visit.reef), time: 450ms)
  visit.wait(1s)
  expect visit.count_lumps() == 10 and not visit.tab.is_visible(no_room)
}

test "a press that's held on a fish follows it, even once it has swum off" {
  set_time_limit(12m)
  var visit = Visit()
  one = copy visit.reef.shoal.fish.first_where(
    other => other.activity == :cruising and 25 < other.at.y < 80
  ) else panic("none is cruising")
  visit.toggle_pause()
  visit.press(one.at)
  visit.wait(800ms)
  visit.draw()
  expect not visit.shows_crumb(one.at) and not visit.tab.has_text(css(".journal"), "crumb")
  expect visit.reef.fish_near(one.at) != one.id
  visit.tab.pointer_up()
  expect visit.followed() == one.name
  expect visit.tab.has_text(css(".fish-card"), "of 9 lumps")
}

test "a second finger or an interrupted touch drops no crumb, and one finger does" {
  set_time_limit(12m)
  var visit = Visit()
  (first, second, third) = (vec2(80, 50), vec2(90, 50), vec2(85, 60))
  visit.finger_down(first)
  visit.finger_down(second, finger: 2)
  visit.wait(1s)
  for finger in [1, 2] { visit.tab.finger_up(finger: finger) }
  visit.finger_down(first)
  visit.tab.cancel_touch()
  visit.wait(1s)

  // It falls while the finger is still down.
  visit.finger_down(third)
  visit.wait(550ms)
  visit.draw()
  expect [first, second, third].map(place => visit.shows_crumb(place)) == [false, false, true]
}

test "dragging on from a hold leaves its crumb where it fell, and walks the frogfish" {
  set_time_limit(12m)
  var visit = Visit()
  (held, let_go) = (visit.place_at(400, 250), visit.place_at(500, 300))
  visit.press(held)
  visit.wait(600ms)
  visit.point_at(let_go)
  visit.tab.pointer_up()
  visit.draw()
  expect visit.shows_crumb(held) and not visit.shows_crumb(let_go)
  expect visit.tab.has_text(css(".masthead"), "is walking on its fins") and visit.count_lumps() == 9
}

test "a pinch walks the frogfish, and neither drops a crumb nor plants a sponge" {
  set_time_limit(12m)
  var visit = Visit()
  places = [F32(400), 450, 500].map(x => visit.place_at(x, 250))
  visit.finger_down(places[0])
  visit.finger_down(places[1], finger: 2)
  visit.finger_move(places[2], finger: 2)
  visit.wait(1s)
  for finger in [1, 2] { visit.tab.finger_up(finger: finger) }
  visit.draw()
  expect not places.any(place => visit.shows_crumb(place))
  expect visit.tab.has_text(css(".masthead"), "is walking on its fins") and visit.count_lumps() == 9
}

// The places on a grid that are clear of every lump and fish, and of the page's words.
fn open_places(reef: Reef) -> List<Vec2> {
  List
    .filled_by(45, k => vec2(F32(20 + k % 9 * 15), F32(25 + k / 9 * 12)))
    .filter(
      at => reef.lumps().all(one => one.gap_to(at) > 7)
        and reef.shoal.fish.all(one => one.distance_to(at) > 5)
    )
}

test "a sixth crumb replaces the first, a tap plants on the second, and W clears the rest" {
  set_time_limit(12m)
  var visit = Visit()
  places = open_places(visit.reef)[..6]
  for place in places { visit.hold(place) }
  visit.draw()
  expect places.map(at => visit.shows_crumb(at)) == [false, true, true, true, true, true]

  visit.tap(places[1])
  visit.draw()
  expect places.map(at => visit.shows_crumb(at)) == [false, false, true, true, true, true]
  expect visit.count_lumps() == 10

  visit.tab.press("w")
  visit.draw()
  expect not places.any(at => visit.shows_crumb(at))
  expect visit.score() == ["Hidden 3, you 0, shoal 0, misses 0"]
}

test "a crumb that nobody eats lasts 5 seconds in a hurry, and goes without a word" {
  set_time_limit(12m)
  var visit = Visit()
  place = List
      .filled_by(16, k => vec2(80, 50) + direction(F32(k) * 0.3927) * vec2(78, 48))
      .first_where(at => at.y > 25 and at.x > 70 and is_neglected(visit.reef, at))
    else panic("the fish go everywhere")
  visit.hold(place)
  visit.toggle_hurry()
  visit.play(4700ms)
  visit.draw()
  expect visit.shows_crumb(place)
  visit.play(400ms)
  visit.draw()
  expect not visit.shows_crumb(place) and not visit.tab.has_text(css(".journal"), "crumb")
}

// Whether a crumb that's dropped here now would be left alone for its whole life.
fn is_neglected(reef: Reef, place: Vec2) -> Bool {
  var later = copy reef
  if not later.drop_crumb(place) { return false }
  for _ in 1..20 * 60 { later.step() }
  not later.shoal.crumbs.lying.is_empty()
}

test "the hint and the guide tell of crumbs, and the heading is clear of the buttons on a phone" {
  set_time_limit(12m)
  var visit = Visit(width: 390, height: 800)
  expect visit.tab.texts(css(".hint"))
    == ["Drag to walk it. Tap to plant a sponge, or to follow a fish. Hold to drop a crumb."]
  for (width, height) in [(390, 800), (800, 390), (320, 568), (667, 375), (641, 360)] {
    visit.resize(width, height)
    heading = visit.tab.bounding_box(css(".masthead"))
    expect visit.is_in_window(heading) and not visit.tab.overflows_horizontally(css(".hint"))
    expect not heading.overlaps(visit.tab.bounding_box(css(".toolbar")))
  }

  visit.tab.click("Field guide")
  expect visit.tab.has_text(css("dialog"), "Hold a press on open floor to drop a crumb.")
  visit.tab.click("Keys")
  expect visit.tab.has_text(css("dialog"), "Drop a crumb in the middle of the window")
}
