// A window that changes shape after the page has opened.
import shading { Vec2, vec2 }
import test_tabs { css }
import ./life/journal
import ./life/reef { Reef }
import ./life/sponge { Sponge }
import ./page/roster
import ./probes { open_meadow }
import ./rules/ids { LumpId }
import ./visit { Visit }

with test_tabs

test "a phone that's turned shows the reef turned, and it's upright again when turned back" {
  set_time_limit(12m)
  var visit = Visit(width: 390, height: 800)
  visit.resize(800, 390)
  visit.draw()
  expect (visit.fit().pixel_of(visit.reef.size) - vec2(0, 390)).length() < 0.01
  for sponge in visit.reef.sponges.filter(one => one.hue == :orange or one.hue == :red) {
    expect visit.shows_lump(sponge.at)
  }

  expect visit.journal() == [visit.reef.journal.entries[3].text]

  best = roster.rows(visit.reef.shoal).sorted_by(row => -row.reputation)[0]
  expect visit.roster()[..5]
    == [best.name, best.temperament, "+{best.reputation}", "{best.kept_up}", "{best.hung_back}"]

  visit.tab.press("right")
  goal = visit.reef.hunter.at + visit.fit().on_reef(vec2(8, 0))
  visit.reef.lead_frogfish(goal)
  visit.play_until(now => now.hunter.still_for > 1)
  place = open_meadow(visit.reef)
  visit.tap(place)
  visit.play(1s)
  visit.draw()
  expect (visit.reef.hunter.at - goal).length() < 2 and visit.shows_lump(visit.reef.hunter.at)
  expect visit.shows_lump(place)

  visit.resize(390, 800)
  visit.draw()
  expect visit.shows_lump(place)
}

test "on a phone that's turned, a crumb drops under the finger, or at the edge if that's beyond it" {
  set_time_limit(12m)
  var visit = Visit(width: 390, height: 800)
  visit.resize(800, 390)
  place = open_meadow(visit.reef)
  visit.draw()
  expect not visit.shows_crumb(place)
  hold_finger(edit visit, place)
  visit.draw()
  expect visit.shows_crumb(place)

  // The reef now has 100 pixels of open water at each side.
  visit.resize(1000, 390)
  (beyond, edge) = (visit.place_at(20, 200), visit.place_at(100, 200))
  hold_finger(edit visit, beyond)
  visit.draw()
  expect visit.shows_crumb(edge) and not visit.shows_crumb(beyond)
}

fn hold_finger(edit visit: Visit, place: Vec2) {
  visit.finger_down(place)
  visit.wait(600ms)
  visit.tab.finger_up()
}

// A tap on the frogfish finds it, so it tells whether the page has it where the test does.
fn finds_frogfish(visit: Visit) -> Bool {
  visit.tap(visit.reef.hunter.at)
  is_found = visit.tab.attribute("Find the frogfish", "aria-pressed") == "true"
  visit.tab.press("escape")
  is_found
}

fn name_in_window(visit: Visit, id: LumpId) -> Text {
  shown = visit.reef.sponges.map(one => Sponge { ..one, at: visit.fit().pixel_of(one.at) })
  journal.sponge_name(id, shown, :upright)
}

fn is_one_of_several(reef: Reef, id: LumpId) -> Bool {
  reef.sponges.any(one => one.id == id and reef.sponges.count(other => other.hue == one.hue) > 1)
}

// A sponge that a pair is about to finish with, and which needs a word to tell it from another.
fn nearly_judged(reef: Reef) -> LumpId? {
  reef.shoal.society.pairs
    .filter((target, pair) => pair.front() >= 6 and is_one_of_several(reef, target))
    .keys()
    .first()
}

test "whatever shape the window takes, keys, taps, drags, tags and names all go by the window" {
  set_time_limit(12m)
  (opened, reshaped) = each(
    ((390, 800), (800, 390)),
    ((800, 500), (480, 520)),
    ((800, 500), (520, 480)),
    ((390, 800), (500, 500)),
  )
  var visit = Visit(width: opened.0, height: opened.1)
  visit.resize(reshaped.0, reshaped.1)

  visit.play_until(now => nearly_judged(now) is not none)
  target = nearly_judged(visit.reef) else panic("there's one by now")
  trip = visit.reef.shoal.outings.get(target) else panic("a pair has an outing")
  inspector = visit.reef.shoal.fish[trip.left_lane].name
  expect_tags_by_their_lanes(visit)
  visit.follow(inspector)
  expect visit.tab.has_text(css(".fish-card"), "inspecting {name_in_window(visit, target)}.")
  visit.tab.click("Stop following")
  visit.play_until(now => not now.shoal.outings.has(target))
  expect visit.tab.has_text(css(".journal li:last-child"), name_in_window(visit, target))

  for (key, way) in [
    ("right", vec2(8, 0)),
    ("down", vec2(0, 8)),
    ("left", vec2(-8, 0)),
    ("up", vec2(0, -8)),
  ] {
    visit.tab.press(key)
    visit.reef.lead_frogfish(visit.reef.hunter.at + visit.fit().on_reef(way))
    visit.play_until(now => now.hunter.goal is none)
    expect finds_frogfish(visit)
  }

  visit.drag_to(open_meadow(visit.reef), from: visit.reef.hunter.at)
  visit.play_until(now => now.hunter.goal is none)
  expect finds_frogfish(visit)
}

// A tag is just above or below the start of its lanes, on the side that's away from the lump.
fn expect_tags_by_their_lanes(visit: Visit) {
  fit = visit.fit()
  for tag in visit.tab.bounding_boxes(css(".tag")) {
    middle = vec2(F32(tag.x + tag.width / 2.0), F32(tag.y + tag.height / 2.0))
    expect tag.width > tag.height and visit.reef.shoal.outings.any((_, trip) => {
      start = fit.pixel_of(trip.target.at + trip.approach * (trip.target.radius + 16.3))
      (offset, outward) = (middle - start, start - fit.pixel_of(trip.target.at))
      offset.x.abs() < 1 and 10 < offset.y.abs() < 25 and offset.y * outward.y > -1
    })
  }
}

test "the journal shows only its newest line in a window that's under 500 high" {
  set_time_limit(12m)
  var visit = Visit()
  expect visit.journal().size == 4
  visit.resize(800, 499)
  expect visit.journal() == [visit.reef.journal.entries[3].text]
}
