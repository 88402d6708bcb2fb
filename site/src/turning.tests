// A window that changes shape after the page has opened.
import shading { Vec2, direction, vec2 }
import test_tabs { BrowserTab, css, wait }
import ./life/journal
import ./life/reef { Reef }
import ./life/sponge { Sponge }
import ./page/roster
import ./probes { draw, is_crust, is_sponge, open_meadow, open_reef, opening, play, play_until }
import ./rules/ids { LumpId }

with test_tabs

// The reef is shown whole, in the middle of a window of this size. It's turned a quarter clockwise
// if that makes it larger.
data Fit { reef_size: Vec2, window: Vec2 }

fn Fit.upright_scale(self) -> F32 { min(@window.x / @reef_size.x, @window.y / @reef_size.y) }

fn Fit.turned_scale(self) -> F32 { min(@window.x / @reef_size.y, @window.y / @reef_size.x) }

fn Fit.is_turned(self) -> Bool { @turned_scale() > @upright_scale() }

fn Fit.pixel_of(self, place: Vec2) -> Vec2 {
  out = place - @reef_size / 2
  @window / 2
    + (if @is_turned() { vec2(-out.y, out.x) * @turned_scale() } else { out * @upright_scale() })
}

// The way on the reef that goes this way in the window.
fn Fit.on_reef(self, way: Vec2) -> Vec2 {
  if @is_turned() { vec2(way.y, -way.x) } else { way }
}

fn reshape(tab: BrowserTab, reef: Reef, width: Int, height: Int) -> Fit {
  tab.resize(width, height)
  wait(200ms)
  Fit { reef_size: reef.size, window: vec2(F32(width), F32(height)) }
}

fn point(tab: BrowserTab, fit: Fit, place: Vec2) {
  tab.point_at(css("canvas"), F64(fit.pixel_of(place).x), F64(fit.pixel_of(place).y))
}

fn tap(tab: BrowserTab, fit: Fit, place: Vec2) {
  point(tab, fit, place)
  tab.pointer_down()
  tab.pointer_up()
}

// Any one pixel of a sponge may be in a hole.
fn shows_lump(tab: BrowserTab, fit: Fit, place: Vec2) -> Bool {
  pixels = List.filled_by(8, k => fit.pixel_of(place + direction(F32(k) * 0.785) * 2))
  pixels.count(at => is_sponge(tab.color_at(css("canvas"), F64(at.x), F64(at.y)))) >= 4
}

test "a phone that's turned shows the reef turned, and it's upright again when turned back" {
  set_time_limit(12m)
  tab = open_reef(width: 390, height: 800)
  var reef = opening(width: 390, height: 800)
  wide = reshape(tab, reef, 800, 390)
  draw(tab)
  expect (wide.pixel_of(reef.size) - vec2(0, 390)).length() < 0.01
  for sponge in reef.sponges.filter(one => one.hue == :orange or one.hue == :red) {
    expect shows_lump(tab, wide, sponge.at)
  }

  expect tab.texts(css(".journal li")) == [reef.journal.entries[3].text]

  best = roster.rows(reef.shoal).sorted_by(row => -row.reputation)[0]
  tab.click("Meet the shoal")
  expect tab.texts(css(".roster tbody td"))[..5]
    == [best.name, best.temperament, "+{best.reputation}", "{best.kept_up}", "{best.hung_back}"]
  tab.click("Close")

  tab.press("right")
  goal = reef.hunter.at + wide.on_reef(vec2(8, 0))
  reef.lead_frogfish(goal)
  play_until(tab, edit reef, now => now.hunter.still_for > 1)
  place = open_meadow(reef)
  tap(tab, wide, place)
  play(tab, 1s)
  draw(tab)
  expect (reef.hunter.at - goal).length() < 2 and shows_lump(tab, wide, reef.hunter.at)
  expect shows_lump(tab, wide, place)

  tall = reshape(tab, reef, 390, 800)
  draw(tab)
  expect shows_lump(tab, tall, place)
}

fn shows_crumb_at(tab: BrowserTab, pixel: Vec2) -> Bool {
  pixels = List.filled_by(8, k => pixel + direction(F32(k) * 0.785) * 2)
  pixels.count(at => is_crust(tab.color_at(css("canvas"), F64(at.x), F64(at.y)))) >= 3
}

test "on a phone that's turned, a crumb drops under the finger, or at the edge if that's beyond it" {
  set_time_limit(12m)
  tab = open_reef(width: 390, height: 800)
  reef = opening(width: 390, height: 800)
  wide = reshape(tab, reef, 800, 390)
  place = wide.pixel_of(open_meadow(reef))
  draw(tab)
  expect not shows_crumb_at(tab, place)
  hold_finger(tab, place)
  draw(tab)
  expect shows_crumb_at(tab, place)

  // The reef now has 100 pixels of open water at each side.
  _ = reshape(tab, reef, 1000, 390)
  hold_finger(tab, vec2(20, 200))
  draw(tab)
  expect shows_crumb_at(tab, vec2(100, 200)) and not shows_crumb_at(tab, vec2(20, 200))
}

fn hold_finger(tab: BrowserTab, pixel: Vec2) {
  tab.finger_down(css("canvas"), F64(pixel.x), F64(pixel.y))
  wait(600ms)
  tab.finger_up()
}

// A tap on the frogfish finds it, so it tells whether the page has it where the test does.
fn finds_frogfish(tab: BrowserTab, fit: Fit, reef: Reef) -> Bool {
  tap(tab, fit, reef.hunter.at)
  is_found = tab.attribute("Find the frogfish", "aria-pressed") == "true"
  tab.press("escape")
  is_found
}

fn name_in_window(fit: Fit, reef: Reef, id: LumpId) -> Text {
  journal.lump_name(
    id,
    reef.sponges.map(one => Sponge { ..one, at: fit.pixel_of(one.at) }),
    :upright,
  )
}

fn is_one_of_several(reef: Reef, id: LumpId) -> Bool {
  reef.sponges.any(one => one.id == id and reef.sponges.count(other => other.hue == one.hue) > 1)
}

// A sponge that a pair is about to finish with, and which needs a word to tell it from another.
fn nearly_judged(reef: Reef) -> LumpId? {
  reef.shoal.society.pairs
    .filter((target, pair) => pair.front() >= 6 and is_one_of_several(reef, target))
    .keys()
    .first()
}

test "whatever shape the window takes, keys, taps, drags, tags and names all go by the window" {
  set_time_limit(12m)
  (opened, reshaped) = each(
    ((390, 800), (800, 390)),
    ((800, 500), (480, 520)),
    ((800, 500), (520, 480)),
    ((390, 800), (500, 500)),
  )
  tab = open_reef(width: opened.0, height: opened.1)
  var reef = opening(width: opened.0, height: opened.1)
  fit = reshape(tab, reef, reshaped.0, reshaped.1)

  play_until(tab, edit reef, now => nearly_judged(now) is not none)
  target = nearly_judged(reef) else panic("there's one by now")
  trip = reef.shoal.outings.get(target) else panic("a pair has an outing")
  inspector = reef.shoal.fish[trip.left_lane].name
  expect_tags_by_their_lanes(tab, fit, reef)
  tab.click("Meet the shoal")
  tab.click(inspector)
  expect tab.has_text(css(".fish-card"), "inspecting {name_in_window(fit, reef, target)}.")
  tab.click("Stop following")
  play_until(tab, edit reef, now => not now.shoal.outings.has(target))
  expect tab.has_text(css(".journal li:last-child"), name_in_window(fit, reef, target))

  for (key, way) in [
    ("right", vec2(8, 0)),
    ("down", vec2(0, 8)),
    ("left", vec2(-8, 0)),
    ("up", vec2(0, -8)),
  ] {
    tab.press(key)
    reef.lead_frogfish(reef.hunter.at + fit.on_reef(way))
    play_until(tab, edit reef, now => now.hunter.goal is none)
    expect finds_frogfish(tab, fit, reef)
  }

  place = open_meadow(reef)
  point(tab, fit, reef.hunter.at)
  tab.pointer_down()
  point(tab, fit, place)
  tab.pointer_up()
  reef.lead_frogfish(place)
  play_until(tab, edit reef, now => now.hunter.goal is none)
  expect finds_frogfish(tab, fit, reef)
}

// A tag is just above or below the start of its lanes, on the side that's away from the lump.
fn expect_tags_by_their_lanes(tab: BrowserTab, fit: Fit, reef: Reef) {
  for tag in tab.bounding_boxes(css(".tag")) {
    middle = vec2(F32(tag.x + tag.width / 2.0), F32(tag.y + tag.height / 2.0))
    expect tag.width > tag.height and reef.shoal.outings.any((_, trip) => {
      start = fit.pixel_of(trip.target.at + trip.approach * (trip.target.radius + 16.3))
      (offset, outward) = (middle - start, start - fit.pixel_of(trip.target.at))
      offset.x.abs() < 1 and 10 < offset.y.abs() < 25 and offset.y * outward.y > -1
    })
  }
}

test "the journal shows only its newest line in a window that's under 500 high" {
  set_time_limit(12m)
  (tab, reef) = (open_reef(), opening())
  expect tab.texts(css(".journal li")).size == 4
  _ = reshape(tab, reef, 800, 499)
  expect tab.texts(css(".journal li")) == [reef.journal.entries[3].text]
}
