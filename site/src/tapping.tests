// A tap acts on what the press began on, however the reef changes before it's let go.
import shading { Vec2, direction, floor, vec2 }
import test_tabs { css }
import ./lens { Lens }
import ./life/dice { Dice }
import ./life/reef { Reef }
import ./life/round
import ./probes { is_crust, victim_on }
import ./rules/ids { LumpId }
import ./rules/score { Score }
import ./stage { Seeds }
import ./visit { CountedSeeds, Visit, after_hurried_frame, frame }

with test_tabs, Seeds = CountedSeeds {}

test "a press on Tansy follows her, however long it lasts and however fast she swims off" {
  set_time_limit(12m)
  (time, is_hurried) = (each(100ms, 300ms, 400ms, 600ms), each(false, true))
  var visit = Visit()
  place = visit.place_at(348, 282)
  if is_hurried { visit.toggle_hurry() }
  visit.toggle_pause()
  visit.hold(place, time: time)
  expect visit.followed() == "Tansy" and visit.tab.has_text(css(".fish-card"), "of 9 lumps")

  // A picture is slow, so it's only taken once a crumb would have had time to fall.
  if time < 500ms { return }
  visit.tab.press("escape")
  visit.toggle_pause()
  visit.draw()
  expect not visit.colors_around(place, 0.5).any(is_crust)
  expect not visit.tab.has_text(css("main"), "ate a crumb")
}

// A bare part of a hidden frogfish, which a fish will be over after a hurried tenth of a second.
fn about_to_be_crossed(reef: Reef) -> Vec2? {
  later = after_hurried_frame(reef)
  round.hidden_on(later)
    .flat_map(one => List.filled_by(8, k => one.at + direction(F32(k) * 0.785) * 3.5))
    .first_where(at => reef.fish_near(at) is none and later.fish_near(at) is not none)
}

test "in a race, a fish that swims off costs no miss, and one that swims in costs no find" {
  set_time_limit(12m)
  var visit = Visit.racing()
  place = visit.place_at(156, 409)
  expect round.real_on(visit.reef).any(one => one.lump().gap_to(place) < 0.5)
  visit.toggle_hurry()
  visit.toggle_pause()
  visit.hold(place, time: frame)
  expect visit.reef.fish_near(place) is none
  expect visit.followed() == "Dot" and visit.tab.has_text(css(".fish-card"), "of 11 lumps")
  expect visit.score() == ["Hidden 3, you 0, shoal 0, misses 0"]

  visit.tab.press("escape")
  visit.toggle_pause(by_key: true)
  visit.toggle_hurry(by_key: true)
  visit.play_until(now => about_to_be_crossed(now) is not none)
  visit.toggle_hurry()
  visit.toggle_pause()
  score = visit.reef.score() else panic("it has begun")
  visit.hold(about_to_be_crossed(visit.reef) else panic("there's one by now"), time: frame)
  expect visit.followed() is none
  expect visit.score()[0] == "Hidden {score.hidden - 1}, you 1, shoal {score.shoals}, misses 0"
}

test "a press on a lump does nothing to the new round that starts before it's let go" {
  set_time_limit(12m)
  var visit = Visit.racing()
  visit.press(visit.place_at(336, 150))
  visit.wait(700ms)
  visit.start_round()
  visit.tab.pointer_up()
  expect visit.score() == ["Hidden 3, you 0, shoal 0, misses 0"]
}

test "a press on a fish that's being swallowed says so, and plants nothing" {
  set_time_limit(12m)
  var visit = Visit()
  visit.skip_ahead(visit.foresee(now => victim_on(now) is not none).0)
  victim = victim_on(visit.reef) else panic("one is")
  place = List
      .filled_by(16, k => victim.at + direction(F32(k) * 0.3927))
      .filter(
        at => visit.reef.shoal.fish.all(one => one.id == victim.id or one.distance_to(at) > 3.2)
      )
      .max_by(at => visit.reef.hunter.lump().gap_to(at))
    else panic("other fish cover it")
  visit.tap(place)
  expect visit.tab.count(css(".toast")) == 1
    and visit.tab.is_visible("The frogfish has swallowed {victim.name}.")
}

// ## Presses of every kind

// What a press that began at `place` on the reef as it `was` should do to the reef as it is now.
// Returns the fish that it should follow.
fn let_go(edit reef: Reef, was: Reef, place: Vec2, is_same_round: Bool) -> Text? {
  nearest = was.shoal.fish.min_by(one => one.distance_to(place)) else panic("there are 30")
  if nearest.distance_to(place) < 3.2 { return nearest.name }
  if was.hunter.lump().gap_to(place) < 0.5 { return none }
  if was.exposed().first_where(one => one.lump().gap_to(place) < 0.5) is some(found) {
    if is_same_round { hurry_off(edit reef, found.id) }
  } else if was.sponges.first_where(one => one.lump().gap_to(place) < 0.5) is some(sponge) {
    if reef.sponges.has(sponge) {
      reef.uproot(sponge.id)
    } else if is_same_round {
      hurry_off(edit reef, sponge.id)
    }
  } else {
    reef.plant(place) catch _ {}
  }

  none
}

fn hurry_off(edit reef: Reef, id: LumpId) {
  if reef.exposed().any(one => one.id == id) { reef.shoo(id) }
}

// A whole pixel that's on or beside a fish or a lump, and clear of the buttons.
fn somewhere_busy(visit: Visit, edit luck: Dice) -> Vec2 {
  reef = visit.reef
  loop {
    things = if luck.chance(0.4) {
      reef.shoal.fish.map(one => one.at)
    } else {
      reef.lumps().map(one => one.at)
    }

    at = things[luck.below(things.size)] + direction(luck.between(0, 6.28)) * luck.between(0, 7)
    if 2 < at.x < 158 and 15 < at.y < 98 { return visit.fit().pixel_of(at).map(floor) }
  }
}

test "every press acts on what it began on, whatever swims, walks, goes or starts meanwhile" {
  set_time_limit(12m)
  var visit = Visit.racing()
  var luck = Dice(1)
  visit.toggle_hurry()
  for _ in 0..80 {
    (was, pixel, frames) = (copy visit.reef, somewhere_busy(visit, edit luck), luck.below(5))
    visit.point_at_pixel(pixel)
    visit.tab.pointer_down()
    visit.toggle_pause(by_key: true)
    visit.wait(frame * frames)
    visit.toggle_pause(by_key: true)

    is_same_round = luck.chance(0.85)
    if not is_same_round {
      visit.start_round()
    } else if luck.chance(0.2)
        and visit.reef.sponges.min_by(one => one.lump().gap_to(visit.reef.hunter.at))?.id
          is some(nearest) {
      visit.tab.press("u")
      visit.reef.uproot(nearest)
    }

    // This is rounded just as on the page, or a planted sponge would soon part the two stories.
    place = Lens { center: visit.reef.size / 2 }.shot(visit.reef.size, 1.6)
      .place_at(pixel / vec2(800, 500))
    visit.tab.pointer_up()
    expect visit.followed() == let_go(edit visit.reef, was, place, is_same_round)
    Score { hidden, yours, shoals, misses } = visit.reef.score() else panic("it has begun")
    expect visit.score()[0] == "Hidden {hidden}, you {yours}, shoal {shoals}, misses {misses}"
    if visit.tab.is_visible("Dismiss") { visit.tab.click("Dismiss") }
    expect visit.count_lumps() == visit.reef.lumps().size
  }
}
