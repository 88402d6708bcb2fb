// A tap acts on what the press began on, however the reef changes before it's let go.
import shading { Vec2, direction, floor, vec2 }
import test_tabs { BrowserTab, css, wait }
import ./lens { Lens }
import ./life/dice { Dice }
import ./life/reef { Reef }
import ./life/round
import ./probes {
  CountedSeeds, bare_part, colors_around, count_lumps, draw, frames_until, hold, is_crust,
  open_race, open_reef, opening, play, play_until, score_on, skip_ahead,
}
import ./rules/ids { LumpId }
import ./rules/score { Score }
import ./stage { Seeds }

with test_tabs, Seeds = CountedSeeds {}

fn followed_on(tab: BrowserTab) -> Text? { tab.texts(css(".fish-card h2")).first() }

fn press(tab: BrowserTab, place: Vec2) {
  tab.point_at(css("canvas"), F64(place.x) * 5.0, F64(place.y) * 5.0)
  tab.pointer_down()
}

test "a press on Tansy follows her, however long it lasts and however fast she swims off" {
  set_time_limit(12m)
  (time, is_hurried) = (each(100ms, 300ms, 400ms, 600ms), each(false, true))
  (tab, place) = (open_reef(), vec2(348, 282) / 5)
  if is_hurried { tab.click("Hurry") }
  tab.click("Pause")
  hold(tab, place, time)
  expect followed_on(tab) == "Tansy" and tab.has_text(css(".fish-card"), "of 9 lumps")

  // A picture is slow, so it's only taken once a crumb would have had time to fall.
  if time < 500ms { return }
  tab.press("escape")
  tab.click("Pause")
  draw(tab)
  expect not colors_around(tab, place, 0.5).any(is_crust)
  expect not tab.has_text(css("main"), "ate a crumb")
}

// A bare part of a hidden frogfish, which a fish will be over after a hurried tenth of a second.
fn about_to_be_crossed(reef: Reef) -> Vec2? {
  var later = copy reef
  for _ in 0..24 { later.step() }
  round.hidden_on(later)
    .flat_map(one => List.filled_by(8, k => one.at + direction(F32(k) * 0.785) * 3.5))
    .first_where(at => reef.fish_near(at) is none and later.fish_near(at) is not none)
}

test "in a race, a fish that swims off costs no miss, and one that swims in costs no find" {
  set_time_limit(12m)
  (tab, start) = open_race()
  var reef = copy start
  place = vec2(156, 409) / 5
  expect round.real_on(reef).any(one => one.lump().gap_to(place) < 0.5)
  tab.click("Hurry")
  tab.click("Pause")
  hold(tab, place, 100ms)
  for _ in 0..24 { reef.step() }
  expect reef.fish_near(place) is none
  expect followed_on(tab) == "Dot" and tab.has_text(css(".fish-card"), "of 11 lumps")
  expect score_on(tab) == ["Hidden 3, you 0, shoal 0, misses 0"]

  for key in ["escape", "p", "h"] { tab.press(key) }
  play_until(tab, edit reef, now => about_to_be_crossed(now) is not none)
  tab.click("Hurry")
  tab.click("Pause")
  hold(tab, about_to_be_crossed(reef) else panic("there's one by now"), 100ms)
  score = reef.score() else panic("it has begun")
  expect followed_on(tab) is none
  expect score_on(tab)[0] == "Hidden {score.hidden - 1}, you 1, shoal {score.shoals}, misses 0"
}

test "a press on a lump does nothing to the new round that starts before it's let go" {
  set_time_limit(12m)
  (tab, _) = open_race()
  press(tab, vec2(336, 150) / 5)
  wait(700ms)
  tab.press("w")
  tab.pointer_up()
  expect score_on(tab) == ["Hidden 3, you 0, shoal 0, misses 0"]
}

test "a press on a fish that's being swallowed says so, and plants nothing" {
  set_time_limit(12m)
  tab = open_reef()
  var reef = opening()
  skip_ahead(
    tab,
    frames_until(edit reef, now => now.shoal.fish.any(one => one.activity is :caught(_))),
  )
  victim = reef.shoal.fish.first_where(one => one.activity is :caught(_)) else panic("one is")
  place = List
      .filled_by(16, k => victim.at + direction(F32(k) * 0.3927))
      .filter(at => reef.shoal.fish.all(one => one.id == victim.id or one.distance_to(at) > 3.2))
      .max_by(at => reef.hunter.lump().gap_to(at))
    else panic("other fish cover it")
  press(tab, place)
  tab.pointer_up()
  expect tab.count(css(".toast")) == 1
    and tab.is_visible("The frogfish has swallowed {victim.name}.")
}

// ## Presses of every kind

// What a press that began at `place` on the reef as it `was` should do to the reef as it is now.
// Returns the fish that it should follow.
fn let_go(edit reef: Reef, was: Reef, place: Vec2, is_same_round: Bool) -> Text? {
  nearest = was.shoal.fish.min_by(one => one.distance_to(place)) else panic("there are 30")
  if nearest.distance_to(place) < 3.2 { return nearest.name }
  if was.hunter.lump().gap_to(place) < 0.5 { return none }
  if was.exposed().first_where(one => one.lump().gap_to(place) < 0.5) is some(found) {
    if is_same_round { hurry_off(edit reef, found.id) }
  } else if was.sponges.first_where(one => one.lump().gap_to(place) < 0.5) is some(sponge) {
    if reef.sponges.has(sponge) {
      expect reef.uproot(sponge.at)
    } else if is_same_round {
      hurry_off(edit reef, sponge.id)
    }
  } else {
    reef.plant(place) catch _ {}
  }

  none
}

fn hurry_off(edit reef: Reef, id: LumpId) {
  if reef.exposed().any(one => one.id == id) { reef.shoo(id) }
}

// A whole pixel that's on or beside a fish or a lump, and clear of the buttons.
fn somewhere_busy(reef: Reef, edit luck: Dice) -> Vec2 {
  loop {
    things = if luck.chance(0.4) {
      reef.shoal.fish.map(one => one.at)
    } else {
      reef.lumps().map(one => one.at)
    }

    at = things[luck.below(things.size)] + direction(luck.between(0, 6.28)) * luck.between(0, 7)
    if 2 < at.x < 158 and 15 < at.y < 98 { return (at * 5).map(floor) }
  }
}

test "every press acts on what it began on, whatever swims, walks, goes or starts meanwhile" {
  set_time_limit(12m)
  (tab, start) = open_race()
  var reef = copy start, luck = Dice(1), rounds = 1
  tab.click("Hurry")
  for _ in 0..80 {
    (was, pixel, tenths) = (copy reef, somewhere_busy(reef, edit luck), luck.below(5))
    tab.point_at(css("canvas"), F64(pixel.x), F64(pixel.y))
    tab.pointer_down()
    tab.press("p")
    wait(100ms * tenths)
    tab.press("p")
    for _ in 0..tenths * 24 { reef.step() }

    is_same_round = luck.chance(0.85)
    if not is_same_round {
      tab.press("w")
      rounds += 1
      reef.start_round(rounds)
    } else if luck.chance(0.2)
        and reef.sponges.min_by(one => one.lump().gap_to(reef.hunter.at))?.at is some(nearest) {
      tab.press("u")
      expect reef.uproot(nearest)
    }

    // This is rounded just as on the page, or a planted sponge would soon part the two stories.
    place = Lens { center: reef.size / 2 }.shot(reef.size, 1.6).place_at(pixel / vec2(800, 500))
    tab.pointer_up()
    expect followed_on(tab) == let_go(edit reef, was, place, is_same_round)
    Score { hidden, yours, shoals, misses } = reef.score() else panic("it has begun")
    expect score_on(tab)[0] == "Hidden {hidden}, you {yours}, shoal {shoals}, misses {misses}"
    if tab.is_visible("Dismiss") { tab.click("Dismiss") }
    expect count_lumps(tab, reef) == reef.lumps().size
  }
}
