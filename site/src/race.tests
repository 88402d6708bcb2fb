// The race to find wild frogfish, as it's played on the page.
import shading { Vec2, direction, vec2 }
import test_tabs { BrowserTab, css, wait }
import ./life/frogfish
import ./life/reef { Reef }
import ./life/round
import ./probes { drag_to, frames_until, open_meadow, open_reef, opening, play, play_until, tap }
import ./stage { Seeds }

// Rounds are numbered from `first`.
shared type CountedSeeds { first: Int = 1, drawn: Int = 0 }

CountedSeeds is Seeds {
  fn next(edit self) -> Int {
    @drawn += 1
    @first + @drawn - 1
  }
}

with test_tabs, Seeds = CountedSeeds {}

// The page and the test's own reef, both in their first round.
fn open_race(width: Int = 800, height: Int = 500) -> (BrowserTab, Reef) {
  tab = open_reef(width: width, height: height)
  var reef = opening(width: width, height: height)
  tab.press("w")
  reef.start_round(1)
  (tab, reef)
}

fn score_on(tab: BrowserTab) -> List<Text> { tab.texts(css(".score > *")) }

fn latest_line(tab: BrowserTab) -> Text { tab.texts(css(".journal li")).last() else "" }

fn roster_on(tab: BrowserTab) -> List<Text> {
  tab.click("Meet the shoal")
  cells = tab.texts(css(".roster tbody td"))
  tab.click("Close")
  cells
}

test "a round starts while the reef is paused, calls off the pairs and leaves the roster" {
  set_time_limit(12m)
  tab = open_reef()
  var reef = opening()
  roster = roster_on(tab)
  inspector = reef.shoal.fish.first_where(one => one.activity is :inspecting(id) and id != 0)
    else panic("no pair is at a sponge")
  expect score_on(tab) == [] and tab.has_text(css(".masthead"), "One of these sponges is")

  tab.click("Hide wild frogfish")
  reef.start_round(1)
  expect score_on(tab) == ["Hidden 3, you 0, shoal 0, misses 0"] and roster_on(tab) == roster
  expect tab.texts(css(".masthead p"))[0].starts_with("Your frogfish ")
  expect tab.is_visible("Tap the lumps that are alive.")
  expect tab.attribute("Pause", "aria-pressed") == "true"

  full = "The reef is full. Tap a sponge to pull it up."
  for planted in 0..6 {
    place = open_meadow(reef)
    tap(tab, place)
    reef.plant(place) catch _ {}
    expect tab.is_visible(full) == (planted == 5)
  }

  tab.press("w")
  tab.click("Meet the shoal")
  tab.click(inspector.name)
  expect tab.has_text(css(".fish-card"), "cruising.")
    and tab.has_text(css(".fish-card"), "of 11 lumps")
}

test "taps find the living lumps and miss the others, and the last find settles the race" {
  set_time_limit(12m)
  (tab, reef) = open_race()
  (alive, real, misses) = (round.hidden_on(reef), round.real_on(reef), each(2, 3))
  for _ in 0..2 { tap(tab, open_meadow(reef)) }
  tap(tab, reef.hunter.at)
  expect tab.attribute("Find the frogfish", "aria-pressed") == "true"
  tab.press("escape")
  expect score_on(tab) == ["Hidden 3, you 0, shoal 0, misses 0"]

  // A second tap neither scores nor tries to plant.
  for _ in 0..2 { tap_lump(tab, reef, alive[0].at) }
  expect score_on(tab) == ["Hidden 2, you 1, shoal 0, misses 0"]
  expect latest_line(tab) == "You found a wild frogfish."
  expect not tab.is_visible("There's no room for a sponge just there.")

  for one in real[..misses] + alive[1..] { tap_lump(tab, reef, one.at) }
  verdict = if misses == 2 { "You win." } else { "The shoal wins." }
  expect score_on(tab) == ["Hidden 0, you 3, shoal 0, misses {misses}", verdict]
  tap_lump(tab, reef, real[misses].at)
  expect score_on(tab) == ["Hidden 0, you 3, shoal 0, misses {misses}", verdict]
  tab.press("w")
  expect score_on(tab) == ["Hidden 3, you 0, shoal 0, misses 0"]
}

// A fish may be over part of it, and would take the tap.
fn tap_lump(tab: BrowserTab, reef: Reef, center: Vec2) {
  places = List.filled_by(8, k => center + direction(F32(k) * 0.785) * 3.5)
  tap(tab, places.first_where(at => reef.fish_near(at) is none) else panic("fish cover it"))
}

test "a hidden frogfish gives mine its cover and its color, until U finds it" {
  set_time_limit(12m)
  (tab, start) = open_race()
  var reef = copy start
  model =
    round.hidden_on(reef).min_by(one => one.lump().gap_to(reef.hunter.at)) else panic("three are")
  place = List
      .filled_by(16, k => model.at + direction(F32(k) * 0.3927) * 11)
      .filter(at => frogfish.cover_at(at, reef.sponges) == 1)
      .min_by(at => (at - reef.hunter.at).length())
    else panic("it has too many neighbors")
  drag_to(tab, place)
  reef.lead_frogfish(place)
  play_until(tab, edit reef, now => now.hunter.blended_in() == 1)
  expect reef.hunter.hue == model.hue and tab.is_visible("Your frogfish could fool a nervous pair.")

  tab.press("u")
  expect score_on(tab) == ["Hidden 2, you 1, shoal 0, misses 0"]
  expect tab.is_visible("Your frogfish looks odd, so far from any sponge.")
}
