// The race to find wild frogfish, as it's played on the page.
import shading { Vec2, direction, vec2 }
import test_tabs { BrowserTab, TestColor, css, wait }
import ./life/frogfish { Frogfish }
import ./life/reef { Reef }
import ./life/round { Tell }
import ./probes {
  CountedSeeds, bare_part, open_race, score_on, color_at, colors_around, drag_to, draw, hold,
  is_clear_of_fish, is_inside, is_sponge, frames_until, open_meadow, open_reef, opening, play,
  play_until, roster_on, tap,
}
import ./rules/ids { LumpId }
import ./stage { Seeds }

with test_tabs, Seeds = CountedSeeds {}

fn latest_line(tab: BrowserTab) -> Text { tab.texts(css(".journal li")).last() else "" }

test "a round starts while the reef is paused, calls off the pairs and leaves the roster" {
  set_time_limit(12m)
  tab = open_reef()
  var reef = opening()
  roster = roster_on(tab)
  inspector = reef.shoal.fish.first_where(one => one.activity is :inspecting(id) and id != 0)
    else panic("no pair is at a sponge")
  expect score_on(tab) == [] and tab.has_text(css(".masthead"), "One of these sponges is")

  tab.click("Hide wild frogfish")
  reef.start_round(1)
  expect score_on(tab) == ["Hidden 3, you 0, shoal 0, misses 0"] and roster_on(tab) == roster
  expect tab.texts(css(".masthead p"))[0].starts_with("Your frogfish ")
  expect tab.is_visible("Tap the lumps that are alive.")
  expect tab.attribute("Pause", "aria-pressed") == "true"

  full = "The reef is full. Tap a sponge to pull it up."
  for planted in 0..6 {
    place = open_meadow(reef)
    tap(tab, place)
    reef.plant(place) catch _ {}
    expect tab.is_visible(full) == (planted == 5)
  }

  tab.press("w")
  tab.click("Meet the shoal")
  tab.click(inspector.name)
  expect tab.has_text(css(".fish-card"), "cruising.")
    and tab.has_text(css(".fish-card"), "of 11 lumps")
}

test "taps find the living lumps and miss the others, and the last find settles the race" {
  set_time_limit(12m)
  (tab, reef) = open_race()
  (alive, real, misses) = (round.hidden_on(reef), round.real_on(reef), each(2, 3))
  for _ in 0..2 { tap(tab, open_meadow(reef)) }
  tap(tab, reef.hunter.at)
  expect tab.attribute("Find the frogfish", "aria-pressed") == "true"
  tab.press("escape")
  expect score_on(tab) == ["Hidden 3, you 0, shoal 0, misses 0"]

  // A second tap neither scores nor tries to plant.
  for _ in 0..2 { tap_lump(tab, reef, alive[0].at) }
  expect score_on(tab) == ["Hidden 2, you 1, shoal 0, misses 0"]
  expect latest_line(tab) == "You found a wild frogfish."
  expect not tab.is_visible("There's no room for a sponge just there.")

  for one in real[..misses] + alive[1..] { tap_lump(tab, reef, one.at) }
  verdict = if misses == 2 { "You win." } else { "The shoal wins." }
  expect score_on(tab) == ["Hidden 0, you 3, shoal 0, misses {misses}", verdict]
  tap_lump(tab, reef, real[misses].at)
  expect score_on(tab) == ["Hidden 0, you 3, shoal 0, misses {misses}", verdict]
  tab.press("w")
  expect score_on(tab) == ["Hidden 3, you 0, shoal 0, misses 0"]
}

test "a press that's held on a hidden frogfish is a find, and the last find changes the hint" {
  set_time_limit(12m)
  (tab, reef) = open_race()
  alive = round.hidden_on(reef)
  hold(tab, bare_part(reef, alive[0].at), 1s)
  expect score_on(tab) == ["Hidden 2, you 1, shoal 0, misses 0"]
  expect not tab.is_visible("There's no room for a crumb just there.")

  for one in alive[1..] {
    expect tab.texts(css(".hint")) == ["Tap the lumps that are alive."]
    tap_lump(tab, reef, one.at)
  }

  expect tab.texts(css(".hint")) == ["Hide wild frogfish to race again."]
  tab.press("w")
  expect tab.texts(css(".hint")) == ["Tap the lumps that are alive."]
}

fn tap_lump(tab: BrowserTab, reef: Reef, center: Vec2) { tap(tab, bare_part(reef, center)) }

test "a hidden frogfish gives mine its cover and its color, until U finds it" {
  set_time_limit(12m)
  (tab, start) = open_race()
  var reef = copy start
  model =
    round.hidden_on(reef).min_by(one => one.lump().gap_to(reef.hunter.at)) else panic("three are")
  place = List
      .filled_by(16, k => model.at + direction(F32(k) * 0.3927) * 11)
      .filter(at => frogfish.cover_at(at, reef.sponges) == 1)
      .min_by(at => (at - reef.hunter.at).length())
    else panic("it has too many neighbors")
  drag_to(tab, place)
  reef.lead_frogfish(place)
  play_until(tab, edit reef, now => now.hunter.blended_in() == 1)
  expect reef.hunter.hue == model.hue and tab.is_visible("Your frogfish could fool a nervous pair.")

  // The shoal has unmasked one of the other two in the meantime.
  expect score_on(tab) == ["Hidden 2, you 0, shoal 1, misses 0"]
  tab.press("u")
  expect score_on(tab) == ["Hidden 1, you 1, shoal 1, misses 0"]
  expect tab.is_visible("Your frogfish looks odd, so far from any sponge.")
}

// Returns how many frames it takes, and the victim's name.
fn first_wild_catch(edit reef: Reef) -> (Int, Text) {
  frames = frames_until(edit reef, now => not now.wild_prey.is_empty())
  victim = reef.shoal.fish.first_where(one => one.activity is :caught(_)) else panic("none is")
  (frames, victim.name)
}

test "the whole reef is shown when a wild frogfish swallows the fish that's being followed" {
  set_time_limit(12m)
  (tab, start) = open_race()
  var reef = copy start
  (frames, victim) = first_wild_catch(edit reef)
  tab.click("Meet the shoal")
  tab.click(victim)
  play(tab, 100ms * (frames - 1))
  expect tab.texts(css(".fish-card h2")) == [victim]
  play(tab, 100ms)
  expect tab.count(css(".fish-card")) == 0
    and latest_line(tab) == "A wild frogfish swallowed {victim}."
  expect tab.attribute("Find the frogfish", "aria-pressed") == "false"
  expect not tab.is_visible("Your frogfish is digesting.")

  // A tap hurries it off, and scores nothing.
  score = score_on(tab)
  eater = reef.exposed().first_where(one => not one.is_hungry()) else panic("one has eaten")
  wait(5s)
  tap_lump(tab, reef, eater.at)
  expect score_on(tab) == score and latest_line(tab) == "A wild frogfish swallowed {victim}."
  play(tab, 2s)
  draw(tab)
  expect colors_around(tab, eater.at, 1.2).count(is_sponge) <= 1
}

test "choosing a fish that a wild frogfish has swallowed shows the whole reef, and says so" {
  set_time_limit(12m)
  (tab, start) = open_race()
  var reef = copy start
  (frames, victim) = first_wild_catch(edit reef)
  tab.click("Find the frogfish")
  tab.click("Pause")
  tab.click("Meet the shoal")
  wait(100ms * (frames + 10))
  tab.click(victim)
  expect tab.is_visible("A wild frogfish has swallowed {victim}.")
  expect tab.count(css(".fish-card")) == 0
  expect tab.attribute("Find the frogfish", "aria-pressed") == "false"
}

// ## The picture

fn tells_on(reef: Reef) -> List<Tell> { reef.round.map(race => race.tells()) else [] }

// A hidden one that has its eyes open, with no fish near it.
fn lone_peeker(reef: Reef) -> Tell? {
  tells_on(reef).first_where(
    tell => tell.is_peeking and reef.shoal.fish.all(one => one.distance_to(tell.body.at) > 9)
  )
}

// Two rings of pixels across the middle of a lump, on a phone that's upright.
fn face_of(tab: BrowserTab, reef: Reef, center: Vec2) -> List<TestColor> {
  List.filled_by(24, k => {
    at = (center + direction(F32(k / 2) * 0.5236) * F32(1 + k % 2) * 1.3) * (390 / reef.size.x)
    tab.color_at(css("canvas"), F64(at.x), F64(at.y))
  })
}

fn is_white(color: TestColor) -> Bool { min(color.r, min(color.g, color.b)) > 230 }

test "on a phone, a hidden frogfish plainly opens its eyes, and shuts them again" {
  set_time_limit(12m)
  (tab, start) = open_race(width: 390, height: 800)
  var reef = copy start
  play_until(tab, edit reef, now => lone_peeker(now) is not none)
  peeker = lone_peeker(reef)?.body else panic("there's one by now")
  draw(tab)
  expect face_of(tab, reef, peeker.at).count(is_white) >= 3
  real =
    round.real_on(reef).filter(one => reef.shoal.fish.all(fish => fish.distance_to(one.at) > 7))
  expect real.size >= 3 and real[..3].all(one => not face_of(tab, reef, one.at).any(is_white))

  play_until(tab, edit reef, now => tells_on(now).all(tell => tell.body.id != peeker.id))
  draw(tab)
  expect not face_of(tab, reef, peeker.at).any(is_white)
}

// The tip of its lure, or where that would be.
fn shows_lure(tab: BrowserTab, hunter: Frogfish) -> Bool {
  tip = hunter.at + hunter.forward() * (hunter.radius * 1.45)
  List
    .filled_by(25, k => color_at(tab, tip + vec2(F32(k % 5) - 2, F32(k / 5) - 2) * 0.35))
    .any(color => color.r > 220 and color.b > color.g + 15)
}

fn angler(reef: Reef) -> Frogfish? {
  tells_on(reef)
    .map(tell => tell.body)
    .first_where(one => one.lure > 0.95 and is_clear_of_fish(reef, one.bait()))
}

test "a hidden frogfish that's trusted dangles a lure, and is drawn walking off once it's found" {
  set_time_limit(12m)
  (tab, start) = open_race()
  var reef = copy start
  play_until(tab, edit reef, now => angler(now) is not none)
  hunter = angler(reef) else panic("there's one by now")
  draw(tab)
  expect shows_lure(tab, hunter)

  tap_lump(tab, reef, hunter.at)
  expect reef.uproot(hunter.at)
  play_until(tab, edit reef, now => (walker(now, hunter.id).at - hunter.at).length() > 9)
  draw(tab)
  expect colors_around(tab, walker(reef, hunter.id).at, 1.2).count(is_sponge) >= 4
  expect colors_around(tab, hunter.at, 1.2).count(is_sponge) <= 1
}

fn walker(reef: Reef, id: LumpId) -> Frogfish {
  reef.exposed().first_where(one => one.id == id) else panic("it has gone")
}

test "the score, the verdict and all six buttons fit a phone, either way up" {
  set_time_limit(12m)
  (tab, _) = open_race(width: 390, height: 800)
  for _ in 0..10 { tab.press("u") }
  for (width, height) in [(390, 800), (800, 390), (320, 568), (667, 375)] {
    tab.resize(width, height)
    wait(200ms)
    (words, buttons) =
      (tab.bounding_boxes(css(".masthead p")), tab.bounding_boxes(css(".toolbar button")))
    expect score_on(tab).size == 2 and buttons.size == 6
    expect (words + buttons).all(box => is_inside(box, width, height))
    expect words.all(line => not buttons.any(button => button.overlaps(line)))

    // The heading stays above the middle of any of the round's lumps.
    expect width < 390 or words.all(line => line.y + line.height < 80.0)
  }
}

test "the field guide explains the race, and opens at its top on a phone, either way up" {
  set_time_limit(12m)
  (width, height) = each((390, 800), (800, 390))
  tab = open_reef(width: width, height: height)
  tab.click("Field guide")
  for words in ["Hide wild frogfish", "opens its eyes", "waves a lure", "is a miss", "You win if"] {
    expect tab.has_text(css("dialog"), words)
  }

  for part in [css("dialog"), css("dialog h2"), "Back to the reef"] {
    expect is_inside(tab.bounding_box(part), width, height)
  }

  expect not tab.overflows_horizontally(css("dialog"))
}
