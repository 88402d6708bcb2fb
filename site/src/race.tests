// The race to find wild frogfish, as it's played on the page.
import shading { Vec2, direction, vec2 }
import test_tabs { TestColor, css }
import ./life/frogfish { Frogfish }
import ./life/reef { Reef }
import ./life/round { Tell }
import ./probes { bare_part, is_clear_of_fish, open_meadow, victim_on }
import ./rules/ids { LumpId }
import ./stage { Seeds }
import ./visit { CountedSeeds, Visit, frame }

with test_tabs, Seeds = CountedSeeds {}

test "a round starts while the reef is paused, calls off the pairs and leaves the roster" {
  set_time_limit(12m)
  var visit = Visit()
  roster = visit.roster()
  inspector = visit.reef.shoal.fish.first_where(one => one.activity is :inspecting(id) and id != 0)
    else panic("no pair is at a sponge")
  expect visit.score() == [] and visit.tab.has_text(css(".masthead"), "One of these sponges is")

  visit.tab.click("Hide wild frogfish")
  visit.reef.start_round(1)
  expect visit.score() == ["Hidden 3, you 0, shoal 0, misses 0"] and visit.roster() == roster
  expect visit.tab.texts(css(".masthead p"))[0].starts_with("Your frogfish ")
  expect visit.tab.is_visible("Tap the lumps that are alive.")
  expect visit.tab.attribute("Pause", "aria-pressed") == "true"

  full = "The reef is full. Tap a sponge to pull it up."
  for planted in 0..6 {
    place = open_meadow(visit.reef)
    visit.tap(place)
    visit.reef.plant(place) catch _ {}
    expect visit.tab.is_visible(full) == (planted == 5)
  }

  visit.tab.press("w")
  visit.follow(inspector.name)
  expect visit.tab.has_text(css(".fish-card"), "cruising.")
    and visit.tab.has_text(css(".fish-card"), "of 11 lumps")
}

test "taps find the living lumps and miss the others, and the last find settles the race" {
  set_time_limit(12m)
  var visit = Visit.racing()
  (alive, real, misses) = (round.hidden_on(visit.reef), round.real_on(visit.reef), each(2, 3))
  for _ in 0..2 { visit.tap(open_meadow(visit.reef)) }
  visit.tap(visit.reef.hunter.at)
  expect visit.tab.attribute("Find the frogfish", "aria-pressed") == "true"
  visit.tab.press("escape")
  expect visit.score() == ["Hidden 3, you 0, shoal 0, misses 0"]

  // A second tap neither scores nor tries to plant.
  for _ in 0..2 { tap_lump(visit, alive[0].at) }
  expect visit.score() == ["Hidden 2, you 1, shoal 0, misses 0"]
  expect visit.journal().last() == "You found a wild frogfish."
  expect not visit.tab.is_visible("There's no room for a sponge just there.")

  for one in real[..misses] + alive[1..] { tap_lump(visit, one.at) }
  verdict = if misses == 2 { "You win." } else { "The shoal wins." }
  expect visit.score() == ["Hidden 0, you 3, shoal 0, misses {misses}", verdict]
  tap_lump(visit, real[misses].at)
  expect visit.score() == ["Hidden 0, you 3, shoal 0, misses {misses}", verdict]
  visit.start_round()
  expect visit.score() == ["Hidden 3, you 0, shoal 0, misses 0"]
}

test "a press that's held on a hidden frogfish is a find, and the last find changes the hint" {
  set_time_limit(12m)
  var visit = Visit.racing()
  alive = round.hidden_on(visit.reef)
  visit.hold(bare_part(visit.reef, alive[0].at), time: 1s)
  expect visit.score() == ["Hidden 2, you 1, shoal 0, misses 0"]
  expect not visit.tab.is_visible("There's no room for a crumb just there.")

  for one in alive[1..] {
    expect visit.tab.texts(css(".hint")) == ["Tap the lumps that are alive."]
    tap_lump(visit, one.at)
  }

  expect visit.tab.texts(css(".hint")) == ["Hide wild frogfish to race again."]
  visit.start_round()
  expect visit.tab.texts(css(".hint")) == ["Tap the lumps that are alive."]
}

fn tap_lump(visit: Visit, center: Vec2) { visit.tap(bare_part(visit.reef, center)) }

test "a hidden frogfish gives mine its cover and its color, until U finds it" {
  set_time_limit(12m)
  var visit = Visit.racing()
  model = round.hidden_on(visit.reef).min_by(one => one.lump().gap_to(visit.reef.hunter.at))
    else panic("three are")
  place = List
      .filled_by(16, k => model.at + direction(F32(k) * 0.3927) * 11)
      .filter(at => frogfish.cover_at(at, visit.reef.sponges) == 1)
      .min_by(at => (at - visit.reef.hunter.at).length())
    else panic("it has too many neighbors")
  visit.drag_to(place)
  visit.play_until(now => now.hunter.blended_in() == 1)
  expect visit.reef.hunter.hue == model.hue
    and visit.tab.is_visible("Your frogfish could fool a nervous pair.")

  // The shoal has unmasked one of the other two in the meantime.
  expect visit.score() == ["Hidden 2, you 0, shoal 1, misses 0"]
  visit.tab.press("u")
  expect visit.score() == ["Hidden 1, you 1, shoal 1, misses 0"]
  expect visit.tab.is_visible("Your frogfish looks odd, so far from any sponge.")
}

// How long it will be until a wild frogfish catches a fish, and that fish's name.
fn first_wild_catch(visit: Visit) -> (Duration, Text) {
  (time, later) =
    visit.foresee(now => victim_on(now) is some(one) and now.journal.eater_of(one.name) == :wild)
  (time, victim_on(later)?.name else panic("one is being swallowed"))
}

test "the whole reef is shown when a wild frogfish swallows the fish that's being followed" {
  set_time_limit(12m)
  var visit = Visit.racing()
  (time, victim) = first_wild_catch(visit)
  visit.follow(victim)
  visit.play(time - frame)
  expect visit.followed() == victim
  visit.play(frame)
  expect visit.followed() is none
    and visit.journal().last() == "A wild frogfish swallowed {victim}."
  expect visit.tab.attribute("Find the frogfish", "aria-pressed") == "false"
  expect not visit.tab.is_visible("Your frogfish is digesting.")

  // A tap hurries it off, and scores nothing.
  score = visit.score()
  eater = visit.reef.exposed().first_where(one => not one.is_hungry()) else panic("one has eaten")
  visit.wait(5s)
  tap_lump(visit, eater.at)
  expect visit.score() == score and visit.journal().last() == "A wild frogfish swallowed {victim}."
  visit.play(2s)
  visit.draw()
  expect visit.shows_no_lump(eater.at, radius: 1.2)
}

test "choosing a fish that a wild frogfish has swallowed shows the whole reef, and says so" {
  set_time_limit(12m)
  var visit = Visit.racing()
  (time, victim) = first_wild_catch(visit)
  visit.tab.click("Find the frogfish")
  visit.toggle_pause()
  visit.tab.click("Meet the shoal")
  visit.wait(time + 1s)
  visit.tab.click(victim)
  expect visit.tab.is_visible("A wild frogfish has swallowed {victim}.")
  expect visit.followed() is none
  expect visit.tab.attribute("Find the frogfish", "aria-pressed") == "false"
}

// ## The picture

fn tells_on(reef: Reef) -> List<Tell> { reef.round.map(race => race.tells()) else [] }

// A hidden one that has its eyes open, with no fish near it.
fn lone_peeker(reef: Reef) -> Tell? {
  tells_on(reef).first_where(
    tell => tell.is_peeking and reef.shoal.fish.all(one => one.distance_to(tell.body.at) > 9)
  )
}

// Two rings of pixels across the middle of a lump.
fn face_of(visit: Visit, center: Vec2) -> List<TestColor> {
  List.filled_by(
    24,
    k => visit.color_at(center + direction(F32(k / 2) * 0.5236) * F32(1 + k % 2) * 1.3),
  )
}

fn is_white(color: TestColor) -> Bool { min(color.r, min(color.g, color.b)) > 230 }

test "on a phone, a hidden frogfish plainly opens its eyes, and shuts them again" {
  set_time_limit(12m)
  var visit = Visit.racing(width: 390, height: 800)
  visit.play_until(now => lone_peeker(now) is not none)
  peeker = lone_peeker(visit.reef)?.body else panic("there's one by now")
  visit.draw()
  expect face_of(visit, peeker.at).count(is_white) >= 3
  real = round.real_on(visit.reef)
    .filter(one => visit.reef.shoal.fish.all(fish => fish.distance_to(one.at) > 7))
  expect real.size >= 3 and real[..3].all(one => not face_of(visit, one.at).any(is_white))

  visit.play_until(now => tells_on(now).all(tell => tell.body.id != peeker.id))
  visit.draw()
  expect not face_of(visit, peeker.at).any(is_white)
}

// The tip of its lure, or where that would be.
fn shows_lure(visit: Visit, hunter: Frogfish) -> Bool {
  tip = hunter.at + hunter.forward() * (hunter.radius * 1.45)
  List
    .filled_by(25, k => visit.color_at(tip + vec2(F32(k % 5) - 2, F32(k / 5) - 2) * 0.35))
    .any(color => color.r > 220 and color.b > color.g + 15)
}

fn angler(reef: Reef) -> Frogfish? {
  tells_on(reef)
    .map(tell => tell.body)
    .first_where(one => one.lure > 0.95 and is_clear_of_fish(reef, one.bait()))
}

test "a hidden frogfish that's trusted dangles a lure, and is drawn walking off once it's found" {
  set_time_limit(12m)
  var visit = Visit.racing()
  visit.play_until(now => angler(now) is not none)
  hunter = angler(visit.reef) else panic("there's one by now")
  visit.draw()
  expect shows_lure(visit, hunter)

  tap_lump(visit, hunter.at)
  visit.reef.uproot(hunter.id)
  visit.play_until(now => (walker(now, hunter.id).at - hunter.at).length() > 9)
  visit.draw()
  expect visit.shows_lump(walker(visit.reef, hunter.id).at, radius: 1.2)
  expect visit.shows_no_lump(hunter.at, radius: 1.2)
}

fn walker(reef: Reef, id: LumpId) -> Frogfish {
  reef.exposed().first_where(one => one.id == id) else panic("it has gone")
}

test "the score, the verdict and all six buttons fit a phone, either way up" {
  set_time_limit(12m)
  var visit = Visit.racing(width: 390, height: 800)
  for _ in 0..10 { visit.tab.press("u") }
  for (width, height) in [(390, 800), (800, 390), (320, 568), (667, 375)] {
    visit.resize(width, height)
    (words, buttons) = (
      visit.tab.bounding_boxes(css(".masthead p")),
      visit.tab.bounding_boxes(css(".toolbar button")),
    )
    expect visit.score().size == 2 and buttons.size == 6
    expect (words + buttons).all(box => visit.is_in_window(box))
    expect words.all(line => not buttons.any(button => button.overlaps(line)))

    // The heading stays above the middle of any of the round's lumps.
    expect width < 390 or words.all(line => line.y + line.height < 80.0)
  }
}

test "the field guide explains the race, and opens at its top on a phone, either way up" {
  set_time_limit(12m)
  (width, height) = each((390, 800), (800, 390))
  var visit = Visit(width: width, height: height)
  visit.tab.click("Field guide")
  for words in ["Hide wild frogfish", "opens its eyes", "waves a lure", "is a miss", "You win if"] {
    expect visit.tab.has_text(css("dialog"), words)
  }

  for part in [css("dialog"), css("dialog h2"), "Back to the reef"] {
    expect visit.is_in_window(visit.tab.bounding_box(part))
  }

  expect not visit.tab.overflows_horizontally(css("dialog"))
}
