import shading { vec2 }
import test_tabs { BrowserTab, css, open_tab, wait }
import ./lens { Lens }
import ./life/fish { Fish, Temperament }
import ./life/reef { Reef }
import ./page/commands
import ./page/roster
import ./paint/marks
import ./paint/spots
import ./paint/threads { Thread }
import ./probes {
  color_at, colors_around, count_lumps, drag_to, draw, frames_until, is_clear_of_fish, is_gold,
  is_in_view, is_mint, is_red, is_sand, is_sponge, is_weed, looks, open_meadow, open_reef, opening,
  play, play_until, tap,
}

with test_tabs

test "each fish is drawn where it is, in the colors of its temperament" {
  set_time_limit(12m)
  (tab, reef) = (open_reef(), opening())
  draw(tab)
  alone = reef.shoal.fish.filter(
    one => reef.shoal.fish.count(other => other.distance_to(one.at) < 5) == 1
  )
  for temperament in Temperament.all {
    one = alone.last_where(other => other.temperament == temperament) else panic("none is alone")
    expect looks(color_at(tab, one.at + one.forward() * 0.8), temperament)
  }
}

test "sand shows where the weed has been grazed" {
  set_time_limit(12m)
  (tab, reef) = (open_reef(), opening())
  draw(tab)
  places = List.filled_by(6000, k => vec2(F32(30 + k % 100), F32(20 + k / 100)))
  barest =
    places.filter(place => is_in_view(reef, place)).sorted_by(place => reef.turf.height_at(place))
  expect List.filled_by(10, k => color_at(tab, barest[k * 5])).count(is_sand) >= 8
}

// A thread that crosses open weed, between fish that have kept up with each other at least twice.
// After just once, it's meant to be faint.
fn bright_thread(reef: Reef) -> Thread? {
  threads.between(reef.shoal).first_where(one => {
    middle = one.from.mix(one.to, 0.5)
    min(one.from_trust, one.to_trust) >= 0.4
      and is_clear_of_fish(reef, middle)
      and reef.turf.height_at(middle) > 0.8
  })
}

test "a gold thread runs between friends" {
  set_time_limit(12m)
  tab = open_reef()
  var reef = opening()
  play_until(tab, edit reef, now => bright_thread(now) is not none)
  draw(tab)
  thread = bright_thread(reef) else panic("there's one by now")

  // A thread bows, so this looks along a line that crosses it.
  (middle, aside) =
    (thread.from.mix(thread.to, 0.5), (thread.to - thread.from).perpendicular() * 0.08)
  steps = (aside.length() * 15).to_int_clamped(1, 200)
  crossing =
    List.filled_by(steps, k => color_at(tab, middle + aside * (F32(k * 2) / F32(steps) - 1)))
  expect 1 <= crossing.count(is_gold) <= 9
}

test "beads show what the shoal believes, and stepping stones show an inspection" {
  set_time_limit(12m)
  (tab, reef) = (open_reef(), opening())
  draw(tab)
  shown = marks.on_floor(reef.shoal, reef.lumps())
    .filter(spot => spot.radius == 0 and spot.thickness > 0.3 and is_clear_of_fish(reef, spot.at))
  bead = shown.first_where(spot => spot.color == spots.mint) else panic("no lump is trusted")
  stone = shown.first_where(spot => spot.color == spots.pearl) else panic("no pair is under way")
  expect is_mint(color_at(tab, bead.at))
  expect color_at(tab, stone.at).r > 220 and color_at(tab, stone.at).b > 220
}

test "a tap plants a sponge in the weed, and another pulls it up and leaves bare sand" {
  set_time_limit(12m)
  tab = open_reef()
  draw(tab)
  place = open_meadow(opening())
  expect colors_around(tab, place, 2).all(is_weed)
  tap(tab, place)
  play(tab, 1s)
  draw(tab)
  expect colors_around(tab, place, 2).count(is_sponge) >= 4
  tap(tab, place)
  draw(tab)
  expect colors_around(tab, place, 2).all(is_sand)
}

test "only the main button plants a sponge" {
  set_time_limit(12m)
  (tab, reef) = (open_reef(), opening())
  tab.right_click(css("canvas"))
  expect count_lumps(tab, reef) == 9
  tab.click(css("canvas"))
  expect count_lumps(tab, reef) == 10
}

test "a drag walks the frogfish there, and plants nothing" {
  set_time_limit(12m)
  (tab, reef) = (open_reef(), opening())
  place = open_meadow(reef)
  drag_to(tab, place)
  draw(tab)
  expect colors_around(tab, reef.hunter.at, 1.5).count(is_sponge) >= 4
  expect colors_around(tab, place, 3).count(is_sponge) <= 1

  // A ring in the frogfish's color marks where it's going.
  expect colors_around(tab, place, 1.4).count(is_sponge) >= 4

  // The test's own reef tells it how long the walk takes.
  var rehearsal = copy reef
  rehearsal.lead_frogfish(place)
  while rehearsal.hunter.goal is not none { rehearsal.step() }
  play(tab, 1s * ((rehearsal.ticks - reef.ticks) / 60 + 3))
  draw(tab)
  expect colors_around(tab, place, 1.5).count(is_sponge) >= 4
  expect colors_around(tab, reef.hunter.at, 1.5).count(is_sponge) <= 1
}

test "a frogfish at the bottom edge ignores the down arrow and a short drag, but not the up arrow" {
  set_time_limit(12m)
  tab = open_reef()
  walking = "One of these sponges is a frogfish. It is walking on its fins."
  var reef = opening()
  drag_to(tab, vec2(100, 99))
  reef.lead_frogfish(vec2(100, 99))
  play_until(tab, edit reef, now => now.hunter.still_for > 1)
  expect reef.hunter.at.y > 87.5

  tab.press("down")
  drag_to(tab, reef.hunter.at + vec2(3, -2), from: reef.hunter.at)
  expect not tab.is_visible(walking)
  tab.press("up")
  expect tab.is_visible(walking)
}

test "the page tells what has happened, who is inspecting, and what the frogfish is up to" {
  set_time_limit(12m)
  (tab, reef) = (open_reef(), opening())
  expect tab.texts(css(".journal li")) == reef.journal.entries.map(entry => entry.text)
  expect tab.count(css(".journal li")) == 4
  expect tab.count(css(".tag")) == reef.shoal.outings.size > 0
  for one in reef.shoal.fish {
    is_named = tab.texts(css(".tag")).any(tag => tag.split_text(" & ").has(one.name))
    expect is_named == reef.shoal.society.is_paired(one.id)
  }

  drag_to(tab, vec2(80, 50))
  expect tab.is_visible("One of these sponges is a frogfish. It is walking on its fins.")
}

// A fish, and the one that it thinks least of.
fn deepest_grudge(reef: Reef) -> (Fish, Fish) {
  pairs = reef.shoal.fish.flat_map(a => reef.shoal.fish.map(b => (a, b)))
  pairs
      .filter(((a, _)) => 25 < a.at.y < 80)
      .min_by(((a, b)) => reef.shoal.society.rating(a.id, b.id))
    else panic("there are no fish")
}

test "tapping a fish shows how it rates its partners, and draws its grudge in red" {
  set_time_limit(12m)
  (tab, reef) = (open_reef(), opening())
  society = reef.shoal.society
  (one, shirker) = deepest_grudge(reef)
  tap(tab, one.at)
  expect tab.texts(css(".fish-card h2")) == [one.name]

  bond = society.bond(one.id, shirker.id)
  expect tab.texts(css(".fish-card li button")).size
    == reef.shoal.fish.count(other => not society.bond(one.id, other.id).is_stranger())
  expect tab.texts(css(".fish-card .grudge button")).has(shirker.name)
  expect tab.texts(css(".fish-card .grudge b")).has("{bond.rating}")
  expect tab.texts(css(".fish-card .grudge small"))
    .has("kept up {bond.times_kept_up}, hung back {bond.times_hung_back}")

  // The grudge is a dashed line that may bow, so this looks at a patch on the way to the shirker.
  wait(4s)
  draw(tab)
  camera = Lens { center: one.at, zoom: 1.9 }.camera(reef.size, 1.6)
  way = (shirker.at - one.at).normalize_or_zero()
  patch = List.filled_by(
    60,
    k => one.at + way * (4 + F32(k / 20) * 0.6) + way.perpendicular() * (F32(k % 20) * 0.15 - 1.5),
  )
  expect patch.any(place => is_red(color_at(tab, (place - camera.top_left) * 1.9)))

  tab.click("Stop following")
  expect tab.count(css(".fish-card")) == 0
}

test "the frogfish can be found, and is drawn larger in the middle of the window" {
  set_time_limit(12m)
  (tab, reef) = (open_reef(), opening())
  tab.click("Find the frogfish")
  wait(4s)
  draw(tab)
  camera = Lens { center: reef.hunter.at, zoom: 1.9 }.camera(reef.size, 1.6)
  shown_at = (reef.hunter.at - camera.top_left) * 1.9
  expect colors_around(tab, shown_at, 4.5).count(is_sponge) >= 4
}

test "a strike shows a gaping mouth, and a red ripple spreads from it" {
  set_time_limit(12m)
  tab = open_reef()
  var reef = opening()
  play_until(tab, edit reef, now => 0.12 < now.hunter.since_strike < 0.25)
  draw(tab)

  // The ripple crosses the mouth, so only part of that is dark.
  throat = List.filled_by(8, k => reef.hunter.at + reef.hunter.forward() * (4.6 + F32(k) * 0.4))
  expect throat.map(place => color_at(tab, place)).any(color => color.g < color.r < 110)

  play_until(tab, edit reef, now => now.hunter.since_strike > 0.55)
  draw(tab)
  behind = List.filled_by(40, k => reef.hunter.at - reef.hunter.forward() * (8.5 + F32(k) * 0.15))
  expect behind.any(place => color_at(tab, place).r > 190 and color_at(tab, place).g < 160)
}

test "a frogfish that's trusted dangles a pink lure" {
  set_time_limit(12m)
  tab = open_reef()
  var reef = opening()
  play_until(
    tab,
    edit reef,
    now => now.hunter.lure > 0.98 and is_clear_of_fish(now, now.hunter.bait()),
  )
  draw(tab)
  expect tab.is_visible("One of these sponges is a frogfish. It is waving its lure.")
  near_tip = List.filled_by(25, k => vec2(F32(k % 5) - 2, F32(k / 5) - 2) * 0.35)
  expect near_tip
    .map(offset => color_at(tab, reef.hunter.bait() - reef.hunter.forward() * 0.5 + offset))
    .any(color => color.r > 220 and color.b > color.g + 15)
}

test "the roster ranks the shoal by reputation, and leads to any fish" {
  set_time_limit(12m)
  (tab, reef) = (open_reef(), opening())
  best = roster.rows(reef.shoal).sorted_by(row => -row.reputation)[0]
  tab.click("Meet the shoal")
  expect tab.has_text(
    css(".roster p"),
    "the sum of the ratings from all of a fish's partners, living or swallowed",
  )
  expect tab.texts(css(".roster tbody td"))[..5]
    == [best.name, best.temperament, "+{best.reputation}", "{best.kept_up}", "{best.hung_back}"]

  tab.click(best.name)
  expect tab.count(css(".roster")) == 0 and tab.texts(css(".fish-card h2")) == [best.name]
}

test "choosing a fish that was eaten while the roster was open doesn't follow its replacement" {
  set_time_limit(12m)
  tab = open_reef()
  var reef = opening()
  (listed, births) = (copy reef.shoal.fish, copy reef.shoal.births)
  frames = frames_until(edit reef, now => now.shoal.births > births)
  eaten = listed.first_where(one => reef.shoal.fish[one.id].name != one.name) else panic("none was")
  tab.click("Hurry")
  tab.click("Pause")
  tab.click("Meet the shoal")
  wait(100ms * (frames / 4 + 1))
  tab.click(eaten.name)
  expect tab.texts(css(".fish-card h2")) == []
  expect tab.is_visible("The frogfish has swallowed {eaten.name}.")
  expect tab.attribute("Find the frogfish", "aria-pressed") == "true"
}

test "the view turns to the frogfish when it eats the fish that's being followed" {
  set_time_limit(12m)
  tab = open_reef()
  var reef = opening()
  frames = frames_until(edit reef, now => now.shoal.fish.any(one => one.activity is :caught(_)))
  victim = reef.shoal.fish.first_where(one => one.activity is :caught(_)) else panic("none is")
  tab.click("Meet the shoal")
  tab.click(victim.name)
  play(tab, 100ms * (frames - 2))
  expect tab.texts(css(".fish-card h2")) == [victim.name]
  play(tab, 400ms)
  expect tab.count(css(".fish-card")) == 0
  expect tab.attribute("Find the frogfish", "aria-pressed") == "true"
}

test "the keys walk the frogfish, plant sponges and open the guide" {
  set_time_limit(12m)
  tab = open_reef()
  tab.press("left")
  expect tab.is_visible("One of these sponges is a frogfish. It is walking on its fins.")
  tab.press("s")
  tab.press("s")
  expect tab.is_visible("There's no room for a sponge just there.")
  tab.press("?")
  expect tab.texts(css("dialog h2")) == ["Field guide"]
  tab.click("Back to the reef")
  expect tab.count(css("dialog")) == 0
}

test "the keys alone can pull up every sponge, and plant another" {
  set_time_limit(12m)
  (tab, reef) = (open_reef(), opening())
  for left in reverse 0..8 {
    tab.press("u")
    expect count_lumps(tab, reef) == left + 1
  }

  tab.press("u")
  expect tab.is_visible("There are no sponges left to pull up.")
  tab.press("s")
  expect count_lumps(tab, reef) == 2
}

test "the sponge that a key pulls up is the one nearest the frogfish" {
  set_time_limit(12m)
  (tab, reef) = (open_reef(), opening())
  sponges = reef.sponges.sorted_by(sponge => sponge.lump().gap_to(reef.hunter.at))
  tab.press("u")
  draw(tab)
  expect colors_around(tab, sponges[0].at, 2).count(is_sponge) <= 1
  expect colors_around(tab, sponges[1].at, 2).count(is_sponge) >= 4
}

test "holding P down unpauses the reef once" {
  set_time_limit(12m)
  tab = open_reef()
  tab.key_down("p")
  tab.key_repeat("p")
  expect tab.attribute("Pause", "aria-pressed") == "false"
}

test "a key that's held keeps the frogfish walking, and repeats nothing else" {
  set_time_limit(12m)
  tab = open_reef()
  walking = "One of these sponges is a frogfish. It is walking on its fins."
  for command in commands.all {
    tab.key_down(command.keys)
    if command.id is :up | :down | :left | :right {
      play(tab, 5s)
      expect not tab.is_visible(walking)
      tab.key_repeat(command.keys)
      expect tab.is_visible(walking)
    } else {
      pressed = tab.screen()
      tab.key_repeat(command.keys)
      expect tab.screen() == pressed
    }

    tab.key_up(command.keys)
    tab.press("escape")
  }
}

test "the reef stands still while it's paused, and Hurry runs it four times as fast" {
  set_time_limit(12m)
  tab = open_reef()
  var reef = opening()
  wait(10s)
  expect tab.texts(css(".journal li")) == reef.journal.entries.map(entry => entry.text)

  tab.click("Hurry")
  play(tab, 10s)
  for _ in 0..40 * 60 { reef.step() }
  expect tab.texts(css(".journal li")) == reef.journal.entries.map(entry => entry.text)
}

test "the reef is drawn again as it was, after the browser takes its GPU away" {
  set_time_limit(12m)
  (tab, reef) = (open_reef(), opening())
  place = open_meadow(reef)
  tap(tab, place)
  play(tab, 1s)
  tab.lose_gpu()
  wait(10s)
  draw(tab)
  expect colors_around(tab, place, 2).count(is_sponge) >= 4
}

test "corals fringe the reef" {
  set_time_limit(12m)
  tab = open_reef()
  draw(tab)
  edge = List.filled_by(40, k => color_at(tab, vec2(158, F32(20 + k * 2))))
  expect edge.count(color => color.r > 100 and color.r > color.g) >= 4
}

test "a browser without WebGPU is told so" {
  tab = open_tab("/")
  wait(50ms)
  expect tab.is_visible("This reef needs a browser with WebGPU.")
}

// Pulling up all ten, from the nearest, spells out which were alive.
fn first_round() -> List<Text> {
  tab = open_reef()
  tab.press("w")
  List.filled_by(10, _ => {
    tab.press("u")
    tab.texts(css(".score"))[0]
  })
}

test "two visits that start a round at the same moment get different rounds" {
  set_time_limit(12m)
  (first, second) = (first_round(), first_round())
  expect first != second and [first, second].all(scores => scores[9].starts_with("Hidden 0, you 3"))
}
