import shading { Vec2, vec2 }
import test_tabs { css, open_tab, wait }
import ./lens { Lens }
import ./life/clock { ticks_per_second }
import ./life/fish { Fish, Temperament }
import ./life/reef { Reef }
import ./page/commands
import ./page/roster
import ./paint/marks
import ./paint/spots
import ./paint/threads { Thread }
import ./probes {
  is_clear_of_fish, is_gold, is_mint, is_open_floor, is_red, is_sand, is_sponge, is_weed, looks,
  open_meadow, victim_on,
}
import ./visit { Visit, frame, open_page }

with test_tabs

const walking = "One of these sponges is a frogfish. It is walking on its fins."

test "each fish is drawn where it is, in the colors of its temperament" {
  set_time_limit(12m)
  var visit = Visit()
  visit.draw()
  alone = visit.reef.shoal.fish.filter(
    one => visit.reef.shoal.fish.count(other => other.distance_to(one.at) < 5) == 1
  )
  for temperament in Temperament.all {
    one = alone.last_where(other => other.temperament == temperament) else panic("none is alone")
    expect looks(visit.color_at(one.at + one.forward() * 0.8), temperament)
  }
}

test "sand shows where the weed has been grazed" {
  set_time_limit(12m)
  var visit = Visit()
  visit.draw()
  places = List.filled_by(6000, k => vec2(F32(30 + k % 100), F32(20 + k / 100)))
  barest = places
    .filter(place => is_open_floor(visit.reef, place))
    .sorted_by(place => visit.reef.turf.height_at(place))
  expect List.filled_by(10, k => visit.color_at(barest[k * 5])).count(is_sand) >= 8
}

// A thread that crosses open weed, between fish that have kept up with each other at least twice.
// After just once, it's meant to be faint.
fn bright_thread(reef: Reef) -> Thread? {
  threads.between(reef.shoal).first_where(one => {
    middle = one.from.mix(one.to, 0.5)
    min(one.from_trust, one.to_trust) >= 0.4
      and is_clear_of_fish(reef, middle)
      and reef.turf.height_at(middle) > 0.8
  })
}

test "a gold thread runs between friends" {
  set_time_limit(12m)
  var visit = Visit()
  visit.play_until(now => bright_thread(now) is not none)
  visit.draw()
  thread = bright_thread(visit.reef) else panic("there's one by now")

  // A thread bows, so this looks along a line that crosses it.
  (middle, aside) =
    (thread.from.mix(thread.to, 0.5), (thread.to - thread.from).perpendicular() * 0.08)
  steps = (aside.length() * 15).to_int_clamped(1, 200)
  crossing =
    List.filled_by(steps, k => visit.color_at(middle + aside * (F32(k * 2) / F32(steps) - 1)))
  expect 1 <= crossing.count(is_gold) <= 9
}

test "beads show what the shoal believes, and stepping stones show an inspection" {
  set_time_limit(12m)
  var visit = Visit()
  visit.draw()
  shown = marks.on_floor(visit.reef.shoal, visit.reef.lumps()).filter(
    spot => spot.radius == 0 and spot.thickness > 0.3 and is_clear_of_fish(visit.reef, spot.at)
  )
  bead = shown.first_where(spot => spot.color == spots.mint) else panic("no lump is trusted")
  stone = shown.first_where(spot => spot.color == spots.pearl) else panic("no pair is under way")
  expect is_mint(visit.color_at(bead.at))
  expect visit.color_at(stone.at).r > 220 and visit.color_at(stone.at).b > 220
}

test "a tap plants a sponge in the weed, and another pulls it up and leaves bare sand" {
  set_time_limit(12m)
  var visit = Visit()
  visit.draw()
  place = open_meadow(visit.reef)
  expect visit.colors_around(place, 2).all(is_weed)
  visit.tap(place)
  visit.play(1s)
  visit.draw()
  expect visit.shows_lump(place)
  visit.tap(place)
  visit.draw()
  expect visit.colors_around(place, 2).all(is_sand)
}

test "only the main button plants a sponge" {
  set_time_limit(12m)
  var visit = Visit()
  visit.tab.right_click(css("canvas"))
  expect visit.count_lumps() == 9
  visit.tab.click(css("canvas"))
  expect visit.count_lumps() == 10
}

test "a drag walks the frogfish there, and plants nothing" {
  set_time_limit(12m)
  var visit = Visit()
  (start, place) = (copy visit.reef.hunter.at, open_meadow(visit.reef))
  visit.drag_to(place)
  visit.draw()
  expect visit.shows_lump(start, radius: 1.5)
  expect visit.shows_no_lump(place, radius: 3)

  // A ring in the frogfish's color marks where it's going.
  expect visit.shows_lump(place, radius: 1.4)

  visit.play_until(now => now.hunter.still_for > 2.5)
  visit.draw()
  expect visit.shows_lump(place, radius: 1.5)
  expect visit.shows_no_lump(start, radius: 1.5)
}

test "a frogfish at the bottom edge ignores the down arrow and a short drag, but not the up arrow" {
  set_time_limit(12m)
  var visit = Visit()
  visit.drag_to(vec2(100, 99))
  visit.play_until(now => now.hunter.still_for > 1)
  expect visit.reef.hunter.at.y > 87.5

  visit.tab.press("down")
  visit.drag_to(visit.reef.hunter.at + vec2(3, -2), from: visit.reef.hunter.at)
  expect not visit.tab.is_visible(walking)
  visit.tab.press("up")
  expect visit.tab.is_visible(walking)
}

test "the page tells what has happened, who is inspecting, and what the frogfish is up to" {
  set_time_limit(12m)
  var visit = Visit()
  expect visit.journal() == visit.reef.journal.entries.map(entry => entry.text)
  expect visit.tab.count(css(".journal li")) == 4
  expect visit.tab.count(css(".tag")) == visit.reef.shoal.outings.size > 0
  for one in visit.reef.shoal.fish {
    is_named = visit.tab.texts(css(".tag")).any(tag => tag.split_text(" & ").has(one.name))
    expect is_named == visit.reef.shoal.society.is_paired(one.id)
  }

  visit.drag_to(vec2(80, 50))
  expect visit.tab.is_visible(walking)
}

// Where to look for a place while the camera is close on `subject`, as a place on the whole reef.
fn in_close_up(reef: Reef, subject: Vec2, place: Vec2) -> Vec2 {
  (place - Lens { center: subject, zoom: 1.9 }.camera(reef.size, 1.6).top_left) * 1.9
}

// A fish, and the one that it thinks least of.
fn deepest_grudge(reef: Reef) -> (Fish, Fish) {
  pairs = reef.shoal.fish.flat_map(a => reef.shoal.fish.map(b => (a, b)))
  pairs
      .filter(((a, _)) => 25 < a.at.y < 80)
      .min_by(((a, b)) => reef.shoal.society.rating(a.id, b.id))
    else panic("there are no fish")
}

test "tapping a fish shows how it rates its partners, and draws its grudge in red" {
  set_time_limit(12m)
  var visit = Visit()
  society = visit.reef.shoal.society
  (one, shirker) = deepest_grudge(visit.reef)
  visit.tap(one.at)
  expect visit.followed() == one.name

  bond = society.bond(one.id, shirker.id)
  expect visit.tab.texts(css(".fish-card li button")).size
    == visit.reef.shoal.fish.count(other => not society.bond(one.id, other.id).is_stranger())
  expect visit.tab.texts(css(".fish-card .grudge button")).has(shirker.name)
  expect visit.tab.texts(css(".fish-card .grudge b")).has("{bond.rating}")
  expect visit.tab.texts(css(".fish-card .grudge small"))
    .has("kept up {bond.times_kept_up}, hung back {bond.times_hung_back}")

  // The grudge is a dashed line that may bow, so this looks at a patch on the way to the shirker.
  visit.wait(4s)
  visit.draw()
  way = (shirker.at - one.at).normalize_or_zero()
  patch = List.filled_by(
    60,
    k => one.at + way * (4 + F32(k / 20) * 0.6) + way.perpendicular() * (F32(k % 20) * 0.15 - 1.5),
  )
  expect patch.any(place => is_red(visit.color_at(in_close_up(visit.reef, one.at, place))))

  visit.tab.click("Stop following")
  expect visit.followed() is none
}

test "the frogfish can be found, and is drawn larger in the middle of the window" {
  set_time_limit(12m)
  var visit = Visit()
  visit.tab.click("Find the frogfish")
  visit.wait(4s)
  visit.draw()
  shown_at = in_close_up(visit.reef, visit.reef.hunter.at, visit.reef.hunter.at)
  expect visit.shows_lump(shown_at, radius: 4.5)
}

test "a strike shows a gaping mouth, and a red ripple spreads from it" {
  set_time_limit(12m)
  var visit = Visit()
  visit.play_until(now => 0.12 < now.hunter.since_strike < 0.25)
  visit.draw()

  // The ripple crosses the mouth, so only part of that is dark.
  hunter = copy visit.reef.hunter
  throat = List.filled_by(8, k => hunter.at + hunter.forward() * (4.6 + F32(k) * 0.4))
  expect throat.map(place => visit.color_at(place)).any(color => color.g < color.r < 110)

  visit.play_until(now => now.hunter.since_strike > 0.55)
  visit.draw()
  behind = List.filled_by(40, k => hunter.at - hunter.forward() * (8.5 + F32(k) * 0.15))
  expect behind.any(place => visit.color_at(place).r > 190 and visit.color_at(place).g < 160)
}

test "a frogfish that's trusted dangles a pink lure" {
  set_time_limit(12m)
  var visit = Visit()
  visit.play_until(now => now.hunter.lure > 0.98 and is_clear_of_fish(now, now.hunter.bait()))
  visit.draw()
  expect visit.tab.is_visible("One of these sponges is a frogfish. It is waving its lure.")
  tip = visit.reef.hunter.bait() - visit.reef.hunter.forward() * 0.5
  expect List
    .filled_by(25, k => visit.color_at(tip + vec2(F32(k % 5) - 2, F32(k / 5) - 2) * 0.35))
    .any(color => color.r > 220 and color.b > color.g + 15)
}

test "the roster ranks the shoal by reputation, and leads to any fish" {
  set_time_limit(12m)
  var visit = Visit()
  best = roster.rows(visit.reef.shoal).sorted_by(row => -row.reputation)[0]
  visit.tab.click("Meet the shoal")
  expect visit.tab.has_text(
    css(".roster p"),
    "the sum of the ratings from all of a fish's partners, living or swallowed",
  )
  expect visit.tab.texts(css(".roster tbody td"))[..5]
    == [best.name, best.temperament, "+{best.reputation}", "{best.kept_up}", "{best.hung_back}"]

  visit.tab.click(best.name)
  expect visit.tab.count(css(".roster")) == 0 and visit.followed() == best.name
}

test "choosing a fish that was eaten while the roster was open doesn't follow its replacement" {
  set_time_limit(12m)
  var visit = Visit()
  (time, later) = visit.foresee(now => now.shoal.births > visit.reef.shoal.births)
  eaten = copy visit.reef.shoal.fish.first_where(one => later.shoal.fish[one.id].name != one.name)
    else panic("none was")
  visit.toggle_hurry()
  visit.toggle_pause()
  visit.tab.click("Meet the shoal")
  visit.wait(frame * (time.ms() / frame.ms() / 4 + 1))
  visit.tab.click(eaten.name)
  expect visit.followed() is none
  expect visit.tab.is_visible("The frogfish has swallowed {eaten.name}.")
  expect visit.tab.attribute("Find the frogfish", "aria-pressed") == "true"
}

test "the view turns to the frogfish when it eats the fish that's being followed" {
  set_time_limit(12m)
  var visit = Visit()
  (time, later) = visit.foresee(now => victim_on(now) is not none)
  victim = victim_on(later) else panic("none is")
  visit.follow(victim.name)
  visit.play(time - frame * 2)
  expect visit.followed() == victim.name
  visit.play(frame * 4)
  expect visit.followed() is none
  expect visit.tab.attribute("Find the frogfish", "aria-pressed") == "true"
}

test "the keys walk the frogfish, plant sponges and open the guide" {
  set_time_limit(12m)
  var visit = Visit()
  visit.tab.press("left")
  expect visit.tab.is_visible(walking)
  visit.tab.press("s")
  visit.tab.press("s")
  expect visit.tab.is_visible("There's no room for a sponge just there.")
  visit.tab.press("?")
  expect visit.tab.texts(css("dialog h2")) == ["Field guide"]
  visit.tab.click("Back to the reef")
  expect visit.tab.count(css("dialog")) == 0
}

test "the keys alone can pull up every sponge, and plant another" {
  set_time_limit(12m)
  var visit = Visit()
  for left in reverse 0..8 {
    visit.tab.press("u")
    expect visit.count_lumps() == left + 1
  }

  visit.tab.press("u")
  expect visit.tab.is_visible("There are no sponges left to pull up.")
  visit.tab.press("s")
  expect visit.count_lumps() == 2
}

test "the sponge that a key pulls up is the one nearest the frogfish" {
  set_time_limit(12m)
  var visit = Visit()
  sponges = visit.reef.sponges.sorted_by(sponge => sponge.lump().gap_to(visit.reef.hunter.at))
  visit.tab.press("u")
  visit.draw()
  expect visit.shows_no_lump(sponges[0].at)
  expect visit.shows_lump(sponges[1].at)
}

test "holding P down unpauses the reef once" {
  set_time_limit(12m)
  var visit = Visit()
  visit.tab.key_down("p")
  visit.tab.key_repeat("p")
  expect visit.tab.attribute("Pause", "aria-pressed") == "false"
}

test "a key that's held keeps the frogfish walking, and repeats nothing else" {
  set_time_limit(12m)
  var visit = Visit()
  for command in commands.all {
    visit.tab.key_down(command.keys)
    if command.id is :up | :down | :left | :right {
      visit.play(5s)
      expect not visit.tab.is_visible(walking)
      visit.tab.key_repeat(command.keys)
      expect visit.tab.is_visible(walking)
    } else {
      pressed = visit.tab.screen()
      visit.tab.key_repeat(command.keys)
      expect visit.tab.screen() == pressed
    }

    visit.tab.key_up(command.keys)
    visit.tab.press("escape")
  }
}

test "the reef stands still while it's paused, and Hurry runs it four times as fast" {
  set_time_limit(12m)
  var visit = Visit()
  start = copy visit.reef.ticks
  visit.wait(10s)
  expect visit.journal() == visit.reef.journal.entries.map(entry => entry.text)

  visit.toggle_hurry()
  visit.play(10s)
  expect visit.reef.ticks - start == 40 * ticks_per_second
  expect visit.journal() == visit.reef.journal.entries.map(entry => entry.text)
}

test "the reef runs by itself for someone who hasn't asked for less motion" {
  set_time_limit(12m)
  tab = open_page(800, 500, has_touch: false, wants_less_motion: false)
  expect tab.attribute("Pause", "aria-pressed") == "false"
  expect tab.texts(css(".journal li")).last()
    == "Hob and Miso found the left rose sponge harmless. Miso hung back."
  wait(7s)
  expect tab.texts(css(".journal li")).last()
    == "Yuzu and Lark found the upper yellow sponge harmless. Lark hung back."
}

test "the reef is drawn again as it was, after the browser takes its GPU away" {
  set_time_limit(12m)
  var visit = Visit()
  place = open_meadow(visit.reef)
  visit.tap(place)
  visit.play(1s)
  visit.tab.lose_gpu()
  visit.wait(10s)
  visit.draw()
  expect visit.shows_lump(place)
}

test "corals fringe the reef" {
  set_time_limit(12m)
  var visit = Visit()
  visit.draw()
  edge = List.filled_by(40, k => visit.color_at(vec2(158, F32(20 + k * 2))))
  expect edge.count(color => color.r > 100 and color.r > color.g) >= 4
}

test "a browser without WebGPU is told so" {
  tab = open_tab("/")
  wait(50ms)
  expect tab.is_visible("This reef needs a browser with WebGPU.")
}

// Pulling up all ten, from the nearest, spells out which were alive.
fn first_round() -> List<Text> {
  visit = Visit()
  visit.tab.press("w")
  List.filled_by(10, _ => {
    visit.tab.press("u")
    visit.score()[0]
  })
}

test "two visits that start a round at the same moment get different rounds" {
  set_time_limit(12m)
  (first, second) = (first_round(), first_round())
  expect first != second and [first, second].all(scores => scores[9].starts_with("Hidden 0, you 3"))
}
