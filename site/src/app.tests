import shading { Vec2, direction, vec2 }
import test_tabs { BrowserTab, TestColor, css, open_blank_tab, open_tab, wait }
import ./lens { Lens }
import ./life/fish { Fish, Temperament }
import ./life/reef { Reef }
import ./page/roster
import ./paint/marks
import ./paint/spots
import ./paint/threads

with test_tabs

// The reef that the page opens with, so that a test knows where to look.
fn opening() -> Reef { Reef.lived_in(stage.seed, 1.6) }

// The page starts paused for someone who has asked for less motion.
fn open_reef() -> BrowserTab {
  tab = open_blank_tab()
  tab.set_reduced_motion(true)
  tab.add_gpu()
  tab.resize(800, 500)
  tab.set_gpu_drawing(false)
  tab.set_frame_rate(10)
  tab.visit("/")
  wait(300ms)
  tab
}

// Drawing is slow in a test, so it's only turned on for the frames that are looked at.
fn draw(tab: BrowserTab) {
  tab.set_gpu_drawing(true)
  wait(200ms)
  tab.set_gpu_drawing(false)
}

fn is_weed(color: TestColor) -> Bool { color.g > 40 and color.g > color.r + 25 and color.r < 110 }

fn is_sponge(color: TestColor) -> Bool { color.r > 130 and color.r > min(color.g, color.b) + 55 }

// The window shows the reef at five pixels to the unit.
fn color_at(tab: BrowserTab, place: Vec2) -> TestColor {
  tab.color_at(css("canvas"), F64(place.x) * 5.0, F64(place.y) * 5.0)
}

// Eight colors from a circle, since any one pixel of a sponge may be in a hole.
fn colors_around(tab: BrowserTab, center: Vec2, radius: F32) -> List<TestColor> {
  List.filled_by(8, k => color_at(tab, center + direction(F32(k) * 0.785) * radius))
}

fn tap(tab: BrowserTab, place: Vec2) {
  tab.point_at(css("canvas"), F64(place.x) * 5.0, F64(place.y) * 5.0)
  tab.pointer_down()
  tab.pointer_up()
}

fn play(tab: BrowserTab, time: Duration) {
  tab.click("Pause")
  wait(time)
  tab.click("Pause")
}

fn looks(color: TestColor, temperament: Temperament) -> Bool {
  match temperament {
    :bold => color.r > 200 and color.b < 150
    :steady => color.r > 200 and color.g > 200
    :timid => color.b > 200 and color.r < 200
  }
}

test "each fish is drawn where it is, in the colors of its temperament" {
  set_time_limit(12m)
  (tab, reef) = (open_reef(), opening())
  draw(tab)
  alone = reef.shoal.fish.filter(
    one => reef.shoal.fish.count(other => other.distance_to(one.at) < 5) == 1
  )
  for temperament in Temperament.all {
    one = alone.last_where(other => other.temperament == temperament) else panic("none is alone")
    expect looks(color_at(tab, one.at + one.forward() * 0.8), temperament)
  }
}

// The place that's farthest from any lump or fish, away from the edges and the page's own words.
fn open_meadow(reef: Reef) -> Vec2 {
  places = List.filled_by(300, k => vec2(F32(25 + k % 25 * 9 / 2), F32(25 + k / 25 * 4)))
  things = reef.lumps().map(lump => lump.at) + reef.shoal.fish.map(one => one.at)
  places.max_by(place => things.map(thing => (thing - place).length()).min() else 0)
    else panic("there are no places")
}

fn is_sand(color: TestColor) -> Bool { color.r > 130 and color.g > 130 and color.r > color.b + 15 }

fn is_in_view(reef: Reef, place: Vec2) -> Bool {
  reef.lumps().all(lump => lump.gap_to(place) > 3.5)
    and reef.shoal.fish.all(one => one.distance_to(place) > 5)
}

test "sand shows where the weed has been grazed" {
  set_time_limit(12m)
  (tab, reef) = (open_reef(), opening())
  draw(tab)
  places = List.filled_by(6000, k => vec2(F32(30 + k % 100), F32(20 + k / 100)))
  barest =
    places.filter(place => is_in_view(reef, place)).sorted_by(place => reef.turf.height_at(place))
  expect List.filled_by(10, k => color_at(tab, barest[k * 5])).count(is_sand) >= 8
}

fn is_gold(color: TestColor) -> Bool { color.r > 190 and color.g > 160 and color.r > color.b + 55 }

fn is_mint(color: TestColor) -> Bool { color.g > 200 and color.g > color.r + 60 }

fn is_clear_of_fish(reef: Reef, place: Vec2) -> Bool {
  reef.shoal.fish.all(one => one.distance_to(place) > 3)
}

test "a gold thread runs between friends" {
  set_time_limit(12m)
  (tab, reef) = (open_reef(), opening())
  draw(tab)
  thread = threads.between(reef.shoal)
      .filter(one => is_clear_of_fish(reef, one.from.mix(one.to, 0.5)))
      .filter(one => reef.turf.height_at(one.from.mix(one.to, 0.5)) > 0.8)
      .max_by(one => one.from_trust + one.to_trust)
    else panic("no thread crosses open weed")

  // A thread bows, so this looks along a line that crosses it.
  (middle, aside) =
    (thread.from.mix(thread.to, 0.5), (thread.to - thread.from).perpendicular() * 0.08)
  steps = (aside.length() * 15).to_int_clamped(1, 200)
  crossing =
    List.filled_by(steps, k => color_at(tab, middle + aside * (F32(k * 2) / F32(steps) - 1)))
  expect 1 <= crossing.count(is_gold) <= 9
}

test "beads show what the shoal believes, and stepping stones show an inspection" {
  set_time_limit(12m)
  (tab, reef) = (open_reef(), opening())
  draw(tab)
  shown = marks.on_floor(reef.shoal, reef.lumps())
    .filter(spot => spot.radius == 0 and spot.thickness > 0.3 and is_clear_of_fish(reef, spot.at))
  bead = shown.first_where(spot => spot.color == spots.mint) else panic("no lump is trusted")
  stone = shown.first_where(spot => spot.color == spots.pearl) else panic("no pair is under way")
  expect is_mint(color_at(tab, bead.at))
  expect color_at(tab, stone.at).r > 220 and color_at(tab, stone.at).b > 220
}

test "a tap plants a sponge in the weed, and another pulls it up and leaves bare sand" {
  set_time_limit(12m)
  tab = open_reef()
  draw(tab)
  place = open_meadow(opening())
  expect colors_around(tab, place, 2).all(is_weed)
  tap(tab, place)
  play(tab, 1s)
  draw(tab)
  expect colors_around(tab, place, 2).count(is_sponge) >= 4
  tap(tab, place)
  draw(tab)
  expect colors_around(tab, place, 2).all(is_sand)
}

fn drag_to(tab: BrowserTab, place: Vec2) {
  tab.point_at(css("canvas"), 400.0, 480.0)
  tab.pointer_down()
  tab.point_at(css("canvas"), F64(place.x) * 5.0, F64(place.y) * 5.0)
  tab.pointer_up()
}

test "a drag walks the frogfish there, and plants nothing" {
  set_time_limit(12m)
  (tab, reef) = (open_reef(), opening())
  place = open_meadow(reef)
  drag_to(tab, place)
  draw(tab)
  expect colors_around(tab, reef.hunter.at, 1.5).count(is_sponge) >= 4
  expect colors_around(tab, place, 3).count(is_sponge) <= 1

  // The test's own reef tells it how long the walk takes.
  var rehearsal = copy reef
  rehearsal.lead_frogfish(place)
  while rehearsal.hunter.goal is not none { rehearsal.step() }
  play(tab, 1s * ((rehearsal.ticks - reef.ticks) / 60 + 3))
  draw(tab)
  expect colors_around(tab, place, 1.5).count(is_sponge) >= 4
  expect colors_around(tab, reef.hunter.at, 1.5).count(is_sponge) <= 1
}

test "the page tells what has happened, who is inspecting, and what the frogfish is up to" {
  set_time_limit(12m)
  (tab, reef) = (open_reef(), opening())
  expect tab.texts(css(".journal li")) == reef.journal.entries.map(entry => entry.text)
  expect tab.count(css(".journal li")) == 4
  expect tab.count(css(".tag")) == reef.shoal.outings.size > 0
  for one in reef.shoal.fish {
    is_named = tab.texts(css(".tag")).any(tag => tag.split_text(" & ").has(one.name))
    expect is_named == reef.shoal.society.is_paired(one.id)
  }

  drag_to(tab, vec2(80, 50))
  expect tab.is_visible("One of these sponges is a frogfish. It is walking on its fins.")
}

test "tapping a fish shows how it rates its partners" {
  set_time_limit(12m)
  (tab, reef) = (open_reef(), opening())
  society = reef.shoal.society
  (one, shirker) = deepest_grudge(reef)
  tap(tab, one.at)
  expect tab.texts(css(".fish-card h2")) == [one.name]

  bond = society.bond(one.id, shirker.id)
  expect tab.texts(css(".fish-card li button")).size
    == reef.shoal.fish.count(other => not society.bond(one.id, other.id).is_stranger())
  expect tab.texts(css(".fish-card .grudge button")).has(shirker.name)
  expect tab.texts(css(".fish-card .grudge b")).has("{bond.rating}")
  expect tab.texts(css(".fish-card .grudge small"))
    .has("kept up {bond.times_kept_up}, hung back {bond.times_hung_back}")

  tab.click("Stop following")
  expect tab.count(css(".fish-card")) == 0
}

// A fish, and the one that it thinks least of.
fn deepest_grudge(reef: Reef) -> (Fish, Fish) {
  pairs = reef.shoal.fish.flat_map(a => reef.shoal.fish.map(b => (a, b)))
  pairs
      .filter(((a, _)) => 25 < a.at.y < 80)
      .min_by(((a, b)) => reef.shoal.society.rating(a.id, b.id))
    else panic("there are no fish")
}

test "the frogfish can be found, and is drawn larger in the middle of the window" {
  set_time_limit(12m)
  (tab, reef) = (open_reef(), opening())
  tab.click("Find the frogfish")
  wait(4s)
  draw(tab)
  camera = Lens { center: reef.hunter.at, zoom: 1.9 }.camera(reef.size, 1.6)
  shown_at = (reef.hunter.at - camera.top_left) * 1.9
  expect colors_around(tab, shown_at, 4.5).count(is_sponge) >= 4
}

test "the roster ranks the shoal by reputation, and leads to any fish" {
  set_time_limit(12m)
  (tab, reef) = (open_reef(), opening())
  best = roster.rows(reef.shoal).sorted_by(row => -row.reputation)[0]
  tab.click("Meet the shoal")
  expect tab.texts(css(".roster tbody td"))[..5]
    == [best.name, best.temperament, "+{best.reputation}", "{best.kept_up}", "{best.hung_back}"]

  tab.click(best.name)
  expect tab.count(css(".roster")) == 0 and tab.texts(css(".fish-card h2")) == [best.name]
}

test "the keys walk the frogfish, plant sponges and open the guide" {
  set_time_limit(12m)
  tab = open_reef()
  tab.press("left")
  expect tab.is_visible("One of these sponges is a frogfish. It is walking on its fins.")
  tab.press("s")
  tab.press("s")
  expect tab.is_visible("There's no room for a sponge just there.")
  tab.press("?")
  expect tab.texts(css("dialog h2")) == ["Field guide"]
  tab.click("Back to the reef")
  expect tab.count(css("dialog")) == 0
}

test "the reef stands still while it's paused, and Hurry runs it four times as fast" {
  set_time_limit(12m)
  tab = open_reef()
  var reef = opening()
  wait(10s)
  expect tab.texts(css(".journal li")) == reef.journal.entries.map(entry => entry.text)

  tab.click("Hurry")
  play(tab, 10s)
  for _ in 0..40 * 60 { reef.step() }
  expect tab.texts(css(".journal li")) == reef.journal.entries.map(entry => entry.text)
}

test "the reef is drawn again as it was, after the browser takes its GPU away" {
  set_time_limit(12m)
  (tab, reef) = (open_reef(), opening())
  place = open_meadow(reef)
  tap(tab, place)
  play(tab, 1s)
  tab.lose_gpu()
  wait(10s)
  draw(tab)
  expect colors_around(tab, place, 2).count(is_sponge) >= 4
}

test "corals fringe the reef" {
  set_time_limit(12m)
  tab = open_reef()
  draw(tab)
  edge = List.filled_by(40, k => color_at(tab, vec2(158, F32(20 + k * 2))))
  expect edge.count(color => color.r > 100 and color.r > color.g) >= 4
}

test "a browser without WebGPU is told so" {
  tab = open_tab("/")
  wait(50ms)
  expect tab.is_visible("This reef needs a browser with WebGPU.")
}
