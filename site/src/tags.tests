// The names that hang over the pairs.
import test_tabs { BoundingBox, BrowserTab, css, wait }
import ./life/outing { Outing }
import ./life/reef { Reef }
import ./probes { open_reef, opening, play_until }
import ./rules/ids { LumpId }

with test_tabs

fn names_at(reef: Reef, target: LumpId) -> Text {
  reef.shoal.fish
    .filter(one => one.activity == :inspecting(target))
    .map(one => one.name)
    .join(" & ")
}

// How many of the pair are at the start of their lanes.
fn arrivals(reef: Reef, target: LumpId) -> Int {
  trip = reef.shoal.outings.get(target) else return 0
  reef.shoal.fish.count(
    one => one.activity == :inspecting(target) and one.distance_to(trip.place(one.id, 0)) < 0.6
  )
}

// A pair that's well away from the page's words, where one of the two is waiting for the other.
fn half_gathered(reef: Reef) -> LumpId? {
  reef.shoal.outings.keys().first_where(target => {
    reef.shoal.outings.get(target) is some(trip)
      and trip.move is none
      and 35 < trip.middle().y < 60
      and arrivals(reef, target) == 1
  })
}

fn words_on(tab: BrowserTab) -> List<BoundingBox> {
  tab.bounding_boxes(css(".masthead, .toolbar, .journal, .fish-card"))
}

fn covers_words(tab: BrowserTab) -> Bool {
  if tab.texts(css(".tag")).is_empty() { return false }
  words = words_on(tab)
  tab.bounding_boxes(css(".tag")).any(tag => words.any(box => box.overlaps(tag)))
}

fn has_gathered(reef: Reef, target: LumpId) -> Bool {
  arrivals(reef, target) == 2 or reef.shoal.outings.get(target)?.move is not none
}

test "a pair has no tag until both have reached their lanes" {
  set_time_limit(12m)
  tab = open_reef()
  var reef = opening()
  play_until(tab, edit reef, now => half_gathered(now) is not none)
  target = half_gathered(reef) else panic("there's one by now")
  expect not tab.texts(css(".tag")).has(names_at(reef, target))
  play_until(tab, edit reef, now => has_gathered(now, target))
  expect tab.texts(css(".tag")).has(names_at(reef, target))
}

test "no tag covers any words while a fish is followed for two minutes on a phone" {
  set_time_limit(12m)
  (tab, reef) = (open_reef(width: 390, height: 800), opening(width: 390, height: 800))
  tab.click("Meet the shoal")
  tab.click(reef.shoal.fish[0].name)
  tab.click("Pause")
  var tagged = 0
  for _ in 0..1200 {
    wait(100ms)
    expect not covers_words(tab)
    if not tab.texts(css(".tag")).is_empty() { tagged += 1 }
  }

  expect tagged > 300 and tab.texts(css(".fish-card h2")) == [reef.shoal.fish[0].name]
}

// A box that's larger than any tag of the pair's, while the whole reef is shown.
fn room_for_tag(trip: Outing, pixels_per_unit: F32) -> BoundingBox {
  (start, reach) = (trip.place(0, 0) * pixels_per_unit, F64(pixels_per_unit) * 4.5 + 20.0)
  BoundingBox { x: F64(start.x) - 80.0, y: F64(start.y) - reach, width: 160.0, height: reach * 2.0 }
}

test "at every frame, a tag shows just if its pair is at its lanes and it has room" {
  set_time_limit(25m)
  (width, height) = each((390, 800), (800, 390), (1280, 800))
  tab = open_reef(width: width, height: height)
  var reef = opening(width: width, height: height), in_the_open = 0
  tab.click("Pause")
  for frame in 0..600 {
    // After twenty seconds of the whole reef, it looks closely at one inspector after another.
    if frame >= 200
        and frame % 50 == 0
        and reef.shoal.fish.first_where(one => one.activity is :inspecting(_)) is some(one) {
      tab.click("Meet the shoal")
      tab.click(one.name)
    }

    wait(100ms)
    for _ in 0..6 { reef.step() }
    (shown, words) = (tab.texts(css(".tag")), words_on(tab))
    gathered = reef.shoal.outings.filter((target, _) => has_gathered(reef, target))
    expect shown.all(tag => gathered.any((target, _) => names_at(reef, target) == tag))
    expect not covers_words(tab)
    for target, trip in gathered {
      room = room_for_tag(trip, F32(width) / reef.size.x)
      if frame >= 200 or words.any(box => box.overlaps(room)) { continue }
      expect shown.has(names_at(reef, target))
      in_the_open += 1
    }
  }

  expect in_the_open > 20
}
