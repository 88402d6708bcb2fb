// The names that hang over the pairs.
import test_tabs { BoundingBox, css }
import ./fit { Fit }
import ./life/outing { Outing }
import ./life/reef { Reef }
import ./rules/ids { LumpId }
import ./visit { Visit, frame }

with test_tabs

fn names_at(reef: Reef, target: LumpId) -> Text {
  reef.shoal.fish
    .filter(one => one.activity == :inspecting(target))
    .map(one => one.name)
    .join(" & ")
}

// How many of the pair are at the start of their lanes.
fn arrivals(reef: Reef, target: LumpId) -> Int {
  trip = reef.shoal.outings.get(target) else return 0
  reef.shoal.fish.count(
    one => one.activity == :inspecting(target) and one.distance_to(trip.place(one.id, 0)) < 0.6
  )
}

// A pair that's well away from the page's words, where one of the two is waiting for the other.
fn half_gathered(reef: Reef) -> LumpId? {
  reef.shoal.outings.keys().first_where(target => {
    reef.shoal.outings.get(target) is some(trip)
      and trip.move is none
      and 35 < trip.middle().y < 60
      and arrivals(reef, target) == 1
  })
}

fn covers_words(visit: Visit) -> Bool {
  if visit.tab.texts(css(".tag")).is_empty() { return false }
  words = visit.covers()
  visit.tab.bounding_boxes(css(".tag")).any(tag => words.any(box => box.overlaps(tag)))
}

fn has_gathered(reef: Reef, target: LumpId) -> Bool {
  arrivals(reef, target) == 2 or reef.shoal.outings.get(target)?.move is not none
}

test "a pair has no tag until both have reached their lanes" {
  set_time_limit(12m)
  var visit = Visit()
  visit.play_until(now => half_gathered(now) is not none)
  target = half_gathered(visit.reef) else panic("there's one by now")
  expect not visit.tab.texts(css(".tag")).has(names_at(visit.reef, target))
  visit.play_until(now => has_gathered(now, target))
  expect visit.tab.texts(css(".tag")).has(names_at(visit.reef, target))
}

test "no tag covers any words while a fish is followed for two minutes on a phone" {
  set_time_limit(12m)
  var visit = Visit(width: 390, height: 800)
  name = copy visit.reef.shoal.fish[0].name
  visit.follow(name)
  visit.toggle_pause()
  var tagged = 0
  for _ in 0..1200 {
    visit.wait(frame)
    expect not covers_words(visit)
    if not visit.tab.texts(css(".tag")).is_empty() { tagged += 1 }
  }

  expect tagged > 300 and visit.followed() == name
}

// A box that's larger than any tag of the pair's, while the whole reef is shown.
fn room_for_tag(trip: Outing, fit: Fit) -> BoundingBox {
  (start, reach) = (fit.pixel_of(trip.place(0, 0)), F64(fit.scale()) * 4.5 + 20.0)
  BoundingBox { x: F64(start.x) - 80.0, y: F64(start.y) - reach, width: 160.0, height: reach * 2.0 }
}

test "at every frame, a tag shows just if its pair is at its lanes and it has room" {
  set_time_limit(25m)
  (width, height) = each((390, 800), (800, 390), (1280, 800))
  var visit = Visit(width: width, height: height)
  var in_the_open = 0
  visit.toggle_pause()
  for tenths in 0..600 {
    // After twenty seconds of the whole reef, it looks closely at one inspector after another.
    if tenths >= 200
        and tenths % 50 == 0
        and visit.reef.shoal.fish.first_where(one => one.activity is :inspecting(_)) is some(one) {
      visit.follow(one.name)
    }

    visit.wait(frame)
    (shown, words) = (visit.tab.texts(css(".tag")), visit.covers())
    gathered = visit.reef.shoal.outings.filter((target, _) => has_gathered(visit.reef, target))
    expect shown.all(tag => gathered.any((target, _) => names_at(visit.reef, target) == tag))
    expect not covers_words(visit)
    for target, trip in gathered {
      room = room_for_tag(trip, visit.fit())
      if tenths >= 200 or words.any(box => box.overlaps(room)) { continue }
      expect shown.has(names_at(visit.reef, target))
      in_the_open += 1
    }
  }

  expect in_the_open > 20
}
