// The page's words and buttons keep clear of what the viewer needs to see.
import shading { Vec2, vec2 }
import test_tabs { BoundingBox, css }
import ./lens { Lens }
import ./life/reef { Reef }
import ./life/round
import ./life/sponge { Sponge }
import ./page/captions
import ./probes { bare_part }
import ./rules/ids { FishId, LumpId }
import ./stage { Seeds }
import ./visit { CountedSeeds, Visit, frame }

with test_tabs, Seeds = CountedSeeds {}

// Some places on the reef, and the pixels where the page has them. These come from the pairs' tags,
// which move with the camera, and are laid out even while they're hidden.
fn landmarks(visit: Visit) -> List<(Vec2, Vec2)> {
  (size, window) = (visit.reef.size, visit.fit().window)
  whole = Lens { center: size / 2 }.shot(size, window.x / window.y)
  captions.tag_anchors(visit.reef.shoal, whole).map(((lump, place)) => {
    style = visit.tab.attribute(css("#tag-{lump}"), "style") else panic("a tag has a place")
    (place, vec2(percent_in(style, "left: "), percent_in(style, "top: ")) / 100 * window)
  })
}

fn percent_in(style: Str, property: Str) -> F32 {
  rest = style.cut_text(property).1 else panic("a tag has both coordinates")
  F32(rest.cut('%').0.to_float() else panic("a coordinate is a percentage"))
}

// The box around a circle on the reef, given one landmark and how far the page has zoomed in.
fn box_of(
  visit: Visit,
  center: Vec2,
  radius: F32,
  landmark: (Vec2, Vec2),
  zoom: F32,
) -> BoundingBox {
  fit = visit.fit()
  middle = landmark.1 + (fit.pixel_of(center) - fit.pixel_of(landmark.0)) * zoom
  reach = F64(radius * fit.scale() * zoom)
  BoundingBox {
    x: F64(middle.x) - reach,
    y: F64(middle.y) - reach,
    width: reach * 2.0,
    height: reach * 2.0,
  }
}

fn tap_middle(visit: Visit, box: BoundingBox) {
  visit.point_at_pixel(vec2(F32(box.x + box.width / 2.0), F32(box.y + box.height / 2.0)))
  visit.tab.pointer_down()
  visit.tab.pointer_up()
}

// ## The fish that's followed

// The ring that's drawn around a fish that's followed. It's none while no pair has a tag.
fn ring_around(visit: Visit, id: FishId) -> BoundingBox? {
  box_of(visit, visit.reef.shoal.fish[id].at, 3.2, try landmarks(visit).first(), 1.9)
}

test "Sable and Wren are in view while they're followed, and a tap on either plants nothing" {
  set_time_limit(12m)
  (name, width, height) = each(("Sable", 390, 800), ("Wren", 800, 390), ("Wren", 1280, 800))
  var visit = Visit(width: width, height: height)
  visit.follow(name)
  visit.wait(3s)
  id = visit.reef.shoal.survivor(name) else panic("it hasn't been caught")
  ring = ring_around(visit, id) else panic("a pair has a tag")
  expect visit.is_in_view(ring)

  // Only a tap that lands on the fish brings its card back.
  visit.tab.press("escape")
  tap_middle(visit, ring)
  expect visit.followed() == name
  expect visit.tab.has_text(css(".fish-card"), "of 9 lumps")
}

test "each of the 30 fish is in view once its close-up has settled" {
  set_time_limit(25m)
  (width, height) = each((360, 640), (390, 800), (640, 360), (800, 390), (1280, 800))
  var visit = Visit(width: width, height: height)
  hidden = (copy visit.reef.shoal.fish).filter(one => {
    visit.follow(one.name)
    visit.wait(2500ms)
    not visit.is_in_view(ring_around(visit, one.id) else panic("a pair has a tag"))
  })

  expect hidden.map(one => one.name) == []
}

test "a fish that's followed stays in view as it swims, in a hurry and on a phone that's turned" {
  set_time_limit(25m)
  (opened, turned) =
    each(((390, 800), (390, 800)), ((390, 800), (640, 360)), ((800, 500), (641, 360)))
  var visit = Visit(width: opened.0, height: opened.1), looks = 0
  visit.resize(turned.0, turned.1)
  visit.toggle_hurry()
  for id in 0..4 {
    visit.follow(visit.reef.shoal.fish[id].name)
    visit.wait(2500ms)
    visit.toggle_pause()
    for _ in 0..40 {
      visit.wait(frame)
      expect visit.is_in_view(ring_around(visit, id) else continue)
      looks += 1
    }

    visit.toggle_pause()
  }

  expect looks > 80
}

// ## The eyes of a round's lumps

// Where a lump would have eyes, whichever way it faced. The pair reach 3.6 from the middle of a
// lump of radius 4.7.
fn eyes_of(visit: Visit, lump: Sponge, landmark: (Vec2, Vec2), zoom: F32) -> BoundingBox {
  box_of(visit, lump.at, lump.radius * 3.6 / 4.7, landmark, zoom)
}

fn is_peeking_alone(reef: Reef, id: LumpId) -> Bool {
  reef.round is some(race) and race.tells().any(tell => {
    tell.is_peeking
      and tell.body.id == id
      and reef.shoal.fish.all(one => one.distance_to(tell.body.at) > 6)
  })
}

test "in round 14 on a small phone, each hidden frogfish shows both eyes as it peeks" {
  set_time_limit(25m)
  var visit = Visit(width: 640, height: 360)
  for _ in 0..14 { visit.start_round() }
  for body in round.bodies_on(visit.reef).sorted_by(one => -one.at.y) {
    visit.play_until(now => is_peeking_alone(now, body.id))
    visit.draw()
    for side in [F32(-1.6), 1.6] {
      white = body.at + vec2(0.3, side).rotate(body.forward()) * (body.radius / 4.7)
      (pixel, color) = (visit.fit().pixel_of(white), visit.color_at(white))
      expect min(color.r, min(color.g, color.b)) > 200
      expect visit.is_in_view(box_of(visit, white, 1, (white, pixel), 1))
    }
  }
}

test "in a small desktop window, the journal is clear of the lumps of round 1" {
  set_time_limit(12m)
  visit = Visit.racing()
  landmark = (Vec2.zero(), Vec2.zero())
  expect visit.reef.sponges.all(lump => visit.is_in_view(eyes_of(visit, lump, landmark, 1)))
}

fn lumps_of_200_rounds(start: Reef) -> List<Sponge> {
  var reef = copy start, lumps = List<Sponge>()
  for seed in 1..=200 {
    reef.start_round(seed)
    lumps += reef.sponges
  }

  lumps
}

// Plays a hurried round, and settles it halfway. At each frame that has two landmarks, none of the
// lumps may have its eyes in the same strip of the window as any words or buttons, however wide
// those grow. Returns the least zoom.
fn expect_eyes_in_view(edit visit: Visit, lumps: [Sponge], looks: Int) -> F32 {
  var zooms = List<F32>()
  visit.start_round()
  visit.toggle_hurry(by_key: true)
  visit.toggle_pause(by_key: true)
  while zooms.size < looks {
    visit.wait(frame)
    [first, .., last] = landmarks(visit) else continue
    zoom = (last.1 - first.1).length()
      / (visit.fit().pixel_of(last.0) - visit.fit().pixel_of(first.0)).length()
    zooms.push(zoom)

    strips =
      visit.covers().map(box => BoundingBox { ..box, x: 0.0, width: F64(visit.fit().window.x) })
    covered =
      lumps.count(lump => strips.any(strip => strip.overlaps(eyes_of(visit, lump, first, zoom))))
    expect covered == 0 and strips.size == 3
    if zooms.size == looks / 2 { settle_round(edit visit, first, zoom) }
  }

  visit.toggle_hurry(by_key: true)
  visit.toggle_pause(by_key: true)
  zooms.min() else panic("it has looked")
}

fn settle_round(edit visit: Visit, landmark: (Vec2, Vec2), zoom: F32) {
  for alive in round.hidden_on(visit.reef) {
    tap_middle(visit, box_of(visit, bare_part(visit.reef, alive.at), 0, landmark, zoom))
    visit.reef.uproot(alive.id)
  }

  expect visit.tab.is_visible("Hide wild frogfish to race again.")
}

test "nothing lies where any lump of 200 rounds would have eyes, and the reef fills the window" {
  set_time_limit(25m)
  (width, height) = each((360, 640), (640, 360), (800, 390), (800, 500), (1280, 800))
  var visit = Visit(width: width, height: height)
  expect expect_eyes_in_view(edit visit, lumps_of_200_rounds(visit.reef), 30).is_near(1, 0.001)
}

// A square reef has its lumps nearest to the top and the bottom of a wide window, and a long one to
// those of a tall window.
test "nor does it on a touch screen, whatever shape the window has taken since it opened" {
  set_time_limit(25m)
  (width, height) = each((700, 700), (360, 900))
  var visit = Visit(width: width, height: height, has_touch: true)
  lumps = lumps_of_200_rounds(visit.reef)
  for window in [(640, 360), (641, 360), (360, 640), (641, 500), (640, 640), (800, 800)] {
    visit.resize(window.0, window.1)
    expect expect_eyes_in_view(edit visit, lumps, 6) > 0.8
  }
}
