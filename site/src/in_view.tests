// The page's words and buttons keep clear of what the viewer needs to see.
import shading { Vec2, vec2 }
import test_tabs { BoundingBox, BrowserTab, css, wait }
import ./lens { Lens, Shot }
import ./life/reef { Reef }
import ./life/round
import ./life/sponge { Sponge }
import ./page/captions
import ./probes { CountedSeeds, bare_part, draw, is_inside, open_reef, opening, play_until }
import ./rules/ids { FishId, LumpId }
import ./stage { Seeds }

with test_tabs, Seeds = CountedSeeds {}

// A page, and a reef of the test's own that keeps in step with it.
type Visit { tab: BrowserTab, reef: Reef, width: Int, height: Int, rounds: Int = 0 }

// A touch screen has larger buttons.
fn Visit.new(width: Int, height: Int, has_touch: Bool = false) -> Visit {
  tab = open_reef(width: width, height: height, has_touch: has_touch)
  Visit { tab, reef: opening(width: width, height: height), width, height }
}

fn Visit.window(self) -> Vec2 { vec2(F32(@width), F32(@height)) }

// The whole reef, as large as it will go.
fn Visit.plain_shot(self) -> Shot {
  Lens { center: @reef.size / 2 }.shot(@reef.size, F32(@width) / F32(@height))
}

// Some places on the reef, and the pixels where the page has them. These come from the pairs' tags,
// which move with the camera, and are laid out even while they're hidden.
fn Visit.landmarks(self) -> List<(Vec2, Vec2)> {
  captions.tag_anchors(@reef.shoal, @plain_shot()).map(((lump, place)) => {
    style = @tab.attribute(css("#tag-{lump}"), "style") else panic("a tag has a place")
    (place, vec2(percent_in(style, "left: "), percent_in(style, "top: ")) / 100 * @window())
  })
}

fn percent_in(style: Str, property: Str) -> F32 {
  rest = style.cut_text(property).1 else panic("a tag has both coordinates")
  F32(rest.cut('%').0.to_float() else panic("a coordinate is a percentage"))
}

fn Visit.plain_pixel(self, place: Vec2) -> Vec2 { @plain_shot().share_of_window(place) * @window() }

// The box around a circle on the reef, given one landmark and how far the page has zoomed in.
fn Visit.box_of(self, center: Vec2, radius: F32, landmark: (Vec2, Vec2), zoom: F32) -> BoundingBox {
  middle = landmark.1 + (@plain_pixel(center) - @plain_pixel(landmark.0)) * zoom
  reach = F64((@plain_pixel(center + vec2(radius, 0)) - @plain_pixel(center)).length() * zoom)
  BoundingBox {
    x: F64(middle.x) - reach,
    y: F64(middle.y) - reach,
    width: reach * 2.0,
    height: reach * 2.0,
  }
}

fn Visit.covers(self) -> List<BoundingBox> {
  @tab.bounding_boxes(css(".masthead, .toolbar, .journal, .fish-card"))
}

fn Visit.tap(self, box: BoundingBox) {
  @tab.point_at(css("canvas"), box.x + box.width / 2.0, box.y + box.height / 2.0)
  @tab.pointer_down()
  @tab.pointer_up()
}

// ## The fish that's followed

// The ring that's drawn around a fish that's followed. It's none while no pair has a tag.
fn Visit.ring_around(self, id: FishId) -> BoundingBox? {
  @box_of(@reef.shoal.fish[id].at, 3.2, try @landmarks().first(), 1.9)
}

fn Visit.is_in_view(self, box: BoundingBox) -> Bool {
  is_inside(box, @width, @height) and not @covers().any(cover => cover.overlaps(box))
}

fn Visit.follow(self, name: Str) {
  @tab.click("Meet the shoal")
  @tab.click(name)
}

test "Sable and Wren are in view while they're followed, and a tap on either plants nothing" {
  set_time_limit(12m)
  (name, width, height) = each(("Sable", 390, 800), ("Wren", 800, 390), ("Wren", 1280, 800))
  visit = Visit(width, height)
  visit.follow(name)
  wait(3s)
  id = visit.reef.shoal.survivor(name) else panic("it hasn't been caught")
  ring = visit.ring_around(id) else panic("a pair has a tag")
  expect visit.is_in_view(ring)

  // Only a tap that lands on the fish brings its card back.
  visit.tab.press("escape")
  visit.tap(ring)
  expect visit.tab.texts(css(".fish-card h2")) == [name]
  expect visit.tab.has_text(css(".fish-card"), "of 9 lumps")
}

test "each of the 30 fish is in view once its close-up has settled" {
  set_time_limit(25m)
  (width, height) = each((360, 640), (390, 800), (640, 360), (800, 390), (1280, 800))
  visit = Visit(width, height)
  hidden = visit.reef.shoal.fish.filter(one => {
    visit.follow(one.name)
    wait(2500ms)
    not visit.is_in_view(visit.ring_around(one.id) else panic("a pair has a tag"))
  })

  expect hidden.map(one => one.name) == []
}

test "a fish that's followed stays in view as it swims, in a hurry and on a phone that's turned" {
  set_time_limit(25m)
  (opened, turned) =
    each(((390, 800), (390, 800)), ((390, 800), (640, 360)), ((800, 500), (641, 360)))
  var visit = Visit(opened.0, opened.1), looks = 0
  visit.resize(turned.0, turned.1)
  visit.tab.click("Hurry")
  for id in 0..4 {
    visit.follow(visit.reef.shoal.fish[id].name)
    wait(2500ms)
    visit.tab.click("Pause")
    for _ in 0..40 {
      wait(100ms)
      for _ in 0..24 { visit.reef.step() }
      expect visit.is_in_view(visit.ring_around(id) else continue)
      looks += 1
    }

    visit.tab.click("Pause")
  }

  expect looks > 80
}

fn Visit.resize(edit self, width: Int, height: Int) {
  (@width, @height) = (width, height)
  @tab.resize(width, height)
  wait(200ms)
}

// ## The eyes of a round's lumps

fn Visit.start_rounds(edit self, count: Int) {
  for _ in 0..count {
    @tab.press("w")
    @rounds += 1
    @reef.start_round(@rounds)
  }
}

// Where a lump would have eyes, whichever way it faced. The pair reach 3.6 from the middle of a
// lump of radius 4.7.
fn Visit.eyes_of(self, lump: Sponge, landmark: (Vec2, Vec2), zoom: F32) -> BoundingBox {
  @box_of(lump.at, lump.radius * 3.6 / 4.7, landmark, zoom)
}

fn is_peeking_alone(reef: Reef, id: LumpId) -> Bool {
  reef.round is some(race) and race.tells().any(tell => {
    tell.is_peeking
      and tell.body.id == id
      and reef.shoal.fish.all(one => one.distance_to(tell.body.at) > 6)
  })
}

test "in round 14 on a small phone, each hidden frogfish shows both eyes as it peeks" {
  set_time_limit(25m)
  var visit = Visit(640, 360)
  visit.start_rounds(14)
  for body in round.bodies_on(visit.reef).sorted_by(one => -one.at.y) {
    play_until(visit.tab, edit visit.reef, now => is_peeking_alone(now, body.id))
    draw(visit.tab)
    for side in [F32(-1.6), 1.6] {
      white = body.at + vec2(0.3, side).rotate(body.forward()) * (body.radius / 4.7)
      pixel = visit.plain_pixel(white)
      color = visit.tab.color_at(css("canvas"), F64(pixel.x), F64(pixel.y))
      expect min(color.r, min(color.g, color.b)) > 200
      expect visit.is_in_view(visit.box_of(white, 1, (white, pixel), 1))
    }
  }
}

test "in a small desktop window, the journal is clear of the lumps of round 1" {
  set_time_limit(12m)
  var visit = Visit(800, 500)
  visit.start_rounds(1)
  landmark = (Vec2.zero(), Vec2.zero())
  expect visit.reef.sponges.all(lump => visit.is_in_view(visit.eyes_of(lump, landmark, 1)))
}

fn lumps_of_200_rounds(start: Reef) -> List<Sponge> {
  var reef = copy start, lumps = List<Sponge>()
  for seed in 1..=200 {
    reef.start_round(seed)
    lumps += reef.sponges
  }

  lumps
}

// Plays a hurried round, and settles it halfway. At each frame that has two landmarks, none of the
// lumps may have its eyes in the same strip of the window as any words or buttons, however wide
// those grow. Returns the least zoom.
fn Visit.expect_eyes_in_view(edit self, lumps: [Sponge], looks: Int) -> F32 {
  var zooms = List<F32>()
  @start_rounds(1)
  for key in ["h", "p"] { @tab.press(key) }
  while zooms.size < looks {
    wait(100ms)
    for _ in 0..24 { @reef.step() }
    [first, .., last] = @landmarks() else continue
    zoom = (last.1 - first.1).length() / (@plain_pixel(last.0) - @plain_pixel(first.0)).length()
    zooms.push(zoom)

    strips = @covers().map(box => BoundingBox { ..box, x: 0.0, width: F64(@width) })
    covered = lumps.count(lump => strips.any(strip => strip.overlaps(@eyes_of(lump, first, zoom))))
    expect covered == 0 and strips.size == 3
    if zooms.size == looks / 2 { @settle_round(first, zoom) }
  }

  for key in ["h", "p"] { @tab.press(key) }
  zooms.min() else panic("it has looked")
}

fn Visit.settle_round(edit self, landmark: (Vec2, Vec2), zoom: F32) {
  for alive in round.hidden_on(@reef) {
    @tap(@box_of(bare_part(@reef, alive.at), 0, landmark, zoom))
    expect @reef.uproot(alive.at)
  }

  expect @tab.is_visible("Hide wild frogfish to race again.")
}

test "nothing lies where any lump of 200 rounds would have eyes, and the reef fills the window" {
  set_time_limit(25m)
  (width, height) = each((360, 640), (640, 360), (800, 390), (800, 500), (1280, 800))
  var visit = Visit(width, height)
  expect visit.expect_eyes_in_view(lumps_of_200_rounds(visit.reef), 30).is_near(1, 0.001)
}

// A square reef has its lumps nearest to the top and the bottom of a wide window, and a long one to
// those of a tall window.
test "nor does it on a touch screen, whatever shape the window has taken since it opened" {
  set_time_limit(25m)
  (width, height) = each((700, 700), (360, 900))
  var visit = Visit(width, height, has_touch: true)
  lumps = lumps_of_200_rounds(visit.reef)
  for window in [(640, 360), (641, 360), (360, 640), (641, 500), (640, 640), (800, 800)] {
    visit.resize(window.0, window.1)
    expect visit.expect_eyes_in_view(lumps, 6) > 0.8
  }
}
