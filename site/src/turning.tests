// A window that changes shape after the page has opened.
import shading { Vec2, direction, vec2 }
import test_tabs { BrowserTab, css, wait }
import ./life/reef { Reef }
import ./page/roster
import ./probes { draw, is_sponge, open_meadow, open_reef, opening, play, play_until }

with test_tabs

// The reef is shown whole, in the middle of a window of this size. It's turned a quarter clockwise
// if that makes it larger.
data Fit { reef_size: Vec2, window: Vec2 }

fn Fit.upright_scale(self) -> F32 { min(@window.x / @reef_size.x, @window.y / @reef_size.y) }

fn Fit.turned_scale(self) -> F32 { min(@window.x / @reef_size.y, @window.y / @reef_size.x) }

fn Fit.is_turned(self) -> Bool { @turned_scale() > @upright_scale() }

fn Fit.pixel_of(self, place: Vec2) -> Vec2 {
  out = place - @reef_size / 2
  @window / 2
    + (if @is_turned() { vec2(-out.y, out.x) * @turned_scale() } else { out * @upright_scale() })
}

// The way on the reef that goes this way in the window.
fn Fit.on_reef(self, way: Vec2) -> Vec2 {
  if @is_turned() { vec2(way.y, -way.x) } else { way }
}

fn reshape(tab: BrowserTab, reef: Reef, width: Int, height: Int) -> Fit {
  tab.resize(width, height)
  wait(200ms)
  Fit { reef_size: reef.size, window: vec2(F32(width), F32(height)) }
}

fn point(tab: BrowserTab, fit: Fit, place: Vec2) {
  tab.point_at(css("canvas"), F64(fit.pixel_of(place).x), F64(fit.pixel_of(place).y))
}

fn tap(tab: BrowserTab, fit: Fit, place: Vec2) {
  point(tab, fit, place)
  tab.pointer_down()
  tab.pointer_up()
}

// Any one pixel of a sponge may be in a hole.
fn shows_lump(tab: BrowserTab, fit: Fit, place: Vec2) -> Bool {
  pixels = List.filled_by(8, k => fit.pixel_of(place + direction(F32(k) * 0.785) * 2))
  pixels.count(at => is_sponge(tab.color_at(css("canvas"), F64(at.x), F64(at.y)))) >= 4
}

test "a phone that's turned shows the reef turned, and it's upright again when turned back" {
  set_time_limit(12m)
  tab = open_reef(width: 390, height: 800)
  var reef = opening(width: 390, height: 800)
  wide = reshape(tab, reef, 800, 390)
  draw(tab)
  expect (wide.pixel_of(reef.size) - vec2(0, 390)).length() < 0.01
  for sponge in reef.sponges.filter(one => one.hue == :orange or one.hue == :red) {
    expect shows_lump(tab, wide, sponge.at)
  }

  expect tab.texts(css(".journal li")) == [reef.journal.entries[3].text]

  best = roster.rows(reef.shoal).sorted_by(row => -row.reputation)[0]
  tab.click("Meet the shoal")
  expect tab.texts(css(".roster tbody td"))[..5]
    == [best.name, best.temperament, "+{best.reputation}", "{best.kept_up}", "{best.hung_back}"]
  tab.click("Close")

  tab.press("right")
  goal = reef.hunter.at + wide.on_reef(vec2(8, 0))
  reef.lead_frogfish(goal)
  play_until(tab, edit reef, now => now.hunter.still_for > 1)
  place = open_meadow(reef)
  tap(tab, wide, place)
  play(tab, 1s)
  draw(tab)
  expect (reef.hunter.at - goal).length() < 2 and shows_lump(tab, wide, reef.hunter.at)
  expect shows_lump(tab, wide, place)

  tall = reshape(tab, reef, 390, 800)
  draw(tab)
  expect shows_lump(tab, tall, place)
}
