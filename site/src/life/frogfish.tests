import shading { vec2 }
import ./scenes { sponge_at }

fn Frogfish.live(edit self, sponges: [Sponge], seconds: Int) {
  for _ in 0..seconds * 60 { @step(sponges, vec2(160, 100), 1.0 / 60.0) }
}

test "it walks around a sponge to where it's led" {
  sponge = sponge_at(1, vec2(50, 50), hue: :rose)
  var hunter = Frogfish { at: vec2(25, 50) }
  hunter.set_off(vec2(80, 50))
  for _ in 0..12 {
    hunter.live([sponge], 1)
    expect sponge.lump().gap_to(hunter.at) > radius - 0.1
  }

  expect hunter.goal is none and (hunter.at - vec2(80, 50)).length() < 0.6
}

test "it always comes to rest, even if it's led into a sponge or off the reef" (x: u8, y: u8) {
  var hunter = Frogfish { at: vec2(25, 50) }
  hunter.set_off(vec2(F32(x), F32(y)))
  hunter.live(
    [
      sponge_at(1, vec2(50, 50), hue: :rose),
      sponge_at(1, vec2(50, 62)),
      sponge_at(1, vec2(14, 14)),
    ],
    40,
  )
  expect hunter.goal is none and hunter.at == lump.within_reef(hunter.at, vec2(160, 100))
}

test "its disguise improves with stillness and with company, and is lost when it moves" {
  var hunter = Frogfish { at: vec2(50, 50) }
  expect hunter.shows_from() == 2
  hunter.live([sponge_at(1, vec2(120, 50))], 13)
  expect hunter.shows_from() == 5
  hunter.live([sponge_at(1, vec2(62, 50))], 1)
  expect hunter.shows_from() == 7
  hunter.live([sponge_at(1, vec2(62, 50)), sponge_at(1, vec2(38, 50))], 1)
  expect hunter.shows_from() == 8
  hunter.set_off(vec2(50, 80))
  expect hunter.shows_from() == 2
}

test "it takes the color of the nearest sponge" {
  var hunter = Frogfish { at: vec2(50, 50) }
  hunter.live([sponge_at(1, vec2(30, 50)), sponge_at(1, vec2(62, 50), hue: :violet)], 6)
  expect hunter.hue == :violet and hunter.hue_change() == 1
}

test "it walks around another frogfish, which gives it no cover and no color" {
  other = Frogfish { id: 3, at: vec2(50, 50), hue: :violet }
  var hunter = Frogfish { at: vec2(25, 50) }
  hunter.set_off(vec2(62, 50))
  for _ in 0..12 * 60 {
    hunter.step([], vec2(160, 100), 1.0 / 60.0, others: [other])
    expect other.lump().gap_to(hunter.at) > radius - 0.1
  }

  expect (hunter.at - vec2(62, 50)).length() < 0.6 and hunter.cover == 0 and hunter.hue == :orange
}
