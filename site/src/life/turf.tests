test "a bite bares the sand under it, and leaves the rest" {
  var turf = Turf(vec2(40, 20))
  turf.bite(vec2(30.5, 5.5))
  expect turf.height_at(vec2(30.5, 5.5)) < 0.01
  expect turf.height_at(vec2(34.5, 5.5)) == 1 and turf.height_at(vec2(5.5, 15.5)) == 1
}

test "a clearing outlasts half a minute, and has closed after two and a half" {
  var turf = Turf(vec2(10, 10))
  turf.bite(vec2(5.5, 5.5))
  for _ in 0..30 { turf.grow(1) }
  expect turf.height_at(vec2(5.5, 5.5)) < 0.1

  for _ in 0..120 { turf.grow(1) }
  expect turf.heights.all(height => height == 1)
}

test "a bite anywhere, even off the reef, keeps every height in range" (x: i8, y: i8) {
  var turf = Turf(vec2(40, 20))
  turf.bite(vec2(F32(x), F32(y)))
  expect turf.heights.all(height => 0 <= height <= 1)
}
