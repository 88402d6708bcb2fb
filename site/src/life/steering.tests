import ./scenes { rock }

test "a fish headed straight at a lump goes around it, and keeps its distance" {
  var at = vec2(20, 50)
  for _ in 0..600 {
    at += skirt(arrive(at, vec2(80, 50), 12), at, rock(), 9) / 60
    expect rock().gap_to(at) > 8.5
  }

  expect (at - vec2(80, 50)).length() < 0.1
}

test "a fish that finds itself too near a lump backs off" {
  expect skirt(Vec2.zero(), vec2(58, 50), rock(), 9).x > 5
}

test "only a fish near the edge is turned back" {
  expect stay_on_reef(vec2(80, 50), vec2(160, 100)) == Vec2.zero()
  expect stay_on_reef(vec2(50, 99), vec2(160, 100)) == vec2(0, -15)
}
