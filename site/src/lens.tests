const reef_size = vec2(160, 100)

test "a window of another shape still shows the whole reef, in its middle" {
  camera = Lens { center: vec2(10, 10) }.camera(reef_size, 0.5)
  expect camera == Camera2d { top_left: vec2(0, -110), size: vec2(160, 320) }
}

test "a close-up centers its subject, but stops at the edge" {
  var lens = Lens { center: vec2(80, 50) }
  lens.track(vec2(100, 99), 100)
  camera = lens.camera(reef_size, 1.6)
  expect (camera.top_left.x + camera.size.x / 2).is_near(100, 0.01)
  expect (camera.top_left.y + camera.size.y).is_near(100, 0.01) and camera.size.y < 60
}

type Side = Int where 200 <= it <= 2000

test "the reef is shown whole and as large as a turn can make it, and is turned for nothing less" (
  reef: (Side, Side),
  window: (Side, Side),
) {
  (size, pixels) = (vec2(F32(reef.0), F32(reef.1)) / 10, vec2(F32(window.0), F32(window.1)))
  upright = min(pixels.x / size.x, pixels.y / size.y)
  turned = min(pixels.x / size.y, pixels.y / size.x)
  shot = Lens { center: size / 2 }.shot(size, pixels.x / pixels.y)
  expect (shot.orientation == :turned) == (turned > upright)

  corners = [vec2(0, 0), vec2(size.x, 0), size].map(corner => shot.share_of_window(corner) * pixels)
  expect (corners[1] - corners[0]).length().is_near(size.x * max(upright, turned), 0.1)
  expect (corners[2] - corners[1]).length().is_near(size.y * max(upright, turned), 0.1)
  expect (corners[0].mix(corners[2], 0.5) - pixels / 2).length() < 0.1
}

test "a turned close-up centers its subject, and a tap lands on what's shown there" {
  var lens = Lens { center: vec2(80, 50) }
  lens.track(vec2(100, 40), 100)
  shot = lens.shot(reef_size, 0.625)
  expect (shot.share_of_window(vec2(100, 40)) - vec2(0.5, 0.5)).length() < 0.001
  expect (shot.place_at(shot.share_of_window(vec2(110, 45))) - vec2(110, 45)).length() < 0.001
}
