const reef_size = vec2(160, 100)

test "a window of another shape still shows the whole reef, in its middle" {
  camera = Lens { center: vec2(10, 10) }.camera(reef_size, 0.5)
  expect camera == Camera2d { top_left: vec2(0, -110), size: vec2(160, 320) }
}

test "a close-up centers its subject, but stops at the edge" {
  var lens = Lens { center: vec2(80, 50) }
  lens.track(vec2(100, 99), 100)
  camera = lens.camera(reef_size, 1.6)
  expect (camera.top_left.x + camera.size.x / 2).is_near(100, 0.01)
  expect (camera.top_left.y + camera.size.y).is_near(100, 0.01) and camera.size.y < 60
}
