const reef_size = vec2(160, 100)

test "a window of another shape still shows the whole reef, in its middle" {
  camera = Lens { center: vec2(10, 10) }.camera(reef_size, 0.5)
  expect camera == Camera2d { top_left: vec2(0, -110), size: vec2(160, 320) }
}

test "a close-up centers its subject, but stops at the edge" {
  var lens = Lens { center: vec2(80, 50) }
  lens.track(vec2(100, 99), 100)
  camera = lens.camera(reef_size, 1.6)
  expect (camera.top_left.x + camera.size.x / 2).is_near(100, 0.01)
  expect (camera.top_left.y + camera.size.y).is_near(100, 0.01) and camera.size.y < 60
}

type Side = Int where 200 <= it <= 2000

test "the reef is shown whole and as large as a turn can make it, and is turned for nothing less" (
  reef: (Side, Side),
  window: (Side, Side),
) {
  (size, pixels) = (vec2(F32(reef.0), F32(reef.1)) / 10, vec2(F32(window.0), F32(window.1)))
  upright = min(pixels.x / size.x, pixels.y / size.y)
  turned = min(pixels.x / size.y, pixels.y / size.x)
  shot = Lens { center: size / 2 }.shot(size, pixels.x / pixels.y)
  expect (shot.orientation == :turned) == (turned > upright)

  corners = [vec2(0, 0), vec2(size.x, 0), size].map(corner => shot.share_of_window(corner) * pixels)
  expect (corners[1] - corners[0]).length().is_near(size.x * max(upright, turned), 0.1)
  expect (corners[2] - corners[1]).length().is_near(size.y * max(upright, turned), 0.1)
  expect (corners[0].mix(corners[2], 0.5) - pixels / 2).length() < 0.1
}

test "a turned close-up centers its subject, and a tap lands on what's shown there" {
  var lens = Lens { center: vec2(80, 50) }
  lens.track(vec2(100, 40), 100)
  shot = lens.shot(reef_size, 0.625)
  expect (shot.share_of_window(vec2(100, 40)) - vec2(0.5, 0.5)).length() < 0.001
  expect (shot.place_at(shot.share_of_window(vec2(110, 45))) - vec2(110, 45)).length() < 0.001
}

type Percent = Int where 0 <= it <= 100

fn share(percents: (Percent, Percent)) -> Vec2 { vec2(F32(percents.0), F32(percents.1)) / 100 }

test "two seconds into a close-up, a fish is well within the clearing, wherever it darts" (
  window: (Side, Side),
  corner: (Percent, Percent),
  darts: [(Percent, Percent); 5],
  frames_a_second: Percent,
) {
  top_left = share(corner) * 0.6
  clear = Clearing { top_left, bottom_right: top_left + vec2(0.4, 0.4) }
  (aspect, rate) = (F32(window.0) / F32(window.1), frames_a_second + 10)
  var lens = Lens { center: reef_size / 2 }
  for frame in 0..rate * 5 {
    // A newcomer starts 40 beyond the reef.
    at = share(darts[frame / rate]) * (reef_size + vec2(80, 80)) - vec2(40, 40)
    lens.track(at, 1 / F32(rate))
    lens.keep_in_view(at, clear, reef_size, aspect, 1 / F32(rate))
    if frame < rate * 2 { continue }
    for offset in [vec2(-5, -5), vec2(5, 5)] {
      shown = lens.shot(reef_size, aspect).share_of_window(at + offset)
      expect shown == shown.max(clear.top_left).min(clear.bottom_right)
    }
  }

  // With no fish, it shows the whole reef again.
  lens.track(none, 100)
  lens.keep_in_view(none, clear, reef_size, aspect, 100)
  whole = Lens { center: reef_size / 2 }.shot(reef_size, aspect)
  expect (lens.shot(reef_size, aspect).camera.top_left - whole.camera.top_left).length() < 0.01
}

test "the camera stands back just as far as brings all but the reef's rim into the clear" (
  window: (Side, Side),
  covered: (Percent, Percent),
) {
  (top, bottom) = (share(covered).x / 4, 1 - share(covered).y / 4)
  (rim, aspect) = (vec2(23, 16), F32(window.0) / F32(window.1))
  clear = Clearing { top_left: vec2(0, top), bottom_right: vec2(1, bottom) }
  var lens = Lens { center: vec2(10, 10) }
  lens.stand_back(rim, clear, reef_size, aspect)

  heights = [rim, reef_size - rim].map(at => lens.shot(reef_size, aspect).share_of_window(at).y)
  spare =
    heights.map(height => min(height - top, bottom - height)).min() else panic("there are two")
  expect spare > -0.0001 and lens.distance >= 1 and (lens.distance == 1 or spare < 0.0001)
}
