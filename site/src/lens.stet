// Which part of the reef the window shows.
import shading { Camera2d, Vec2, exp, mix, vec2 }
import ./life/orientation { Orientation }

const close_up_zoom: F32 = 1.9

// The camera eases a fish this far into the clear, and never lets it get nearer to the edge of that
// than the least.
const easy_margin: F32 = 9
const least_margin: F32 = 6

// This is more than the length of any reef.
const full_slack: F32 = 200

// A part of the window that nothing covers. Its corners are shares of the window.
pub data Clearing { top_left: Vec2, bottom_right: Vec2 }

// `shift` moves the camera to keep a fish in the clear. `slack` is how far out of that the fish may
// still be, and runs out within two seconds, so that a close-up begins with a glide.
// `distance` is over 1.0 if the camera stands back from the whole reef.
pub data Lens {
  center: Vec2,
  zoom: F32 = 1,
  distance: F32 = 1,
  shift: Vec2 = Vec2.zero(),
  slack: F32 = full_slack,
}

fn ease_over(seconds: F32) -> F32 { 1 - exp(seconds * -2.5) }

// Call this when there's a new subject.
pub fn Lens.loosen(edit self) { @slack = full_slack }

// Glides in on a subject, or back out if there's none.
pub fn Lens.track(edit self, subject: Vec2?, seconds: F32) {
  ease = ease_over(seconds)
  @center = @center.mix(subject else @center, ease)
  @zoom = mix(@zoom, if subject is none { 1 } else { close_up_zoom }, ease)
}

// Call this after `track`. With no fish, it glides back to where `track` has it.
pub fn Lens.keep_in_view(
  edit self,
  fish: Vec2?,
  clear: Clearing,
  reef_size: Vec2,
  aspect: F32,
  seconds: F32,
) {
  ease = ease_over(seconds)
  @slack = max(@slack * (1 - ease) - seconds * 5, 0)
  @shift = @shift * (1 - ease)
  at = fish else return

  unshifted = Lens { ..self, shift: Vec2.zero() }.shot(reef_size, aspect)
  @shift += unshifted.way_out_of(clear, at, easy_margin) * ease

  // A glide alone would lag behind a fish that's bolting or hurried.
  stray = @shot(reef_size, aspect).way_out_of(clear, at, least_margin)
  @shift += stray.normalize_or_zero() * max(stray.length() - @slack, 0)
}

// Stands just far enough back that all of the whole reef but its `rim` is between the clearing's
// top and its bottom. In a tiny window, it gives up once that's down to half of the height.
pub fn Lens.stand_back(edit self, rim: Vec2, clear: Clearing, reef_size: Vec2, aspect: F32) {
  corner = Lens { center: reef_size / 2 }.shot(reef_size, aspect).share_of_window(rim)
  room = min(0.5 - clear.top_left.y, clear.bottom_right.y - 0.5)
  @distance = max((corner.y - 0.5).abs() / max(room, 0.25), 1)
}

// `aspect` is the picture's width over its height. Zoomed out, it has the whole reef in its middle,
// and a close-up only strays outside that by its shift.
pub fn Lens.camera(self, reef_size: Vec2, aspect: F32) -> Camera2d {
  whole = vec2(aspect, 1) * (max(reef_size.y, reef_size.x / aspect) * @distance)
  (corner, size) = ((reef_size - whole) / 2, whole / @zoom)
  top_left = (@center - size / 2).min(corner + whole - size).max(corner) + @shift
  Camera2d { top_left, size }
}

// `aspect` is the window's. A turn shows the reef larger just when one of the two is wide and the
// other is tall.
pub fn Lens.shot(self, reef_size: Vec2, aspect: F32) -> Shot {
  if (reef_size.x - reef_size.y) * (aspect - 1) < 0 {
    Shot { camera: @camera(reef_size, 1 / aspect), orientation: :turned }
  } else {
    Shot { camera: @camera(reef_size, aspect), orientation: :upright }
  }
}

// The camera takes an upright picture of the reef, which may then be turned to fill the window. A
// share of either runs from (0, 0) at its top left to (1, 1).
pub data Shot { camera: Camera2d, orientation: Orientation }

const middle = vec2(0.5, 0.5)

pub fn Shot.share_of_picture(self, of_window: Vec2) -> Vec2 {
  middle + @orientation.to_reef(of_window - middle)
}

pub fn Shot.place_at(self, of_window: Vec2) -> Vec2 {
  @camera.top_left + @share_of_picture(of_window) * @camera.size
}

pub fn Shot.share_of_window(self, place: Vec2) -> Vec2 {
  middle + @orientation.to_window((place - @camera.top_left) / @camera.size - middle)
}

// How far a place on the reef is beyond the part of the clearing that's `margin` from its edges, or
// beyond its middle if it's too small for that.
fn Shot.way_out_of(self, clear: Clearing, place: Vec2, margin: F32) -> Vec2 {
  (a, b) = (@place_at(clear.top_left), @place_at(clear.bottom_right))
  out = place - a.mix(b, 0.5)
  reach = ((b - a).abs() / 2 - vec2(margin, margin)).max(Vec2.zero())
  out - out.min(reach).max(reach * -1)
}
