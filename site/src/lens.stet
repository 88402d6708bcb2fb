// Which part of the reef the window shows.
import shading { Camera2d, Vec2, exp, mix, vec2 }
import ./life/orientation { Orientation }

const close_up_zoom: F32 = 1.9

pub data Lens { center: Vec2, zoom: F32 = 1 }

// Glides in on a subject, or back out if there's none.
pub fn Lens.track(edit self, subject: Vec2?, seconds: F32) {
  ease = 1 - exp(seconds * -2.5)
  @center = @center.mix(subject else @center, ease)
  @zoom = mix(@zoom, if subject is none { 1 } else { close_up_zoom }, ease)
}

// `aspect` is the picture's width over its height. Zoomed out, it has the whole reef in its middle,
// and a close-up never strays outside that.
pub fn Lens.camera(self, reef_size: Vec2, aspect: F32) -> Camera2d {
  whole = vec2(aspect, 1) * max(reef_size.y, reef_size.x / aspect)
  (corner, size) = ((reef_size - whole) / 2, whole / @zoom)
  Camera2d { top_left: (@center - size / 2).min(corner + whole - size).max(corner), size }
}

// `aspect` is the window's. A turn shows the reef larger just when one of the two is wide and the
// other is tall.
pub fn Lens.shot(self, reef_size: Vec2, aspect: F32) -> Shot {
  if (reef_size.x - reef_size.y) * (aspect - 1) < 0 {
    Shot { camera: @camera(reef_size, 1 / aspect), orientation: :turned }
  } else {
    Shot { camera: @camera(reef_size, aspect), orientation: :upright }
  }
}

// The camera takes an upright picture of the reef, which may then be turned to fill the window. A
// share of either runs from (0, 0) at its top left to (1, 1).
pub data Shot { camera: Camera2d, orientation: Orientation }

const middle = vec2(0.5, 0.5)

pub fn Shot.share_of_picture(self, of_window: Vec2) -> Vec2 {
  middle + @orientation.to_reef(of_window - middle)
}

pub fn Shot.place_at(self, of_window: Vec2) -> Vec2 {
  @camera.top_left + @share_of_picture(of_window) * @camera.size
}

pub fn Shot.share_of_window(self, place: Vec2) -> Vec2 {
  middle + @orientation.to_window((place - @camera.top_left) / @camera.size - middle)
}
