// Which part of the reef the window shows.
import shading { Camera2d, Vec2, exp, mix, vec2 }

const close_up_zoom: F32 = 1.9

pub data Lens { center: Vec2, zoom: F32 = 1 }

// Glides in on a subject, or back out if there's none.
pub fn Lens.track(edit self, subject: Vec2?, seconds: F32) {
  ease = 1 - exp(seconds * -2.5)
  @center = @center.mix(subject else @center, ease)
  @zoom = mix(@zoom, if subject is none { 1 } else { close_up_zoom }, ease)
}

// `aspect` is the window's width over its height. Zoomed out, it has the whole reef in its middle,
// and a close-up never strays outside that picture.
pub fn Lens.camera(self, reef_size: Vec2, aspect: F32) -> Camera2d {
  whole = vec2(aspect, 1) * max(reef_size.y, reef_size.x / aspect)
  (corner, size) = ((reef_size - whole) / 2, whole / @zoom)
  Camera2d { top_left: (@center - size / 2).min(corner + whole - size).max(corner), size }
}
