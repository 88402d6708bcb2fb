// Which way up the window shows the reef. It changes what things are called, and never what
// happens.
import shading { Vec2, vec2 }

// A reef that's turned has gone a quarter clockwise, so its top is at the window's right.
pub type Orientation = upright | turned

// Which way a direction on the reef points in the window.
pub fn Orientation.to_window(self, way: Vec2) -> Vec2 {
  if self == :turned { vec2(-way.y, way.x) } else { way }
}

pub fn Orientation.to_reef(self, way: Vec2) -> Vec2 {
  if self == :turned { vec2(way.y, -way.x) } else { way }
}
