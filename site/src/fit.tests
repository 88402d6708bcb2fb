// Where a window should show each place, while it shows the whole reef. The page's tests check
// lens.stet against this, so it does its own arithmetic and mustn't use any of that.
import shading { Vec2, vec2 }

// The reef is shown whole, in the middle of a window of this size. It's turned a quarter clockwise
// if that makes it larger.
pub data Fit { reef_size: Vec2, window: Vec2 }

fn Fit.upright_scale(self) -> F32 { min(@window.x / @reef_size.x, @window.y / @reef_size.y) }

fn Fit.turned_scale(self) -> F32 { min(@window.x / @reef_size.y, @window.y / @reef_size.x) }

fn Fit.is_turned(self) -> Bool { @turned_scale() > @upright_scale() }

// How many pixels a unit of the reef takes.
pub fn Fit.scale(self) -> F32 { max(@upright_scale(), @turned_scale()) }

pub fn Fit.pixel_of(self, place: Vec2) -> Vec2 {
  out = place - @reef_size / 2
  @window / 2 + (if @is_turned() { vec2(-out.y, out.x) } else { out }) * @scale()
}

pub fn Fit.place_at(self, pixel: Vec2) -> Vec2 {
  @reef_size / 2 + @on_reef(pixel - @window / 2) / @scale()
}

// The way on the reef that goes this way in the window.
pub fn Fit.on_reef(self, way: Vec2) -> Vec2 {
  if @is_turned() { vec2(way.y, -way.x) } else { way }
}

const upright = Fit { reef_size: vec2(160, 100), window: vec2(800, 600) }
const turned = Fit { reef_size: vec2(160, 100), window: vec2(400, 640) }

expect upright.pixel_of(vec2(10, 20)) == vec2(50, 150)
expect upright.place_at(vec2(50, 150)) == vec2(10, 20)
expect turned.pixel_of(vec2(10, 20)) == vec2(320, 40)
expect turned.place_at(vec2(320, 40)) == vec2(10, 20)
