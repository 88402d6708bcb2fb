// The weed that carpets the floor, as a grid of heights from 0.0 (bare sand) to 1.0.
import shading { Vec2, smoothstep, vec2 }

pub const cell_size: F32 = 1.25

const bite_radius: F32 = 3.3

// The cells come in rows from the top.
pub type Turf { pub readonly columns: Int, pub readonly rows: Int, pub readonly heights: List<F32> }

pub fn Turf.new(size: Vec2) -> Turf {
  columns = (size.x / cell_size).ceil().to_int_clamped(1, 1000)
  rows = (size.y / cell_size).ceil().to_int_clamped(1, 1000)
  Turf { columns, rows, heights: List.filled(columns * rows, 1) }
}

// The column and row under a place, or the nearest if that's beyond the edge.
fn Turf.cell_at(self, at: Vec2) -> (Int, Int) {
  column = (at.x / cell_size).to_int_clamped(0, @columns - 1)
  (column, (at.y / cell_size).to_int_clamped(0, @rows - 1))
}

pub fn Turf.height_at(self, at: Vec2) -> F32 {
  (column, row) = @cell_at(at)
  @heights[row * @columns + column]
}

// Crops the weed around a place, and most closely at its center.
pub fn Turf.bite(edit self, at: Vec2) { @crop(at, 0, bite_radius) }

// Nothing grows under a sponge.
pub fn Turf.smother(edit self, at: Vec2, radius: F32) { @crop(at, radius - 1.2, radius) }

// Leaves no weed within `inner` of a place, and all of it beyond `outer`.
fn Turf.crop(edit self, at: Vec2, inner: F32, outer: F32) {
  reach = vec2(outer, outer)
  (left, top) = @cell_at(at - reach)
  (right, bottom) = @cell_at(at + reach)
  for row in top..=bottom {
    for column in left..=right {
      center = vec2(F32(column) + 0.5, F32(row) + 0.5) * cell_size
      @heights[row * @columns + column] *= smoothstep(inner, outer, (center - at).length())
    }
  }
}

// Bare sand is slow to sprout, so a clearing lasts for a while and then closes quickly.
pub fn Turf.grow(edit self, seconds: F32) {
  for edit height in @heights {
    height = min(height + (0.0015 + height * 0.022) * seconds, 1)
  }
}
