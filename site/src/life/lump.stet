// A lump as the shoal meets it. Sponges and frogfish look just alike here.
import shading { Vec2, vec2 }
import ../rules/ids { LumpId }
import ../rules/inspection { Nature }

// Lumps keep this far from the reef's edge, so that there's room to swim around them.
const margin: F32 = 12

// A place that's this near a lump's edge still counts as on the lump.
const fringe: F32 = 0.5

// `bait` is where something that looks like a worm is wriggling beside it.
pub data Lump {
  id: LumpId,
  at: Vec2,
  radius: F32,
  nature: Nature,
  is_still: Bool = true,
  bait: Vec2? = none,
}

// How far a place is from the lump's edge.
pub fn Lump.gap_to(self, place: Vec2) -> F32 { (place - @at).length() - @radius }

// Whether the lump is at a place. A press there is on the lump, and a crumb can't lie there.
pub fn Lump.covers(self, place: Vec2) -> Bool { @gap_to(place) < fringe }

// The nearest place to `at` where a lump may stand.
pub fn within_reef(at: Vec2, reef_size: Vec2) -> Vec2 {
  at.max(vec2(margin, margin)).min(reef_size - vec2(margin, margin))
}
