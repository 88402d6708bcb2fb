// The real sponges, which do nothing but look suspicious.
import shading { Vec2 }
import ../rules/ids { LumpId }
import ../rules/inspection { Nature }
import ./lump { Lump }

pub type Hue = orange | violet | yellow | rose | red

// `shape` is a seed for the arrangement of its lobes.
pub data Sponge { id: LumpId, at: Vec2, radius: F32, hue: Hue, shape: Int, planted_at: F32 }

pub fn Sponge.lump(self) -> Lump {
  Lump { id: @id, at: @at, radius: @radius, nature: Nature.sponge() }
}
