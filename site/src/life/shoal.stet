// The little fish, and what each decides to do.
import shading { Vec2, direction, noise, vec2 }
import ../rules/ids { LumpId, shoal_size }
import ../rules/society { Society }
import ./dice { Dice }
import ./fish { Fish, Urge }
import ./lump { Lump }
import ./steering

const cruising_speed: F32 = 8.5

// How far a fish keeps from a lump that it knows nothing about.
pub const wary_distance: F32 = 9

// A fish's id is its place in the list.
pub data Shoal { fish: List<Fish>, society: Society, reef_size: Vec2, luck: Dice, time: F32 = 0 }

pub fn Shoal.new(seed: Int, reef_size: Vec2) -> Shoal {
  var luck = Dice(seed), newborn = List<Fish>()
  for id in 0..shoal_size {
    at = luck.place(reef_size * 0.2, reef_size * 0.8)
    newborn.push(Fish(id, id, at, edit luck))
  }

  Shoal { fish: newborn, society: Society(), reef_size, luck }
}

pub fn Shoal.step(edit self, lumps: [Lump], seconds: F32) {
  @time += seconds
  for id in 0..shoal_size {
    urge = @cruise(@fish[id], lumps)
    @fish[id].swim(urge, seconds)
  }
}

// A fish with nothing to do keeps company with the rest, and drifts toward whatever it's unsure of.
fn Shoal.cruise(self, me: Fish, lumps: [Lump]) -> Urge {
  whim = direction(noise(vec2(F32(me.id) * 3.7, @time * 0.15)) * 14) * 2.5
  curiosity = if @nearest_mystery(me, lumps) is some(mystery) {
    steering.arrive(me.at, mystery.at, 3.5)
  } else {
    steering.arrive(me.at, @reef_size / 2, 1)
  }

  drift = me.forward() * 3 + whim + curiosity + steering.school(me, @fish)
  Urge { wanted: @safely(me, drift.normalize_or_zero() * cruising_speed, lumps) }
}

pub fn Shoal.nearest_mystery(self, me: Fish, lumps: [Lump]) -> Lump? {
  lumps
    .filter(other => @society.verdict(me.id, other.id) is none)
    .min_by(other => other.gap_to(me.at))
}

// Adjusts a velocity to keep clear of lumps, of other fish and of the reef's edge.
pub fn Shoal.safely(self, me: Fish, wanted: Vec2, lumps: [Lump]) -> Vec2 {
  var safe = wanted + steering.give_way(me, @fish) + steering.stay_on_reef(me.at, @reef_size)
  for obstacle in lumps {
    safe = steering.skirt(safe, me.at, obstacle, @berth(me, obstacle.id))
  }

  safe
}

// Some fish keep farther off than others, which also saves them from swimming in single file.
fn Shoal.berth(self, me: Fish, obstacle: LumpId) -> F32 {
  caution = (1.2 - me.temperament.nerve) * 7 + F32(me.id % 4) * 0.7
  match @society.verdict(me.id, obstacle) {
    none => wary_distance + caution
    some(:harmless) => 0.5
    some(:dangerous) => wary_distance + caution + 4
  }
}
