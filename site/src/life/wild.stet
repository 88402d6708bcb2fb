// A wild frogfish, which stands in for a sponge until it's found, and then leaves.
import math { tau }
import shading { Vec2, vec2 }
import ./clock { tick_seconds }
import ./dice { Dice }
import ./frogfish { Frogfish }
import ./lump { Lump }
import ./shoal { Shoal }
import ./sponge { Sponge }

// It's gone once it's this far past the reef's edge.
pub const offing: F32 = 12

// If it's blocked, or has spent this long on detours, it clambers over whatever is in its way.
const seconds_before_clambering: F32 = 20

pub type Finder = viewer | shoal

// `walked_for` is in seconds.
pub type Wild {
  pub readonly body: Frogfish,
  pub readonly finder: Finder? = none,
  pub readonly is_gone: Bool = false,
  walked_for: F32 = 0,
}

pub fn Wild.new(disguise: Sponge, edit luck: Dice) -> Wild {
  Sponge { id, at, radius, hue, shape, .. } = disguise
  heading = luck.between(0, tau)
  Wild { body: Frogfish { id, at, radius, shape, heading, hue, old_hue: hue } }
}

pub fn Wild.is_hidden(self) -> Bool { @finder is none }

// It has been found, and is still on the reef.
pub fn Wild.is_exposed(self) -> Bool { @finder is not none and not @is_gone }

// The viewer has tugged at it, which is a find if it was hidden.
pub fn Wild.startle(edit self, edit group: Shoal, reef_size: Vec2) {
  if @is_hidden() { @finder = :viewer }
  if @body.goal is none { @set_off(edit group, reef_size) }
}

// It makes for the nearest edge.
fn Wild.set_off(edit self, edit group: Shoal, reef_size: Vec2) {
  (at, far) = (@body.at, reef_size + vec2(offing, offing))
  exits = [vec2(-offing, at.y), vec2(far.x, at.y), vec2(at.x, -offing), vec2(at.x, far.y)]
  @body.set_off(exits.min_by(exit => (exit - at).length()) else panic("there are four exits"))
  group.lose_track_of(@body.id)
}

pub fn Wild.step(edit self, lumps: [Lump]) {
  if not @is_exposed() { return }
  @body.age(tick_seconds)
  exit = @body.goal else return

  @walked_for += tick_seconds
  is_clambering = @body.is_stuck() or @walked_for > seconds_before_clambering
  obstacles = lumps.filter(other => other.id != @body.id and not is_clambering)
  next = @body.heave_toward(exit, obstacles, tick_seconds)
  @is_gone = @body.move_to(next, exit, tick_seconds)
}
