// A wild frogfish, which stands in for a sponge until it's found.
import math { tau }
import ./dice { Dice }
import ./frogfish { Frogfish }
import ./sponge { Sponge }

pub type Wild { pub readonly body: Frogfish }

pub fn Wild.new(disguise: Sponge, edit luck: Dice) -> Wild {
  Sponge { id, at, radius, hue, shape, .. } = disguise
  heading = luck.between(0, tau)
  Wild { body: Frogfish { id, at, radius, shape, heading, hue, old_hue: hue } }
}
