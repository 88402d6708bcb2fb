// One round of the race to find wild frogfish. While one is hidden, the reef lists it among the
// sponges, and only this module knows which it is.
import ../rules/inspection { Nature, last_pace }
import ./dice { Dice }
import ./lump { Lump }
import ./sponge { Sponge }
import ./wild { Wild }

pub const lump_count = 10
const wild_count = 3

pub type Round { wild: List<Wild> }
  claim @wild.size == 3

// The lumps are already in place, so nothing about one can depend on whether it's alive.
pub fn Round.new(lumps: [Sponge], edit luck: Dice) -> Round {
  proved require lumps.size == lump_count

  var real: List<Sponge> = lumps, alive = List<Wild>()
  for _ in 0..wild_count {
    alive.push(Wild(real.remove(luck.below(real.size)), edit luck))
  }

  Round { wild: alive }
}

// What the shoal meets, where the reef shows this sponge.
pub fn Round.lump_at(self, sponge: Sponge) -> Lump {
  if not @wild.any(one => one.body.id == sponge.id) { return sponge.lump() }
  Lump { ..sponge.lump(), nature: Nature.frogfish(last_pace) }
}
