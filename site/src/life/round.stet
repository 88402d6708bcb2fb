// One round of the race to find wild frogfish. While one is hidden, the reef lists it among the
// sponges, and only this module knows which it is.
import shading { Vec2 }
import ../rules/ids { LumpId }
import ../rules/inspection { Nature, last_pace }
import ../rules/score { Score }
import ./dice { Dice }
import ./frogfish { Frogfish }
import ./lump { Lump }
import ./shoal { Shoal }
import ./sponge { Sponge }
import ./wild { Wild }

pub const lump_count = 10
const wild_count = 3

// `decoys` has the round's own real sponges, until they're pulled up and their numbers are free.
pub type Round { wild: List<Wild>, decoys: List<LumpId>, misses: Size = 0 }
  claim @wild.size == 3
  // Each has a number of its own, which isn't that of the viewer's frogfish.
  claim every i, one in @wild {
    one.body.id != frogfish.id
      and every j, other in @wild { i == j or one.body.id != other.body.id }
  }
  // Each is found once at most, so a find is never taken back or counted again.
  claim every method {
    every i, was in old @wild { was.is_hidden() or @wild[i].finder == was.finder }
  }
  // The score is frozen once none is hidden.
  claim every method {
    (old self).score().hidden > 0 or @score() == (old self).score()
  }

// The lumps are already in place, so nothing about one can depend on whether it's alive.
pub fn Round.new(lumps: [Sponge], edit luck: Dice) -> Round {
  proved require lumps.size == lump_count
  proved require every i, one in lumps { one.id == i + 1 }
  claim result.score() == Score { hidden: 3, yours: 0, shoals: 0, misses: 0 }

  var real: List<Sponge> = lumps, alive = List<Wild>()
  for _ in 0..wild_count {
    disguise = real.remove(luck.below(real.size))
    alive.push(Wild(disguise, luck.below(1_000_000_000)))
  }

  Round { wild: alive, decoys: real.map(sponge => sponge.id) }
}

pub fn Round.score(self) -> Score {
  claim result.hidden + result.yours + result.shoals == 3

  Score {
    hidden: @wild.count(one => one.is_hidden()),
    yours: @wild.count(one => one.finder == :viewer),
    shoals: @wild.count(one => one.finder == :shoal),
    misses: @misses,
  }
}

fn Round.hidden_in(self, id: LumpId) -> Frogfish? {
  @wild.first_where(one => one.is_hidden() and one.body.id == id)?.body
}

pub fn Round.is_exposing(self, id: LumpId) -> Bool {
  @wild.any(one => one.is_exposed() and one.body.id == id)
}

// Those that have been found, and are still on the reef.
pub fn Round.exposed(self) -> List<Frogfish> {
  claim every body in result { @is_exposing(body.id) }

  @wild.filter(one => one.is_exposed()).map(one => one.body)
}

// A hidden frogfish that has its eyes open, or its lure out.
pub data Tell { body: Frogfish, is_peeking: Bool }

pub fn Round.tells(self) -> List<Tell> {
  claim every tell in result { tell.is_peeking or tell.body.lure > 0 }

  @wild
    .filter(one => one.is_hidden() and (one.is_peeking() or one.body.lure > 0))
    .map(one => Tell { body: one.body, is_peeking: one.is_peeking() })
}

// What the shoal meets, where the reef shows this sponge.
pub fn Round.lump_at(self, sponge: Sponge) -> Lump {
  // Only its nature and its lure can differ from the sponge's, and it shows at the eighth pace.
  claim identical(Lump { ..result, nature: Nature.sponge(), bait: none }, sponge.lump())
  claim if @hidden_in(sponge.id) is some(body) {
    identical(result.nature, Nature.frogfish(8)) and (result.bait is none or body.lure > 0.5)
  } else {
    identical(result, sponge.lump())
  }

  body = @hidden_in(sponge.id) else return sponge.lump()
  Lump { ..sponge.lump(), nature: Nature.frogfish(last_pace), bait: body.lump().bait }
}

// The viewer has tugged at a lump. Returns whether that was a find.
pub fn Round.tug(edit self, id: LumpId, edit group: Shoal, reef_size: Vec2) -> Bool {
  claim group.has_only_forgotten(old group)

  // A tug at a hidden one is the viewer's find, and one at a decoy is a miss while any is hidden.
  spec was = (old self).score()
  spec is_miss = (old @decoys).has(id) and was.hidden > 0
  claim result == ((old self).hidden_in(id) is not none)
  claim @score().yours == was.yours + (if result { 1 } else { 0 }) and @score().shoals == was.shoals
  claim @misses == was.misses + (if is_miss { 1 } else { 0 }) and not @decoys.has(id)

  if @decoys.has(id) and @score().hidden > 0 { @misses += 1 }
  @decoys.retain(other => other != id)

  index = @wild.find_where(one => one.body.id == id) else return false
  is_find = @wild[index].is_hidden()
  @wild[index].startle(edit group, reef_size)
  is_find
}

// `tame` is the viewer's frogfish.
pub fn Round.step(
  edit self,
  sponges: [Sponge],
  tame: Frogfish,
  edit group: Shoal,
  reef_size: Vec2,
) {
  lumps = sponges.map(sponge => sponge.lump()) + (@exposed() + [tame]).map(one => one.lump())
  for edit one in @wild { one.step(lumps, edit group, reef_size) }
}

pub fn Round.hunt(edit self, edit group: Shoal) {
  for edit one in @wild { one.hunt(edit group) }
}
