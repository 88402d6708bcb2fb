// Who trusts whom, and who is inspecting with whom. The fields are private, so the rules here hold
// whatever the rest of the program does.
import ./ids { FishId, LumpId, shoal_size }
import ./inspection { Inspection, Move, Nature, Volunteer }
import ./trust { Bond, Rating }

// `bonds[a][b]` is what a remembers of b. Only one pair inspects a lump at a time.
pub type Society {
  bonds: [[Bond; shoal_size]; shoal_size],
  pub readonly pairs: Map<LumpId, Inspection> = Map(),
}
  // Every pair is two different fish, each of which accepts the other.
  claim every _, pair in @pairs {
    pair.outcome == :underway
      and pair.mover.fish != pair.waiter.fish
      and @bonds[pair.mover.fish][pair.waiter.fish].rating >= pair.mover.standard
      and @bonds[pair.waiter.fish][pair.mover.fish].rating >= pair.waiter.standard
  }
  // No fish is in two pairs.
  claim every lump, pair in @pairs {
    every other_lump, other in @pairs {
      lump == other_lump
        or not (other.includes(pair.mover.fish) or other.includes(pair.waiter.fish))
    }
  }
  // Only a turn of an inspection changes a rating, until a fish is replaced by a stranger.
  claim every method except [take_turn, replace_fish] { @bonds == old @bonds }

pub fn Society.new() -> Society {
  claim every a: FishId {
    every b: FishId { result.bond(a, b) == Bond() }
  }

  Society { bonds: [[Bond(); shoal_size]; shoal_size] }
}

pub fn Society.bond(self, fish: FishId, partner: FishId) -> Bond { @bonds[fish][partner] }

pub fn Society.rating(self, fish: FishId, partner: FishId) -> Rating {
  @bonds[fish][partner].rating
}

pub fn Society.is_paired(self, fish: FishId) -> Bool {
  @pairs.any((_, pair) => pair.includes(fish))
}

// ## Pairing

fn Society.accepts(self, volunteer: Volunteer, partner: FishId) -> Bool {
  partner != volunteer.fish
    and not @is_paired(volunteer.fish)
    and @rating(volunteer.fish, partner) >= volunteer.standard
}

pub fn Society.both_accept(self, a: Volunteer, b: Volunteer) -> Bool {
  @accepts(a, b.fish) and @accepts(b, a.fish)
}

// Of those who would have it, the one that the asker rates highest. A tie goes to the earliest.
pub fn Society.best_partner(self, asker: Volunteer, others: [Volunteer]) -> Volunteer? {
  claim (result is none) == not others.any(other => @both_accept(asker, other))
  claim if result is some(best) { others.has(best) and @both_accept(asker, best) }
  claim if result is some(best) {
    every other in others {
      not @both_accept(asker, other)
        or @rating(asker.fish, other.fish) <= @rating(asker.fish, best.fish)
    }
  }

  others
    .filter(other => @both_accept(asker, other))
    .min_by(other => -@rating(asker.fish, other.fish))
}

pub fn Society.pair_up(edit self, lump: LumpId, asker: Volunteer, asked: Volunteer) -> Bool {
  claim result == ((old self).both_accept(asker, asked) and not (old @pairs).has(lump))
  claim if result {
    @pairs.get(lump) == Inspection(asker, asked)
  } else {
    identical(self, old self)
  }

  claim every other: LumpId {
    other == lump or @pairs.get(other) == (old @pairs).get(other)
  }

  if @pairs.has(lump) or not @both_accept(asker, asked) { return false }
  @pairs[lump] = Inspection(asker, asked)
  true
}

// ## Inspecting

// Returns the inspection as it stands after the turn. If it's over, the two rate each other and
// part.
pub fn Society.take_turn(edit self, lump: LumpId, move: Move, nature: Nature) -> Inspection {
  require @pairs.has(lump)
  claim (old @pairs).get(lump) is some(pair) and result == pair.after(move, nature)
  claim @pairs.get(lump) == (if result.outcome == :underway { some(result) } else { none })

  // The two partners are rated by what they did, and by nobody else.
  claim every a: FishId {
    every b: FishId {
      @bond(a, b) == (old self).bond(a, b)
        or (result.outcome != :underway and a != b and result.includes(a) and result.includes(b))
    }
  }

  claim if result.outcome != :underway {
    (mover, waiter, mattered) = (result.mover, result.waiter, result.outcome == :judged(:dangerous))
    @bond(mover.fish, waiter.fish)
        == (old self).bond(mover.fish, waiter.fish).after(waiter.conduct(), mattered)
      and @bond(waiter.fish, mover.fish)
        == (old self).bond(waiter.fish, mover.fish).after(mover.conduct(), mattered)
  }

  // Nobody thinks better of a fish that hung back.
  claim every a: FishId {
    every shirker in [result.mover, result.waiter] {
      shirker.balks == 0 or @rating(a, shirker.fish) <= (old self).rating(a, shirker.fish)
    }
  }

  pair = (@pairs.get(lump) else panic("nobody is inspecting it")).after(move, nature)
  if pair.outcome == :underway {
    @pairs[lump] = pair
    return pair
  }

  _ = @pairs.swap_remove(lump)
  (a, b, mattered) = (pair.mover, pair.waiter, pair.outcome == :judged(:dangerous))
  @bonds[a.fish][b.fish] = @bonds[a.fish][b.fish].after(b.conduct(), mattered)
  @bonds[b.fish][a.fish] = @bonds[b.fish][a.fish].after(a.conduct(), mattered)
  pair
}

// ## Comings and goings

// A lump has gone or moved, so its inspection is called off, and nobody is rated for it.
pub fn Society.forget_lump(edit self, lump: LumpId) {
  claim not @pairs.has(lump)

  _ = @pairs.swap_remove(lump)
}

// A fish has been eaten. Its number goes to a newcomer, who is a stranger to everyone.
pub fn Society.replace_fish(edit self, fish: FishId) {
  claim not @is_paired(fish)
  claim every a: FishId {
    every b: FishId {
      @bond(a, b) == (if a == fish or b == fish { Bond() } else { (old self).bond(a, b) })
    }
  }

  @pairs.retain((_, pair) => not pair.includes(fish))
  @bonds[fish] = [Bond(); shoal_size]
  for edit row in @bonds { row[fish] = Bond() }
}
