// Two fish edge toward a lump by turns, until they can tell what it is or both lose their nerve.
import ./ids { FishId }
import ./trust { Conduct, Rating }

// A pair starts at pace 0, and a fish at the last pace has its nose to the lump.
pub const last_pace = 8

// A pair that turns back from here or closer believes that it has seen enough.
pub const close_enough = 5

// README.md promises these numbers, and the claims below go by them.
claim close_enough == 5 and last_pace == 8

pub type Pace = Int where 0 <= it <= last_pace
pub type Move = advance | hold
pub type Verdict = harmless | dangerous
pub type Outcome = underway | gave_up | judged(Verdict)

sealed Hidden

// What a lump really is. It's sealed, so other modules can't read it or compare it, and only an
// inspection can look inside.
pub type Nature { shows_from: Hidden<Pace?> }

pub fn Nature.sponge() -> Nature {
  claim result.unmasked_at() is none

  Nature { shows_from: Hidden(none) }
}

// The better a frogfish's disguise, the later the pace at which it shows.
pub fn Nature.frogfish(shows_from: Pace) -> Nature {
  claim result.unmasked_at() == shows_from

  Nature { shows_from: Hidden(some(shows_from)) }
}

// It's none for a sponge.
fn Nature.unmasked_at(self) -> Pace? { reveal @shows_from }

fn Nature.shows_at(self, pace: Pace) -> Bool { @unmasked_at() is some(from) and pace >= from }

// A fish that's willing to inspect, with any partner that it rates at `standard` or better.
pub data Volunteer { fish: FishId, standard: Rating }

// `balks` counts the turns that it let pass when it wasn't in the lead.
pub data Inspector { fish: FishId, standard: Rating, pace: Pace = 0, balks: Size = 0 }

pub fn Inspector.conduct(self) -> Conduct {
  claim (result == :hung_back) == (@balks > 0)
  claim (result == :kept_up) == (@balks == 0 and @pace > 0)

  if @balks > 0 { :hung_back } else if @pace > 0 { :kept_up } else { :untried }
}

// It's the `mover`'s turn, and the two change places after each one.
pub type Inspection {
  pub readonly mover: Inspector,
  pub readonly waiter: Inspector,
  pub readonly outcome: Outcome = :underway,
  waiter_held: Bool = false,
}
  claim @mover.fish != @waiter.fish
  claim @outcome != :underway or @front() < last_pace
  claim @outcome != :judged(:harmless) or @front() >= close_enough
  // A fish only falls behind by hanging back.
  claim @mover.pace <= @waiter.pace or @waiter.balks > 0
  claim @waiter.pace <= @mover.pace + 1 or @mover.balks > 0
  // Two holds in a row end it, so nobody can stall for long.
  claim @outcome != :underway
    or @mover.balks + @waiter.balks <= @front() + (if @waiter_held { 1 } else { 0 })

pub fn Inspection.new(asker: Volunteer, asked: Volunteer) -> Inspection {
  proved require asker.fish != asked.fish
  claim (result.mover.fish, result.mover.standard) == (asker.fish, asker.standard)
  claim (result.waiter.fish, result.waiter.standard) == (asked.fish, asked.standard)
  claim result.front() == 0 and result.mover.balks == 0 and result.waiter.balks == 0

  Inspection {
    mover: Inspector { fish: asker.fish, standard: asker.standard },
    waiter: Inspector { fish: asked.fish, standard: asked.standard },
  }
}

// The pace of whichever fish is closer.
pub fn Inspection.front(self) -> Pace {
  claim result >= @mover.pace and result >= @waiter.pace
  claim result == @mover.pace or result == @waiter.pace

  max(@mover.pace, @waiter.pace)
}

pub fn Inspection.includes(self, fish: FishId) -> Bool {
  claim result == [@mover.fish, @waiter.fish].has(fish)

  @mover.fish == fish or @waiter.fish == fish
}

pub fn Inspection.leader(self) -> Inspector {
  claim [@mover, @waiter].has(result) and result.pace == @front()

  if @mover.pace >= @waiter.pace { @mover } else { @waiter }
}

pub fn Inspection.follower(self) -> Inspector {
  claim [@mover, @waiter].has(result) and result.fish != @leader().fish

  if @mover.pace >= @waiter.pace { @waiter } else { @mover }
}

// To advance is to draw level with the front and go one pace beyond it. To hold is to hang back,
// unless the mover is already ahead and is only waiting for its partner.
pub fn Inspection.after(self, move: Move, nature: Nature) -> Inspection {
  proved require @outcome == :underway
  claim never panics

  // They take turns, and only the mover moves.
  claim result.mover == @waiter
  claim result.waiter.fish == @mover.fish and result.waiter.standard == @mover.standard
  claim result.waiter.pace == (if move == :advance { @front() + 1 } else { @mover.pace })

  // A fish is blamed just when it hangs back, and no later courage wipes that out.
  spec hangs_back = move == :hold and @mover.pace <= @waiter.pace
  claim result.waiter.balks == @mover.balks + (if hangs_back { 1 } else { 0 })

  // A sponge never raises the alarm, and a frogfish never fools a pair that goes all the way.
  claim if nature.unmasked_at() is none { result.outcome != :judged(:dangerous) }
  claim if nature.unmasked_at() is not none and result.front() == last_pace {
    result.outcome == :judged(:dangerous)
  }

  // The alarm is raised just when the disguise fails. Otherwise they go on until one of them has
  // its nose to the lump or both have held, and only then judge it or give up.
  spec is_unmasked = nature.unmasked_at() is some(pace) and result.front() >= pace
  spec is_over = result.front() == last_pace or (move == :hold and @waiter_held)
  claim (result.outcome == :judged(:dangerous)) == is_unmasked
  claim (result.outcome == :underway) == not (is_unmasked or is_over)
  claim result.outcome != :gave_up or result.front() < close_enough
  claim result.waiter_held == (move == :hold)

  var moved = @mover
  match move {
    :advance => moved.pace = @front() + 1
    :hold => if @mover.pace <= @waiter.pace { moved.balks += 1 }
  }

  front = max(moved.pace, @waiter.pace)
  outcome = outcome_at(front, nature, move == :hold and @waiter_held)
  Inspection { mover: @waiter, waiter: moved, outcome, waiter_held: move == :hold }
}

fn outcome_at(front: Pace, nature: Nature, both_held: Bool) -> Outcome {
  if nature.shows_at(front) { return :judged(:dangerous) }
  if front < last_pace and not both_held { return :underway }
  if front >= close_enough { :judged(:harmless) } else { :gave_up }
}

// Until a pair is close enough to tell, inspecting a frogfish is just like inspecting a sponge.
pub proof fn a_disguise_gives_nothing_away(pair: Inspection, move: Move, shows_from: Pace) {
  require pair.outcome == :underway

  spec at_sponge = pair.after(move, Nature.sponge())
  claim if at_sponge.front() < shows_from {
    pair.after(move, Nature.frogfish(shows_from)) == at_sponge
  }
}
