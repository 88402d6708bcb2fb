// Who trusts whom, who is inspecting with whom, and who knows what. Other modules can't write the
// fields, so the rules here hold whatever the rest of the program does.
import ./belief { Belief, Source }
import ./ids { FishId, LumpId, most_lumps, shoal_size }
import ./inspection { Inspection, Move, Nature, Verdict, Volunteer }
import ./records { Records, Standing }
import ./trust { Bond, Rating }

// `bonds[a][b]` is what a remembers of b. Only one pair inspects a lump at a time.
pub type Society {
  bonds: [[Bond; shoal_size]; shoal_size],
  beliefs: [[Belief?; most_lumps]; shoal_size],
  pub readonly pairs: Map<LumpId, Inspection> = Map(),
  pub readonly records: Records = Records(),
}
  // Every pair is two different fish, each of which accepts the other.
  claim every _, pair in @pairs {
    pair.outcome == :underway
      and pair.mover.fish != pair.waiter.fish
      and @bonds[pair.mover.fish][pair.waiter.fish].rating >= pair.mover.standard
      and @bonds[pair.waiter.fish][pair.mover.fish].rating >= pair.waiter.standard
  }
  // No fish is in two pairs.
  claim every lump, pair in @pairs {
    every other_lump, other in @pairs {
      lump == other_lump
        or not (other.includes(pair.mover.fish) or other.includes(pair.waiter.fish))
    }
  }
  // Only `pair_up` makes a pair, and only a turn moves one along.
  claim every method except [pair_up, take_turn] {
    every lump, pair in @pairs { (old @pairs).get(lump) == pair }
  }
  // A pair lasts until it finishes, is called off, or loses its lump or one of its fish.
  claim every method except [take_turn, call_off, forget_lump, replace_fish] {
    every lump, pair in old @pairs { @pairs.get(lump) == pair }
  }
  // Only a turn of an inspection changes a rating, until a fish is replaced by a stranger.
  claim every method except [take_turn, replace_fish] { @bonds == old @bonds }
  // Only a turn of an inspection changes a fish's record. It outlasts any partner that's swallowed.
  claim every method except [take_turn, clear_record] { @records == old @records }
  // Only inspecting or seeing a reaction teaches a fish anything.
  claim every method except [take_turn, see_reaction, see_catch] {
    every fish: FishId {
      every lump: LumpId {
        @verdict(fish, lump) is none or @verdict(fish, lump) == (old self).verdict(fish, lump)
      }
    }
  }
  // Nothing else renews a belief, and only time or a departure takes one away.
  claim every method except [
    take_turn,
    see_reaction,
    see_catch,
    pass_second,
    forget_lump,
    replace_fish,
  ] { @beliefs == old @beliefs }

pub fn Society.new() -> Society {
  claim result.pairs.is_empty()
  claim every fish: FishId { result.records.standing(fish) == Standing {} }
  claim every a: FishId {
    every b: FishId { result.bond(a, b) == Bond() }
  }

  claim every fish: FishId {
    every lump: LumpId { result.belief(fish, lump) is none }
  }

  Society { bonds: [[Bond(); shoal_size]; shoal_size], beliefs: [[none; most_lumps]; shoal_size] }
}

pub fn Society.bond(self, fish: FishId, partner: FishId) -> Bond { @bonds[fish][partner] }

pub fn Society.rating(self, fish: FishId, partner: FishId) -> Rating {
  @bonds[fish][partner].rating
}

pub fn Society.is_paired(self, fish: FishId) -> Bool {
  claim result == any _, pair in @pairs { pair.mover.fish == fish or pair.waiter.fish == fish }

  @pairs.any((_, pair) => pair.includes(fish))
}

pub fn Society.belief(self, fish: FishId, lump: LumpId) -> Belief? { @beliefs[fish][lump] }

pub fn Society.verdict(self, fish: FishId, lump: LumpId) -> Verdict? {
  claim result == @belief(fish, lump)?.verdict

  @beliefs[fish][lump]?.verdict
}

// ## Pairing

spec fn Society.other_pairs_kept(self, before: Society, lump: LumpId) -> Bool {
  every other: LumpId {
    other == lump or @pairs.get(other) == before.pairs.get(other)
  }
}

fn Society.accepts(self, volunteer: Volunteer, partner: FishId) -> Bool {
  partner != volunteer.fish
    and not @is_paired(volunteer.fish)
    and @rating(volunteer.fish, partner) >= volunteer.standard
}

pub fn Society.both_accept(self, a: Volunteer, b: Volunteer) -> Bool {
  spec are_free = every _, pair in @pairs {
    not pair.includes(a.fish) and not pair.includes(b.fish)
  }

  spec are_content =
    @bonds[a.fish][b.fish].rating >= a.standard and @bonds[b.fish][a.fish].rating >= b.standard
  claim result == (a.fish != b.fish and are_free and are_content)

  @accepts(a, b.fish) and @accepts(b, a.fish)
}

// Of those who would have it, the one that the asker rates highest. A tie goes to the earliest.
pub fn Society.best_partner(self, asker: Volunteer, others: [Volunteer]) -> Volunteer? {
  claim (result is none) == not others.any(other => @both_accept(asker, other))
  claim if result is some(best) { others.has(best) and @both_accept(asker, best) }
  claim if result is some(best) {
    every other in others {
      not @both_accept(asker, other)
        or @rating(asker.fish, other.fish) <= @rating(asker.fish, best.fish)
    }
  }

  others
    .filter(other => @both_accept(asker, other))
    .min_by(other => -@rating(asker.fish, other.fish))
}

pub fn Society.pair_up(edit self, lump: LumpId, asker: Volunteer, asked: Volunteer) -> Bool {
  claim result == ((old self).both_accept(asker, asked) and not (old @pairs).has(lump))
  claim if result {
    @pairs.get(lump) == Inspection(asker, asked)
  } else {
    identical(self, old self)
  }

  claim @other_pairs_kept(old self, lump)

  if @pairs.has(lump) or not @both_accept(asker, asked) { return false }
  @pairs[lump] = Inspection(asker, asked)
  true
}

// ## Inspecting

// The fish's record has moved by just as much as this partner's opinion of it.
spec fn Society.has_recorded(self, before: Society, partner: FishId, fish: FishId) -> Bool {
  (had, has) = (before.records.standing(fish), @records.standing(fish))
  (was, now) = (before.bond(partner, fish), @bond(partner, fish))
  has.reputation - had.reputation == now.rating - was.rating
    and has.times_kept_up - had.times_kept_up == now.times_kept_up - was.times_kept_up
    and has.times_hung_back - had.times_hung_back == now.times_hung_back - was.times_hung_back
}

// Returns the inspection as it stands after the turn. If it's over, the two rate each other, keep
// any verdict that they reached, and part.
pub fn Society.take_turn(edit self, lump: LumpId, move: Move, nature: Nature) -> Inspection {
  require @pairs.has(lump)
  claim (old @pairs).get(lump) is some(pair) and result == pair.after(move, nature)
  claim @pairs.get(lump) == (if result.outcome == :underway { some(result) } else { none })
  claim @other_pairs_kept(old self, lump)

  // The two partners are rated by what they did, and by nobody else.
  claim every a: FishId {
    every b: FishId {
      @bond(a, b) == (old self).bond(a, b)
        or (result.outcome != :underway and a != b and result.includes(a) and result.includes(b))
    }
  }

  claim if result.outcome != :underway {
    (mover, waiter, mattered) = (result.mover, result.waiter, result.outcome == :judged(:dangerous))
    @bond(mover.fish, waiter.fish)
        == (old self).bond(mover.fish, waiter.fish).after(waiter.conduct(), mattered)
      and @bond(waiter.fish, mover.fish)
        == (old self).bond(waiter.fish, mover.fish).after(mover.conduct(), mattered)
  }

  // Nobody thinks better of a fish that hung back.
  claim every a: FishId {
    every shirker in [result.mover, result.waiter] {
      shirker.balks == 0 or @rating(a, shirker.fish) <= (old self).rating(a, shirker.fish)
    }
  }

  // The two partners' records follow their ratings, and nobody else's changes.
  claim @has_recorded(old self, result.mover.fish, result.waiter.fish)
  claim @has_recorded(old self, result.waiter.fish, result.mover.fish)
  claim every fish: FishId {
    result.includes(fish) or @records.standing(fish) == (old @records).standing(fish)
  }

  // Hanging back never raises a reputation, keeping up never lowers it, and nothing else moves it.
  claim every one in [result.mover, result.waiter] {
    gain = @records.standing(one.fish).reputation - (old @records).standing(one.fish).reputation
    if result.outcome == :underway {
      gain == 0
    } else {
      match one.conduct() {
        :hung_back => gain <= 0
        :kept_up => gain >= 0
        :untried => gain == 0
      }
    }
  }

  // The two partners learn their verdict on this lump, and nobody learns anything else.
  claim every fish: FishId {
    every other: LumpId {
      if other == lump and result.includes(fish) and result.outcome is :judged(verdict) {
        @belief(fish, other) == Belief { verdict, source: :inspected }
      } else {
        @belief(fish, other) == (old self).belief(fish, other)
      }
    }
  }

  pair = (@pairs.get(lump) else panic("nobody is inspecting it")).after(move, nature)
  if pair.outcome == :underway {
    @pairs[lump] = pair
    return pair
  }

  _ = @pairs.swap_remove(lump)
  (a, b, mattered) = (pair.mover, pair.waiter, pair.outcome == :judged(:dangerous))
  (of_b, of_a) = (@bonds[a.fish][b.fish], @bonds[b.fish][a.fish])
  @bonds[a.fish][b.fish] = of_b.after(b.conduct(), mattered)
  @bonds[b.fish][a.fish] = of_a.after(a.conduct(), mattered)
  @records.revise(b.fish, of_b, @bonds[a.fish][b.fish])
  @records.revise(a.fish, of_a, @bonds[b.fish][a.fish])
  if pair.outcome is :judged(verdict) {
    @beliefs[a.fish][lump] = Belief { verdict, source: :inspected }
    @beliefs[b.fish][lump] = Belief { verdict, source: :inspected }
  }

  pair
}

// Nobody is rated for an inspection that's called off, and nobody learns from it.
pub fn Society.call_off(edit self, lump: LumpId) {
  claim not @pairs.has(lump) and @other_pairs_kept(old self, lump)

  _ = @pairs.swap_remove(lump)
}

// ## Watching

spec fn Society.only_taught(self, before: Society, pupil: FishId, subject: LumpId) -> Bool {
  every fish: FishId {
    every lump: LumpId {
      (fish == pupil and lump == subject) or @belief(fish, lump) == before.belief(fish, lump)
    }
  }
}

// The watcher sees how another fish behaves toward a lump. Returns whether it took that in. What it
// learns is no fresher than what the other knew, so a rumor can't keep itself alive.
pub fn Society.see_reaction(edit self, watcher: FishId, reactor: FishId, lump: LumpId) -> Bool {
  spec shown = (old self).belief(reactor, lump)
  claim result == (shown is some(news) and news.outweighs((old self).belief(watcher, lump)))
  claim if result and shown is some(news) {
    @belief(watcher, lump) == Belief { ..news, source: :saw_react(reactor) }
  } else {
    identical(self, old self)
  }

  claim @only_taught(old self, watcher, lump)

  seen = @beliefs[reactor][lump] else return false
  if not seen.outweighs(@beliefs[watcher][lump]) { return false }
  @beliefs[watcher][lump] = Belief { ..seen, source: :saw_react(reactor) }
  true
}

// The watcher sees another fish caught by a lump.
pub fn Society.see_catch(edit self, watcher: FishId, victim: FishId, lump: LumpId) {
  claim @belief(watcher, lump) == Belief { verdict: :dangerous, source: :saw_caught(victim) }
  claim @only_taught(old self, watcher, lump)

  @beliefs[watcher][lump] = Belief { verdict: :dangerous, source: :saw_caught(victim) }
}

// What's left of a belief that nothing renews.
pub spec fn aged(held: Belief?, seconds: Size) -> Belief? {
  if held is some(belief) and belief.seconds_left > seconds {
    Belief { ..belief, seconds_left: belief.seconds_left - seconds }
  } else {
    none
  }
}

// A verdict lasts for just 70 seconds, and none lasts longer.
pub proof fn verdicts_last_70_seconds(
  verdict: Verdict,
  source: Source,
  held: Belief?,
  seconds: u32,
) {
  claim aged(aged(held, seconds), 1) == aged(held, seconds + 1)
  claim (aged(Belief { verdict, source }, seconds) is none) == (seconds >= 70)
  claim aged(held, 70) is none
}

// Every belief grows a second older, whatever its verdict and wherever it came from.
pub fn Society.pass_second(edit self) {
  claim every fish: FishId {
    every lump: LumpId {
      @belief(fish, lump) == aged((old self).belief(fish, lump), 1)
    }
  }

  for edit known in @beliefs { fade(edit known) }
}

fn fade(edit known: [Belief?; most_lumps]) {
  claim every lump: LumpId { known[lump] == aged(old known[lump], 1) }

  for edit held in known {
    held = if held is some(belief) { belief.faded() } else { none }
  }
}

// ## Comings and goings

// A lump has gone or moved, so what was known of it no longer applies.
pub fn Society.forget_lump(edit self, lump: LumpId) {
  claim not @pairs.has(lump) and @other_pairs_kept(old self, lump)
  claim every fish: FishId {
    every other: LumpId {
      @belief(fish, other) == (if other == lump { none } else { (old self).belief(fish, other) })
    }
  }

  @call_off(lump)
  for edit known in @beliefs { known[lump] = none }
}

// A fish has been eaten. Its number goes to a newcomer, who is a stranger to everyone and
// knows nothing.
pub fn Society.replace_fish(edit self, fish: FishId) {
  claim not @is_paired(fish)
  claim every lump, pair in old @pairs { pair.includes(fish) or @pairs.get(lump) == pair }
  claim every other: FishId {
    every lump: LumpId {
      @belief(other, lump) == (if other == fish { none } else { (old self).belief(other, lump) })
    }
  }

  claim every a: FishId {
    every b: FishId {
      @bond(a, b) == (if a == fish or b == fish { Bond() } else { (old self).bond(a, b) })
    }
  }

  @pairs.retain((_, pair) => not pair.includes(fish))
  @beliefs[fish] = [none; most_lumps]
  @bonds[fish] = [Bond(); shoal_size]
  for edit row in @bonds { row[fish] = Bond() }
}

// The newcomer has arrived. Until now, the roster still listed the fish that was eaten.
pub fn Society.clear_record(edit self, fish: FishId) {
  claim every other: FishId {
    @records.standing(other)
      == (if other == fish { Standing {} } else { (old @records).standing(other) })
  }

  @records.clear(fish)
}
