// A wild frogfish, which stands in for a sponge until it's found, and then leaves.
import math { tau }
import shading { Vec2, vec2 }
import ../rules/score { Side }
import ./clock { tick_seconds, ticks_per_second }
import ./dice { Dice }
import ./frogfish { Frogfish }
import ./hunting
import ./lump { Lump }
import ./shoal { Shoal }
import ./sponge { Sponge }

// It's gone once it's this far past the reef's edge.
pub const offing: F32 = 12

// If it's blocked, or is still making detours this long after it was found, it clambers over
// whatever is in its way.
const seconds_before_clambering: F32 = 35

// Its eyes are shut for 3 to 5.5 seconds at a time, so the gap is 3 to 6 from either end of a peek.
const peek_ticks = ticks_per_second / 2
const shortest_nap = 3 * ticks_per_second
const longest_nap = 6 * ticks_per_second - peek_ticks

// `until_peek` is in ticks, and is 0 or less while its eyes are open. It has its own `luck`, so its
// peeks sway nothing else on the reef.
pub type Wild {
  pub readonly body: Frogfish,
  pub readonly finder: Side? = none,
  pub readonly is_gone: Bool = false,
  ticks_exposed: Size = 0,
  until_peek: Int,
  luck: Dice,
}
  // It's found once at most. It doesn't set off until then, and doesn't move until it sets off.
  claim every method { (old @finder) is none or @finder == old @finder }
  claim @finder is not none or (@body.goal is none and not @is_gone)
  claim every method {
    (old @body.goal) is not none or identical(@body.at, old @body.at)
  }

pub fn Wild.new(disguise: Sponge, seed: Int) -> Wild {
  Sponge { id, at, radius, hue, shape, .. } = disguise
  var luck = Dice(seed)
  body = Frogfish { id, at, radius, shape, heading: luck.between(0, tau), hue, old_hue: hue }
  Wild { body, until_peek: nap(edit luck), luck }
}

fn nap(edit luck: Dice) -> Int { shortest_nap + luck.below(longest_nap - shortest_nap + 1) }

pub fn Wild.is_peeking(self) -> Bool { @until_peek <= 0 }

pub fn Wild.is_hidden(self) -> Bool { @finder is none }

// It has been found, and is still on the reef.
pub fn Wild.is_exposed(self) -> Bool { @finder is not none and not @is_gone }

// The viewer has tugged at it, which is a find if it was hidden.
pub fn Wild.startle(edit self, edit group: Shoal, reef_size: Vec2) {
  if @is_hidden() { @finder = :viewer }
  if @body.goal is none { @set_off(edit group, reef_size) }
}

// It makes for the nearest edge.
fn Wild.set_off(edit self, edit group: Shoal, reef_size: Vec2) {
  proved require not @is_hidden()
  claim @body.goal is not none and group.knows_nothing_of(@body.id)

  (at, far) = (@body.at, reef_size + vec2(offing, offing))
  exits = [vec2(-offing, at.y), vec2(far.x, at.y), vec2(at.x, -offing), vec2(at.x, far.y)]
  @body.set_off(exits.min_by(exit => (exit - at).length()) else panic("there are four exits"))
  group.lose_track_of(@body.id)
}

// Call this before each of the shoal's ticks.
pub fn Wild.step(edit self, lumps: [Lump], edit group: Shoal, reef_size: Vec2) {
  if @is_hidden() {
    @until_peek -= 1
    if @until_peek == -peek_ticks { @until_peek = nap(edit @luck) }
  }

  if not @is_exposed() { return }
  @body.age(tick_seconds)
  @ticks_exposed += 1
  seconds = F32(@ticks_exposed) / ticks_per_second
  exit = @body.goal else {
    if seconds >= hunting.seconds_before_leaving { @set_off(edit group, reef_size) }
    return
  }

  is_clambering = @body.is_stuck() or seconds > seconds_before_clambering
  obstacles = lumps.filter(other => other.id != @body.id and not is_clambering)
  next = @body.heave_toward(exit, obstacles, tick_seconds)
  @is_gone = @body.move_to(next, exit, tick_seconds)
}

// Call this after each of the shoal's ticks.
pub fn Wild.hunt(edit self, edit group: Shoal) {
  claim Shoal.lose called or identical(group, old group)

  // Its number may since have gone to a sponge.
  if @is_gone { return }
  hunting.step(edit @body, edit group, tick_seconds)
  if @is_hidden() and @body.is_found_out { @finder = :shoal }
}
