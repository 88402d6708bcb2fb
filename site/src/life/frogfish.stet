// A frogfish, which walks on its fins to a likely spot and then pretends to be a sponge.
import math { tau }
import shading { Vec2, clamp, direction, modulo, saturate, sin }
import extra/space
import ../rules/ids { LumpId }
import ../rules/inspection { Nature, Pace, close_enough, last_pace }
import ./lump { Lump }
import ./sponge { Hue, Sponge }
import ./steering

// These are the number and the size of the viewer's own.
pub const id: LumpId = 0
pub const radius: F32 = 4.7

const walking_speed: F32 = 8.5
const seconds_to_blend_in: F32 = 8
const seconds_to_change_hue: F32 = 5
const patience_seconds: F32 = 100

// A sponge gives cover if its edge is this near.
const cover_distance: F32 = 17

// `still_for` and `hue_age` are in seconds, as is `patience`, after which it tries somewhere else.
// `sprawl` goes from 0.0 when it's tucked up to 1.0 when it's on its feet. `cover` counts the
// sponges around it. `trusted_for` is how long fish have been feeding in its shelter, and `lure` is
// how far out that is. `shape` is a seed for its lobes, as a sponge's is.
pub data Frogfish {
  id: LumpId = id,
  at: Vec2,
  radius: F32 = radius,
  shape: Int = 44,
  heading: F32 = 0,
  goal: Vec2? = none,
  stride: F32 = 0,
  sprawl: F32 = 0,
  still_for: F32 = 0,
  stuck_for: F32 = 0,
  patience: F32 = 0,
  cover: Size = 0,
  hue: Hue = :orange,
  old_hue: Hue = :orange,
  hue_age: F32 = 0,
  trusted_for: F32 = 0,
  lure: F32 = 0,
  since_strike: F32 = 99,
  digesting: F32 = 0,
  is_found_out: Bool = false,
  meals: Int = 0,
}

pub fn Frogfish.forward(self) -> Vec2 { direction(@heading) }

pub fn Frogfish.is_hungry(self) -> Bool { @digesting <= 0 }

// Where its lure dangles when that's all the way out.
pub fn Frogfish.bait(self) -> Vec2 { @at + @forward() * (@radius + 2.6) }

pub fn Frogfish.blended_in(self) -> F32 { saturate(@still_for / seconds_to_blend_in) }

pub fn Frogfish.hue_change(self) -> F32 { saturate(@hue_age / seconds_to_change_hue) }

pub fn cover_at(place: Vec2, sponges: [Sponge]) -> Size {
  sponges.count(sponge => sponge.lump().gap_to(place) < cover_distance)
}

// Alone in the open, it can't fool anyone who comes close enough to judge.
table best_disguise(cover: Size) -> Pace {
  0    => close_enough
  1    => last_pace - 1
  else => last_pace
}

// The pace at which an inspector sees through it.
pub fn Frogfish.shows_from(self) -> Pace {
  (2 + @blended_in() * F32(best_disguise(@cover) - 2)).to_int_clamped(2, last_pace)
}

pub fn Frogfish.lump(self) -> Lump {
  Lump {
    id: @id,
    at: @at,
    radius: @radius,
    nature: Nature.frogfish(@shows_from()),
    is_still: @goal is none,
    bait: if @lure > 0.5 { @bait() } else { none },
  }
}

pub fn Frogfish.set_off(edit self, goal: Vec2) {
  (@goal, @still_for, @stuck_for, @trusted_for, @is_found_out) = (goal, 0, 0, 0, false)
}

// A strike spoils its disguise.
pub fn Frogfish.strike_at(edit self, prey: Vec2) {
  @turn_toward(prey - @at, tau)
  (@since_strike, @still_for, @sprawl) = (0, 0, 1)
}

pub fn Frogfish.age(edit self, seconds: F32) {
  @sprawl += ((if @goal is none { 0 } else { 1 }) - @sprawl) * (seconds * 2.5)
  @hue_age += seconds
  @since_strike += seconds
  @digesting -= seconds
}

// This is the life of the viewer's own. It walks around any `others`, but they give it no cover.
pub fn Frogfish.step(
  edit self,
  sponges: [Sponge],
  reef_size: Vec2,
  seconds: F32,
  others: [Frogfish] = [],
) {
  // It stays put until it's set off, which is when the shoal forgets it.
  claim if (old @goal) is none { @goal is none and identical(@at, old @at) }

  @age(seconds)
  @cover = cover_at(@at, sponges)
  if @goal is some(goal) {
    obstacles = sponges.map(sponge => sponge.lump()) + others.map(other => other.lump())
    return @walk(goal, obstacles, reef_size, seconds)
  }

  @still_for += seconds
  @patience -= seconds
  if sponges.min_by(sponge => sponge.lump().gap_to(@at)) is some(model) and model.hue != @hue {
    (@old_hue, @hue, @hue_age) = (@hue, model.hue, 0)
  }
}

fn Frogfish.turn_toward(edit self, way: Vec2, most: F32) {
  turn = space.signed_angle_between(@forward(), way)
  @heading = modulo(@heading + clamp(turn, -most, most), tau)
}

// It keeps to the reef, and stops when it arrives or is blocked.
fn Frogfish.walk(edit self, goal: Vec2, obstacles: [Lump], reef_size: Vec2, seconds: F32) {
  next = lump.within_reef(@heave_toward(goal, obstacles, seconds), reef_size)
  if @move_to(next, goal, seconds) or @is_stuck() { (@goal, @patience) = (none, patience_seconds) }
}

// It heaves itself forward on one fin and then the other. Returns where that would take it.
pub fn Frogfish.heave_toward(edit self, goal: Vec2, obstacles: [Lump], seconds: F32) -> Vec2 {
  var way = (goal - @at).normalize_or_zero()
  for obstacle in obstacles {
    if (obstacle.at - @at).length() > (goal - @at).length() { continue }
    way = steering.skirt(way * 9, @at, obstacle, @radius).normalize_or_zero()
  }

  @turn_toward(way, 3.2 * seconds)
  @stride = modulo(@stride + 6.5 * seconds, tau)
  speed =
    walking_speed * (1 + sin(@stride * 2) * 0.45) * (0.25 + saturate(@forward().dot(way)) * 0.75)
  @clear_of(obstacles, @at + way * (speed * seconds))
}

// Returns whether it has arrived.
pub fn Frogfish.move_to(edit self, next: Vec2, goal: Vec2, seconds: F32) -> Bool {
  if (goal - @at).length() - (goal - next).length() < seconds { @stuck_for += seconds }
  @at = next
  (goal - @at).length() < 0.5
}

pub fn Frogfish.is_stuck(self) -> Bool { @stuck_for > 2.5 }

fn Frogfish.clear_of(self, obstacles: [Lump], wanted: Vec2) -> Vec2 {
  var at = wanted
  for obstacle in obstacles {
    overlap = @radius - obstacle.gap_to(at)
    if overlap > 0 { at += (at - obstacle.at).normalize_or_zero() * overlap }
  }

  at
}
