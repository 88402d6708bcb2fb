// The lumps, reefs and fish that tests stage. For an inspection alone, see rules/rehearsal.tests.
import shading { Vec2, direction, vec2 }
import ../rules/ids { FishId, LumpId }
import ../rules/rehearsal { moves_in, take_turns }
import ./lump { Lump }
import ./outing { Outing }
import ./reef { Reef, stage_sponges, staged_hunter, staged_shoal }
import ./round
import ./sponge { Hue, Sponge }

// ## Lumps

pub fn sponge_at(id: LumpId, at: Vec2, radius: F32 = 5, hue: Hue = :red) -> Sponge {
  Sponge { id, at, radius, hue, shape: 0, planted_at: 0 }
}

pub fn rock() -> Lump { sponge_at(1, vec2(50, 50)).lump() }

// ## Reefs

// It has no sponges, and the frogfish is in a corner.
pub fn bare_reef() -> Reef {
  var reef = Reef(1, 1.6)
  stage_sponges(edit reef, [])
  staged_hunter(edit reef).at = vec2(148, 12)
  reef
}

// The frogfish stays in its corner, and no fish is near the reef's middle.
pub fn quiet_reef() -> Reef {
  var reef = bare_reef()
  keep_frogfish_still(edit reef)
  banish_fish(edit reef)
  reef
}

// A round in which the left one of two yellow lumps is alive, and the right one isn't.
pub fn with_left_yellow_alive() -> (Reef, Sponge, Sponge) {
  for seed in 0..100 {
    reef = round.racing(seed)
    [left, right] = reef.sponges.filter(one => one.hue == :yellow).sorted_by(one => one.at.x)
      else panic("two lumps have each color")
    if right.at.x - left.at.x > 70
        and round.is_alive(reef, left)
        and not round.is_alive(reef, right) {
      return (copy reef, left, right)
    }
  }

  panic("no such round")
}

// It won't try somewhere else unless it's led there, or found out.
pub fn keep_frogfish_still(edit reef: Reef) { staged_hunter(edit reef).patience = 999 }

// How far a place is from the nearest lump.
fn room_at(reef: Reef, at: Vec2) -> F32 {
  reef.lumps().map(one => one.gap_to(at)).min() else panic("there's always the frogfish")
}

pub fn free_place(reef: Reef) -> Vec2 {
  places = List.filled_by(140, k => vec2(F32(15 + k % 14 * 10), F32(15 + k / 14 * 7)))
  places.max_by(place => room_at(reef, place)) else panic("there are 140 places")
}

// ## Fish

pub const pip = 0
pub const kit = 8
pub const dot = 12
pub const tuck = 20

// Puts all the fish but these along the reef's left end.
pub fn banish_fish(edit reef: Reef, sparing: [Int] = []) {
  for edit one in staged_shoal(edit reef).fish {
    if not sparing.has(one.id) { one.at = vec2(8, F32(6 + one.id * 3)) }
  }
}

// The fish is half fed, and is cruising at full speed.
pub fn set_cruising(edit reef: Reef, id: FishId, at: Vec2, heading: F32 = 0) {
  edit one = staged_shoal(edit reef).fish[id]
  (one.at, one.heading, one.velocity) = (at, heading, direction(heading) * 8.5)
  (one.activity, one.belly) = (:cruising, 0.5)
}

// Pip has the first turn and Dot the second. The last of the moves is taken in a real tick.
pub fn inspect_with_pip_and_dot(edit reef: Reef, id: LumpId, moves: Str) {
  target = reef.lumps().first_where(one => one.id == id) else panic("there's no such lump")
  approach = List
      .filled_by(16, k => direction(F32(k) * 0.3927))
      .max_by(side => room_at(reef, target.at + side * 17))
    else panic("there are 16 sides")
  edit group = staged_shoal(edit reef)
  pair = take_turns(edit group.society, id, pip, dot, moves[..moves.size - 1], target.nature)
  expect pair.outcome == :underway
  trip = Outing { target, approach, left_lane: pip, move: moves_in(moves).last(), seconds: 1 }
  pace = if trip.move == :advance { pair.front() + 1 } else { pair.mover.pace }
  group.fish[pair.mover.fish].at = trip.place(pair.mover.fish, pace)
  group.fish[pair.waiter.fish].at = trip.place(pair.waiter.fish, pair.waiter.pace)
  for swimmer in [pip, dot] { group.fish[swimmer].activity = :inspecting(id) }
  group.outings[id] = trip
  reef.step()
}
