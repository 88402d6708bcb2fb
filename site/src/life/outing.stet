// An inspection as it's swum. The rules only count paces, and this has each fish really get there
// before its turn is counted.
import shading { Vec2, clamp, direction }
import ../rules/ids { FishId, LumpId }
import ../rules/inspection { Inspection, Inspector, Move, Pace, Volunteer, last_pace }
import ../rules/society { Society }
import ./courage
import ./fish { Fish, Urge }
import ./lump { Lump }
import ./shoal { Shoal, wary_distance }
import ./steering

const most_outings = 3
const noticing_distance: F32 = 22
const calling_distance: F32 = 48
const patience_seconds: F32 = 15
const rest_seconds: F32 = 7

// At the last pace, a fish's middle is this far from the lump's edge.
const nose_length: F32 = 2.7
const pace_length: F32 = 1.7
const lane_offset: F32 = 1.5

// A fish has reached its station once it's this near.
const arrival_distance: F32 = 0.6

// The lanes pass this far from a strange lump that's keeping still.
const clearance: F32 = 1.5

// `approach` points from the lump to where the pair starts. `move` is the turn that's being swum,
// and is none while they gather. `seconds` is how long that has taken so far.
pub data Outing {
  target: Lump,
  approach: Vec2,
  left_lane: FishId,
  move: Move? = none,
  seconds: F32 = 0,
}

fn place_in_lane(target: Lump, approach: Vec2, is_left: Bool, pace: Pace) -> Vec2 {
  out = target.radius + nose_length + F32(last_pace - pace) * pace_length
  aside = if is_left { -lane_offset } else { lane_offset }
  target.at + approach * out + approach.perpendicular() * aside
}

pub fn Outing.place(self, swimmer: FishId, pace: Pace) -> Vec2 {
  place_in_lane(@target, @approach, swimmer == @left_lane, pace)
}

// A fish may be up to 0.6 from its station when a turn counts, so there's that much to spare.
spec fn is_on_reef(at: Vec2, reef_size: Vec2) -> Bool {
  0.6 <= at.x <= reef_size.x - 0.6 and 0.6 <= at.y <= reef_size.y - 0.6
}

spec fn Outing.is_on_reef(self, reef_size: Vec2) -> Bool {
  every swimmer: FishId {
    every pace: Pace { is_on_reef(@place(swimmer, pace), reef_size) }
  }
}

pub fn Outing.middle(self) -> Vec2 { @target.at + @approach * (@target.radius + 10) }

// Where one of the pair is, or is on its way to.
fn Outing.station(self, pair: Inspection, swimmer: FishId) -> Vec2 {
  if swimmer == pair.waiter.fish { return @place(swimmer, pair.waiter.pace) }
  @place(swimmer, if @move == :advance { pair.front() + 1 } else { pair.mover.pace })
}

fn Outing.have_arrived(self, pair: Inspection, swimmers: [Fish]) -> Bool {
  [pair.mover.fish, pair.waiter.fish].all(
    id => swimmers[id].distance_to(@station(pair, id)) < arrival_distance
  )
}

// Whether both fish have reached their lanes.
pub fn Outing.has_gathered(self, pair: Inspection, swimmers: [Fish]) -> Bool {
  @move is not none or @have_arrived(pair, swimmers)
}

fn Outing.is_balking(self, pair: Inspection, swimmer: FishId) -> Bool {
  @move == :hold and swimmer == pair.mover.fish and pair.mover.pace <= pair.waiter.pace
}

fn is_lane_on_reef(target: Lump, approach: Vec2, is_left: Bool, reef_size: Vec2) -> Bool {
  claim result == every pace: Pace {
    is_on_reef(place_in_lane(target, approach, is_left, pace), reef_size)
  }

  for pace in 0..=last_pace {
    at = place_in_lane(target, approach, is_left, pace)
    if not (arrival_distance <= at.x <= reef_size.x - arrival_distance) { return false }
    if not (arrival_distance <= at.y <= reef_size.y - arrival_distance) { return false }
  }

  true
}

// Two fish only swim lanes that pass clear of every other lump, unless both think it harmless.
fn are_lanes_clear(
  known: Society,
  swimmers: [FishId],
  target: Lump,
  approach: Vec2,
  lumps: [Lump],
) -> Bool {
  nose = target.radius + nose_length
  lumps.all(other => {
    if other.id == target.id { return true }
    if swimmers.all(id => known.verdict(id, other.id) == :harmless) { return true }

    along = clamp((other.at - target.at).dot(approach), nose, nose + last_pace * pace_length)
    gap = other.gap_to(target.at + approach * along) - lane_offset
    gap >= (if other.is_still { clearance } else { wary_distance })
  })
}

// ## Setting out

// The fish rates this partner as highly as its own hunger demands.
spec fn is_content(group: Shoal, chooser: FishId, partner: FishId) -> Bool {
  any one in group.fish {
    one.id == chooser and group.society.rating(chooser, partner) >= courage.standard(one.belly)
  }
}

// A fish that has noticed a strange lump calls for a partner.
pub fn propose(edit group: Shoal, asker: FishId, lumps: [Lump]) {
  // Neither the asker nor the asked goes with a partner that it wouldn't accept.
  claim every target, pair in group.society.pairs {
    (old group.society.pairs).get(target) == pair
      or (is_content(old group, pair.mover.fish, pair.waiter.fish)
        and is_content(old group, pair.waiter.fish, pair.mover.fish))
  }

  // They only set out along lanes whose every station is on the reef.
  claim every target, trip in group.outings {
    identical((old group.outings).get(target), some(trip)) or trip.is_on_reef(group.reef_size)
  }

  me = group.fish[asker]
  if me.rest > 0 or group.outings.size >= most_outings { return }
  target = group.nearest_mystery(me, lumps) else return
  if target.gap_to(me.at) > noticing_distance { return }
  if group.fish.any(other => other.reacting_to() == target.id) { return }

  others = group.fish
    .filter(other => is_worth_asking(group, asker, other, target))
    .sorted_by(other => other.distance_to(me.at))
  asked = group.society.best_partner(volunteer(me), others.map(volunteer)) else return
  prove any one in group.fish { volunteer(one) == asked }
  partner = group.fish[asked.fish]
  approach = best_approach(group, me, partner, target, lumps) else return
  if not group.society.pair_up(target.id, volunteer(me), asked) { return }

  left_lane = if (partner.at - me.at).dot(approach.perpendicular()) > 0 {
    asker
  } else {
    asked.fish
  }

  trip = Outing { target, approach, left_lane }
  prove trip.is_on_reef(group.reef_size)
  group.outings[target.id] = trip
  for id in [asker, asked.fish] { group.fish[id].activity = :inspecting(target.id) }
}

// Strangers are only asked if they're nearby and just as curious. A friend is fetched from farther
// away, even if it has already made up its mind that the lump is harmless.
fn is_worth_asking(group: Shoal, asker: FishId, other: Fish, target: Lump) -> Bool {
  trust = max(group.society.rating(asker, other.id), 0)
  verdict = group.society.verdict(other.id, target.id)
  other.activity is :cruising | :grazing(_)
    and other.rest <= 0
    and target.gap_to(other.at) < calling_distance + F32(trust)
    and (verdict is none or (verdict == :harmless and trust > 0))
}

fn volunteer(one: Fish) -> Volunteer {
  Volunteer { fish: one.id, standard: courage.standard(one.belly) }
}

// The side of the lump that's nearest the pair, unless the edge or another lump is in the way. It's
// none if the lump is hemmed in, by the edge and by others that they have doubts about.
fn best_approach(group: Shoal, a: Fish, b: Fish, target: Lump, lumps: [Lump]) -> Vec2? {
  claim if result is some(side) {
    every is_left: Bool { is_lane_on_reef(target, side, is_left, group.reef_size) }
  }

  sides = List
    .filled_by(16, k => direction(F32(k) * 0.3927))
    .filter(
      side => [true, false].all(is_left => is_lane_on_reef(target, side, is_left, group.reef_size))
    )
    .filter(side => are_lanes_clear(group.society, [a.id, b.id], target, side, lumps))
  sides.min_by(side => {
    (middle, start) = (target.at + side * 12, target.at + side * 21)
    blocked = lumps
      .filter(other => other.id != target.id)
      .sum(other => max(8 - min(other.gap_to(middle), other.gap_to(start)), 0))
    off_reef = steering.stay_on_reef(start, group.reef_size).length()
    (start - a.at.mix(b.at, 0.5)).length() + blocked * 20 + off_reef * 10
  })
}

// ## Taking turns

spec fn has_swum(group: Shoal, target: LumpId, one: Inspector) -> Bool {
  group.outings.get(target) is some(trip)
    and group.fish[one.fish].distance_to(trip.place(one.fish, one.pace)) < 0.6
}

pub fn carry_on(edit group: Shoal, target: Lump, seconds: F32) {
  // There's one look at the lump, by the shoal's own pair, and so no peeking with a made-up one.
  claim Society.take_turn.calls.size <= 1
  claim before Society.take_turn(known, subject, _, nature) {
    identical(known, old group.society)
      and subject == target.id
      and identical(nature, target.nature)
  }

  // A turn only counts once both fish have swum to the paces that it leaves them at.
  claim every Society.take_turn(_, _, _, _) returned counted {
    has_swum(old group, target.id, counted.mover) and has_swum(old group, target.id, counted.waiter)
  }

  var trip = group.outings.get(target.id) else return
  pair = group.society.pairs.get(target.id) else panic("an outing has a pair")
  trip.seconds += seconds
  group.outings[target.id] = trip
  if trip.seconds > patience_seconds { return call_off(edit group, target.id) }

  if not trip.have_arrived(pair, group.fish) or trip.seconds < 0.95 { return }

  next = if trip.move is some(move) {
    group.society.take_turn(target.id, move, target.nature)
  } else {
    pair
  }

  prove trip.move is none or has_swum(old group, target.id, next.mover)
  prove trip.move is none or has_swum(old group, target.id, next.waiter)
  if next.outcome != :underway { return conclude(edit group, target, next) }

  trip = Outing { ..trip, move: choose_move(edit group, next), seconds: 0 }
  if trip.is_balking(next, next.mover.fish) { group.events.push(:hung_back(next.mover.fish)) }
  group.outings[target.id] = trip
}

fn choose_move(edit group: Shoal, pair: Inspection) -> Move {
  trust = group.society.rating(pair.mover.fish, pair.waiter.fish)
  chance = courage.chance_of_advancing(pair, group.fish[pair.mover.fish].temperament, trust)
  if group.luck.chance(chance) { :advance } else { :hold }
}

fn conclude(edit group: Shoal, target: Lump, ended: Inspection) {
  disband(edit group, target.id)
  for id in [ended.mover.fish, ended.waiter.fish] {
    // Inspecting is hungry work, so the pair feeds at once, and onlookers see that it's safe.
    if ended.outcome == :judged(:harmless) { group.fish[id].belly = min(group.fish[id].belly, 0.5) }
    if ended.outcome == :judged(:dangerous) { group.fish[id].bolt_from(target) }
  }

  group.events.push(:concluded(target.id, ended))
}

// A pair gives up if a lump walks up to its lanes, or is planted in them.
pub fn call_off_blocked(edit group: Shoal, lumps: [Lump]) {
  for target, trip in copy group.outings {
    pair = group.society.pairs.get(target) else panic("an outing has a pair")
    swimmers = [pair.mover.fish, pair.waiter.fish]
    if not are_lanes_clear(group.society, swimmers, trip.target, trip.approach, lumps) {
      call_off(edit group, target)
    }
  }
}

pub fn call_off(edit group: Shoal, target: LumpId) {
  claim every one in group.fish { one.activity != :inspecting(target) }
  claim group.fish.size == old group.fish.size and every i, one in group.fish {
    one.activity == :cruising or identical(one.activity, old group.fish[i].activity)
  }

  group.society.call_off(target)
  disband(edit group, target)
}

fn disband(edit group: Shoal, target: LumpId) {
  _ = group.outings.swap_remove(target)
  for edit one in group.fish {
    if one.activity == :inspecting(target) { (one.activity, one.rest) = (:cruising, rest_seconds) }
  }
}

// An inspector darts to its station and hangs there, facing the lump. One that has lost its nerve
// turns aside.
pub fn urge(group: Shoal, me: Fish, target: LumpId, lumps: [Lump]) -> Urge {
  trip = group.outings.get(target) else panic("an inspector has an outing")
  pair = group.society.pairs.get(target) else panic("an outing has a pair")
  station = trip.station(pair, me.id)
  var wanted = steering.arrive(me.at, station, 17)
  if trip.move is none and me.distance_to(station) > 2.5 {
    for obstacle in lumps {
      berth = min(obstacle.gap_to(station) - 4, 7)
      wanted = steering.skirt(wanted, me.at, obstacle, berth)
    }

    return Urge { wanted, agility: 5 }
  }

  aside = trip.approach.perpendicular() * (if me.id == trip.left_lane { -1 } else { 1 })
  facing = if trip.is_balking(pair, me.id) { aside + trip.approach * 0.4 } else { -trip.approach }
  Urge { wanted, agility: 11, facing }
}
