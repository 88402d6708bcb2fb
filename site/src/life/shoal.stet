// The little fish, and what each decides to do.
import shading { Vec2, direction, noise, vec2 }
import ../rules/ids { FishId, LumpId, shoal_size }
import ../rules/society { Society }
import ./clock { tick_seconds, ticks_per_second }
import ./crumbs { Crumbs }
import ./dice { Dice }
import ./event { Event }
import ./fetching
import ./fish { Fish, Gulp, Urge }
import ./grazing
import ./lump { Lump }
import ./outing { Outing }
import ./steering
import ./turf { Turf }
import ./watching

const cruising_speed: F32 = 8.5

// How far a fish keeps from a lump that it knows nothing about.
pub const wary_distance: F32 = 9

// A fish's id is its place in the list. There's an outing for each of the society's pairs, and
// `events` has what happened in the latest tick.
pub data Shoal {
  fish: List<Fish>,
  society: Society,
  reef_size: Vec2,
  luck: Dice,
  crumbs: Crumbs,
  outings: Map<LumpId, Outing> = Map(),
  events: List<Event> = [],
  births: Size = shoal_size,
  ticks: Size = 0,
}

pub fn Shoal.new(seed: Int, reef_size: Vec2) -> Shoal {
  var luck = Dice(seed), newborn = List<Fish>()
  for id in 0..shoal_size {
    at = luck.place(reef_size * 0.2, reef_size * 0.8)
    newborn.push(Fish(id, id, at, edit luck))
  }

  Shoal { fish: newborn, society: Society(), reef_size, luck, crumbs: Crumbs() }
}

pub fn Shoal.step(edit self, given: [Lump], edit weed: Turf) {
  // The fish take the lumps from left to right, so that a place in the list can't single one out.
  lumps = given.sorted_by(one => (one.at.x, one.at.y))

  @events.clear()
  @ticks += 1
  if @ticks % ticks_per_second == 0 { @society.pass_second() }

  // One fish thinks in each tick, so each does twice a second, and news travels at a visible pace.
  @think(@ticks % shoal_size, lumps, weed)
  outing.call_off_blocked(edit self, lumps)
  for target in lumps { outing.carry_on(edit self, target, tick_seconds) }
  for id in 0..shoal_size {
    grazing.carry_on(edit self, id, lumps, edit weed, tick_seconds)
    @fish[id].age(tick_seconds)
    urge = @urge(@fish[id], lumps)
    @fish[id].swim(urge, tick_seconds)
    if @fish[id].uneaten() == 0 { @welcome_newcomer(id) }
  }

  @crumbs.spoil(lumps, @ticks)
  fetching.carry_on(edit self, lumps)
}

// The fish with this name, unless it has been caught. A name is never used twice.
pub fn Shoal.survivor(self, name: Str) -> FishId? {
  claim (result is none) == every one in @fish { one.name != name or one.activity is :caught(_) }
  claim if result is some(id) {
    any one in @fish {
      one.id == id and one.name == name and one.activity is not :caught(_)
    }
  }

  @fish.first_where(one => one.name == name and one.activity is not :caught(_))?.id
}

// No fish has a belief about the lump, is inspecting it or is grazing by it.
pub spec fn Shoal.knows_nothing_of(self, subject: LumpId) -> Bool {
  is_left_alone = every one in @fish {
    match one.activity {
      :inspecting(target) => target != subject
      :grazing(meal) => meal.shelter != subject
      else => true
    }
  }

  is_left_alone
    and not @society.pairs.has(subject)
    and every id: FishId { @society.belief(id, subject) is none }
}

// No rating or record has changed, and no fish has a belief that it didn't have before.
pub spec fn Shoal.has_only_forgotten(self, before: Shoal) -> Bool {
  are_bonds_kept = every a: FishId {
    every b: FishId { @society.bond(a, b) == before.society.bond(a, b) }
  }

  are_bonds_kept and @society.records == before.society.records and every id: FishId {
    every subject: LumpId {
      @society.belief(id, subject) is none
        or @society.belief(id, subject) == before.society.belief(id, subject)
    }
  }
}

// A lump has gone or moved.
pub fn Shoal.lose_track_of(edit self, gone: LumpId) {
  claim @knows_nothing_of(gone) and @has_only_forgotten(old self)
  claim every other: LumpId {
    not (old self).knows_nothing_of(other) or @knows_nothing_of(other)
  }

  outing.call_off(edit self, gone)
  @society.forget_lump(gone)
  grazing.call_off(edit @fish, gone)
}

// A fish has been caught. Whoever sees it struggle learns what the lump is, and bolts.
pub fn Shoal.lose(edit self, victim: FishId, killer: Lump) {
  // Only the victim is replaced, and only those in sight of it learn what caught it.
  claim before Society.replace_fish(_, replaced) { replaced == victim }
  claim Society.replace_fish called
  claim before Society.see_catch(_, watcher, caught, subject) {
    caught == victim
      and subject == killer.id
      and watcher != victim
      and (old @fish)[watcher].distance_to((old @fish)[victim].at) <= 19
  }

  outing.call_off(edit self, killer.id)
  @fish[victim].activity = :caught(Gulp { throat: killer.at })
  @society.replace_fish(victim)
  @events.push(:caught(victim, killer.id))
  for id in 0..shoal_size {
    is_in_sight = @fish[id].distance_to(@fish[victim].at) <= watching.sight_distance
    if not is_in_sight or not @fish[id].is_watchful() { continue }
    @society.see_catch(id, victim, killer.id)
    @fish[id].bolt_from(killer)
  }
}

// It swims in from the open water on one side or the other.
fn Shoal.welcome_newcomer(edit self, id: FishId) {
  // It inherits no record, and nobody else loses one.
  claim Society.clear_record called
  claim before Society.clear_record(_, cleared) { cleared == id }

  @society.clear_record(id)
  x = if @luck.chance(0.5) { -40 } else { @reef_size.x + 40 }
  @fish[id] = Fish(id, @births, vec2(x, @luck.between(0, @reef_size.y)), edit @luck)
  @births += 1
  @events.push(:joined(id))
}

fn Shoal.think(edit self, id: FishId, lumps: [Lump], weed: Turf) {
  if not @fish[id].is_watchful() { return }
  watching.look_around(edit self, id, lumps)
  watching.shy_away(edit self, id, lumps)
  if @fish[id].activity == :cruising { grazing.look_for_food(edit self, id, lumps, weed) }
  if @fish[id].activity != :cruising { return }
  if @luck.chance(@fish[id].temperament.nerve * 0.2) { outing.propose(edit self, id, lumps) }
}

fn Shoal.urge(self, me: Fish, lumps: [Lump]) -> Urge {
  match me.activity {
    :cruising => @cruise(me, lumps)
    :inspecting(target) => outing.urge(self, me, target, lumps)
    :grazing(meal) => grazing.urge(self, me, meal, lumps)
    :fetching(crumb) => fetching.urge(self, me, crumb, lumps)
    :bolting(fright) => watching.urge(self, me, fright, lumps)
    :caught(gulp) => Urge { wanted: (gulp.throat - me.at) * 6, agility: 30 }
  }
}

// A fish with nothing to do keeps company with the rest, and drifts toward whatever it's unsure of.
fn Shoal.cruise(self, me: Fish, lumps: [Lump]) -> Urge {
  whim = direction(noise(vec2(F32(me.id) * 3.7, F32(@ticks) * 0.0025)) * 14) * 2.5
  curiosity = if @nearest_mystery(me, lumps) is some(mystery) {
    steering.arrive(me.at, mystery.at, 3.5)
  } else {
    steering.arrive(me.at, @reef_size / 2, 1)
  }

  drift = me.forward() * 3 + whim + curiosity + steering.school(me, @fish) + @loyalty(me)
  Urge { wanted: @safely(me, drift.normalize_or_zero() * cruising_speed, lumps) }
}

// Friends drift together, and more strongly the more they're trusted.
fn Shoal.loyalty(self, me: Fish) -> Vec2 {
  var pull = Vec2.zero(), total: F32 = 60
  for other in @fish {
    trust = F32(@society.rating(me.id, other.id))
    if trust <= 0 or me.distance_to(other.at) < 9 { continue }
    pull += (other.at - me.at).normalize_or_zero() * trust
    total += trust
  }

  pull * (5 / total)
}

// A lump that's on the move is kept away from, but can't be inspected until it stops.
pub fn Shoal.nearest_mystery(self, me: Fish, lumps: [Lump]) -> Lump? {
  lumps
    .filter(other => other.is_still and @society.verdict(me.id, other.id) is none)
    .min_by(other => other.gap_to(me.at))
}

// Adjusts a velocity to keep clear of lumps, of other fish and of the reef's edge. Onlookers also
// leave a pair some room, so that the viewer can see it.
pub fn Shoal.safely(self, me: Fish, wanted: Vec2, lumps: [Lump]) -> Vec2 {
  var safe = wanted + steering.give_way(me, @fish) + steering.stay_on_reef(me.at, @reef_size)
  for _, trip in @outings { safe = steering.skirt_circle(safe, me.at, trip.middle(), 8) }
  for obstacle in lumps {
    safe = steering.skirt(safe, me.at, obstacle, @berth(me, obstacle.id))
  }

  safe
}

// Some fish keep farther off than others, which also saves them from swimming in single file.
fn Shoal.berth(self, me: Fish, obstacle: LumpId) -> F32 {
  caution = (1.2 - me.temperament.nerve) * 7 + F32(me.id % 4) * 0.7
  match @society.verdict(me.id, obstacle) {
    none => wary_distance + caution
    some(:harmless) => 0.5
    some(:dangerous) => wary_distance + caution + 4
  }
}
