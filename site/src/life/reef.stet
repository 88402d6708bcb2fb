// The whole reef, seen from above. Its corner is at (0, 0), y runs down, and a fish is about 4
// long.
import shading { Vec2, clamp, sqrt, vec2 }
import ../rules/ids { FishId, LumpId, most_lumps }
import ../rules/records { Records }
import ../rules/score { Score }
import ./clock { tick_seconds, ticks_per_second }
import ./crumbs
import ./dice { Dice }
import ./fetching
import ./frogfish { Frogfish }
import ./hunting
import ./journal { Journal }
import ./lump { Lump }
import ./orientation { Orientation }
import ./round { Round }
import ./shoal { Shoal }
import ./sponge { Hue, Sponge }
import ./turf { Turf }

const area: F32 = 16_000
const first_sponges = 8
const head_start_seconds = 120

// Lump 0 is kept for the frogfish.
const most_sponges = most_lumps - 1

// A new sponge's center has to be this far from the edge of any other lump.
const elbow_room: F32 = 6

pub type Refusal = crowded | full

// `sponges` has all that look like sponges, and so includes any wild frogfish that's hidden.
pub type Reef {
  pub readonly size: Vec2,
  pub readonly turf: Turf,
  pub readonly sponges: List<Sponge> = [],
  pub readonly hunter: Frogfish,
  pub readonly round: Round? = none,
  pub readonly shoal: Shoal,
  pub readonly journal: Journal = Journal(),
  pub readonly ticks: Int = 0,
  dice: Dice,
}
  // No two lumps share a number, so what's known of one is never taken for another.
  claim are_numbered_apart(@sponges, @round)
  // If the sponges change between steps, the cover is counted again. `set_sponges` sees to that.
  claim every method except [step] {
    identical(@sponges, old @sponges) or @hunter.cover == frogfish.cover_at(@hunter.at, @sponges)
  }

spec fn are_numbered_apart(sponges: [Sponge], current: Round?) -> Bool {
  are_distinct = every i, sponge in sponges {
    sponge.id != frogfish.id and every j, other in sponges { i == j or sponge.id != other.id }
  }

  are_distinct
    and (current is not some(race) or every sponge in sponges { not race.is_exposing(sponge.id) })
}

// `aspect` is the window's width over its height. The reef takes that shape, and keeps its area.
pub fn Reef.new(seed: Int, aspect: F32) -> Reef {
  shape = clamp(aspect, 0.45, 2.2)
  size = vec2(sqrt(area * shape), sqrt(area / shape))
  var reef = Reef {
    size,
    turf: Turf(size),
    hunter: Frogfish { at: size / 2 },
    shoal: Shoal(seed, size),
    dice: Dice(seed + 1000),
  }

  for id in 1..=first_sponges {
    invariant every sponge in reef.sponges { sponge.id < id }

    reef.add_sponge(id, reef.roomy_place(vec2(20, 19)), -10)
  }

  reef
}

// A reef whose shoal has had time to make its first clearings and its first friends.
pub fn Reef.lived_in(seed: Int, aspect: F32) -> Reef {
  var reef = Reef(seed, aspect)
  for _ in 0..head_start_seconds * ticks_per_second { reef.step() }

  reef
}

pub fn Reef.seconds(self) -> F32 { F32(@ticks) * tick_seconds }

// The wild frogfish that have been found, and haven't yet left.
pub fn Reef.exposed(self) -> List<Frogfish> { @round.map(race => race.exposed()) else [] }

pub fn Reef.lumps(self) -> List<Lump> {
  met = @sponges.map(sponge => @round.map(race => race.lump_at(sponge)) else sponge.lump())
  met + @exposed().map(one => one.lump()) + [@hunter.lump()]
}

// The nearest fish to a place, if one is near enough to be pointed at. One that's being swallowed
// can still be seen, so it counts.
pub fn Reef.fish_near(self, at: Vec2) -> FishId? {
  near = @shoal.fish.filter(one => one.distance_to(at) < 3.2)
  near.min_by(one => one.distance_to(at))?.id
}

// `shown` only decides the journal's words for left and right.
pub fn Reef.step(edit self, shown: Orientation = :upright) {
  // The reef knows which lump is the frogfish, and doesn't tip the shoal off. Unless there's a
  // catch, it only changes the shoal by a step, or by having it forget a lump that has moved.
  claim before Shoal.step(group, _, _) {
    identical(group, old @shoal)
      or any Shoal.lose_track_of(left, _) returned _ { identical(group, left) }
  }

  claim before Shoal.lose_track_of(group, _) {
    identical(group, old @shoal)
      or any Shoal.lose_track_of(left, _) returned _ { identical(group, left) }
  }

  claim any Shoal.step(group, _, _) returned _ { Shoal.lose called or identical(@shoal, group) }

  // What the roster keeps never sways a fish.
  claim never uses Records.standing

  @ticks += 1
  if @hunter.goal is none and @hunter.patience <= 0 { @lead_frogfish(@hiding_place()) }
  @hunter.step(@sponges, @size, tick_seconds, others: @exposed())
  if edit @round is some(race) { race.step(@sponges, @hunter, edit @shoal, @size) }
  @shoal.step(@lumps(), edit @turf)
  hunting.step(edit @hunter, edit @shoal, tick_seconds)
  if edit @round is some(race) {
    race.hunt(edit @shoal)
    @sponges.retain(sponge => not race.is_exposing(sponge.id))
  }

  for event in @shoal.events {
    if journal.news_of(event, self, shown) is some(news) { @journal.record(news) }
  }

  if @ticks % 10 == 0 { @grow_weed(10 * tick_seconds) }
}

fn Reef.grow_weed(edit self, seconds: F32) {
  @turf.grow(seconds)
  for one in @sponges { @turf.smother(one.at, one.radius * 0.85) }
}

// ## The frogfish

// Wherever it ends up, it's a new lump there, and the shoal has to find out all over again. Once it
// has settled, it doesn't get up for a place that's under its own body.
pub fn Reef.lead_frogfish(edit self, to: Vec2) {
  spec place = lump.within_reef(to, old @size)
  claim if (old @hunter.goal) is none and (old @hunter).lump().gap_to(place) <= 0 {
    identical(self, old self)
  } else {
    identical(@hunter.goal, some(place)) and @shoal.knows_nothing_of(frogfish.id)
  }

  goal = lump.within_reef(to, @size)
  if @hunter.goal is none and @hunter.lump().gap_to(goal) <= 0 { return }
  @hunter.set_off(goal)
  @shoal.lose_track_of(frogfish.id)
}

// Left to itself, it moves a fair way, and sidles up to a sponge.
fn Reef.hiding_place(edit self) -> Vec2 {
  var places = List<Vec2>()
  for _ in 0..24 { places.push(@dice.place(vec2(16, 16), @size - vec2(16, 16))) }

  best = places.min_by(place => {
    room = @sponges.map(sponge => sponge.lump().gap_to(place)).min() else 0
    detour = ((place - @hunter.at).length() - 45).abs()
    (room - 12).abs() * 4 + detour - F32(frogfish.cover_at(place, @sponges)) * 25
  })

  best else panic("there are 24 places")
}

// ## The race

// It's none until the first round.
pub fn Reef.score(self) -> Score? { @round.map(race => race.score()) }

// A round's lumps stand this far in from the reef's edges, which leaves room for the page's words.
pub fn Reef.round_inset(self) -> Vec2 {
  if @size.x > @size.y { vec2(28, 21) } else { vec2(21, 28) }
}

// `seed` decides where the lumps go, and which are alive.
pub fn Reef.start_round(edit self, seed: Int) {
  claim @shoal.has_only_forgotten(old @shoal)
  claim every id: LumpId { id == frogfish.id or @shoal.knows_nothing_of(id) }
  claim @score() == Score { hidden: 3, yours: 0, shoals: 0, misses: 0 }

  for id in 1..=most_sponges { @shoal.lose_track_of(id) }

  fetching.clear(edit @shoal)
  @set_sponges([])
  (@round, @turf, @dice) = (none, Turf(@size), Dice(seed))

  inset = @round_inset()
  for id in 1..=round.lump_count {
    // The lumps crowd at most three quarters of the floor that's tried, so this soon finds room.
    var at = @roomy_place(inset)
    while @room_at(at) < elbow_room { at = @roomy_place(inset) }
    @add_sponge(id, at, @seconds())
  }

  @round = Round(@sponges, edit @dice)
}

// Hurries off a wild frogfish that has already been found.
pub fn Reef.shoo(edit self, id: LumpId) {
  require @exposed().any(one => one.id == id)
  claim @shoal.has_only_forgotten(old @shoal)

  if edit @round is some(race) { _ = race.tug(id, edit @shoal, @size) }
}

// ## Crumbs

// Returns false if there's a lump in the way.
pub fn Reef.drop_crumb(edit self, wanted: Vec2) -> Bool {
  claim fetching.is_undisturbed(@shoal, old @shoal)
  claim identical(self, Reef { ..old self, shoal: @shoal })

  at = wanted.max(Vec2.zero()).min(@size)
  if not crumbs.has_room(at, @lumps()) { return false }
  fetching.drop(edit @shoal, at)
  true
}

// ## Sponges

pub fn Reef.plant(edit self, wanted: Vec2) {
  at = lump.within_reef(wanted, @size)
  if @room_at(at) < elbow_room { fail Refusal.crowded }
  for id in 1..=most_sponges {
    if @sponges.any(sponge => sponge.id == id) { continue }
    if @round is some(race) and race.is_exposing(id) { continue }
    @add_sponge(id, at, @seconds())
    fetching.bury(edit @shoal, @lumps())
    return
  }

  fail Refusal.full
}

// Pulls up a sponge, or finds that it's alive.
pub fn Reef.uproot(edit self, id: LumpId) {
  require @sponges.any(sponge => sponge.id == id)
  claim @shoal.has_only_forgotten(old @shoal)
  claim every sponge in old @sponges {
    @sponges.any(left => left.id == sponge.id) or @shoal.knows_nothing_of(sponge.id)
  }

  @set_sponges(@sponges.filter(sponge => sponge.id != id))
  @shoal.lose_track_of(id)
  if edit @round is some(race) and race.tug(id, edit @shoal, @size) { @journal.record_find() }
}

fn Reef.add_sponge(edit self, id: LumpId, at: Vec2, planted_at: F32) {
  proved require id != frogfish.id and not @sponges.any(sponge => sponge.id == id)
  proved require @round is not some(race) or not race.is_exposing(id)

  (radius, shape) = (@dice.between(4, 5.4), @dice.between(0, 1000).to_int_clamped(0, 1000))
  added = Sponge { id, at, radius, hue: Hue.all[id % Hue.all.size], shape, planted_at }
  @set_sponges(@sponges + [added])
}

// The frogfish counts its cover at each step, but the viewer can change the sponges during a pause.
fn Reef.set_sponges(edit self, take sponges: List<Sponge>) {
  proved require are_numbered_apart(sponges, @round)

  @sponges = sponges
  @hunter.cover = frogfish.cover_at(@hunter.at, @sponges)
}

// The distance to the edge of the nearest lump.
fn Reef.room_at(self, at: Vec2) -> F32 { @lumps().map(other => other.gap_to(at)).min() else 999 }

// Taking the best of a few tries spreads sponges out, without putting them in rows.
fn Reef.roomy_place(edit self, inset: Vec2) -> Vec2 {
  var best = @dice.place(inset, @size - inset)
  for _ in 0..14 {
    other = @dice.place(inset, @size - inset)
    if @room_at(other) > @room_at(best) { best = other }
  }

  best
}
