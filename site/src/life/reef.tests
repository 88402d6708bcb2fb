import shading { direction }
import ../rules/records { Standing }
import ../rules/rehearsal { inspect, moves_in, take_turns }
import ./fish { Meal }
import ./outing { Outing }

fn bare_reef() -> Reef {
  var reef = Reef(1, 1.6)
  (reef.sponges, reef.hunter.at) = ([], vec2(148, 12))
  reef
}

// The frogfish stays in its corner, and no fish is near the reef's middle.
pub fn quiet_reef() -> Reef {
  var reef = bare_reef()
  reef.hunter.patience = 999
  banish_fish(edit reef)
  reef
}

// Puts all the fish but these along the reef's left end.
pub fn banish_fish(edit reef: Reef, sparing: [Int] = []) {
  for edit one in reef.shoal.fish {
    if not sparing.has(one.id) { one.at = vec2(8, F32(6 + one.id * 3)) }
  }
}

// The fish is half fed, and is cruising at full speed.
pub fn set_cruising(edit reef: Reef, id: FishId, at: Vec2, heading: F32 = 0) {
  edit one = reef.shoal.fish[id]
  (one.at, one.heading, one.velocity) = (at, heading, direction(heading) * 8.5)
  (one.activity, one.belly) = (:cruising, 0.5)
}

// For a test in another file to stage a scene.
pub fn staged_shoal(edit reef: Reef) -> edit Shoal { reef.shoal }

test "a reef of any shape starts with sponges that don't touch" (seed: u8, shape: u8) {
  reef = Reef(seed, F32(shape) / 50)
  expect reef.sponges.size == first_sponges
  for a in reef.sponges {
    expect reef.sponges.all(b => a.id == b.id or a.lump().gap_to(b.at) > b.radius)
  }
}

test "a sponge is planted where it's asked for, or just inside the edge" {
  var reef = bare_reef()
  reef.plant(vec2(50, 40))
  reef.plant(vec2(-5, 300))
  expect reef.sponges.map(sponge => sponge.at) == [vec2(50, 40), vec2(12, 88)]
}

test "a sponge needs room, and the reef has room for only so many" {
  var reef = bare_reef()
  reef.plant(vec2(20, 20))
  expect reef.plant(vec2(26, 20)) fails Refusal.crowded
  for k in 1..most_sponges { reef.plant(vec2(F32(20 + k % 5 * 20), F32(20 + k / 5 * 20))) }
  expect reef.plant(vec2(140, 80)) fails Refusal.full
}

test "pulling up a sponge leaves the others" {
  var reef = bare_reef()
  reef.plant(vec2(20, 20))
  reef.plant(vec2(60, 20))
  expect not reef.uproot(vec2(40, 20))
  expect reef.uproot(vec2(22, 21))
  expect reef.sponges.map(sponge => sponge.at) == [vec2(60, 20)]
}

test "a new sponge inherits nothing that was known of one that was pulled up" {
  var reef = Reef.lived_in(1, 1.6)
  known = reef.sponges.first_where(sponge => {
    reef.shoal.fish.any(one => reef.shoal.society.verdict(one.id, sponge.id) == :harmless)
  }) else panic("no sponge is trusted")

  expect reef.uproot(known.at)
  reef.plant(known.at)
  expect reef.sponges.last()?.id == known.id
  expect reef.shoal.fish.all(one => reef.shoal.society.verdict(one.id, known.id) is none)
}

test "a frogfish that walks off is a stranger again, and its inspectors go home" {
  var reef = Reef(2, 1.6)
  while not reef.shoal.outings.has(0)
      or reef.shoal.fish.all(one => reef.shoal.society.verdict(one.id, 0) is none) {
    expect reef.ticks < 60_000
    reef.step()
  }

  for lap in 0..6 {
    reef.lead_frogfish(if lap % 2 == 0 { vec2(15, 15) } else { vec2(145, 85) })
    expect_unknown_while_walking(edit reef)
  }
}

fn expect_unknown_while_walking(edit reef: Reef) {
  while reef.hunter.goal is not none {
    expect not reef.shoal.outings.has(0)
    expect reef.shoal.fish.all(one => reef.shoal.society.verdict(one.id, 0) is none)
    reef.step()
  }
}

// A pair has just begun its turns at the reef's only sponge, and the frogfish is off to one side.
fn pair_under_way() -> (Reef, Outing) {
  var reef = bare_reef()
  reef.hunter.patience = 999
  reef.plant(vec2(80, 50))
  loop {
    expect reef.ticks < 60_000
    reef.step()
    if reef.shoal.outings.get(1) is some(trip) and trip.move is not none {
      reef.hunter.at = trip.middle() + trip.approach.perpendicular() * 20
      return (copy reef, trip)
    }
  }
}

test "a pair gives way to a frogfish that's walked into its lanes, and nobody is rated" {
  (start, trip) = pair_under_way()
  var reef = copy start
  reef.lead_frogfish(trip.middle())
  while reef.hunter.goal is not none {
    reef.step()
    expect reef.shoal.fish.all(one => reef.hunter.lump().gap_to(one.at) > 0)
  }

  pair = start.shoal.society.pairs.get(1) else panic("an outing has a pair")
  (a, b) = (pair.mover.fish, pair.waiter.fish)
  expect not reef.shoal.society.is_paired(a) and not reef.shoal.society.is_paired(b)
  expect reef.shoal.society.bond(a, b) == start.shoal.society.bond(a, b)
}

test "a pair doesn't swim over a strange sponge that's planted in its lanes" {
  (start, trip) = pair_under_way()
  var reef = copy start
  at = trip.target.at + trip.approach * (trip.target.radius + 7)
  reef.plant(at)
  for _ in 0..8 * 60 {
    reef.step()
    expect reef.shoal.fish.all(one => one.distance_to(at) > 4)
  }
}

test "left alone, the frogfish gets some meals, and each is replaced by a stranger" {
  var reef = Reef(3, 1.6), newcomers = 0
  for _ in 0..20 * 60 * 60 {
    reef.step()
    for event in reef.shoal.events {
      :joined(id) = event else continue
      newcomers += 1
      expect reef.shoal.fish.count(one => one.name == reef.shoal.fish[id].name) == 1
      expect reef.shoal.fish.all(one => reef.shoal.society.bond(one.id, id).is_stranger())
      expect reef.lumps().all(other => reef.shoal.society.verdict(id, other.id) is none)
    }
  }

  expect 2 <= newcomers <= 20 and newcomers == reef.hunter.meals
}

test "the fish do just the same if the roster's records are wiped" {
  set_time_limit(5m)
  var reef = Reef(1, 1.6), wiped = Reef(1, 1.6)
  while reef.hunter.meals < 3 {
    expect reef.ticks < 60_000
    for one in reef.shoal.fish { wiped.shoal.society.clear_record(one.id) }
    reef.step()
    wiped.step()
    expect wiped.shoal.fish == reef.shoal.fish
  }

  expect wiped.shoal.society.records != reef.shoal.society.records
}

// The frogfish is as far down as it can go, some fish have judged it, and a pair is at it.
fn settled_at_the_bottom() -> Reef {
  var reef = Reef(2, 1.6)
  reef.lead_frogfish(vec2(80, 100))
  while not reef.shoal.outings.has(0)
      or reef.shoal.fish.all(one => reef.shoal.society.verdict(one.id, 0) is none) {
    expect reef.ticks < 60_000
    reef.hunter.patience = 999
    reef.step()
  }

  expect reef.hunter.at.y > 87.5
  reef
}

test "a frogfish that's led down from the bottom edge stays as it is, but walks if it's led up" {
  var reef = settled_at_the_bottom()
  before = copy reef
  for way in [vec2(0, 8), vec2(2, -3)] {
    reef.lead_frogfish(reef.hunter.at + way)
    expect reef.hunter == before.hunter
    expect reef.shoal.society == before.shoal.society and reef.shoal.fish == before.shoal.fish
  }

  reef.lead_frogfish(reef.hunter.at + vec2(0, -8))
  expect reef.hunter.goal is not none and not reef.shoal.outings.has(0)
  expect reef.shoal.fish.all(one => reef.shoal.society.verdict(one.id, 0) is none)
}

// In a window of 1280 by 800, they're at (1184, 704), (1088, 704) and (1184, 608).
test "three sponges packed in a corner are each inspected, and never from off the reef" {
  set_time_limit(5m)
  var reef = Reef.lived_in(1, 1.6), inspected = Set<LumpId>()
  for at in [vec2(148, 88), vec2(136, 88), vec2(148, 76)] { reef.plant(at) }
  for _ in 0..10 * 60 * 60 {
    reef.step()
    for one in reef.shoal.fish {
      if one.activity is :inspecting(target) and reef.shoal.outings.get(target)?.move is not none {
        expect 0 <= one.at.x <= 160 and 0 <= one.at.y <= 100
      }
    }

    for event in reef.shoal.events {
      if event is :concluded(target, ended) and ended.outcome != :gave_up { inspected.add(target) }
    }
  }

  expect reef.sponges[first_sponges..].all(sponge => inspected.has(sponge.id))
}

test "a round replaces the lumps and the weed, and leaves the fish and the frogfish" {
  var reef = Reef.lived_in(1, 1.6)
  before = copy reef
  expect before.shoal.outings.any((target, _) => target != 0) and before.turf.heights.has(0)

  reef.start_round(1)
  expect before.score() is none and tally(reef) == (3, 0, 0, 0)
  expect reef.lumps().size == 11 and reef.turf.heights.all(height => height == 1)
  expect reef.shoal.outings.all((target, _) => target == 0)
  expect reef.shoal.society.records == before.shoal.society.records
  expect Frogfish { ..reef.hunter, cover: before.hunter.cover } == before.hunter
  for one in reef.shoal.fish {
    expect (one.name, one.at) == (before.shoal.fish[one.id].name, before.shoal.fish[one.id].at)
    expect reef.sponges.all(sponge => reef.shoal.society.verdict(one.id, sponge.id) is none)
    expect reef.shoal.society.belief(one.id, 0) == before.shoal.society.belief(one.id, 0)
  }
}

fn free_place(reef: Reef) -> Vec2 {
  places = List.filled_by(140, k => vec2(F32(15 + k % 14 * 10), F32(15 + k / 14 * 7)))
  places.max_by(place => reef.room_at(place)) else panic("there are 140 places")
}

test "a round leaves room for five more sponges, which the next one removes" {
  var reef = Reef(1, 1.6)
  reef.start_round(1)
  for _ in 0..5 { reef.plant(free_place(reef)) }
  expect reef.plant(free_place(reef)) fails Refusal.full

  places = reef.sponges.map(sponge => sponge.at)
  reef.start_round(2)
  expect reef.sponges.size == 10 and reef.sponges.all(sponge => not places.has(sponge.at))
}

fn ticks_to_leave(edit reef: Reef, id: LumpId) -> Int {
  var ticks = 0
  while reef.exposed().first_where(one => one.id == id) is some(leaving) {
    expect ticks < 60 * 60
    was = copy leaving.at
    reef.step()
    ticks += 1
    if reef.exposed().first_where(one => one.id == id) is some(now) {
      expect (now.at - was).length() < 1
    } else {
      expect not (-8 < was.x < reef.size.x + 8 and -8 < was.y < reef.size.y + 8)
    }
  }

  ticks
}

test "a frogfish that's pulled at sets off, is forgotten, and holds its place until it's gone" {
  var reef = round.racing(1)
  alive = round.hidden_on(reef)[0]
  reef.shoal.society.see_catch(4, 5, alive.id)
  for _ in 0..5 { reef.plant(free_place(reef)) }

  expect reef.uproot(alive.at)
  expect reef.journal.entries.last()?.text == "You found a wild frogfish."
  expect not reef.sponges.has(alive) and reef.lumps().size == 16
  expect reef.exposed().map(one => (one.id, one.at, one.goal is none))
    == [(alive.id, alive.at, false)]
  expect reef.shoal.society.verdict(4, alive.id) is none
  expect not reef.uproot(alive.at)
  expect reef.plant(free_place(reef)) fails Refusal.full

  _ = ticks_to_leave(edit reef, alive.id)
  reef.plant(free_place(reef))
  expect reef.sponges.last()?.id == alive.id and round.hidden_on(reef).size == 2
}

// It may have waited for 16 seconds of its minute before it set off.
test "a found frogfish walks off the reef within 44 seconds, however it's hemmed in" (
  seed: u8,
  shape: u8,
  walls: [u8; 8],
  leads: Bool,
) {
  set_time_limit(5m)
  var reef = round.racing(seed, F32(shape) / 100)
  alive = round.hidden_on(reef).min_by(one => (one.at - reef.size / 2).length())
    else panic("three are hidden")
  for sponge in copy reef.sponges {
    if not round.is_alive(reef, sponge) { expect reef.uproot(sponge.at) }
  }

  for k, wall in walls {
    reef.plant(alive.at + direction(F32(k) * 0.785) * (11.5 + F32(wall % 4))) catch _ {}
  }

  expect reef.uproot(alive.at)
  if leads { reef.lead_frogfish(alive.at) }
  expect ticks_to_leave(edit reef, alive.id) < 44 * 60
}

test "a frogfish that's ringed by sponges clambers over them" {
  var reef = round.racing(1)
  alive = round.hidden_on(reef)[0]
  reef.sponges = [alive]
  for id in 11..=15 {
    reef.add_sponge(id, alive.at + direction(F32(id) * 1.257) * 11, 0)
  }

  expect reef.uproot(alive.at)
  expect 2.5 * 60 < F64(ticks_to_leave(edit reef, alive.id)) < 20 * 60
}

// Hidden, the viewer's finds, the shoal's and the misses.
fn tally(reef: Reef) -> (Int, Int, Int, Int) {
  score = reef.score() else panic("no round has begun")
  (score.hidden, score.yours, score.shoals, score.misses)
}

pub fn send_fish_away(edit reef: Reef) {
  for edit one in reef.shoal.fish { one.at = vec2(F32(one.id) * 5, 2) }
}

pub const pip = 0
pub const kit = 8
pub const dot = 12
pub const tuck = 20

// Pip has the first turn and Dot the second. The last of the moves is taken in a real tick.
pub fn inspect_with_pip_and_dot(edit reef: Reef, id: LumpId, moves: Str) {
  target = reef.lumps().first_where(one => one.id == id) else panic("there's no such lump")
  approach = List
      .filled_by(16, k => direction(F32(k) * 0.3927))
      .max_by(side => reef.room_at(target.at + side * 17))
    else panic("there are 16 sides")
  pair = take_turns(edit reef.shoal.society, id, pip, dot, moves[..moves.size - 1], target.nature)
  expect pair.outcome == :underway
  trip = Outing { target, approach, left_lane: pip, move: moves_in(moves).last(), seconds: 1 }
  pace = if trip.move == :advance { pair.front() + 1 } else { pair.mover.pace }
  reef.shoal.fish[pair.mover.fish].at = trip.place(pair.mover.fish, pace)
  reef.shoal.fish[pair.waiter.fish].at = trip.place(pair.waiter.fish, pair.waiter.pace)
  for swimmer in [pip, dot] { reef.shoal.fish[swimmer].activity = :inspecting(id) }
  reef.shoal.outings[id] = trip
  reef.step()
}

fn latest_lines(reef: Reef, count: Size) -> List<Text> {
  reef.journal.entries[reef.journal.entries.size - count..].map(entry => entry.text)
}

// A round in which the left one of two yellow lumps is alive, and the right one isn't.
pub fn with_left_yellow_alive() -> (Reef, Sponge, Sponge) {
  for seed in 0..100 {
    reef = round.racing(seed)
    [left, right] = reef.sponges.filter(one => one.hue == :yellow).sorted_by(one => one.at.x)
      else panic("two lumps have each color")
    if right.at.x - left.at.x > 70
        and round.is_alive(reef, left)
        and not round.is_alive(reef, right) {
      return (copy reef, left, right)
    }
  }

  panic("no such round")
}

fn lure_at(reef: Reef, id: LumpId) -> Vec2? {
  try reef.lumps().first_where(one => one.id == id)?.bait
}

test "a hidden frogfish passes for the left yellow sponge, until it's tapped with its lure out" {
  (start, left, right) = with_left_yellow_alive()
  var reef = copy start
  inspect_with_pip_and_dot(edit reef, left.id, "aaaaaaahh")
  expect reef.journal.entries.map(entry => (entry.text, entry.tone))
    == [("Pip and Dot found the left yellow sponge harmless. Dot hung back.", :safe)]

  while lure_at(reef, left.id) is none {
    expect reef.ticks < 60 * 60
    reef.step()
  }

  expect reef.sponges.has(left) and reef.uproot(left.at)
  expect latest_lines(reef, 1) == ["You found a wild frogfish."] and tally(reef) == (2, 1, 0, 0)
  expect journal.lump_name(right.id, reef.sponges, :upright) == "the yellow sponge"
  while reef.exposed().any(one => one.id == left.id) {
    expect reef.shoal.fish.all(one => reef.shoal.society.verdict(one.id, left.id) is none)
    expect reef.shoal.births == 30 and reef.ticks < 2 * 60 * 60
    reef.step()
  }
}

test "a wild frogfish that's unmasked swallows an abandoned leader, and mine has no part in it" {
  var reef = round.racing(1)
  alive = round.hidden_on(reef)[0]
  reef.hunter.patience = 999
  reef.shoal.society.see_catch(dot, kit, 0)
  inspect_with_pip_and_dot(edit reef, alive.id, "aaaaaaaha")
  expect latest_lines(reef, 2) == [
    "Pip and Dot unmasked a wild frogfish. Dot hung back when it mattered.",
    "A wild frogfish swallowed Pip.",
  ]

  expect reef.shoal.society.records.standing(dot)
    == Standing { reputation: -50, times_hung_back: 1 }
  expect reef.hunter.is_hungry() and not reef.hunter.is_found_out
  expect reef.shoal.fish
      .filter(one => reef.shoal.society.verdict(one.id, 0) is not none)
      .map(one => one.id)
    == [dot]
  expect not reef.sponges.has(alive) and not reef.exposed()[0].is_hungry()

  expect tally(reef) == (2, 0, 1, 0) and reef.wild_prey == Set.of(["Pip"])

  // It waits for 16 seconds, unless it's tapped.
  is_tapped = each(true, false)
  for _ in 1..(if is_tapped { 5 } else { 16 }) * 60 { reef.step() }
  expect reef.exposed()[0].goal is none and reef.exposed()[0].at == alive.at
  expect reef.shoal.society.verdict(dot, alive.id) == :dangerous
  if is_tapped { reef.shoo(alive.id) } else { reef.step() }
  expect reef.exposed()[0].goal is not none and reef.shoal.society.verdict(dot, alive.id) is none
  expect tally(reef).1 == 0 and latest_lines(reef, 1) != ["You found a wild frogfish."]
  expect ticks_to_leave(edit reef, alive.id) < 44 * 60
}

// The fish has been fooled, and hangs just where the lure is dangled.
fn hold_at_lure(edit reef: Reef, id: FishId, hunter: Frogfish) {
  edit group = reef.shoal
  if group.society.verdict(id, hunter.id) is none {
    inspect(edit group.society, hunter.id, id, id + 1, "aaaaaaaa")
  }

  // The others are too full to graze, and too tired to inspect.
  for edit one in group.fish { (one.belly, one.rest) = (1, 9) }
  group.fish[id].at = hunter.bait()
  group.fish[id].activity = :grazing(Meal { shelter: hunter.id, at: hunter.bait() })
}

test "one of two trusted frogfish strikes, and the other stays hidden and strikes later" {
  var reef = round.racing(1)
  [first, second, _] = round.bodies_on(reef) else panic("there are three")
  reef.hunter.patience = 999
  while reef.exposed().is_empty() {
    expect reef.ticks < 12 * 60
    hold_at_lure(edit reef, kit, first)
    if reef.ticks > 60 { hold_at_lure(edit reef, tuck, second) }
    reef.shoal.fish[dot].at = first.at - first.forward() * 8
    reef.step()
  }

  expect reef.ticks >= 11 * 60 and latest_lines(reef, 1) == ["A wild frogfish swallowed Kit."]
  expect reef.exposed().map(one => one.id) == [first.id] and tally(reef) == (2, 0, 1, 0)
  expect reef.shoal.society.verdict(dot, first.id) == :dangerous
  expect reef.shoal.society.verdict(tuck, second.id) == :harmless
  expect reef.shoal.fish.all(one => reef.shoal.society.verdict(one.id, second.id) != :dangerous)

  while reef.exposed().size == 1 {
    expect reef.ticks < 13 * 60
    hold_at_lure(edit reef, tuck, second)
    reef.step()
  }

  expect latest_lines(reef, 1) == ["A wild frogfish swallowed Tuck."]
}

test "a sponge that takes a departed frogfish's number is only a sponge" {
  var reef = round.racing(1)
  gone = round.bodies_on(reef)[0]
  for sponge in round.hidden_on(reef) { expect reef.uproot(sponge.at) }
  while not reef.exposed().is_empty() { reef.step() }
  while not reef.sponges.any(sponge => sponge.id == gone.id) { reef.plant(free_place(reef)) }

  departed = round.bodies_on(reef)
  for _ in 0..3 * 60 * 60 { reef.step() }
  expect round.bodies_on(reef) == departed and reef.sponges.any(sponge => sponge.id == gone.id)
}

test "only pulling up one of the round's seven is a miss, and the score freezes at the last find" {
  var reef = round.racing(1)
  (alive, real, has_missed) = (round.hidden_on(reef), round.real_on(reef), each(true, false))
  place = free_place(reef)
  reef.plant(place)
  expect reef.uproot(place) and not reef.uproot(reef.hunter.at) and tally(reef) == (3, 0, 0, 0)

  // A sponge that's planted where one of the seven was takes its number too.
  if has_missed {
    expect reef.uproot(real[0].at)
    reef.plant(real[0].at)
    expect reef.sponges.last()?.id == real[0].id and reef.uproot(real[0].at)
  }

  expect reef.uproot(alive[0].at) and reef.uproot(alive[1].at)
  reef.shoo(alive[1].id)
  expect reef.score()?.winner() is none
  for _ in 0..20 * 60 {
    if reef.exposed().is_empty() { break }
    reef.step()
  }

  inspect_with_pip_and_dot(edit reef, alive[2].id, "aaaaaaaa")
  final = tally(reef)
  expect final == (0, 2, 1, if has_missed { 1 } else { 0 })
  expect reef.score()?.winner() == (if has_missed { :shoal } else { :viewer })
  expect reef.uproot(real[1].at) and tally(reef) == final

  reef.start_round(2)
  expect tally(reef) == (3, 0, 0, 0) and reef.exposed().is_empty()
}

test "a round goes just as it would with ten real sponges, until a lure comes out or one is found" (
  seed: u8,
) {
  set_time_limit(5m)
  var reef = round.racing(seed), twin = round.racing(seed)
  twin.round = none
  loop {
    reef.step()
    twin.step()
    if tally(reef).0 < 3 { break }
    expect reef.shoal.fish == twin.shoal.fish and reef.shoal.society == twin.shoal.society
    expect (reef.sponges, reef.hunter, reef.journal) == (twin.sponges, twin.hunter, twin.journal)
    expect reef.turf == twin.turf and reef.ticks < 10 * 60 * 60
    if reef.lumps().any(one => one.id != 0 and one.bait is not none) { break }
  }
}
