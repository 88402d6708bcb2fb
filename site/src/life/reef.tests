import shading { direction }
import ./outing { Outing }

fn bare_reef() -> Reef {
  var reef = Reef(1, 1.6)
  (reef.sponges, reef.hunter.at) = ([], vec2(148, 12))
  reef
}

test "a reef of any shape starts with sponges that don't touch" (seed: u8, shape: u8) {
  reef = Reef(seed, F32(shape) / 50)
  expect reef.sponges.size == first_sponges
  for a in reef.sponges {
    expect reef.sponges.all(b => a.id == b.id or a.lump().gap_to(b.at) > b.radius)
  }
}

test "a sponge is planted where it's asked for, or just inside the edge" {
  var reef = bare_reef()
  reef.plant(vec2(50, 40))
  reef.plant(vec2(-5, 300))
  expect reef.sponges.map(sponge => sponge.at) == [vec2(50, 40), vec2(12, 88)]
}

test "a sponge needs room, and the reef has room for only so many" {
  var reef = bare_reef()
  reef.plant(vec2(20, 20))
  expect reef.plant(vec2(26, 20)) fails Refusal.crowded
  for k in 1..most_sponges { reef.plant(vec2(F32(20 + k % 5 * 20), F32(20 + k / 5 * 20))) }
  expect reef.plant(vec2(140, 80)) fails Refusal.full
}

test "pulling up a sponge leaves the others" {
  var reef = bare_reef()
  reef.plant(vec2(20, 20))
  reef.plant(vec2(60, 20))
  expect not reef.uproot(vec2(40, 20))
  expect reef.uproot(vec2(22, 21))
  expect reef.sponges.map(sponge => sponge.at) == [vec2(60, 20)]
}

test "a new sponge inherits nothing that was known of one that was pulled up" {
  var reef = Reef.lived_in(1, 1.6)
  known = reef.sponges.first_where(sponge => {
    reef.shoal.fish.any(one => reef.shoal.society.verdict(one.id, sponge.id) == :harmless)
  }) else panic("no sponge is trusted")

  expect reef.uproot(known.at)
  reef.plant(known.at)
  expect reef.sponges.last()?.id == known.id
  expect reef.shoal.fish.all(one => reef.shoal.society.verdict(one.id, known.id) is none)
}

test "a frogfish that walks off is a stranger again, and its inspectors go home" {
  var reef = Reef(2, 1.6)
  while not reef.shoal.outings.has(0)
      or reef.shoal.fish.all(one => reef.shoal.society.verdict(one.id, 0) is none) {
    expect reef.ticks < 60_000
    reef.step()
  }

  for lap in 0..6 {
    reef.lead_frogfish(if lap % 2 == 0 { vec2(15, 15) } else { vec2(145, 85) })
    expect_unknown_while_walking(edit reef)
  }
}

fn expect_unknown_while_walking(edit reef: Reef) {
  while reef.hunter.goal is not none {
    expect not reef.shoal.outings.has(0)
    expect reef.shoal.fish.all(one => reef.shoal.society.verdict(one.id, 0) is none)
    reef.step()
  }
}

// A pair has just begun its turns at the reef's only sponge, and the frogfish is off to one side.
fn pair_under_way() -> (Reef, Outing) {
  var reef = bare_reef()
  reef.hunter.patience = 999
  reef.plant(vec2(80, 50))
  loop {
    expect reef.ticks < 60_000
    reef.step()
    if reef.shoal.outings.get(1) is some(trip) and trip.move is not none {
      reef.hunter.at = trip.middle() + trip.approach.perpendicular() * 20
      return (copy reef, trip)
    }
  }
}

test "a pair gives way to a frogfish that's walked into its lanes, and nobody is rated" {
  (start, trip) = pair_under_way()
  var reef = copy start
  reef.lead_frogfish(trip.middle())
  while reef.hunter.goal is not none {
    reef.step()
    expect reef.shoal.fish.all(one => reef.hunter.lump().gap_to(one.at) > 0)
  }

  pair = start.shoal.society.pairs.get(1) else panic("an outing has a pair")
  (a, b) = (pair.mover.fish, pair.waiter.fish)
  expect not reef.shoal.society.is_paired(a) and not reef.shoal.society.is_paired(b)
  expect reef.shoal.society.bond(a, b) == start.shoal.society.bond(a, b)
}

test "a pair doesn't swim over a strange sponge that's planted in its lanes" {
  (start, trip) = pair_under_way()
  var reef = copy start
  at = trip.target.at + trip.approach * (trip.target.radius + 7)
  reef.plant(at)
  for _ in 0..8 * 60 {
    reef.step()
    expect reef.shoal.fish.all(one => one.distance_to(at) > 4)
  }
}

test "left alone, the frogfish gets some meals, and each is replaced by a stranger" {
  var reef = Reef(3, 1.6), newcomers = 0
  for _ in 0..20 * 60 * 60 {
    reef.step()
    for event in reef.shoal.events {
      :joined(id) = event else continue
      newcomers += 1
      expect reef.shoal.fish.count(one => one.name == reef.shoal.fish[id].name) == 1
      expect reef.shoal.fish.all(one => reef.shoal.society.bond(one.id, id).is_stranger())
      expect reef.lumps().all(other => reef.shoal.society.verdict(id, other.id) is none)
    }
  }

  expect 2 <= newcomers <= 20 and newcomers == reef.hunter.meals
}

test "the fish do just the same if the roster's records are wiped" {
  set_time_limit(5m)
  var reef = Reef(1, 1.6), wiped = Reef(1, 1.6)
  while reef.hunter.meals < 3 {
    expect reef.ticks < 60_000
    for one in reef.shoal.fish { wiped.shoal.society.clear_record(one.id) }
    reef.step()
    wiped.step()
    expect wiped.shoal.fish == reef.shoal.fish
  }

  expect wiped.shoal.society.records != reef.shoal.society.records
}

// The frogfish is as far down as it can go, some fish have judged it, and a pair is at it.
fn settled_at_the_bottom() -> Reef {
  var reef = Reef(2, 1.6)
  reef.lead_frogfish(vec2(80, 100))
  while not reef.shoal.outings.has(0)
      or reef.shoal.fish.all(one => reef.shoal.society.verdict(one.id, 0) is none) {
    expect reef.ticks < 60_000
    reef.hunter.patience = 999
    reef.step()
  }

  expect reef.hunter.at.y > 87.5
  reef
}

test "a frogfish that's led down from the bottom edge stays as it is, but walks if it's led up" {
  var reef = settled_at_the_bottom()
  before = copy reef
  for way in [vec2(0, 8), vec2(2, -3)] {
    reef.lead_frogfish(reef.hunter.at + way)
    expect reef.hunter == before.hunter
    expect reef.shoal.society == before.shoal.society and reef.shoal.fish == before.shoal.fish
  }

  reef.lead_frogfish(reef.hunter.at + vec2(0, -8))
  expect reef.hunter.goal is not none and not reef.shoal.outings.has(0)
  expect reef.shoal.fish.all(one => reef.shoal.society.verdict(one.id, 0) is none)
}

// In a window of 1280 by 800, they're at (1184, 704), (1088, 704) and (1184, 608).
test "three sponges packed in a corner are each inspected, and never from off the reef" {
  set_time_limit(5m)
  var reef = Reef.lived_in(1, 1.6), inspected = Set<LumpId>()
  for at in [vec2(148, 88), vec2(136, 88), vec2(148, 76)] { reef.plant(at) }
  for _ in 0..10 * 60 * 60 {
    reef.step()
    for one in reef.shoal.fish {
      if one.activity is :inspecting(target) and reef.shoal.outings.get(target)?.move is not none {
        expect 0 <= one.at.x <= 160 and 0 <= one.at.y <= 100
      }
    }

    for event in reef.shoal.events {
      if event is :concluded(target, ended) and ended.outcome != :gave_up { inspected.add(target) }
    }
  }

  expect reef.sponges[first_sponges..].all(sponge => inspected.has(sponge.id))
}

test "a round replaces the lumps and the weed, and leaves the fish and the frogfish" {
  var reef = Reef.lived_in(1, 1.6)
  before = copy reef
  expect before.shoal.outings.any((target, _) => target != 0) and before.turf.heights.has(0)

  reef.start_round(1)
  expect reef.lumps().size == 11 and reef.turf.heights.all(height => height == 1)
  expect reef.shoal.outings.all((target, _) => target == 0)
  expect reef.shoal.society.records == before.shoal.society.records
  expect Frogfish { ..reef.hunter, cover: before.hunter.cover } == before.hunter
  for one in reef.shoal.fish {
    expect (one.name, one.at) == (before.shoal.fish[one.id].name, before.shoal.fish[one.id].at)
    expect reef.sponges.all(sponge => reef.shoal.society.verdict(one.id, sponge.id) is none)
    expect reef.shoal.society.belief(one.id, 0) == before.shoal.society.belief(one.id, 0)
  }
}

fn free_place(reef: Reef) -> Vec2 {
  places = List.filled_by(140, k => vec2(F32(15 + k % 14 * 10), F32(15 + k / 14 * 7)))
  places.max_by(place => reef.room_at(place)) else panic("there are 140 places")
}

test "a round leaves room for five more sponges, which the next one removes" {
  var reef = Reef(1, 1.6)
  reef.start_round(1)
  for _ in 0..5 { reef.plant(free_place(reef)) }
  expect reef.plant(free_place(reef)) fails Refusal.full

  places = reef.sponges.map(sponge => sponge.at)
  reef.start_round(2)
  expect reef.sponges.size == 10 and reef.sponges.all(sponge => not places.has(sponge.at))
}

fn ticks_to_leave(edit reef: Reef, id: LumpId) -> Int {
  var ticks = 0
  while reef.exposed().first_where(one => one.id == id) is some(leaving) {
    expect ticks < 60 * 60
    was = copy leaving.at
    reef.step()
    ticks += 1
    if reef.exposed().first_where(one => one.id == id) is some(now) {
      expect (now.at - was).length() < 1
    } else {
      expect not (-8 < was.x < reef.size.x + 8 and -8 < was.y < reef.size.y + 8)
    }
  }

  ticks
}

test "a frogfish that's pulled at sets off, is forgotten, and holds its place until it's gone" {
  var reef = round.racing(1)
  alive = round.hidden_on(reef)[0]
  reef.shoal.society.see_catch(4, 5, alive.id)
  for _ in 0..5 { reef.plant(free_place(reef)) }

  expect reef.uproot(alive.at)
  expect reef.journal.entries.last()?.text == "You found a wild frogfish."
  expect not reef.sponges.has(alive) and reef.lumps().size == 16
  expect reef.exposed().map(one => (one.id, one.at, one.goal is none))
    == [(alive.id, alive.at, false)]
  expect reef.shoal.society.verdict(4, alive.id) is none
  expect not reef.uproot(alive.at)
  expect reef.plant(free_place(reef)) fails Refusal.full

  _ = ticks_to_leave(edit reef, alive.id)
  reef.plant(free_place(reef))
  expect reef.sponges.last()?.id == alive.id and round.hidden_on(reef).size == 2
}

// It may have waited for 16 seconds of its minute before it set off.
test "a found frogfish walks off the reef within 44 seconds, however it's hemmed in" (
  seed: u8,
  shape: u8,
  walls: [u8; 8],
  leads: Bool,
) {
  set_time_limit(5m)
  var reef = round.racing(seed, F32(shape) / 100)
  alive = round.hidden_on(reef).min_by(one => (one.at - reef.size / 2).length())
    else panic("three are hidden")
  for sponge in copy reef.sponges {
    if not round.is_alive(reef, sponge) { expect reef.uproot(sponge.at) }
  }

  for k, wall in walls {
    reef.plant(alive.at + direction(F32(k) * 0.785) * (11.5 + F32(wall % 4))) catch _ {}
  }

  expect reef.uproot(alive.at)
  if leads { reef.lead_frogfish(alive.at) }
  expect ticks_to_leave(edit reef, alive.id) < 44 * 60
}

test "a frogfish that's ringed by sponges clambers over them" {
  var reef = round.racing(1)
  alive = round.hidden_on(reef)[0]
  reef.sponges = [alive]
  for id in 11..=15 {
    reef.add_sponge(id, alive.at + direction(F32(id) * 1.257) * 11, 0)
  }

  expect reef.uproot(alive.at)
  expect 2.5 * 60 < F64(ticks_to_leave(edit reef, alive.id)) < 20 * 60
}
