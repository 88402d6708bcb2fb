import ./outing { Outing }
import ./scenes { bare_reef, keep_frogfish_still }

// ## Ways in
// Only this file may write a reef's fields, so scenes.tests and the other tests come through these.

pub fn staged_shoal(edit reef: Reef) -> edit Shoal { reef.shoal }

pub fn staged_hunter(edit reef: Reef) -> edit Frogfish { reef.hunter }

pub fn stage_sponges(edit reef: Reef, sponges: [Sponge]) { reef.sponges = sponges }

// Whatever was hidden is then a real sponge.
pub fn forget_round(edit reef: Reef) { reef.round = none }

// ## Tests

test "a reef of any shape starts with sponges that don't touch" (seed: u8, shape: u8) {
  reef = Reef(seed, F32(shape) / 50)
  expect reef.sponges.size == first_sponges
  for a in reef.sponges {
    expect reef.sponges.all(b => a.id == b.id or a.lump().gap_to(b.at) > b.radius)
  }
}

test "a sponge is planted where it's asked for, or just inside the edge" {
  var reef = bare_reef()
  reef.plant(vec2(50, 40))
  reef.plant(vec2(-5, 300))
  expect reef.sponges.map(sponge => sponge.at) == [vec2(50, 40), vec2(12, 88)]
}

test "a sponge needs room, and the reef has room for only so many" {
  var reef = bare_reef()
  reef.plant(vec2(20, 20))
  expect reef.plant(vec2(26, 20)) fails Refusal.crowded
  for k in 1..most_sponges { reef.plant(vec2(F32(20 + k % 5 * 20), F32(20 + k / 5 * 20))) }
  expect reef.plant(vec2(140, 80)) fails Refusal.full
}

test "a new sponge inherits nothing that was known of one that was pulled up" {
  var reef = Reef.lived_in(1, 1.6)
  known = reef.sponges.first_where(sponge => {
    reef.shoal.fish.any(one => reef.shoal.society.verdict(one.id, sponge.id) == :harmless)
  }) else panic("no sponge is trusted")

  reef.uproot(known.id)
  reef.plant(known.at)
  expect reef.sponges.last()?.id == known.id
  expect reef.shoal.fish.all(one => reef.shoal.society.verdict(one.id, known.id) is none)
}

test "a frogfish that walks off is a stranger again, and its inspectors go home" {
  var reef = Reef(2, 1.6)
  while not reef.shoal.outings.has(0)
      or reef.shoal.fish.all(one => reef.shoal.society.verdict(one.id, 0) is none) {
    expect reef.ticks < 60_000
    reef.step()
  }

  for lap in 0..6 {
    reef.lead_frogfish(if lap % 2 == 0 { vec2(15, 15) } else { vec2(145, 85) })
    expect_unknown_while_walking(edit reef)
  }
}

fn expect_unknown_while_walking(edit reef: Reef) {
  while reef.hunter.goal is not none {
    expect not reef.shoal.outings.has(0)
    expect reef.shoal.fish.all(one => reef.shoal.society.verdict(one.id, 0) is none)
    reef.step()
  }
}

// A pair has just begun its turns at the reef's only sponge, and the frogfish is off to one side.
fn pair_under_way() -> (Reef, Outing) {
  var reef = bare_reef()
  keep_frogfish_still(edit reef)
  reef.plant(vec2(80, 50))
  loop {
    expect reef.ticks < 60_000
    reef.step()
    if reef.shoal.outings.get(1) is some(trip) and trip.move is not none {
      reef.hunter.at = trip.middle() + trip.approach.perpendicular() * 20
      return (copy reef, trip)
    }
  }
}

test "a pair gives way to a frogfish that's walked into its lanes, and nobody is rated" {
  (start, trip) = pair_under_way()
  var reef = copy start
  reef.lead_frogfish(trip.middle())
  while reef.hunter.goal is not none {
    reef.step()
    expect reef.shoal.fish.all(one => reef.hunter.lump().gap_to(one.at) > 0)
  }

  pair = start.shoal.society.pairs.get(1) else panic("an outing has a pair")
  (a, b) = (pair.mover.fish, pair.waiter.fish)
  expect not reef.shoal.society.is_paired(a) and not reef.shoal.society.is_paired(b)
  expect reef.shoal.society.bond(a, b) == start.shoal.society.bond(a, b)
}

test "a pair doesn't swim over a strange sponge that's planted in its lanes" {
  (start, trip) = pair_under_way()
  var reef = copy start
  at = trip.target.at + trip.approach * (trip.target.radius + 7)
  reef.plant(at)
  for _ in 0..8 * 60 {
    reef.step()
    expect reef.shoal.fish.all(one => one.distance_to(at) > 4)
  }
}

test "left alone, the frogfish gets some meals, and each is replaced by a stranger" {
  var reef = Reef(3, 1.6), newcomers = 0
  for _ in 0..20 * 60 * 60 {
    reef.step()
    for event in reef.shoal.events {
      :joined(id) = event else continue
      newcomers += 1
      expect reef.shoal.fish.count(one => one.name == reef.shoal.fish[id].name) == 1
      expect reef.shoal.fish.all(one => reef.shoal.society.bond(one.id, id).is_stranger())
      expect reef.lumps().all(other => reef.shoal.society.verdict(id, other.id) is none)
    }
  }

  expect 2 <= newcomers <= 20 and newcomers == reef.hunter.meals
}

test "the fish do just the same if the roster's records are wiped" {
  set_time_limit(5m)
  var reef = Reef(1, 1.6), wiped = Reef(1, 1.6)
  while reef.hunter.meals < 3 {
    expect reef.ticks < 60_000
    for one in reef.shoal.fish { wiped.shoal.society.clear_record(one.id) }
    reef.step()
    wiped.step()
    expect wiped.shoal.fish == reef.shoal.fish
  }

  expect wiped.shoal.society.records != reef.shoal.society.records
}

// The frogfish is as far down as it can go, some fish have judged it, and a pair is at it.
fn settled_at_the_bottom() -> Reef {
  var reef = Reef(2, 1.6)
  reef.lead_frogfish(vec2(80, 100))
  while not reef.shoal.outings.has(0)
      or reef.shoal.fish.all(one => reef.shoal.society.verdict(one.id, 0) is none) {
    expect reef.ticks < 60_000
    keep_frogfish_still(edit reef)
    reef.step()
  }

  expect reef.hunter.at.y > 87.5
  reef
}

test "a frogfish that's led down from the bottom edge stays as it is, but walks if it's led up" {
  var reef = settled_at_the_bottom()
  before = copy reef
  for way in [vec2(0, 8), vec2(2, -3)] {
    reef.lead_frogfish(reef.hunter.at + way)
    expect reef.hunter == before.hunter
    expect reef.shoal.society == before.shoal.society and reef.shoal.fish == before.shoal.fish
  }

  reef.lead_frogfish(reef.hunter.at + vec2(0, -8))
  expect reef.hunter.goal is not none and not reef.shoal.outings.has(0)
  expect reef.shoal.fish.all(one => reef.shoal.society.verdict(one.id, 0) is none)
}

// In a window of 1280 by 800, they're at (1184, 704), (1088, 704) and (1184, 608).
test "three sponges packed in a corner are each inspected, and never from off the reef" {
  set_time_limit(5m)
  var reef = Reef.lived_in(1, 1.6), inspected = Set<LumpId>()
  for at in [vec2(148, 88), vec2(136, 88), vec2(148, 76)] { reef.plant(at) }
  for _ in 0..10 * 60 * 60 {
    reef.step()
    for one in reef.shoal.fish {
      if one.activity is :inspecting(target) and reef.shoal.outings.get(target)?.move is not none {
        expect 0 <= one.at.x <= 160 and 0 <= one.at.y <= 100
      }
    }

    for event in reef.shoal.events {
      if event is :concluded(target, ended) and ended.outcome != :gave_up { inspected.add(target) }
    }
  }

  expect reef.sponges[first_sponges..].all(sponge => inspected.has(sponge.id))
}
