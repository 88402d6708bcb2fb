import shading { vec2 }
import ../rules/rehearsal { take_turns }
import ../rules/society { Society }
import ./reef { Reef, Refusal, forget_round }
import ./scenes { free_place, inspect_with_pip_and_dot }
import ./target { Target }

// The lumps that are alive, which only a test may ask.
pub fn hidden_on(reef: Reef) -> List<Sponge> {
  race = reef.round else return []
  reef.sponges.filter(sponge => race.wild.any(one => one.is_hidden() and one.body.id == sponge.id))
}

pub fn bodies_on(reef: Reef) -> List<Frogfish> { (reef.round?.wild else []).map(one => one.body) }

pub fn is_alive(reef: Reef, sponge: Sponge) -> Bool { hidden_on(reef).has(sponge) }

pub fn real_on(reef: Reef) -> List<Sponge> { reef.sponges.filter(one => not is_alive(reef, one)) }

// Hidden, the viewer's finds, the shoal's and the misses.
pub fn tally(reef: Reef) -> (Int, Int, Int, Int) {
  score = reef.score() else panic("no round has begun")
  (score.hidden, score.yours, score.shoals, score.misses)
}

// A new reef, in its first round.
pub fn racing(seed: Int, aspect: F32 = 1.6) -> Reef {
  var reef = Reef(1, aspect)
  reef.start_round(seed)
  reef
}

test "a round spreads ten lumps that touch nothing, wherever the frogfish is" (
  seed: u32,
  shape: u8,
  led_to: (u8, u8),
) {
  var reef = Reef(1, F32(shape) / 100)
  reef.lead_frogfish(vec2(F32(led_to.0), F32(led_to.1)))
  for _ in 0..200 { reef.step() }

  reef.start_round(seed)
  expect reef.sponges.size == 10 and hidden_on(reef).size == 3
  for one in reef.sponges {
    expect one.at == lump.within_reef(one.at, reef.size)
    expect reef.lumps().all(other => other.id == one.id or other.gap_to(one.at) > one.radius)
  }
}

test "a round replaces the lumps and the weed, and leaves the fish and the frogfish" {
  var reef = Reef.lived_in(1, 1.6)
  before = copy reef
  expect before.shoal.outings.any((target, _) => target != 0) and before.turf.heights.has(0)

  reef.start_round(1)
  expect before.score() is none and tally(reef) == (3, 0, 0, 0)
  expect reef.lumps().size == 11 and reef.turf.heights.all(height => height == 1)
  expect reef.shoal.outings.all((target, _) => target == 0)
  expect reef.shoal.society.records == before.shoal.society.records
  expect Frogfish { ..reef.hunter, cover: before.hunter.cover } == before.hunter
  for one in reef.shoal.fish {
    expect (one.name, one.at) == (before.shoal.fish[one.id].name, before.shoal.fish[one.id].at)
    expect reef.sponges.all(sponge => reef.shoal.society.verdict(one.id, sponge.id) is none)
    expect reef.shoal.society.belief(one.id, 0) == before.shoal.society.belief(one.id, 0)
  }
}

test "a round leaves room for five more sponges, which the next one removes" {
  var reef = Reef(1, 1.6)
  reef.start_round(1)
  for _ in 0..5 { reef.plant(free_place(reef)) }
  expect reef.plant(free_place(reef)) fails Refusal.full

  places = reef.sponges.map(sponge => sponge.at)
  reef.start_round(2)
  expect reef.sponges.size == 10 and reef.sponges.all(sponge => not places.has(sponge.at))
}

test "a hidden frogfish shows at the eighth pace and no sooner, however little is near it" {
  var reef = racing(1)
  is_alone = each(true, false)
  for sponge in copy reef.sponges {
    if is_alone and not is_alive(reef, sponge) { reef.uproot(sponge.id) }
  }

  for met in reef.lumps().filter(one => one.id != 0) {
    var known = Society()
    pair = take_turns(edit known, met.id, 0, 1, "aaaaaaaa", met.nature)
    expect pair.front() == 8
    expect (pair.outcome == :judged(:dangerous)) == hidden_on(reef).any(one => one.id == met.id)
  }
}

// In 200 rounds, a kind with one lump in each is alive 60 times, give or take 6.5. This allows
// three times that.
test "no place from left to right, no color and no size is alive more often than another" {
  var reef = Reef(1, 1.6), by_place = [0; 10], by_size = [0; 10], by_hue = [0; 5]
  for seed in 0..200 {
    before = reef.sponges.map(one => one.at)
    reef.start_round(seed)
    expect reef.sponges.all(one => not before.has(one.at))
    for rank, one in reef.sponges.sorted_by(one => one.at.x) {
      if is_alive(reef, one) { by_place[rank] += 1 }
    }

    for rank, one in reef.sponges.sorted_by(one => one.radius) {
      if is_alive(reef, one) { by_size[rank] += 1 }
    }

    for one in hidden_on(reef) { by_hue[Int(one.hue)] += 1 }
  }

  expect by_place.all(times => 40 <= times <= 80) and by_size.all(times => 40 <= times <= 80)

  // Two lumps have each color, so that's 120 give or take 8.6.
  expect by_hue.all(times => 94 <= times <= 146)
}

test "a hidden frogfish peeks for half a second, at uneven gaps of 3 to 6 seconds" (seed: u32) {
  reef = racing(seed)
  (alive, start) = (hidden_on(reef), reef.round else panic("it has begun"))
  var race = copy start, group = Shoal(1, reef.size)
  var open_at = Map<LumpId, List<Int>>()
  expect race.tells().is_empty()
  for tick in 1..=90 * 60 {
    race.step(reef.sponges, reef.hunter, edit group, reef.size)
    for tell in race.tells() {
      expect tell.is_peeking and alive.any(one => (one.id, one.at) == (tell.body.id, tell.body.at))
      open_at.get_or_insert(tell.body.id, []).push(tick)
    }
  }

  expect open_at.size == 3
  for _, ticks in open_at {
    peeks = ticks.chunks(30).list()
    expect peeks.all(peek => peek.last() == peek[0] + peek.size - 1)
    gaps = List.filled_by(peeks.size - 1, k => peeks[k + 1][0] - peeks[k][0])
    expect gaps.all(gap => 180 + 30 <= gap <= 360) and Set.of(gaps).size > 5
    expect 4 <= peeks.count(peek => peek[0] <= 30 * 60) <= 10
  }
}

test "only pulling up one of the round's seven is a miss, and the score freezes at the last find" {
  var reef = racing(1)
  (alive, real, has_missed) = (hidden_on(reef), real_on(reef), each(true, false))
  reef.plant(free_place(reef))
  reef.uproot(reef.sponges[10].id)
  Target.frogfish.tap(edit reef)
  expect tally(reef) == (3, 0, 0, 0)

  // A sponge that's planted where one of the seven was takes its number too.
  if has_missed {
    reef.uproot(real[0].id)
    reef.plant(real[0].at)
    expect reef.sponges.last()?.id == real[0].id
    reef.uproot(real[0].id)
  }

  for one in alive[..2] { reef.uproot(one.id) }
  reef.shoo(alive[1].id)
  expect reef.score()?.winner() is none
  for _ in 0..20 * 60 {
    if reef.exposed().is_empty() { break }
    reef.step()
  }

  inspect_with_pip_and_dot(edit reef, alive[2].id, "aaaaaaaa")
  final = tally(reef)
  expect final == (0, 2, 1, if has_missed { 1 } else { 0 })
  expect reef.score()?.winner() == (if has_missed { :shoal } else { :viewer })
  reef.uproot(real[1].id)
  expect tally(reef) == final

  reef.start_round(2)
  expect tally(reef) == (3, 0, 0, 0) and reef.exposed().is_empty()
}

test "a round goes just as it would with ten real sponges, until a lure comes out or one is found" (
  seed: u8,
) {
  set_time_limit(5m)
  var reef = racing(seed), twin = racing(seed)
  forget_round(edit twin)
  loop {
    reef.step()
    twin.step()
    if tally(reef).0 < 3 { break }
    expect reef.shoal.fish == twin.shoal.fish and reef.shoal.society == twin.shoal.society
    expect (reef.sponges, reef.hunter, reef.journal) == (twin.sponges, twin.hunter, twin.journal)
    expect reef.turf == twin.turf and reef.ticks < 10 * 60 * 60
    if reef.lumps().any(one => one.id != 0 and one.bait is not none) { break }
  }
}
