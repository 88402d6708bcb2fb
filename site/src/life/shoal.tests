import ../rules/inspection { Nature }
import ../rules/rehearsal { inspect }
import ./scenes { sponge_at }

const reef_size = vec2(160, 100)

test "the fish stay on the reef, and keep swimming" {
  var shoal = Shoal(3, reef_size), weed = Turf(reef_size)
  lumps = [sponge_at(1, vec2(12, 12)).lump(), sponge_at(2, vec2(80, 50)).lump()]
  for _ in 0..1800 {
    shoal.step(lumps, edit weed)
    expect shoal.fish.all(one => -2 < one.at.x < 162 and -2 < one.at.y < 102)
  }

  expect shoal.fish.count(one => one.velocity.length() > 3) > 15
}

test "a pair is really close to a lump when it reaches a verdict" {
  var shoal = Shoal(5, reef_size), weed = Turf(reef_size), verdicts = 0
  lumps = [
    sponge_at(0, vec2(12, 12)).lump(),
    sponge_at(1, vec2(80, 50)).lump(),
    sponge_at(2, vec2(92, 50)).lump(),
  ]
  for _ in 0..10_800 {
    shoal.step(lumps, edit weed)
    for event in shoal.events {
      if event is :concluded(target, ended) and ended.outcome is :judged(_) {
        expect lumps[target].gap_to(shoal.fish[ended.leader().fish].at) < wary_distance
        verdicts += 1
      }
    }
  }

  expect verdicts >= 5
}

test "the fish that are out inspecting are exactly those that the society has paired" {
  var shoal = Shoal(6, reef_size), weed = Turf(reef_size)
  lumps = [sponge_at(1, vec2(50, 50)).lump(), sponge_at(2, vec2(110, 50)).lump()]
  for tick in 1..3600 {
    shoal.step(lumps, edit weed)
    if tick % 500 == 0 { shoal.lose_track_of(1) }
    expect shoal.outings.size == shoal.society.pairs.size
    expect shoal.fish.all(
      one => (one.activity is :inspecting(_)) == shoal.society.is_paired(one.id)
    )
  }
}

test "a clearing spreads around a lump once it's judged harmless, and nowhere else" {
  var shoal = Shoal(7, reef_size), weed = Turf(reef_size)
  lumps = [sponge_at(1, vec2(80, 50)).lump()]
  while not shoal.events.any(event => event is :concluded(_, ended) and ended.outcome != :gave_up) {
    expect weed.heights.all(height => height == 1) and shoal.ticks < 3600
    shoal.step(lumps, edit weed)
  }

  for _ in 0..2400 { shoal.step(lumps, edit weed) }
  expect ring(vec2(80, 50), 8).count(place => weed.height_at(place) < 0.45) >= 14
  expect ring(vec2(80, 50), 22).all(place => weed.height_at(place) == 1)
}

fn ring(center: Vec2, radius: F32) -> List<Vec2> {
  List.filled_by(16, k => center + direction(F32(k) * 0.3927) * radius)
}

test "until a pair is close enough to tell, the shoal treats a frogfish just like a sponge" {
  seed = each(1, 2, 3)
  sponge = sponge_at(1, vec2(80, 50)).lump()
  frogfish = Lump { ..sponge, nature: Nature.frogfish(6) }
  var calm = Shoal(seed, reef_size), calm_weed = Turf(reef_size)
  var hunted = Shoal(seed, reef_size), hunted_weed = Turf(reef_size)
  while calm.fish == hunted.fish {
    expect calm.ticks < 30_000
    calm.step([sponge], edit calm_weed)
    hunted.step([frogfish], edit hunted_weed)
  }

  expect hunted.events.any(event => event is :concluded(1, ended) and ended.front() == 6)
}

test "a fish learns only from its own inspection, or from a reaction that it can see" {
  var shoal = Shoal(8, reef_size), weed = Turf(reef_size), lessons = 0
  frogfish = Lump { ..sponge_at(0, vec2(110, 50)).lump(), nature: Nature.frogfish(4) }
  lumps = [frogfish, sponge_at(1, vec2(50, 50)).lump()]
  for _ in 0..5000 {
    before = copy shoal
    shoal.step(lumps, edit weed)
    for pupil in before.fish {
      for subject in lumps {
        belief = shoal.society.belief(pupil.id, subject.id) else continue
        if belief.verdict == before.society.verdict(pupil.id, subject.id) { continue }
        lessons += 1
        if belief.source is :saw_react(reactor) {
          expect before.fish[reactor].reacting_to() == subject.id
          expect before.fish[reactor].distance_to(pupil.at) <= 19
        } else {
          expect belief.source == :inspected and pupil.activity == :inspecting(subject.id)
        }
      }
    }
  }

  expect lessons > 40
}

test "onlookers mostly keep out of a pair's way" {
  var shoal = Shoal(4, reef_size), weed = Turf(reef_size), underway = 0, crowded = 0
  lumps = [sponge_at(1, vec2(50, 50)).lump(), sponge_at(2, vec2(110, 50)).lump()]
  for _ in 0..20_000 {
    shoal.step(lumps, edit weed)
    for _, trip in shoal.outings {
      if trip.move is none { continue }
      underway += 1
      if shoal.fish.any(one => one.activity == :cruising and one.distance_to(trip.middle()) < 4) {
        crowded += 1
      }
    }
  }

  expect underway > 2000 and crowded * 10 < underway
}

test "a shoal forgets a warning after 70 seconds of ticks" {
  var shoal = Shoal(1, reef_size), weed = Turf(reef_size)
  shoal.society.see_catch(3, 9, 0)
  for _ in 1..70 * 60 { shoal.step([], edit weed) }
  expect shoal.society.verdict(3, 0) == :dangerous
  shoal.step([], edit weed)
  expect shoal.society.verdict(3, 0) is none
}

test "a fish drifts toward a partner that it trusts, and not toward one that only trusts it" {
  var shoal = Shoal(1, reef_size)
  inspect(edit shoal.society, 1, 0, 1, "ahh")
  (shoal.fish[0].at, shoal.fish[1].at) = (vec2(40, 50), vec2(80, 50))
  expect shoal.loyalty(shoal.fish[1]).x < -1 and shoal.loyalty(shoal.fish[0]) == Vec2.zero()
}
