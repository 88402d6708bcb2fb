import ../rules/inspection { Nature }

const reef_size = vec2(160, 100)

fn sponge_at(id: LumpId, at: Vec2) -> Lump { Lump { id, at, radius: 5, nature: Nature.sponge() } }

test "the fish stay on the reef, and keep swimming" {
  var shoal = Shoal(3, reef_size)
  lumps = [sponge_at(1, vec2(12, 12)), sponge_at(2, vec2(80, 50))]
  for _ in 0..1800 {
    shoal.step(lumps)
    expect shoal.fish.all(one => -2 < one.at.x < 162 and -2 < one.at.y < 102)
  }

  expect shoal.fish.count(one => one.velocity.length() > 3) > 15
}

test "a pair is really close to a lump when it reaches a verdict" {
  var shoal = Shoal(5, reef_size), verdicts = 0
  lumps = [sponge_at(0, vec2(12, 12)), sponge_at(1, vec2(80, 50)), sponge_at(2, vec2(92, 50))]
  for _ in 0..3600 {
    shoal.step(lumps)
    for event in shoal.events {
      if event is :concluded(target, ended) and ended.outcome is :judged(_) {
        expect lumps[target].gap_to(shoal.fish[ended.leader().fish].at) < wary_distance
        verdicts += 1
      }
    }
  }

  expect verdicts >= 5
}

test "the fish that are out inspecting are exactly those that the society has paired" {
  var shoal = Shoal(6, reef_size)
  lumps = [sponge_at(1, vec2(50, 50)), sponge_at(2, vec2(110, 50))]
  for tick in 1..3600 {
    shoal.step(lumps)
    if tick % 500 == 0 { shoal.lose_track_of(1) }
    expect shoal.outings.size == shoal.society.pairs.size
    expect shoal.fish.all(
      one => (one.activity is :inspecting(_)) == shoal.society.is_paired(one.id)
    )
  }
}
