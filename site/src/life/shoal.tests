import ../rules/inspection { Nature }

const tick: F32 = 1.0 / 60.0
const reef_size = vec2(160, 100)

fn sponge_at(id: LumpId, at: Vec2) -> Lump { Lump { id, at, radius: 5, nature: Nature.sponge() } }

test "the fish stay on the reef, and keep swimming" {
  var shoal = Shoal(3, reef_size)
  lumps = [sponge_at(1, vec2(12, 12)), sponge_at(2, vec2(80, 50))]
  for _ in 0..1800 {
    shoal.step(lumps, tick)
    expect shoal.fish.all(one => -2 < one.at.x < 162 and -2 < one.at.y < 102)
  }

  expect shoal.fish.count(one => one.velocity.length() > 3) > 15
}
