import shading { direction, vec2 }
import ./round
import ./scenes { banish_fish, inspect_with_pip_and_dot, quiet_reef }

// A round whose fish are all out of the way.
fn quiet_round() -> Reef {
  var world = round.racing(1)
  banish_fish(edit world)
  world
}

test "pulling up a sponge leaves the others" {
  var world = quiet_reef()
  world.plant(vec2(20, 20))
  world.plant(vec2(60, 20))
  expect under(vec2(40, 20), world) == :floor(vec2(40, 20))
  under(vec2(22, 21), world).tap(edit world)
  expect world.sponges.map(sponge => sponge.at) == [vec2(60, 20)]
}

test "within half a unit of any lump, a press is on that lump and a crumb has no room" (side: u8) {
  var world = quiet_round()
  world.uproot(round.hidden_on(world)[0].id)
  gap = each(F32(0.49), 0.51)
  for one in world.lumps() {
    place = one.at + direction(F32(side)) * (one.radius + gap)
    if world.lumps().any(other => other.id != one.id and other.gap_to(place) < 1) { continue }
    match under(place, world) {
      :floor(_) => expect gap > 0.5
      :frogfish => expect gap < 0.5 and one.id == 0
      :lump(pressed) => expect gap < 0.5 and pressed.id == one.id
      :fish(_) => panic("the fish are out of the way")
    }

    expect world.drop_crumb(place) == (gap > 0.5)
  }
}

test "a tap leaves alone a sponge that has taken the place and the number of the one pressed" {
  var world = quiet_round()
  first = round.real_on(world)[0]
  pressed = under(first.at, world)
  world.uproot(first.id)
  world.plant(first.at)
  expect world.sponges.last()?.id == first.id

  before = copy world
  pressed.tap(edit world)
  expect world.sponges == before.sponges and world.score() == before.score()
}

test "a tap on a hidden frogfish that the shoal has just unmasked hurries it off, and isn't a find" {
  var world = quiet_round()
  alive = round.hidden_on(world)[0]
  pressed = under(alive.at + vec2(3, 0), world)
  inspect_with_pip_and_dot(edit world, alive.id, "aaaaaaaa")
  before = copy world
  expect world.exposed().map(one => one.goal is none) == [true]

  pressed.tap(edit world)
  expect world.exposed().map(one => one.goal is none) == [false] and world.score() == before.score()
}

test "a tap on a found frogfish doesn't plant where it has walked from" {
  var world = quiet_round()
  alive = round.hidden_on(world)[0]
  world.uproot(alive.id)
  pressed = under(alive.at, world)
  for _ in 0..each(3, 60) * 60 { world.step() }

  before = copy world
  pressed.tap(edit world)
  expect world.sponges == before.sponges and world.score() == before.score()
}
