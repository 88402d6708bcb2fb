import shading { vec2 }
import ./round
import ./scenes { banish_fish, inspect_with_pip_and_dot }

// A round whose fish are all out of the way.
fn quiet_round() -> Reef {
  var world = round.racing(1)
  banish_fish(edit world)
  world
}

test "a tap leaves alone a sponge that has taken the place and the number of the one pressed" {
  var world = quiet_round()
  first = round.real_on(world)[0]
  pressed = under(first.at, world)
  expect world.uproot(first.at)
  world.plant(first.at)
  expect world.sponges.last()?.id == first.id

  before = copy world
  pressed.tap(edit world)
  expect world.sponges == before.sponges and world.score() == before.score()
}

test "a tap on a hidden frogfish that the shoal has just unmasked hurries it off, and isn't a find" {
  var world = quiet_round()
  alive = round.hidden_on(world)[0]
  pressed = under(alive.at + vec2(3, 0), world)
  inspect_with_pip_and_dot(edit world, alive.id, "aaaaaaaa")
  before = copy world
  expect world.exposed().map(one => one.goal is none) == [true]

  pressed.tap(edit world)
  expect world.exposed().map(one => one.goal is none) == [false] and world.score() == before.score()
}

test "a tap on a found frogfish doesn't plant where it has walked from" {
  var world = quiet_round()
  alive = round.hidden_on(world)[0]
  expect world.uproot(alive.at)
  pressed = under(alive.at, world)
  for _ in 0..each(3, 60) * 60 { world.step() }

  before = copy world
  pressed.tap(edit world)
  expect world.sponges == before.sponges and world.score() == before.score()
}
