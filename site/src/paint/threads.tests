import shading { vec2 }
import ../rules/ids { FishId }
import ../rules/inspection { Move, Nature, Volunteer }

fn inspect(edit group: Shoal, a: FishId, b: FishId, moves: [Move]) {
  _ = group.society.pair_up(
    0,
    Volunteer { fish: a, standard: -100 },
    Volunteer { fish: b, standard: -100 },
  )
  for move in moves { _ = group.society.take_turn(0, move, Nature.sponge()) }
}

test "a thread joins fish that trust each other, and each end shows its own fish's rating" {
  var group = Shoal(1, vec2(160, 100))
  inspect(edit group, 2, 5, [Move.advance; 8])
  inspect(edit group, 2, 5, [Move.advance; 8])
  inspect(edit group, 2, 5, [:advance, :hold, :hold])
  inspect(edit group, 7, 8, [:advance, :hold, :hold])

  [thread] = between(group) else panic("there should be one thread")
  expect (thread.from, thread.from_trust) == (group.fish[2].at, 0.15)
  expect (thread.to, thread.to_trust) == (group.fish[5].at, 0.6)
}

test "one fish's threads show its own ratings, and its grudges" {
  var group = Shoal(1, vec2(160, 100))
  inspect(edit group, 7, 8, [:advance, :hold, :hold])
  expect held_by(group, 7).map(one => (one.to, one.is_grudge)) == [(group.fish[8].at, true)]
  expect held_by(group, 8).map(one => (one.to, one.is_grudge)) == [(group.fish[7].at, false)]
}
