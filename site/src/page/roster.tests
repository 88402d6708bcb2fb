import shading { vec2 }
import ../rules/inspection { Move, Nature, Volunteer }

fn inspect(edit group: Shoal, a: FishId, b: FishId, moves: [Move]) {
  _ = group.society.pair_up(
    0,
    Volunteer { fish: a, standard: -100 },
    Volunteer { fish: b, standard: -100 },
  )
  for move in moves { _ = group.society.take_turn(0, move, Nature.sponge()) }
}

test "a row gives what a fish's partners think of it, and whom it trusts most" {
  var group = Shoal(1, vec2(160, 100))
  for _ in 0..3 { inspect(edit group, 0, 1, [Move.advance; 8]) }
  inspect(edit group, 2, 0, [:advance, :hold, :hold])

  found = rows(group)
  expect (found[0].reputation, found[0].kept_up, found[0].hung_back) == ((60 - 25) / 2, 3, 1)
  expect (found[0].best_friend, found[2].best_friend) == ("Wren", "")
  expect (found[2].reputation, found[3].reputation) == (20, 0)
}
