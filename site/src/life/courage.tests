import ../rules/inspection { Move, Nature, Volunteer }

fn after(moves: [Move]) -> Inspection {
  var pair = Inspection(Volunteer { fish: 0, standard: 0 }, Volunteer { fish: 1, standard: 0 })
  for move in moves { pair = pair.after(move, Nature.sponge()) }

  pair
}

test "a fish is braver near the lump beside a partner that it trusts" {
  pair = after([Move.advance; 6])
  expect chance_of_advancing(pair, :steady, 60) > chance_of_advancing(pair, :steady, 0)
  expect chance_of_advancing(pair, :steady, 0) > chance_of_advancing(pair, :steady, -60)
}

test "a fish matches its partner's courage" (temperament: Temperament) {
  matched = after([:advance, :advance, :advance, :advance, :advance, :advance])
  let_down = after([:advance, :hold, :advance, :hold, :advance, :advance])
  expect chance_of_advancing(matched, temperament, 0)
    > chance_of_advancing(let_down, temperament, 0)
}

test "hunger makes a fish less choosy" { expect standard(1) == 15 and standard(0) == -70 }
