import ../rules/inspection { Nature }
import ../rules/rehearsal { take_turns }
import ../rules/society { Society }

fn after(moves: Str) -> Inspection {
  var known = Society()
  take_turns(edit known, 1, 0, 1, moves, Nature.sponge())
}

test "a fish is braver near the lump beside a partner that it trusts" {
  pair = after("aaaaaa")
  expect chance_of_advancing(pair, :steady, 60) > chance_of_advancing(pair, :steady, 0)
  expect chance_of_advancing(pair, :steady, 0) > chance_of_advancing(pair, :steady, -60)
}

test "a fish matches its partner's courage" (temperament: Temperament) {
  matched = after("aaaaaa")
  let_down = after("ahahaa")
  expect chance_of_advancing(matched, temperament, 0)
    > chance_of_advancing(let_down, temperament, 0)
}

test "hunger makes a fish less choosy" { expect standard(1) == 15 and standard(0) == -70 }
