import ./rehearsal { anyone, inspect, take_turns }

fn choosy(fish: FishId) -> Volunteer { Volunteer { fish, standard: 0 } }

test "partners rate each other, and a bystander rates neither" {
  var society = Society()
  inspect(edit society, 0, 1, 2, "aaahh")
  expect (society.rating(1, 2), society.rating(2, 1)) == (-25, 20)
  expect society.bond(3, 1).is_stranger() and society.bond(3, 2).is_stranger()
  expect society.pairs.is_empty()
}

test "hanging back from a frogfish costs the most" {
  var society = Society()
  inspect(edit society, 0, 1, 2, "ahaha", shows_from: 3)
  expect (society.rating(1, 2), society.rating(2, 1)) == (-50, 40)
}

test "either fish can refuse the other" {
  var society = Society()
  inspect(edit society, 0, 1, 2, "aaahh")
  expect not society.pair_up(0, choosy(1), anyone(2))
  expect not society.pair_up(0, anyone(2), choosy(1))
  expect society.pair_up(0, choosy(2), anyone(1))
}

test "a fish can't pair with itself, join a second pair or crowd a lump" {
  var society = Society()
  expect not society.pair_up(0, anyone(1), anyone(1))
  expect society.pair_up(0, anyone(1), anyone(2))
  expect not society.pair_up(5, anyone(3), anyone(2))
  expect not society.pair_up(0, anyone(3), anyone(4))
}

test "a fish seeks out a reliable partner, and prefers a stranger to a shirker" {
  var society = Society()
  inspect(edit society, 0, 1, 2, "aaahh")
  inspect(edit society, 0, 1, 4, "aaaaaaaa")
  expect society.best_partner(anyone(1), [anyone(2), anyone(3), anyone(4)]) == anyone(4)
  expect society.best_partner(anyone(1), [anyone(2), anyone(3)]) == anyone(3)
  expect society.best_partner(choosy(1), [anyone(2)]) is none
}

test "nobody is rated for an inspection that's called off" {
  var society = Society()
  _ = take_turns(edit society, 0, 1, 2, "aha", Nature.sponge())
  society.forget_lump(0)
  expect not society.is_paired(1) and society.bond(1, 2).is_stranger()
}

test "a newcomer inherits no friends and no grudges" {
  var society = Society()
  inspect(edit society, 0, 1, 2, "aaahh")
  society.replace_fish(2)
  expect society.bond(1, 2).is_stranger() and society.bond(2, 1).is_stranger()
}

test "both partners learn the verdict, and a pair that gives up learns nothing" {
  var society = Society()
  inspect(edit society, 0, 1, 2, "aaahh", shows_from: 5)
  expect society.verdict(1, 0) is none and society.verdict(2, 0) is none
  inspect(edit society, 0, 1, 2, "aaaaa", shows_from: 5)
  expect society.verdict(1, 0) == :dangerous and society.verdict(2, 0) == :dangerous
  expect society.verdict(3, 0) is none and society.verdict(1, 1) is none
}

test "news passes from fish to fish, but not from one that knows nothing" {
  var society = Society()
  inspect(edit society, 0, 1, 2, "aaaaaaaa")
  expect not society.see_reaction(4, 3, 0)
  expect society.see_reaction(3, 1, 0) and society.see_reaction(4, 3, 0)
  expect society.belief(4, 0) == Belief { verdict: :harmless, source: :saw_react(3) }
}

test "a rumor dies when the inspection behind it goes stale, however often it's repeated" {
  var society = Society()
  inspect(edit society, 0, 1, 2, "aaaaaaaa")
  for _ in 0..70 {
    _ = society.see_reaction(3, 1, 0)
    _ = society.see_reaction(1, 3, 0)
    expect society.verdict(3, 0) == :harmless
    society.pass_second()
  }

  expect society.verdict(1, 0) is none and society.verdict(3, 0) is none
}

test "a fish that saw a catch warns the fooled, and they can't reassure it" {
  var society = Society()
  inspect(edit society, 0, 1, 2, "aaaaahh", shows_from: 8)
  society.see_catch(3, 9, 0)
  expect not society.see_reaction(3, 1, 0)
  expect society.see_reaction(1, 3, 0) and society.verdict(1, 0) == :dangerous
}

test "a pair carries on while others form, finish, are called off or lose a fish" {
  var society = Society()
  for lump in 1..=4 {
    expect society.pair_up(lump, anyone(lump * 2), anyone(lump * 2 + 1))
  }

  underway = society.take_turn(4, :advance, Nature.sponge())

  inspect(edit society, 0, 10, 11, "aaaaaaaa")
  society.call_off(1)
  society.forget_lump(2)
  society.replace_fish(6)
  society.pass_second()
  expect society.pairs.keys() == [4] and society.pairs.get(4) == underway
}

test "a warning is forgotten after 70 seconds, whether it was found out, passed on or seen" {
  var society = Society()
  inspect(edit society, 0, 1, 2, "aaaaa", shows_from: 5)
  expect society.see_reaction(3, 1, 0)
  society.see_catch(4, 9, 0)
  for _ in 0..69 { society.pass_second() }
  expect [1, 2, 3, 4].all(fish => society.verdict(fish, 0) == :dangerous)
  society.pass_second()
  expect [1, 2, 3, 4].all(fish => society.verdict(fish, 0) is none)
}
