import ./rehearsal { moves_in, nature_of }

// Plays the moves on an inspection alone, with no society. Fish 3 has the first turn.
fn play(moves: Str, nature: Nature) -> Inspection {
  var inspection =
    Inspection(Volunteer { fish: 3, standard: 0 }, Volunteer { fish: 7, standard: 0 })
  for move in moves_in(moves) {
    if inspection.outcome != :underway { panic("the inspection ended early") }
    inspection = inspection.after(move, nature)
  }

  inspection
}

test "two brave fish leapfrog all the way to a sponge" {
  ended = play("aaaaaaaa", Nature.sponge())
  expect ended.outcome == :judged(:harmless)
  expect (ended.leader().fish, ended.leader().pace) == (7, 8)
  expect (ended.follower().fish, ended.follower().pace) == (3, 7)
  expect ended.leader().conduct() == :kept_up and ended.follower().conduct() == :kept_up
}

test "a leader that waits for its partner isn't the one that hung back" {
  ended = play("aaahh", Nature.sponge())
  expect ended.outcome == :gave_up
  expect ended.leader().fish == 3 and ended.leader().conduct() == :kept_up
  expect ended.follower().conduct() == :hung_back
}

test "a fish that hangs back and then catches up has still hung back" {
  ended = play("ahaaaaaaa", Nature.sponge())
  expect ended.outcome == :judged(:harmless)
  expect ended.follower().fish == 7 and ended.follower().conduct() == :hung_back
}

test "a good disguise fools a pair that stops short, and not one that goes on" {
  frogfish = Nature.frogfish(7)
  expect play("aaaaaahh", frogfish).outcome == :judged(:harmless)
  expect play("aaaaaaa", frogfish).outcome == :judged(:dangerous)
}

test "a partner that never had a turn is untried" {
  expect play("a", Nature.frogfish(1)).follower().conduct() == :untried
}

test "every inspection ends within 16 turns" (moves: [Move; 16], shows_from: Pace?) {
  nature = nature_of(shows_from)
  var inspection = play("", nature)
  for move in moves {
    if inspection.outcome == :underway { inspection = inspection.after(move, nature) }
  }

  expect inspection.outcome != :underway
}
