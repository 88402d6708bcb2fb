import shading { vec2 }
import ../rules/inspection { Nature }
import ../rules/rehearsal { take_turns }
import ./fish { Meal }

// Fish 1 and 2 have just unmasked a frogfish at the given pace, with fish 3 looking on from nearby
// and the rest far away.
fn after_inspection(moves: Str, shows_from: u8, digesting: F32 = 0) -> (Frogfish, Shoal) {
  var hunter = Frogfish { at: vec2(50, 50), patience: 100, digesting }
  var group = Shoal(1, vec2(160, 100))
  for edit one in group.fish {
    one.at = if one.id <= 3 { vec2(60, 50) } else { vec2(140, 50) }
  }

  ended = take_turns(edit group.society, 0, 1, 2, moves, Nature.frogfish(shows_from))
  group.events = [:concluded(0, ended)]
  step(edit hunter, edit group, 0.01)
  (hunter, group)
}

const left_alone = "aaaaahaha"

test "it snaps at a pair that keeps together, and misses" {
  (hunter, group) = after_inspection("aaaaaaa", 7)
  expect hunter.is_found_out and hunter.since_strike == 0 and hunter.meals == 0
  expect group.society.rating(1, 2) == 40 and group.society.verdict(3, 0) is none
}

test "it catches an inspector whose partner hung back, and only those in sight learn of it" {
  (hunter, group) = after_inspection(left_alone, 7)
  expect hunter.meals == 1 and group.fish[1].activity is :caught(_)
  expect group.society.belief(3, 0)?.source == :saw_caught(1)
  expect group.fish[3].activity is :bolting(_)
  expect group.society.verdict(4, 0) is none and group.society.verdict(1, 0) is none
}

test "it leaves even a lone inspector alone while it's digesting" {
  (hunter, group) = after_inspection(left_alone, 7, digesting: 10)
  expect hunter.meals == 0 and group.society.rating(1, 2) == -50
}

test "it takes a fooled grazer at the lure, but only once it has waited" {
  var hunter = Frogfish { at: vec2(50, 50) }, group = Shoal(1, vec2(160, 100))
  group.fish[4].at = hunter.bait()
  group.fish[5].at = hunter.bait()
  group.fish[5].activity = :grazing(Meal { shelter: 0, at: hunter.bait() })
  for _ in 0..100 { step(edit hunter, edit group, 0.1) }
  expect hunter.meals == 0 and hunter.lump().bait is not none

  for _ in 0..30 { step(edit hunter, edit group, 0.1) }
  expect hunter.meals == 1 and group.fish[5].activity is :caught(_)
}

test "each frogfish hunts for itself, and is the one that's feared for its own catch" {
  var group = Shoal(1, vec2(160, 100))
  var hunters = [Frogfish { at: vec2(50, 50) }, Frogfish { id: 7, at: vec2(50, 65), radius: 4 }]
  (group.fish[4].at, group.fish[5].at) = (hunters[0].bait(), vec2(56.6, 65))
  group.fish[5].activity = :grazing(Meal { shelter: 7, at: hunters[1].bait() })
  for _ in 0..130 {
    for edit hunter in hunters { step(edit hunter, edit group, 0.1) }
  }

  expect group.events == [:caught(5, 7)] and not hunters[1].is_hungry()
  expect hunters[0] == Frogfish { at: vec2(50, 50) }
  expect group.society.verdict(4, 7) == :dangerous and group.society.verdict(4, 0) is none
}
