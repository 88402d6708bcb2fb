import shading { vec2 }
import ../life/frogfish { Frogfish }
import ../life/turf { Turf }
import ../rules/inspection { Move, Nature, Pace, Volunteer }

const pip = 0
const kit = 8
const dot = 12

const together = [Move.advance; 8]
const second_hangs_back: List<Move> = [:advance, :hold, :hold]

// The first fish has the first turn. The lump is a sponge, unless there's a pace that it shows
// from.
fn inspect(edit group: Shoal, a: FishId, b: FishId, moves: [Move], shows_from: Pace? = none) {
  nature = if shows_from is some(pace) { Nature.frogfish(pace) } else { Nature.sponge() }
  _ = group.society.pair_up(
    0,
    Volunteer { fish: a, standard: -100 },
    Volunteer { fish: b, standard: -100 },
  )
  for move in moves { _ = group.society.take_turn(0, move, nature) }
}

fn seize(edit group: Shoal, victim: FishId) {
  group.lose(victim, Frogfish { at: vec2(80, 50) }.lump())
}

// Returns once a newcomer has taken its place.
fn swallow(edit group: Shoal, victim: FishId) {
  seize(edit group, victim)
  var weed = Turf(group.reef_size)
  while group.fish[victim].activity is :caught(_) { group.step([], edit weed) }
}

// A fish's reputation, how often it kept up and how often it hung back.
fn figures(group: Shoal, id: FishId) -> (Int, Int, Int) {
  row = rows(group)[id]
  (row.reputation, row.kept_up, row.hung_back)
}

test "a row gives what a fish's partners think of it, and whom it trusts most" {
  var group = Shoal(1, vec2(160, 100))
  for _ in 0..3 { inspect(edit group, 0, 1, [Move.advance; 8]) }
  inspect(edit group, 2, 0, [:advance, :hold, :hold])

  found = rows(group)
  expect (found[0].reputation, found[0].kept_up, found[0].hung_back) == ((60 - 25) / 2, 3, 1)
  expect (found[0].best_friend, found[2].best_friend) == ("Wren", "")
  expect (found[2].reputation, found[3].reputation) == (20, 0)
}

test "a fish that abandons its partner to the frogfish keeps that on its record" {
  var group = Shoal(1, vec2(160, 100))
  inspect(edit group, pip, dot, together)
  expect figures(group, dot) == (20, 1, 0)

  inspect(edit group, pip, dot, [:advance, :hold, :advance], shows_from: 2)
  swallow(edit group, pip)
  expect figures(group, dot) == (-30, 1, 1)
  expect card.partners(group, dot).is_empty() and rows(group)[dot].best_friend == ""
  expect group.fish[pip].name != "Pip" and figures(group, pip) == (0, 0, 0)
  expect (group.society.rating(pip, dot), group.society.rating(dot, pip)) == (0, 0)
}

test "hanging back with a new partner lowers a reputation further" {
  var group = Shoal(1, vec2(160, 100))
  for _ in 0..2 { inspect(edit group, pip, dot, second_hangs_back) }
  expect figures(group, dot) == (-50, 0, 2)
  inspect(edit group, kit, dot, second_hangs_back)
  expect figures(group, dot) == (-75, 0, 3)
}

test "a record outlasts a partner and its replacement, and isn't passed on" {
  var group = Shoal(1, vec2(160, 100))
  for _ in 0..3 { inspect(edit group, kit, pip, together) }
  inspect(edit group, dot, kit, second_hangs_back)
  expect figures(group, kit) == (35, 3, 1)
  for _ in 0..2 {
    swallow(edit group, dot)
    expect figures(group, kit) == (35, 3, 1)
  }

  swallow(edit group, kit)
  expect figures(group, kit) == (0, 0, 0)
}

test "a fish's own row stands while it's in the frogfish's jaws" {
  var group = Shoal(1, vec2(160, 100))
  inspect(edit group, pip, dot, second_hangs_back)
  seize(edit group, dot)
  expect rows(group)[dot].name == "Dot" and figures(group, dot) == (-25, 0, 1)
}
