import shading { vec2 }
import ../life/frogfish { Frogfish }
import ../life/reef { Reef }
import ../life/scenes { dot, kit, pip }
import ../life/turf { Turf }
import ../rules/inspection { Inspection, Move, Nature, Pace }
import ../rules/rehearsal { anyone, inspect, nature_of, take_turns }
import ../rules/trust { Conduct }

const together = "aaaaaaaa"
const second_hangs_back = "ahh"

fn seize(edit group: Shoal, victim: FishId) {
  group.lose(victim, Frogfish { at: vec2(80, 50) }.lump())
}

// Returns once a newcomer has taken its place.
fn swallow(edit group: Shoal, victim: FishId) {
  seize(edit group, victim)
  var weed = Turf(group.reef_size)
  while group.fish[victim].activity is :caught(_) { group.step([], edit weed) }
}

// A fish's reputation, how often it kept up and how often it hung back.
fn figures(group: Shoal, id: FishId) -> (Int, Int, Int) {
  row = rows(group)[id]
  (row.reputation, row.kept_up, row.hung_back)
}

test "a row gives what a fish's partners think of it, and whom it trusts most" {
  var group = Shoal(1, vec2(160, 100))
  for _ in 0..3 { inspect(edit group.society, 0, 0, 1, together) }
  inspect(edit group.society, 0, 2, 0, second_hangs_back)

  found = rows(group)
  expect (found[0].reputation, found[0].kept_up, found[0].hung_back) == (60 - 25, 3, 1)
  expect (found[0].best_friend, found[2].best_friend) == ("Wren", "")
  expect (found[2].reputation, found[3].reputation) == (20, 0)
}

test "a fish that abandons its partner to the frogfish keeps that on its record" {
  var group = Shoal(1, vec2(160, 100))
  inspect(edit group.society, 0, pip, dot, together)
  expect figures(group, dot) == (20, 1, 0)

  inspect(edit group.society, 0, pip, dot, "aha", shows_from: 2)
  swallow(edit group, pip)
  expect figures(group, dot) == (-30, 1, 1)
  expect card.partners(group, dot).is_empty() and rows(group)[dot].best_friend == ""
  expect group.fish[pip].name != "Pip" and figures(group, pip) == (0, 0, 0)
  expect (group.society.rating(pip, dot), group.society.rating(dot, pip)) == (0, 0)
}

test "hanging back with a new partner lowers a reputation further" {
  var group = Shoal(1, vec2(160, 100))
  for _ in 0..2 { inspect(edit group.society, 0, pip, dot, second_hangs_back) }
  expect figures(group, dot) == (-50, 0, 2)
  inspect(edit group.society, 0, kit, dot, second_hangs_back)
  expect figures(group, dot) == (-75, 0, 3)
}

test "a record outlasts a partner and its replacement, and isn't passed on" {
  var group = Shoal(1, vec2(160, 100))
  for _ in 0..3 { inspect(edit group.society, 0, kit, pip, together) }
  inspect(edit group.society, 0, dot, kit, second_hangs_back)
  expect figures(group, kit) == (35, 3, 1)
  for _ in 0..2 {
    swallow(edit group, dot)
    expect figures(group, kit) == (35, 3, 1)
  }

  swallow(edit group, kit)
  expect figures(group, kit) == (0, 0, 0)
}

test "a fish's own row stands while it's in the frogfish's jaws" {
  var group = Shoal(1, vec2(160, 100))
  inspect(edit group.society, 0, pip, dot, second_hangs_back)
  seize(edit group, dot)
  expect rows(group)[dot].name == "Dot" and figures(group, dot) == (-25, 0, 1)
}

// Few fish, so that the same ones meet again, often enough to reach the ends of the scale.
type Few = Int where 0 <= it < 3
type Repeats = Int where 1 <= it <= 6

type Deed =
  | outing(a: Few, b: Few, turns: [Move; 16], shows_from: Pace?, times: Repeats)
  | called_off(a: Few, b: Few, turn: Move)
  | meal(Few)

// What one fish last thought of another. It goes by their names, and so outlives them both.
data Opinion { rating: Int = 0, kept_up: Int = 0, hung_back: Int = 0 }
type Opinions = Map<(Text, Text), Opinion>

fn remember(edit opinions: Opinions, group: Shoal, ended: Inspection) {
  weight = if ended.outcome == :judged(:dangerous) { 2 } else { 1 }
  for (rater, rated) in [(ended.mover, ended.waiter), (ended.waiter, ended.mover)] {
    names = (group.fish[rater.fish].name, group.fish[rated.fish].name)
    edit opinion = opinions.get_or_insert(names, Opinion {})
    if rated.balks > 0 {
      opinion.rating = max(opinion.rating - 25 * weight, -100)
      opinion.hung_back += 1
    } else if rated.pace > 0 {
      opinion.rating = min(opinion.rating + 20 * weight, 100)
      opinion.kept_up += 1
    }
  }
}

fn expect_sums(group: Shoal, opinions: Opinions) {
  for one in group.fish[..4] {
    held = opinions.filter((names, _) => names.1 == one.name).values()
    expect figures(group, one.id)
      == (held.sum(it => it.rating), held.sum(it => it.kept_up), held.sum(it => it.hung_back))
  }
}

test "a row adds up what all of a fish's partners last thought of it, living or swallowed" (
  deeds: [Deed; 12],
) {
  var group = Shoal(1, vec2(160, 100)), opinions: Opinions = Map()
  for deed in deeds {
    match deed {
      :outing(a, b, _, _, _) | :called_off(a, b, _) if a == b =>
        expect not group.society.pair_up(0, anyone(a), anyone(b))
      :outing(a, b, turns, shows_from, times) => for _ in 0..times {
        nature = nature_of(shows_from)
        var pair = take_turns(edit group.society, 0, a, b, "", Nature.sponge())
        for move in turns {
          if pair.outcome == :underway { pair = group.society.take_turn(0, move, nature) }
        }

        remember(edit opinions, group, pair)
      }
      :called_off(a, b, turn) => {
        _ = take_turns(edit group.society, 0, a, b, "", Nature.sponge())
        _ = group.society.take_turn(0, turn, Nature.sponge())
        group.lose_track_of(0)
      }
      :meal(victim) => swallow(edit group, victim)
    }

    expect_sums(group, opinions)
  }
}

// A row only moves as its fish finishes an inspection, and then the way that its conduct points.
test "on a whole reef, only a fish's own conduct moves its reputation" {
  set_time_limit(5m)
  var reef = Reef(1, 1.6), before = rows(reef.shoal)
  while reef.hunter.meals < 4 {
    expect reef.ticks < 100_000
    reef.step()
    if reef.shoal.events.is_empty() and reef.ticks % 60 != 0 { continue }
    after = rows(reef.shoal)
    for id, now in after {
      was = before[id]
      change =
        (now.reputation - was.reputation, now.kept_up - was.kept_up, now.hung_back - was.hung_back)
      if now.name != was.name {
        expect (now.reputation, now.kept_up, now.hung_back) == (0, 0, 0)
        continue
      }

      match conduct_shown(reef.shoal, id) {
        :hung_back => expect change.0 <= 0 and (change.1, change.2) == (0, 1)
        :kept_up => expect change.0 >= 0 and (change.1, change.2) == (1, 0)
        :untried => expect change == (0, 0, 0)
      }
    }

    before = after
  }
}

// It's `untried` too if the fish finished no inspection in the latest tick.
fn conduct_shown(group: Shoal, id: FishId) -> Conduct {
  for event in group.events {
    :concluded(_, ended) = event else continue
    for one in [ended.mover, ended.waiter] {
      if one.fish == id { return one.conduct() }
    }
  }

  :untried
}
