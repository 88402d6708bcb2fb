import shading { vec2 }
import ../rules/rehearsal { inspect }
import ./scenes { rock }

// The fish have met before at this lump.
const elsewhere = 9

// Fish 0, 1 and 2 are in a row beside the rock, and the rest are too far away to ask.
fn three_by_the_rock() -> Shoal {
  var group = Shoal(1, vec2(300, 100))
  for edit one in group.fish {
    (one.at, one.belly) =
      (if one.id < 3 { vec2(70, F32(50 + one.id * 4)) } else { vec2(290, 50) }, 0.7)
  }

  group
}

fn partners_at_the_rock(group: Shoal) -> List<FishId> {
  group.fish.filter(one => one.activity == :inspecting(rock().id)).map(one => one.id)
}

test "a fish asks the nearest stranger, unless it has a friend" {
  var strangers = three_by_the_rock(), friends = three_by_the_rock()
  inspect(edit friends.society, elsewhere, 0, 2, "aaaaaaaa")
  propose(edit strangers, 0, [rock()])
  propose(edit friends, 0, [rock()])
  expect partners_at_the_rock(strangers) == [0, 1] and partners_at_the_rock(friends) == [0, 2]
}

// Fish 5 is the only one that's free, and it's 60 from the rock. Both are hungry enough for anyone.
test "a fish fetches a distant partner only if it trusts that one itself" {
  (reliable, shirker) = each((5, 0), (0, 5))
  var group = three_by_the_rock()
  inspect(edit group.society, elsewhere, reliable, shirker, "ahh")
  (group.fish[1].rest, group.fish[2].rest, group.fish[5].at) = (5, 5, vec2(115, 50))
  (group.fish[0].belly, group.fish[5].belly) = (0, 0)
  propose(edit group, 0, [rock()])
  expect partners_at_the_rock(group).has(5) == (reliable == 5)
}

test "nobody goes with a fish that has let them down, until they're hungry enough" {
  var group = three_by_the_rock()
  inspect(edit group.society, elsewhere, 1, 0, "ahh")
  inspect(edit group.society, elsewhere, 2, 0, "ahh")
  propose(edit group, 0, [rock()])
  expect partners_at_the_rock(group).is_empty()

  group.fish[2].belly = 0.1
  propose(edit group, 0, [rock()])
  expect partners_at_the_rock(group) == [0, 2]
}

test "a fish won't ask those that have let it down, until it's hungry enough" {
  var group = three_by_the_rock()
  inspect(edit group.society, elsewhere, 0, 1, "ahh")
  inspect(edit group.society, elsewhere, 0, 2, "ahh")
  (group.fish[1].belly, group.fish[2].belly) = (0, 0)
  propose(edit group, 0, [rock()])
  expect partners_at_the_rock(group).is_empty()

  group.fish[0].belly = 0.1
  propose(edit group, 0, [rock()])
  expect partners_at_the_rock(group) == [0, 1]
}

test "a pair that never reaches its places takes no turn, and is called off" {
  var group = three_by_the_rock()
  propose(edit group, 0, [rock()])
  for _ in 0..15 {
    carry_on(edit group, rock(), 1)
    expect group.outings.get(rock().id) is some(trip) and trip.move is none
  }

  carry_on(edit group, rock(), 1)
  expect partners_at_the_rock(group).is_empty() and group.society.bond(0, 1).is_stranger()
}

test "a fish's courage goes by its own rating of its partner, and not the partner's of it" {
  var group = three_by_the_rock()
  for _ in 0..5 { inspect(edit group.society, elsewhere, 0, 1, "ahh") }
  (group.fish[0].temperament, group.fish[1].temperament) = (:timid, :timid)

  wronged = Inspection(volunteer(group.fish[0]), volunteer(group.fish[1]))
  trusting = Inspection(volunteer(group.fish[1]), volunteer(group.fish[0]))
  var lead = 0
  for _ in 0..1000 {
    if choose_move(edit group, trusting) == :advance { lead += 1 }
    if choose_move(edit group, wronged) == :advance { lead -= 1 }
  }

  expect 200 < lead < 400
}
