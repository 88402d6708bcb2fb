import shading { vec2 }
import ../rules/inspection { Nature }
import ../rules/rehearsal { inspect }

test "a lump has a bead for each fish, colored by what that fish believes" {
  var group = Shoal(1, vec2(160, 100))
  inspect(edit group.society, 3, 1, 2, "aaaaaaaa")
  group.society.see_catch(20, 21, 3)

  ring = beads(group, Lump { id: 3, at: vec2(50, 50), radius: 4, nature: Nature.sponge() })
  expect ring.map(bead => bead.color)
    == [spots.alarm, spots.mint, spots.mint] + List.filled(27, spots.pearl)
}

test "a lane is lit as far as its fish has come, and in red if that fish has hung back" {
  target = Lump { id: 3, at: vec2(50, 50), radius: 4, nature: Nature.sponge() }
  trip = Outing { target, approach: vec2(1, 0), left_lane: 1 }
  brave = lane(trip, Inspector { fish: 1, standard: 0, pace: 5 })
  shirker = lane(trip, Inspector { fish: 2, standard: 0, pace: 2, balks: 1 })
  expect brave.count(stone => stone.radius == 0 and stone.color == spots.pearl) == 6
  expect shirker.count(stone => stone.radius == 0 and stone.color == spots.alarm) == 3
}
