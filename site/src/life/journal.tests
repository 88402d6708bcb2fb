import shading { vec2 }
import ../rules/inspection { Nature, Volunteer }
import ./shoal { Shoal }

// Pip has the first turn and Wren the second. In `moves`, "a" advances and "h" holds.
fn told(target: LumpId, moves: Str) -> Text {
  nature = if target == frogfish.id { Nature.frogfish(7) } else { Nature.sponge() }
  var pair = Inspection(Volunteer { fish: 0, standard: 0 }, Volunteer { fish: 1, standard: 0 })
  for letter in moves.chars {
    pair = pair.after(if letter == 'a' { :advance } else { :hold }, nature)
  }

  var journal = Journal()
  sponge = Sponge { id: 4, at: vec2(0, 0), radius: 4, hue: :violet, shape: 0, planted_at: 0 }
  journal.record(:concluded(target, pair), Shoal(1, vec2(160, 100)).fish, [sponge])
  journal.entries[0].text
}

expect told(4, "aaaaaaaa") == "Wren and Pip found the violet sponge harmless."
expect told(4, "ahh") == "Pip and Wren turned back from the violet sponge. Wren hung back."
expect told(4, "hh") == "Pip and Wren turned back from the violet sponge. Both hung back."
expect told(0, "aaaaaahh") == "Wren and Pip took the frogfish for a sponge. Pip hung back."

expect told(0, "aaaaahaha")
  == "Pip and Wren unmasked the frogfish. Wren hung back when it mattered."

test "the journal keeps only the latest entries" {
  var journal = Journal()
  shoal = Shoal(1, vec2(160, 100)).fish
  for id in 0..5 { journal.record(:caught(id), shoal, []) }
  journal.record(:hung_back(3), shoal, [])
  journal.record(:joined(5), shoal, [])
  expect journal.entries.map(entry => entry.text) == [
    "The frogfish swallowed Moss.",
    "The frogfish swallowed Juno.",
    "The frogfish swallowed Bix.",
    "Tansy, a timid stranger, is joining the shoal.",
  ]
}
