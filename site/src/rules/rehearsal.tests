// Stages an inspection for a test, with no swimming. The asker has the first turn. Moves are
// written as letters, where "a" advances and "h" holds.
import ./ids { FishId, LumpId }
import ./inspection { Inspection, Move, Nature, Pace, Volunteer }
import ./society { Society }

pub fn moves_in(letters: Str) -> List<Move> {
  letters.bytes.map(letter => match letter {
    'a' => Move.advance
    'h' => Move.hold
    else => panic("a move is an a or an h")
  })
}

// A fish that will go with any partner.
pub fn anyone(fish: FishId) -> Volunteer { Volunteer { fish, standard: -100 } }

// The two pair up and make these moves. Returns the inspection as it then stands.
pub fn take_turns(
  edit known: Society,
  lump: LumpId,
  asker: FishId,
  asked: FishId,
  moves: Str,
  nature: Nature,
) -> Inspection {
  expect known.pair_up(lump, anyone(asker), anyone(asked))
  var pair = known.pairs.get(lump) else panic("they have just paired up")
  for move in moves_in(moves) { pair = known.take_turn(lump, move, nature) }

  pair
}

// The two go through a whole inspection. The lump is a sponge, unless it `shows_from` some pace.
pub fn inspect(
  edit known: Society,
  lump: LumpId,
  asker: FishId,
  asked: FishId,
  moves: Str,
  shows_from: Pace? = none,
) {
  expect take_turns(edit known, lump, asker, asked, moves, nature_of(shows_from)).outcome
    != :underway
}

pub fn nature_of(shows_from: Pace?) -> Nature {
  if shows_from is some(pace) { Nature.frogfish(pace) } else { Nature.sponge() }
}
