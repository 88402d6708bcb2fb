import shading { vec2 }
import ../rules/inspection { Nature }
import ../rules/rehearsal { take_turns }
import ./reef { stage_sponges, staged_shoal }
import ./scenes { sponge_at }

// Writes the event down as the reef would.
pub fn tell(edit log: Journal, event: Event, world: Reef) {
  if news_of(event, world, :upright) is some(news) { log.record(news) }
}

// Pip has the first turn and Wren the second.
fn told(target: LumpId, moves: Str) -> Text {
  nature = if target == frogfish.id { Nature.frogfish(7) } else { Nature.sponge() }
  var world = Reef(1, 1.6), journal = Journal()
  stage_sponges(edit world, [sponge_at(4, vec2(0, 0), hue: :violet)])
  pair = take_turns(edit staged_shoal(edit world).society, target, 0, 1, moves, nature)
  tell(edit journal, :concluded(target, pair), world)
  journal.entries[0].text
}

expect told(4, "aaaaaaaa") == "Wren and Pip found the violet sponge harmless."
expect told(4, "ahh") == "Pip and Wren turned back from the violet sponge. Wren hung back."
expect told(4, "hh") == "Pip and Wren turned back from the violet sponge. Both hung back."
expect told(0, "aaaaaahh") == "Wren and Pip took the frogfish for a sponge. Pip hung back."

expect told(0, "aaaaahaha")
  == "Pip and Wren unmasked the frogfish. Wren hung back when it mattered."

test "the journal keeps only the latest entries" {
  var journal = Journal()
  world = Reef(1, 1.6)
  for id in 0..5 { tell(edit journal, :caught(id, frogfish.id), world) }

  tell(edit journal, :hung_back(3), world)
  tell(edit journal, :joined(5), world)
  expect journal.entries.map(entry => entry.text) == [
    "The frogfish swallowed Moss.",
    "The frogfish swallowed Juno.",
    "The frogfish swallowed Bix.",
    "Tansy, a timid stranger, is joining the shoal.",
  ]

  // It still knows what ate the first.
  expect journal.eater_of("Pip") == :tame and journal.eater_of("Tansy") is none
}

fn named(places: [Vec2]) -> List<Text> {
  sponges = List.filled_by(places.size, k => sponge_at(k + 1, places[k]))
  sponges.map(sponge => sponge_name(sponge.id, sponges, :upright).words().list()[1])
}

expect named([vec2(60, 20), vec2(20, 30), vec2(40, 50)]) == ["right", "left", "middle"]
expect named([vec2(60, 20), vec2(40, 70), vec2(50, 50)]) == ["upper", "lower", "middle"]

// A tie goes by the other direction. The first three are spread just as much in height as in width.
expect named([vec2(20, 60), vec2(20, 20), vec2(60, 40)]) == ["middle", "left", "right"]
expect named([vec2(40, 70), vec2(20, 70), vec2(30, 20)]) == ["lower", "middle", "upper"]

// The grid is coarse, so that sponges often line up.
type Cell = Int where 0 <= it < 5

fn in_window(at: Vec2, shown: Orientation) -> Vec2 {
  if shown == :turned { vec2(100 - at.y, at.x) } else { at }
}

fn spread(numbers: [F32]) -> F32 { (numbers.max() else 0) - (numbers.min() else 0) }

// Whether a viewer who sees sponges of one color at `all` would use the word for the one `at`.
fn is_apt(word: Str, at: Vec2, all: [Vec2]) -> Bool {
  is_tall = spread(all.map(one => one.y)) > spread(all.map(one => one.x))
  to_left = all.count(one => one.x < at.x or (one.x == at.x and one.y < at.y))
  above = all.count(one => one.y < at.y or (one.y == at.y and one.x < at.x))
  match word {
    "left" => not is_tall and to_left == 0
    "right" => not is_tall and to_left == all.size - 1
    "upper" => is_tall and above == 0
    "lower" => is_tall and above == all.size - 1
    "middle" => all.size == 3 and (if is_tall { above } else { to_left }) == 1
    else => false
  }
}

test "every sponge has a name of its own, which says where it is among those of its color" (
  taps: [(Cell, Cell); 30],
  shown: Orientation,
) {
  var world = Reef(1, 1.6)
  for sponge in copy world.sponges { world.uproot(sponge.id) }
  for (column, row) in taps {
    at = vec2(F32(column), F32(row)) * 12 + vec2(12, 12)
    if world.sponges.first_where(one => one.lump().covers(at))?.id is some(id) {
      world.uproot(id)
    } else {
      world.plant(at) catch _ {}
    }

    expect Set.of(world.lumps().map(one => lump_name(one.id, world, shown))).size
      == world.lumps().size
    for sponge in world.sponges {
      alike = world.sponges
        .filter(other => other.hue == sponge.hue)
        .map(other => in_window(other.at, shown))
      words = lump_name(sponge.id, world, shown).words().list()
      expect words.size == (if alike.size == 1 { 3 } else { 4 })
      expect words[0] == "the" and words[words.size - 2..] == [sponge.hue.name, "sponge"]
      expect alike.size == 1 or is_apt(words[1], in_window(sponge.at, shown), alike)
    }
  }
}
