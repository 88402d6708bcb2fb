// How a wild frogfish hunts, is found and leaves.
import shading { direction }
import ../rules/ids { FishId, LumpId }
import ../rules/records { Standing }
import ../rules/rehearsal { inspect }
import ./fish { Meal }
import ./journal
import ./reef { Reef, Refusal, stage_sponges, staged_shoal }
import ./round { tally }
import ./scenes {
  dot, free_place, inspect_with_pip_and_dot, keep_frogfish_still, kit, sponge_at, tuck,
  with_left_yellow_alive,
}
import ./target

fn ticks_to_leave(edit reef: Reef, id: LumpId) -> Int {
  var ticks = 0
  while reef.exposed().first_where(one => one.id == id) is some(leaving) {
    expect ticks < 60 * 60
    was = copy leaving.at
    reef.step()
    ticks += 1
    if reef.exposed().first_where(one => one.id == id) is some(now) {
      expect (now.at - was).length() < 1
    } else {
      expect not (-8 < was.x < reef.size.x + 8 and -8 < was.y < reef.size.y + 8)
    }
  }

  ticks
}

test "a frogfish that's pulled at sets off, is forgotten, and holds its place until it's gone" {
  var reef = round.racing(1)
  alive = round.hidden_on(reef)[0]
  staged_shoal(edit reef).society.see_catch(4, 5, alive.id)
  for _ in 0..5 { reef.plant(free_place(reef)) }

  reef.uproot(alive.id)
  expect reef.journal.entries.last()?.text == "You found a wild frogfish."
  expect not reef.sponges.has(alive) and reef.lumps().size == 16
  expect reef.exposed().map(one => (one.id, one.at, one.goal is none))
    == [(alive.id, alive.at, false)]
  expect reef.shoal.society.verdict(4, alive.id) is none
  target.under(alive.at, reef).tap(edit reef)
  expect tally(reef) == (2, 1, 0, 0) and reef.lumps().size == 16
  expect reef.plant(free_place(reef)) fails Refusal.full

  _ = ticks_to_leave(edit reef, alive.id)
  reef.plant(free_place(reef))
  expect reef.sponges.last()?.id == alive.id and round.hidden_on(reef).size == 2
}

// It may have waited for 16 seconds of its minute before it set off.
test "a found frogfish walks off the reef within 44 seconds, however it's hemmed in" (
  seed: u8,
  shape: u8,
  walls: [u8; 8],
  leads: Bool,
) {
  set_time_limit(5m)
  var reef = round.racing(seed, F32(shape) / 100)
  alive = round.hidden_on(reef).min_by(one => (one.at - reef.size / 2).length())
    else panic("three are hidden")
  for sponge in copy reef.sponges {
    if not round.is_alive(reef, sponge) { reef.uproot(sponge.id) }
  }

  for k, wall in walls {
    reef.plant(alive.at + direction(F32(k) * 0.785) * (11.5 + F32(wall % 4))) catch _ {}
  }

  reef.uproot(alive.id)
  if leads { reef.lead_frogfish(alive.at) }
  expect ticks_to_leave(edit reef, alive.id) < 44 * 60
}

test "a frogfish that's ringed by sponges clambers over them" {
  var reef = round.racing(1)
  alive = round.hidden_on(reef)[0]
  ring = List.filled_by(5, k => sponge_at(11 + k, alive.at + direction(F32(11 + k) * 1.257) * 11))
  stage_sponges(edit reef, [alive] + ring)
  reef.uproot(alive.id)
  expect 2.5 * 60 < F64(ticks_to_leave(edit reef, alive.id)) < 20 * 60
}

fn latest_lines(reef: Reef, count: Size) -> List<Text> {
  reef.journal.entries[reef.journal.entries.size - count..].map(entry => entry.text)
}

fn lure_at(reef: Reef, id: LumpId) -> Vec2? {
  try reef.lumps().first_where(one => one.id == id)?.bait
}

test "a hidden frogfish passes for the left yellow sponge, until it's tapped with its lure out" {
  (start, left, right) = with_left_yellow_alive()
  var reef = copy start
  inspect_with_pip_and_dot(edit reef, left.id, "aaaaaaahh")
  expect reef.journal.entries.map(entry => (entry.text, entry.tone))
    == [("Pip and Dot found the left yellow sponge harmless. Dot hung back.", :safe)]

  while lure_at(reef, left.id) is none {
    expect reef.ticks < 60 * 60
    reef.step()
  }

  expect reef.sponges.has(left)
  reef.uproot(left.id)
  expect latest_lines(reef, 1) == ["You found a wild frogfish."] and tally(reef) == (2, 1, 0, 0)
  expect journal.lump_name(right.id, reef, :upright) == "the yellow sponge"
  while reef.exposed().any(one => one.id == left.id) {
    expect reef.shoal.fish.all(one => reef.shoal.society.verdict(one.id, left.id) is none)
    expect reef.shoal.births == 30 and reef.ticks < 2 * 60 * 60
    reef.step()
  }
}

test "a wild frogfish that's unmasked swallows an abandoned leader, and mine has no part in it" {
  var reef = round.racing(1)
  alive = round.hidden_on(reef)[0]
  keep_frogfish_still(edit reef)
  staged_shoal(edit reef).society.see_catch(dot, kit, 0)
  inspect_with_pip_and_dot(edit reef, alive.id, "aaaaaaaha")
  expect latest_lines(reef, 2) == [
    "Pip and Dot unmasked a wild frogfish. Dot hung back when it mattered.",
    "A wild frogfish swallowed Pip.",
  ]

  expect reef.shoal.society.records.standing(dot)
    == Standing { reputation: -50, times_hung_back: 1 }
  expect reef.hunter.is_hungry() and not reef.hunter.is_found_out
  expect reef.shoal.fish
      .filter(one => reef.shoal.society.verdict(one.id, 0) is not none)
      .map(one => one.id)
    == [dot]
  expect not reef.sponges.has(alive) and not reef.exposed()[0].is_hungry()

  expect tally(reef) == (2, 0, 1, 0)
  expect reef.shoal.fish.filter_map(one => reef.journal.eater_of(one.name)) == [:wild]
  expect reef.journal.eater_of("Pip") == :wild

  // It waits for 16 seconds, unless it's tapped.
  is_tapped = each(true, false)
  for _ in 1..(if is_tapped { 5 } else { 16 }) * 60 { reef.step() }
  expect reef.exposed()[0].goal is none and reef.exposed()[0].at == alive.at
  expect reef.shoal.society.verdict(dot, alive.id) == :dangerous
  if is_tapped { reef.shoo(alive.id) } else { reef.step() }
  expect reef.exposed()[0].goal is not none and reef.shoal.society.verdict(dot, alive.id) is none
  expect tally(reef).1 == 0 and latest_lines(reef, 1) != ["You found a wild frogfish."]
  expect ticks_to_leave(edit reef, alive.id) < 44 * 60
}

// The fish has been fooled, and hangs just where the lure is dangled.
fn hold_at_lure(edit reef: Reef, id: FishId, hunter: Frogfish) {
  edit group = staged_shoal(edit reef)
  if group.society.verdict(id, hunter.id) is none {
    inspect(edit group.society, hunter.id, id, id + 1, "aaaaaaaa")
  }

  // The others are too full to graze, and too tired to inspect.
  for edit one in group.fish { (one.belly, one.rest) = (1, 9) }
  group.fish[id].at = hunter.bait()
  group.fish[id].activity = :grazing(Meal { shelter: hunter.id, at: hunter.bait() })
}

test "one of two trusted frogfish strikes, and the other stays hidden and strikes later" {
  var reef = round.racing(1)
  [first, second, _] = round.bodies_on(reef) else panic("there are three")
  keep_frogfish_still(edit reef)
  while reef.exposed().is_empty() {
    expect reef.ticks < 12 * 60
    hold_at_lure(edit reef, kit, first)
    if reef.ticks > 60 { hold_at_lure(edit reef, tuck, second) }
    staged_shoal(edit reef).fish[dot].at = first.at - first.forward() * 8
    reef.step()
  }

  expect reef.ticks >= 11 * 60 and latest_lines(reef, 1) == ["A wild frogfish swallowed Kit."]
  expect reef.exposed().map(one => one.id) == [first.id] and tally(reef) == (2, 0, 1, 0)
  expect reef.shoal.society.verdict(dot, first.id) == :dangerous
  expect reef.shoal.society.verdict(tuck, second.id) == :harmless
  expect reef.shoal.fish.all(one => reef.shoal.society.verdict(one.id, second.id) != :dangerous)

  while reef.exposed().size == 1 {
    expect reef.ticks < 13 * 60
    hold_at_lure(edit reef, tuck, second)
    reef.step()
  }

  expect latest_lines(reef, 1) == ["A wild frogfish swallowed Tuck."]
}

test "a sponge that takes a departed frogfish's number is only a sponge" {
  var reef = round.racing(1)
  gone = round.bodies_on(reef)[0]
  for sponge in round.hidden_on(reef) { reef.uproot(sponge.id) }
  while not reef.exposed().is_empty() { reef.step() }
  while not reef.sponges.any(sponge => sponge.id == gone.id) { reef.plant(free_place(reef)) }

  departed = round.bodies_on(reef)
  for _ in 0..3 * 60 * 60 { reef.step() }
  expect round.bodies_on(reef) == departed and reef.sponges.any(sponge => sponge.id == gone.id)
}
