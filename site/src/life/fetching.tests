import shading { Vec2, direction, vec2 }
import ../rules/ids { LumpId }
import ../rules/inspection { Nature }
import ../rules/rehearsal { inspect, take_turns }
import ./crumbs { crumbs_on }
import ./fish { Meal }
import ./outing { Outing }
import ./reef { Reef, staged_shoal }
import ./scenes { banish_fish, dot, kit, pip, quiet_reef, set_cruising, sponge_at, tuck }

fn lines(reef: Reef) -> List<Text> { reef.journal.entries.map(entry => entry.text) }

fn goal_of(reef: Reef, id: FishId) -> Vec2? {
  if reef.shoal.fish[id].activity is :fetching(crumb) { crumb.at } else { none }
}

// Only these fish take part, and one of them has to eat a crumb in time.
fn play_until_eaten(edit reef: Reef, cast: [Int], seconds: Int) {
  for _ in 0..seconds * 60 {
    banish_fish(edit reef, sparing: cast)
    reef.step()
    for id in cast.filter(id => goal_of(reef, id) is not none) {
      doubted = reef.lumps().filter(one => reef.shoal.society.verdict(id, one.id) != :harmless)
      expect doubted.all(one => one.gap_to(reef.shoal.fish[id].at) > 5)
    }

    if reef.shoal.events.any(event => event is :ate_crumb(_, _)) { return }
  }

  panic("no crumb was eaten")
}

test "Pip goes for a crumb that's 10 ahead, hungry or not, and it fills Pip's belly" {
  var reef = quiet_reef()
  set_cruising(edit reef, pip, vec2(70, 60))
  staged_shoal(edit reef).fish[pip].belly = each(F32(0), 0.5, 1)
  before = copy reef
  expect reef.drop_crumb(vec2(80, 60))
  reef.step()
  expect goal_of(reef, pip) == vec2(80, 60)

  play_until_eaten(edit reef, [pip], 5)
  expect lines(reef) == ["Pip ate a crumb."] and crumbs_on(reef) == []
  expect reef.shoal.fish[pip].belly == 1 and reef.shoal.fish[pip].activity == :cruising
  expect reef.shoal.fish[pip].distance_to(vec2(80, 60)) < 3
  expect reef.shoal.society == before.shoal.society and reef.hunter.goal is none
}

test "two that are side by side both go for a crumb, and only one gets it" {
  var reef = quiet_reef()
  set_cruising(edit reef, pip, vec2(70, 58))
  set_cruising(edit reef, dot, vec2(70, 62))
  expect reef.drop_crumb(vec2(82, each(F32(59), 60, 61)))
  reef.step()
  expect [pip, dot].all(id => goal_of(reef, id) is not none)

  play_until_eaten(edit reef, [pip, dot], 5)
  (eater, other) = if lines(reef) == ["Pip ate a crumb."] { (pip, dot) } else { (dot, pip) }
  expect lines(reef) == ["{reef.shoal.fish[eater].name} ate a crumb."]
  expect reef.shoal.fish[eater].belly == 1 and reef.shoal.fish[other].belly < 0.5
  expect [pip, dot].all(id => reef.shoal.fish[id].activity == :cruising)
}

test "of two that get there in the same tick, the nearer eats, whatever their numbers" {
  (nearer, farther) = each((pip, dot), (dot, pip))
  var reef = quiet_reef()
  set_cruising(edit reef, nearer, vec2(77.5, 60))
  set_cruising(edit reef, farther, vec2(82.9, 60), heading: 3.1416)
  expect reef.drop_crumb(vec2(80, 60))
  for _ in 0..2 { reef.step() }
  expect lines(reef) == ["{reef.shoal.fish[nearer].name} ate a crumb."]
}

test "Kit eats a crumb behind a pair, which keeps to its lanes and finishes its inspection" {
  var reef = quiet_reef()
  reef.plant(vec2(110, 60))
  trip = Outing { target: reef.lumps()[0], approach: vec2(-1, 0), left_lane: pip }
  edit group = staged_shoal(edit reef)
  _ = take_turns(edit group.society, 1, pip, dot, "", Nature.sponge())
  group.outings[1] = trip
  for id in [pip, dot] {
    (group.fish[id].at, group.fish[id].activity) = (trip.place(id, 0), :inspecting(1))
  }

  place = trip.place(pip, 0).mix(trip.place(dot, 0), 0.5) - vec2(10, 0)
  set_cruising(edit reef, kit, place - vec2(5, 0))
  expect reef.drop_crumb(place)
  play_until_eaten(edit reef, [pip, dot, kit], 5)
  expect lines(reef) == ["Kit ate a crumb."]

  while lines(reef).size == 1 {
    for id in [pip, dot] {
      expect reef.shoal.fish[id].activity == :inspecting(1) and reef.ticks < 30 * 60
      expect (reef.shoal.fish[id].at.y - trip.place(id, 0).y).abs() < 0.1
    }

    banish_fish(edit reef, sparing: [pip, dot, kit])
    reef.step()
  }

  expect reef.shoal.events.any(event => event is :concluded(1, ended) and ended.includes(pip))
}

test "a crumb tempts a cruiser or a grazer within 19, and never a fish that's bolting" {
  (distance, doing) = (each(F32(18.8), 19.2), each("cruising", "grazing", "bolting"))
  var reef = quiet_reef()
  reef.plant(vec2(60, 60))
  inspect(edit staged_shoal(edit reef).society, 1, kit, tuck, "aaaaaaaa")
  set_cruising(edit reef, kit, vec2(70, 60), heading: 1.5708)
  edit me = staged_shoal(edit reef).fish[kit]
  if doing == "grazing" {
    me.activity = :grazing(Meal { shelter: 1, at: vec2(70, 62) })
  }

  if doing == "bolting" { me.bolt_from(sponge_at(0, vec2(70, 0)).lump()) }

  expect reef.drop_crumb(vec2(70 + distance, 60))
  reef.step()
  expect (goal_of(reef, kit) is not none) == (distance < 19 and doing != "bolting")
}

test "a fish goes for the nearest crumb, turns to a nearer one, and then eats the rest" {
  var reef = quiet_reef()
  set_cruising(edit reef, pip, vec2(80, 60))
  for at in [vec2(95, 60), vec2(80, 72), vec2(80, 44)] { expect reef.drop_crumb(at) }
  reef.step()
  expect goal_of(reef, pip) == vec2(80, 72)

  expect reef.drop_crumb(vec2(74, 60))
  reef.step()
  expect goal_of(reef, pip) == vec2(74, 60)
  for _ in 0..3 { play_until_eaten(edit reef, [pip], 5) }
  expect crumbs_on(reef) == [vec2(80, 44)]
}

test "a crumb within 9 of a lump only tempts a fish that has judged that lump harmless" {
  (gap, opinion) = (each(F32(8.8), 9.2), each("none", "harmless", "dangerous"))
  var reef = quiet_reef()
  reef.plant(vec2(110, 60))
  edit known = staged_shoal(edit reef).society
  if opinion == "harmless" { inspect(edit known, 1, kit, tuck, "aaaaaaaa") }
  if opinion == "dangerous" { known.see_catch(kit, tuck, 1) }
  place = vec2(110 - reef.sponges[0].radius - gap, 60)
  set_cruising(edit reef, kit, place - vec2(12, 0))

  // One that it daren't go for doesn't hide another that's farther off.
  farther = place - vec2(28, 0)
  expect reef.drop_crumb(place) and reef.drop_crumb(farther)
  reef.step()
  expect goal_of(reef, kit) == (if gap > 9 or opinion == "harmless" { place } else { farther })
}

test "a fish leaves a crumb that's at its very mouth, if a strange lump is planted beside it" {
  var reef = quiet_reef()
  set_cruising(edit reef, pip, vec2(77.5, 60))
  expect reef.drop_crumb(vec2(80, 60))
  reef.step()
  expect goal_of(reef, pip) == vec2(80, 60)
  reef.plant(vec2(90, 60))
  reef.step()
  expect goal_of(reef, pip) is none and crumbs_on(reef) == [vec2(80, 60)]
}

test "a fish stops at once when its crumb is replaced, buried or cleared during a pause" {
  var reef = quiet_reef()
  set_cruising(edit reef, pip, vec2(70, 60))
  expect reef.drop_crumb(vec2(80, 60))
  reef.step()
  for k in 0..4 { expect reef.drop_crumb(vec2(120, F32(40 + k * 10))) }
  expect goal_of(reef, pip) == vec2(80, 60)

  match each("replaced", "buried", "cleared") {
    "replaced" => expect reef.drop_crumb(vec2(120, 90))
    "buried" => reef.plant(vec2(80, 60))
    else => reef.start_round(1)
  }

  expect reef.shoal.fish[pip].activity == :cruising
}

test "a fish gets to a crumb at the reef's very edge, or in its corner" {
  (from, at) = each(
    (vec2(150, 90), vec2(200, 200)),
    (vec2(80, 90), vec2(90, 110)),
    (vec2(80, 15), vec2(80, -9)),
  )

  var reef = quiet_reef()
  set_cruising(edit reef, pip, from)
  expect reef.drop_crumb(at)
  play_until_eaten(edit reef, [pip], 5)
}

test "a timid fish gets to a crumb that tempts it, past sponges that it trusts or doubts" (
  sponges: [(u8, Bool); 3],
  side: u8,
  heading: u8,
) {
  fetch_among(sponges, side, heading)
}

test "a fish isn't wedged between a sponge that it trusts and one that it doubts" {
  fetch_among([(90, true), (0, false), (70, false)], 0, 0)
}

// Each sponge is on some side of the crumb, and as near as it can be without putting Kit off.
fn fetch_among(sponges: [(u8, Bool)], side: u8, heading: u8) {
  var reef = quiet_reef()
  place = vec2(90, 55)
  for (angle, is_trusted) in sponges {
    reef.plant(place + direction(F32(angle)) * (if is_trusted { 6 } else { 14.5 })) catch _ {
      continue
    }

    id = copy reef.sponges.size
    if is_trusted {
      inspect(edit staged_shoal(edit reef).society, id, kit, tuck, "aaaaaaaa")
    }
  }

  start = List
      .filled_by(32, k => place + direction(F32(side) + F32(k) * 0.2) * 18)
      .first_where(
        at => reef.lumps().all(one => one.gap_to(at) > 0)
          and not grazing.has_doubts(reef.shoal.society, kit, at, reef.lumps())
      )
    else place + vec2(0, 3)
  set_cruising(edit reef, kit, start, heading: F32(heading))
  staged_shoal(edit reef).fish[kit].rest = 99
  expect reef.drop_crumb(place)
  play_until_eaten(edit reef, [kit], 6)
}

test "a crumb that the whole shoal crowds around is still eaten, and just once" (seed: u8) {
  var reef = quiet_reef()
  for id in 0..shoal_size {
    angle = F32(id) * 0.2094
    set_cruising(edit reef, id, vec2(80, 60) + direction(angle) * 12, heading: angle * F32(seed))
  }

  expect reef.drop_crumb(vec2(80, 60))
  for _ in 0..4 * 60 { reef.step() }
  expect lines(reef).size == 1 and reef.shoal.fish.count(one => one.belly > 0.5) == 1
}
