import shading { vec2 }
import ./reef { Reef, Refusal }
import ./round
import ./scenes { banish_fish, quiet_reef }

pub fn crumbs_on(reef: Reef) -> List<Vec2> { reef.shoal.crumbs.lying.map(crumb => crumb.at) }

test "a crumb drops where it's asked for, or at the nearest place on the reef" {
  var reef = quiet_reef()
  for at in [vec2(50, 40), vec2(2, 97), vec2(-5, 300), vec2(170, 60), vec2(80, -1)] {
    expect reef.drop_crumb(at)
  }

  expect crumbs_on(reef) == [vec2(50, 40), vec2(2, 97), vec2(0, 100), vec2(160, 60), vec2(80, 0)]
}

test "there's no room for a crumb on any lump, and one that's refused replaces nothing" {
  var reef = round.racing(1)
  reef.uproot(round.hidden_on(reef)[0].id)
  for k in 0..5 { expect reef.drop_crumb(vec2(F32(k), 0)) }

  before = crumbs_on(reef)
  for one in reef.lumps() { expect not reef.drop_crumb(one.at + vec2(one.radius, 0)) }
  expect crumbs_on(reef) == before and reef.lumps().size == 11
}

test "a crumb that no fish comes near stays put, and dissolves after 20 seconds without a word" {
  var reef = quiet_reef()
  for _ in 0..100 { reef.step() }

  expect reef.drop_crumb(vec2(100, 60))
  for _ in 0..20 * 60 {
    expect crumbs_on(reef) == [vec2(100, 60)]
    banish_fish(edit reef)
    reef.step()
  }

  expect crumbs_on(reef) == [] and reef.journal.entries.is_empty()
}

test "a sixth crumb replaces the oldest, a sponge buries one, and a round clears the rest" {
  var reef = quiet_reef()
  places = List.filled_by(6, k => vec2(F32(30 + k * 20), 50))
  for at in places { expect reef.drop_crumb(at) }
  expect crumbs_on(reef) == places[1..]

  reef.plant(places[1])
  expect crumbs_on(reef) == places[2..] and reef.sponges.map(one => one.at) == [places[1]]
  reef.start_round(1)
  expect crumbs_on(reef) == []
}

test "crumbs take none of the places for sponges, and outlast a sponge that's refused" {
  var reef = quiet_reef()
  for k in 0..5 { expect reef.drop_crumb(vec2(140, F32(40 + k * 10))) }
  for k in 0..15 { reef.plant(vec2(F32(20 + k % 5 * 20), F32(20 + k / 5 * 20))) }
  expect reef.plant(vec2(140, 80)) fails Refusal.full
  expect reef.drop_crumb(vec2(140, 90)) and crumbs_on(reef).size == 5
}

test "a frogfish, mine or wild, walks over a crumb without a pause, and it's lost" {
  is_wild = each(true, false)
  var reef = if is_wild { round.racing(1) } else { quiet_reef() }
  if is_wild { reef.uproot(round.hidden_on(reef)[0].id) } else { reef.lead_frogfish(vec2(148, 80)) }

  walker = copy (reef.exposed().first() else reef.hunter)
  way = ((walker.goal else panic("it has set off")) - walker.at).normalize_or_zero()
  place = walker.at + way * 8
  var twin = copy reef
  expect reef.drop_crumb(place)
  while reef.lumps().all(one => one.gap_to(place) >= 0.5) {
    expect crumbs_on(reef) == [place] and reef.ticks < 5 * 60
    reef.step()
    twin.step()
  }

  expect crumbs_on(reef) == []
    and reef.lumps().map(one => one.at) == twin.lumps().map(one => one.at)
}
