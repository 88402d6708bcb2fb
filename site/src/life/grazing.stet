// Feeding. A fish only eats in the shelter of a lump that it thinks is harmless, and takes the
// nearest weed first, so a clearing spreads outward.
import shading { Vec2 }
import ../rules/ids { FishId, LumpId }
import ../rules/society { Society }
import ./fish { Fish, Meal, Urge }
import ./lump { Lump }
import ./shoal { Shoal, wary_distance }
import ./steering
import ./turf { Turf }

const shelter_distance: F32 = 13
const hungry_below: F32 = 0.65
const chewing_seconds: F32 = 0.9
const mouthful: F32 = 0.085

// A fish's mouth is this far ahead of its middle.
pub const mouth_offset: F32 = 2

spec fn is_safe_to_feed(known: Society, eater: FishId, place: Vec2, lumps: [Lump]) -> Bool {
  is_sheltered = any one in lumps {
    known.verdict(eater, one.id) == :harmless and one.gap_to(place) < 13
  }

  is_sheltered and every one in lumps {
    known.verdict(eater, one.id) == :harmless or not (one.gap_to(place) < 9)
  }
}

// A fish won't feed near any lump that it has doubts about, even under the shelter of another.
pub fn dares_feed(known: Society, eater: FishId, place: Vec2, lumps: [Lump]) -> Bool {
  claim result == is_safe_to_feed(known, eater, place, lumps)

  is_trusted_near = lumps.any(other => {
    known.verdict(eater, other.id) == :harmless and other.gap_to(place) < shelter_distance
  })

  is_trusted_near and not has_doubts(known, eater, place, lumps)
}

// Whether the place is too near a lump that the fish hasn't judged harmless.
pub fn has_doubts(known: Society, eater: FishId, place: Vec2, lumps: [Lump]) -> Bool {
  lumps.any(other => {
    known.verdict(eater, other.id) != :harmless and other.gap_to(place) < wary_distance
  })
}

// A hungry fish tries the lumps that it trusts, from the nearest.
pub fn look_for_food(edit group: Shoal, id: FishId, lumps: [Lump], weed: Turf) {
  if group.fish[id].belly > hungry_below { return }
  from = group.fish[id].at
  trusted = lumps.filter(other => group.society.verdict(id, other.id) == :harmless)
  for shelter in trusted.sorted_by(other => other.gap_to(from)) {
    if find_meal(edit group, id, shelter, lumps, weed) is some(meal) {
      group.fish[id].activity = :grazing(meal)
      return
    }
  }
}

fn find_meal(edit group: Shoal, id: FishId, shelter: Lump, lumps: [Lump], weed: Turf) -> Meal? {
  if shelter.bait is some(worm)
      and dares_feed(group.society, id, worm, lumps)
      and group.luck.chance(0.3) {
    return Meal { shelter: shelter.id, at: worm }
  }

  var places = List<Vec2>()
  for _ in 0..12 {
    out = shelter.radius + group.luck.between(0.8, shelter_distance)
    places.push(shelter.at + group.luck.heading() * out)
  }

  places.retain(place => {
    weed.height_at(place) > 0.45
      and steering.stay_on_reef(place, group.reef_size).length() < 8
      and lumps.all(other => other.gap_to(place) > 0.5)
      and not group.fish.any(
        other => other.activity is :grazing(meal) and (meal.at - place).length() < 4
      )
      and dares_feed(group.society, id, place, lumps)
  })

  at = try places.min_by(place => shelter.gap_to(place) + group.fish[id].distance_to(place) * 0.3)
  Meal { shelter: shelter.id, at }
}

// Swims to the meal, chews, takes the bite and looks for the next.
pub fn carry_on(edit group: Shoal, id: FishId, lumps: [Lump], edit weed: Turf, seconds: F32) {
  claim before Turf.bite(_, place) { is_safe_to_feed(old group.society, id, place, lumps) }

  :grazing(was) = group.fish[id].activity else return
  group.fish[id].activity = :cruising
  shelter = lumps.first_where(other => other.id == was.shelter)
    else panic("a grazer leaves with its shelter")
  if group.society.verdict(id, shelter.id) != :harmless { return }
  if not dares_feed(group.society, id, was.at, lumps) { return }

  is_there = group.fish[id].distance_to(was.at) < mouth_offset + 1
  meal = Meal {
    ..was,
    chewed: was.chewed + (if is_there { seconds } else { 0 }),
    spent: was.spent + seconds,
  }

  if meal.chewed < chewing_seconds {
    // A meal that's hemmed in by strange lumps may be out of reach.
    if meal.spent < 12 { group.fish[id].activity = :grazing(meal) }
    return
  }

  weed.bite(meal.at)
  group.events.push(:bit(id, meal.at))
  group.fish[id].belly = min(group.fish[id].belly + mouthful, 1)
  if group.fish[id].belly < 1 and find_meal(edit group, id, shelter, lumps, weed) is some(next) {
    group.fish[id].activity = :grazing(next)
  }
}

// A shelter has gone or moved, so those that were grazing by it stop.
pub fn call_off(edit swimmers: List<Fish>, gone: LumpId) {
  claim swimmers.size == old swimmers.size and every i, one in swimmers {
    one.activity == :cruising or identical(one.activity, old swimmers[i].activity)
  }

  for edit one in swimmers {
    if one.activity is :grazing(meal) and meal.shelter == gone { one.activity = :cruising }
  }
}

pub fn urge(group: Shoal, me: Fish, meal: Meal, lumps: [Lump]) -> Urge {
  toward = (meal.at - me.at).normalize_or_zero()
  wanted = steering.arrive(me.at, meal.at - toward * mouth_offset, 11)
  if me.distance_to(meal.at) > 6 {
    return Urge { wanted: group.safely(me, wanted, lumps), agility: 3.5 }
  }

  Urge { wanted: wanted + steering.give_way(me, group.fish) * 0.5, agility: 6, facing: toward }
}
