// Going for a crumb, which the first fish to get there eats.
import shading { Vec2 }
import ../rules/ids { FishId, shoal_size }
import ../rules/society { Society }
import ./crumbs { Crumb }
import ./fish { Fish, Urge }
import ./grazing { mouth_offset }
import ./lump { Lump }
import ./shoal { Shoal, wary_distance }
import ./steering

const tempting_distance: F32 = 19
const fetching_speed: F32 = 11

// A fish has got there once its mouth is this near.
const snapping_distance: F32 = 1

// No rating, record, belief or pair has changed, and no inspector has been drawn away.
pub spec fn is_undisturbed(group: Shoal, before: Shoal) -> Bool {
  identical(group.society, before.society)
    and identical(group.outings, before.outings)
    and group.fish.size == before.fish.size
    and every i, was in before.fish {
      was.activity is :cruising | :grazing(_) | :fetching(_)
        or identical(group.fish[i].activity, was.activity)
    }
}

// Call this once the fish have swum.
pub fn carry_on(edit group: Shoal, lumps: [Lump]) {
  claim is_undisturbed(group, old group)

  // With no crumb, and no fish going for one, nothing happens and no luck is drawn.
  spec is_idle = (old group.crumbs.lying).is_empty()
    and every one in old group.fish { one.activity is not :fetching(_) }
  claim if is_idle { identical(group, old group) }

  for crumb in copy group.crumbs.lying { serve(edit group, crumb, lumps) }
  for id in 0..shoal_size { tempt(edit group, id, lumps) }
}

// It has swum up to the crumb, and has judged every lump within 9 of that harmless.
spec fn may_eat(known: Society, one: Fish, crumb: Crumb, lumps: [Lump]) -> Bool {
  one.is_fetching(crumb) and mouth_gap(one, crumb) < 1 and every other in lumps {
    known.verdict(one.id, other.id) == :harmless or not (other.gap_to(crumb.at) < 9)
  }
}

// If several get there in the same tick, it goes to the nearest.
fn serve(edit group: Shoal, crumb: Crumb, lumps: [Lump]) {
  proved require group.crumbs.has(crumb)

  // If any fish may eat it, then it's gone and just one of those is fed. Otherwise nothing happens.
  claim if any one in old group.fish { may_eat(old group.society, one, crumb, lumps) } {
    not group.crumbs.has(crumb) and any one in old group.fish {
      may_eat(old group.society, one, crumb, lumps)
        and group.fish.size == old group.fish.size
        and every i, now in group.fish {
          if i == one.id { now.belly == 1 } else { identical(now, old group.fish[i]) }
        }
    }
  } else {
    identical(group, old group)
  }

  arrivals = group.fish.filter(one => {
    one.is_fetching(crumb)
      and mouth_gap(one, crumb) < snapping_distance
      and not grazing.has_doubts(group.society, one.id, crumb.at, lumps)
  })

  eater = arrivals.min_by(one => mouth_gap(one, crumb))?.id else return
  group.crumbs.eat(crumb)
  group.fish[eater].belly = 1
  group.events.push(:ate_crumb(eater, crumb.at))
}

fn mouth_gap(one: Fish, crumb: Crumb) -> F32 {
  (one.at + one.forward() * mouth_offset - crumb.at).length()
}

// A fish that has set out isn't put off if a detour takes it a little farther away.
fn tempt(edit group: Shoal, id: FishId, lumps: [Lump]) {
  me = group.fish[id]
  if me.activity is not :cruising | :grazing(_) | :fetching(_) { return }
  tempting = group.crumbs.lying.filter(crumb => {
    (me.distance_to(crumb.at) <= tempting_distance or me.is_fetching(crumb))
      and not grazing.has_doubts(group.society, id, crumb.at, lumps)
  })

  if tempting.min_by(crumb => me.distance_to(crumb.at)) is some(nearest) {
    group.fish[id].activity = :fetching(nearest)
  } else if me.activity is :fetching(_) {
    group.fish[id].activity = :cruising
  }
}

// It swims over a lump that it trusts, as a pair does. It goes around any other, but closely enough
// to reach every crumb that it dares to eat.
pub fn urge(group: Shoal, me: Fish, crumb: Crumb, lumps: [Lump]) -> Urge {
  toward = (crumb.at - me.at).normalize_or_zero()
  var wanted = steering.arrive(me.at, crumb.at - toward * mouth_offset, fetching_speed)
    + steering.give_way(me, group.fish) * 0.5
  for obstacle in lumps {
    if group.society.verdict(me.id, obstacle.id) == :harmless { continue }
    wanted = steering.skirt(wanted, me.at, obstacle, wary_distance - mouth_offset)
  }

  Urge { wanted, agility: 6, facing: if me.distance_to(crumb.at) < 6 { toward } else { none } }
}

// ## What the viewer does to crumbs
// Each of these may take one away during a pause, and those that were going for it stop at once.

pub fn drop(edit group: Shoal, at: Vec2) {
  group.crumbs.drop(at, group.ticks)
  call_off(edit group.fish, group.crumbs.lying)
}

// Takes away those that are under a lump.
pub fn bury(edit group: Shoal, lumps: [Lump]) {
  group.crumbs.spoil(lumps, group.ticks)
  call_off(edit group.fish, group.crumbs.lying)
}

pub fn clear(edit group: Shoal) {
  group.crumbs.clear()
  call_off(edit group.fish, group.crumbs.lying)
}

fn call_off(edit swimmers: List<Fish>, lying: [Crumb]) {
  for edit one in swimmers {
    if one.activity is :fetching(_) and not lying.any(crumb => one.is_fetching(crumb)) {
      one.activity = :cruising
    }
  }
}
