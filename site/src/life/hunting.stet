// How a frogfish gets a meal. It lures a grazer that has been fooled, or snaps at an inspector.
import ../rules/inspection { Inspection }
import ./fish { Fish }
import ./frogfish { Frogfish }
import ./shoal { Shoal }

// It lets a clearing get started before it fishes, and lets a crowd gather before it strikes.
const seconds_before_luring: F32 = 5
const seconds_before_striking: F32 = 11
const digesting_seconds: F32 = 30
pub const seconds_before_leaving: F32 = 16

// It can reach an inspector from this pace on.
const striking_pace = 6

// A partner that's this many paces behind is too far off to be any help.
const abandoned_by = 2

// Call this after each of the shoal's ticks.
pub fn step(edit hunter: Frogfish, edit group: Shoal, seconds: F32) {
  // This sees both the frogfish and the shoal, and tells the shoal nothing unless a fish is caught.
  claim Shoal.lose called or identical(group, old group)
  claim before Shoal.lose(_, _, killer) { killer.id == old hunter.id }

  // It only catches an abandoned inspector or a fooled grazer, and does so from where it stands.
  claim never uses Shoal.lose except [face_inspectors, lure_grazers]
  claim identical(hunter.at, old hunter.at) and identical(hunter.goal, old hunter.goal)

  for event in copy group.events {
    if event is :concluded(target, ended)
        and target == hunter.id
        and ended.outcome == :judged(:dangerous) {
      face_inspectors(edit hunter, edit group, ended)
    }
  }

  lure_grazers(edit hunter, edit group, seconds)
}

fn lure_grazers(edit hunter: Frogfish, edit group: Shoal, seconds: F32) {
  claim before Shoal.lose(_, victim, _) {
    any one in old group.fish {
      one.id == victim and one.activity is :grazing(meal) and meal.shelter == old hunter.id
    }
  }

  grazers = group.fish.filter(one => one.activity is :grazing(meal) and meal.shelter == hunter.id)
  if not grazers.is_empty() and hunter.is_hungry() { hunter.trusted_for += seconds }
  is_luring = hunter.trusted_for > seconds_before_luring
  hunter.lure += ((if is_luring { 1 } else { 0 }) - hunter.lure) * (seconds * 1.5)

  if hunter.trusted_for < seconds_before_striking { return }
  prey = grazers.first_where(one => one.distance_to(hunter.bait()) < 3) else return
  swallow(edit hunter, edit group, prey)
}

// Two fish side by side always get away. It's the one that was left to go on alone that's caught.
fn face_inspectors(edit hunter: Frogfish, edit group: Shoal, ended: Inspection) {
  claim before Shoal.lose(_, victim, _) {
    victim == (old group.fish)[ended.leader().fish].id and ended.follower().conduct() == :hung_back
  }

  give_up_hiding(edit hunter)
  if not hunter.is_hungry() or ended.front() < striking_pace { return }

  leader = copy group.fish[ended.leader().fish]
  if ended.front() - ended.follower().pace >= abandoned_by {
    swallow(edit hunter, edit group, leader)
  } else {
    hunter.strike_at(leader.at)
  }
}

fn swallow(edit hunter: Frogfish, edit group: Shoal, prey: Fish) {
  hunter.strike_at(prey.at)
  hunter.digesting = digesting_seconds
  hunter.meals += 1
  give_up_hiding(edit hunter)
  group.lose(prey.id, hunter.lump())
}

fn give_up_hiding(edit hunter: Frogfish) {
  (hunter.is_found_out, hunter.trusted_for) = (true, 0)
  hunter.patience = min(hunter.patience, seconds_before_leaving)
}
