// Learning from the neighbors, and taking fright.
import shading { Vec2 }
import ../rules/ids { FishId, LumpId }
import ../rules/inspection { Verdict }
import ../rules/society { Society }
import ./fish { Fish, Fright, Urge }
import ./lump { Lump }
import ./shoal { Shoal, wary_distance }
import ./steering

pub const sight_distance: F32 = 19

const bolting_speed: F32 = 30

// Feeding by a lump shows that it's harmless, and fleeing from it shows that it's dangerous.
spec fn is_showing(one: Fish, subject: LumpId, verdict: Verdict) -> Bool {
  match one.activity {
    :grazing(meal) =>
      meal.shelter == subject and one.distance_to(meal.at) < 8 and verdict == :harmless
    :bolting(fright) => fright.threat == subject and verdict == :dangerous
    else => false
  }
}

// A fish takes in what the others in sight are showing. If that's fear, it bolts too, so alarm
// runs through the shoal as a wave.
pub fn look_around(edit group: Shoal, id: FishId, lumps: [Lump]) {
  // Only this fish learns, and only what another that's in sight of it is showing.
  claim before Society.see_reaction(known, watcher, teacher, topic) {
    watcher == id and any other in old group.fish {
      other.id == teacher
        and other.distance_to(old group.fish[id].at) <= 19
        and (known.verdict(teacher, topic) is not some(lesson) or is_showing(other, topic, lesson))
    }
  }

  at = group.fish[id].at
  shown = group.fish.filter_map(other => {
    if not (other.distance_to(at) <= sight_distance) { return none }
    (other.id, try other.reacting_to(), other.looks_afraid())
  })

  for (reactor, subject, looks_afraid) in shown {
    // A fish may change its mind while it's still fleeing, and an onlooker can't see that.
    if looks_afraid != (group.society.verdict(reactor, subject) == :dangerous) { continue }

    before = group.society.verdict(id, subject)
    if not group.society.see_reaction(id, reactor, subject) { continue }
    verdict = group.society.verdict(id, subject) else panic("it has just learned one")
    if verdict == before { continue }

    group.events.push(:learned(id, reactor, verdict))
    if verdict == :dangerous and lumps.first_where(other => other.id == subject) is some(threat) {
      group.fish[id].bolt_from(threat)
    }
  }
}

// A fish that strays near a lump that it fears shies away, which warns anyone who's looking.
pub fn shy_away(edit group: Shoal, id: FishId, lumps: [Lump]) {
  for threat in lumps {
    is_near = threat.gap_to(group.fish[id].at) < wary_distance + 3
    if is_near and group.society.verdict(id, threat.id) == :dangerous {
      group.fish[id].bolt_from(threat)
    }
  }
}

pub fn urge(group: Shoal, me: Fish, fright: Fright, lumps: [Lump]) -> Urge {
  away: Vec2 = (me.at - fright.from).normalize_or_zero()
  speed = bolting_speed * min(0.3 + fright.seconds_left * 0.6, 1)
  wanted = away * speed + steering.stay_on_reef(me.at, group.reef_size) * 2
  Urge { wanted: group.safely(me, wanted, lumps), agility: 7 }
}
