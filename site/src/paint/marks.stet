// Marks on the floor that show what the fish think, and how far each inspector has dared to go.
import math { tau }
import shading { black, direction, smoothstep }
import ../life/crumbs { Crumb }
import ../life/frogfish { Frogfish }
import ../life/lump { Lump }
import ../life/outing { Outing }
import ../life/shoal { Shoal }
import ../rules/belief { Belief }
import ../rules/ids { FishId, shoal_size }
import ../rules/inspection { Inspector, last_pace }
import ./hide
import ./spots { Spot }

pub fn on_floor(group: Shoal, lumps: [Lump]) -> List<Spot> {
  var found = lumps.filter(lump => lump.is_still).flat_map(lump => beads(group, lump))
  for id, trip in group.outings {
    pair = group.society.pairs.get(id) else continue
    found.append(lane(trip, pair.mover) + lane(trip, pair.waiter))
  }

  found
}

// A ring around one fish, and around each lump in the color of that fish's own verdict.
pub fn outlook(group: Shoal, id: FishId, lumps: [Lump]) -> List<Spot> {
  verdicts = lumps.filter_map(lump => {
    color = spots.color_of(try group.society.verdict(id, lump.id))
    Spot { at: lump.at, color, thickness: 0.12, radius: lump.radius + 3.2, glow: 0.2 }
  })

  verdicts
    + [Spot { at: group.fish[id].at, color: spots.pearl, thickness: 0.07, radius: 3.2, glow: 0.1 }]
}

// A dotted line to where the frogfish is going.
pub fn trail(hunter: Frogfish) -> List<Spot> {
  goal = hunter.goal else return []
  back = hunter.at - goal
  count = ((back.length() - frogfish.radius) / 2.5).to_int_clamped(0, 100)
  color = hide.color_of(hunter.hue) * 1.5
  dots = List.filled_by(count, k => Spot {
    at: goal + back.normalize_or_zero() * (F32(k) * 2.5),
    color,
    thickness: 0.22,
  })

  dots + [Spot { at: goal, color, thickness: 0.14, radius: 1.4, glow: 0.2 }]
}

// A lumpy morsel, ringed and set on a shadow, so that it's easy to find on a phone, even on sand.
pub fn morsel(crumb: Crumb) -> List<Spot> {
  color = spots.crust
  lobes = List.filled_by(3, k => Spot {
    at: crumb.at + direction(F32(crumb.number % 7) + F32(k) * 2.2) * 0.55,
    color,
    thickness: 0.55 + F32(k) * 0.15,
  })

  shadow = Spot { at: crumb.at, color: black, thickness: 2.6, opacity: 0.85 }
  [shadow, Spot { at: crumb.at, color, thickness: 0.13, radius: 2.3 }] + lobes
}

// A bead for each fish, around a lump. They're sorted, so the ring fills clockwise as news spreads.
pub fn beads(group: Shoal, lump: Lump) -> List<Spot> {
  beliefs = group.fish.map(one => group.society.belief(one.id, lump.id)).sorted_by(rank)
  List.filled_by(shoal_size, k => {
    at = lump.at + direction((F32(k) / shoal_size - 0.25) * tau) * (lump.radius + 2.2)
    belief = beliefs[k] else return Spot { at, color: spots.pearl, thickness: 0.15, opacity: 0.6 }

    // A bead shrinks as the memory fades.
    thickness = 0.16 + smoothstep(0, 30, F32(belief.seconds_left)) * 0.17
    Spot { at, color: spots.color_of(belief.verdict), thickness, glow: 0.06 }
  })
}

fn rank(held: Belief?) -> (Int, Int) {
  belief = held else return (2, 0)
  (if belief.verdict == :dangerous { 0 } else { 1 }, -belief.seconds_left)
}

// A stepping stone for each pace, which lights up once the fish has passed it.
fn lane(trip: Outing, swimmer: Inspector) -> List<Spot> {
  List.filled_by(last_pace + 1, pace => {
    at = trip.place(swimmer.fish, pace)
    if pace > swimmer.pace {
      return Spot { at, color: spots.pearl, thickness: 0.06, radius: 0.36, opacity: 0.6 }
    }

    Spot {
      at,
      color: if swimmer.balks > 0 { spots.alarm } else { spots.pearl },
      thickness: 0.38,
      glow: 0.2,
    }
  })
}
