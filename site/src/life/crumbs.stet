// The crumbs that the viewer has dropped, until they're eaten, lost or dissolved.
import shading { Vec2 }
import ./clock { ticks_per_second }
import ./lump { Lump }

const most_crumbs = 5
const lifetime_ticks = 20 * ticks_per_second

// A `number` is never used twice. `dropped_at` is in the shoal's ticks.
pub data Crumb { number: Int, at: Vec2, dropped_at: Size }

// The oldest comes first.
pub type Crumbs { pub readonly lying: List<Crumb> = [], dropped: Int = 0 }
  claim @lying.size <= 5
  // Each has a number of its own.
  claim every i, crumb in @lying {
    crumb.number < @dropped and every j, other in @lying { i == j or crumb.number != other.number }
  }
  // A crumb stays where it fell, and one that has gone never comes back.
  claim every method {
    @dropped >= old @dropped and every crumb in @lying {
      crumb.number >= old @dropped or any was in old @lying { identical(was, crumb) }
    }
  }
  claim every method except [drop] { @lying.size <= old @lying.size }

pub spec fn Crumbs.has(self, crumb: Crumb) -> Bool {
  any other in @lying { other.number == crumb.number }
}

pub fn Crumbs.new() -> Crumbs { Crumbs {} }

pub fn Crumbs.drop(edit self, at: Vec2, now: Size) {
  if @lying.size == most_crumbs { _ = @lying.remove(0) }
  @lying.push(Crumb { number: @dropped, at, dropped_at: now })
  @dropped += 1
}

// Only a crumb that's there can be eaten, and then it's gone.
pub fn Crumbs.eat(edit self, eaten: Crumb) {
  proved require @has(eaten)
  claim not @has(eaten)
  claim every crumb in old @lying { crumb.number == eaten.number or @has(crumb) }

  @lying.retain(crumb => crumb.number != eaten.number)
}

// Takes away those that have dissolved by now, and those that are under a lump.
pub fn Crumbs.spoil(edit self, lumps: [Lump], now: Size) {
  @lying.retain(crumb => now - crumb.dropped_at < lifetime_ticks and has_room(crumb.at, lumps))
}

pub fn Crumbs.clear(edit self) { @lying.clear() }

pub fn has_room(at: Vec2, lumps: [Lump]) -> Bool { not lumps.any(one => one.covers(at)) }
