// The crumbs that the viewer has dropped, until they're eaten, lost or dissolved.
import shading { Vec2 }
import ./clock { ticks_per_second }
import ./lump { Lump }

const most_crumbs = 5
const lifetime_ticks = 20 * ticks_per_second

// A `number` is never used twice. `dropped_at` is in the shoal's ticks.
pub data Crumb { number: Int, at: Vec2, dropped_at: Size }

// The oldest comes first.
pub type Crumbs { pub readonly lying: List<Crumb> = [], dropped: Int = 0 }

pub fn Crumbs.new() -> Crumbs { Crumbs {} }

pub fn Crumbs.drop(edit self, at: Vec2, now: Size) {
  if @lying.size == most_crumbs { _ = @lying.remove(0) }
  @lying.push(Crumb { number: @dropped, at, dropped_at: now })
  @dropped += 1
}

pub fn Crumbs.eat(edit self, eaten: Crumb) { @lying.retain(crumb => crumb.number != eaten.number) }

// Takes away those that have dissolved by now, and those that are under a lump.
pub fn Crumbs.spoil(edit self, lumps: [Lump], now: Size) {
  @lying.retain(crumb => now - crumb.dropped_at < lifetime_ticks and has_room(crumb.at, lumps))
}

pub fn Crumbs.clear(edit self) { @lying.clear() }

// There's room just where a tap would miss every lump.
pub fn has_room(at: Vec2, lumps: [Lump]) -> Bool { not lumps.any(one => one.gap_to(at) < 0.5) }
