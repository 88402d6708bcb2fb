// The pulls that decide where a fish swims. Each is a velocity, and they're added together.
import shading { Vec2, sign, smoothstep, vec2 }
import ./fish { Fish }
import ./lump { Lump }

const personal_space: F32 = 5.5
const schooling_range: F32 = 16

// Toward a place at up to `speed`, slowing to a stop on arrival.
pub fn arrive(from: Vec2, to: Vec2, speed: F32) -> Vec2 {
  (to - from).normalize_or_zero() * min((to - from).length() * 3.5, speed)
}

pub fn give_way(me: Fish, others: [Fish]) -> Vec2 {
  var push = Vec2.zero()
  for other in others {
    apart = me.at - other.at
    if apart.length_squared() > personal_space * personal_space { continue }
    push += apart.normalize_or_zero() * (smoothstep(personal_space, 0, apart.length()) * 11)
  }

  push
}

// Along with the fish nearby, and toward the middle of them.
pub fn school(me: Fish, others: [Fish]) -> Vec2 {
  var pull = Vec2.zero(), count: F32 = 1
  for other in others {
    toward = other.at - me.at
    if other.id == me.id or toward.length_squared() > schooling_range * schooling_range { continue }
    pull += other.velocity * 0.55 + toward * 0.3
    count += 1
  }

  pull / count
}

pub fn stay_on_reef(at: Vec2, reef_size: Vec2) -> Vec2 {
  inset = vec2(7, 7)
  back = at.max(inset).min(reef_size - inset) - at
  back.normalize_or_zero() * min(back.length() * 2.5, 16)
}

// Bends a velocity so that it passes `berth` from a lump's edge.
pub fn skirt(wanted: Vec2, at: Vec2, obstacle: Lump, berth: F32) -> Vec2 {
  skirt_circle(wanted, at, obstacle.at, obstacle.radius + berth)
}

// What was headed into the circle goes around it instead, so a fish never stalls behind one.
pub fn skirt_circle(wanted: Vec2, at: Vec2, center: Vec2, radius: F32) -> Vec2 {
  gap = (at - center).length() - radius
  if gap > 4 { return wanted }

  away = (at - center).normalize_or_zero()
  inward = max(-wanted.dot(away), 0) * smoothstep(4, 0, gap)
  around = away.perpendicular() * sign(wanted.dot(away.perpendicular()) + 0.001)
  wanted + (away + around * 0.7) * inward + away * (smoothstep(0, -4, gap) * 9)
}
