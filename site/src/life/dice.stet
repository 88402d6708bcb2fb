// Seeded chance, so that the same seed always gives the same reef.
import math { tau }
import random
import shading { Vec2, direction, mix, vec2 }

pub type Dice { rng: random.Rng }

pub fn Dice.new(seed: Int) -> Dice { Dice { rng: random.new(seed) } }

pub fn Dice.between(edit self, low: F32, high: F32) -> F32 { mix(low, high, F32(@rng.float())) }

pub fn Dice.chance(edit self, probability: F32) -> Bool { @between(0, 1) < probability }

// A whole number from 0 up to `limit`, and not including it.
pub fn Dice.below(edit self, limit: Int) -> Int { @rng.below(limit) }

pub fn Dice.heading(edit self) -> Vec2 { direction(@between(0, tau)) }

// A place in the rectangle between two corners.
pub fn Dice.place(edit self, low: Vec2, high: Vec2) -> Vec2 {
  x = @between(low.x, high.x)
  vec2(x, @between(low.y, high.y))
}
