// How a fish makes up its mind. It's told nothing here about what the lump really is.
import shading { clamp }
import ../rules/inspection { Inspection }
import ../rules/trust { Rating }
import ./fish { Temperament }

// A full fish only goes with a proven partner, and a starving one with almost anybody.
pub fn standard(belly: F32) -> Rating { (belly * 85 - 70).to_int_clamped(-100, 100) }

// The chance that the fish whose turn it is goes forward. `trust` is its rating of its partner.
// Fear grows as the lump gets closer, and each fish gives about as much as it gets.
pub fn chance_of_advancing(pair: Inspection, temperament: Temperament, trust: Rating) -> F32 {
  fear = F32(pair.front()).powi(2) * 0.0065
  is_alone = pair.mover.pace > pair.waiter.pace
  resentment = F32(pair.waiter.balks) * 0.14 + (if is_alone { 0.2 + fear } else { 0 })
  clamp(temperament.nerve + F32(trust) * 0.0015 - fear - resentment, 0.05, 0.99)
}
