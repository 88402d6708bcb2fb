// Brief flourishes that point out what has just happened.
import shading { Rgb, Vec2, direction, random, rgb, sin, sqrt }
import ../life/event { Event }
import ../life/reef { Reef }
import ../life/watching
import ../rules/ids { FishId }
import ./spots { Spot }

// A spark flies from the fish that showed something to the one that saw it.
type Shape = ripple(at: Vec2, reach: F32) | spark(from: FishId, to: FishId) | dust(at: Vec2)

data Effect { shape: Shape, color: Rgb, began: F32, seconds: F32 }

pub type Effects { playing: List<Effect> = [] }

pub fn Effects.new() -> Effects { Effects {} }

// Call this after each tick.
pub fn Effects.follow(edit self, reef: Reef) {
  @playing.retain(effect => reef.seconds() < effect.began + effect.seconds)
  for event in reef.shoal.events {
    if effect_of(event, reef) is some(effect) { @playing.push(effect) }

    // Its number is about to go to a newcomer, far off the reef.
    if event is :caught(victim, _) {
      @playing.retain(effect => not (effect.shape is :spark(from, to) and [from, to].has(victim)))
    }
  }
}

fn effect_of(event: Event, reef: Reef) -> Effect? {
  (shape, color, seconds): (Shape, Rgb, F32) = match event {
    :hung_back(id) => (:ripple(reef.shoal.fish[id].at, 4.5), spots.alarm, 0.9)
    :bit(_, at) => (:dust(at), rgb(0.75, 0.9, 0.45), 1.3)
    :ate_crumb(_, at) => (:dust(at), spots.crust, 1.3)
    :learned(watcher, reactor, verdict) => (:spark(reactor, watcher), spots.color_of(verdict), 0.55)
    :caught(id, _) => (:ripple(reef.shoal.fish[id].at, watching.sight_distance), spots.alarm, 0.8)
    :joined(_) => return none
    :concluded(id, ended) => {
      :judged(verdict) = ended.outcome else return none
      target = try reef.lumps().first_where(lump => lump.id == id)
      (:ripple(target.at, 19), spots.color_of(verdict), 1.7)
    }
  }

  Effect { shape, color, began: reef.seconds(), seconds }
}

pub fn Effects.spots(self, reef: Reef) -> List<Spot> {
  @playing.flat_map(effect => effect.spots(reef, (reef.seconds() - effect.began) / effect.seconds))
}

// `progress` runs from 0.0 to 1.0.
fn Effect.spots(self, reef: Reef, progress: F32) -> List<Spot> {
  (color, spread, opacity) = (@color, sqrt(max(progress, 0)), 1 - progress)
  match @shape {
    :ripple(at, reach) => [
      Spot { at, color, thickness: 0.12, radius: reach * spread, opacity, glow: 0.25 },
    ]
    :spark(from, to) => List.filled_by(6, k => {
      along = max(progress - F32(k) * 0.035, 0)
      (start, end) = (reef.shoal.fish[from].at, reef.shoal.fish[to].at)
      at = start.mix(end, along) + (end - start).perpendicular() * (sin(along * 3.14) * 0.18)
      Spot { at, color, thickness: 0.26 - F32(k) * 0.035, opacity: 1 - F32(k) * 0.14, glow: 0.2 }
    })
    :dust(from) => List.filled_by(5, k => {
      at = from + direction(from.x * 9 + F32(k) * 2.4) * (spread * (0.8 + random(k) * 1.6))
      Spot { at, color, thickness: 0.11, opacity: opacity * 0.8 }
    })
  }
}
