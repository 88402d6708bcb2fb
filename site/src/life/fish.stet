// One little fish: its character, and how its body moves.
import math { tau }
import shading { Vec2, clamp, direction, modulo }
import extra/space
import ../rules/ids { FishId, LumpId }
import ./crumbs { Crumb }
import ./dice { Dice }
import ./lump { Lump }

// `nerve` is the chance of taking a turn forward, before fear and trust are counted.
pub table Temperament | label: Str | nerve: F32 {
  bold                | "bold"     | 1.2
  steady              | "steady"   | 1.08
  timid               | "timid"    | 0.72
}

const names: List<Text> = [
  "Pip", "Wren", "Moss", "Juno", "Bix", "Tansy", "Odo", "Fern", "Kit", "Sable", "Nib", "Lark",
  "Dot", "Quill", "Miso", "Remy", "Zest", "Ivy", "Gus", "Opal", "Tuck", "Nori", "Cleo", "Finch",
  "Yuzu", "Hob", "Pearl", "Ash", "Bean", "Lumi", "Sprat", "Vesper", "Eddy", "Clove", "Minnow",
  "Rue", "Basil", "Wisp", "Taro", "Jinx", "Poppy", "Skip", "Una", "Briny", "Mabel", "Ziggy",
]

const seconds_to_empty: F32 = 55
const gulp_seconds: F32 = 0.35

// `spent` is the seconds since the fish chose it, and `chewed` is those since it got there.
pub data Meal { shelter: LumpId, at: Vec2, spent: F32 = 0, chewed: F32 = 0 }
pub data Fright { threat: LumpId, from: Vec2, seconds_left: F32 = 1.5 }
pub data Gulp { throat: Vec2, seconds_left: F32 = gulp_seconds }

pub type Activity =
  | cruising
  | inspecting(LumpId)
  | grazing(Meal)
  | fetching(Crumb)
  | bolting(Fright)
  | caught(Gulp)

// `stroke` is how far the tail is through its beat, and `bend` is how hard the body is turning.
// `belly` runs from 0.0 to 1.0, and `rest` is the seconds until it will inspect again.
pub data Fish {
  id: FishId,
  name: Text,
  temperament: Temperament,
  at: Vec2,
  heading: F32,
  velocity: Vec2 = Vec2.zero(),
  stroke: F32 = 0,
  bend: F32 = 0,
  activity: Activity = :cruising,
  belly: F32,
  rest: F32 = 0,
}

// `birth` counts the fish that came before it. When the names run out, they're used again with a
// number.
pub fn Fish.new(id: FishId, birth: Size, at: Vec2, edit luck: Dice) -> Fish {
  (name, generation) = (names[birth % names.size], birth / names.size + 1)
  Fish {
    id,
    name: if generation == 1 { name } else { "{name} {generation}" },
    temperament: Temperament.all[birth % Temperament.all.size],
    at,
    heading: luck.between(0, tau),
    stroke: luck.between(0, tau),
    belly: luck.between(0.3, 0.9),
  }
}

pub fn Fish.forward(self) -> Vec2 { direction(@heading) }

pub fn Fish.distance_to(self, place: Vec2) -> F32 { (place - @at).length() }

// The lump that an onlooker could learn about from this fish. One that's still on its way to a meal
// shows nothing.
pub fn Fish.reacting_to(self) -> LumpId? {
  match @activity {
    :grazing(meal) if @distance_to(meal.at) < 8 => meal.shelter
    :bolting(fright) => fright.threat
    else => none
  }
}

pub fn Fish.looks_afraid(self) -> Bool { @activity is :bolting(_) }

pub fn Fish.is_fetching(self, crumb: Crumb) -> Bool {
  @activity is :fetching(wanted) and wanted.number == crumb.number
}

// An inspector has eyes only for its lump.
pub fn Fish.is_watchful(self) -> Bool { @activity is not :inspecting(_) | :caught(_) }

pub fn Fish.bolt_from(edit self, threat: Lump) {
  @activity = :bolting(Fright { threat: threat.id, from: threat.at })
}

pub fn Fish.age(edit self, seconds: F32) {
  @rest = max(@rest - seconds, 0)
  @belly = max(@belly - seconds / seconds_to_empty, 0)
  if @activity is :bolting(fright) {
    calmer = Fright { ..fright, seconds_left: fright.seconds_left - seconds }
    @activity = if calmer.seconds_left > 0 { :bolting(calmer) } else { :cruising }
  }

  if @activity is :caught(gulp) {
    @activity = :caught(Gulp { ..gulp, seconds_left: max(gulp.seconds_left - seconds, 0) })
  }
}

// How much of it is still outside the frogfish, from 0.0 to 1.0.
pub fn Fish.uneaten(self) -> F32 {
  if @activity is :caught(gulp) { gulp.seconds_left / gulp_seconds } else { 1 }
}

// `wanted` is a velocity, and `agility` is how quickly the fish takes it up.
pub data Urge { wanted: Vec2, agility: F32 = 2.5, facing: Vec2? = none }

pub fn Fish.swim(edit self, urge: Urge, seconds: F32) {
  @velocity = @velocity.mix(urge.wanted, urge.agility * seconds)
  @at += @velocity * seconds

  // A fish that's barely moving holds its heading, and doesn't spin with each nudge.
  facing = urge.facing else @velocity + @forward()
  turn = clamp(space.signed_angle_between(@forward(), facing) * min(urge.agility * 3, 13), -14, 14)
  @heading = modulo(@heading + turn * seconds, tau)
  @bend += (clamp(turn * 0.3, -1, 1) - @bend) * (10 * seconds)
  @stroke = modulo(@stroke + (5 + @velocity.length() * 1.1) * seconds, tau)
}
