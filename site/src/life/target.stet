// What a press lands on. By the time that it's let go, that may have swum, walked or gone.
import shading { Vec2 }
import ../rules/ids { LumpId }
import ./frogfish { Frogfish }
import ./reef { Reef }
import ./sponge { Sponge }

pub type Target = fish(name: Text) | frogfish | lump(Likeness) | floor(at: Vec2)

// A lump's number passes to another once it has gone, so it also goes by its size and its lobes. A
// wild frogfish keeps all three when it drops its disguise.
pub data Likeness { id: LumpId, radius: F32, shape: Int }

fn of_sponge(one: Sponge) -> Likeness {
  Likeness { id: one.id, radius: one.radius, shape: one.shape }
}

fn of_frogfish(one: Frogfish) -> Likeness {
  Likeness { id: one.id, radius: one.radius, shape: one.shape }
}

pub fn under(place: Vec2, world: Reef) -> Target {
  claim (result is :fish(_)) == any one in world.shoal.fish { one.distance_to(place) < 3.2 }

  if world.fish_near(place) is some(id) { return :fish(world.shoal.fish[id].name) }
  if world.hunter.lump().covers(place) { return :frogfish }
  if world.exposed().first_where(one => one.lump().covers(place)) is some(found) {
    return :lump(of_frogfish(found))
  }

  sponge = world.sponges.first_where(one => one.lump().covers(place)) else return :floor(place)
  :lump(of_sponge(sponge))
}

// Does to the reef what a tap on the target does. It fails if a sponge can't be planted.
pub fn Target.tap(self, edit world: Reef) {
  // A tap on a fish or on the viewer's frogfish changes nothing, so it plants, pulls and scores
  // nothing.
  claim if self is :fish(_) | :frogfish { identical(world, old world) }

  // Nor does one on a lump that has gone.
  claim if self is :lump(pressed)
      and not (old world.sponges).any(one => of_sponge(one) == pressed)
      and not (old world).exposed().any(one => of_frogfish(one) == pressed) {
    identical(world, old world)
  }

  match self {
    :fish(_) | :frogfish => {}
    :floor(at) => world.plant(at)
    :lump(pressed) => if world.exposed().any(one => of_frogfish(one) == pressed) {
      world.shoo(pressed.id)
    } else if world.sponges.any(one => of_sponge(one) == pressed) {
      world.uproot(pressed.id)
    }
  }
}
