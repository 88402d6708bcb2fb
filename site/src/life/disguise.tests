// Nothing but an inspection may give a frogfish away. Each test runs shoals side by side, with
// one thing changed that the fish could go by.
import shading { Vec2, vec2 }
import ../rules/ids { LumpId, most_lumps }
import ./frogfish { Frogfish }
import ./lump { Lump }
import ./scenes { sponge_at }
import ./shoal { Shoal }
import ./turf { Turf }

const reef_size = vec2(160, 100)

type World { group: Shoal, weed: Turf, lumps: List<Lump> }

fn World.new(seed: Int, lumps: [Lump]) -> World {
  World { group: Shoal(seed, reef_size), weed: Turf(reef_size), lumps }
}

fn World.step(edit self) { @group.step(@lumps, edit @weed) }

// What an onlooker sees of the fish, which leaves out the lumps' numbers.
fn World.motion(self) -> List<(Vec2, F32, F32)> {
  @group.fish.map(one => (one.at, one.heading, one.belly))
}

// A sponge that's just the frogfish's size.
fn lookalike(id: LumpId, at: Vec2) -> Lump { sponge_at(id, at, radius: frogfish.radius).lump() }

// It shows from the fifth pace.
fn settled_frogfish(at: Vec2) -> Lump { Frogfish { at, still_for: 99 }.lump() }

test "the reef's own frogfish passes for any sponge, until a pair is close enough to tell" {
  (seed, id) = each((1, 1), (2, 8), (3, 15))
  var calm = World(seed, [lookalike(id, vec2(80, 50))])
  var hunted = World(seed, [settled_frogfish(vec2(80, 50))])
  while calm.motion() == hunted.motion() {
    expect calm.group.ticks < 30_000
    calm.step()
    hunted.step()
  }

  expect hunted.group.events.any(event => event is :concluded(0, ended) and ended.front() == 5)
}

// The frogfish is always lump 0, so a shoal that went by numbers would know it.
test "a lump's number makes no difference, whether it's unjudged, trusted or feared" {
  set_time_limit(5m)
  var worlds = List.filled_by(most_lumps, id => {
    hunter = Lump { ..settled_frogfish(vec2(105, 50)), id }
    World(2, [lookalike((id + 1) % most_lumps, vec2(65, 50)), hunter])
  })

  var bites = 0, warnings = 0
  for _ in 0..45 * 60 {
    for edit world in worlds { world.step() }
    expect worlds.all(world => world.motion() == worlds[0].motion())
    bites += worlds[0].group.events.count(event => event is :bit(_, _))
    warnings += worlds[0].group.events.count(event => event is :learned(_, _, :dangerous))
  }

  expect bites > 20 and warnings > 5
}

// It's where it hides best, between two sponges.
fn huddle() -> List<Lump> {
  [lookalike(1, vec2(65, 50)), lookalike(2, vec2(95, 50)), settled_frogfish(vec2(80, 50))]
}

// The frogfish always comes last in the reef's list.
test "a lump's place in the list makes no difference, even among close neighbors" {
  order = each([2, 1, 0], [0, 2, 1])
  var world = World(2, huddle()), shuffled = World(2, order.map(k => huddle()[k])), busy = 0
  for _ in 0..60 * 60 {
    world.step()
    shuffled.step()
    expect shuffled.group.fish == world.group.fish and shuffled.group.society == world.group.society
    if world.group.outings.size > 1 { busy += 1 }
  }

  expect busy > 300
}

// Every frogfish is the same size. The least change in that would grow with time, so each tick
// starts the two shoals from the same place.
test "the frogfish's exact size makes no difference" {
  lumps = [sponge_at(1, vec2(65, 50)).lump(), settled_frogfish(vec2(90, 50))]
  resized = [lumps[0], Lump { ..lumps[1], radius: frogfish.radius + 0.000002 }]
  var world = World(2, lumps), warnings = 0, bites = 0
  for _ in 0..90 * 60 {
    var twin = World { ..world, lumps: resized }
    world.step()
    twin.step()
    expect twin.group.society == world.group.society
    for one in world.group.fish {
      expect (twin.group.fish[one.id].velocity - one.velocity).length() < 0.001
    }

    bites += world.group.events.count(event => event is :bit(_, _))
    warnings += world.group.events.count(event => event is :learned(_, _, :dangerous))
  }

  expect bites > 20 and warnings > 5
}

test "a lure tells nothing to a fish that hasn't judged the lump" {
  hunter = settled_frogfish(vec2(80, 50))
  var plain = World(1, [hunter]), luring = World(1, [Lump { ..hunter, bait: vec2(87, 50) }])
  while plain.group.fish.all(one => plain.group.society.verdict(one.id, 0) is none) {
    expect plain.group.ticks < 30_000
    plain.step()
    luring.step()
    expect luring.group.fish == plain.group.fish
  }
}
