// The rules, checked at every tick of a whole reef, under a viewer who does anything at all.
import shading { Vec2, vec2 }
import ../rules/belief { Belief, Source }
import ../rules/ids { FishId, LumpId, most_lumps, shoal_size }
import ../rules/score { Score }
import ./crumbs { Crumb }
import ./dice { Dice }
import ./fish { Fish }
import ./frogfish
import ./reef { Reef }
import ./round
import ./shoal { Shoal }

type Offset = Int where -6 <= it <= 6
type Place = anywhere(x: u8, y: u8) | by_a_pair(which: u8) | by_the_frogfish(x: Offset, y: Offset)
type Whim = plant(Place) | uproot(which: u8) | lead(Place) | start_round(seed: u8) | watch

fn Place.on(self, reef: Reef) -> Vec2 {
  match self {
    :anywhere(x, y) => vec2(F32(x), F32(y))
    :by_the_frogfish(x, y) => reef.hunter.at + vec2(F32(x), F32(y))
    :by_a_pair(which) => {
      lanes = reef.shoal.outings.values().map(trip => trip.middle())
      if lanes.is_empty() { reef.size / 2 } else { lanes[which % lanes.size] }
    }
  }
}

test "the rules hold on the whole reef, whatever the viewer does" (
  seed: u8,
  is_lived_in: Bool,
  whims: [Whim; 8],
) {
  set_time_limit(10m)
  var reef = if is_lived_in { Reef.lived_in(seed, 1.6) } else { Reef(seed, 1.6) }
  for whim in whims {
    meddle_by_the_rules(edit reef, whim)
    for _ in 0..(if whim == :watch { 800 } else { 200 }) { _ = step_by_the_rules(edit reef) }
  }
}

// The score as README.md words it, kept by where each lump stood when the round began.
data Scorer {
  alive: List<Vec2>,
  real: List<Vec2>,
  yours: Int = 0,
  shoals: Int = 0,
  misses: Int = 0,
}

fn Scorer.new(reef: Reef) -> Scorer {
  Scorer {
    alive: round.hidden_on(reef).map(one => one.at),
    real: round.real_on(reef).map(one => one.at),
  }
}

fn Scorer.pull_at(edit self, at: Vec2) {
  if @alive.has(at) { @yours += 1 }
  if @real.has(at) and not @alive.is_empty() { @misses += 1 }
  @alive.retain(place => place != at)
  @real.retain(place => place != at)
}

fn Scorer.watch(edit self, reef: Reef) {
  for event in reef.shoal.events {
    culprit = match event {
      :concluded(target, ended) if ended.outcome == :judged(:dangerous) => target
      :caught(_, killer) => killer
      else => continue
    }

    at = reef.lumps().first_where(one => one.id == culprit)?.at else panic("it has gone")
    if @alive.has(at) { @shoals += 1 }
    @alive.retain(place => place != at)
  }
}

fn Scorer.expect_agreement(self, reef: Reef) {
  expect reef.score()
    == Score { hidden: @alive.size, yours: @yours, shoals: @shoals, misses: @misses }
  expect round.hidden_on(reef).map(one => one.at) == @alive
  expect Set.of(reef.lumps().map(one => one.id)).size == reef.lumps().size
}

test "the rules and the score hold through a race, whatever the viewer does" (
  seed: u8,
  shape: u8,
  whims: [Whim; 8],
) {
  set_time_limit(10m)
  var reef = round.racing(seed, F32(shape) / 100)
  var scorer = Scorer(reef)
  for whim in whims {
    if whim is :uproot(which) { scorer.pull_at(reef.lumps()[which % reef.lumps().size].at) }
    meddle_by_the_rules(edit reef, whim)
    if whim is :start_round(_) { scorer = Scorer(reef) }
    for _ in 0..(if whim == :watch { 1200 } else { 200 }) {
      _ = step_by_the_rules(edit reef)
      scorer.watch(reef)
      scorer.expect_agreement(reef)
    }
  }
}

test "left alone, the shoal finds all three, and each leaves within a minute" {
  set_time_limit(10m)
  var reef = round.racing(each(1, 2, 3), each(F32(1.6), 0.49))
  var scorer = Scorer(reef), found_at = Map<LumpId, Int>()
  while not scorer.alive.is_empty() or not reef.exposed().is_empty() {
    _ = step_by_the_rules(edit reef)
    scorer.watch(reef)
    scorer.expect_agreement(reef)
    for one in reef.exposed() {
      expect reef.ticks - found_at.get_or_insert(one.id, reef.ticks) < 60 * 60
    }

    expect reef.ticks < 20 * 60 * 60
  }

  expect reef.score()?.winner() == :shoal and reef.sponges.size == 7
}

type Corner = Int where 0 <= it < 4
type Spacing = Int where 12 <= it <= 18

test "the rules hold with sponges packed into any corner, on a reef of any shape" (
  seed: u8,
  shape: u8,
  corner: Corner,
  spacing: (Spacing, Spacing),
) {
  set_time_limit(10m)
  var reef = Reef(seed, F32(shape) / 100)
  side = vec2(F32(corner % 2), F32(corner / 2))
  heart = side * (reef.size - vec2(24, 24)) + vec2(12, 12)
  inward = (vec2(1, 1) - side * 2) * vec2(F32(spacing.0), F32(spacing.1))

  // With no other sponges, the shoal comes to these soon.
  for sponge in copy reef.sponges { reef.uproot(sponge.id) }
  for step in [vec2(0, 0), vec2(1, 0), vec2(0, 1)] { reef.plant(heart + inward * step) }
  for _ in 0..60 * 60 { _ = step_by_the_rules(edit reef) }
}

// A viewer who's busy with crumbs, and drops most of them where some fish will notice.
type Feeding = by_a_fish(which: u8, x: Offset, y: Offset) | at(Place) | other(Whim)

test "the rules hold while crumbs are dropped, whatever else the viewer does" (
  seed: u8,
  is_racing: Bool,
  feedings: [(Feeding, u8); 16],
) {
  set_time_limit(10m)
  var reef = if is_racing { round.racing(seed) } else { Reef.lived_in(seed, 1.6) }
  for (feeding, ticks) in feedings {
    match feeding {
      :by_a_fish(which, x, y) =>
        drop_by_the_rules(edit reef, reef.shoal.fish[which % 30].at + vec2(F32(x), F32(y)) * 2)
      :at(place) => drop_by_the_rules(edit reef, place.on(reef))
      :other(whim) => meddle_by_the_rules(edit reef, whim)
    }

    for _ in 0..ticks { _ = step_by_the_rules(edit reef) }
  }
}

test "the rules hold through three minutes of crumbs all over the reef, and many are eaten" {
  set_time_limit(10m)
  var reef = Reef.lived_in(1, 1.6), luck = Dice(1), eaten = 0, concluded = 0
  for tick in 0..3 * 60 * 60 {
    if tick % 60 == 0 {
      drop_by_the_rules(edit reef, luck.place(vec2(-5, -5), vec2(165, 105)))
    }

    _ = step_by_the_rules(edit reef)
    eaten += reef.shoal.events.count(event => event is :ate_crumb(_, _))
    concluded += reef.shoal.events.count(event => event is :concluded(_, _))
  }

  expect eaten > 40 and concluded > 10
}

// A drop adds one crumb unless there's a lump there. It only stops fish that lose their crumb.
fn drop_by_the_rules(edit reef: Reef, wanted: Vec2) {
  (before, score) = (copy reef.shoal, reef.score())
  at = vec2(wanted.x.clamp(0, reef.size.x), wanted.y.clamp(0, reef.size.y))
  is_free = reef.lumps().all(one => one.gap_to(at) >= 0.5)
  expect reef.drop_crumb(wanted) == is_free

  all = before.crumbs.lying.map(crumb => crumb.at) + (if is_free { [at] } else { [] })
  expect crumbs.crumbs_on(reef) == all[max(all.size - 5, 0)..]
  expect reef.shoal.society == before.society and reef.score() == score
  for one in before.fish {
    expect reef.shoal.fish[one.id]
      == (if has_lost_crumb(one, reef) { Fish { ..one, activity: :cruising } } else { one })
  }
}

fn has_lost_crumb(one: Fish, reef: Reef) -> Bool {
  one.activity is :fetching(crumb) and not reef.shoal.crumbs.lying.has(crumb)
}

test "the rules hold through five minutes of a frogfish's hunting" {
  set_time_limit(10m)
  var reef = Reef(1, 1.6), lessons = List<Source>()
  for _ in 0..5 * 60 * 60 { lessons.append(step_by_the_rules(edit reef)) }
  expect reef.hunter.meals >= 2
  expect lessons.count(source => source is :inspected) > 20
  expect lessons.count(source => source is :saw_react(_)) > 200
  expect lessons.count(source => source is :saw_caught(_)) > 2
}

// The viewer changes no rating and teaches nothing. Only a lump that goes or moves is forgotten.
fn meddle_by_the_rules(edit reef: Reef, whim: Whim) {
  (before, swimmers) = (copy reef.shoal.society, copy reef.shoal.fish)
  var gone = List<LumpId>()
  match whim {
    :plant(place) => reef.plant(place.on(reef)) catch _ {}
    :uproot(which) => {
      chosen = reef.lumps()[which % reef.lumps().size]
      if reef.exposed().any(one => one.id == chosen.id) {
        gone.push(chosen.id)
        reef.shoo(chosen.id)
      } else if chosen.id != frogfish.id {
        gone.push(chosen.id)
        reef.uproot(chosen.id)
      }
    }
    :start_round(seed) => {
      gone = reef.lumps().map(one => one.id).filter(id => id != 0)
      reef.start_round(seed)
    }
    :lead(place) => {
      (hunter, wanted) = (copy reef.hunter, place.on(reef))
      goal = wanted.max(vec2(12, 12)).min(reef.size - vec2(12, 12))
      reef.lead_frogfish(wanted)
      if hunter.goal is none and (goal - hunter.at).length() <= 4.7 {
        expect reef.hunter == hunter and reef.shoal.society == before
      } else {
        expect reef.hunter.goal == goal
        gone.push(0)
      }
    }
    :watch => {}
  }

  for one in swimmers {
    is_sent_home = one.activity is :inspecting(target) and gone.has(target)
    is_unsheltered = one.activity is :grazing(meal) and gone.has(meal.shelter)
    expected = if is_unsheltered or has_lost_crumb(one, reef) {
      Fish { ..one, activity: :cruising }
    } else {
      one
    }

    expect is_sent_home or reef.shoal.fish[one.id] == expected
  }

  after = reef.shoal.society
  expect after.records == before.records
  for a in 0..shoal_size {
    for b in 0..shoal_size { expect after.bond(a, b) == before.bond(a, b) }
    for subject in 0..most_lumps {
      expect after.belief(a, subject)
        == (if gone.has(subject) { none } else { before.belief(a, subject) })
    }
  }
}

// Returns the source of each belief that was gained or renewed.
fn step_by_the_rules(edit reef: Reef) -> List<Source> {
  var before = copy reef.shoal
  settled = reef.lumps().filter(one => one.is_still).map(one => one.id)
  reef.step()
  expect_careful_bites(before, reef)
  expect_fair_crumbs(before, reef)
  expect_fair_ratings(before, reef.shoal)
  expect_inspections_remembered(before, reef.shoal)
  expect_willing_pairs(before, reef.shoal)
  expect_wary_inspectors(reef)
  for id, one in reef.shoal.fish {
    expect one.id == id and one.at.is_finite()
    expect (one.activity is :inspecting(_)) == reef.shoal.society.is_paired(one.id)
  }

  // A frogfish sets off before any fish thinks, which frees its inspectors to look around.
  for one in reef.lumps() {
    if settled.has(one.id) and not one.is_still { before.lose_track_of(one.id) }
  }

  expect_earned_beliefs(before, reef)
}

fn was_caught(group: Shoal, id: FishId) -> Bool {
  group.events.any(event => event is :caught(victim, _) and victim == id)
}

// A bite is taken within the eater's reach, in a trusted lump's shelter, and never within 9 of any
// other kind. A catch can change the eater's mind in the same tick, so that tick is left out.
fn expect_careful_bites(before: Shoal, reef: Reef) {
  if reef.shoal.events.any(event => event is :caught(_, _)) { return }
  for event in reef.shoal.events {
    :bit(eater, at) = event else continue
    expect (before.fish[eater].at - at).length() < 3
    trusted = reef.lumps().filter(other => reef.shoal.society.verdict(eater, other.id) == :harmless)
    expect trusted.any(other => other.gap_to(at) < 13)
    expect reef.lumps()
      .all(other => trusted.any(one => one.id == other.id) or other.gap_to(at) >= 9)
  }
}

// A crumb only goes if it's 20 seconds old, is under a lump, or is eaten by one fish that swam to
// it with no doubts about any lump within 9. A catch can change that fish's mind in the same tick.
fn expect_fair_crumbs(before: Shoal, reef: Reef) {
  (after, lumps) = (reef.shoal, reef.lumps())
  fresh = before.crumbs.lying.filter(
    crumb => after.ticks - crumb.dropped_at < 1200 and lumps.all(one => one.gap_to(crumb.at) >= 0.5)
  )

  var eaten = List<Crumb>()
  for event in after.events {
    :ate_crumb(id, at) = event else continue
    :fetching(crumb) = before.fish[id].activity else panic("it wasn't going for one")
    expect crumb.at == at and fresh.has(crumb) and not eaten.has(crumb)
    expect after.fish[id].distance_to(at) < 3 and after.fish[id].distance_to(before.fish[id].at) < 1
    expect after.fish[id].belly == 1
    expect after.events.any(other => other is :caught(_, _))
      or lumps.all(one => one.gap_to(at) >= 9 or after.society.verdict(id, one.id) == :harmless)
    eaten.push(crumb)
  }

  expect after.crumbs.lying == fresh.filter(crumb => not eaten.has(crumb))
  for one in after.fish {
    is_fed = after.events.any(
      event => event is :ate_crumb(id, _) | :bit(id, _) | :joined(id) and id == one.id
    )

    expect is_fed or one.belly <= before.fish[one.id].belly
    :fetching(crumb) = one.activity else continue
    expect after.crumbs.lying.has(crumb)
    expect one.distance_to(crumb.at) <= 19 or before.fish[one.id].activity == one.activity
  }
}

// A rating moves only as the two finish an inspection, and never up for one that balked.
fn expect_fair_ratings(before: Shoal, after: Shoal) {
  for a in before.fish {
    for b in before.fish {
      (was, now) = (before.society.rating(a.id, b.id), after.society.rating(a.id, b.id))
      if was == now or was_caught(after, a.id) or was_caught(after, b.id) { continue }

      expect a.activity is :inspecting(_) and a.activity == b.activity
      expect after.events.any(event => {
        event is :concluded(_, ended)
          and [ended.mover, ended.waiter].any(
            one => one.fish == b.id and (one.balks == 0 or now < was)
          )
      })
    }
  }
}

// Two fish that finish an inspection both remember it, unless one is caught.
fn expect_inspections_remembered(before: Shoal, after: Shoal) {
  for event in after.events {
    :concluded(_, ended) = event else continue
    if after.events.any(other => other is :caught(id, _) and ended.includes(id)) { continue }
    for (rater, rated) in [(ended.mover, ended.waiter), (ended.waiter, ended.mover)] {
      expect after.society.bond(rater.fish, rated.fish)
        == before.society.bond(rater.fish, rated.fish)
          .after(rated.conduct(), ended.outcome == :judged(:dangerous))
    }
  }
}

// Just its two members are out at a pair's lump, and each was hungry enough to put up with the
// other.
fn expect_willing_pairs(before: Shoal, after: Shoal) {
  for target, pair in after.society.pairs {
    (a, b) = (pair.mover.fish, pair.waiter.fish)
    out = after.fish.filter(one => one.activity == :inspecting(target)).map(one => one.id)
    expect out == [min(a, b), max(a, b)]
    if before.society.pairs.get(target) is some(was) and was.includes(a) and was.includes(b) {
      continue
    }

    for (chooser, partner) in [(a, b), (b, a)] {
      expect F32(before.society.rating(chooser, partner)) > before.fish[chooser].belly * 85 - 71
    }
  }
}

// A fish that's taking turns is on the reef. It's never over a lump that it doesn't trust, nor near
// one that's walking.
fn expect_wary_inspectors(reef: Reef) {
  for one in reef.shoal.fish {
    :inspecting(target) = one.activity else continue
    if reef.shoal.outings.get(target)?.move is none { continue }
    expect 0 <= one.at.x <= reef.size.x and 0 <= one.at.y <= reef.size.y
    for other in reef.lumps() {
      if reef.shoal.society.verdict(one.id, other.id) == :harmless { continue }
      expect other.gap_to(one.at) > (if other.is_still { 0 } else { 7 })
    }
  }
}

// Every belief either just grew older, or can be traced to something that happened in this tick.
fn expect_earned_beliefs(before: Shoal, reef: Reef) -> List<Source> {
  var lessons = List<Source>()
  lumps = reef.lumps()
  for pupil in before.fish {
    for subject in 0..most_lumps {
      now = reef.shoal.society.belief(pupil.id, subject)
      is_there = lumps.any(one => one.id == subject and one.is_still)
      if not is_there or was_caught(reef.shoal, pupil.id) {
        expect now is none
      } else if now != remembered(before, pupil.id, subject) {
        learned = now else panic("a belief was lost before its time")
        expect is_earned(learned, pupil, subject, before, reef)
        lessons.push(learned.source)
      }
    }
  }

  lessons
}

// What the fish would believe after the next tick, if it learned nothing.
fn remembered(group: Shoal, id: FishId, subject: LumpId) -> Belief? {
  held = try group.society.belief(id, subject)
  if (group.ticks + 1) % 60 != 0 { return held }
  if held.seconds_left == 1 { return none }
  Belief { ..held, seconds_left: held.seconds_left - 1 }
}

fn is_earned(learned: Belief, pupil: Fish, subject: LumpId, before: Shoal, reef: Reef) -> Bool {
  // No sponge is ever feared, and nor is a frogfish that still passes for one.
  if learned.verdict == :dangerous and reef.sponges.any(one => one.id == subject) { return false }

  match learned.source {
    :inspected => pupil.activity == :inspecting(subject) and reef.shoal.events.any(event => {
      event is :concluded(target, ended)
        and target == subject
        and ended.includes(pupil.id)
        and ended.outcome == :judged(learned.verdict)
        and [ended.mover, ended.waiter].all(
          one => is_at_pace(before.fish[one.fish], one.pace, subject, reef)
        )
    })
    :saw_react(reactor) => {
      teacher = before.fish[reactor]
      is_shown = match teacher.activity {
        :grazing(meal) => meal.shelter == subject and learned.verdict == :harmless
        :bolting(fright) => fright.threat == subject and learned.verdict == :dangerous
        else => false
      }

      is_shown
        and (teacher.at - pupil.at).length() <= 19
        and pupil.activity is not :inspecting(_) | :caught(_)
        and remembered(before, reactor, subject) is some(known)
        and (known.verdict, known.seconds_left) == (learned.verdict, learned.seconds_left)
    }
    :saw_caught(victim) => learned.verdict == :dangerous
      and reef.shoal.events.has(:caught(victim, subject))
      and reef.lumps()
        .any(one => one.id == subject and reef.shoal.fish[victim].distance_to(one.at) < 16)
      and (reef.shoal.fish[victim].at - reef.shoal.fish[pupil.id].at).length() <= 19
  }
}

// A fish starts 16.3 from the lump's edge, and each pace takes it 1.7 closer.
fn is_at_pace(one: Fish, pace: Int, subject: LumpId, reef: Reef) -> Bool {
  reef.lumps().any(target => {
    target.id == subject and (target.gap_to(one.at) - (16.3 - F32(pace) * 1.7)).abs() < 0.8
  })
}
