# Is That Rock Alive

A reef seen from above, where one of the sponges is a frogfish. Thirty little fish can't feed by a
lump until somebody has checked it, so they edge up to each one in pairs, by turns, and remember
which partners hung back. Gold threads brighten between those that trust each other, and clearings
of sand spread around the lumps that they judge harmless. Sometimes they judge wrong.

- **Drag** to walk the frogfish. Left still, it takes a neighbor's color, and it hides best between
  two sponges. If a pair stops short and is fooled, it waits for the grazers and waves its lure.
  Left to itself, it hunts on its own.
- **Tap** the floor to plant a sponge, or a sponge to pull it up.
- **Tap a fish** to follow it, and see whom it trusts, whom it resents and what it believes.
- **Hold** a press on open floor, or press C, to drop a crumb for the fish.
- **Hide wild frogfish**, or press W, to race the shoal to find three of them among ten new lumps.
- The other buttons find your frogfish, list the shoal, pause, hurry, and open a field guide with
  the keys.

It's written in Stet, and needs a browser with WebGPU.

    stet run      # serves it at http://127.0.0.1:8080
    stet prove    # proves the claims
    stet test     # runs the tests, some of them in Chromium

## The race

A round clears the reef of sponges and wild frogfish, regrows the weed, and spreads ten new lumps.
Three are hidden wild frogfish, which pass for sponges in every way but two: each opens its eyes for
half a second every 3 to 6 seconds, and waves its lure when yours would. It only shows to a pair at
the eighth pace, and it hunts as yours does.

You find one by trying to pull it up, and the shoal finds one when a pair unmasks it or it swallows
a fish. Pulling up one of the round's seven sponges is a miss. A found one drops its disguise, and
sets off at once if you found it, or else after 16 seconds or at a tap. It's off the reef within a
minute, and holds one of the 15 places for sponges until then. When none is hidden the score
freezes, and you win if your finds outnumber the shoal's finds and your misses together. The
hint then says how to race again.

## Crumbs

A press that's held on open floor for half a second, without dragging, drops a crumb there, or at
the nearest place on the reef if it's beyond the edge. One that's held on a lump or a fish is still
a tap. C drops a crumb at the middle of the window, unless a lump is there. Both work in a pause.

A crumb tempts cruising and grazing fish within 19 of it, hungry or not, and each goes for the
nearest that tempts it. The first to get there eats it, which fills its belly. **A crumb doesn't
tempt a fish if it's within 9 of a lump that the fish hasn't judged harmless,** since no fish feeds
there.

A crumb stays where it fell, and dissolves after 20 seconds of the reef's time. There are five at
most, and a sixth replaces the oldest. One is lost when a lump is planted on it or walks over it,
and a new round clears them all. Crumbs take none of the places for sponges, and never score.

## The rules

Ratings, pairs and beliefs are whole numbers and cases in site/src/rules, kept in a `Society`. One
layer of proofs says what each of its methods does. A second, in site/src/life, says when the
simulation may call them, and for which fish. The claims at the top of site/src/app.stet have the
compiler refuse any other call that would pair, take a turn, teach, replace a fish, clear a record,
bite, or drop or eat a crumb.

**A fish rates a partner only from inspections they shared, and hanging back never improves that
rating.** This is proved. Every fish starts as a stranger. A rating changes only when those two
finish an inspection together, or when one of them is caught and a stranger takes its place. It
falls for a partner that hung back, even one that then caught up, and rises for one that kept up,
until it reaches -100 or 100. To hang back is to let a turn pass when you aren't in the lead. How
far it moves is only tested.

**Hanging back never raises a fish's reputation, keeping up never lowers it, and nothing else
changes it.** A reputation is the sum of the ratings from all of a fish's partners, living or
swallowed. A swallowed partner's rating and counts stay as they last stood, with the fatal
inspection included, and a newcomer starts at 0, 0 and 0. It's proved that a fish's record moves
only when it finishes an inspection, and then by just as much as its partner's opinion of it, until
it's cleared for a newcomer. That it's only cleared once the fish has been swallowed, and that the
roster's row shows it, are only tested.

**What the roster keeps of a swallowed fish never sways a living one.** The compiler refuses any
call but the roster's that asks for a record's figures. That records make no difference in any other
way is only tested, on two reefs side by side, one of which has them wiped. Cards, threads and "Best
friend" show only the living.

**Every pair has exactly two members, who both accepted.** This is proved. A pair forms only when
one is proposed, and a proposal succeeds just when two different fish are both free, nobody else is
at that lump, and each rates the other at its own standard or better. Neither the asker nor the
asked ever goes with a partner that it rates lower than its hunger demands. No fish is in two pairs.
A pair ends only when it finishes, is called off, or loses its lump or a fish, and that leaves every
other pair as it was. Of the willing fish in a list, the one that's picked is the one that the asker
rates highest. These are only tested: which fish go in that list, that the one picked is the one
proposed, how much a hunger demands, when an outing is called off, and that the two fish seen
swimming out are the pair's members.

**No fish knows what a lump is without inspecting it or seeing another's reaction.** It's proved
that:

- A belief comes only from the fish's own inspection, from seeing a fish caught, or from a fish that
  holds it and is showing it, by feeding if it's "harmless" and by fleeing if it's "dangerous". The
  watcher is within 19 of that fish, and hearsay is no fresher than its source.
- Each of the society's seconds ages every belief, and one that isn't renewed is gone after 70.
  That such a second passes every 60 ticks is only tested.
- A lump is forgotten when it's pulled up or sets off, and no fish goes on inspecting it or grazing
  by it. The frogfish's own step and its hunting never move it once it has settled. No two lumps
  share a number.
- What a lump really is only gets looked at in a real pair's turn. It's sealed, so code outside
  inspection.stet can't read it or compare it. Until a pair is close enough to tell, a turn at a
  frogfish ends just as it would at a sponge.
- The reef and the hunting code do know the frogfish. In a tick with no catch, they change nothing
  in the shoal themselves, but for having it forget a lump that sets off.

A lump also has a number, a place in a list, a size and perhaps a lure, which the shoal's code can
read. It's only tested that the number, the place and the frogfish's exact size make no difference,
and that a lure means nothing to a fish that hasn't judged the lump. Fish do see that a lump is
walking, and one that's fooled goes for the lure.

**Inspectors advance by turns.** It's proved that turns alternate, that no lump is judged harmless
before the fifth of eight paces, that a sponge never raises the alarm, and that a frogfish raises it
just when a fish reaches the pace at which it shows, so it never fools a pair that goes all the way.
A turn counts only once both fish are within 0.6 of their stations. Where those stations lie, that
they're clear of other lumps, and that the reef hands over each sponge as a sponge, are only tested.

**Every turn of an inspection is taken on the reef.** It's proved that a pair only sets out along
lanes whose every station is on the reef, with that 0.6 to spare. A sponge that's hemmed in waits
until there's such a way. That the lanes then stay put, that the fish stay on the reef between
stations, and that sponges packed in a corner do get inspected, are only tested.

**A fish doesn't feed near a lump that it hasn't judged harmless.** It's proved that every bite of
weed is within 13 of a lump that the eater trusts, and that no weed or crumb is eaten within 9 of
any other in the list that it's given. That the list has every lump, that the fish is where it
bites, and that fish do get to feed, are only tested.

**Nothing tells a hidden frogfish from a sponge, but its eyes, its lure and the fish that go for
that.** The reef lists it as a sponge, so the same code names it and draws it. Which sponges are
alive is private to round.stet, and the compiler refuses any call that asks, except to list the
shoal's lumps, to draw eyes and lures, or to pull one up. It's proved that a hidden one never moves,
that its lump differs from the sponge's only in its lure and in showing at the eighth pace, and that
the painter only hears of it while its eyes are open or its lure is out. These are only tested: that
a round goes just as it would with ten real sponges until a lure comes out or one is found, that no
place, color or size is alive more often than another, and when and how the eyes open.

**Each wild frogfish is found once at most, so hidden, yours and the shoal's add up to three.** This
is proved, and so is that the score is frozen once none is hidden, and who has then won. It's proved
that pulling at a lump is your find just if it's hidden, and a miss just if it's on the round's list
of real sponges while any is hidden. These are only tested: that the list starts as the seven, that
a tap pulls at the right lump, when the shoal scores, that the heading shows the score, and that a
found one waits 16 seconds and is gone within a minute.

**Starting a round, a find of yours and a miss never change a rating or a record, or give any fish a
verdict.** This is proved, as is that a new round leaves no verdict, pair or grazer at any lump but
your frogfish.

**Each crumb is eaten once at most, by one fish that has really swum to it.** It's proved that only
a crumb that's there can be eaten, that it's then gone for good, and that it fills the belly of just
one fish, which was going for it and has its mouth within 1 of it. It's also proved that there are
five at most, and that none ever moves. These are only tested: that the fish got there by swimming,
where its mouth is, which fish are tempted and by which crumb, and when a crumb is replaced, lost or
dissolved.

**Dropping or eating a crumb never changes a rating or a record, or breaks up a pair.** This is
proved, as is that neither changes a belief or draws away a fish that's inspecting or bolting, and
that a drop leaves the lumps and the score alone.

**Until a crumb is dropped, the reef's story is just as it was before there were crumbs.** It's
proved that the step in which fish are tempted and fed changes nothing while there's no crumb and no
fish is going for one. That the whole story is the same is only tested, against figures that were
taken from the older program.

**Where the proofs stop.** They take the code's own measure of distance on trust. Nor do they rule
out code that puts back an earlier copy of the society. So site/src/life/whole_reef.tests runs whole
reefs under a viewer who plants, uproots, leads, drops crumbs and starts rounds at random. At every
tick it traces each belief to its source, checks each rating, pair, bite and crumb, and checks that
a finished inspection is remembered. In a race it also keeps a score of its own.

The proofs are about calls that return. Motion, courage, most of hunting, the sponges' names, the
tags, the turning of the reef, the page and the picture are only tested. site/src/app.tests looks in
the picture for weed, sand, sponges, corals, each kind of fish, threads, grudges, beads, stepping
stones, and the frogfish with its lure and its strike, site/src/race.tests for a wild one's eyes,
lure and walk, and site/src/feeding.tests for crumbs. Those tests follow one seeded story, so a
change to the simulation can upset them. Sparks and dust are only tested for where they're put, and
starfish not at all. The frame rate hasn't been measured on a real GPU, nor a held press tried on a
real phone.

## Where the brief was silent

- A verdict is forgotten after 70 seconds. The whole shoal forgets the frogfish as soon as it sets
  off, whether they see it go or not. Ratings never fade.
- A fish holds off inspecting a lump while any other is feeding by it or fleeing it, even out of
  sight. That doesn't tell it what the lump is.
- A settled frogfish ignores being led to a place under its own body, judged once that place is
  brought within the reef. It's proved that such a lead changes nothing, so it keeps its disguise,
  its verdicts, its grazers and any pair at it, and that any other lead sets it off.
- A frogfish that's walking is given a wide berth, but teaches the fish nothing.
- A pair won't swim lanes that cross another lump, unless both think that one harmless. It's called
  off if a lump walks up to its lanes, or is planted in them.
- Conduct counts double when the lump is unmasked as the frogfish. Nobody is rated for an inspection
  that's called off, as when the lump walks away.
- A pair that keeps together always escapes a strike. A leader left two paces ahead may not. It's
  proved that the frogfish only catches a leader whose partner hung back, or a fish that's grazing
  in its shelter.
- A fish that changes its mind while it's still fleeing teaches nobody until it has calmed down.
- Sponges that share a color are "left", "middle" and "right", or "upper", "middle" and "lower" if
  their centers are spread more in height than in width. That goes by the window, and a tie goes by
  the other direction. A frogfish only counts if it's wild and hidden. A line in the journal keeps
  the words it had.
- A pair's name tag shows once both have reached their lanes. It's hidden while it would overlap the
  heading, the buttons, the journal or the card.
- The roster shows the shoal as it was when it was opened. Choosing a fish that has been eaten since
  says so, and turns to the frogfish, or to the whole reef if a wild one ate it. A fish that's
  caught keeps its row until the newcomer arrives.
- A found frogfish that's still waiting shows to a pair from the second pace. It goes on hunting, so
  it may yet take a grazer that trusts it, which scores nothing more.
- A found frogfish makes for the nearest edge, and clambers over whatever hems it in. A tap on one
  that's already walking does nothing, and U passes over it. Yours walks around it.
- A round's lumps stand at least 28 from the reef's ends and 21 from its sides, so that a phone's
  heading and journal don't cover their eyes. There are two of each color.
- A crumb falls after half a second, under the finger and while that's still down. Dragging on from
  there walks the frogfish, and a second finger calls off the hold. A press that's held on a fish or
  a lump taps that one when it's let go, even if it has moved off.
- A crumb may lie at the reef's very edge. It can't lie within half a unit of a lump, where a tap
  would hit that lump.
- A fish that's going for a crumb turns to a nearer one, and doesn't give up if a detour takes it
  beyond 19. It swims over lumps that it trusts, and around others. It still watches and takes
  fright, but isn't asked to inspect, and teaches nobody. If two get there in the same tick, the
  nearer eats.
- The heading tells of your frogfish's cover as soon as a sponge comes or goes, even during a pause.
- The reef takes the window's shape when the page loads, and opens two minutes into its story. It
  starts paused for anyone who has asked for reduced motion.
- Whenever turning the reef a quarter would show it larger, it's shown turned clockwise, and its
  story goes on. Words stay upright, and taps, drags and arrow keys go where they point on the
  screen. In a window under 500 high, the journal shows only its newest line.

## The code

| In site/src | |
|-|-|
| rules/ | Trust, records, inspections, beliefs and the score, with their claims. Start with society.stet |
| life/ | The simulation, on the CPU. Start with reef.stet, for the race round.stet, and for crumbs fetching.stet |
| paint/ | The shaders. Start with scene.stet |
| page/ | The journal, the fish's card, the roster, the guide and the keys |
| lens.stet | Which part of the reef the window shows, and which way up |
| stage.stet | The page's state, and the loop that steps and draws |

The page uses Stet's look, icons, dialogs, toasts, tooltips, shortcuts, data table and gestures. It
leaves out extra/zoomable, since a drag here leads the frogfish and can't also pan, and a close-up
is drawn by the shaders at full sharpness. Gestures has no long press, so stage.stet times the hold.