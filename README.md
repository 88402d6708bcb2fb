# Is That Rock Alive

A reef seen from above, where one of the sponges is a frogfish. Thirty little fish can't feed by a
lump until somebody has checked it, so they edge up to each one in pairs, by turns, and remember
which partners hung back. Gold threads brighten between those that trust each other, and clearings
of sand spread around the lumps that they judge harmless. Sometimes they judge wrong.

- **Drag** to walk the frogfish. Left still, it takes a neighbor's color, and it hides best between
  two sponges. If a pair stops short and is fooled, it waits for the grazers and waves its lure.
  Left to itself, it hunts on its own.
- **Tap** the floor to plant a sponge, or a sponge to pull it up.
- **Tap a fish** to follow it, and see whom it trusts, whom it resents and what it believes.
- The buttons find the frogfish, list the shoal, pause, hurry, and open a field guide with the keys.

It's written in Stet, and needs a browser with WebGPU.

    stet run      # serves it at http://127.0.0.1:8080
    stet prove    # proves the claims
    stet test     # runs the tests, some of them in Chromium

## The rules

Ratings, pairs and beliefs are whole numbers and cases in site/src/rules. The simulation keeps one
`Society`, and can only edit it through its methods. The proofs are about those methods. That the
simulation calls them at the right moments, and for the right fish, is only tested.

**A fish rates a partner only from inspections they shared, and hanging back never improves that
rating.** This is proved. Every fish starts as a stranger. A rating changes only when those two
finish an inspection together, or when a stranger takes the place of one of them. It falls for a
partner that hung back, even one that then caught up, and rises for one that kept up, until it
reaches -100 or 100. To hang back is to let a turn pass when you aren't in the lead.

**Every pair has exactly two members, who both accepted.** This is proved. A pair forms just when
two different fish are both free, each rates the other at its own standard or better, and nobody else
is at that lump. No fish is in two pairs. Of the willing fish that it asks, a fish picks the one that
it rates highest. Which fish it asks, and how hunger sets a standard, are only tested.

**No fish knows what a lump is without inspecting it or seeing another's reaction.** It's proved that
a belief comes only from the fish's own inspection, from the reaction of a fish that holds that
belief, or from seeing a fish caught, and that hearsay is no fresher than its source. That the
watcher was really in sight of a reaction or a catch is only tested. So is that the shoal treats a
frogfish exactly like a sponge until a pair is close enough to tell.

**Inspectors advance by turns.** It's proved that turns alternate, that no lump is judged harmless
before the fifth of eight paces, that a sponge never raises the alarm, and that a frogfish never
fools a pair that goes all the way. That the fish really swim those paces is only tested.

**A fish doesn't feed near a lump that it hasn't judged harmless.** It's proved that the check for
this refuses every such place. That each bite passes the check is only tested, on whole reefs with a
viewer who plants, uproots and leads at random.

The proofs are about calls that return. Motion, courage, hunting, the page and the picture are only
tested. site/src/app.tests looks in the picture for weed, sand, sponges, corals, each kind of fish,
threads, grudges, beads, stepping stones, and the frogfish with its lure and its strike. Nothing
checks the sparks, the dust or the starfish, and the frame rate hasn't been measured on a real GPU.

## Where the brief was silent

- A verdict is forgotten after 70 seconds, and at once if the lump moves. Ratings never fade.
- A frogfish that's walking is given a wide berth, but teaches the fish nothing.
- Conduct counts double when the lump is unmasked as the frogfish. Nobody is rated for an inspection
  that's called off, as when the lump walks away.
- A pair that keeps together always escapes a strike. A leader left two paces ahead may not.
- The reef takes the window's shape when the page loads, and opens two minutes into its story. It
  starts paused for anyone who has asked for reduced motion.

## The code

| In site/src | |
|-|-|
| rules/ | Trust, inspections and beliefs, with their claims. Start with society.stet |
| life/ | The simulation, on the CPU. Start with reef.stet |
| paint/ | The shaders. Start with scene.stet |
| page/ | The journal, the fish's card, the roster, the guide and the keys |
| stage.stet | The page's state, and the loop that steps and draws |

The page uses Stet's look, icons, dialogs, toasts, tooltips, shortcuts, data table and gestures. It
leaves out extra/zoomable, since a drag here leads the frogfish and can't also pan, and a close-up is
drawn by the shaders at full sharpness.
