# Is That Rock Alive

A reef seen from above, where one of the sponges is a frogfish. Thirty little fish can't feed by a
lump until somebody has checked it, so they edge up to each one in pairs, by turns, and remember
which partners hung back. Gold threads brighten between those that trust each other, and clearings
of sand spread around the lumps that they judge harmless. Sometimes they judge wrong.

- **Drag** to walk the frogfish. Left still, it takes a neighbor's color, and it hides best between
  two sponges. If a pair stops short and is fooled, it waits for the grazers and waves its lure.
  Left to itself, it hunts on its own.
- **Tap** the floor to plant a sponge, or a sponge to pull it up.
- **Tap a fish** to follow it, and see whom it trusts, whom it resents and what it believes.
- **Hold** a press on open floor, or press C, to drop a crumb for the fish.
- **Hide wild frogfish**, or press W, to race the shoal to find three of them among ten new lumps.
- The other buttons find your frogfish, list the shoal, pause, hurry, and open a field guide with
  the keys.

It's written in Stet, and needs a browser with WebGPU.

    stet run      # serves it at http://127.0.0.1:8080
    stet prove    # proves the claims
    stet test     # runs the tests, some of them in Chromium

## The race

A round clears the reef of sponges and wild frogfish, regrows the weed, and spreads ten new lumps.
Three are hidden wild frogfish, which pass for sponges in every way but two: each opens its eyes for
half a second every 3 to 6 seconds, and waves its lure when yours would. It only shows to a pair at
the eighth pace, and it hunts as yours does.

You find one by trying to pull it up, and the shoal finds one when a pair unmasks it or it swallows
a fish. Pulling up one of the round's seven sponges is a miss. A found one drops its disguise, and
sets off at once if you found it, or else after 16 seconds or at a tap. It's off the reef within a
minute, and holds one of the 15 places for sponges until then. When none is hidden the score
freezes, and you win if your finds outnumber the shoal's finds and your misses together. The
hint then says how to race again.

## Crumbs

A press that's held on open floor for half a second, without dragging, drops a crumb there, or at
the nearest place on the reef if it's beyond the edge. One that's held on a lump or a fish is still
a tap. C drops a crumb at the middle of the window, unless a lump is there. Both work in a pause.

A crumb tempts cruising and grazing fish within 19 of it, hungry or not, and each goes for the
nearest that tempts it. The first to get there eats it, which fills its belly. **A crumb doesn't
tempt a fish if it's within 9 of a lump that the fish hasn't judged harmless,** since no fish feeds
there. So a fish that's wary of a lump leaves a crumb beside it alone.

A crumb stays where it fell, and dissolves after 20 seconds of the reef's time. There are five at
most, and a sixth replaces the oldest. One is lost when a lump is planted on it or walks over it,
and a new round clears them all. Crumbs take none of the places for sponges, and never score.

## The rules

Each rule says which part of it is proved, and which is only tested. The gaps that several rules
share are under "Where the proofs stop". For scale, a fish is about 4 long. A distance from a lump
is measured from its edge.

### Trust and pairs

**A fish rates a partner only from inspections they shared, and hanging back never improves that
rating.** To hang back is to let a turn pass when you aren't in the lead.

- Proved: every fish starts as a stranger. A rating changes only when those two finish an inspection
  together, or when one of them is caught and a stranger takes its place. It falls for a partner
  that hung back, even one that then caught up, and rises for one that kept up, until it reaches
  -100 or 100.
- Only tested: how far it moves.

**Hanging back never raises a fish's reputation, keeping up never lowers it, and nothing else
changes it.** A reputation is the sum of the ratings from all of a fish's partners, living or
swallowed. With the counts of times that it kept up and hung back, that's the fish's record. A
swallowed partner's share stays as it last stood, with the fatal inspection included, and a newcomer
starts at 0, 0 and 0.

- Proved: until it's cleared for a newcomer, a record changes only when its fish finishes an
  inspection, and by just as much as the partner's opinion does.
- Only tested: that it's cleared only once the fish has been swallowed.

**What the roster keeps of a swallowed fish never sways a living one.** Cards, threads and "Best
friend" show only the living.

- Proved: only the roster asks for a record's figures.
- Only tested: that a reef goes just the same with its records wiped.

**Every pair has exactly two members, who both accepted.** A fish accepts a partner that it rates
highly enough, and a hungrier fish is less choosy.

- Proved: a pair forms just when it's proposed, two different fish are free and accept each other,
  and no other pair is at that lump. No fish is in two pairs. A pair ends only when it finishes, is
  called off, or loses its lump or a fish, and that leaves the other pairs alone. Of the willing
  fish that it considers, the asker picks the one that it rates highest.
- Only tested: which fish it considers, that it proposes to the one that it picked, how choosy a
  hunger makes it, when a pair is called off, and that the two fish seen swimming out are the pair.

### Inspecting and feeding

**No fish knows what a lump is without inspecting it or seeing another's reaction.** Fish do see
that a lump is walking, and one that's fooled goes for the lure.

- Proved:
  - A fish gets a belief only by inspecting, by seeing a fish caught, or from a fish that holds that
    belief and shows it. Grazing shows "harmless", and fleeing shows "dangerous". The watcher is
    within 19 of the fish that it sees, and hearsay is no fresher than its source.
  - A belief that isn't renewed is gone after 70 seconds.
  - A lump is forgotten when it's pulled up or sets off, and no fish goes on inspecting it or
    grazing by it. Once the frogfish has settled, neither waiting nor hunting moves it. No two lumps
    share a number, so what's known of one isn't taken for another.
  - What a lump really is gets looked at only in a real pair's turn. Until the pair is close enough
    to tell, a turn at a frogfish ends just as it would at a sponge.
  - The code that knows the frogfish doesn't tip the shoal off. Unless there's a catch, all it does
    to the shoal is to have it forget a lump that sets off.
- Only tested: that the fish can't spot a frogfish by its number, its place in their list of lumps
  or its exact size, that a lure means nothing to a fish that hasn't judged the lump, and that the
  fish count their seconds at the reef's rate.

**Inspectors advance by turns.** Each swims along its own lane, which has a stepping stone for each
pace.

- Proved: turns alternate, and one counts only once both fish are within 0.6 of their stones. No
  lump is judged harmless before the fifth of eight paces. A sponge never raises the alarm. A
  frogfish raises it just when a fish reaches the pace at which its disguise fails, so it never
  fools a pair that goes all the way.
- Only tested: where the stones lie, and that they're clear of other lumps.

**Every turn of an inspection is taken on the reef.** A sponge that's hemmed in waits until there's
a way to it.

- Proved: a pair only sets out along lanes whose every stone is on the reef, with 0.6 to spare.
- Only tested: that the lanes then stay put, that the fish stay on the reef between stones, and that
  sponges packed in a corner do get inspected.

**A fish doesn't feed near a lump that it hasn't judged harmless.**

- Proved: no weed or crumb is eaten within 9 of such a lump, and every bite of weed is within 13 of
  a lump that the eater trusts.
- Only tested: that the fish is where it bites, and that fish do get to feed.

**A frogfish only catches a leader whose partner hung back, or a fish that's grazing by it.**

- Proved: whoever is caught is one of those two.
- Only tested: that the leader was inspecting this frogfish and not another, and that the fish was
  within its reach.

### The race

**Nothing tells a hidden frogfish from a sponge, but its eyes, its lure and the fish that go for
that.** The reef lists it as a sponge, so the same code names it and draws it.

- Proved: which lumps are alive is asked only to tell the shoal what it meets, to draw eyes and
  lures, or to pull one up. To the shoal, a hidden one differs from its sponge only in its lure and
  in showing at the eighth pace. The drawing code is told of it only while its eyes are open or its
  lure is out. It doesn't set off until it's found.
- Only tested: that the sponge that's drawn for it stays put, that a round goes just as it would
  with ten real sponges until a lure comes out or one is found, that no place, color or size is
  alive more often than another, and when and how the eyes open.

**Each wild frogfish is found once at most, so hidden, yours and the shoal's add up to three.**

- Proved: all of that. Pulling at a hidden one is your find, pulling at one of the round's real
  sponges is a miss while any is hidden, and no other pull scores. Once none is hidden, the score is
  frozen, and the winner is the one that "The race" says.
- Only tested: that the round's real sponges are just its seven, when the shoal scores, and that a
  found one waits 16 seconds and is gone within a minute.

**Starting a round, a find of yours and a miss never change a rating or a record, or give any fish a
verdict.**

- Proved: all of that, and that a new round leaves no verdict, pair or grazer at any lump but your
  frogfish.

### Crumbs

**Each crumb is eaten once at most, by one fish that has really swum to it.**

- Proved: only a crumb that's there can be eaten, and eating takes it away. That fills the belly of
  one fish, which was going for it and has its mouth within 1 of it. There are five crumbs at most,
  and none ever moves.
- Only tested: that the fish got there by swimming, where its mouth is, that the others that went
  for the crumb gain nothing, which fish are tempted and by which crumb, and when a crumb is
  replaced, lost or dissolved.

**Dropping or eating a crumb never changes a rating or a record, or breaks up a pair.**

- Proved: all of that. Neither changes a belief, or draws away a fish that's inspecting or bolting,
  and a drop leaves the lumps and the score alone.

**Until a crumb is dropped, the reef's story is just as it was before there were crumbs.**

- Proved: the step that tempts and feeds fish changes nothing while there's no crumb and no fish is
  going for one.
- Only tested: that the whole story is the same, against figures from the older program.

### Taps

**A tap acts on what the press began on, however long it lasts, and changes nothing on the reef if
that has gone. So a press that begins on a fish never plants or pulls up a sponge, and never
scores.**

- Proved: a press within 3.2 of any fish is on a fish, even over a lump, and a tap on a fish changes
  nothing on the reef. Nor does a tap on a lump that has gone. Nothing but a tap or the code for S
  and U plants or pulls up a single sponge.
- Only tested: that the page looks under the pointer as the press begins and keeps that answer,
  which fish or lump it is, that no later lump is taken for it, and what a tap does to the floor or
  to a lump that's still there.

### What stays in view

**Every catch can be read in the journal, if that's showing, and so can who hung back.** A catch's
line, and that of an inspection that it ends, are each held in turn for three seconds of your own
time, paused or hurried. Other lines may be skipped meanwhile, and then the journal catches up.

- Proved: the lines about catches take their turns in order, and a turn ends just when three seconds
  have been counted. The held line is always among those given to the page. A journal of one line is
  given that one, or the newest if none is held.
- Only tested: which lines are about catches, that the page counts your seconds and shows those
  lines, and that the card doesn't lie across them.

The rest of this section holds in any window of at least 640 by 360, either way up, and is only
tested.

**Once a close-up has settled, the fish that you're following is in view,** clear of the card, the
heading, the journal and the buttons. That takes two seconds. The close-up goes past the reef's edge
if it has to, and keeps up with a fish that's bolting or hurried.

**While the whole reef is shown, the heading, the journal and the buttons never cover the part of a
round's lump where eyes would be.** They keep to strips at the window's top and bottom. Where those
would still reach a place that a round may use, as when the window has changed shape, the reef is
shown a little smaller.

**No notice covers a button,** or the journal. Notices show at the top of the window, where they may
cover the heading, and not at all while the roster or the guide is open.

### Where the proofs stop

- **The proofs trust the list of lumps that the reef hands to the shoal.** It's only tested that
  every lump is in it, each sponge as a sponge and each frogfish as a frogfish.
- **They don't rule out code that puts back an earlier copy** of the ratings, the beliefs, the score
  or the crumbs. So it's only tested that nothing, such as an eaten crumb, comes back that way.
- They take the code's own measure of distance on trust, and are about calls that return.
- **The page and the picture are only tested.** That includes where on the reef a press lands, and
  that the heading, the cards and the roster show the right figures. So are motion, courage, the
  rest of hunting, the sponges' names, the tags and the turning of the reef.

To cover the first two, site/src/life/whole_reef.tests runs whole reefs under a viewer who plants,
uproots, leads, drops crumbs and starts rounds at random. At every tick it traces each belief to its
source, checks each rating, pair, bite and crumb, and checks that a finished inspection is
remembered. In a race it also keeps a score of its own.

site/src/app.tests looks in the picture for weed, sand, sponges, corals, each kind of fish, threads,
grudges, beads, stepping stones, and the frogfish with its lure and its strike. site/src/race.tests
looks for a wild one's eyes, lure and walk, and site/src/feeding.tests for crumbs. Beside them,
tapping.tests, reading.tests, in_view.tests and notices.tests check taps and what stays in view.
Those tests follow one seeded story, so a change to the simulation can upset them. Sparks and dust
are only tested for where they're put, and starfish not at all. The frame rate hasn't been measured
on a real GPU, nor a held press tried on a real phone.

## Where the brief was silent

- A verdict is forgotten after 70 seconds. The whole shoal forgets the frogfish as soon as it sets
  off, whether they see it go or not. Ratings never fade.
- A fish holds off inspecting a lump while any other is feeding by it or fleeing it, even out of
  sight. That doesn't tell it what the lump is.
- A settled frogfish ignores being led to a place under its own body, judged once that place is
  brought within the reef. It's proved that such a lead changes nothing, so it keeps its disguise,
  its verdicts, its grazers and any pair at it, and that any other lead sets it off.
- A frogfish that's walking is given a wide berth, but teaches the fish nothing.
- A pair won't swim lanes that cross another lump, unless both think that one harmless. It's called
  off if a lump walks up to its lanes, or is planted in them.
- Conduct counts double when the lump is unmasked as the frogfish. Nobody is rated for an inspection
  that's called off, as when the lump walks away.
- A pair that keeps together always escapes a strike. A leader left two paces ahead may not.
- A fish that changes its mind while it's still fleeing teaches nobody until it has calmed down.
- Sponges that share a color are "left", "middle" and "right", or "upper", "middle" and "lower" if
  their centers are spread more in height than in width. That goes by the window, and a tie goes by
  the other direction. A frogfish only counts if it's wild and hidden. A line in the journal keeps
  the words it had.
- A pair's name tag shows once both have reached their lanes. It's hidden while it would overlap the
  heading, the buttons, the journal or the card.
- In a window that's 640 wide or less, the card replaces the journal. A catch's turn goes by even
  while the card or a dialog hides the journal, but one that's under way when the journal comes back
  starts again.
- The roster shows the shoal as it was when it was opened. Choosing a fish that has been eaten since
  says so, and turns to the frogfish, or to the whole reef if a wild one ate it. A fish that's
  caught keeps its row until the newcomer arrives.
- A found frogfish that's still waiting shows to a pair from the second pace. It goes on hunting, so
  it may yet take a grazer that trusts it, which scores nothing more.
- A found frogfish makes for the nearest edge, and clambers over whatever hems it in. A tap on one
  that's already walking does nothing, and U passes over it. Yours walks around it.
- A round's lumps stand at least 28 from the reef's ends and 21 from its sides, which leaves room
  for the page's words. There are two of each color.
- A crumb falls after half a second, under the finger and while that's still down. Dragging on from
  there walks the frogfish, and a second finger calls off the hold. A pinch counts as a drag.
- A press that begins on a fish over a lump goes to the fish. If that fish is being swallowed, or is
  swallowed before the press ends, the page says so, as it does for the roster. A tap on the floor
  plants where the press began, if there's still room.
- A crumb may lie at the reef's very edge. It can't lie within half a unit of a lump, where a tap
  would hit that lump.
- A fish that's going for a crumb turns to a nearer one, and doesn't give up if a detour takes it
  beyond 19. It swims over lumps that it trusts, and around others. It still watches and takes
  fright, but isn't asked to inspect, and teaches nobody. If two get there in the same tick, the
  nearer eats.
- The heading tells of your frogfish's cover as soon as a sponge comes or goes, even during a pause.
- The reef takes the window's shape when the page loads, and opens two minutes into its story. It
  starts paused for anyone who has asked for reduced motion.
- Whenever turning the reef a quarter would show it larger, it's shown turned clockwise, and its
  story goes on. Words stay upright, and taps, drags and arrow keys go where they point on the
  screen.
- The journal shows just one line in a window that's 640 wide or less, or under 500 high. From the
  first round on, it also does in one that's under 800 high, and under 500 the heading drops its
  title. The one line is the newest, unless a catch's is being held.

## The code

| In site/src | |
|-|-|
| rules/ | Trust, records, inspections, beliefs and the score, with their claims. Start with society.stet |
| life/ | The simulation, on the CPU. Start with reef.stet, for the race round.stet, and for crumbs fetching.stet |
| paint/ | The shaders. Start with scene.stet |
| page/ | The journal, the fish's card, the roster, the guide and the keys, and where they cover the reef |
| lens.stet | Which part of the reef the window shows, which way up, and how it keeps clear of the words |
| stage.stet | The page's state, and the loop that steps and draws |

Ratings, pairs and beliefs are whole numbers and cases in site/src/rules, kept in a `Society`. One
layer of proofs says what each of its methods does. A second, in site/src/life, says when the
simulation may call them, and for which fish. The claims at the top of site/src/app.stet have the
compiler refuse any other call that would pair, take a turn, teach, replace a fish, clear a record,
bite, or drop or eat a crumb. A lump's nature is sealed, so code outside inspection.stet can't
read it or compare it, and which sponges are alive is private to round.stet.

The page uses Stet's look, icons, dialogs, toasts, tooltips, shortcuts, data table and gestures. It
leaves out extra/zoomable, since a drag here leads the frogfish and can't also pan, and a close-up
is drawn by the shaders at full sharpness. Gestures has no long press, so stage.stet times the hold.