# Is That Rock Alive

This is a small world to watch and play with, about how trust is earned. It shows a reef from above,
where one of the sponges is really a frogfish. Thirty little fish can't feed by a lump until
somebody has checked it, so they edge up to each one in pairs, by turns, and remember which partners
hung back. Gold threads brighten between those that trust each other, and clearings of sand spread
around the lumps that they judge harmless. Sometimes they judge wrong.

It's proved that hanging back never improves a fish's rating, that both fish of a pair accepted each
other, that a fish only learns by inspecting or watching, and that a find in a race counts just
once. How the fish swim, and all that the page shows, are only tested. Each rule below says more
exactly which part of it is which.

## Try it

The reef is written in Stet, and needs a browser with WebGPU. Run this in the project's folder, and
open http://127.0.0.1:8080.

    stet run

1. Press M, and choose any fish in the list. The view closes in on it, and a card tells how it rates
   its partners and how many lumps it has judged. Press Escape to see the whole reef again.
2. Drag across the reef. One of the sponges gets up and follows, and the heading says that it "is
   walking on its fins".
3. Hold a press on open floor for a second. A crumb falls there.
4. Press W to race the shoal. Ten new lumps appear, and the heading says "Hidden 3, you 0, shoal 0,
   misses 0". Tap a lump that opens its eyes, and the journal says "You found a wild frogfish."

The buttons start a race, find your frogfish, list the shoal, pause, hurry, and open a field guide
that has all the keys. To check a change, run `stet prove` for the claims and `stet test` for the
tests. The page's tests run in Chromium, and take up to half an hour.

## The rules

> **A rule that must always hold is set apart like this,** with what's proved of it. The gaps that
> several share are under "Where the proofs stop".

The other rules are in plain lists, and are at most tested unless they say otherwise. For scale, a
fish is about 4 long, and a distance from a lump is measured from its edge.

### Trust and pairs

> **A fish rates a partner only from inspections they shared, and hanging back never improves that
> rating.** To hang back is to let a turn pass when you aren't in the lead.
>
> - Proved: every fish starts as a stranger. A rating never fades. It changes only when those two
>   finish an inspection together, or when one of them is caught and a stranger takes its place. It
>   falls for a partner that hung back, even one that then caught up, and rises for one that kept
>   up, until it reaches -100 or 100.
> - Only tested: how far it moves.

> **Hanging back never raises a fish's reputation, keeping up never lowers it, and nothing else
> changes it.** A reputation is the sum of the ratings from all of a fish's partners, living or
> swallowed. With the counts of times that it kept up and hung back, that's the fish's record. A
> swallowed partner's share stays as it last stood, with the fatal inspection included, and a
> newcomer starts at 0, 0 and 0.
>
> - Proved: until it's cleared for a newcomer, a record changes only when its fish finishes an
>   inspection, and by just as much as the partner's opinion does.
> - Only tested: that it's cleared only once the fish has been swallowed.

> **What the roster keeps of a swallowed fish never sways a living one.** Cards, threads and "Best
> friend" show only the living.
>
> - Proved: only the roster asks for a record's figures.
> - Only tested: that a reef goes just the same with its records wiped.

> **Every pair has exactly two members, who both accepted.** A fish accepts a partner that it rates
> highly enough, and a hungrier fish is less choosy.
>
> - Proved: a pair forms just when it's proposed, two different fish are free and accept each other,
>   and no other pair is at that lump. No fish is in two pairs. A pair ends only when it finishes,
>   is called off, or loses its lump or a fish, and that leaves the other pairs alone. Of the
>   willing fish that it considers, the asker picks the one that it rates highest.
> - Only tested: which fish it considers, that it proposes to the one that it picked, how choosy a
>   hunger makes it, when a pair is called off, and that the two fish seen swimming out are the
>   pair.

- Conduct counts double when the lump is unmasked as a frogfish. Nobody is rated for an inspection
  that's called off, as when the lump walks away.

### Inspecting and feeding

> **No fish knows what a lump is without inspecting it or seeing another's reaction.** Fish do see
> that a lump is walking, and give it a wide berth, but that teaches them nothing. One that's fooled
> goes for the lure.
>
> - Proved:
>   - A fish gets a belief only by inspecting, by seeing a fish caught, or from a fish that holds
>     that belief and shows it. Grazing shows "harmless", and fleeing shows "dangerous". The watcher
>     is within 19 of the fish that it sees, and hearsay is no fresher than its source.
>   - A belief that isn't renewed is gone after 70 seconds.
>   - A lump is forgotten when it's pulled up or sets off, whether the fish see it go or not, and
>     none goes on inspecting it or grazing by it. Once the frogfish has settled, neither waiting
>     nor hunting moves it. No two lumps share a number, so what's known of one isn't taken for
>     another.
>   - What a lump really is gets looked at only in a real pair's turn. Until the pair is close
>     enough to tell, a turn at a frogfish ends just as it would at a sponge.
>   - The code that knows the frogfish doesn't tip the shoal off. Unless there's a catch, all it
>     does to the shoal is to have it forget a lump that sets off.
> - Only tested: that the fish can't spot a frogfish by its number, its place in their list of lumps
>   or its exact size, that a lure means nothing to a fish that hasn't judged the lump, and that the
>   fish count their seconds at the reef's rate.

> **Inspectors advance by turns, and take every turn on the reef.** Each swims along its own lane,
> which has a stepping stone for each pace. A sponge that's hemmed in waits until there's a way to
> it.
>
> - Proved: turns alternate, and one counts only once both fish are within 0.6 of their stones. A
>   pair only sets out along lanes whose every stone is on the reef, with 0.6 to spare. No lump is
>   judged harmless before the fifth of eight paces. A sponge never raises the alarm. A frogfish
>   raises it just when a fish reaches the pace at which its disguise fails, so it never fools a
>   pair that goes all the way.
> - Only tested: where the stones lie, that they're clear of other lumps, that the lanes stay put,
>   that the fish stay on the reef between stones, and that sponges packed in a corner do get
>   inspected.

> **A fish doesn't feed near a lump that it hasn't judged harmless.** So a crumb that's within 9 of
> such a lump doesn't tempt it.
>
> - Proved: no weed or crumb is eaten within 9 of such a lump, and every bite of weed is within 13
>   of a lump that the eater trusts.
> - Only tested: that the fish is where it bites, and that fish do get to feed.

- A fish holds off inspecting a lump while any other is feeding by it or fleeing it, even out of
  sight. That doesn't tell it what the lump is.
- A pair won't swim lanes that cross another lump, unless both think that one harmless. It's called
  off if a lump walks up to its lanes, or is planted in them.
- A fish that changes its mind while it's still fleeing teaches nobody until it has calmed down.

### The frogfish

> **A frogfish only catches a leader whose partner hung back, or a fish that's grazing by it.**
>
> - Proved: whoever is caught is one of those two.
> - Only tested: that the leader was inspecting this frogfish and not another, and that the fish was
>   within its reach.

- A pair that keeps together always escapes a strike. A leader left two paces ahead may not.
- A drag or an arrow key walks your frogfish. Left to itself, it hunts on its own.
- Once it has settled, it ignores being led to a place under its own body, judged once that place is
  brought within the reef. It's proved that such a lead changes nothing, so it keeps its disguise,
  its verdicts, its grazers and any pair at it, and that any other lead sets it off.
- Left still, it takes a neighbor's color, and it hides best between two sponges. If a pair stops
  short and is fooled, it waits for the grazers and waves its lure.
- The heading tells of its cover as soon as a sponge comes or goes, even during a pause. It's proved
  that the cover is then counted again, if the change was yours.

### Taps

> **A tap acts on what the press began on, however long it lasts, and changes nothing on the reef if
> that has gone. So a press that begins on a fish never plants or pulls up a sponge, and never
> scores.**
>
> - Proved: a press within 3.2 of any fish is on a fish, even over a lump, and a tap on a fish
>   changes nothing on the reef. Nor does a tap on a lump that has gone. Nothing but a tap or the
>   code for S and U plants or pulls up a single sponge.
> - Only tested: that the page looks under the pointer as the press begins and keeps that answer,
>   which fish or lump it is, that no later lump is taken for it, and what a tap does to the floor
>   or to a lump that's still there.

- A tap on a fish follows it, and one on a sponge pulls it up. One on the floor plants a sponge, if
  there's still room. The reef has 15 places for sponges.
- A place within half a unit of a lump counts as on that lump, both for a press and for a crumb.
- A press that's held on open floor for half a second, without dragging, drops a crumb under the
  finger while that's still down. Dragging on from there walks the frogfish.
- A second finger calls off a hold, and a pinch counts as a drag.

### Crumbs

> **Each crumb is eaten once at most, by one fish that has really swum to it.**
>
> - Proved: only a crumb that's there can be eaten, and eating takes it away. That fills the belly
>   of one fish, which was going for it and has its mouth within 1 of it. There are five crumbs at
>   most, and none ever moves.
> - Only tested: that the fish got there by swimming, where its mouth is, that the others that went
>   for the crumb gain nothing, which fish are tempted and by which crumb, and when a crumb is
>   replaced, lost or dissolved.

> **Dropping or eating a crumb never changes a rating or a record, or breaks up a pair.**
>
> - Proved: all of that. Neither changes a belief, or draws away a fish that's inspecting or
>   bolting, and a drop leaves the lumps and the score alone.

- C drops a crumb at the middle of the window, and both that and a hold work in a pause. A crumb
  that's dropped beyond the reef lands at the nearest place on its very edge. None drops on a lump.
- A crumb tempts cruising and grazing fish within 19 of it, hungry or not. Each goes for the nearest
  that tempts it, turns to a nearer one, and doesn't give up if a detour takes it beyond 19. The
  first to get there eats it, or the nearer if two get there in the same tick.
- On its way, a fish swims over lumps that it trusts, and around others. It still watches and takes
  fright, but isn't asked to inspect, and teaches nobody.
- A crumb dissolves after 20 seconds of the reef's time, and a sixth replaces the oldest. One is
  lost when a lump is planted on it or walks over it.
- Crumbs take none of the places for sponges, and never score.

### The race

> **Nothing tells a hidden frogfish from a sponge, but its eyes, its lure and the fish that go for
> that.** The reef lists it as a sponge, so the same code names it and draws it. It opens its eyes
> for half a second every 3 to 6 seconds, waves its lure when yours would, and hunts as yours does.
>
> - Proved: which lumps are alive is asked only to tell the shoal what it meets, to draw eyes and
>   lures, or to pull one up. To the shoal, a hidden one differs from its sponge only in its lure
>   and in showing at the eighth pace. The drawing code is told of it only while its eyes are open
>   or its lure is out. It doesn't set off until it's found.
> - Only tested: that the sponge that's drawn for it stays put, that a round goes just as it would
>   with ten real sponges until a lure comes out or one is found, that no place, color or size is
>   alive more often than another, and when and how the eyes open.

> **Each wild frogfish is found once at most, so hidden, yours and the shoal's add up to three.**
> You find one by trying to pull it up, and the shoal finds one when a pair unmasks it or it
> swallows a fish.
>
> - Proved: none is found twice, the three add up, and pulling at a hidden one is your find. Pulling
>   at one of the round's real sponges is a miss while any is hidden, and no other pull scores. Once
>   none is hidden the score is frozen, and you win just if your finds outnumber the shoal's finds
>   and your misses together.
> - Only tested: that the round's real sponges are just its seven, and when the shoal scores.

> **Starting a round, a find of yours and a miss never change a rating or a record, or give any fish
> a verdict.**
>
> - Proved: all of that, and that a new round leaves no verdict, pair or grazer at any lump but your
>   frogfish.

- "Hide wild frogfish", or W, starts a round. That clears the reef of sponges, wild frogfish and
  crumbs, regrows the weed, and spreads ten new lumps, of which three are hidden wild frogfish. Once
  all three are found, the hint says how to race again.
- A round has two lumps of each color. They stand at least 28 from the reef's ends and 21 from its
  sides, which leaves room for the page's words.
- A found one drops its disguise, and sets off at once if you found it, or else after 16 seconds or
  at a tap. While it waits, it shows to a pair from the second pace. It goes on hunting, so it may
  yet take a grazer that trusts it, which scores nothing more.
- It makes for the nearest edge, clambers over whatever hems it in, and is gone within a minute.
  Until then it holds one of the places for sponges. A tap on one that's already walking does
  nothing, U passes over it, and your frogfish walks around it. The 16 seconds and the minute are
  only tested.

### The journal

> **Every catch can be read in the journal, if that's showing, and so can who hung back.** A catch's
> line, and that of an inspection that it ends, are each held in turn for three seconds of your own
> time, paused or hurried. Other lines may be skipped meanwhile, and then the journal catches up.
>
> - Proved: the lines about catches take their turns in order, and a turn ends just when three
>   seconds have been counted. The held line is always among those given to the page. A journal of
>   one line is given that one, or the newest if none is held.
> - Only tested: which lines are about catches, that the page counts your seconds and shows those
>   lines, and that the card doesn't lie across them.

- The journal has four lines, or just one in a window that's 640 wide or less, or under 500 high.
  From the first round on, it also has one in a window under 800 high.
- In a window that's 640 wide or less, the card replaces the journal. A catch's turn goes by even
  while the card or a dialog hides the journal, but one that's under way when the journal comes back
  starts again.
- Sponges that share a color are "left", "middle" and "right", or "upper", "middle" and "lower" if
  their centers are spread more in height than in width. That goes by the window, and a tie goes by
  the other direction. A frogfish only counts if it's wild and hidden. A line keeps the words it
  had.

### The window

The three rules that are set apart here hold in any window of at least 640 by 360, either way up,
and are only tested.

> **Once a close-up has settled, the fish that you're following is in view,** clear of the card, the
> heading, the journal and the buttons. That takes two seconds. The close-up goes past the reef's
> edge if it has to, and keeps up with a fish that's bolting or hurried.

> **While the whole reef is shown, the heading, the journal and the buttons never cover the part of
> a round's lump where eyes would be.** They keep to strips at the window's top and bottom. Where
> those would still reach a place that a round may use, as when the window has changed shape, the
> reef is shown a little smaller.

> **No notice covers a button,** or the journal. Notices show at the top of the window, where they
> may cover the heading, and not at all while the roster or the guide is open.

- The reef takes the window's shape when the page loads, and opens two minutes into its story. It
  starts paused for anyone who has asked for reduced motion.
- Whenever turning the reef a quarter would show it larger, it's shown turned clockwise, and its
  story goes on. Words stay upright, and taps, drags and arrow keys go where they point on the
  screen.
- From the first round on, the heading drops its title in a window under 500 high.
- A pair's name tag shows once both have reached their lanes. It's hidden while it would overlap the
  heading, the buttons, the journal or the card.
- The roster shows the shoal as it was when it was opened. A fish that's caught keeps its row until
  the newcomer arrives.
- If you choose or tap a fish that has been caught by then, the page says so. The view turns to your
  frogfish, or to the whole reef if a wild one caught it.

## Known limits

- A crumb under the heading can't be seen.
- A press on a lump's outermost lobe may count as one on the floor.
- A tap on the blank page still plays while the GPU is away.
- In a short window, the roster's Close button is below the fold.
- A name tag or a notice may lie over a lump or a followed fish.

## Where the proofs stop

- **The proofs trust the list of lumps that the reef hands to the shoal.** It's only tested that
  every lump is in it, each sponge as a sponge and each frogfish as a frogfish.
- **They don't rule out code that puts back an earlier copy** of the ratings, the beliefs, the score
  or the crumbs. So it's only tested that nothing, such as an eaten crumb, comes back that way.
- They take the code's own measure of distance on trust, and are about calls that return.
- **The page and the picture are only tested.** That includes where on the reef a press lands, and
  that the heading, the cards and the roster show the right figures. So are motion, courage, the
  rest of hunting, the sponges' names, the tags and the turning of the reef.
- Sparks and dust are only tested for where they're put, and starfish not at all. The frame rate
  hasn't been measured on a real GPU, nor a held press tried on a real phone.

To cover the first two, life/whole_reef.tests runs whole reefs under a viewer who acts at random. At
every tick it traces each belief to its source, checks each rating, pair, bite and crumb, and checks
that a finished inspection is remembered. In a race it also keeps a score of its own.

## The code

| In site/src | |
|-|-|
| rules/ | Trust, records, inspections, beliefs and the score, with their claims. Start with society.stet |
| life/ | The simulation, on the CPU. Start with reef.stet, for the race round.stet, and for crumbs fetching.stet |
| paint/ | The shaders. Start with scene.stet |
| page/ | The journal and how long its lines are held, the card, the roster, the guide and the keys, and where they cover the reef |
| lens.stet | Which part of the reef the window shows, which way up, and how it keeps clear of the words |
| stage.stet | The page's state, and the loop that steps and draws |

Ratings, pairs and beliefs are kept in a `Society`. One layer of proofs, in rules/, says what each
of its methods does. A second, in life/, says when the simulation may call them, and for which fish.
The claims at the top of app.stet have the compiler refuse any other call that would pair, take a
turn, teach, replace a fish, clear a record, bite, or drop or eat a crumb. A lump's nature is sealed
in inspection.stet, and which sponges are alive is private to round.stet.

| To write a test that | Use |
|-|-|
| drives the page or reads it | `Visit`, in visit.tests |
| looks for something in the picture | probes.tests |
| stages lumps, fish or a reef | life/scenes.tests |
| stages an inspection | rules/rehearsal.tests |

The page's tests follow one seeded story, so a change to the simulation can upset them.
life/story.tests tells you quickly if it has changed.

The page uses Stet's look, icons, dialogs, toasts, tooltips, shortcuts, data table and gestures. It
leaves out extra/zoomable, since a drag here leads the frogfish and can't also pan, and a close-up
is drawn by the shaders at full sharpness. Gestures has no long press, so stage.stet times the hold.
