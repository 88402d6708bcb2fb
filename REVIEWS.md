# Reviews

## 2027-01-09, at 26b54a3

Five bugs, all on the page. I found no panic, and no break in the rules for ratings, pairs or
beliefs.

**What I tried.** In Chromium, at sizes from 375 by 553 to 800 by 500: taps and holds on the rims of
lumps and under the page's words, a dialog or a new round in the middle of a press, keys inside
dialogs, and 60 random steps. In the simulation: 2,070 crumbs at random places, where no fish went
for one for longer than 8 seconds; half an hour of a random viewer on each of three shapes of reef,
with the rules checked at every tick; three hours left alone; and 15 sponges in five tight patterns,
where every lump got inspected. Nothing was tried on a real phone or a real GPU.

Below, the page is opened paused, and places are in pixels. "Round N" is the one that the Nth press
of W starts under `CountedSeeds`, in site/src/race.tests.

### Bugs, worst first

1. **On a phone that's 640 by 360, the journal covers a hidden frogfish's eyes.**
   - Input: open at 640 by 360, start round 14, and play for 3.6 seconds. The hidden frogfish at
     (127, 277) has its eyes open.
   - Right: both eyes are plain to see. README.md says that a round's lumps stand where "a phone's
     heading and journal don't cover their eyes", and the eyes are how the race is won.
   - Seen: the journal's line lies across the lump, and only half of one eye shows. In 31 of 200
     rounds at this size, a hidden one's middle is where a long line would lie.

2. **On an upright phone, a notice covers all six buttons.**
   - Input: open at 390 by 800, and tap (270, 312), just below a sponge. Then tap Pause.
   - Right: "There's no room for a sponge just there." shows, and Pause still works. A phone has no
     keys, so the buttons are the only way to pause or to start a round.
   - Seen: the notice hides the whole row, and takes the tap. Pause works again after 5 seconds. The
     notice that there's no room for a crumb does the same.

3. **A crumb under the heading can't be seen.**
   - Input: open at 390 by 800, and hold a press at (150, 50).
   - Right: TICKET.md says "A crumb is plain to see on a phone".
   - Seen: the crumb is dropped, but I couldn't find it in the picture, so the press seems to have
     done nothing. One at (300, 90) is dim. The heading shades about an eighth of the reef.

4. **A press on a lump's outermost lobe counts as one on the floor.**
   - Input: open at 800 by 500, start round 1, and play for 2 seconds. Tap (187, 225), which is
     yellow, on the top lobe of a hidden frogfish. Then hold a press there.
   - Right: either is a find. README.md says that a press that's held on a lump "is still a tap".
   - Seen: the tap gets "There's no room for a sponge just there.", the hold drops a crumb on the
     frogfish, and the score stays "Hidden 3, you 0". Half of 1,000 lumps were drawn beyond where a
     tap hits them, by up to 5 pixels at this size.

5. **A press that's held while a round starts pulls up a lump of the new round.**
   - Input: open at 800 by 500, start round 1, and play for 2 seconds. Hold a press on the sponge at
     (336, 150) for 0.7 seconds, press W, and let go.
   - Right: "Hidden 3, you 0, shoal 0, misses 0". README.md says that a press that's held on a lump
     "taps that one", and that one has gone.
   - Seen: "misses 1", for a sponge that wasn't there when the press began.

### For the owner to decide

- **Should a crumb tempt a fish that's wary of a lump nearby?** TICKET.md says that a crumb tempts
  every cruising or grazing fish within 19. The program deliberately leaves out a crumb that's
  within 9 of a lump that the fish hasn't judged harmless. As a round starts, that's about 30% of
  the open floor, and a crumb there looks like any other. Of the 2,070 crumbs, 52 dissolved although
  cruising or grazing fish had been within 19 for over 5 seconds.
- **Should the journal show while a fish is followed on a phone?** At 390 by 800, the card takes its
  place. So whoever plays the ticket's first case there never sees "Pip ate a crumb."
- **Should a tap in a race prefer a lump to a fish that's over it?** Today the fish gets it. While a
  hidden frogfish's lure was out, a tap on its very middle would have chosen a fish at 6 of 114
  moments, and so scored no find.

## 2027-01-09, a second review, at d1ae129

Four more bugs, all on the page. The code hasn't changed since the review above, so its five still
stand. I found no panic.

**What I tried.** I looked where that review didn't. In Chromium, at sizes from 320 by 568 to 1400 by
500: presses of 0.1 to 0.6 seconds on a moving fish, a finger that wobbles, a pinch, following each
of the 30 fish at four sizes, cards against the simulation as it runs, sorting the roster, a window
that's stretched after it loads, and losing the GPU in a race. In the simulation: eight hours left
alone on each of two shapes of reef, hundreds of leads of the frogfish in and out of races, and an
hour with walls of sponges at both ends, which kept a fish off the reef for 45 seconds at most.
Nothing was tried on a real phone or a real GPU.

As above, the page is opened paused, places are in pixels, and rounds go by `CountedSeeds`.

### Bugs, worst first

1. **A tap on a swimming fish can plant a sponge, or pull one up and score a miss.**
   - Input: open at 800 by 500, and unpause. At once, press on the middle of Tansy at (348, 282), and
     let go after 0.4 seconds. With Hurry on, an ordinary tap of 0.1 seconds does the same.
   - Right: Tansy is followed. README.md says "Tap a fish to follow it", and that a press that's held
     on a fish taps it "even if it has moved off". Unhurried, presses of 0.1, 0.3 and 0.6 seconds at
     that place all follow Tansy.
   - Seen: there's no card, and a sponge is planted. In the simulation, 31% of 6,000 such presses on
     a fish's middle would have ended on open floor, and 8% of those that last 0.3 seconds.
   - In a race: start round 1, turn on Hurry, unpause, and at once tap Dot at (156, 409) for 0.1
     seconds. The sponge under Dot is pulled up, and the score says "misses 1".

2. **The card hides the fish that it's following.**
   - Input: open at 390 by 800, choose Sable in the roster, and wait for the close-up.
   - Right: Sable is in view, since that's what following is for.
   - Seen: Sable is at (195, 611), behind the card, and can't be made out. At 800 by 390, the card
     hides Wren, along with Fern and the sponge that they're inspecting. As the page opens, it covers
     2 of the 30 fish when each is followed at 390 by 800, 2 at 640 by 360, 4 at 800 by 390, and 1
     (Wren) at 1280 by 800.

3. **On a phone, the journal's line about a catch is gone before it can be read.**
   - Input: open at 390 by 800, and play for 68.6 seconds, until Kit is caught.
   - Right: "The frogfish swallowed Kit." stays long enough to read. It's the reef's chief event, and
     in a race it's the page's only word on why the shoal scored.
   - Seen: it shows for 0.2 seconds. A tenth of a second after that, the one line says "Vesper, a
     steady stranger, is joining the shoal." In eight simulated hours, none of 71 catches was the
     newest line for more than 0.35 seconds. In 11 of them an inspection ended in the same tick, so
     its line, which is the one that says who hung back, was never the newest at all.
   - The owner did ask for one line in a window under 500 high, where the same would happen. But
     README.md gives no such rule for an upright phone.

4. **A tap on the blank page still plays the race while the GPU is away.**
   - Input: open at 800 by 500, start round 1, and play for 2 seconds. Call
     `tab.lose_gpu(missing_for: 5s)`, wait 3.5 seconds, and tap (336, 150).
   - Right: nothing happens. The reef has stopped, and the page is black, with no buttons and no
     score. It says only "This reef needs a browser with WebGPU."
   - Seen: once the reef is back, the score says "misses 1", for a sponge that couldn't be seen. And
     in a browser with no WebGPU at all, a tap at (348, 282) opens Tansy's card.

### For the owner to decide

- **Should a pinch walk the frogfish?** Two fingers that spread, as if to zoom, set it off, which
  spoils its disguise and has the shoal forget it. README.md only says that a second finger calls off
  a hold.
- **Should a round's lumps keep clear of the journal in a small desktop window too?** At 800 by 500
  it has four lines, and they lie across the lump of round 1 at (150, 398). This is like the first
  bug of the review above, but README.md only promises it for a phone.
