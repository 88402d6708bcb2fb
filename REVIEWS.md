# Reviews

## 2027-01-09, at 26b54a3

Five bugs, all on the page. I found no panic, and no break in the rules for ratings, pairs or
beliefs.

**What I tried.** In Chromium, at sizes from 375 by 553 to 800 by 500: taps and holds on the rims of
lumps and under the page's words, a dialog or a new round in the middle of a press, keys inside
dialogs, and 60 random steps. In the simulation: 2,070 crumbs at random places, where no fish went
for one for longer than 8 seconds; half an hour of a random viewer on each of three shapes of reef,
with the rules checked at every tick; three hours left alone; and 15 sponges in five tight patterns,
where every lump got inspected. Nothing was tried on a real phone or a real GPU.

Below, the page is opened paused, and places are in pixels. "Round N" is the one that the Nth press
of W starts under `CountedSeeds`, in site/src/race.tests.

### Bugs, worst first

1. **On a phone that's 640 by 360, the journal covers a hidden frogfish's eyes.**
   - Input: open at 640 by 360, start round 14, and play for 3.6 seconds. The hidden frogfish at
     (127, 277) has its eyes open.
   - Right: both eyes are plain to see. README.md says that a round's lumps stand where "a phone's
     heading and journal don't cover their eyes", and the eyes are how the race is won.
   - Seen: the journal's line lies across the lump, and only half of one eye shows. In 31 of 200
     rounds at this size, a hidden one's middle is where a long line would lie.

2. **On an upright phone, a notice covers all six buttons.**
   - Input: open at 390 by 800, and tap (270, 312), just below a sponge. Then tap Pause.
   - Right: "There's no room for a sponge just there." shows, and Pause still works. A phone has no
     keys, so the buttons are the only way to pause or to start a round.
   - Seen: the notice hides the whole row, and takes the tap. Pause works again after 5 seconds. The
     notice that there's no room for a crumb does the same.

3. **A crumb under the heading can't be seen.**
   - Input: open at 390 by 800, and hold a press at (150, 50).
   - Right: TICKET.md says "A crumb is plain to see on a phone".
   - Seen: the crumb is dropped, but I couldn't find it in the picture, so the press seems to have
     done nothing. One at (300, 90) is dim. The heading shades about an eighth of the reef.

4. **A press on a lump's outermost lobe counts as one on the floor.**
   - Input: open at 800 by 500, start round 1, and play for 2 seconds. Tap (187, 225), which is
     yellow, on the top lobe of a hidden frogfish. Then hold a press there.
   - Right: either is a find. README.md says that a press that's held on a lump "is still a tap".
   - Seen: the tap gets "There's no room for a sponge just there.", the hold drops a crumb on the
     frogfish, and the score stays "Hidden 3, you 0". Half of 1,000 lumps were drawn beyond where a
     tap hits them, by up to 5 pixels at this size.

5. **A press that's held while a round starts pulls up a lump of the new round.**
   - Input: open at 800 by 500, start round 1, and play for 2 seconds. Hold a press on the sponge at
     (336, 150) for 0.7 seconds, press W, and let go.
   - Right: "Hidden 3, you 0, shoal 0, misses 0". README.md says that a press that's held on a lump
     "taps that one", and that one has gone.
   - Seen: "misses 1", for a sponge that wasn't there when the press began.

### For the owner to decide

- **Should a crumb tempt a fish that's wary of a lump nearby?** TICKET.md says that a crumb tempts
  every cruising or grazing fish within 19. The program deliberately leaves out a crumb that's
  within 9 of a lump that the fish hasn't judged harmless. As a round starts, that's about 30% of
  the open floor, and a crumb there looks like any other. Of the 2,070 crumbs, 52 dissolved although
  cruising or grazing fish had been within 19 for over 5 seconds.
- **Should the journal show while a fish is followed on a phone?** At 390 by 800, the card takes its
  place. So whoever plays the ticket's first case there never sees "Pip ate a crumb."
- **Should a tap in a race prefer a lump to a fish that's over it?** Today the fish gets it. While a
  hidden frogfish's lure was out, a tap on its very middle would have chosen a fish at 6 of 114
  moments, and so scored no find.
