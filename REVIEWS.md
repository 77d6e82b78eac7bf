# Reviews

The bugs below have all been fixed, and the owner has answered the questions. README.md says what holds
today.

## 2027-01-08, after mowing was added

### Bug: in some windows, the opening lawn lacks one of the three kinds of ring

- **Input.** Open the page in a window of 1536 by 730, as on a laptop with a full HD screen at 125%, and
  do nothing.
- **Right answer.** A dead band, a dark green band, and a ring that's just mushrooms, which only a Waxcap
  makes. README.md says "The opening lawn shows all three kinds", and so did the ticket that added them.
- **What it did.** It shows Champignons, a Blewit and a Parasol. There's no Waxcap thread or mushroom
  anywhere, so the third kind is missing. At 1200 by 640 the Parasol is missing too, so the right half
  of the lawn is empty, and the lens opens on plain earth. Both were seen in Chromium.
- **How often.** I grew the opening lawn for 699 sizes of lawn, from windows 320 to 5,120 pixels wide.
  Fifteen had no Waxcap, among them 1240 by 760, 1480 by 720, 1080 by 920 and 720 by 440. Another 22 had
  no Blewit or no Parasol, as at 1280 by 585, though those still show all three kinds.

### For the owner to decide

The lawns here are the ticket's: 80 by 60 plots, seed 1, no weather, and a spore at (40, 30).

1. **Should mowing kill grass?** This is the price of README.md's open question, and it's easy to see.
   Soak a Champignon at 60 seconds, and mow at 70. A second later 558 plots have dead grass, against 293
   unmown. A young one that's soaked at 10 seconds and mown at 20 has 116, against none. That grass would
   have died anyway as it dried, but a person may well blame the mower.
2. **Should a ring that's mown again and again be "as hollow as ever"?** Take the Blewit at 80 seconds,
   and mow and soak it every five seconds. At 110 seconds, 73 plots within 18 of the spore have thread,
   against 2 with the same rain and no mowing. The ticket allows 10 after one mowing. The band is just
   thicker on its inner side, and there's still no thread within 15 plots.
3. **Should mowing seem to fail while a shower passes?** The rest of the shower counts as the next rain,
   as README.md says. I mowed the opening lawn of a 1200 by 750 window at 18 moments in its first 90
   seconds, with the weather on. At 12 of them, the drops that were already in the air brought mushrooms
   back within two seconds, once as many as 114.

### What else I tried, and found nothing wrong with

- Twelve lawns of random sowing, digging, forking, rain and mowing, with weather, for five minutes each.
  Mushrooms rose only on wet thread of their species, and only where rain had landed since the last
  mowing. The food added up.
- Three lawns left alone for two hours each. They stayed alive, and the food added up throughout.
- Mowing crowded lawns of about 1,100 mushrooms, and the look of mown grass by day and by night.
- Bringing a lawn back: twice running, after a double click, from a hidden tab, with the guide open,
  after Escape, and after mowing the new lawn. On a phone's side, three other notices leave the offer in
  view.
- M with no GPU, and with Ctrl or Alt. Windows of 40 by 30 and 3000 by 200, a phone that's turned, the
  toolbar at widths from 320 to 619, and 300 random steps on the page.

All of the pictures came from a software GPU.

## 2027-01-08, a second look, at the built page in Chromium and at rings that meet

Both bugs are small. The missing Waxcap, above, is still open, and is worse than either.

### Bug: arcs that a trench has stopped bear no row, if their rings have fused elsewhere

- **Input.** On a lawn of 80 by 60 plots, with seed 1 and no weather, sow Blewits at (26, 30) and
  (54, 30). At once dig a trench from (40, 29) to (40, 59). Both rings stop against it, and they fuse
  above its end. Soak the lawn at 50 seconds, and look six seconds later.
- **Right answer.** A row of mushrooms on each side of the trench. README.md says "A ring or an arc that
  has stopped growing bears a row along its outer side, however old that is", and the ticket that asked
  for it added "and not just a token one".
- **What it did.** Rows 28 to 36 have no mushroom on either side of the trench, though the colony has
  63,630 in reserve. In rows 30 to 39, the two columns on each side are all wet thread, and have 2
  mushrooms. They have 8 if one ring is a Parasol, and 9 if the trench crosses the whole lawn, so that
  the Blewits never fuse.
- **How often.** On all of seeds 1 to 12, with 2 to 4 mushrooms there, against 7 to 9.

### Bug: in a light high-contrast theme, the buttons that are switched on can't be seen

- **Input.** Open the page in a window of 1280 by 720 with forced colors and a light scheme, which is what
  a light contrast theme in Windows asks for. I used Chromium's emulation of it. Press P.
- **Right answer.** Every button can be read, as it can in the dark scheme. A person turns such a theme on
  in order to see better.
- **What it did.** *Champignon*, *Rain*, *Showers and wild spores* and *Pause* are near-white on white.
  Their words and icons all but vanish, apart from the Champignon's cap. So the button that would set the
  lawn going again looks like a gap in the toolbar.

### For the owner to decide

1. **Should letting go of Shift turn a pan into a stroke?** Choose *Spade*, drag with Shift, and let go
   of Shift two pixels before the button. That digs the ground under the pointer, which can't be taken
   back, and ends a pause. A pinch is guarded against the same slip.
2. **Should a held key switch again and again?** Holding P pauses and resumes at every repeat of the key,
   so how it ends is luck. Holding B does the same to *Look below*.
3. **Should a short stroke always wet its path?** README.md lists "a stroke wets its path" as only tested.
   Over 300 seeds, the plot at the middle of a stroke stayed dry 60 times for a stroke one plot long, 29
   times for two plots, 4 for four and never for eight. At the closest view in a window of 1200 by 750,
   two plots are 77 pixels.

### What else I tried, and found nothing wrong with

- The built page in Chromium, with the browser's own input events: shaky taps, the right button, letting
  go over the toolbar or outside the window, two-finger taps, three fingers, fingers that meet, a canceled
  touch, huge turns of the wheel, and a window of one pixel.
- Keys with Caps Lock, the number pad and a French layout's digits, and after the guide or the offer has
  had the focus.
- Crashing the browser's GPU process. The same lawn came back. After a second crash Chromium withheld
  WebGPU, and the page said that it needs it.
- Memory, which stayed level in two runs of three to five minutes, one of which made 8,865 textures.
- 386 taps, some with strokes, on a sped-up lawn in the browser. The ledger's total never changed, and all
  65 sums of fusions were right.
- The proved rules on food, strangers, borders, kin, the spacing of mushrooms and dead grass, on eight
  crowded lawns with 236 fusions.
- 1,481 spores that took on fresh ground, all of which spread. Four lawns of phone or ribbon shape, which
  stayed alive for 30 minutes. Turning a phone while zoomed in, and panning to the part that's cut off.

The GPU was a software one, and the touch screen was emulated.
