# Reviews

## 2027-01-08, after mowing was added

### Bug: in some windows, the opening lawn lacks one of the three kinds of ring

- **Input.** Open the page in a window of 1536 by 730, as on a laptop with a full HD screen at 125%, and
  do nothing.
- **Right answer.** A dead band, a dark green band, and a ring that's just mushrooms, which only a Waxcap
  makes. README.md says "The opening lawn shows all three kinds", and so did the ticket that added them.
- **What it did.** It shows Champignons, a Blewit and a Parasol. There's no Waxcap thread or mushroom
  anywhere, so the third kind is missing. At 1200 by 640 the Parasol is missing too, so the right half
  of the lawn is empty, and the lens opens on plain earth. Both were seen in Chromium.
- **How often.** I grew the opening lawn for 699 sizes of lawn, from windows 320 to 5,120 pixels wide.
  Fifteen had no Waxcap, among them 1240 by 760, 1480 by 720, 1080 by 920 and 720 by 440. Another 22 had
  no Blewit or no Parasol, as at 1280 by 585, though those still show all three kinds.

### For the owner to decide

The lawns here are the ticket's: 80 by 60 plots, seed 1, no weather, and a spore at (40, 30).

1. **Should mowing kill grass?** This is the price of README.md's open question, and it's easy to see.
   Soak a Champignon at 60 seconds, and mow at 70. A second later 558 plots have dead grass, against 293
   unmown. A young one that's soaked at 10 seconds and mown at 20 has 116, against none. That grass would
   have died anyway as it dried, but a person may well blame the mower.
2. **Should a ring that's mown again and again be "as hollow as ever"?** Take the Blewit at 80 seconds,
   and mow and soak it every five seconds. At 110 seconds, 73 plots within 18 of the spore have thread,
   against 2 with the same rain and no mowing. The ticket allows 10 after one mowing. The band is just
   thicker on its inner side, and there's still no thread within 15 plots.
3. **Should mowing seem to fail while a shower passes?** The rest of the shower counts as the next rain,
   as README.md says. I mowed the opening lawn of a 1200 by 750 window at 18 moments in its first 90
   seconds, with the weather on. At 12 of them, the drops that were already in the air brought mushrooms
   back within two seconds, once as many as 114.

### What else I tried, and found nothing wrong with

- Twelve lawns of random sowing, digging, forking, rain and mowing, with weather, for five minutes each.
  Mushrooms rose only on wet thread of their species, and only where rain had landed since the last
  mowing. The food added up.
- Three lawns left alone for two hours each. They stayed alive, and the food added up throughout.
- Mowing crowded lawns of about 1,100 mushrooms, and the look of mown grass by day and by night.
- Bringing a lawn back: twice running, after a double click, from a hidden tab, with the guide open,
  after Escape, and after mowing the new lawn. On a phone's side, three other notices leave the offer in
  view.
- M with no GPU, and with Ctrl or Alt. Windows of 40 by 30 and 3000 by 200, a phone that's turned, the
  toolbar at widths from 320 to 619, and 300 random steps on the page.

All of the pictures came from a software GPU.
