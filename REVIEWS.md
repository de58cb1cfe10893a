# Reviews

## 2027-01-08, of c470281
One bug was found.

### Bug: on an upright phone, tapping her foot eats a saved bowl
- **Input:** Open the page at 390 by 844 with a touch screen. Press Ladle a bowl four times. Then touch the middle of her shoe on our right, at (210, 399).
- **Right answer:** She learns a heel, and all four bowls stay. README.md and How to play both say to tap a pattern on her feet, and with no bowls that same touch does teach her a heel.
- **What it did:** No heel was played or learned, and the page said "Miam! That was bowl 4." Her other shoe, at (180, 399), ate bowl 3. So a left and a right, as anyone would tap them, eat two favourites. Undo is offered for 10 seconds. After that, and after a reload, both were gone.
- **Where:** In Chromium with touch emulation, at every upright size that was tried: 320 by 640, 360 by 640, 360 by 740, 375 by 667, 390 by 664 and 390 by 844. At 360 by 740, both shoes are partly hidden too, and even an exact pointer at (168, 308) or (192, 308) is on an Eat button. At the other sizes, it took a finger (`Input.dispatchTouchEvent`), which the browser moves to a button nearby. It didn't happen at 844 by 390.

### For the owner to decide
Each of these was seen, and follows README.md's rules.
1. **A tap can lose a part's dimmed steps for good.** Hush, tap J on four beats, press 1, tap F on each beat for two bars, and press J to bring the spoons back. They have one step, and Take it back is still disabled. The spoons had paused, so they began afresh, but the heel hadn't, so nothing was set aside. The ticket asks both that a tap act as usual and that bringing a part back lose no step.
2. **The spoons can still click while they sit out.** Press N and then 1. La Marguerite's seed ornaments the heels, so she goes on playing 16 grace notes to a phrase. They're played on the spoons, sound like a light clack and leave barley, so that isn't her heels alone. Any odd seed ornaments the heels.
3. **A bowl doesn't keep dimmed steps.** Make the ticket's Q, press 1, wait 14 seconds and ladle. Press N, tick a step, and press N again. The bowl has only the heel, Z gives the later pattern, and Q's spoons are gone. "To keep more, ladle them" doesn't hold for a part that sits out.
4. **A bowl that shows a flower can cook silence.** Press 1, 2 and 3, wait 8 seconds and ladle. The bowl has 164 marks of Le Reel de la soupe, whose steps are all still ticked. It's called "A tune of your own", and choosing it clears every step.
5. **A damaged row of bowls vanishes with no message.** With the end of the saved text cut off, the table was empty. The next save did keep the text under "bowls.unread". An earlier ticket accepted this.

### What else was tried, with nothing wrong
- The built page against a separate model, written for this review, for 1,560 random actions: switches, taps, steps, meters, flames, tempos, seeds, tunes, Hush, Take it back, and ladling, eating and choosing bowls. The steps, the switches, the verdict and its petals, and 96 bowls' recipes and marks all agreed. The model left out lessons, grace notes and her own cooking.
- Lessons with real keys, with a new meter, and with the focus on a switch that becomes disabled. The arrows on both sliders, the keypad, capitals, Ctrl+1, Enter held on a pad, and keys under How to play.
- A reload with parts out, two tabs ladling, a damaged shelf, full storage (the page says that it couldn't save), and Undo at a full table among many toasts.
- The largest pot, with all 48 steps ticked, flame 30 and tempo 160. It opened with 64 petals, and six bowls of its 2,304 marks outlasted a reload.

Nothing was tried on a real phone or GPU, or in another browser, and nobody listened.
