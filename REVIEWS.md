# Reviews
The five bugs below have all been fixed since. The owner chose to change nothing for the seven questions.

## 2027-01-08, of c470281
One bug was found.

### Bug: on an upright phone, tapping her foot eats a saved bowl
- **Input:** Open the page at 390 by 844 with a touch screen. Press Ladle a bowl four times. Then touch the middle of her shoe on our right, at (210, 399).
- **Right answer:** She learns a heel, and all four bowls stay. README.md and How to play both say to tap a pattern on her feet, and with no bowls that same touch does teach her a heel.
- **What it did:** No heel was played or learned, and the page said "Miam! That was bowl 4." Her other shoe, at (180, 399), ate bowl 3. So a left and a right, as anyone would tap them, eat two favourites. Undo is offered for 10 seconds. After that, and after a reload, both were gone.
- **Where:** In Chromium with touch emulation, at every upright size that was tried: 320 by 640, 360 by 640, 360 by 740, 375 by 667, 390 by 664 and 390 by 844. At 360 by 740, both shoes are partly hidden too, and even an exact pointer at (168, 308) or (192, 308) is on an Eat button. At the other sizes, it took a finger (`Input.dispatchTouchEvent`), which the browser moves to a button nearby. It didn't happen at 844 by 390.

### For the owner to decide
Each of these was seen, and follows README.md's rules.
1. **A tap can lose a part's dimmed steps for good.** Hush, tap J on four beats, press 1, tap F on each beat for two bars, and press J to bring the spoons back. They have one step, and Take it back is still disabled. The spoons had paused, so they began afresh, but the heel hadn't, so nothing was set aside. The ticket asks both that a tap act as usual and that bringing a part back lose no step.
2. **The spoons can still click while they sit out.** Press N and then 1. La Marguerite's seed ornaments the heels, so she goes on playing 16 grace notes to a phrase. They're played on the spoons, sound like a light clack and leave barley, so that isn't her heels alone. Any odd seed ornaments the heels.
3. **A bowl doesn't keep dimmed steps.** Make the ticket's Q, press 1, wait 14 seconds and ladle. Press N, tick a step, and press N again. The bowl has only the heel, Z gives the later pattern, and Q's spoons are gone. "To keep more, ladle them" doesn't hold for a part that sits out.
4. **A bowl that shows a flower can cook silence.** Press 1, 2 and 3, wait 8 seconds and ladle. The bowl has 164 marks of Le Reel de la soupe, whose steps are all still ticked. It's called "A tune of your own", and choosing it clears every step.
5. **A damaged row of bowls vanishes with no message.** With the end of the saved text cut off, the table was empty. The next save did keep the text under "bowls.unread". An earlier ticket accepted this.

### What else was tried, with nothing wrong
- The built page against a separate model, written for this review, for 1,560 random actions: switches, taps, steps, meters, flames, tempos, seeds, tunes, Hush, Take it back, and ladling, eating and choosing bowls. The steps, the switches, the verdict and its petals, and 96 bowls' recipes and marks all agreed. The model left out lessons, grace notes and her own cooking.
- Lessons with real keys, with a new meter, and with the focus on a switch that becomes disabled. The arrows on both sliders, the keypad, capitals, Ctrl+1, Enter held on a pad, and keys under How to play.
- A reload with parts out, two tabs ladling, a damaged shelf, full storage (the page says that it couldn't save), and Undo at a full table among many toasts.
- The largest pot, with all 48 steps ticked, flame 30 and tempo 160. It opened with 64 petals, and six bowls of its 2,304 marks outlasted a reload.

Nothing was tried on a real phone or GPU, or in another browser, and nobody listened.

## 2027-01-08, a second review, of c38149f
Four bugs were found. The code hasn't changed since the review above, so its bug is still open too. Q is the ticket's pattern: Hush, and tick Spoons on steps 1, 3, 4, 9 and 16 and Heel on step 1.

### Bug 1: on a sideways phone, scrolling the page loses your pattern
- **Input:** Open the page at 844 by 390 with a touch screen, and make Q. Ladle a bowl is below the screen's edge, so scroll to it by dragging up from the pot, from (292, 190) to (292, 40). Wait 4 seconds, and drag back down from the pot.
- **Right answer:** The page scrolls, and she still plays Q. A person who scrolls to the ladle to save a pattern hasn't tapped a new one.
- **What it did:** The page scrolled, but the first drag also replaced Q's five clacks with one, and set Q aside. The second did the same again, and set the spoiled pattern aside in Q's place. Take it back then swapped two patterns of one clack, and Q was gone for good.
- **Where:** At all four sideways sizes that were tried: 667 by 375, 740 by 360, 844 by 390 and 915 by 412. At the first three, the ladle and Take it back can't be seen without scrolling.

### Bug 2: in a short window, clicking the middle of a bowl eats it
- **Input:** Open the page at 800 by 490 with a mouse, ladle a bowl, and click its very middle, at (409, 218).
- **Right answer:** She cooks it again, and it stays. How to play says "Choose a bowl, and she’ll cook it again."
- **What it did:** The bowl was eaten, with "Miam! That was bowl 1." and the usual Undo. The Eat button, which is hidden until the pointer arrives, covers the middle.
- **Where:** Also at 683 by 485, 700 by 490 and 768 by 495. By measurement, it's windows from 641 to about 844 wide, and from 481 to just under 500 high.

### Bug 3: Space on a pad teaches the next step, except in a lesson
- **Input:** Put the focus on the Spoons pad, and press T. Press Space at 0, 500, 1000 and 1500 ms, and T at 2000, which gives steps 1, 5, 9 and 13 at tempo 120. Keep the same beat with Space at 2500, 3000, 3500 and 4000. Each press is held for 110 ms.
- **Right answer:** The pattern stays as it is, since those taps are on its steps. README.md says that she puts each tap on the step nearest to when you made it.
- **What it did:** She added steps 2, 6, 10 and 14. With no lesson at all, a press of 100 ms as step 5 began gave step 5 for J and for Enter, but step 6 for Space.

### Bug 4: with a high-contrast theme, the pattern can't be read
- **Input:** Open the page with `forced-colors: active`, as Windows' contrast themes set it.
- **Right answer:** A ticked step looks different from an empty one, as the page's switches do.
- **What it did:** All sixteen of the Spoons' steps were the same empty ring, though eight were ticked, and the Roll's were all alike too. The heel was sitting out, and its ticked steps were the fainter ones.

### For the owner to decide
1. **Clicking her open hand as it rolls teaches a clack.** At 1280 by 720, 341 ms after the page opened, her hand was at (993, 281). A click there left the Roll alone, and cut the Spoons from eight steps to one. Only the place where her hand waits counts as a roll, and in the opening tune her palm is outside it 21% of the time. A target that stays still may be what's wanted, but How to play says to tap her open hand.
2. **A hidden tab that's killed loses its pattern.** Make Q, go to another tab, and kill the first one's process. On opening the page again, Take it back was disabled. README.md gives this limit for a killed browser, but phones often kill a tab in the background.

### What else was tried, with nothing wrong
- What the last model left out: lessons, grace notes and her own cooking. A new model agreed with the built page over 20,000 random actions, with frames of 7 to 250 ms. They had 704 lessons, of which 220 were learned, and every mark of 1,007 bowls was compared. It also agreed through 65 minutes of her own cooking, by the page's clock, after which the heap held 5 MB.
- Leaving the page and coming Back, with and without the browser's page cache, and with another tab changing the bowls and the shelf meanwhile.
- Crashing the GPU's process. She played again within 4 seconds, and six different bowls were drawn again.
- Storage that's blocked altogether, and saved bowls whose marks are reversed, missing, repeated 3,000 times or all at the middle.
- Touches on a bowl's middle, the steps, a switch, the meter and the notches, at 18 phone and tablet sizes. Two fingers on two pads, a long press, and Shift+1 as on a French keyboard. A new tune moved none of six buttons that were watched, at widths from 320 to 1290.
- The cost of a frame, without its drawing: 2.5 ms as the page opens, and 5 ms for the largest pot with six bowls of it.

All of this was in Chromium with a software GPU, and mostly with the drawing skipped, to keep the frames quick. Touch and the contrast theme were emulated. Nothing was tried on a real phone or GPU, or in another browser, and nobody listened.
