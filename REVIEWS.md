# Reviews

## 2027-01-08, at 625cc90

One small bug. I found no wrong route, verdict or hint.

### What I tried

I played the built page in Chromium, with its own mouse, touch and key events.

- About 2,200 random steps over all 100 cellars, in three window sizes: laying and picking up twigs, moving an end (about 200 times), Undo and Redo. The twigs, the offered pegs, the forecast and the walk's verdict always matched a separate model, as did the twigs after a reload.
- Following the hints from those twigs. They won every cellar in the number of moves that they first gave. The first hint in cellar 57 took 0.7 s with the processor slowed six times.
- The ticket's seven cases, a drag out of the cellar, and a Clear in another tab during a drag.
- A hidden tab, Back, blocked storage, damaged saves, odd addresses, keys while a dialog is open, and double clicks.

I didn't try another browser, a real phone, a screen reader, the sound or a browser that's killed.

### Bugs

1. **A double click on a cellar in the list can pick up one of its twigs, and that's saved.**
   - Input: in a window of 1280 by 720, lay 0,50 to 31,48, 50,43 to 72,56 and 90,66 to 114,55 in cellar 8, which wins. Open cellar 1, press **Cellars**, and double-click the end of the name "8. The long way round", at pixel 584,437. The clicks can be 80 or 200 ms apart.
   - Right answer: cellar 8 opens with its three twigs. The player only chose a cellar, and README.md says that the browser remembers its twigs.
   - What it did: cellar 8 opened without 90,66 to 114,55, and said "Her route passes 4 of 5 crumbs." and "You picked up a twig." The twig was still gone after a reload. Undo brings it back only until the player leaves the cellar. A double click in the middle of the same card lifts that twig's end instead.

### For the owner to decide

- **A second tap that slides doesn't finish the move.** In cellar 1, with 115,0 to 118,22, tap 115,0. Then press at 112,52 and let go at 117,52, which never leaves the peg at 114,52. The end goes back, and 114,52 is held, with no word of why. A slide of about 10 pixels does it on a phone. README.md calls such a drag a clumsy tap, and a tap there would move the end. But a test says that a drag starts from its own peg, even if another was held.
- **Cleared twigs can't be got back after leaving the cellar.** Solve cellar 2, press C, open cellar 3, and go Back. The floor is bare, and Undo does nothing. README.md says that Undo doesn't outlast a visit, but Clear is one key, and doesn't ask.
- **A damaged save loses every twig and win, and the page doesn't say so.** With the last three characters cut from `one-feeler`, it opened cellar 1 as if for a new player. The text is kept, as README.md says, but the page offers no way back to it.
