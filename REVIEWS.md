# Reviews

## 2027-01-08, at 625cc90

One small bug. I found no wrong route, verdict or hint.

### What I tried

I played the built page in Chromium, with its own mouse, touch and key events.

- About 2,200 random steps over all 100 cellars, in three window sizes: laying and picking up twigs, moving an end (about 200 times), Undo and Redo. The twigs, the offered pegs, the forecast and the walk's verdict always matched a separate model, as did the twigs after a reload.
- Following the hints from those twigs. They won every cellar in the number of moves that they first gave. The first hint in cellar 57 took 0.7 s with the processor slowed six times.
- The ticket's seven cases, a drag out of the cellar, and a Clear in another tab during a drag.
- A hidden tab, Back, blocked storage, damaged saves, odd addresses, keys while a dialog is open, and double clicks.

I didn't try another browser, a real phone, a screen reader, the sound or a browser that's killed.

### Bugs

1. **A double click on a cellar in the list can pick up one of its twigs, and that's saved.**
   - Input: in a window of 1280 by 720, lay 0,50 to 31,48, 50,43 to 72,56 and 90,66 to 114,55 in cellar 8, which wins. Open cellar 1, press **Cellars**, and double-click the end of the name "8. The long way round", at pixel 584,437. The clicks can be 80 or 200 ms apart.
   - Right answer: cellar 8 opens with its three twigs. The player only chose a cellar, and README.md says that the browser remembers its twigs.
   - What it did: cellar 8 opened without 90,66 to 114,55, and said "Her route passes 4 of 5 crumbs." and "You picked up a twig." The twig was still gone after a reload. Undo brings it back only until the player leaves the cellar. A double click in the middle of the same card lifts that twig's end instead.

### For the owner to decide

- **A second tap that slides doesn't finish the move.** In cellar 1, with 115,0 to 118,22, tap 115,0. Then press at 112,52 and let go at 117,52, which never leaves the peg at 114,52. The end goes back, and 114,52 is held, with no word of why. A slide of about 10 pixels does it on a phone. README.md calls such a drag a clumsy tap, and a tap there would move the end. But a test says that a drag starts from its own peg, even if another was held.
- **Cleared twigs can't be got back after leaving the cellar.** Solve cellar 2, press C, open cellar 3, and go Back. The floor is bare, and Undo does nothing. README.md says that Undo doesn't outlast a visit, but Clear is one key, and doesn't ask.
- **A damaged save loses every twig and win, and the page doesn't say so.** With the last three characters cut from `one-feeler`, it opened cellar 1 as if for a new player. The text is kept, as README.md says, but the page offers no way back to it.

## 2027-01-08, second review, at 18b6966

Two small bugs. The code is the same as in the review above, so its bug is still open.

### What I tried

I played the built page in Chromium, where the first review didn't. All of this worked:

- Enter held down on a twig among six and on six of the buttons, Caps Lock, Ctrl+C, and another key straight after Skip with the processor slowed six times.
- A pinch and then play while zoomed in, turning the phone with an end held, scrolling during a drag, and 142 wide, off-center taps on pegs.
- A double tap on Hint, and a click on a dialog's backdrop. A double click that closes a dialog doesn't press an Undo or Clear that's underneath.
- A win with storage full, which the page warns of. Undo and Redo go back and forth by exactly 1,000 of 1,011 steps.
- The notes that a winning walk asks for, the mute, the accessibility tree and forced colors.
- Small pictures of all 100 bare cellars, in which I saw no crumb, web or door hidden or out of place.

I didn't try another browser, a real phone or a real screen reader, and I didn't listen to the sound.

### Bugs

1. **A double click on "Back to the cellar" in the help can pick up a twig, and that's saved.** It's like the first review's bug, but doesn't involve the list of cellars.
   - Input: in a window of 1920 by 950, lay 34,26 to 45,0, 44,44 to 65,56 and 132,75 to 160,78 in cellar 2, which wins. Press **How to play**, and double-click the middle of **Back to the cellar**, at pixel 1244,713. The clicks can be 80 or 200 ms apart.
   - Right answer: the help closes, and the three twigs stay. The player only closed the help.
   - What it did: it picked up 132,75 to 160,78, and said "Her route passes 4 of 5 crumbs." and "You picked up a twig." The twig was still gone after a reload.
2. **After Back, or in a tab that was frozen, one Undo takes back all the moves that another tab made meanwhile.**
   - Input: in cellar 2, lay 34,26 to 45,0, and then go to another site in that tab. In a second tab, open cellar 2, and lay 44,44 to 65,56 and then 132,75 to 160,78. Go Back in the first tab, which shows all three twigs, and press **Undo** once. Freezing the first tab in place of leaving it, by DevTools' `Page.setWebLifecycleState`, does the same.
   - Right answer: only 132,75 to 160,78 goes, as it does if the first tab was just hidden. README.md says that "Undo in either takes back the latest change".
   - What it did: both of the second tab's twigs went, in both tabs, and it said "Undone." Redo brings them back. The owner might prefer to change README.md's rule.

### For the owner to decide

- **A browser that's killed loses up to about a minute of twigs and wins.** I laid cellar 2's three twigs 6 seconds apart, won, and killed Chromium 30 seconds later. It came back with one twig, no win and no word of it. Nothing was lost after a wait of 70 seconds, or when the browser was closed normally. `stet doc PAGES.saving` names this limit, and README.md doesn't.
- **Two windows that save within a few milliseconds can lose a win or a twig, even in different cellars.** I ended a winning walk in cellar 1 just as another window laid a twig in cellar 2. With up to 5 ms between the keys, 20 of 30 tries lost one or the other. A lost win isn't mentioned, and a lost twig gets "The twigs were moved in another tab." With 20 or 50 ms, none of 30 did. A player would need a walk to end by itself at that instant, so it should be very rare.
