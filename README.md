# One Feeler on the Wall

This is a puzzle for anyone who likes mazes, and it's played in a browser with a mouse, a finger or the keyboard. A cave cricket keeps her right feeler on the wall and never lets go. You lay a few twigs in her dark cellar, so that she passes every crumb and gets home.

Twelve named cellars teach the game, with spiders from the fourth and crumbs in order from the seventh. Below them are 88 generated ones. The browser remembers your twigs and wins.

The page is HTML and SVG. It's written in Stet, whose pages are experimental, and it has only been tried in Chromium.

## How to start and play

You need Stet, and Node 22.15 or later. Run this, and open the address that it prints.

    stet run --watch

Then win cellar 1, which is at `?cellar=1`.

1. The dotted line is her route, which changes as you aim a twig. It misses the purple jar. The page says "Her route passes 3 of 4 crumbs."
2. A bent slat sticks out of the right-hand wall. Drag from the peg at its tip to the nearest corner of the jar. The page says "Her route passes all 4 crumbs."
3. Press **Let her walk**. Her way is traced in light, and then the page says "Home, with every crumb!"

You can also lay a twig by tapping each peg in turn, or with Tab and Enter. Tap a twig to pick it up. With no twigs left, drag the end of one to another peg. If you're stuck, **Hint** starts from your own twigs, and **How to play** lists the keys.

It's [proved](#whats-proved) that she follows the wall as the rules say, and that hints win in the fewest moves. What the page draws, says and stores is [only tested](#whats-only-tested).

## The rules

Whatever SPEC.md leaves open is this page's choice.

### Her walk

A circuit is a loop of sides that following the wall leads round, and her route is the one that passes her home.

- At every junction she takes the next wall in turning order, with no randomness. She walks each side of a wall at most once per circuit.
- She collects only the crumbs beside the sides that she walks. She eats one even when it's out of turn, but then an ordered cellar isn't solved.
- A web on a side that she walks stops her there, so it has to be shut away.
- The forecast follows her whole route from home, past any web. In an ordered cellar, it names the first crumb whose next crumb has a lower number. It shows all the crumbs, no web and nothing out of order exactly when she would win.

### Twigs

- Each twig merges two circuits or splits one.
- Each cellar has a set number of twigs. A twig joins two pegs at most 34 apart, on a floor of up to 160 by 100. It has to be on open floor, and can't cross or lie along a wall or a twig, or leave a gap that's too narrow for her.
- It makes no difference which twig is laid first, or from which end.
- Tab skips the pegs that a twig can't go to.
- The floor that twigs have cut off from her is shaded, and no other.

### Moving the end of a twig

When no twigs are left, taking hold of a peg that has exactly one twig lifts that end of it, by a drag, a tap or Enter. The other end stays on its peg. Otherwise the peg is held as usual.

- While the end is held, the twig isn't drawn, and the dotted route and the shading leave it out. The forecast, the count of twigs left and any hint's mark stay as they were.
- The ring of reach and the line to the pointer start at the peg that stayed. The pegs that are offered are those that a twig could go to from there with the old one out of the way, apart from the held peg.
- Choosing another peg leaves the cellar just as if the twig had been picked up and the new one laid. No other twig changes, and one Undo takes the whole of it back.
- If the new twig is refused, the page says why, and the end goes back. The peg that stayed is refused too, since a twig has to run from one peg to another.
- Anything that lets go of the held peg puts the end back. That isn't a step for Undo, and doesn't start the hints again.

### Taps, slides and drags

A press that hardly moves is a tap. One that moves but never leaves its peg is a slide, and one that leaves it is a drag.

- With nothing held, a tap picks up a twig or takes hold of a peg.
- A slide counts as a tap on its peg, whatever was held, except that a slide on the held peg keeps hold.
- A drag starts afresh from its own peg. But a drag from the peg that stayed carries the lifted end.
- Any press that ends on another peg brings the twig in hand to it.
- A drag that comes back to the held peg keeps hold, unless it carried an end.
- Any other press lets go, such as a tap on the held peg or a drag that ends on the floor. So do Enter on the held peg, Escape, a right click and a second finger.

### Double clicks

- A double click or double tap that closes a dialog does only what one click would. So the cellar ignores a press within half a second of a click on a dialog, if it's within 4 pixels of it, or 40 for a finger or a pen. It also ignores a slower one that the system counts as part of the same double click.
- A run of quick clicks on the main button counts as one.
- The second half of a double click on Hint is never taken as Do it, and a held key asks for just one hint.

### Hints

An answer is any set of twigs that the cellar accepts and that wins. A move lays or picks up one twig, so hints count moving an end as two, and never offer it. Hints lead to a nearest answer, which is one that's the fewest moves from the twigs on the floor.

- The first press says that the twigs win, or how many have to go and how many to lay. If any has to go, the second press marks one with a cross. Otherwise it rings a peg of a twig to lay, and the third shows that twig as a blue line.
- Once a twig is marked or shown, the button reads **Do it**, and makes that move as if by hand.
- Asking for a hint costs nothing, and never changes the twigs, but it stops a walk. No press takes more than a second.
- From any twigs in any cellar, following the hints wins in the fewest moves possible, and no hinted move is refused.
- Any change of the twigs, in any tab, starts the hints again, as does another cellar or a reload. Holding a peg, a refused twig or a walk doesn't.
- Ties are broken by position. A twig's first peg is its end with the lower x, or if those are equal, the lower y. Twigs are ordered by the x and y of that peg, and then of the other. Of two answers that are as near, hints lead to the one with the first twig that they differ in. They mark the first twig that has to go, or else the first to lay, and ring its first peg.

### Cellars

- Each cellar has an address, such as `?cellar=7`, and none is locked. It counts as solved once a winning walk has ended.
- The list of cellars starts with the first 13. It grows to take in the one that's open, any that has twigs or a win, and the one after a win.
- A number always means the same cellar, which takes the same twigs, since twigs and wins are saved by it.
- No cellar may allow a ring of islands round her home, since the floor outside it wouldn't be shaded.

### Undo and tabs

- Undo goes back to when the cellar was opened, by up to 1,000 steps. It doesn't outlast a visit. If the browser loads the page afresh on Back, as it may if it was left just after a move, that's a new visit.
- Two tabs that play one cellar show the same twigs, and Undo in either takes back the latest change.
- A tab that was away, at another site or frozen, can't know the order of what it missed. So all of that is one step, for Undo and for Redo.

### Saving

- A change to the twigs, the wins or the sound's switch outlasts a killed browser once it's five seconds old. That needs the browser's IndexedDB, without which a crash can take the last minute.
- What a crash took comes back a moment after the page opens. It isn't a move, so the page says nothing, and there's nothing to undo. If the device's clock was set back meanwhile, it looks like another tab's move.
- A move that's made in that moment replaces all that would have come back, and an address that names no cellar may open one whose win was still to come.
- Two windows that save within a few milliseconds of each other may lose one change, even in different cellars.
- What an earlier version of the page saved is kept, and so is whatever a tab that still has that version goes on to save. Such a tab doesn't see this version's changes.
- Saved progress that can't be read starts afresh, or from what an earlier version saved. Its text is kept under a key that ends in `one-feeler.unread`.

## What's proved

These hold for any cellar and any twigs. They're about the answers of the functions that the page calls, and not about what it then draws, says or stores. Only following the wall is proved always to end without a panic, so the rest hold whenever a call returns.

- She follows just the twigs, and the lines from corner to corner of the room and the things in it. At a junction she takes the leftmost way, and there's never a tie.
- Her route starts and ends at her home, with no side walked twice. Every side is on exactly one circuit.
- She walks all of her route, or as far as its first web, and collects exactly the crumbs on those sides, once each and as she comes to them.
- She wins exactly when she has met no web and eaten every crumb, in order if the cellar is ordered. The forecast shows a win exactly then, and finds nothing out of order in an unordered cellar.
- Each twig merges two circuits or splits one, the game knows which, and no other circuit changes.
- A twig is accepted exactly when there's one left and it meets the rules for twigs, though measuring open floor and gaps is only tested. Those on the floor always meet the rules, and give the same route if they're laid again in any order, from either end.
- A refusal changes nothing, and picking a twig up removes no other twig or wall.
- A peg lifts an end exactly when its rule says. Moving that end leaves the same twigs, or is refused for the same reason, as picking the twig up and laying the new one.
- The pegs that are offered are just those that would be accepted, apart from the held peg.
- The hints' search finds every answer, and nothing else. The moves that a hint counts lead to a nearest answer.
- Unless the twigs already win, a hint offers a move that can be made, and that leaves one fewer to make. It's the same in whatever order and from whichever end the twigs were laid, and so are the counts.
- Asking for a hint never saves any twigs.
- Changing what's remembered of one cellar leaves every other as it was.
- Taking in an earlier version's save keeps every win of both versions, and adds no other. A cellar gets that version's twigs if they've changed since they were last taken in, and otherwise keeps its own.
- The list of cellars reaches every one that its rule names, and goes no further.

The claims are in site/src/rules, apart from the last four, which are in play/game.stet and saves/diary.stet.

## What's checked as it runs

Opening a cellar panics if one of its walls has no length, two leave a corner in the same direction, her home isn't on a wall, or a side has two crumbs. A hint panics if the cellar has no answer, or could take two twigs that leave a peg in the same direction. The tests open and search all 100.

## What's only tested

- Measurements that use floats are only tested. They decide what counts as open floor and as too narrow a gap, and where a jar's or a crate's corners fall.
- Tests check the reason that a refusal gives, the numbers that the forecast gives for a losing route, and which answer and move a hint takes in a tie.
- They check that her trail stays clear of every wall, and that a cellar's own walls don't cross.
- It's proved that each shaded part is a circuit with a twig on it. That they cover just the floor that she can't get to is compared with water poured at her door, for every cellar's answer and for random twigs. A test also checks that no cellar allows a ring of islands round her home.
- Each of the 100 cellars is found to have between 3 and 25,040 answers, which all need all of its twigs.
- The fingerprints in cellars/pinned.txt show that no cellar has changed, nor any twig or pair of twigs that it takes. The page's own maps are compared with them too.
- Within one cellar, it's only tested that saving twigs keeps its win, and that saving a win keeps its twigs. So is when an earlier version's saves are taken in, and remembering what was last taken in.
- Everything on the page is only tested. That's the drawing, layout, words and counts, what each press or key does, what's drawn while an end is held, Undo, saving, crashes and tabs. For hints, it's what each press shows, when they start again, and that only Do it changes the floor.

No test listens to the chimes, or times a hint. By `stet profile`, the first press takes about 0.05 s in most cellars, and 0.3 s in the slowest, which is 57.

## The code

    stet prove           # proves the claims
    stet test            # runs the tests, some of them in Chromium
    stet test --scripts  # also runs test/, which kills Chromium, freezes a tab and clicks slowly
    stet release         # writes the site to site/dist

| In site/src | What it has |
|-|-|
| rules/ | The rules of walls, twigs, walks, the forecast and hints are here, with no vars or views. specs/ says what the claims about boards and walls mean. rewiring.stet and proofs/ have only proofs. |
| cellars/ | The named cellars are here, with the generator of the deep ones. |
| drawing/ | This works out the line that her body follows, and text for SVG. |
| play/ | This is the page's state. hand.stet turns presses into changes, game.stet makes them, and words.stet has what's said of them. Hints, the walk and the sound are here too. |
| saves/ | progress.stet saves the diary of diary.stet in the slots of slots.stet. crash.stet and earlier_page.stet deal with the unusual cases. |
| scene/, panel/ | These are the views of the cellar and of the controls, each with its styles. scene/dialog_guard.stet keeps a dialog's double click off the cellar. |
| *.tests | These are the page tests, with a file for each subject. They share the steps in playing.tests and pointing.tests, and the data in sample_twigs.tests and sample_saves.tests. |

The page uses Stet's look, icons, dialog, tooltips, shortcuts and extra/undo. It leaves out toasts, since news of a move belongs beside her route's forecast, and a toast would cover the controls.
