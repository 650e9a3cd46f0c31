# One Feeler on the Wall

A puzzle in HTML and SVG. A cave cricket keeps her right feeler on the wall and never lets go. Lay a few twigs in her dark cellar, so that she passes every crumb and gets home.

Drag between two pegs to lay a twig, or tap each in turn, and tap a twig to pick it up. With no twigs left, drag the end of one to another peg. Tab and Enter work too. A dotted line shows her route as you aim, and **Let her walk** traces it in light. If you're stuck, **Hint** starts from your own twigs. Twelve named cellars teach the game, with spiders from the fourth and crumbs in order from the seventh. Below them are 88 generated ones. Each has an address, such as `?cellar=7`, and the browser remembers your twigs and wins.

    stet run --watch     # serves it, and needs Node 22.15 or later
    stet prove           # proves the claims
    stet test            # runs the tests, some of them in Chromium
    stet test --scripts  # also kills a real Chromium, freezes a tab and double-clicks slowly
    stet release         # writes the site to site/dist

It's written in Stet, whose pages are experimental. It has only been tried in Chromium.

## The rules

- At every junction she takes the next wall in turning order, with no randomness.
- She walks each side of a wall at most once per circuit.
- She collects only the crumbs beside the sides that she walks.
- Each twig merges two circuits or splits one.

The brief leaves the rest open, and these are this page's choices.

- Each cellar has a set number of twigs. A twig joins two pegs at most 34 apart, on a floor of up to 160 by 100. It can't cross anything, or leave a gap that's too narrow for her. It makes no difference which twig is laid first, or from which end.
- A press that never leaves its peg counts as a tap there, however it slides, and whatever was held. But one that slides on the held peg keeps hold. A drag that leaves a peg starts from there, unless it carries a lifted end, as below.
- Tab skips the pegs that a twig can't go to.
- A double click or double tap that closes a dialog does only what one click would. So the cellar ignores a press within half a second of a click on a dialog, if it's within 4 pixels of it, or 40 for a finger or a pen. It also ignores a slower one that the system counts as part of the same double click.
- The floor that twigs have cut off from her is shaded, and no other. No cellar may allow a ring of islands round her home, since the floor outside it wouldn't be shaded.
- A number always means the same cellar, which takes the same twigs, since twigs and wins are saved by it.
- A web on a side that she walks stops her there, so it has to be shut away.
- She eats a crumb even when it's out of turn, but then an ordered cellar isn't solved.
- The forecast follows her whole route from home, past any web. In an ordered cellar, it names the first crumb whose next crumb has a lower number. It shows all the crumbs, no web and nothing out of order exactly when her walk would win.
- A cellar counts as solved once a winning walk has ended. None is locked, and hints cost nothing.
- The list of cellars starts with the first 13. It grows to take in the one that's open, any that has twigs or a win, and the one after a win.
- Undo goes back to when the cellar was opened, by up to 1,000 steps. It doesn't outlast a visit.
- Two tabs that play one cellar show the same twigs, and Undo in either takes back the latest change. But a tab that was away, at another site or frozen, can't know the order of what it missed. So all of that is one step, for Undo and for Redo. If the browser loads the page afresh on Back, as it may if it was left just after a move, that's a new visit.

### Saving

- A change that's five seconds old outlasts a browser that's killed. That goes for twigs, wins and the sound's switch, and it needs the browser's IndexedDB. Without that, a crash can take the last minute.
- What a crash took comes back a moment after the page opens. It isn't a move, so the page says nothing, and there's nothing to undo. But a move that's made in that moment replaces all that would have come back, and an address that names no cellar may open one whose win was still to come. If the device's clock was set back meanwhile, what comes back looks like another tab's move.
- Two windows that save within a few milliseconds of each other may lose one change, even in different cellars.
- What an earlier version of the page saved is kept, and so is whatever a tab that still has that version goes on to save. Such a tab doesn't see this version's changes.
- Saved progress that can't be read starts afresh, or from what an earlier version saved. Its text is kept under a key that ends in `one-feeler.unread`.

### Moving the end of a twig

When no twigs are left, taking hold of a peg that has exactly one twig lifts that end of it, by a drag, a tap or Enter. The other end stays on its peg. Any other peg is held as usual, and so is every peg while a twig is left to lay.

- While the end is held, the twig is off the floor. It isn't drawn, and the dotted route and the shading leave it out. The forecast, the count of twigs left and any hint's mark stay as they were.
- The ring of reach and the line to the pointer start at the peg that stayed. The pegs that are offered are those that a twig could go to from there with the old one out of the way, apart from the held peg.
- A drag from the peg that stayed carries that same end. Letting go on a peg does what tapping it would, and letting go on the floor puts the end back.
- Choosing another peg leaves the cellar just as if the twig had been picked up and the new one laid. No other twig changes, and one Undo takes the whole of it back.
- If the new twig is refused, the page says why, and the old one goes back. The peg that stayed is refused too, since a twig has to run from one peg to another.
- Choosing the held peg again puts the end back, as does dragging it away and back again, or anything else that lets go of a peg. A press that slides on the held peg, and never leaves it, keeps the end held.
- An end that goes back isn't a step for Undo, and doesn't start the hints again.

### Hints

An answer is any set of twigs that the cellar accepts and that wins. A move lays or picks up one twig, so hints count moving an end as two, and never offer it. Hints lead to a nearest answer, which is one that's the fewest moves from the twigs on the floor.

- The first press says that the twigs win, or how many have to go and how many to lay. If any has to go, the second press marks one with a cross. Otherwise it rings a peg of a twig to lay, and the third shows that twig as a blue line.
- Once a twig is marked or shown, the button reads **Do it**, and makes that move as if by hand. Asking for a hint never changes the twigs, so the second half of a double click is never taken as Do it.
- From any twigs in any cellar, following the hints wins in the fewest moves possible, and no hinted move is refused.
- Any change of the twigs, in any tab, starts the hints again, as does another cellar or a reload. Holding a peg, a refused twig or a walk doesn't. A hint stops a walk, and a held key is one press.
- Ties are broken by position. A twig's first peg is its end with the lower x, or if those are equal, the lower y. Twigs are ordered by the x and y of that peg, and then of the other. Of two answers that are as near, hints lead to the one with the first twig that they differ in. They mark the first twig that has to go, or else the first to lay, and ring its first peg.
- No press takes more than a second.

## What's proved

These hold for any cellar and any twigs. They're about the answers of the functions that the page calls, and not about what it then draws, says or stores. Only following the wall is proved always to end without a panic, so the rest hold whenever a call returns.

**Her walk.** A circuit is a loop of sides that following the wall leads round, and her route is the one that passes her home.

- The walls that she follows are just the twigs, and the lines from corner to corner of the room and the things in it.
- At a junction she takes the leftmost way, which is the next in turning order, and there's never a tie.
- Her route starts at her home and always comes back there, with no side walked twice. Every side of every wall is on exactly one circuit.
- She walks all of her route, or as far as its first web. She collects exactly the crumbs on the sides that she walked, each once, in the order that she came to them.
- She wins exactly when she has met no web and eaten every crumb, as they're numbered if the cellar is ordered.
- The forecast has all the crumbs, no web and nothing out of order exactly when her walk would win. It finds nothing out of order in an unordered cellar. The numbers that it gives for a losing route are only tested.

**Twigs**

- Each twig merges two circuits or splits one, the game knows which, and no other circuit changes.
- A twig is accepted exactly when there's one left, it joins two pegs at most 34 apart, it doesn't cross or lie along a wall or a twig, it's on open floor, and it leaves no gap too narrow. How those last two are measured is only tested.
- The twigs on the floor always meet those rules, and the pegs that are offered for a new twig are just those that would be accepted.
- A refused twig changes nothing, and picking one up removes no other twig or wall.
- The twigs on the floor can be laid again in any order, and each from either end. All are accepted, and her route is the same.
- A peg lifts an end exactly when no twigs are left and just one twig ends there. The pegs that are then offered are those that a twig could go to from the peg that stayed, with the old twig out of the way. The held peg isn't offered.
- Moving an end leaves the same twigs, or is refused for the same reason, as picking the twig up and laying the new one. No other twig changes, none is lost or gained, and a refusal changes nothing.

**Hints.** Here a move lays or picks up one twig, so moving an end counts as two.

- The search behind the hints finds every answer, and nothing else. The moves that a hint counts lead to an answer, and no answer is fewer moves away.
- A hint offers a move unless the twigs already win. That move picks up a twig that's there, or lays one that will be accepted, and it leaves one fewer to make. So following the hints wins in the fewest moves possible.
- The same twigs get the same counts and the same move, in whatever order and from whichever end they were laid.
- Asking for a hint never saves any twigs. That it leaves the floor as it was is only tested.

**Progress**

- Changing what's remembered of one cellar leaves every other cellar's twigs and win as they were. Within one cellar, it's only tested that saving twigs keeps its win, and that saving a win keeps its twigs.
- Taking in what an earlier version of the page saved keeps every win of both versions, and adds no other. A cellar gets that version's twigs if they've changed since they were last taken in, and otherwise keeps its own. When that's done, and remembering what was last taken in, are only tested.
- The list of cellars reaches the 13th, the one that's open, any that has twigs or a win, and the one after a win. It goes no further.

The claims are in site/src/rules, apart from the last four, which are in play/game.stet and play/progress.stet.

## What's checked as it runs

Opening a cellar panics if one of its walls has no length, two leave a corner in the same direction, her home isn't on a wall, or a side has two crumbs. A hint panics if the cellar has no answer, or could take two twigs that leave a peg in the same direction. The tests open and search all 100.

## What's only tested

- The measurements, which use floats: what counts as open floor and as too narrow a gap, and where a jar's or a crate's corners fall. So is the reason that a refusal gives.
- That her trail stays clear of every wall, and that a cellar's own walls don't cross.
- Which parts are shaded. It's proved that each is a circuit with a twig on it. That they cover just the floor that she can't get to is compared with water poured at her door, for every cellar's answer and for random twigs. The shading would miss the floor outside a ring of islands round her home, so a test checks that no cellar allows one.
- That each of the 100 cellars has between 3 and 25,040 answers, which all need all of its twigs.
- Which answer and move are taken in a tie, and which two crumbs the forecast names.
- That no cellar has changed, nor any twig or pair of twigs that it takes. cellars/pinned.txt has their fingerprints, and the page's own maps are compared with them too.
- Everything on the page: the drawing and its layout, the words and counts, the mouse, keys and touch, slides and double clicks, Undo, saving, what outlasts a crash and keeping two tabs in step. For hints, that's what each press shows, when they start again, and that only Do it changes the floor. For moving an end, it's which gesture moves it or puts it back, what's drawn while it's held, and that one Undo takes it back.

No test listens to the chimes, or times a hint. By `stet profile`, the first press takes about 0.05 s in most cellars, and 0.3 s in the slowest, which is 57.

## The code

| In site/src | What it has |
|-|-|
| rules/ | Geometry, following walls, laying twigs, judging a walk, the forecast and the search for a nearest answer, with no vars or views. rewiring.stet and proofs/ have only proofs |
| cellars/ | The named cellars, and the generator of the deep ones |
| drawing/ | The line that her body follows, and text for SVG |
| play/ | The page's state: gestures, moves, hints, the walk, saving and sound |
| scene/, panel/ | The views of the cellar and of the controls, each with its styles |

The scripts in test/ drive the built site in Chromium, for what a page test can't do.

The page uses Stet's look, icons, dialog, tooltips, shortcuts and extra/undo. It leaves out toasts, since news of a move belongs beside her route's forecast, and a toast would cover the controls.
