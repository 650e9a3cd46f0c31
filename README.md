# One Feeler on the Wall

A puzzle in HTML and SVG. A cave cricket keeps her right feeler on the wall and never lets go. Lay a few twigs in her dark cellar, so that she passes every crumb and gets home.

Drag between two pegs to lay a twig, or tap each in turn, and tap a twig to pick it up. Tab and Enter work too. A dotted line shows her route as you aim, and **Let her walk** traces it in light. Twelve named cellars teach the game, with spiders from the fourth and crumbs in order from the seventh. Below them are 88 generated ones. Each has an address, such as `?cellar=7`, and the browser remembers your twigs and wins.

    stet run --watch    # serves it, and needs Node 22.15 or later
    stet prove          # proves the claims
    stet test           # runs the tests, some of them in Chromium
    stet release        # writes the site to site/dist

It's written in Stet, whose pages are experimental. It has only been tried in Chromium.

## The rules

- At every junction she takes the next wall in turning order, with no randomness.
- She walks each side of a wall at most once per circuit.
- She collects only the crumbs beside the sides that she walks.
- Each twig merges two circuits or splits one.

The brief leaves the rest open, and these are this page's choices.

- Each cellar has a set number of twigs. A twig joins two pegs at most 34 apart, on a floor of up to 160 by 100. It can't cross anything, or leave a gap that's too narrow for her.
- A web on a side that she walks stops her there, so it has to be shut away.
- She eats a crumb even when it's out of turn, but then an ordered cellar isn't solved.
- A cellar counts as solved once a winning walk has ended. None is locked, and hints cost nothing.
- Undo goes back to when the cellar was opened. If two tabs play one cellar, the twigs of the last to move are saved.

## What's proved

These hold for any walls and twigs. The claims are in site/src/rules.

- The wall that she takes starts where the last one ended, and no other comes sooner in turning order, or ties with it. The bearings that this order uses really do run clockwise.
- Following the wall always brings her back to where she began, with no side walked twice.
- Given a route, she walks all of it, or as far as its first web. She collects exactly the crumbs on the sides that she walked, in the order that she came to them.
- A route wins exactly when it has every crumb, has no web, and keeps the order if the cellar asks for one.
- The twigs on the floor never outnumber the cellar's allowance, outreach a twig, or cross a wall or each other. A refused twig changes nothing, and picking one up removes no other twig or wall.

## What's only tested

- That turning order keeps the wall on her right and not her left, and what counts as two walls crossing.
- That a cellar's things become the right walls, and that the route which is judged is the one through her home.
- That each twig changes the number of circuits by one, in the way that the page says, and which parts are shaded as shut away.
- That good twigs are accepted, and those that leave the floor or make too narrow a gap are refused.
- That each of the 100 cellars has an answer, which needs all of its twigs. A cellar may have other answers, and shorter ones.
- Everything on the page: the drawing, the words and counts, the mouse, keys and touch, Undo, hints and saving.

No test listens to the chimes.

## The code

| In site/src | What it has |
|-|-|
| rules/ | Geometry, following walls, laying twigs and judging a walk, with no vars or views |
| cellars/ | The named cellars, and the generator of the deep ones |
| drawing/ | The line that her body follows, and text for SVG |
| play/ | The page's state: gestures, moves, the walk, saving and sound |
| scene/, panel/ | The views of the cellar and of the controls, each with its styles |

The page uses Stet's look, icons, dialog, tooltips, shortcuts and extra/undo. It leaves out toasts, since news of a move belongs beside her route's forecast, and a toast would cover the controls.
