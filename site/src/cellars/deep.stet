// Below the named cellars, each one is dug from its number, so it's the same for every player.
// The twigs are laid first and the crumbs are dropped along the route, so there's always an answer.
import random { Rng }
import ../rules/board { Board, Effect }
import ../rules/cellar { Cellar, Thing, barrel, crate, jar, outline, slat }
import ../rules/geometry { Side }
import ../rules/outing { Outing }
import ../rules/vector { Vector, beside }
import ./rooms

const narrowest_aisle = 12.0
const gap_between_crumbs = 15.0

const moods: List<Text> = ["damp", "forgotten", "whispering", "crooked", "mossy", "silent", "dusty"]
const places: List<Text> = ["larder", "undercroft", "coal hole", "buttery", "icehouse", "vault"]

pub fn dig(number: Size) -> Cellar {
  name = "The {moods[number % moods.size]} {places[number % places.size]}"
  var rng = random.new(number)
  loop {
    if set_puzzle(furnish(name, edit rng), edit rng) is some(room) { return room }
  }
}

fn furnish(name: Str, edit rng: Rng) -> Cellar {
  corners = [rooms.hall, rooms.vault, rooms.chimney][rng.below(3)]
  var room = Cellar {
    name,
    advice: "Few crickets come this deep. Shut the web away, and serve the crumbs in order.",
    room: corners,
    things: [],
    home: outline(corners)[rng.below(corners.size)],
    crumbs: [],
    is_ordered: true,
    answer: [],
  }

  for _ in 0..60 {
    thing = random_thing(edit rng)
    if room.things.size < 5 and fits(thing, room) { room.things.push(thing) }
  }

  room
}

fn random_thing(edit rng: Rng) -> Thing {
  (x, y) = (24 + rng.below(113), 24 + rng.below(53))
  match rng.below(12) {
    0..=3 => jar(x, y, tilt: 30 * rng.below(2))
    4..=7 => crate(x, y, tilt: rng.below(90))
    8..=10 => barrel(x, y)
    else => slat([(x - 10, y - 8 + rng.below(17)), (x + 10, y)])
  }
}

fn fits(thing: Thing, room: Cellar) -> Bool {
  room.is_open_floor(thing.center())
    and keeps_clear(thing.walls(), room.walls())
    and keeps_clear(room.walls(), thing.walls())
}

fn keeps_clear(walls: [Side], others: [Side]) -> Bool {
  ends = walls.flat_map(wall => [Vector.of(wall.from), Vector.of(wall.to)])
  ends.all(end => others.all(other => end.distance_to_wall(other) >= narrowest_aisle))
}

// Joins every island, and then shuts one part away for a web. It's none if that makes a poor
// puzzle.
fn set_puzzle(take room: Cellar, edit rng: Rng) -> Cellar? {
  // Until the answer is known, a stand-in of the right length sets the number of twigs.
  room.answer = List.filled(room.things.size + 1, room.home)
  var draft = Board(room)
  for _ in room.things { draft = try with_random_twig(draft, :merges, edit rng) }
  whole = draft.route().filter(side => not draft.has_twig(side))
  draft = try with_random_twig(draft, :splits, edit rng)
  kept = draft.route().filter(side => not draft.has_twig(side))

  room.webs = [try free_side(whole.filter(side => not kept.has(side)), room, edit rng)]
  for corners in room.things.map(thing => thing.corners) + [room.room, room.pegs()] {
    crumb = try free_side(kept.filter(side => corners.has(side.from)), room, edit rng)
    room.crumbs.push(crumb)
  }

  room.crumbs = kept.filter(side => room.crumbs.has(side))
  room.answer = draft.twigs
  if room.things.size >= 4 and needs_every_twig(room) { room } else { none }
}

fn with_random_twig(take draft: Board, effect: Effect, edit rng: Rng) -> Board? {
  route = draft.route()
  for _ in 0..40 {
    from = route[rng.below(route.size)].from
    to = rng.choice(draft.targets(from)) else continue
    twig = Side { from, to }
    if draft.lay(twig) is none and draft.effect_of(twig) == effect { return draft }
    draft.pick_up(twig)
  }

  none
}

fn free_side(sides: [Side], room: Cellar, edit rng: Rng) -> Side? {
  taken = (room.crumbs + room.webs + [room.home]).map(beside)
  rng.choice(
    sides.filter(side => taken.all(spot => spot.distance(beside(side)) >= gap_between_crumbs))
  )
}

fn needs_every_twig(room: Cellar) -> Bool {
  room.answer.all(twig => {
    Outing.on(Board.with_twigs(copy room, room.answer.filter(other => other != twig))).ending
      != :fed
  })
}
