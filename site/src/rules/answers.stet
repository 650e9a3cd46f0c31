// Finds every answer to a cellar. It follows her from home, and only decides whether to lay a twig
// when she comes to it. So a web or a crumb out of turn rules out every set that begins that way.
import ./maze { Maze }

// The way that she's about to try, and how many crumbs she has eaten.
data Place { way: Size, eaten: Size }

type Stop = lost | fork(twig: Size, place: Place) | fed

// A twig that's neither laid nor ruled out is still to be decided.
data Draft { is_laid: List<Bool>, is_ruled_out: List<Bool>, spare: Int }

// Each answer says, for each of the maze's twigs, whether it's laid.
pub fn all(puzzle: Maze) -> List<List<Bool>> {
  nothing = List.filled(puzzle.twigs.size, false)
  var draft = Draft { is_laid: nothing, is_ruled_out: nothing, spare: puzzle.room.twig_count() }
  var found = List<List<Bool>>()
  explore(puzzle, Place { way: puzzle.home, eaten: 0 }, edit draft, edit found)
  found
}

fn explore(puzzle: Maze, from: Place, edit draft: Draft, edit found: List<List<Bool>>) {
  (twig, place) = match follow(puzzle, from, draft) {
    :lost => return
    :fork(twig, place) => (twig, place)
    :fed => {
      // A spare twig could still lie where she never goes.
      twig = draft.any_open(puzzle) else {
        found.push(draft.is_laid)
        return
      }

      (twig, from)
    }
  }

  draft.is_laid[twig] = true
  draft.spare -= 1
  explore(puzzle, place, edit draft, edit found)
  draft.spare += 1
  draft.is_laid[twig] = false

  draft.is_ruled_out[twig] = true
  explore(puzzle, place, edit draft, edit found)
  draft.is_ruled_out[twig] = false
}

fn follow(puzzle: Maze, from: Place, draft: Draft) -> Stop {
  var at = from.way, eaten = from.eaten
  loop {
    way = puzzle.ways[at]
    if way.twig is some(twig) and not draft.is_laid[twig] {
      if draft.is_open(twig, puzzle) { return :fork(twig, Place { way: at, eaten }) }
      at = way.instead
    } else {
      if way.has_web { return :lost }
      if way.crumb is some(crumb) {
        if puzzle.room.is_ordered and crumb != eaten { return :lost }
        eaten += 1
      }

      at = way.onward
    }

    if at == puzzle.home {
      return if eaten == puzzle.room.crumbs.size { :fed } else { :lost }
    }
  }
}

fn Draft.is_open(self, twig: Size, puzzle: Maze) -> Bool {
  @spare > 0 and not @is_ruled_out[twig] and not puzzle.rivals[twig].any(rival => @is_laid[rival])
}

fn Draft.any_open(self, puzzle: Maze) -> Size? {
  for twig in 0..puzzle.twigs.size {
    if not @is_laid[twig] and @is_open(twig, puzzle) { return twig }
  }

  none
}
