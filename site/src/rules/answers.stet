// Finds every answer to a cellar. It follows her from home, and only decides whether to lay a twig
// when she comes to it. So a web or a crumb out of turn rules out every set that begins that way.
import ./board { Board, are_clear, is_layout }
import ./cellar { Cellar }
import ./geometry { Side }
import ./maze { Maze, chosen }
import ./outing { is_winning }
import ./walls

part proofs/answers

// The way that she's about to try, and how many crumbs she has eaten.
data Place { way: Size, eaten: Size }

type Stop = lost | fork(twig: Size, place: Place) | fed

// A twig that's neither laid nor ruled out is still to be decided.
data Draft { is_laid: List<Bool>, is_ruled_out: List<Bool>, spare: Int }

pub spec fn wins(played: Board) -> Bool { is_winning(played.route(), played.cellar) }

pub spec fn is_answer(puzzle: Maze, set: [Bool]) -> Bool {
  set.size == puzzle.twigs.size
    and is_layout(puzzle.room, chosen(puzzle.twigs, set, set.size))
    and every played: Board {
      if puzzle.describes(set, played) { wins(played) }
    }
}

// Each answer says, for each of the maze's twigs, whether it's laid.
pub fn all(puzzle: Maze) -> List<List<Bool>> {
  claim every set in result { is_answer(puzzle, set) }

  // None is missed.
  claim every played: Board {
    if played.cellar == puzzle.room and wins(played) {
      any set in result { puzzle.describes(set, played) }
    }
  }

  nothing = List.filled(puzzle.twigs.size, false)
  var draft = Draft { is_laid: nothing, is_ruled_out: nothing, spare: puzzle.room.twig_count() }
  var found = List<List<Bool>>()
  proof she_starts_at_home(puzzle)
  explore(puzzle, Place { way: puzzle.home, eaten: 0 }, edit draft, edit found)
  found
}

fn explore(puzzle: Maze, from: Place, edit draft: Draft, edit found: List<List<Bool>>) {
  proved require is_sound(draft, puzzle) and all_come_to(from, draft, puzzle)
  proved require every set in found { is_answer(puzzle, set) }
  claim draft == old draft
  claim every set in old found { found.has(set) }
  claim every set in found { is_answer(puzzle, set) }
  claim every played: Board {
    if agrees(played, old draft, puzzle) and wins(played) {
      any set in found { puzzle.describes(set, played) }
    }
  }

  (twig, place) = match follow(puzzle, from, draft) {
    :lost => return
    :fork(twig, place) => (twig, place)
    :fed => {
      // A spare twig could still lie where she never goes.
      twig = draft.any_open(puzzle) else {
        proof nothing_is_left_to_decide(puzzle, draft)
        found.push(draft.is_laid)
        return
      }

      (twig, from)
    }
  }

  draft.is_laid[twig] = true
  draft.spare -= 1
  explore(puzzle, place, edit draft, edit found)
  draft.spare += 1
  draft.is_laid[twig] = false

  draft.is_ruled_out[twig] = true
  explore(puzzle, place, edit draft, edit found)
  draft.is_ruled_out[twig] = false
}

fn follow(puzzle: Maze, from: Place, draft: Draft) -> Stop {
  proved require is_sound(draft, puzzle) and all_come_to(from, draft, puzzle)
  claim every played: Board {
    if agrees(played, draft, puzzle) and result is not :fork(_, _) {
      wins(played) == (result is :fed)
    }
  }

  claim if result is :fork(twig, place) {
    can_lay(twig, draft, puzzle) and all_come_to(place, draft, puzzle)
  }

  var at = from.way, eaten = from.eaten
  loop {
    // She gets this far safely on every board that the draft could still turn into.
    invariant all_come_to(Place { way: at, eaten }, draft, puzzle)

    proof all_try_a_way(puzzle, draft, at, eaten)
    way = puzzle.ways[at]
    if way.twig is some(twig) and not draft.is_laid[twig] {
      if draft.is_open(twig, puzzle) { return :fork(twig, Place { way: at, eaten }) }
      at = way.instead
    } else {
      if way.has_web { return :lost }
      if way.crumb is some(crumb) {
        if puzzle.room.is_ordered and crumb != eaten { return :lost }
        eaten += 1
      }

      at = way.onward
    }

    if at == puzzle.home {
      return if eaten == puzzle.room.crumbs.size { :fed } else { :lost }
    }
  }
}

fn Draft.is_open(self, twig: Size, puzzle: Maze) -> Bool {
  proved require is_sound(self, puzzle) and twig < puzzle.twigs.size and not @is_laid[twig]
  claim result == can_lay(twig, self, puzzle)

  @spare > 0 and not @is_ruled_out[twig] and not puzzle.rivals[twig].any(rival => @is_laid[rival])
}

fn Draft.any_open(self, puzzle: Maze) -> Size? {
  proved require is_sound(self, puzzle)
  claim if result is some(twig) {
    can_lay(twig, self, puzzle)
  } else {
    every twig in 0..puzzle.twigs.size { not can_lay(twig, self, puzzle) }
  }

  for twig in 0..puzzle.twigs.size {
    if not @is_laid[twig] and @is_open(twig, puzzle) { return twig }
  }

  none
}
