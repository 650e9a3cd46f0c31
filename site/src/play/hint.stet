// How much of the advice the player has been shown. Each press shows a little more.
import ../rules/advice { Advice }
import ../rules/board { Move }
import ../rules/geometry { Side }

// `one_end` shows only the peg that a twig to lay starts from.
pub type Hint = counts(Advice) | one_end(Side) | whole(Move)

pub fn Hint.further(self) -> Hint {
  match self {
    :counts(given) => match given.first_move() {
      some(:lay(twig)) => :one_end(twig)
      some(:pick_up(twig)) => :whole(:pick_up(twig))
      none => self
    }
    :one_end(twig) => :whole(:lay(twig))
    :whole(_) => self
  }
}
