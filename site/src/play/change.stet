// What a player can do to the twigs in one step, which one Undo takes back.
import ../rules/board { Board, Move, Refusal }
import ../rules/geometry { Point, Side }

// A hint holds a Move and not a Change, so it can't offer to move an end. The twig whose end moves
// is named from the peg that stays.
pub type Change = move(Move) | move_end(twig: Side, to: Point) | clear

// Makes the change, or returns why it can't be made.
pub fn Change.apply(self, edit played: Board) -> Refusal? {
  match self {
    :move(:lay(twig)) => return played.lay(twig)
    :move(:pick_up(twig)) => played.pick_up(twig)
    :move_end(twig, to) => return played.move_end(twig, to)
    :clear => played = Board(played.cellar)
  }

  none
}
