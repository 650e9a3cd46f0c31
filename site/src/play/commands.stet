// Everything that a button or a key can do to the game.
import router
import widgets/shortcuts
import ../cellars/stairs { deepest }
import ./game
import ./walk

pub table Command | label: Str        | keys: Str {
  set_out         | "Let her walk"    | "w"
  skip            | "Skip to the end" | "s"
  descend         | "Next cellar"     | "n"
  undo            | "Undo"            | "mod+z"
  redo            | "Redo"            | "mod+shift+z"
  clear           | "Clear"           | "c"
  hint            | "Hint"            | "h"
}

pub const keyed = Command.all.map(id => shortcuts.Command { id, label: id.label, keys: id.keys })

// What the main button does now.
pub live foremost =
  [Command.skip, Command.descend].first_where(it => is_available(it)) else Command.set_out

pub fn is_do_it(command: Command) -> Bool { command == :hint and game.hinted_move is not none }

pub fn is_available(command: Command) -> Bool {
  match command {
    :set_out => not walk.is_walking
    :skip => walk.is_walking
    :descend => walk.is_won and game.depth < deepest
    :undo => game.history.can_undo()
    :redo => game.history.can_redo()
    :clear => not game.played.twigs.is_empty()
    :hint => true
  }
}

pub fn run(command: Command) {
  if not is_available(command) { return }
  match command {
    :set_out => game.set_out()
    :skip => walk.skip()
    :descend => router.push("?cellar={game.depth + 1}")
    :undo => game.step_back()
    :redo => game.step_forward()
    :clear => game.make(:clear)
    :hint => if game.hinted_move is some(move) {
      game.make(:move(move))
    } else {
      game.ask_for_hint()
    }
  }
}
