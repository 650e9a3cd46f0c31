// The cellar that's being played, and what the player is doing to it.
import router
import extra/undo
import ../cellars/stairs { Depth, cellar_at }
import ../rules/advice { Advice }
import ../rules/board { Board, Move }
import ../rules/geometry { Point, Side }
import ../rules/vector { Vector }
import ../saves/crash
import ../saves/progress
import ./hand { Gesture, Hand }
import ./hint { Hint }
import ./walk
import ./words

pub var depth: Depth = addressed_depth() else progress.first_unsolved()
pub var played = as_it_was_left(@depth)
pub var player = Hand()
pub var history = undo.History<Board>.new()

// What the player has been shown since the twigs last changed.
pub var shown: Hint? = none

// What the last move did, or why it was refused.
pub var notice = ""

pub live hinted_move: Move? = if @shown is some(:whole(move)) { move } else { none }

pub live aim = @player.aim(@played)
pub live held = @player.held
pub live targets = if @held is some(peg) { @played.offered(peg) } else { List<Point>() }

// A twig whose end is held stays in `played`, so letting go of it has nothing to put right.
pub live lifted: Side? = if @held is some(peg) { @played.lifted_at(peg) } else { none }
pub live floor = if @lifted is some(twig) { @played.without(twig) } else { @played }

// While a twig is aimed, the picture shows the route that it would give her.
pub live preview = with_twig(@floor, @aim)

fn with_twig(take trial: Board, twig: Side?) -> Board {
  if twig is some(aimed) { _ = trial.lay(aimed) }
  trial
}

fn addressed_depth() -> Depth? { Depth.of(try (try router.query("cellar")).to_int()) }

fn as_it_was_left(number: Depth) -> Board {
  Board.with_twigs(cellar_at(number), progress.twigs_in(number))
}

// The address always names the cellar, so that links, reloading and Back all work.
task follow_address {
  restart on router.url

  wanted = addressed_depth() else {
    router.replace("?cellar={@depth}")
    return
  }

  if wanted == @depth { return }
  start_afresh("")
  @depth = wanted
  @played = as_it_was_left(wanted)
  @history.clear()
  @shown = none
}

live saved_twigs = progress.twigs_in(@depth)

// Each move saves all the twigs, so a tab that fell behind would erase what another had laid.
// Catching up is a step that Undo can take back, unless it's with what a crash had taken.
task follow_other_tabs {
  restart on @saved_twigs

  saved = Board.with_twigs(@played.cellar, @saved_twigs)
  if saved.twigs == @played.twigs { return }
  if crash.were_twigs_recovered() {
    @history.clear()
    start_afresh("")
  } else {
    @history.record(@played)
    start_afresh("The twigs were moved in another tab.")
  }

  @played = saved
  @shown = none
}

task record_win {
  run while walk.is_won

  progress.mark_solved(@depth)
}

// Taking hold of a peg calls her home, so that her old trail doesn't hide the new route.
task call_her_home {
  restart on @held

  if @held is not none { walk.clear() }
}

pub fn press(pointer: Int, spot: Vector) { @player.press(pointer, spot) }
pub fn forget_press() { @player.forget_press() }
pub fn point_at(spot: Vector) { @player.move_to(spot, @played) }
pub fn point_away() { @player.leave() }
pub fn let_go() { @player = Hand() }

pub fn release(pointer: Int, spot: Vector) {
  if @player.release(pointer, spot, @played) is some(gesture) { finish(gesture) }
}

pub fn choose(peg: Point) {
  if @player.choose(peg, @played) is some(gesture) { finish(gesture) }
}

fn finish(gesture: Gesture) {
  match gesture {
    :lay(twig) => lay(twig)
    :pick_up(twig) => pick_up(twig)
    :move_end(twig, to) => move_end(twig, to)
  }
}

pub fn make(move: Move) {
  match move {
    :lay(twig) => lay(twig)
    :pick_up(twig) => pick_up(twig)
  }
}

fn lay(twig: Side) {
  before = @played
  if @played.lay(twig) is some(refusal) {
    start_afresh(words.refused(refusal))
    return
  }

  @history.record(before)
  keep_change(words.laid(@played.effect_of(twig)))
}

fn pick_up(twig: Side) {
  @history.record(@played)
  @played.pick_up(twig)
  keep_change("You picked up a twig.")
}

fn move_end(twig: Side, to: Point) {
  before = @played
  if @played.move_end(twig, to) is some(refusal) {
    start_afresh(words.refused(refusal))
    return
  }

  @history.record(before)
  keep_change("You moved a twig.")
}

pub fn clear() {
  @history.record(@played)
  @played = Board(@played.cellar)
  keep_change("You picked up all the twigs.")
}

pub fn step_back() {
  @history.undo(edit @played)
  keep_change("Undone.")
}

pub fn step_forward() {
  @history.redo(edit @played)
  keep_change("Redone.")
}

pub fn ask_for_hint() {
  // Asking never makes a move, or saves any twigs.
  claim make never called and progress.save_twigs never called

  next: Hint = if @shown is some(last) { last.further() } else { :counts(Advice.on(@played)) }
  @shown = next
  start_afresh(words.hinted(next, @played))
}

fn keep_change(news: Str) {
  progress.save_twigs(@depth, @played.twigs)
  @shown = none
  start_afresh(news)
}

fn start_afresh(news: Str) {
  let_go()
  walk.clear()
  @notice = news
}

pub fn set_out() {
  start_afresh("")
  walk.start(@played)
}
