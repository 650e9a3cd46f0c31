// The cellar that's being played, and what the player is doing to it.
import router
import extra/undo
import ../cellars/stairs { Depth, cellar_at }
import ../rules/advice { Advice }
import ../rules/board { Board, Move }
import ../rules/geometry { Point, Side }
import ../rules/vector { Vector }
import ../saves/crash
import ../saves/progress
import ./change { Change }
import ./hand { Hand }
import ./hint { Hint }
import ./walk
import ./words

pub var depth: Depth = addressed_depth() else progress.first_unsolved()
pub var played = as_it_was_left(@depth)
pub var player = Hand()
pub var history = undo.History<Board>.new()

// What the player has been shown since the twigs last changed.
pub var shown: Hint? = none

// What the last move did, or why it was refused.
pub var notice = ""

pub live hinted_move: Move? = if @shown is some(:whole(move)) { move } else { none }

pub live aim = @player.aim(@played)
pub live held = @player.held
pub live targets = if @held is some(peg) { @played.offered(peg) } else { List<Point>() }

// A twig whose end is held stays in `played`, so letting go of it has nothing to put right.
pub live lifted: Side? = if @held is some(peg) { @played.lifted_at(peg) } else { none }
pub live floor = if @lifted is some(twig) { @played.without(twig) } else { @played }

// While a twig is aimed, the picture shows the route that it would give her.
pub live preview = with_twig(@floor, @aim)

fn with_twig(take trial: Board, twig: Side?) -> Board {
  if twig is some(aimed) { _ = trial.lay(aimed) }
  trial
}

fn addressed_depth() -> Depth? { Depth.of(try (try router.query("cellar")).to_int()) }

fn as_it_was_left(number: Depth) -> Board {
  Board.with_twigs(cellar_at(number), progress.twigs_in(number))
}

// The address always names the cellar, so that links, reloading and Back all work.
task follow_address {
  restart on router.url

  wanted = addressed_depth() else {
    router.replace("?cellar={@depth}")
    return
  }

  if wanted == @depth { return }
  @depth = wanted
  show_as_opened(as_it_was_left(wanted))
}

live saved_twigs = progress.twigs_in(@depth)

// Each move saves all the twigs, so a tab that fell behind would erase what another had laid.
// Catching up is a step that Undo can take back, unless it's with what a crash had taken.
task follow_other_tabs {
  restart on @saved_twigs

  saved = Board.with_twigs(@played.cellar, @saved_twigs)
  if saved.twigs == @played.twigs { return }
  if crash.were_twigs_recovered() {
    show_as_opened(saved)
  } else {
    show_as_step(saved, words.moved_in_another_tab)
  }
}

task record_win {
  run while walk.is_won

  progress.mark_solved(@depth)
}

// Taking hold of a peg calls her home, so that her old trail doesn't hide the new route.
task call_her_home {
  restart on @held

  if @held is not none { walk.clear() }
}

pub fn press(pointer: Int, spot: Vector) { @player.press(pointer, spot) }
pub fn take_back_press() { @player.take_back_press() }
pub fn point_at(spot: Vector) { @player.move_to(spot, @played) }
pub fn point_away() { @player.leave() }
pub fn let_go() { @player = Hand() }

pub fn release(pointer: Int, spot: Vector) {
  if @player.release(pointer, spot, @played) is some(change) { make(change) }
}

pub fn choose(peg: Point) {
  if @player.choose(peg, @played) is some(change) { make(change) }
}

pub fn make(change: Change) {
  var after = copy @played
  if change.apply(edit after) is some(refusal) {
    start_afresh(words.refused(refusal))
    return
  }

  news = words.changed(change, after)
  show_as_step(after, news)
  save()
}

pub fn step_back() {
  var earlier = copy @played
  @history.undo(edit earlier)
  show(earlier, words.undone)
  save()
}

pub fn step_forward() {
  var later = copy @played
  @history.redo(edit later)
  show(later, words.redone)
  save()
}

pub fn ask_for_hint() {
  // Asking never makes a move, or saves any twigs.
  claim make never called and progress.save_twigs never called

  next: Hint = if @shown is some(last) { last.further() } else { :counts(Advice.on(@played)) }
  @shown = next
  start_afresh(words.hinted(next, @played))
}

pub fn set_out() {
  start_afresh("")
  walk.start(@played)
}

fn save() { progress.save_twigs(@depth, @played.twigs) }

fn show_as_opened(take next: Board) {
  @history.clear()
  show(next, "")
}

fn show_as_step(take next: Board, news: Str) {
  @history.record(@played)
  show(next, news)
}

// Nothing else changes `played`, so no hint, held peg or walk outlasts the twigs that it was for.
fn show(take next: Board, news: Str) {
  @played = next
  @shown = none
  start_afresh(news)
}

fn start_afresh(news: Str) {
  let_go()
  walk.clear()
  @notice = news
}
