// Reads and saves the player's twigs and wins.
import ../cellars/stairs { Depth, deepest }
import ../rules/geometry { Side }
import ./diary { Visit }
import ./earlier_page
import ./slots

pub fn is_solved(depth: Int) -> Bool { slots.current_diary.value.visit_to(depth).is_solved }
pub fn twigs_in(depth: Int) -> List<Side> { slots.current_diary.value.visit_to(depth).twigs }
pub fn last_listed(current: Depth) -> Depth { slots.current_diary.value.last_listed(current) }

pub fn first_unsolved() -> Depth {
  for depth in 1..=deepest {
    if not is_solved(depth) { return depth }
  }

  1
}

pub fn save_twigs(depth: Int, twigs: [Side]) { save(depth, visit => Visit { ..visit, twigs }) }
pub fn mark_solved(depth: Int) { save(depth, visit => Visit { ..visit, is_solved: true }) }

fn save(depth: Int, changed: pure fn(Visit) -> Visit) {
  // If storage was full until now, taking in later would put old twigs over these.
  earlier_page.take_in()
  now = Clock.now()
  slots.current_diary.change(it => it.record(changed(it.visit_to(depth)), now))
}

// A tab that's frozen, or kept for the Back button, doesn't hear of what other tabs save.
task catch_up {
  loop {
    await Window.wait_for(["visibilitychange"])
    slots.current_diary.read_again()
    slots.earlier_diary.read_again()
  }
}
