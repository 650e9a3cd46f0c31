// What the browser remembers: which cellars are solved, and the twigs that were left in each.
import json { Json }
import storage
import ../cellars/named
import ../cellars/stairs { Depth, deepest }
import ../rules/geometry { Side }

data Visit { depth: Int, twigs: List<Side> = [], is_solved: Bool = false }
Visit is Json

data Diary { visits: List<Visit> = [], saved_at: Moment? = none }
Diary is Json

// Only :unsent outlasts a killed browser. Earlier versions of the page saved in :local.
live earlier = storage.slot("one-feeler", Diary {})
live diary = storage.slot("one-feeler", @earlier.value, area: :unsent)

var opened_at = Clock.now()

// What a crash took comes back as another tab's move does, but it's older than the page.
pub fn is_older_than_page() -> Bool { (@diary.value.saved_at else Moment.epoch()) < @opened_at }

// A save is what moves unreadable text to "one-feeler.unread", and nothing else saves there now.
task set_aside_unreadable {
  run while @earlier.is_unreadable

  @earlier.set(Diary { saved_at: Clock.now() })
}

// A tab that's frozen, or kept for the Back button, doesn't hear of what other tabs save.
task catch_up {
  loop {
    await Window.wait_for(["visibilitychange"])
    @diary.read_again()
  }
}

fn Diary.visit_to(self, depth: Int) -> Visit {
  @visits.first_where(visit => visit.depth == depth) else Visit { depth }
}

fn Diary.write(edit self, take visit: Visit) {
  claim @visit_to(visit.depth) == visit

  // What's remembered of one cellar never disturbs another.
  claim every depth: Int {
    depth == visit.depth or @visit_to(depth) == (old self).visit_to(depth)
  }

  @visits.retain(other => other.depth != visit.depth)
  @visits.push(visit)
}

// The list of cellars goes down to this one, so the deep ones appear as they're reached.
fn Diary.last_listed(self, current: Depth) -> Depth {
  // No cellar that the player has come to drops off the list, and it goes no further than those.
  claim every depth in 1..=deepest {
    if @has_reached(depth, current) { depth <= result }
  }

  claim @has_reached(result, current)

  least = max(current, named.all.size + 1)
  for depth in reverse least..=deepest {
    visit = @visit_to(depth)
    if visit.is_solved { return min(depth + 1, deepest) }
    if not visit.twigs.is_empty() { return depth }
  }

  least
}

// The named cellars and the first deep one count from the start.
spec fn Diary.has_reached(self, depth: Int, current: Depth) -> Bool {
  visit = @visit_to(depth)
  depth <= named.all.size + 1
    or depth == current
    or visit.is_solved
    or not visit.twigs.is_empty()
    or @visit_to(depth - 1).is_solved
}

pub fn is_solved(depth: Int) -> Bool { @diary.value.visit_to(depth).is_solved }
pub fn twigs_in(depth: Int) -> List<Side> { @diary.value.visit_to(depth).twigs }
pub fn last_listed(current: Depth) -> Depth { @diary.value.last_listed(current) }

pub fn first_unsolved() -> Depth {
  for depth in 1..=deepest {
    if not is_solved(depth) { return depth }
  }

  1
}

fn save(depth: Int, changed: pure fn(Visit) -> Visit) {
  now = Clock.now()
  @diary.change(it => {
    it.write(changed(it.visit_to(depth)))
    it.saved_at = now
  })
}

pub fn save_twigs(depth: Int, twigs: [Side]) { save(depth, visit => Visit { ..visit, twigs }) }
pub fn mark_solved(depth: Int) { save(depth, visit => Visit { ..visit, is_solved: true }) }
