// What the browser remembers: which cellars are solved, and the twigs that were left in each.
import json { Json }
import storage
import ../cellars/named
import ../cellars/stairs { Depth, deepest }
import ../rules/geometry { Side }

data Visit { depth: Int, twigs: List<Side> = [], is_solved: Bool = false }
Visit is Json

data Diary { visits: List<Visit> = [], saved_at: Moment? = none }
Diary is Json

// Only :unsent outlasts a killed browser. Earlier versions of the page saved in :local.
live earlier = storage.slot("one-feeler", Diary {})
live diary = storage.slot("one-feeler", @earlier.value, area: :unsent)

// Holds `earlier` as it was last taken in. It's in :local too, so a crash sets both back alike.
const taken_in_key = "one-feeler-taken-in"

var opened_at = Clock.now()

// What a crash took comes back as another tab's move does, but it's older than the page.
pub fn is_older_than_page() -> Bool { (@diary.value.saved_at else Moment.epoch()) < @opened_at }

// A tab that still has an earlier version of the page may save at any time.
task follow_earlier {
  restart on @earlier.value

  take_in_earlier()
}

fn take_in_earlier() {
  @earlier.read_again()
  before = json.try_decode<Diary>(Storage.get(:local, taken_in_key) else "") else Diary {}
  after = @earlier.value
  if before == after { return }

  // Unless that's noted first, the same twigs would be taken in again, over newer ones.
  if not Storage.set(:local, taken_in_key, json.encode(after)) { return }
  @diary.change(it => {
    it.take_in(before, after)

    // A slot doesn't save a value that's the same as its default.
    it.saved_at = it.saved_at else Moment.epoch()
  })
}

// A save is what moves unreadable text to "one-feeler.unread", and nothing else saves there now.
task set_aside_unreadable {
  run while @earlier.is_unreadable

  @earlier.set(Diary { saved_at: Clock.now() })
}

// A tab that's frozen, or kept for the Back button, doesn't hear of what other tabs save.
task catch_up {
  loop {
    await Window.wait_for(["visibilitychange"])
    @diary.read_again()
    @earlier.read_again()
  }
}

fn Diary.visit_to(self, depth: Int) -> Visit {
  @visits.first_where(visit => visit.depth == depth) else Visit { depth }
}

fn Diary.write(edit self, take visit: Visit) {
  claim @visit_to(visit.depth) == visit

  // What's remembered of one cellar never disturbs another.
  claim every depth: Int {
    depth == visit.depth or @visit_to(depth) == (old self).visit_to(depth)
  }

  @visits.retain(other => other.depth != visit.depth)
  @visits.push(visit)
}

// Takes the wins of another diary, and the twigs that it has changed since it was `before`.
fn Diary.take_in(edit self, before: Diary, after: Diary) {
  claim every depth: Int {
    @visit_to(depth).is_solved
      == ((old self).visit_to(depth).is_solved or after.visit_to(depth).is_solved)
  }

  claim every depth: Int {
    @visit_to(depth).twigs
      == if after.has_moved(depth, before) {
        after.visit_to(depth).twigs
      } else {
        (old self).visit_to(depth).twigs
      }
  }

  for i, visit in after.visits {
    invariant every depth: Int {
      is_done = after.visits[..i].any(done => done.depth == depth)
      @visit_to(depth).twigs
        == if is_done and after.has_moved(depth, before) {
          after.visit_to(depth).twigs
        } else {
          (old self).visit_to(depth).twigs
        }
    }

    (ours, theirs) = (@visit_to(visit.depth), after.visit_to(visit.depth))
    twigs = if theirs.twigs == before.visit_to(visit.depth).twigs {
      ours.twigs
    } else {
      theirs.twigs
    }

    @write(Visit { depth: visit.depth, twigs, is_solved: ours.is_solved or theirs.is_solved })
  }
}

// A cellar that's missing hasn't been cleared, since Clear leaves a visit with no twigs.
spec fn Diary.has_moved(self, depth: Int, before: Diary) -> Bool {
  @visits.any(visit => visit.depth == depth)
    and @visit_to(depth).twigs != before.visit_to(depth).twigs
}

// The list of cellars goes down to this one, so the deep ones appear as they're reached.
fn Diary.last_listed(self, current: Depth) -> Depth {
  // No cellar that the player has come to drops off the list, and it goes no further than those.
  claim every depth in 1..=deepest {
    if @has_reached(depth, current) { depth <= result }
  }

  claim @has_reached(result, current)

  least = max(current, named.all.size + 1)
  for depth in reverse least..=deepest {
    visit = @visit_to(depth)
    if visit.is_solved { return min(depth + 1, deepest) }
    if not visit.twigs.is_empty() { return depth }
  }

  least
}

// The named cellars and the first deep one count from the start.
spec fn Diary.has_reached(self, depth: Int, current: Depth) -> Bool {
  visit = @visit_to(depth)
  depth <= named.all.size + 1
    or depth == current
    or visit.is_solved
    or not visit.twigs.is_empty()
    or @visit_to(depth - 1).is_solved
}

pub fn is_solved(depth: Int) -> Bool { @diary.value.visit_to(depth).is_solved }
pub fn twigs_in(depth: Int) -> List<Side> { @diary.value.visit_to(depth).twigs }
pub fn last_listed(current: Depth) -> Depth { @diary.value.last_listed(current) }

pub fn first_unsolved() -> Depth {
  for depth in 1..=deepest {
    if not is_solved(depth) { return depth }
  }

  1
}

fn save(depth: Int, changed: pure fn(Visit) -> Visit) {
  // If storage was full until now, taking in later would put old twigs over these.
  take_in_earlier()
  now = Clock.now()
  @diary.change(it => {
    it.write(changed(it.visit_to(depth)))
    it.saved_at = now
  })
}

pub fn save_twigs(depth: Int, twigs: [Side]) { save(depth, visit => Visit { ..visit, twigs }) }
pub fn mark_solved(depth: Int) { save(depth, visit => Visit { ..visit, is_solved: true }) }
