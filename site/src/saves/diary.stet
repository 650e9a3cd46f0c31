// What the browser remembers: which cellars are solved, and the twigs that were left in each.
import json { Json }
import ../cellars/named
import ../cellars/stairs { Depth, deepest }
import ../rules/geometry { Side }

pub data Visit { depth: Int, twigs: List<Side> = [], is_solved: Bool = false }
Visit is Json

// `saved_at` is when twigs or a win were last recorded, which the earlier page didn't note.
pub type Diary { visits: List<Visit> = [], saved_at: Moment? = none }
pub Diary is Json

pub fn Diary.new() -> Diary { Diary {} }

pub fn Diary.visit_to(self, depth: Int) -> Visit {
  @visits.first_where(visit => visit.depth == depth) else Visit { depth }
}

fn Diary.write(edit self, take visit: Visit) {
  claim @visit_to(visit.depth) == visit

  // What's remembered of one cellar never disturbs another.
  claim every depth: Int {
    depth == visit.depth or @visit_to(depth) == (old self).visit_to(depth)
  }

  @visits.retain(other => other.depth != visit.depth)
  @visits.push(visit)
}

pub fn Diary.record(edit self, take visit: Visit, now: Moment) {
  @write(visit)
  @saved_at = now
}

pub fn Diary.was_saved_before(self, moment: Moment) -> Bool {
  (@saved_at else Moment.epoch()) < moment
}

// A slot skips a write that would leave it at its default, which is a blank diary or the earlier
// page's. Neither has a time, so giving a diary one gets it written. A time that it has is kept.
pub fn Diary.force_a_write(edit self, stand_in: Moment) { @saved_at = @saved_at else stand_in }

// Takes the wins of another diary, and the twigs that it has changed since it was `before`.
pub fn Diary.take_in(edit self, before: Diary, after: Diary) {
  claim every depth: Int {
    @visit_to(depth).is_solved
      == ((old self).visit_to(depth).is_solved or after.visit_to(depth).is_solved)
  }

  claim every depth: Int {
    @visit_to(depth).twigs
      == if after.has_moved(depth, before) {
        after.visit_to(depth).twigs
      } else {
        (old self).visit_to(depth).twigs
      }
  }

  for i, visit in after.visits {
    invariant every depth: Int {
      is_done = after.visits[..i].any(done => done.depth == depth)
      @visit_to(depth).twigs
        == if is_done and after.has_moved(depth, before) {
          after.visit_to(depth).twigs
        } else {
          (old self).visit_to(depth).twigs
        }
    }

    (ours, theirs) = (@visit_to(visit.depth), after.visit_to(visit.depth))
    twigs = if theirs.twigs == before.visit_to(visit.depth).twigs {
      ours.twigs
    } else {
      theirs.twigs
    }

    @write(Visit { depth: visit.depth, twigs, is_solved: ours.is_solved or theirs.is_solved })
  }
}

// A cellar that's missing hasn't been cleared, since Clear leaves a visit with no twigs.
spec fn Diary.has_moved(self, depth: Int, before: Diary) -> Bool {
  @visits.any(visit => visit.depth == depth)
    and @visit_to(depth).twigs != before.visit_to(depth).twigs
}

// The list of cellars goes down to this one, so the deep ones appear as they're reached.
pub fn Diary.last_listed(self, current: Depth) -> Depth {
  // No cellar that the player has come to drops off the list, and it goes no further than those.
  claim every depth in 1..=deepest {
    if @has_reached(depth, current) { depth <= result }
  }

  claim @has_reached(result, current)

  least = max(current, named.all.size + 1)
  for depth in reverse least..=deepest {
    visit = @visit_to(depth)
    if visit.is_solved { return min(depth + 1, deepest) }
    if not visit.twigs.is_empty() { return depth }
  }

  least
}

// The named cellars and the first deep one count from the start.
spec fn Diary.has_reached(self, depth: Int, current: Depth) -> Bool {
  visit = @visit_to(depth)
  depth <= named.all.size + 1
    or depth == current
    or visit.is_solved
    or not visit.twigs.is_empty()
    or @visit_to(depth - 1).is_solved
}
