// What the browser remembers: which cellars are solved, and the twigs that were left in each.
import json { Json }
import storage
import ../cellars/stairs { Depth, deepest }
import ../rules/geometry { Side }

data Visit { depth: Int, twigs: List<Side> = [], is_solved: Bool = false }
Visit is Json

data Diary { visits: List<Visit> = [] }
Diary is Json

live diary = storage.slot("one-feeler", Diary {})

fn Diary.visit_to(self, depth: Int) -> Visit {
  @visits.first_where(visit => visit.depth == depth) else Visit { depth }
}

fn Diary.write(edit self, take visit: Visit) {
  claim @visit_to(visit.depth) == visit

  // What's remembered of one cellar never disturbs another.
  claim every depth: Int {
    depth == visit.depth or @visit_to(depth) == (old self).visit_to(depth)
  }

  @visits.retain(other => other.depth != visit.depth)
  @visits.push(visit)
}

pub fn is_solved(depth: Int) -> Bool { @diary.value.visit_to(depth).is_solved }
pub fn twigs_in(depth: Int) -> List<Side> { @diary.value.visit_to(depth).twigs }

pub fn first_unsolved(from: Depth = 1) -> Depth {
  for depth in from..=deepest {
    if not is_solved(depth) { return depth }
  }

  from
}

pub fn save_twigs(depth: Int, twigs: [Side]) {
  @diary.change(it => it.write(Visit { ..it.visit_to(depth), twigs }))
}

pub fn mark_solved(depth: Int) {
  @diary.change(it => it.write(Visit { ..it.visit_to(depth), is_solved: true }))
}
