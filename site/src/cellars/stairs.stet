// The cellars by number: first the named ones, and then the deep ones.
import ../rules/cellar { Cellar }
import ./deep
import ./named

// The stairs end somewhere, so that a test can solve every cellar.
pub const deepest = 100

pub type Depth = Int where 1 <= it <= deepest

pub fn cellar_at(depth: Depth) -> Cellar {
  if depth <= named.all.size { named.all[depth - 1] } else { deep.dig(depth) }
}
