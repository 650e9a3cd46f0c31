// Plays an outing back. Its ending is settled when she sets out, so no frame rate can change it.
import ../drawing/trail { Trail }
import ../rules/board { Board }
import ../rules/geometry { Side }
import ../rules/outing { Outing }

const distance_a_second = 80.0

pub data Trip { outcome: Outing, path: Trail }

pub var trip: Trip? = none
pub var distance = 0.0

pub live is_walking = @trip is some(trip) and @distance < trip.path.length()
pub live finished = if @is_walking { none } else { @trip?.outcome }
pub live is_won = @finished?.ending == :fed
pub live collected = @trip.map(it => it.collected_by(@distance)) else List<Side>()

fn Trip.collected_by(self, walked: F64) -> List<Side> {
  @outcome.collected.filter(crumb => @path.has_reached(crumb, walked))
}

pub fn start(played: Board) {
  outcome = Outing.on(played)
  path = if outcome.ending == :caught { Trail(outcome.walked) } else { Trail.round(outcome.walked) }
  @trip = Trip { outcome, path }
  @distance = 0.0
}

pub fn skip() { advance(F64.infinity()) }
pub fn clear() { @trip = none }

fn advance(further: F64) {
  length = @trip.map(it => it.path.length()) else return
  @distance = min(@distance + further, length)
}

task stride {
  run while @is_walking

  var last_frame = await Window.next_frame()
  loop {
    now = await Window.next_frame()

    // A hidden tab gets no frames, so the gap is limited, and she waits for the player's return.
    advance(distance_a_second * min(now - last_frame, 100.0) / 1000.0)
    last_frame = now
  }
}
