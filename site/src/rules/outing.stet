// What happens when she sets out from home: what she walks, what she collects and how it ends.
import ./board { Board }
import ./cellar { Cellar }
import ./geometry { Side }

part proofs/outing

pub type Ending = fed | hungry | out_of_order | caught

pub data Outing { walked: List<Side>, collected: List<Side>, ending: Ending }

pub fn Outing.on(played: Board) -> Outing {
  spec room = played.cellar
  claim result == Outing.along(played.route(), room)

  // She sets out from home, and touches nothing but the cellar's walls and the player's twigs.
  claim result.walked.first() == room.home
  claim every side in result.walked { room.has_side(side) or played.has_twig(side) }

  // She takes the next wall at each junction, walks no side twice, and gets home unless she's
  // caught.
  claim every i in 1..result.walked.size {
    result.walked[i] == played.walls.next(result.walked[i - 1])
  }

  claim result.walked.all_distinct(side => side)
  claim result.ending == :caught or played.walls.is_circuit(result.walked)

  // No crumb is collected from afar, or twice.
  claim every crumb in result.collected { room.crumbs.has(crumb) and result.walked.has(crumb) }
  claim result.collected.all_distinct(crumb => crumb)

  // She's fed just when she met no web and has eaten every crumb, as they're numbered if they are.
  claim (result.ending == :fed)
    == ((every web in room.webs { not result.walked.has(web) })
      and (every crumb in room.crumbs { result.collected.has(crumb) })
      and (not room.is_ordered or result.collected == room.crumbs))

  // That's about what she walks and eats. The hints have to judge a route without walking it, so
  // this says that the two always agree.
  claim (result.ending == :fed) == is_winning(played.route(), room)

  Outing.along(played.route(), played.cellar)
}

pub spec fn is_winning(route: [Side], room: Cellar) -> Bool {
  (every web in room.webs { not route.has(web) })
    and (every crumb in room.crumbs { route.has(crumb) })
    and (not room.is_ordered or route.filter(side => room.crumbs.has(side)) == room.crumbs)
}

fn Outing.along(route: [Side], room: Cellar) -> Outing {
  proved require route.all_distinct(side => side)

  // She walks the whole of her route, unless a web stops her, and she never gets past a web.
  claim result.walked.size <= route.size and result.walked == route[..result.walked.size]
  claim (result.ending == :caught) == any side in route { room.webs.has(side) }
  claim if result.ending == :caught {
    room.webs.has(result.walked[result.walked.size - 1])
  } else {
    result.walked == route
  }

  claim every i in 1..result.walked.size { not room.webs.has(result.walked[i - 1]) }

  // She collects the crumbs beside the sides that she walks, as she comes to them, and no others.
  claim result.collected == result.walked.filter(side => room.crumbs.has(side))
  claim every crumb in room.crumbs { result.collected.has(crumb) == result.walked.has(crumb) }

  // Nobody wins without earning it, and nobody who has earned it is refused.
  claim (result.ending == :fed) == is_winning(route, room)

  proof order_shows_in_what_is_collected(route, room.crumbs)
  web_at = route.find_where(side => room.webs.has(side))
  walked = if web_at is some(at) { route[..at + 1] } else { route }
  ending: Ending = if web_at is not none {
    :caught
  } else if not room.crumbs.all(crumb => route.has(crumb)) {
    :hungry
  } else if room.is_ordered and not comes_in_order(route, room.crumbs) {
    :out_of_order
  } else {
    :fed
  }

  Outing { walked, collected: walked.filter(side => room.crumbs.has(side)), ending }
}

// No crumb is passed before the one that's numbered just below it.
spec fn never_early(route: [Side], crumbs: [Side]) -> Bool {
  every n in 1..crumbs.size {
    every i in 0..route.size {
      every j in 0..route.size {
        if route[i] == crumbs[n - 1] and route[j] == crumbs[n] { i < j }
      }
    }
  }
}

fn comes_in_order(route: [Side], crumbs: [Side]) -> Bool {
  proved require route.all_distinct(side => side) and every crumb in crumbs { route.has(crumb) }
  claim result == never_early(route, crumbs)

  for n in 1..crumbs.size {
    earlier = route.find(crumbs[n - 1]) else return false
    later = route.find(crumbs[n]) else return false
    if later <= earlier { return false }
  }

  true
}
