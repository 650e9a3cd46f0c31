import ./geometry { side }
import ./samples { board_with, east_crumb, east_twig, two_crates, west_crumb, west_twig }

test "a crumb on an island that isn't joined is left behind" {
  trip = Outing.on(board_with(two_crates(), [west_twig]))
  expect trip.collected == [west_crumb] and trip.ending == :hungry
}

test "any order will do, unless the cellar is ordered" {
  trip = Outing.on(board_with(two_crates(), [west_twig, east_twig]))
  expect trip.collected == [east_crumb, west_crumb] and trip.ending == :fed

  ordered = Cellar { ..two_crates(), is_ordered: true }
  expect Outing.on(board_with(ordered, [west_twig, east_twig])).ending == :out_of_order
  expect Outing.on(board_with(ordered, [east_twig, side(45, 20, 75, 20)])).ending == :fed
}

test "a crumb on the far side of a wall that she walks isn't collected" {
  room = Cellar { ..two_crates(), crumbs: [west_crumb.flipped()] }
  trip = Outing.on(board_with(room, [west_twig]))
  expect trip.walked.has(west_crumb) and trip.collected.is_empty()
}

test "a web stops her, and she collects nothing beyond it" {
  web = side(80, 0, 40, 0)
  trip = Outing.on(board_with(Cellar { ..two_crates(), webs: [web] }, [west_twig, east_twig]))
  expect trip.walked.last() == web and trip.collected == [east_crumb] and trip.ending == :caught
}
