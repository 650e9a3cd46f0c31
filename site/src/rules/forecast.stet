// What her route would bring her, if no web stopped her.
import ./board { Board }
import ./cellar { Cellar }
import ./geometry { Side }
import ./outing { Outing }

// Two crumbs that she comes to one after the other, of which the second has the lower number.
pub data Slip { early: Int, late: Int }

pub data Forecast { crumbs: Int, webs: Int, slip: Slip? }

pub fn Forecast.of(played: Board) -> Forecast {
  // It shows all the crumbs, no web and nothing out of order exactly when her walk would win.
  claim (result == Forecast { crumbs: played.cellar.crumbs.size, webs: 0, slip: none })
    == (Outing.on(played).ending == :fed)
  claim played.cellar.is_ordered or result.slip is none

  (route, room) = (played.route(), played.cellar)
  numbers = route.filter_map(side => room.number_of(side))
  proof numbers_rise_just_when_in_order(route, room, numbers)
  Forecast {
    crumbs: room.crumbs.count(crumb => route.has(crumb)),
    webs: room.webs.count(web => route.has(web)),
    slip: first_slip(numbers),
  }
}

fn first_slip(numbers: [Int]) -> Slip? {
  claim (result is none) == every i in 1..numbers.size { numbers[i - 1] <= numbers[i] }

  for i in 1..numbers.size {
    if numbers[i] < numbers[i - 1] { return Slip { early: numbers[i - 1], late: numbers[i] } }
  }

  none
}

proof fn numbers_rise_just_when_in_order(route: [Side], room: Cellar, numbers: [Int]) {
  require route.all_distinct(side => side) and room.crumbs.all_distinct(crumb => crumb)
  require numbers == route.filter_map(side => room.number_of(side))
  claim if room.is_ordered and every crumb in room.crumbs { route.has(crumb) } {
    (every i in 1..numbers.size { numbers[i - 1] <= numbers[i] })
      == (route.filter(side => room.crumbs.has(side)) == room.crumbs)
  }

  if not room.is_ordered or not every crumb in room.crumbs { route.has(crumb) } { return }
  passed = route.filter(side => room.crumbs.has(side))
  numbered_as_passed(route, room)
  prove passed.all_distinct(side => side)
  if not every i in 1..numbers.size { numbers[i - 1] <= numbers[i] } { return }
  all = range_list(1, room.crumbs.size + 1)
  same_members_sorted(numbers, all, (a, b) => a < b)
}

proof fn numbered_as_passed(route: [Side], room: Cellar) {
  require room.is_ordered

  spec passed = route.filter(side => room.crumbs.has(side))
  spec numbers = route.filter_map(side => room.number_of(side))
  claim numbers.size == passed.size
  claim every i in 0..passed.size { room.number_of(passed[i]) == numbers[i] }

  if route.size > 0 { numbered_as_passed(route[..route.size - 1], room) }
}
