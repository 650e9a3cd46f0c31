// What her route would bring her, if no web stopped her.
import ./board { Board }
import ./outing { Outing }

// Two crumbs that she comes to one after the other, of which the second has the lower number.
pub data Slip { early: Int, late: Int }

pub data Forecast { crumbs: Int, webs: Int, slip: Slip? }

pub fn Forecast.of(played: Board) -> Forecast {
  // It shows all the crumbs, no web and nothing out of order exactly when her walk would win.
  claim (result == Forecast { crumbs: played.cellar.crumbs.size, webs: 0, slip: none })
    == (Outing.on(played).ending == :fed)
  claim played.cellar.is_ordered or result.slip is none

  (route, room) = (played.route(), played.cellar)
  Forecast {
    crumbs: room.crumbs.count(crumb => route.has(crumb)),
    webs: room.webs.count(web => route.has(web)),
    slip: first_slip(route.filter_map(side => room.number_of(side))),
  }
}

fn first_slip(numbers: [Int]) -> Slip? {
  for i in 1..numbers.size {
    if numbers[i] < numbers[i - 1] { return Slip { early: numbers[i - 1], late: numbers[i] } }
  }

  none
}
