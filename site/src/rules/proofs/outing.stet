part of outing

proof fn order_shows_in_what_is_collected(route: [Side], crumbs: [Side]) {
  require route.all_distinct(side => side)

  spec collected = route.filter(side => crumbs.has(side))
  claim if every crumb in crumbs { route.has(crumb) } {
    never_early(route, crumbs) == (collected == crumbs)
  }

  if not every crumb in crumbs { route.has(crumb) } { return }
  (numbered, eaten) =
    (crumbs.map(side => place(route, side)), collected.map(side => place(route, side)))

  // She eats them as she comes to them, so their places rise.
  prove every j in 0..eaten.size {
    every i in 0..j { eaten[i] < eaten[j] }
  }

  if not never_early(route, crumbs) { return }
  prove every n in 1..numbered.size { numbered[n - 1] < numbered[n] }

  // Both lists have the same places along the route, in rising order.
  same_members_sorted(numbered, eaten, (a, b) => a < b)
}

spec fn place(route: [Side], side: Side) -> Int { route.find(side) else route.size }
