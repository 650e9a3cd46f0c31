// What the page says about moves and outings.
import ../rules/board { Board, Effect, Refusal }
import ../rules/cellar { Cellar }
import ../rules/forecast { Forecast }
import ../rules/outing { Ending, Outing }

pub table refused(refusal: Refusal) -> Str {
  :none_left    => "You have no twigs left. Tap one to pick it up."
  :not_on_pegs  => "A twig has to run from one peg to another."
  :too_long     => "That's too far for a twig."
  :along_wall   => "There's a wall there already."
  :crosses_wall => "A twig can't cross a wall or another twig."
  :off_floor    => "A twig has to lie on the open floor."
  :too_tight    => "That would leave a gap too narrow for her."
}

pub table laid(effect: Effect) -> Str {
  :merges => "That twig joins two circuits into one."
  :splits => "That twig splits a circuit, and shuts part of the room away."
}

pub fn forecast(played: Board) -> Text {
  Forecast { crumbs, webs, slip } = Forecast.of(played)
  total = played.cellar.crumbs.size
  share = if crumbs == total { "all" } else { "{crumbs} of" }
  danger = if webs == 0 { "" } else { ", and {webs.with_noun("web", "webs")}" }
  order = slip.map(it => " Crumb {it.early} comes before crumb {it.late}.") else ""
  "Her route passes {share} {total} crumbs{danger}.{order}"
}

pub table verdict(ending: Ending) -> Str {
  :fed          => "Home, with every crumb!"
  :hungry       => "Home, but still hungry."
  :out_of_order => "Every crumb, but out of order."
  :caught       => "She walked into a web!"
}

pub fn account(outcome: Outing, room: Cellar) -> Text {
  missed = room.crumbs.size - outcome.collected.size
  order = outcome.collected.filter_map(crumb => room.number_of(crumb)).map(number => "{number}")
  match outcome.ending {
    :fed => "She walked {outcome.walked.size} sides, and never let go."
    :hungry => "She left {missed.with_noun("crumb", "crumbs")} in the dark."
    :out_of_order => "She ate them as {order.join(", ")}."
    :caught => "Shut it away with twigs, so that she never walks that side."
  }
}
