// What the page says as the game goes on: its prompts, and its news of moves, hints and outings.
import ../rules/advice { Advice }
import ../rules/board { Board, Effect, Refusal }
import ../rules/cellar { Cellar }
import ../rules/forecast { Forecast }
import ../rules/geometry { Point, Side }
import ../rules/outing { Ending, Outing }
import ./change { Change }
import ./hint { Hint }

pub const how_to_lay = "Drag between two pegs, or tap each in turn."
pub const how_to_move_end = "Choose a new peg for this end."
pub const on_her_way = "She's on her way…"

pub const undone = "Undone."
pub const redone = "Redone."
pub const moved_in_another_tab = "The twigs were moved in another tab."

pub fn place_name(peg: Point) -> Text { "{peg.x}, {peg.y}" }
pub fn span_name(twig: Side) -> Text { "from {place_name(twig.from)} to {place_name(twig.to)}" }

pub table refused(refusal: Refusal) -> Str {
  :none_left    => "You have no twigs left. Move the end of one, or tap it to pick it up."
  :not_on_pegs  => "A twig has to run from one peg to another."
  :too_long     => "That's too far for a twig."
  :along_wall   => "There's a wall there already."
  :crosses_wall => "A twig can't cross a wall or another twig."
  :off_floor    => "A twig has to lie on the open floor."
  :too_tight    => "That would leave a gap too narrow for her."
}

pub fn changed(change: Change, after: Board) -> Text {
  match change {
    :move(:lay(twig)) => laid(after.effect_of(twig))
    :move(:pick_up(_)) => "You picked up a twig."
    :move_end(_, _) => "You moved a twig."
    :clear => "You picked up all the twigs."
  }
}

table laid(effect: Effect) -> Str {
  :merges => "That twig joins two circuits into one."
  :splits => "That twig splits a circuit, and shuts part of the room away."
}

pub fn forecast(played: Board) -> Text {
  Forecast { crumbs, webs, slip } = Forecast.of(played)
  total = played.cellar.crumbs.size
  share = if crumbs == total { "all" } else { "{crumbs} of" }
  danger = if webs == 0 { "" } else { ", and {webs.with_noun("web", "webs")}" }
  order = slip.map(it => " Crumb {it.early} comes before crumb {it.late}.") else ""
  "Her route passes {share} {total} crumbs{danger}.{order}"
}

pub fn hinted(shown: Hint, played: Board) -> Text {
  match shown {
    :counts(given) => counted(given, played)
    :one_end(_) => "Lay a twig from the ringed peg."
    :whole(:lay(_)) => "Lay a twig on the blue line."
    :whole(:pick_up(_)) => "Pick up the twig that's crossed out."
  }
}

fn counted(given: Advice, played: Board) -> Text {
  (going, coming) = (given.to_pick_up.size, given.to_lay.size)
  if going > 0 {
    return "{going.with_noun("twig has", "twigs have")} to go. Then lay {coming}."
  }

  if coming == 0 { return "These twigs win. Let her walk." }
  if played.twigs.is_empty() { return "Lay {coming.with_noun("twig", "twigs")}." }
  "Every twig can stay. Lay {coming} more."
}

// A hint's mark, for someone who can't see it.
pub fn mark_name(shown: Hint) -> Text? {
  match shown {
    :counts(_) => none
    :one_end(twig) => "Hint: a twig from the peg at {place_name(twig.from)}"
    :whole(:lay(twig)) => "Hint: a twig {span_name(twig)}"
    :whole(:pick_up(twig)) => "Hint: pick up the twig {span_name(twig)}"
  }
}

pub table verdict(ending: Ending) -> Str {
  :fed          => "Home, with every crumb!"
  :hungry       => "Home, but still hungry."
  :out_of_order => "Every crumb, but out of order."
  :caught       => "She walked into a web!"
}

pub fn account(outcome: Outing, room: Cellar) -> Text {
  missed = room.crumbs.size - outcome.collected.size
  order = outcome.collected.filter_map(crumb => room.number_of(crumb)).map(number => "{number}")
  match outcome.ending {
    :fed => "She walked {outcome.walked.size} sides, and never let go."
    :hungry => "She left {missed.with_noun("crumb", "crumbs")} in the dark."
    :out_of_order => "She ate them as {order.join(", ")}."
    :caught => "Shut it away with twigs, so that she never walks that side."
  }
}
