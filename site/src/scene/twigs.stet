// The pegs, the twigs between them, and the twig that's being drawn.
import ../drawing/svg
import ../play/game
import ../play/words { mark_name, place_name, span_name }
import ../rules/board { reach }
import ../rules/vector { Vector }

pub view Twigs() {
  for twig in game.floor.twigs key svg.polygon([twig.from, twig.to]) {
    <g
      class="twig"
      class.pointed={game.player.twig_under(game.played) == twig}
      role="button"
      tabindex="0"
      aria-label="Pick up the twig {span_name(twig)}"
      on.keydown.enter={game.make(:move(:pick_up(twig)))}
      on.keydown.space.prevent={game.make(:move(:pick_up(twig)))}
    >
      <g transform={svg.on_side(twig)}><Twig length={F64(twig.length_squared()).sqrt()}/></g>
    </g>
  }
}

// A twig along the x axis, with its middle at the origin.
pub view Twig(length: F64) {
  (half, knot) = (length / 2.0, length / 6.0)
  wood = "M{-half} 0L{-knot} -.4L{knot} .4L{half} 0M{-knot} -.4l1.8-1.2M{knot} .4l1.3 .9"

  <path class="bark" d={wood}/>
  <path class="wood" d={wood}/>
  <path class="leaf" d="M{knot + 1.2} 1.3q1.6-1 3.2 .4q-1.8 1.2-3.2-.4z"/>
}

pub view Pegs() {
  live pointed = game.player.peg_under(game.played)

  for peg in game.played.cellar.pegs() key place_name(peg) {
    is_held = game.held == peg
    is_target = game.targets.has(peg)
    is_usable = game.held is none or is_held or is_target
    <g
      class="peg"
      class.target={is_target}
      class.unusable={not is_usable}
      class.pointed={@pointed == peg}
      transform={svg.moved(Vector.of(peg))}
      role="button"
      tabindex={if is_usable { 0 } else { -1 }}
      aria-label="Peg at {place_name(peg)}"
      aria-pressed={is_held}
      on.focus={game.point_at(Vector.of(peg))}
      on.keydown.enter={if not event.repeat { game.choose(peg) }}
      on.keydown.space.prevent={if not event.repeat { game.choose(peg) }}
    >
      <circle class="halo" r="2.8"/>
      <circle class="head" r="1.15"/>
    </g>
  }
}

pub view HintMark() {
  shown = game.shown else return
  name = mark_name(shown) else return

  <g class="hint" role="img" aria-label={name}>
    match shown {
      :counts(_) => {}
      :one_end(twig) => <circle class="ringed" r="5" transform={svg.moved(Vector.of(twig.from))}/>
      :whole(:lay(twig)) => <polyline class="wanted" points={svg.polygon([twig.from, twig.to])}/>
      :whole(:pick_up(twig)) => <path
        class="crossed"
        d="M-3.5-3.5l7 7m-7 0l7-7"
        transform={svg.on_side(twig)}
      />
    }
  </g>
}

// A ring shows how far a twig can reach, and a line follows the pointer.
pub view Draft() {
  peg = game.player.anchor(game.played) else return
  start = Vector.of(peg)
  end = if game.aim is some(twig) { Vector.of(twig.to) } else { game.player.spot else start }
  is_allowed = game.aim is some(twig) and game.targets.has(twig.to)
  is_refused = not is_allowed and (game.aim is not none or start.distance(end) > F64(reach))

  <circle class="reach" r={reach} transform={svg.moved(start)}/>
  <polyline
    class="draft"
    class.allowed={is_allowed}
    class.refused={is_refused}
    points={svg.line([start, end])}
  />
}
