// The whole picture of a cellar. It's in layers, so that what moves doesn't repaint what doesn't.
import ../drawing/svg
import ../drawing/trail { Trail }
import ../play/game
import ../play/walk
import ../rules/vector { Vector, beside }
import ./creatures { Cricket, Crumb, Web }
import ./dialog_guard { DialogGuard }
import ./light { Light }
import ./route { Route, ShutAway }
import ./scenery { Floor, Grime, Home, Masonry }
import ./things { Standing }
import ./twigs { Draft, HintMark, Pegs, Twigs }

const web_radius = 7.0

live room = game.played.cellar
live sides = game.preview.route()
live path = Trail.round(@sides)

// On a tall screen, the style sheet gives the cellar a quarter turn clockwise.
fn spot_of(event: PointerEvent) -> Vector {
  (x, y) = (event.x / event.width, event.y / event.height)
  (across, down) = if event.height > event.width { (y, 1.0 - x) } else { (x, y) }
  Vector { x: across * svg.width - svg.margin, y: down * svg.height - svg.margin }
}

fn press(event: PointerEvent) {
  if event.button == 0 { game.press(event.id, spot_of(event)) } else { game.let_go() }
}

pub view Stage() {
  <DialogGuard
    class="stage"
    tabindex="-1"
    on.press={press(value)}
    on.take_back={game.take_back_press()}
    on.pointermove={game.point_at(spot_of(event))}
    on.pointerup={game.release(event.id, spot_of(event))}
    on.pointercancel={game.let_go()}
    on.pointerleave={game.point_away()}
  >
    <Layers/>
  </DialogGuard>
}

view Layers() {
  <div class="layers">
    <svg viewBox={svg.view_box} aria-hidden="true">
      <Floor/>
      <Masonry room={@room.room}/>
      <Grime/>
    </svg>
    <Light/>
    <svg viewBox={svg.view_box} aria-hidden="true"><Furniture/></svg>
    <svg viewBox={svg.view_box} role="group" aria-label="The cellar">
      <Route path={@path}/>
      <Draft/>
      <Twigs/>
      <HintMark/>
      <Pegs/>
    </svg>
    <svg class="overlay" viewBox={svg.view_box} aria-hidden="true">
      <Crumbs/>
      <Walker/>
    </svg>
  </div>
}

view Furniture() {
  <ShutAway played={game.preview}/>
  for thing in @room.things key svg.polygon(thing.corners) {
    <Standing thing={thing} is_lit={@sides.any(side => thing.corners.has(side.from))}/>
  }
  <Home side={@room.home}/>
  for i, web in @room.webs key i { <Web side={web}/> }
}

view Crumbs() {
  for i, crumb in @room.crumbs key i {
    <g
      class="crumb"
      class.stranded={not @sides.has(crumb)}
      class.eaten={walk.collected.has(crumb)}
      transform={svg.moved(beside(crumb))}
    >
      <g class="morsel"><Crumb number={@room.number_of(crumb)}/></g>
      <circle
        class="ring"
        class.missed={walk.finished?.ending == :hungry and not walk.collected.has(crumb)}
        r="4.2"
      />
    </g>
  }
}

// Unless she's walking or caught, she waits at her door.
view Walker() {
  if walk.trip is some(trip) and trip.outcome.ending == :caught {
    // She's drawn no further than the edge of the web, so that she doesn't hide the spider.
    edge = trip.path.length() - web_radius
    <Cricket path={trip.path} distance={min(walk.distance, edge)} is_walking={walk.is_walking}/>
  } else if walk.trip is some(trip) and walk.is_walking {
    <Cricket path={trip.path} distance={walk.distance} is_walking={true}/>
  } else {
    <Cricket path={@path} distance={0.0} is_walking={false}/>
  }
}
