// The whole picture of a cellar. It's in layers, so that what moves doesn't repaint what doesn't.
import ../drawing/svg
import ../drawing/trail { Trail }
import ../rules/board { Board }
import ../rules/vector { beside }
import ./creatures { Cricket, Crumb, Web }
import ./scenery { Floor, Grime, Home, Masonry }
import ./things { Standing }

pub view Stage(played: Board) {
  room = played.cellar
  route = played.route()

  <div class="stage">
    <svg viewBox={svg.view_box} aria-hidden="true">
      <Floor/>
      <Masonry room={room.room}/>
      <Grime/>
    </svg>
    <svg viewBox={svg.view_box} aria-hidden="true">
      for thing in room.things key svg.polygon(thing.corners) {
        <Standing thing={thing} is_lit={route.any(side => thing.corners.has(side.from))}/>
      }
      <Home side={room.home}/>
      for i, web in room.webs key i { <Web side={web}/> }
    </svg>
    <svg viewBox={svg.view_box} aria-hidden="true">
      for i, crumb in room.crumbs key i {
        <g transform={svg.moved(beside(crumb))}>
          <Crumb number={if room.is_ordered { i + 1 } else { none }}/>
        </g>
      }
      <Cricket path={Trail.round(route)} distance={0.0} is_walking={false}/>
    </svg>
  </div>
}
