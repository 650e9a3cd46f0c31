// A dialog with a small map of each cellar.
import icons { Icon }
import widgets/dialog
import ../cellars/stairs { Depth, cellar_at }
import ../drawing/svg
import ../play/game
import ../rules/vector { beside }
import ../saves/progress

pub view Picker(on.close) {
  last = progress.last_listed(game.depth)

  <dialog.Dialog class="picker" aria-label="Choose a cellar" on.close={on.close()}>
    <header>
      <h2>"Choose a cellar"</h2>
      <button class="ghost icon" aria-label="Close" on.click={on.close()}>
        <Icon name={icons.x}/>
      </button>
    </header>
    <nav aria-label="All cellars">
      for depth in 1..=last {
        <a
          href="?cellar={depth}"
          class.solved={progress.is_solved(depth)}
          aria-current={if depth == game.depth { "page" }}
          on.click={on.close()}
        >
          <Card depth={depth}/>
        </a>
      }
    </nav>
  </dialog.Dialog>
}

view Card(depth: Depth) {
  live room = cellar_at(depth)

  <svg class="map" viewBox={svg.view_box} aria-hidden="true">
    <polygon class="floor" points={svg.polygon(@room.room)}/>
    <path d={@room.walls().map(wall => "M{svg.polygon([wall.from, wall.to])}").join("")}/>
    for i, spot in @room.crumbs.map(beside) key i { <circle cx={spot.x} cy={spot.y} r="2.6"/> }
    for i, spot in @room.webs.map(beside) key i {
      <circle class="lair" cx={spot.x} cy={spot.y} r="3.4"/>
    }
  </svg>
  <span class="name">"{depth}. {@room.name}"</span>
  if progress.is_solved(depth) {
    <span class="tick"><Icon name={icons.check}/><span class="sr-only">"Solved"</span></span>
  }
}
