// The words and controls beside the cellar.
import icons { Icon }
import ../play/commands { Command }
import ../play/game
import ../play/walk
import ../play/words
import ../scene/creatures { Crumb }
import ../scene/twigs { Twig }

pub view Intro() {
  <section class="intro">
    <p class="caption">
      <span>"Cellar {game.depth}"</span>
      if game.played.cellar.is_ordered { <span class="ordered">"Crumbs in order"</span> }
    </p>
    <h2>{game.played.cellar.name}</h2>
    <p class="advice">{game.played.cellar.advice}</p>
  </section>
}

pub view Controls() {
  <section class="controls" aria-label="Controls">
    <div class="trays"><TwigTray/><CrumbTray/></div>
    <Report/>
    <div class="buttons"><Tools/><MainButton/></div>
  </section>
}

view TwigTray() {
  left = game.played.twigs_left()

  <div class="tray">
    <p class="caption">"{left.with_noun("twig", "twigs")} left"</p>
    for i in 0..game.played.cellar.twig_count() {
      <svg class="spare" class.used={i >= left} viewBox="-4.5 -7 9 14" aria-hidden="true">
        <g transform="rotate(-72)"><Twig length={12.0}/></g>
      </svg>
    }
  </div>
}

// The crumbs that she has collected so far, in the order that she came to them.
view CrumbTray() {
  room = game.played.cellar

  <div class="tray eaten">
    <p class="caption">"{walk.collected.size} of {room.crumbs.size} crumbs eaten"</p>
    for i in 0..room.crumbs.size {
      <svg class="plate" viewBox="-3.5 -3.5 7 7" aria-hidden="true">
        if walk.collected.get(i) is some(crumb) {
          <g class.misplaced={room.is_ordered and crumb != room.crumbs[i]}>
            <Crumb number={room.number_of(crumb)}/>
          </g>
        } else {
          <circle r="2.6"/>
        }
      </svg>
    }
  </div>
}

view Report() {
  <div
    class="report"
    class.won={walk.is_won}
    class.lost={walk.finished is not none and not walk.is_won}
    role="status"
  >
    if walk.finished is some(outcome) {
      <strong>{words.verdict(outcome.ending)}</strong>
      <span>{words.account(outcome, game.played.cellar)}</span>
    } else if walk.is_walking {
      <strong>{words.on_her_way}</strong>
    } else {
      <strong>{words.forecast(game.played)}</strong>
      <span>
        if game.lifted is not none {
          {words.how_to_move_end}
        } else if game.notice.is_empty() {
          {words.how_to_lay}
        } else {
          {game.notice}
        }
      </span>
      if game.shown is some(shown) and words.mark_name(shown) is some(name) {
        <p class="sr-only">{name}</p>
      }
    }
  </div>
}

// Each press gives the main button a new job, so a run of quick clicks counts as one, however long
// it is. A key's count is 0. Passing the whole event here, or to a tool, would make a click slower.
fn press_main_button(click_count: Int) {
  if click_count <= 1 { commands.run(commands.foremost) }
}

// A tool is meant to be pressed again and again, and the count goes on rising as it is. So only the
// second click of a run is dropped, and only if it would be a Do it, which the first may just have
// put in place of Hint.
fn press_tool(command: Command, click_count: Int) {
  if not (commands.is_do_it(command) and click_count == 2) { commands.run(command) }
}

// One button does each step in turn, so it keeps the focus.
view MainButton() {
  <button class="primary" on.click={press_main_button(event.click_count)}>
    {commands.foremost.label}
  </button>
}

view Tools() {
  <div class="tools">
    <Tool command={:undo}><Icon name={icons.undo_2}/></Tool>
    <Tool command={:redo}><Icon name={icons.redo_2}/></Tool>
    <Tool command={:clear}><Icon name={icons.eraser}/></Tool>
    <Tool command={:hint}><Icon name={icons.lightbulb}/></Tool>
  </div>
}

view Tool(command: Command, children: view()) {
  <button
    class="ghost"
    disabled={not commands.is_available(command)}
    on.click={press_tool(command, event.click_count)}
  >
    children()
    if commands.is_do_it(command) { "Do it" } else { {command.label} }
  </button>
}
