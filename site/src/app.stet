import icons { Icon }
import widgets/shortcuts
import widgets/tooltips
import ./panel/help { Help }
import ./panel/panel { Controls, Intro }
import ./panel/picker { Picker }
import ./play/chimes
import ./play/commands
import ./play/game
import ./scene/dialog_guard
import ./scene/stage { Stage }

var is_picking = false
var shows_help = false
var listener = shortcuts.Listener()

fn press_key(event: KeyEvent) {
  if event.key == "Escape" { game.let_go() }
  command = @listener.press(event, commands.keyed) else return
  if not event.repeat or command is :undo | :redo { commands.run(command) }
}

view Page() {
  <div
    class="page dark"
    on.keydown={press_key(event)}
    on.pointerup={if @is_picking or @shows_help { dialog_guard.remember_click(event) }}
  >
    <TopBar/>
    <main>
      <Intro/>
      <Stage/>
      <Controls/>
    </main>
    if @is_picking { <Picker on.close={@is_picking = false}/> }
    if @shows_help { <Help on.close={@shows_help = false}/> }
    <tooltips.Tooltips/>
  </div>
}

view TopBar() {
  <header>
    <h1>"One Feeler " <em>"on the"</em> " Wall"</h1>
    <button class="ghost" aria-label="Cellars" on.click={@is_picking = true}>
      <Icon name={icons.layout_grid}/><span class="label">"Cellars"</span>
    </button>
    <IconButton
      label="Turn sound {if chimes.is_on { "off" } else { "on" }}"
      on.click={chimes.toggle()}
    >
      <Icon name={if chimes.is_on { icons.volume_2 } else { icons.volume_x }}/>
    </IconButton>
    <IconButton label="How to play" on.click={@shows_help = true}>
      <Icon name={icons.circle_question_mark}/>
    </IconButton>
  </header>
}

view IconButton(label: Str, children: view(), ...button) {
  <button class="ghost icon" aria-label={label} data-tip={label} ...>children()</button>
}
