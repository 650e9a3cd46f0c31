import icons { Icon }
import widgets/shortcuts
import widgets/tooltips
import ./panel/panel { Controls, Intro }
import ./panel/picker { Picker }
import ./play/game
import ./panel/help { Help }
import ./play/chimes
import ./play/commands
import ./scene/stage { Stage }

view Page() {
  var is_picking = false
  var shows_help = false
  var listener = shortcuts.Listener()
  live sound_label = if chimes.is_on { "Turn sound off" } else { "Turn sound on" }

  fn press_key(event: KeyEvent) {
    if event.key == "Escape" { game.let_go() }
    if @listener.press(event, commands.keyed) is some(command) { commands.run(command) }
  }

  <div class="page dark" on.keydown={press_key(event)}>
    <header>
      <h1>"One Feeler " <em>"on the"</em> " Wall"</h1>
      <button class="ghost" aria-label="Cellars" on.click={@is_picking = true}>
        <Icon name={icons.layout_grid}/><span class="label">"Cellars"</span>
      </button>
      <button
        class="ghost icon"
        aria-label={@sound_label}
        data-tip={@sound_label}
        on.click={chimes.toggle()}
      >
        <Icon name={if chimes.is_on { icons.volume_2 } else { icons.volume_x }}/>
      </button>
      <button
        class="ghost icon"
        aria-label="How to play"
        data-tip="How to play"
        on.click={@shows_help = true}
      >
        <Icon name={icons.circle_question_mark}/>
      </button>
    </header>
    <main>
      <Intro/>
      <Stage/>
      <Controls/>
    </main>
    if @shows_help { <Help on.close={@shows_help = false}/> }
    <tooltips.Tooltips/>
    if @is_picking { <Picker on.close={@is_picking = false}/> }
  </div>
}
