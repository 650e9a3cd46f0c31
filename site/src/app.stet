import icons { Icon }
import ./panel/panel { Controls, Intro }
import ./panel/picker { Picker }
import ./play/game
import ./scene/stage { Stage }

view Page() {
  var is_picking = false

  <div class="page dark" on.keydown.escape={game.let_go()}>
    <header>
      <h1>"One Feeler " <em>"on the"</em> " Wall"</h1>
      <button class="ghost" on.click={@is_picking = true}>
        <Icon name={icons.layout_grid}/>"Cellars"
      </button>
    </header>
    <main>
      <Intro/>
      <Stage/>
      <Controls/>
    </main>
    if @is_picking { <Picker on.close={@is_picking = false}/> }
  </div>
}
