import ./panel/panel { Controls, Intro }
import ./play/game
import ./scene/stage { Stage }

view Page() {
  <div class="page dark" on.keydown.escape={game.let_go()}>
    <header><h1>"One Feeler " <em>"on the"</em> " Wall"</h1></header>
    <main>
      <Intro/>
      <Stage/>
      <Controls/>
    </main>
  </div>
}
