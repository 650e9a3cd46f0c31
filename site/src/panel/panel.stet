// The words and controls beside the cellar.
import ../play/game
import ../play/words
import ../scene/twigs { Twig }

pub view Intro() {
  <section class="intro">
    <h2>{game.played.cellar.name}</h2>
    <p class="advice">{game.played.cellar.advice}</p>
  </section>
}

pub view Controls() {
  <section class="controls" aria-label="Controls">
    <div class="trays"><TwigTray/></div>
    <Report/>
  </section>
}

view TwigTray() {
  left = game.played.twigs_left()

  <div class="tray">
    <p class="caption" id="twigs-left">"{left.with_noun("twig", "twigs")} left"</p>
    for i in 0..game.played.cellar.twig_count() {
      <svg class="spare" class.used={i >= left} viewBox="-4.5 -7 9 14" aria-hidden="true">
        <g transform="rotate(-72)"><Twig length={12.0}/></g>
      </svg>
    }
  </div>
}

view Report() {
  <div class="report" role="status">
    <strong>{words.forecast(game.played)}</strong>
    <span>{game.notice}</span>
  </div>
}
