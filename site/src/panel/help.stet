// The rules and the keys.
import widgets/dialog
import widgets/shortcuts
import ../play/commands

pub view Help(on.close) {
  <dialog.Dialog class="help" aria-label="How to play" on.close={on.close()}>
    <h2 tabindex="-1" autofocus>"How to play"</h2>
    <div class="pages">
      <div class="stack">
        <p>
          <strong>"She never lets go. "</strong>
          "The cricket keeps her right feeler on the wall, and takes the next wall at every "
          "junction. The dotted line shows where that leads. Get her past every crumb, and home."
        </p>
        <p>
          <strong>"Twigs are walls. "</strong>
          "A twig to an island joins it to her route. A twig between two places that are "
          "already joined shuts part of the room away."
        </p>
        <p>
          <strong>"Sides matter. "</strong>
          "She eats a crumb only if she walks the side that it's on, and the same goes for "
          "getting caught in a web. Numbered crumbs have to be eaten in order."
        </p>
        <p>
          <strong>"Hints start from your twigs. "</strong>
          "The first press counts the moves to the nearest answer. The next crosses out a twig "
          "that has to go, or else rings a peg, and one more shows that peg's twig as a blue "
          "line. Then Do it makes the move for you. Hints cost nothing."
        </p>
      </div>
      <div class="stack keys">
        <p>
          "Drag between two pegs to lay a twig, or tap each in turn. Tap a twig to pick it up. "
          "Tab and Enter work too, and Escape lets go of a peg."
        </p>
        <p>
          "With no twigs left, move the end of one: drag it from a peg that has no other twig, "
          "or tap that peg and then the new one."
        </p>
        <shortcuts.Sheet commands={commands.keyed}/>
      </div>
    </div>
    <footer><button class="primary" on.click={on.close()}>"Back to the cellar"</button></footer>
  </dialog.Dialog>
}
