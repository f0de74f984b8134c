// How to play, and the way to start over.
import icons { Icon }
import widgets/dialog
import widgets/shortcuts
import ./commands
import ./game
import ./orders { days_open, prize_price }
import ./questions
import ./specimen { days_to_root }

var is_open = false

action ask_to_start_over() {
  skip if running

  if await questions.agrees_to_start_over() {
    game.start_over()
    @is_open = false
  }
}

pub view Help() {
  <button class="opener" aria-label="How to play" on.click={@is_open = true}>
    <Icon name={icons.circle_question_mark}/><span>"How to play"</span>
  </button>
  if @is_open {
    <dialog.Dialog aria-labelledby="help-title" class="help" on.close={@is_open = false}>
      <h2 id="help-title" tabindex="-1" autofocus>"How to keep the white"</h2>
      <Steps/>
      <div class="keys"><shortcuts.Sheet commands={commands.commands}/></div>
      <footer>
        <button class="ghost" on.click={ask_to_start_over()}>"Start over"</button>
        <button class="primary" on.click={@is_open = false}>"Back to the plant"</button>
      </footer>
    </dialog.Dialog>
  }
}

view Steps() {
  <ol>
    <li>
      <strong>"Grow. "</strong>
      "Green and white cells jostle for the tip, and green usually gains. "
      "Each leaf unfolds from the cells on its side of the stem."
    </li>
    <li>
      <strong>"Read the stem. "</strong>
      "Its stripes are what the tip used to be, and each bud holds the cells that it sits on."
    </li>
    <li>
      <strong>"Cut. "</strong>
      "When the white fades, cut above a bud that straddles both colors. "
      "It becomes the new tip, and the top goes on your shelf. "
      "“Take back the cut” undoes your last one, until either piece opens a leaf. A pinch is final."
    </li>
    <li>
      <strong>"Keep some green. "</strong>
      "Only green makes sugar. A plant needs more than a quarter of its leaves' cells to be green, or it stops."
    </li>
    <li>
      <strong>"Fill orders. "</strong>
      "Collectors take a cutting from your shelf if it has two leaves or more, is over a quarter green, and has both colors in its tip. "
      "It also needs roots, from {days_to_root} days in its jar or from opening a leaf on the bench. "
      "Once it meets an order's wish, tap its name on the order to send it for good. "
      "An order lapses after {days_open} days, at no cost, and days pass only while you grow."
    </li>
    <li>
      <strong>"Spend rosettes. "</strong>
      "Orders pay in rosettes, and {prize_price} buy a prize plant, whose broad stripes make the rare leaves likelier."
    </li>
  </ol>
  <p>
    "Your streak counts the leaves in a row that open with both colors. "
    "For a half-moon, watch for a tip that's green along one half of its gold arc, and white along the other."
  </p>
}
