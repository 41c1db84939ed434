// The rules and the keys, in a dialog.
import icons { Icon }
import widgets/dialog
import widgets/shortcuts
import ./keys

pub view Help() {
  var is_open = false

  <button class="ghost icon" aria-label="How to play" on.click={@is_open = true}>
    <Icon name={icons.circle_question_mark}/>
  </button>
  if @is_open {
    <dialog.Dialog class="help" aria-label="How to wrap a giraffe" on.close={@is_open = false}>
      <h2 tabindex="-1" autofocus>"How to wrap a giraffe"</h2>
      <Instructions/>
      <details>
        <summary>"Keys"</summary>
        <p>
          "On the mat, the arrows move from square to square, Enter picks one, and Shift with an "
          "arrow cuts or tapes that side of it. On the giraffe, the arrows turn it."
        </p>
        <shortcuts.Sheet commands={keys.commands}/>
      </details>
      <footer>
        <button class="primary" on.click={@is_open = false}>"Back to the shop"</button>
      </footer>
    </dialog.Dialog>
  }
}

view Instructions() {
  <p>"Cover every outside face with the one sheet, even under the hooves."</p>
  <ol>
    <li>
      <b>"Place. "</b>
      "Pick a square on the mat and a face for it to touch, and turn the sheet. A good start is to "
      "cover one whole side of the giraffe."
    </li>
    <li>
      <b>"Cut. "</b>
      "Drag along the mat's grid to free the flaps around the neck and legs. You have only a few "
      "slits, but each may be as long as you like. “Tape all”, under the mat, mends every slit "
      "whose sides still meet, and leaves the sheet as it lies."
    </li>
    <li>
      <b>"Fold. "</b>
      "Pick a pale flap to fold it over an edge. Squares stay joined unless you've cut between "
      "them, so a fold that would tear the sheet is refused."
    </li>
  </ol>
  <p>"For all three stars, leave no flap loose and keep your slits to par."</p>
}
