// Swelling Bubble Letters: write a name in thin lines, and pump it up.
import icons { Icon }
import ./studio
import ./writing

live tally = if studio.wrapped.is_empty() {
  "No letters yet"
} else {
  holes = studio.wrapped.sum(letter => letter.skin.hole_count())
  "{studio.wrapped.size.with_noun("letter", "letters")}, {holes.with_noun("hole", "holes")}"
}

view Page() {
  <main>
    <header>
      <h1>"Swelling Bubble Letters"</h1>
      <div class="history">
        <button class="ghost" disabled={not studio.can_undo} on.click={studio.undo()}>
          <Icon name={icons.undo_2}/>"Undo"
        </button>
        <button class="ghost" disabled={not studio.can_redo} on.click={studio.redo()}>
          <Icon name={icons.redo_2}/>"Redo"
        </button>
      </div>
    </header>
    <div class="paper">
      <writing.Board/>
      <p class="tally" role="status">{@tally}</p>
    </div>
    <div class="controls"><writing.Controls/></div>
  </main>
}
