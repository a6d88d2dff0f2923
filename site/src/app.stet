// Swelling Bubble Letters: write a name in thin lines, and pump it up.
import icons { Icon }
import widgets/shortcuts { Command }
import widgets/tabs
import ./arranging
import ./grouping
import ./layout
import ./pumping
import ./saving
import ./studio { Step }
import ./tidying
import ./wrapping
import ./writing

// The page has one way to list letters and wrap them, and that never sees any air.
claim never uses grouping.letters_of except [layout.layout_of]
claim never uses wrapping.wrap except [layout.layout_of]

// Nothing is saved or printed while the width in the box is refused.
claim before Files.download(_) { saving.confirm_width() returned true }
claim before Window.print() { saving.confirm_width() returned true }

live tally = if studio.wrapped.is_empty() {
  "No letters yet"
} else {
  holes = studio.wrapped.sum(letter => letter.skin.hole_count())
  "{studio.wrapped.size.with_noun("letter", "letters")}, {holes.with_noun("hole", "holes")}"
}

type Shortcut = undo | redo | let_go

const commands: List<Command<Shortcut>> = [
  Command { id: :undo, label: "Undo", keys: "mod+z" },
  Command { id: :redo, label: "Redo", keys: "mod+shift+z" },
  Command { id: :let_go, label: "Let go of the picked strokes", keys: "escape" },
]

var listener = shortcuts.Listener()

fn press(event: KeyEvent) {
  if studio.step == :arrange { arranging.press_arrow(event) }
  shortcut = @listener.press(event, commands) else return
  match shortcut {
    :undo => studio.undo()
    :redo => studio.redo()
    :let_go => studio.pick([])
  }
}

view Page() {
  <main class="light" on.keydown={press(event)}>
    <header>
      <hgroup>
        <h1>"Swelling Bubble Letters"</h1>
        <p>"Write a name, pump it up, and paint it huge."</p>
      </hgroup>
      <Steps/>
      <div class="history">
        <button class="ghost" disabled={not studio.can_undo} on.click={studio.undo()}>
          <Icon name={icons.undo_2}/>"Undo"
        </button>
        <button class="ghost" disabled={not studio.can_redo} on.click={studio.redo()}>
          <Icon name={icons.redo_2}/>"Redo"
        </button>
      </div>
    </header>
    <tabs.Panel id="steps">
      <div class="paper">
        match studio.step {
          :write => <writing.Board/>
          :tidy => <tidying.Board/>
          :arrange => <arranging.Board/>
          :pump => <pumping.Board/>
          :save => <saving.Board/>
        }
        <p class="tally" role="status">{@tally}</p>
      </div>
      <div class="controls">
        match studio.step {
          :write => <writing.Controls/>
          :tidy => <tidying.Controls/>
          :arrange => <arranging.Controls/>
          :pump => <pumping.Controls/>
          :save => <saving.Controls/>
        }
      </div>
    </tabs.Panel>
    if studio.step == :save { <saving.Pages/> }
  </main>
}

view Steps() {
  // There's nothing to do but write until there's a letter.
  live closed = if studio.letters.is_empty() { Step.all[1..].map(step => Int(step)) } else { [] }

  <tabs.Tabs
    id="steps"
    aria-label="Steps"
    items={Step.all}
    selected={studio.step}
    disabled={@closed}
    on.select={studio.go_to(value)}
  >
    view label(step) { {step.title} }
  </tabs.Tabs>
}
