// The page's state: the banner that's being made, and the history of it. Every change goes through
// here, so that it can be undone and is there after a reload.
import storage
import extra/undo
import ./banner { Banner }
import ./grouping { letters_of }
import ./handwriting { typical_height }
import ./lettering { sample_name }
import ./stroke { Stroke }
import ./wrapping { cells_high, wrap }

live saved =
  storage.slot("banner", Banner { strokes: sample_name(), air: 750 }, on.outside_change: adopt())

pub var banner = @saved.value
var history = undo.History<Banner>.new(max_steps: 200)

pub live can_undo = @history.can_undo()
pub live can_redo = @history.can_redo()

// Air has no part in how letters are grouped and wrapped, so pumping doesn't work that out again.
live writing = @banner.strokes.map(stroke => Stroke { ..stroke, extra_air: 0 })

pub live letters = letters_of(@writing)
pub live cell_size = typical_height(@writing) / cells_high
pub live wrapped = @letters.map(letter => wrap(letter.strokes.map(i => @writing[i]), @cell_size))

fn adopt() {
  @banner = @saved.value
  @history.clear()
}

fn change(make_change: fn(edit Banner)) {
  @history.change(edit @banner, make_change)
  @saved.set(@banner)
}

pub fn write(stroke: Stroke) { change(it => it.strokes.push(stroke)) }
pub fn clear() { change(it => it = Banner {}) }

pub fn undo() {
  if @history.undo(edit @banner) { @saved.set(@banner) }
}

pub fn redo() {
  if @history.redo(edit @banner) { @saved.set(@banner) }
}
