// The page's state: the banner that's being made, and the history of it. Every change goes through
// here, so that it can be undone and is there after a reload.
import storage
import extra/undo
import ./arrangement { Move }
import ./banner { Banner }
import ./colors { paints_of }
import ./grouping { Letter }
import ./layout { layout_of, writing_of }
import ./lettering { sample_name }
import ./stroke { Spot, full_air }

live saved =
  storage.slot("banner", Banner { strokes: sample_name(), air: 750 }, on.outside_change: adopt())

pub var banner = @saved.value
var history = undo.History<Banner>.new(max_steps: 200)

pub table Step | title: Str {
  write        | "Write"
  tidy         | "Tidy"
  arrange      | "Arrange"
  pump         | "Pump"
  save         | "Save"
}

pub var step: Step = if @banner.strokes.is_empty() { :write } else { :pump }

// Air that's going into the whole name or one letter, at `rate` a second. It joins the banner when
// it stops, so that one hold of the pump is one step to undo.
pub data Flow { letter: Letter?, amount: F64, rate: F64 }

pub var flow: Flow? = none

// The strokes that have been picked. In Tidy they're all in one letter, and in Arrange they make up
// whole letters.
pub var picked: List<Int> = []

// Whether the latest change arranged the letters that are picked now.
var is_arranging = false

// The banner as it's shown, with any air that's still flowing.
pub live shown = with_flow(@banner, @flow)

pub live can_undo = @history.can_undo()
pub live can_redo = @history.can_redo()
pub live is_sample = @writing.strokes == sample_name()

// Air has no part in how letters are grouped and wrapped, so pumping doesn't work that out again.
live writing = writing_of(@banner)
pub live laid_out = layout_of(@writing)

pub live letters = @laid_out.letters
pub live cell_size = @laid_out.cell_size
pub live wrapped = @laid_out.wrapped
pub live skeletons = @laid_out.skeletons()
pub live paints = paints_of(@skeletons)

fn with_flow(take before: Banner, air: Flow?) -> Banner {
  if air is some(going) {
    before.pump(going.letter, going.amount.round().to_int_clamped(-full_air, full_air))
  }

  before
}

// Whatever was under way is about letters that may no longer be there.
fn start_afresh() {
  @flow = none
  pick([])
  if @banner.strokes.is_empty() { @step = :write }
}

fn adopt() {
  @banner = @saved.value
  @history.clear()
  start_afresh()
}

fn change(make_change: fn(edit Banner)) {
  @history.change(edit @banner, make_change)
  save()
}

fn save() {
  @saved.set(@banner)
  start_afresh()
}

// Air that's still flowing is the latest step.
pub fn undo() {
  stop_flow()
  if @history.undo(edit @banner) { save() }
}

pub fn redo() {
  stop_flow()
  if @history.redo(edit @banner) { save() }
}

pub fn go_to(next: Step) {
  stop_flow()
  pick([])
  @step = next
}

pub fn write(spots: List<Spot>) { change(it => it.write(spots)) }
pub fn clear() { change(it => it = Banner {}) }

pub fn unpin() { change(it => it.unpin()) }

pub fn pick(take strokes: List<Int>) {
  @picked = strokes
  @is_arranging = false
}

// The letters stay picked. A key that repeats adds to its first press, so a hold is one step to
// undo.
pub fn arrange(moves: [Move], is_repeat: Bool = false) {
  if moves.is_empty() { return }
  if not (is_repeat and @is_arranging) { @history.record(@banner) }
  arrangement.arrange(edit @banner, moves)
  @saved.set(@banner)
  @is_arranging = true
}

// With no target, the picked strokes become a letter of their own.
pub fn move_picked(target: Int?) {
  strokes = copy @picked
  change(it => it.regroup(strokes, target))
}

pub fn rub_out_picked() {
  strokes = copy @picked
  change(it => it.rub_out(strokes))
}

pub fn set_flow(take air: Flow) {
  if @flow is some(going) and going.letter != air.letter { stop_flow() }
  @flow = air
}

pub fn stop_flow() {
  if @flow is none { return }
  after = copy @shown
  change(it => it = after)
}

task keep_flowing {
  run while @flow is not none

  var last_frame = await Window.next_frame()
  loop {
    now = await Window.next_frame()

    // A hidden tab gets no frames, so a long gap counts as a short one.
    if edit @flow is some(going) {
      going.amount += going.rate * min(now - last_frame, 250.0) / 1000.0
    }

    last_frame = now
  }
}

// A key or a button that's let go in another window is never reported.
task stop_when_away {
  loop {
    await Window.wait_for(["blur"])
    stop_flow()
  }
}
