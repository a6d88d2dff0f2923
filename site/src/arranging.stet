// The step in which whole letters are moved, resized and lined up.
import icons { Icon }
import ./arrangement { Move }
import ./geometry { Point }
import ./grouping { Letter }
import ./moves { Hole, is_allowed, is_picked, letter_at, shifted, within_board }
import ./outline { handle_path }
import ./pointer { Pointer, point_of, pointer_of, takes_board, units_a_pixel }
import ./skins { Skins }
import ./stroke { board_height, board_width }
import ./studio

const arrow_step = 5.0

// These are in pixels. A pointer finds a letter that's within `pointer_reach`, and a press is still
// a tap until it strays further than its slop.
const pointer_reach = 20.0
const mouse_slop = 3.0
const finger_slop = 8.0

// A click that comes this soon after a pointer lifts is that pointer's, and has been dealt with.
// Any other is a screen reader's.
const click_lag_ms = 500.0
var lifted_at = -F64.infinity()

fn toggle(letter: Letter) {
  others = studio.picked.filter(i => not letter.strokes.has(i))
  studio.pick(if is_picked(letter, studio.picked) { others } else { others + letter.strokes })
}

fn allowed(wanted: Point) -> Point { within_board(wanted, studio.picked, studio.banner.strokes) }

pub fn press_arrow(event: KeyEvent) {
  if studio.picked.is_empty() or event.ctrl or event.alt or event.meta { return }
  way = match event.key {
    "ArrowLeft" => Point { x: -1.0 }
    "ArrowRight" => Point { x: 1.0 }
    "ArrowUp" => Point { y: -1.0 }
    "ArrowDown" => Point { y: 1.0 }
    else => return
  }

  event.prevent_default()
  studio.arrange(shifted(studio.picked, allowed(way * arrow_step)), is_repeat: event.repeat)
}

// A pointer that came down on a letter. Until it has `dragged`, it's a tap.
data Grip { pointer: Pointer, from: Point, dragged: Point? = none }

fn letter_under(point: Point, event: PointerEvent) -> Letter? {
  reach = pointer_reach * units_a_pixel(event)
  letter_at(point, reach, studio.letters, studio.banner.strokes, studio.picked)
}

pub view Board() {
  var grip: Grip? = none

  // The picked letters are only drawn this far off, until they're dropped.
  live carried = if @grip?.dragged is some(wanted) { allowed(wanted) } else { Point {} }

  fn put_down(event: PointerEvent) {
    if takes_board(event, @grip?.pointer) and letter_under(point_of(event), event) is not none {
      @grip = Grip { pointer: pointer_of(event), from: point_of(event) }

      // The row of steps would take the arrow keys, if it kept the focus.
      Window.focus("letters")
    }
  }

  fn move(event: PointerEvent) {
    held = copy @grip else return
    if held.pointer.id != event.id { return }
    way = point_of(event) - held.from
    if held.dragged is none {
      slop = if event.touch or event.pen { finger_slop } else { mouse_slop }
      if way.length() <= slop * units_a_pixel(event) { return }
      letter = letter_under(held.from, event) else return
      if not is_picked(letter, studio.picked) { studio.pick(letter.strokes) }
    }

    @grip = Grip { ..held, dragged: Point { x: way.x.round(), y: way.y.round() } }
  }

  fn lift(event: PointerEvent, is_kept: Bool) {
    @lifted_at = event.time_stamp
    held = copy @grip else return
    if held.pointer.id != event.id { return }
    @grip = none
    if not is_kept { return }
    if held.dragged is some(wanted) {
      studio.arrange(shifted(studio.picked, allowed(wanted)))
    } else if letter_under(held.from, event) is some(letter) {
      toggle(letter)
    }
  }

  <svg
    id="letters"
    class="board arranging"
    viewBox="0 0 {board_width} {board_height}"
    role="group"
    aria-label="Letters"
    tabindex="-1"
    on.pointerdown={put_down(event)}
    on.pointermove={move(event)}
    on.pointerup={lift(event, true)}
    on.pointercancel={lift(event, false)}
    on.contextmenu.prevent={}
  >
    <Skins carried={@carried}/>
    // A letter keeps its key, and so the focus, when it's moved past another.
    for index, letter in studio.letters key letter.strokes[0] {
      <Handle number={index + 1} letter={letter} carried={@carried}/>
    }
  </svg>
}

view Handle(number: Int, letter: Letter, carried: Point) {
  live ink = letter.strokes.map(i => handle_path(studio.banner.strokes[i].path())).join("")
  live is_held = is_picked(letter, studio.picked)

  <path
    class="handle"
    d={@ink}
    transform={if @is_held { "translate({carried.x} {carried.y})" } else { none }}
    role="button"
    tabindex="0"
    aria-label="Letter {number}"
    aria-pressed={@is_held}
    on.click={if event.time_stamp - @lifted_at > click_lag_ms { toggle(letter) }}
    on.keydown.enter={toggle(letter)}
    on.keydown.space.prevent={toggle(letter)}
  />
}

pub view Controls() {
  live strokes = studio.banner.strokes
  live lines = moves.letters_by_line(studio.letters, @strokes)
  live holes = moves.holes_of(studio.laid_out)

  <div class="tools">
    <div role="group" aria-label="Picking">
      <Picker strokes={moves.picked_lines(@lines, studio.picked)}>"Pick the line"</Picker>
      <Picker strokes={moves.strokes_in(studio.letters)}>"Pick all"</Picker>
      <Picker strokes={[]}>"Let go"</Picker>
    </div>
    <div role="group" aria-label="Size">
      <Tool made={moves.resized(:bigger, studio.picked, @strokes)} holes={@holes}>
        <Icon name={icons.maximize_2}/>"Bigger"
      </Tool>
      <Tool made={moves.resized(:smaller, studio.picked, @strokes)} holes={@holes}>
        <Icon name={icons.minimize_2}/>"Smaller"
      </Tool>
    </div>
    <div role="group" aria-label="Lining up">
      <Tool made={moves.leveled(@lines, studio.picked, @strokes)} holes={@holes}>
        <Icon name={icons.align_end_horizontal}/>"Level"
      </Tool>
      <Tool made={moves.centered(@lines, @strokes)} holes={@holes}>
        <Icon name={icons.align_center_vertical}/>"Center the lines"
      </Tool>
    </div>
  </div>
  <p class="hint">
    "Tap letters to pick them, and drag them or use the arrow keys. "
    "The page can't know what's a tail, so leave a g or a y unpicked when you press Level."
  </p>
  <button class="primary" on.click={studio.go_to(:pump)}>
    "Pump it up"<Icon name={icons.arrow_right}/>
  </button>
}

view Picker(strokes: List<Int>, children: view()) {
  <button disabled={strokes.sorted() == studio.picked.sorted()} on.click={studio.pick(strokes)}>
    children()
  </button>
}

view Tool(made: List<Move>, holes: List<Hole>, children: view()) {
  <button
    disabled={not is_allowed(made, studio.banner.strokes, holes)}
    on.click={studio.arrange(made)}
  >
    children()
  </button>
}
