// The first step: writing the name.
import icons { Icon }
import ./outline { ink_path }
import ./pointer { Pointer, pointer_of, spot_of, takes_board }
import ./skins { Skins }
import ./stroke { Spot, board_height, board_width }
import ./studio

// Only the pointer that began a stroke can add to it.
data Pen { pointer: Pointer, spots: List<Spot> }

pub view Board() {
  var pen: Pen? = none

  fn put_down(event: PointerEvent) {
    if takes_board(event, @pen?.pointer) {
      @pen = Pen { pointer: pointer_of(event), spots: [spot_of(event)] }
    }
  }

  fn move(event: PointerEvent) {
    if edit @pen is some(held)
        and held.pointer.id == event.id
        and held.spots.last() != spot_of(event) {
      held.spots.push(spot_of(event))
    }
  }

  fn lift(event: PointerEvent, is_kept: Bool) {
    if @pen is some(held) and held.pointer.id == event.id {
      if is_kept { studio.write(held.spots) }
      @pen = none
    }
  }

  <svg
    class="board writing"
    viewBox="0 0 {board_width} {board_height}"
    role="img"
    aria-label="Writing board"
    on.pointerdown={put_down(event)}
    on.pointermove={move(event)}
    on.pointerup={lift(event, true)}
    on.pointercancel={lift(event, false)}
  >
    <path class="rule" d="M 40 390 H 1160"/>
    <path class="rule faint" d="M 40 110 H 1160 M 40 240 H 1160"/>
    if studio.letters.is_empty() and @pen is none {
      <text class="invitation" x="600" y="330">"Write a name here"</text>
    }
    <Skins/>
    if @pen is some(held) {
      <path class="wet-ink" d={ink_path(held.spots.map(spot => spot.point()))}/>
    }
  </svg>
}

pub view Controls() {
  <p class="hint">
    "Write in separate print letters, with a mouse, a pen or a finger. Each letter gets its own color."
    <span class="turn-phone">"Turn your phone sideways for more room."</span>
  </p>
  <button disabled={studio.letters.is_empty()} on.click={studio.clear()}>
    <Icon name={icons.eraser}/>"Clear the board"
  </button>
  <button disabled={studio.letters.is_empty()} on.click={studio.go_to(:tidy)}>
    <Icon name={icons.pin}/>"Fix a mix-up"
  </button>
  <button class="primary" disabled={studio.letters.is_empty()} on.click={studio.go_to(:pump)}>
    "Pump it up"<Icon name={icons.arrow_right}/>
  </button>
}
