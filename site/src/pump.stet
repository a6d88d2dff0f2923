// The pump, and buttons that work for as long as they're held.
import ./grouping { Letter }
import ./stroke { full_air }
import ./studio { Flow }

pub table Direction | sign: F64 {
  inward            | 1.0
  outward           | -1.0
}

// Even the shortest tap gives a puff, and three seconds or so fill the name.
const puff = 30.0
const air_a_second = 300.0

// Starts air flowing into or out of one letter, or with none, the whole name.
pub fn press(letter: Letter?, direction: Direction) {
  studio.stop_flow()
  studio.set_flow(Flow {
    letter,
    amount: puff * direction.sign,
    rate: air_a_second * direction.sign,
  })
}

fn is_button_key(event: KeyEvent) -> Bool { event.key == " " or event.key == "Enter" }

pub view HoldButton(direction: Direction, children: view(), ...button) {
  var is_key_down = false

  fn let_go_of_key() {
    if @is_key_down { studio.stop_flow() }
    @is_key_down = false
  }

  // With an on.pointermove, even an empty one, the button hears the pointer lift anywhere. Air
  // would otherwise go on flowing after a hand slid off it.
  <button
    ...
    on.pointerdown={if event.button == 0 { press(none, direction) }}
    on.pointermove={}
    on.pointerup={studio.stop_flow()}
    on.pointercancel={studio.stop_flow()}
    on.contextmenu.prevent={}
    on.keydown={
      if not is_button_key(event) { return }
      event.prevent_default()
      if event.repeat { return }
      @is_key_down = true
      press(none, direction)
    }
    on.keyup={
      if not is_button_key(event) { return }
      event.prevent_default()
      let_go_of_key()
    }
    on.blur={let_go_of_key()}
    on.click={
      // A screen reader clicks without pressing first.
      if event.click_count == 0 {
        press(none, direction)
        studio.stop_flow()
      }
    }
  >
    children()
  </button>
}

// A bicycle pump, whose handle works while air goes in, and whose gauge shows how much there is.
pub view Pump() {
  live is_working =
    studio.flow is some(flow) and flow.rate > 0.0 and studio.shown.air_in(flow.letter) < full_air
  live needle = -120.0 + 240.0 * F64(studio.shown.air) / F64(full_air)

  <svg viewBox="0 0 100 100" aria-hidden="true" class.working={@is_working}>
    <g class="plunger">
      <path d="M 32 12 V 50"/>
      <rect x="12" y="4" width="40" height="10" rx="5" fill="#ff5d8f"/>
    </g>
    <path d="M 42 82 C 56 92 72 92 72 74" fill="none"/>
    <rect x="22" y="38" width="20" height="52" rx="5" fill="#4cb8ff"/>
    <path d="M 28 46 V 72" stroke="white"/>
    <rect x="10" y="88" width="44" height="8" rx="4" fill="#ff5d8f"/>
    <circle cx="73" cy="54" r="21" fill="white"/>
    <path d="M 73 40 A 14 14 0 0 1 85 61" fill="none" stroke="#ff5d8f"/>
    <path d="M 73 54 V 41" transform="rotate({@needle} 73 54)"/>
    <circle cx="73" cy="54" r="2"/>
  </svg>
}
