// The step in which the name is pumped up.
import icons { Icon }
import ./figure { Figure }
import ./grouping { Letter }
import ./inflation
import ./outline { ink_path, path_of }
import ./pump { HoldButton, Pump }
import ./studio { Flow }

pub view Board() {
  <svg
    class="board pumping"
    viewBox={inflation.frame.view_box()}
    role="img"
    aria-label="The swollen name"
    on.contextmenu.prevent={}
  >
    <filter id="soft" x="-50%" y="-50%" width="200%" height="200%">
      <feGaussianBlur stdDeviation="1.9"/>
    </filter>
    for index, figure in inflation.figures key index {
      // With an on.pointermove, even an empty one, a letter hears the pointer lift anywhere.
      <g
        class="letter"
        on.pointerdown={if event.button == 0 { pump.press(studio.letters[index], :inward) }}
        on.pointermove={}
        on.pointerup={studio.stop_flow()}
        on.pointercancel={studio.stop_flow()}
      >
        <Painted index={index} figure={figure}/>
      </g>
    }
  </svg>
}

view Painted(index: Int, figure: Figure) {
  live outline = path_of(figure.outline)
  live paint = studio.paints[index]

  <clipPath id="inside-{index}"><path d={@outline}/></clipPath>
  <path d={@outline} fill={@paint.fill}/>
  <g clip-path="url(#inside-{index})">
    // A wide, soft stroke that's moved toward the light shades the far side most.
    <path
      class="shade"
      d={@outline}
      stroke={@paint.shade}
      stroke-width={0.55 * figure.thickness}
      transform="translate({-0.1 * figure.thickness} {-0.16 * figure.thickness})"
      filter="url(#soft)"
    />
    <path class="glints" d={path_of(figure.glints)} fill={@paint.tint}/>
    <path class="shines" d={path_of(figure.shines)}/>
    <path class="creases" d={path_of(figure.creases)}/>
  </g>
  <path class="outline" d={@outline}/>
}

pub view Controls() {
  <HoldButton class="pump" direction={:inward}><Pump/>"Hold to pump"</HoldButton>
  <div class="pressure">
    <p><output aria-label="Air" aria-live="off">"{studio.shown.air / 10}%"</output>" full"</p>
    <HoldButton class="valve" direction={:outward}>
      <Icon name={icons.wind}/>"Let air out"
    </HoldButton>
  </div>
  <fieldset class="favors">
    <legend>"Hold any letter to give it extra air, or use its slider."</legend>
    for index, letter in studio.letters key index { <Favor index={index} letter={letter}/> }
  </fieldset>
  <div class="onward">
    if studio.is_sample {
      <button class="primary" on.click={studio.clear()}>
        <Icon name={icons.pencil}/>"Write your own name"
      </button>
    }
    <button class.primary={not studio.is_sample} on.click={studio.go_to(:save)}>
      "Get the outlines"<Icon name={icons.arrow_right}/>
    </button>
  </div>
}

view Favor(index: Int, letter: Letter) {
  live percent = studio.shown.extra_air_of(letter) / 10

  fn slide_to(wanted: Int) {
    studio.set_flow(Flow {
      letter,
      amount: F64(wanted * 10 - studio.banner.extra_air_of(letter)),
      rate: 0.0,
    })
  }

  <label>
    if inflation.molds.get(index) is some(mold) {
      <svg viewBox={mold.skeleton.bounds.grown(7.0).view_box()} aria-hidden="true">
        for i, line in mold.wrapped.lines key i {
          <path
            d={ink_path(line.map(point => mold.skeleton.place.put(point)))}
            stroke={studio.paints[index].shade}
          />
        }
      </svg>
    }
    <input
      type="range"
      min="0"
      max="100"
      aria-label="Extra air for letter {index + 1}"
      value={@percent}
      on.input={slide_to(value)}
      on.change={studio.stop_flow()}
      on.pointerup={studio.stop_flow()}
    />
  </label>
}
