// The swollen name, which follows from the banner, and the part of the paper that shows it.
import ./figure { figures_of }
import ./geometry { Bounds, union_of }
import ./spacing { stances_of }
import ./stroke { board_height, board_width }
import ./studio
import ./swelling { Stance, full_swell, swell_for }

const rising_ms = 900.0

// On the way from the writing board, this goes from 0 to 1, and the letters fill with their air.
var rise = 0.0

pub live molds = studio.laid_out.molds()

live swells =
  studio.letters.map(letter => swell_for(studio.shown.air, studio.shown.extra_air_of(letter)))

live stances = stances_of(@molds, @swells.map(swell => @rise * swell))
pub live figures = figures_of(@molds, @stances)

// The letters with all of their air, even if they're still filling up on the screen.
pub live finished = figures_of(@molds, stances_of(@molds, @swells))

live board = Bounds {
  left: 0.0,
  top: 0.0,
  right: F64(board_width) / studio.cell_size,
  bottom: F64(board_height) / studio.cell_size,
}

// The frame has room for a full name from the start, so that letters grow and the paper doesn't
// shrink.
live room_when_full = room_for(stances_of(@molds, @molds.map(_ => full_swell)))
live room = @room_when_full.union(room_for(@stances)).grown(10.0)
pub live frame = @board.toward(@room.framed(F64(board_width) / F64(board_height)), @rise)

fn room_for(places: [Stance]) -> Bounds {
  boxes = List.filled_by(
    places.size,
    i => @molds[i].skeleton.bounds.shifted(places[i].shift).grown(places[i].swell),
  )
  union_of(boxes) else @board
}

task fill_up {
  restart on studio.step

  is_still = Window.matches_media("(prefers-reduced-motion: reduce)")
  @rise = if is_still and studio.step == :pump { 1.0 } else { 0.0 }
  if studio.step != :pump { return }
  start = await Window.next_frame()
  while @rise < 1.0 {
    left = max(0.0, 1.0 - (await Window.next_frame() - start) / rising_ms)
    @rise = 1.0 - left * left * left
  }
}
