// What the steps share about a mouse, a pen or a finger on the board.
import ./geometry { Point }
import ./stroke { Spot, board_width }

pub data Pointer { id: Int, is_touch: Bool }

pub fn pointer_of(event: PointerEvent) -> Pointer {
  Pointer { id: event.id, is_touch: event.touch }
}

// Whether a pointer that has just come down gets the board, which another may be holding. A touch
// that's there when a pen or a mouse comes down is a resting palm, and gives way.
pub fn takes_board(event: PointerEvent, holder: Pointer?) -> Bool {
  is_free = if holder is some(held) { held.is_touch and not event.touch } else { true }
  event.button == 0 and is_free
}

pub fn units_a_pixel(event: PointerEvent) -> F64 { F64(board_width) / event.width }

// It may be off the board, so that a letter can be taken right to the edge.
pub fn point_of(event: PointerEvent) -> Point {
  Point { x: event.x, y: event.y } * units_a_pixel(event)
}

pub fn spot_of(event: PointerEvent) -> Spot { Spot.nearest(point_of(event)) }
