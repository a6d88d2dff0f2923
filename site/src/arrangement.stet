// Moves and resizes whole letters, without rewriting them.
import ./banner { Banner, first_with, letter_with }
import ./cards { card_of, place_on }
import ./grouping { Owner, are_together, letters_of, owners_of }
import ./handwriting { typical_height }
import ./layout { drawing_of, writing_of }
import ./placement { Placement }
import ./stroke { Card, Setting, Stroke }

// The letters that have these strokes are put elsewhere, and grow by some `steps`.
pub data Move { strokes: List<Int>, by: Placement, steps: Int = 0 }

// Every letter is pinned, and fixed to its card. Even those that stay put need that, since resizing
// the others changes the writing's height, by which letters and gaps are judged.
pub fn arrange(edit banner: Banner, moves: [Move]) {
  spec was = writing_of(old banner)

  // What was written, and the air in it, stay just as they were.
  claim banner.air == old banner.air and banner.strokes.size == old banner.strokes.size
  claim every i, stroke in old banner.strokes {
    banner.strokes[i].spots == stroke.spots and banner.strokes[i].extra_air == stroke.extra_air
  }

  // The same strokes make each letter, and they're pinned, so no later guess can change that.
  claim every stroke in banner.strokes { stroke.pin is not none }
  claim if letters_of(was.strokes) returns before
      and letters_of(writing_of(banner).strokes) returns after {
    every a in 0..banner.strokes.size {
      every b in 0..banner.strokes.size { are_together(after, a, b) == are_together(before, a, b) }
    }
  }

  // Each letter's skin is made from the very same drawing, so it has the same holes.
  claim every letter in letters_of(was.strokes) {
    identical(drawing_of(letter.strokes, writing_of(banner)), drawing_of(letter.strokes, was))
  }

  strokes = writing_of(banner).strokes
  (owners, height) = (owners_of(strokes), typical_height(strokes))
  for i, stroke in strokes {
    first = first_with(owners, owners[i])
    card = card_of(letter_with(owners, i).strokes, strokes, height)
    move = move_of(first, moves)
    banner.strokes[i].pin = first
    banner.strokes[i].setting = Setting {
      card: Card { ..card, place: card.place.then(move.by) },
      on_card: place_on(card, stroke),
      steps: stroke.steps() + move.steps,
    }
  }
}

pub fn move_of(stroke: Int, moves: [Move]) -> Move {
  moves.first_where(it => it.strokes.has(stroke)) else Move { strokes: [], by: Placement {} }
}
