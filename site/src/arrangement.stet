// Moves and resizes whole letters, without rewriting them.
import ./banner { Banner, first_with, letter_with }
import ./cards { card_of, place_on }
import ./grouping { are_together, letters_of, owners_of, together_by_owner }
import ./handwriting { typical_height }
import ./layout { Writing, drawing_of, writing_of }
import ./placement { Placement }
import ./stroke { Card, Setting, Stroke }

// The letters that have these strokes are put elsewhere, and grow by some `steps`.
pub data Move { strokes: List<Int>, by: Placement, steps: Int = 0 }

// Every letter is pinned, and fixed to its card. Even those that stay put need that, since resizing
// the others changes the writing's height, by which letters and gaps are judged.
pub fn arrange(edit banner: Banner, moves: [Move]) {
  spec was = writing_of(old banner)

  // What was written, and the air in it, stay just as they were.
  claim banner.air == old banner.air and banner.strokes.size == old banner.strokes.size
  claim every i, stroke in old banner.strokes {
    banner.strokes[i].spots == stroke.spots and banner.strokes[i].extra_air == stroke.extra_air
  }

  // The same strokes make each letter, and they're pinned, so no later guess can change that.
  claim every stroke in banner.strokes { stroke.pin is not none }
  claim if letters_of(was.strokes) returns before
      and letters_of(writing_of(banner).strokes) returns after {
    every a in 0..banner.strokes.size {
      every b in 0..banner.strokes.size { are_together(after, a, b) == are_together(before, a, b) }
    }
  }

  // Each letter's skin is made from the very same drawing, so it has the same holes.
  claim every letter in letters_of(was.strokes) {
    is_drawn_alike(letter.strokes, was, writing_of(banner))
  }

  writing = writing_of(banner)
  owners = owners_of(writing.strokes)
  banner.strokes = List.filled_by(owners.size, i => Stroke {
    ..banner.strokes[i],
    pin: first_with(owners, owners[i]),
    setting: setting_of(i, letter_with(owners, i).strokes, writing.strokes, moves),
  })

  spec now = writing_of(banner)
  proof letters_are_kept(writing.strokes, now.strokes)
  prove every letter in letters_of(writing.strokes) {
    is_drawn_alike(letter.strokes, writing, now)
  } by {
    prove every i in letter.strokes { letter_with(owners, i).strokes == letter.strokes } by {
      same_members(letter_with(owners, i).strokes, letter.strokes)
    }

    drawing_is_kept(letter.strokes, writing, now, moves)
  }
}

// A stroke stays where it is on its letter's card, and the card is moved.
fn setting_of(stroke: Int, letter: [Int], strokes: [Stroke], moves: [Move]) -> Setting {
  card = card_of(letter, strokes, typical_height(strokes))
  move = move_of(letter[0], moves)
  Setting {
    card: Card { ..card, place: card.place.then(move.by) },
    on_card: place_on(card, strokes[stroke]),
    steps: strokes[stroke].steps() + move.steps,
  }
}

pub fn move_of(stroke: Int, moves: [Move]) -> Move {
  moves.first_where(it => it.strokes.has(stroke)) else Move { strokes: [], by: Placement {} }
}

proof fn letters_are_kept(was: [Stroke], now: [Stroke]) {
  spec owners = owners_of(was)

  require now.size == was.size
  require every i, stroke in now {
    stroke.pin is not none and stroke.pin == owners.find(owners[i])
  }

  claim if letters_of(was) returns before and letters_of(now) returns after {
    every a in 0..was.size {
      every b in 0..was.size { are_together(after, a, b) == are_together(before, a, b) }
    }
  }

  if letters_of(was) returns before { together_by_owner(before, owners) }
}

proof fn drawing_is_kept(letter: [Int], was: Writing, now: Writing, moves: [Move]) {
  require now.strokes.size == was.strokes.size and not letter.is_empty()
  require every i in letter {
    0 <= i < was.strokes.size
      and now.strokes[i].spots == was.strokes[i].spots
      and setting_of(i, letter, was.strokes, moves) returns _
      and identical(now.strokes[i].setting, some(setting_of(i, letter, was.strokes, moves)))
  }

  claim is_drawn_alike(letter, was, now)

  // Whichever stroke is now the longest, they're all on the same card.
  if drawing_of(letter, was) returns first and drawing_of(letter, now) returns second {
    spec before = card_of(letter, was.strokes, typical_height(was.strokes))
    spec after = card_of(letter, now.strokes, typical_height(now.strokes))
    prove identical(after.height, before.height)
    prove every i in letter {
      now.strokes[i].setting is some(setting) and setting.card == after
    }

    prove every i in letter {
      identical(place_on(after, now.strokes[i]), place_on(before, was.strokes[i]))
    }

    prove every at, path in first.paths { identical(second.paths[at], path) }
  }
}

spec fn is_drawn_alike(letter: [Int], was: Writing, now: Writing) -> Bool {
  if drawing_of(letter, was) returns before and drawing_of(letter, now) returns after {
    identical(after, before)
  }
}

// Two rising lists with the same members are the same list.
proof fn same_members(xs: [Int], ys: [Int]) {
  require every at in 1..xs.size { xs[at - 1] < xs[at] }
  require every at in 1..ys.size { ys[at - 1] < ys[at] }
  require (every x in xs { ys.has(x) }) and every y in ys { xs.has(y) }
  claim xs == ys

  if xs.size > 0 and ys.size > 0 {
    // Each begins with the least member, so they begin alike.
    first_is_least(xs)
    first_is_least(ys)
    same_members(xs[1..], ys[1..])
  }
}

proof fn first_is_least(xs: [Int]) {
  require every at in 1..xs.size { xs[at - 1] < xs[at] }
  claim every at in 1..xs.size { xs[0] < xs[at] }

  if xs.size > 1 { first_is_least(xs[1..]) }
}
