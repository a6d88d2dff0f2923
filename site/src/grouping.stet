// Sorts strokes into letters. Their shapes suggest a grouping, and pins overrule it.
import ./geometry { Bounds, bounds_of, rows_of }
import ./handwriting { Shape, host_of, joins_of, shapes_of }
import ./stroke { Stroke }

// Two strokes are in the same letter if they have the same owner.
pub type Owner = pinned(Int) | guessed(Int)

pub fn owners_of(strokes: [Stroke]) -> List<Owner> {
  claim result.size == strokes.size

  // No guess, about these strokes or any others, can move a stroke that has a pin.
  claim every i, stroke in strokes {
    if stroke.pin is some(pin) { result[i] == :pinned(pin) }
  }

  // Any other dot or crossbar is in the letter that it most plausibly belongs to.
  claim every i, shape in shapes_of(strokes) {
    if shape.kind != :body
        and strokes[i].pin is none
        and host_of(shapes_of(strokes), shape) is some(host) {
      result[i] == result[host]
    }
  }

  shapes = shapes_of(strokes)
  var owners = List.filled_by(strokes.size, i => first_owner(strokes[i], i))
  for (a, b) in joins_of(shapes) { merge(edit owners, a, b) }
  for i, shape in shapes {
    if shape.kind == :body or strokes[i].pin is not none { continue }
    if host_of(shapes, shape) is some(host) { owners[i] = owners[host] }
  }

  owners
}

fn first_owner(stroke: Stroke, index: Int) -> Owner {
  if stroke.pin is some(pin) { :pinned(pin) } else { :guessed(index) }
}

// Makes one letter of two strokes' letters, unless both are pinned.
fn merge(edit owners: List<Owner>, a: Int, b: Int) {
  claim owners.size == old owners.size
  claim every i, owner in old owners {
    if owner is :pinned(_) { owners[i] == owner }
  }

  (kept, dropped) = if owners[b] is :pinned(_) {
    (owners[b], owners[a])
  } else {
    (owners[a], owners[b])
  }

  if dropped is :pinned(_) { return }
  owners = owners.map(owner => if owner == dropped { kept } else { owner })
}

// A letter's strokes, by their positions in the list of all of them.
pub data Letter { strokes: List<Int>, is_pinned: Bool }

// The letters in the order that they'd be read.
pub fn letters_of(strokes: [Stroke]) -> List<Letter> {
  var members = Map<Owner, List<Int>>()
  for index, owner in owners_of(strokes) { members.get_or_insert(owner, []).push(index) }
  letters =
    members.map((owner, indexes) => Letter { strokes: indexes, is_pinned: owner is :pinned(_) })
  rows_of(letters.map(letter => bounds_of_letter(letter, strokes))).flatten().map(i => letters[i])
}

fn bounds_of_letter(letter: Letter, strokes: [Stroke]) -> Bounds {
  bounds_of(letter.strokes.flat_map(index => strokes[index].spots.map(spot => spot.point())))
}
