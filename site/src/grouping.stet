// Sorts strokes into letters. Their shapes suggest a grouping, and pins overrule it.
import ./dots { measured_lines }
import ./handwriting { Shape, shapes_of }
import ./hosts { host_of }
import ./joining { joins_of }
import ./lines { reading_of }
import ./stroke { Stroke, bounds_of_strokes }

// Two strokes are in the same letter if they have the same owner.
pub type Owner = pinned(Int) | guessed(Int)

pub fn owners_of(strokes: [Stroke]) -> List<Owner> {
  claim result.size == strokes.size

  // No guess, about these strokes or any others, can move a stroke that has a pin.
  claim every i, stroke in strokes {
    if stroke.pin is some(pin) { result[i] == :pinned(pin) }
  }

  // Nor can it make up a pin.
  claim every owner in result {
    if owner is :pinned(pin) {
      any stroke in strokes { stroke.pin == pin }
    }
  }

  // Any other dot or crossbar is in the letter that it most plausibly belongs to.
  claim every i, shape in shapes_of(strokes) {
    if shape.kind != :body
        and strokes[i].pin is none
        and host_among(shapes_of(strokes), shape) is some(host) {
      result[i] == result[host]
    }
  }

  shapes = shapes_of(strokes)
  var owners = List.filled_by(strokes.size, i => first_owner(strokes[i], i))
  joins = joins_of(shapes)
  for (a, b) in joins { merge(edit owners, a, b) }
  lines = measured_lines(shapes, joins)
  for i, shape in shapes {
    if shape.kind == :body or strokes[i].pin is not none { continue }
    if host_of(shapes, lines, shape) is some(host) { owners[i] = owners[host] }
  }

  owners
}

// The body that `owners_of` finds for a mark, for claims to speak of.
pub fn host_among(shapes: [Shape], mark: Shape) -> Int? {
  host_of(shapes, measured_lines(shapes, joins_of(shapes)), mark)
}

fn first_owner(stroke: Stroke, index: Int) -> Owner {
  if stroke.pin is some(pin) { :pinned(pin) } else { :guessed(index) }
}

// Makes one letter of two strokes' letters, unless both are pinned.
fn merge(edit owners: List<Owner>, a: Int, b: Int) {
  claim owners.size == old owners.size
  claim every i, owner in old owners {
    if owner is :pinned(_) { owners[i] == owner }
  }

  claim every owner in owners { (old owners).has(owner) }

  (kept, dropped) = if owners[b] is :pinned(_) {
    (owners[b], owners[a])
  } else {
    (owners[a], owners[b])
  }

  if dropped is :pinned(_) { return }
  owners = owners.map(owner => if owner == dropped { kept } else { owner })
}

// A letter's strokes, by their positions in the list of all of them.
pub data Letter { strokes: List<Int>, is_pinned: Bool }

// The letters in the order that they'd be read.
pub fn letters_of(strokes: [Stroke]) -> List<Letter> {
  claim is_partition(result, strokes.size)

  // Strokes with the same pin are in one letter, and strokes with different pins never are.
  claim every a, first in strokes {
    every b, second in strokes {
      if first.pin is not none and second.pin is not none {
        are_together(result, a, b) == (first.pin == second.pin)
      }
    }
  }

  // A letter shows a pin just if one of its strokes has one.
  claim every letter in result {
    letter.is_pinned
      == any i in letter.strokes { strokes.get(i) is some(stroke) and stroke.pin is not none }
  }

  // A dot or a crossbar with no pin is in the letter that it most plausibly belongs to.
  claim every i, shape in shapes_of(strokes) {
    if shape.kind != :body
        and strokes[i].pin is none
        and host_among(shapes_of(strokes), shape) is some(host) {
      are_together(result, i, host)
    }
  }

  // Listing the letters joins no others, and parts none.
  claim follows_owners(result, owners_of(strokes))

  owners = owners_of(strokes)
  letters = letters_by_owner(owners)
  order = lines_among(letters, strokes).flatten()
  in_order = order.map(i => letters[i])
  proof order_is_no_matter(letters, order, in_order, owners)
  proof together_by_owner(in_order, owners)
  in_order
}

// Each stroke is in exactly one letter, once. No letter is empty, or has anything else.
pub spec fn is_partition(letters: [Letter], stroke_count: Int) -> Bool {
  (every i in 0..stroke_count {
    any letter in letters { letter.strokes.has(i) }
  })
    and (every j, first in letters {
      every k, second in letters {
        j == k or every i in first.strokes { not second.strokes.has(i) }
      }
    })
    and every letter in letters { is_letter(letter.strokes, stroke_count) }
}

spec fn is_letter(indexes: [Int], stroke_count: Int) -> Bool {
  not indexes.is_empty()
    and (every i in indexes { 0 <= i < stroke_count })
    and every at in 1..indexes.size { indexes[at - 1] < indexes[at] }
}

pub spec fn are_together(letters: [Letter], a: Int, b: Int) -> Bool {
  any letter in letters { letter.strokes.has(a) and letter.strokes.has(b) }
}

// Each letter has all the strokes of one owner, and no others.
pub spec fn follows_owners(letters: [Letter], owners: [Owner]) -> Bool {
  every letter in letters {
    every a in letter.strokes {
      0 <= a < owners.size
        and letter.is_pinned == (owners[a] is :pinned(_))
        and every b, owner in owners { letter.strokes.has(b) == (owner == owners[a]) }
    }
  }
}

fn letters_by_owner(owners: [Owner]) -> List<Letter> {
  claim is_partition(result, owners.size)
  claim follows_owners(result, owners)

  var members = Map<Owner, List<Int>>()
  for index, owner in owners {
    invariant every i in 0..index { members.get(owners[i]) is some(indexes) and indexes.has(i) }
    invariant every _, indexes in members { is_letter(indexes, index) }
    invariant every whose, indexes in members {
      every i in indexes { owners.get(i) == whose }
    }

    members.get_or_insert(owner, []).push(index)
  }

  members.map((owner, indexes) => Letter { strokes: indexes, is_pinned: owner is :pinned(_) })
}

// Putting the letters in reading order changes none of them.
proof fn order_is_no_matter(letters: [Letter], order: [Int], in_order: [Letter], owners: [Owner]) {
  require is_partition(letters, owners.size) and follows_owners(letters, owners)
  require is_permutation(order, range_list(0, letters.size))
  require in_order.size == order.size and every k, i in order { letters.get(i) == in_order[k] }
  claim is_partition(in_order, owners.size) and follows_owners(in_order, owners)
}

pub proof fn together_by_owner(letters: [Letter], owners: [Owner]) {
  require is_partition(letters, owners.size) and follows_owners(letters, owners)
  claim every a in 0..owners.size {
    every b in 0..owners.size { are_together(letters, a, b) == (owners[a] == owners[b]) }
  }
}

// The positions of the letters in each line of writing. A border isn't in the lines that it's
// round.
pub fn lines_among(letters: [Letter], strokes: [Stroke]) -> List<List<Int>> {
  claim is_permutation(result.flat_map(line => line), range_list(0, letters.size))

  inks = letters.map(it => it.strokes.flat_map(i => strokes[i].points(5.0)))
  reading_of(letters.map(letter => bounds_of_strokes(letter.strokes, strokes)), inks).lines
}
