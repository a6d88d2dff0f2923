// Sorts letters by the border that they're in, since each border's letters move among themselves.
import ./borders { borders_round }
import ./confining { Wall }
import ./geometry { Point }
import ./skeleton { Skeleton }
import ./sliding { squeeze }

// The `members` are directly in this border, or in none. A member's load is all that moves with it:
// itself, and if it's a border too, all that's in it.
pub type Enclosure { border: Int?, pub readonly members: List<Int>, loads: List<List<Int>> }

// The outermost is first, so that a border has moved before the letters in it do.
pub fn enclosures_of(skeletons: [Skeleton]) -> List<Enclosure> {
  borders = borders_round(skeletons.map(it => it.bones))
  everyone = List.filled_by(skeletons.size, i => i)
  inward = everyone.filter(i => borders.has(i)).sorted_by(i => -skeletons[i].bounds.width())
  ([none] + inward.map(i => some(i))).map(border => {
    members = everyone.filter(i => borders[i] == border)
    loads = members.map(i => everyone.filter(j => is_carried_by(j, i, borders)))
    Enclosure { border, members, loads }
  })
}

fn is_carried_by(letter: Int, carrier: Int, borders: [Int?]) -> Bool {
  letter == carrier or (borders[letter] is some(border) and is_carried_by(border, carrier, borders))
}

// Each member's skeleton, with the rest of its load.
pub fn Enclosure.letters(self, skeletons: [Skeleton], shifts: [Point]) -> List<Skeleton> {
  List.filled_by(@members.size, at => with_others(@members[at], @loads[at], skeletons, shifts))
}

// The border, with all that's outside it.
pub fn Enclosure.wall(self, skeletons: [Skeleton], swells: [F64], shifts: [Point]) -> Wall? {
  border = try @border
  outside = List.filled_by(skeletons.size, i => i).filter(i => not @loads.any(load => load.has(i)))
  spread = skeletons[border].spread(swells[border])
  Wall {
    skeleton: with_others(border, outside, skeletons, shifts),
    berths: @members.map(i => squeeze * (skeletons[i].spread(swells[i]) + spread)),
  }
}

// Adds each member's move to the shifts of its whole load.
pub fn Enclosure.carry(self, edit shifts: List<Point>, moves: [Point]) {
  for at, load in @loads {
    for i in load { shifts[i] += moves[at] }
  }
}

// One letter's skeleton, with others attached where they now are beside it.
fn with_others(main: Int, others: [Int], skeletons: [Skeleton], shifts: [Point]) -> Skeleton {
  var whole = copy skeletons[main]
  for i in others {
    if i != main { whole.attach(skeletons[i], shifts[i] - shifts[main]) }
  }

  whole
}
