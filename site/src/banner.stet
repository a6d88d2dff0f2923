// All that someone has made: the strokes, their corrections, their places and their air. The
// letters and their shapes are worked out from this, and never stored.
import json { Json }
import ./geometry { length_of }
import ./grouping { Letter, Owner, letters_of, owners_of }
import ./handwriting { shapes_of }
import ./stroke { Air, Spot, Stroke, full_air }

pub data Banner { strokes: List<Stroke> = [], air: Air = 0 }
Banner is Json

// A new stroke has no pin, and leaves the others' alone. A letter that it's added to keeps its
// extra air, and a new letter has none, even if its dot was written first and went to a neighbor.
pub fn Banner.write(edit self, spots: List<Spot>) {
  require not spots.is_empty()
  spec written = old @strokes + [Stroke { spots }]
  claim @air == old @air and differ_only_in_air(Banner { strokes: written }, self)

  // Of the earlier strokes, only its own letter's dots and bars can get other air. So two letters
  // that it ties together by mistake still have their own once they're parted.
  claim every i, shape in shapes_of(old @strokes) {
    @strokes[i] == (old @strokes)[i]
      or (shape.kind != :body and owners_of(written).get(i) == owners_of(written).last())
  }

  // It takes the extra air of the letter that it joins, or of the fullest if it joins several. If
  // it joins nothing but dots and bars, it's a new letter, and has none.
  spec new = old @strokes.size
  spec was = owners_of(old @strokes)
  spec now = owners_of(written)
  spec earlier = shapes_of(old @strokes)
  claim every i, shape in earlier {
    if shape.kind == :body and now[i] == now[new] {
      @strokes[new].extra_air >= air_shown(old self, was, i)
    }
  }

  claim @strokes[new].extra_air == 0 or any i, shape in earlier {
    shape.kind == :body
      and now[i] == now[new]
      and @strokes[new].extra_air == air_shown(old self, was, i)
  }

  // Its letter's dots and bars get just as much.
  claim every i, shape in earlier {
    if shape.kind != :body and now[i] == now[new] {
      @strokes[i].extra_air == @strokes[new].extra_air
    }
  }

  (before, shapes) = (owners_of(@strokes), shapes_of(@strokes))
  strokes = @strokes + [Stroke { spots }]
  letter = letter_with(owners_of(strokes), before.size)
  bodies = letter.strokes.filter(i => i < before.size and shapes[i].kind == :body)
  air = @fullest_of(bodies, before)
  @strokes = strokes
  @set_extra_air(letter.strokes.filter(i => not bodies.has(i)), air)
}

// The most extra air that the letter of any of these strokes has.
fn Banner.fullest_of(self, indexes: [Int], owners: [Owner]) -> Air {
  require every i in indexes { 0 <= i < owners.size }
  claim every i in indexes { result >= air_shown(self, owners, i) }
  claim result == 0 or any i in indexes { result == air_shown(self, owners, i) }

  indexes.map(i => @extra_air_of(letter_with(owners, i))).max() else 0
}

// Moves the picked strokes to the letter that has the stroke `target`, or with none, to a letter of
// their own. It pins the letters that they leave and join, so that this lasts. They take on the
// extra air of the letter that they join.
pub fn Banner.regroup(edit self, picked: [Int], target: Int?) {
  require every i in picked { 0 <= i < @strokes.size }
  require if target is some(t) { 0 <= t < @strokes.size }
  spec before = owners_of(old @strokes)
  claim @air == old @air and @strokes.size == old @strokes.size
  claim every i, stroke in old @strokes {
    @strokes[i].spots == stroke.spots
      and @strokes[i].setting == stroke.setting
      and @strokes[i].extra_air
        == if picked.has(i) and target is some(t) {
          air_shown(old self, before, t)
        } else {
          stroke.extra_air
        }
  }

  // A picked stroke now shares its pin with the others and the target's letter, and nothing else.
  claim every a in picked {
    @strokes[a].pin is not none and every b in 0..@strokes.size {
      (@strokes[b].pin == @strokes[a].pin)
        == (picked.has(b) or (target is some(t) and before[b] == before[t]))
    }
  }

  // Earlier corrections stand, for every stroke that wasn't picked.
  claim every a, first in old @strokes {
    every b, second in old @strokes {
      if first.pin is not none
          and second.pin is not none
          and not picked.has(a)
          and not picked.has(b) {
        @strokes[a].pin is not none
          and (@strokes[a].pin == @strokes[b].pin) == (first.pin == second.pin)
      }
    }
  }

  // The letter that it left is pinned too, so no later guess can undo the parting.
  claim every a in picked {
    every b in 0..@strokes.size {
      if before[b] == before[a] { @strokes[b].pin is not none }
    }
  }

  // The letters that are shown follow suit.
  claim if letters_of(old @strokes) returns was and letters_of(@strokes) returns now {
    every a in picked {
      every b in 0..@strokes.size {
        if picked.has(b) or (target is some(t) and grouping.are_together(was, b, t)) {
          grouping.are_together(now, a, b)
        } else if grouping.are_together(was, a, b) {
          not grouping.are_together(now, a, b)
        }
      }
    }
  }

  owners = owners_of(@strokes)
  pins = pins_after(owners, picked, target)
  if target is some(t) {
    @set_extra_air(picked, @extra_air_of(letter_with(owners, t)))
  }

  for i in 0..@strokes.size { @strokes[i].pin = pins[i] }
}

fn pins_after(owners: [Owner], picked: [Int], target: Int?) -> List<Int?> {
  proved require every i in picked { 0 <= i < owners.size }
  proved require if target is some(t) { 0 <= t < owners.size }
  claim result.size == owners.size
  claim every i, pin in result { is_pin_after(owners, picked, target, i, pin) }

  // A letter's pin is the position of its first stroke, which no other letter can have.
  destination = if target is some(t) { first_with(owners, owners[t]) } else { owners.size }
  var pins = List<Int?>()
  for i, owner in owners {
    own = first_with(owners, owner)
    is_involved = own == destination or picked.any(it => owners[it] == owner)
    pins.push(
      if picked.has(i) {
        destination
      } else if is_involved or owner is :pinned(_) {
        own
      } else {
        none
      }
    )
  }

  pins
}

// The letter that one stroke is in.
pub fn letter_with(owners: [Owner], stroke: Int) -> Letter {
  require 0 <= stroke < owners.size
  claim every at in 1..result.strokes.size { result.strokes[at - 1] < result.strokes[at] }
  claim every i in result.strokes { owners.get(i) == owners[stroke] }
  claim every i, owner in owners {
    if owner == owners[stroke] { result.strokes.has(i) }
  }

  Letter {
    strokes: List.filled_by(owners.size, i => i).filter(i => owners[i] == owners[stroke]),
    is_pinned: owners[stroke] is :pinned(_),
  }
}

// The extra air of the letter that one stroke is in.
spec fn air_shown(banner: Banner, owners: [Owner], stroke: Int) -> Air {
  require 0 <= stroke < owners.size

  banner.extra_air_of(letter_with(owners, stroke))
}

pub fn first_with(owners: [Owner], owner: Owner) -> Int {
  owners.find(owner) else panic("no stroke has this owner")
}

spec fn is_pin_after(owners: [Owner], picked: [Int], target: Int?, i: Int, pin: Int?) -> Bool {
  require 0 <= i < owners.size and if target is some(t) { 0 <= t < owners.size }

  if picked.has(i) {
    pin == if target is some(t) { owners.find(owners[t]) } else { some(owners.size) }
  } else {
    pin == owners.find(owners[i])
      or (pin is none
        and owners[i] is :guessed(_)
        and (every a in picked { owners.get(a) != owners[i] })
        and not (target is some(t) and owners[t] == owners[i]))
  }
}

// Hands the whole grouping back to the page.
pub fn Banner.unpin(edit self) {
  claim @air == old @air and @strokes.size == old @strokes.size
  claim every i, stroke in old @strokes { @strokes[i] == Stroke { ..stroke, pin: none } }

  for edit stroke in @strokes { stroke.pin = none }
}

pub fn Banner.rub_out(edit self, picked: [Int]) {
  // Just the picked strokes go, and the rest keep their order.
  claim @strokes
    == range_list(0, old @strokes.size).filter(i => not picked.has(i)).map(i => (old @strokes)[i])
  claim @air == old @air

  // The other strokes stay just as they were, pins and all.
  claim every i, stroke in old @strokes { picked.has(i) or @strokes.has(stroke) }
  claim every stroke in @strokes { (old @strokes).has(stroke) }

  var kept = List<Stroke>()
  for index, stroke in @strokes {
    if not picked.has(index) { kept.push(stroke) }
  }

  @strokes = kept
}

// A letter has the extra air of its longest stroke, so a stray dot doesn't take the air along.
pub fn Banner.extra_air_of(self, letter: Letter) -> Air {
  claim any i in letter.strokes { @strokes.get(i)?.extra_air == result }

  longest = letter.strokes.max_by(i => length_of(@strokes[i].spots.map(spot => spot.point())))
  @strokes[longest else panic("a letter has no strokes")].extra_air
}

fn Banner.set_extra_air(edit self, indexes: [Int], air: Air) {
  claim @air == old @air and @strokes.size == old @strokes.size
  claim every i, stroke in old @strokes {
    @strokes[i] == if indexes.has(i) { Stroke { ..stroke, extra_air: air } } else { stroke }
  }

  for index in indexes { @strokes[index].extra_air = air }
}

// The air goes to the whole name, or if there's a letter, to that one as extra.
pub fn Banner.air_in(self, letter: Letter?) -> Air {
  if letter is some(one) { @extra_air_of(one) } else { @air }
}

// A negative amount lets air out.
pub fn Banner.pump(edit self, letter: Letter?, amount: Int) {
  // Air never touches the writing or its corrections.
  claim differ_only_in_air(old self, self)

  // It goes where it's sent, until that's full or empty, and nowhere else.
  spec level = max(0, min((old self).air_in(letter) + amount, full_air))
  claim @air == if letter is none { level } else { old @air }
  claim every i, stroke in old @strokes {
    @strokes.get(i)?.extra_air
      == if letter is some(one) and one.strokes.has(i) { level } else { stroke.extra_air }
  }

  air = (@air_in(letter) + amount).clamp(0, full_air)
  if letter is some(one) { @set_extra_air(one.strokes, air) } else { @air = air }
}

pub spec fn differ_only_in_air(a: Banner, b: Banner) -> Bool {
  a.strokes.size == b.strokes.size and every i, stroke in a.strokes {
    b.strokes[i].spots == stroke.spots
      and b.strokes[i].pin == stroke.pin
      and identical(b.strokes[i].setting, stroke.setting)
  }
}
