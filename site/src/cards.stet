// Each letter is wrapped on a card of its own. Arranging moves and enlarges the cards, and leaves
// what's on them alone, so it can't open a gap or close one.
import ./geometry { Point, length_of }
import ./placement { Placement }
import ./stroke { Card, Stroke }

// A letter has the card of its longest stroke, and any others are copied onto that from where they
// now are. Until it's arranged, its card is just the board.
pub fn card_of(letter: [Int], strokes: [Stroke], height: F64) -> Card {
  claim any i in letter {
    strokes.get(i) is some(stroke)
      and if stroke.setting is some(setting) {
        identical(result, setting.card)
      } else {
        result.height == height
      }
  }

  longest = letter.max_by(i => length_of(strokes[i].path())) else panic("a letter has no strokes")
  strokes[longest].setting?.card else Card { height }
}

// What takes a stroke, as it was written, onto a card.
pub fn place_on(card: Card, stroke: Stroke) -> Placement {
  if stroke.setting is some(setting) and setting.card == card { return setting.on_card }
  stroke.placement().then(card.place.undone())
}

// All that a letter's skin is made from: its lines on its card, and the height they're judged by.
pub data Drawing { paths: List<List<Point>>, height: F64 }

pub fn drawing_on(card: Card, letter: [Int], strokes: [Stroke]) -> Drawing {
  claim result.paths.size == letter.size
  claim every at, i in letter {
    strokes.get(i) is some(stroke)
      and identical(result.paths[at], stroke.path_at(place_on(card, stroke)))
  }

  paths = letter.map(i => strokes[i].path_at(place_on(card, strokes[i])))
  Drawing { paths, height: card.height }
}
