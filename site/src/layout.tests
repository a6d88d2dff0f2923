import random
import ./helpers/alphabet { Glyph, all_glyphs, between, careless, glyph_for, written_with }

// Each stroke misses by up to 2% of the writing's height. With the gaps that the glyphs have of
// their own, that keeps a gap under the tenth that the page promises to close.
fn expect_legible(glyphs: [Glyph], scale: F64, seed: Int) {
  word = written_with(glyphs, scale: scale, gap: 22.0)
  var rng = random.new(seed)
  strokes = careless(word.strokes, 0.02 * typical_height(word.strokes), edit rng)
  layout = layout_of(writing_of(Banner { strokes }))
  expect (glyphs, layout.letters.map(letter => letter.strokes)) == (glyphs, word.letters)
  expect (glyphs, layout.wrapped.map(it => it.skin.hole_count())) == (glyphs, word.holes)
  expect (glyphs, layout.wrapped.map(it => it.skin.piece_count())) == (glyphs, word.pieces)
}

test "a lone letter has its holes and pieces, however it's formed, even in a careless hand" {
  set_time_limit(120s)
  for seed, scale in [1.2, 1.8, 2.4, 2.9] {
    for glyph in all_glyphs { expect_legible([glyph], scale, seed) }
  }
}

test "so does each letter of any word" (choices: [u8; 4], size: u8, seed: Int) {
  set_time_limit(120s)
  expect_legible(choices.map(glyph_for), between(1.2, 2.2, size), seed)
}
