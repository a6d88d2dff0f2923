// The spaces between words, as they are in the finished outlines.
import ./pressing { stems, words_in }

test "spaces are kept between words of one letter" {
  expect words_in(stems([150, 450, 750, 830], 110, 390)) == [1, 1, 2]
  expect words_in(stems([150, 450, 750, 830, 910], 110, 390)) == [1, 1, 3]
}

test "a word that's written loosely or unevenly presses together" {
  expect words_in(stems([200, 450, 700, 950], 110, 390)) == [4]
  expect words_in(stems([200, 300, 440, 550, 700], 110, 390)) == [5]
}
