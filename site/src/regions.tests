import ./helpers/sheets { sheet }

fn kinds(rows: [Str]) -> List<Bool> {
  take_census(sheet(rows), rows[0].size).regions.map(region => region.is_skin)
}

test "a ring has air outside it and air inside it" {
  expect kinds([".....", ".###.", ".#.#.", ".###.", "....."]) == [false, true, false]
}

test "cells touch along the falling diagonal, but not along the rising one" {
  expect kinds(["....", ".#..", "..#.", "...."]) == [false, true]
  expect kinds(["....", "..#.", ".#..", "...."]) == [false, true, true]
}
