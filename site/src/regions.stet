// The regions of a sheet of cells: the pieces of a letter, its holes, and the air around it.
//
// A sheet is a list of Bools, row after row, where true is skin and false is air. Each cell touches
// six others: the four beside it, and the two along its falling diagonal. With six, and not four or
// eight, skin and air can never cross each other at a corner, so "hole" has just one meaning.

pub spec fn touches(width: Int, a: Int, b: Int) -> Bool {
  b == a + 1
    or b == a + width + 1
    or b == a + width
    or b == a - 1
    or b == a - width - 1
    or b == a - width
}

// A coloring gives one color to any two cells that touch and are both skin or both air.
pub spec fn is_coloring(cells: [Bool], width: Int, colors: [Int]) -> Bool {
  colors.size == cells.size and every a in 0..cells.size {
    every b in 0..cells.size {
      if touches(width, a, b) and cells[a] == cells[b] { colors[a] == colors[b] }
    }
  }
}

// A region is known by one of its cells.
pub data Region { is_skin: Bool, anchor: Int }

// `numbers` says which of the `regions` each cell is in.
pub data Census { regions: List<Region>, numbers: List<Int> }

// The census lists every region of the sheet exactly once.
pub spec fn is_census(cells: [Bool], width: Int, regions: [Region], numbers: [Int]) -> Bool {
  // No two regions of a kind touch, so none is counted twice.
  is_coloring(cells, width, numbers)
    and (every a in 0..cells.size {
      0 <= numbers[a] < regions.size and regions[numbers[a]].is_skin == cells[a]
    })
    // None is empty.
    and (every k, region in regions {
      0 <= region.anchor < cells.size and numbers[region.anchor] == k
    })
    // Each is all of a piece, since no coloring can tell a cell from its region's anchor.
    and every colors: List<Int> {
      if is_coloring(cells, width, colors) {
        every a in 0..cells.size { colors[a] == colors[regions[numbers[a]].anchor] }
      }
    }
}

const unnumbered = -1

pub fn take_census(cells: [Bool], width: Size) -> Census {
  claim is_census(cells, width, result.regions, result.numbers)

  var regions = List<Region>(), numbers = List.filled(cells.size, unnumbered)
  for cell in 0..cells.size {
    invariant every a in 0..cells.size {
      numbers[a] == unnumbered
        or (0 <= numbers[a] < regions.size and regions[numbers[a]].is_skin == cells[a])
    }

    invariant every k, region in regions {
      0 <= region.anchor < cells.size and numbers[region.anchor] == k
    }

    invariant every colors: List<Int> {
      if is_coloring(cells, width, colors) {
        every a in 0..cells.size {
          numbers[a] == unnumbered or colors[a] == colors[regions[numbers[a]].anchor]
        }
      }
    }

    if numbers[cell] != unnumbered { continue }
    flood(cells, width, cell, regions.size, edit numbers)
    regions.push(Region { is_skin: cells[cell], anchor: cell })
  }

  Census { regions, numbers }
}

// Gives `number` to the whole region that `start` is in.
fn flood(cells: [Bool], width: Size, start: Size, number: Size, edit numbers: List<Int>) {
  proved require start < cells.size and is_coloring(cells, width, numbers)
  proved require numbers[start] == unnumbered and not numbers.has(number)
  claim is_coloring(cells, width, numbers) and numbers[start] == number
  claim is_flooding(cells, width, start, number, old numbers, numbers)

  var edge: List<Int> = [start]
  numbers[start] = number
  while edge.pop() is some(cell) {
    invariant is_flooding(cells, width, start, number, old numbers, numbers)
    invariant numbers[start] == number
    invariant every a in edge { 0 <= a < cells.size and numbers[a] == number }
    invariant every a in 0..cells.size {
      every b in 0..cells.size {
        if numbers[a] == number and touches(width, a, b) and cells[a] == cells[b] {
          numbers[b] == number or edge.has(a)
        }
      }
    }

    around = ring(width, cell)
    for at, next in around {
      invariant numbers[start] == number and numbers[cell] == number
      invariant every i in 0..at {
        if 0 <= around[i] < cells.size and cells[around[i]] == cells[cell] {
          numbers[around[i]] == number
        }
      }

      invariant every a in 0..cells.size {
        every b in 0..cells.size {
          if a != cell and numbers[a] == number and touches(width, a, b) and cells[a] == cells[b] {
            numbers[b] == number or edge.has(a)
          }
        }
      }

      if 0 <= next < cells.size and cells[next] == cells[cell] and numbers[next] == unnumbered {
        numbers[next] = number
        edge.push(next)
      }
    }
  }
}

// All that has changed is that some unnumbered cells of `start`'s region now have `number`.
spec fn is_flooding(
  cells: [Bool],
  width: Int,
  start: Size,
  number: Int,
  before: [Int],
  after: [Int],
) -> Bool {
  start < cells.size
    and before.size == cells.size
    and after.size == cells.size
    and (every a in 0..cells.size {
      after[a] == before[a]
        or (before[a] == unnumbered and after[a] == number and cells[a] == cells[start])
    })
    and every colors: List<Int> {
      if is_coloring(cells, width, colors) {
        every a in 0..cells.size {
          if after[a] == number { colors[a] == colors[start] }
        }
      }
    }
}

// The cells that touch this one, in order, so that each also touches the next.
pub fn ring(width: Size, cell: Int) -> [Int; 6] {
  [cell + 1, cell + width + 1, cell + width, cell - 1, cell - width - 1, cell - width]
}
