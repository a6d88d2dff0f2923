// A letter's skin, as the cells that it covers. Once a skin is made, it can only grow, and it
// refuses any cell that would open or close a hole, or join two of its pieces.
import ./regions { Region, is_census, is_coloring, ring, take_census, touches }

pub type Skin {
  pub readonly width: Size,
  pub readonly cells: List<Bool>,
  pub readonly regions: List<Region>,
  pub readonly numbers: List<Int>,
}
  claim @width >= 2
  // Whatever is done to a skin, its list of regions is the true one.
  claim is_census(@cells, @width, @regions, @numbers)

pub fn Skin.new(take cells: List<Bool>, width: Size) -> Skin {
  require width >= 2
  claim result.cells == cells and result.width == width

  census = take_census(cells, width)
  Skin { width, cells, regions: census.regions, numbers: census.numbers }
}

pub fn Skin.piece_count(self) -> Int { @regions.count(region => region.is_skin) }

// One region of air is the outside, and the rest are holes.
pub fn Skin.hole_count(self) -> Int { @regions.count(region => not region.is_skin) - 1 }

// Covers as many of the wanted cells as it safely can. Earlier ones go first, so that where two
// sides of a letter meet, the seam that's left falls among the later ones.
pub fn Skin.grow(edit self, take wanted: List<Int>) {
  claim @hole_count() == old @hole_count() and @piece_count() == old @piece_count()
  claim @width == old @width and @cells.size == old @cells.size
  claim every cell in 0..@cells.size {
    if (old @cells)[cell] { @cells[cell] }
  }

  claim every cell in 0..@cells.size {
    if @cells[cell] { (old @cells)[cell] or (old wanted).has(cell) }
  }

  // It doesn't stop while there's a wanted cell that it could cover.
  claim every cell in old wanted { not can_cover(@cells, @width, cell) }

  // A cell that's refused may become safe once its neighbors are covered.
  loop {
    invariant every a in wanted { (old wanted).has(a) }

    var refused = List<Int>()
    for at, cell in wanted {
      invariant every a in old wanted {
        refused.has(a) or wanted[at..].has(a) or (0 <= a < @cells.size and @cells[a])
      }

      invariant if refused.size == at {
        every a in refused { not can_cover(@cells, @width, a) }
      }

      if not @cover(cell) { refused.push(cell) }
    }

    if refused.size == wanted.size { return }
    wanted = refused
  }
}

// The cell is air, and going round it, skin gives way to air just once.
spec fn can_cover(cells: [Bool], width: Int, cell: Int) -> Bool {
  width >= 2
    and width < cell < cells.size - width - 1
    and not cells[cell]
    and shore(cells[cell + 1], cells[cell + width + 1])
        + shore(cells[cell + width + 1], cells[cell + width])
        + shore(cells[cell + width], cells[cell - 1])
        + shore(cells[cell - 1], cells[cell - width - 1])
        + shore(cells[cell - width - 1], cells[cell - width])
        + shore(cells[cell - width], cells[cell + 1])
      == 1
}

spec fn shore(is_skin: Bool, is_next_skin: Bool) -> Int {
  if is_skin and not is_next_skin { 1 } else { 0 }
}

// Covers a cell of air if going round it meets one stretch of skin and one of air. The skin there
// is then joined already, and the air stays joined without the cell.
fn Skin.cover(edit self, cell: Int) -> Bool {
  claim result == can_cover(old @cells, @width, cell) and (result or identical(self, old self))
  claim @hole_count() == old @hole_count() and @piece_count() == old @piece_count()
  claim @width == old @width and @cells.size == old @cells.size
  claim every other in 0..@cells.size {
    @cells[other] == ((old @cells)[other] or (result and other == cell))
  }

  if not (@width < cell < @cells.size - @width - 1) or @cells[cell] { return false }
  (on_skin, in_air) = only_shore(@cells, @width, cell) else return false

  spec before = self
  air = @numbers[cell]
  if @regions[air].anchor == cell { @regions[air].anchor = in_air }
  @cells[cell] = true
  @numbers[cell] = @numbers[on_skin]

  // A coloring of the new sheet is one of the old sheet too, once the cell has its air's color.
  prove every colors: List<Int> {
    if is_coloring(@cells, @width, colors) {
      every a in 0..@cells.size { colors[a] == colors[@regions[@numbers[a]].anchor] }
    }
  } by {
    prove is_coloring(before.cells, @width, recolored(colors, cell, colors[in_air]))
  }

  true
}

spec fn recolored(colors: [Int], cell: Int, color: Int) -> [Int] {
  require 0 <= cell < colors.size
  claim result.size == colors.size
  claim every a in 0..colors.size {
    result[a] == if a == cell { color } else { colors[a] }
  }

  colors[..cell] + [color] + colors[cell + 1..]
}

// If there's just one place round a cell where skin gives way to air, this gives the two cells
// there.
fn only_shore(cells: [Bool], width: Size, cell: Int) -> (Int, Int)? {
  proved require width >= 2 and width < cell < cells.size - width - 1
  claim if result is some((on_skin, in_air)) {
    touches(width, cell, on_skin)
      and touches(width, cell, in_air)
      and cells[on_skin]
      and not cells[in_air]
  }

  claim if not cells[cell] { (result is not none) == can_cover(cells, width, cell) }
  claim if result is some((on_skin, _)) { is_only_shore(cells, width, cell, on_skin) }

  around = ring(width, cell)
  var found: (Int, Int)? = none
  for i in 0..6 {
    (here, next) = (around[i], around[(i + 1) % 6])
    if cells[here] and not cells[next] {
      if found is not none { return none }
      found = (here, next)
    }
  }

  found
}

spec fn is_only_shore(cells: [Bool], width: Size, cell: Int, on_skin: Int) -> Bool {
  require width < cell < cells.size - width - 1

  around = ring(width, cell)
  every i in 0..6 {
    if cells[around[i]] and not cells[around[(i + 1) % 6]] { around[i] == on_skin }
  }
}
