// A rough solution of a Newton step's system, which guides conjugate gradients.
//
// Mostly it divides by the system's diagonal. But analysts hold whole blocks, such as every pair
// between two sectors, and then the directions that hardly respond are mixtures of many cells. Such
// a block is first turned to its sectors' principal axes, which can save nearly all the steps.

import ./matrix { Rows }
import ./positive_part { Cell, Derivative }

// The variables of a sector are all held to the same others. So the cells between two sectors, or
// inside one, are either all held or all free.
pub type Layout { sectors: List<List<Int>>, blocks: List<Block> }

// The held cells between two sectors, or inside one. `places` has their positions among all cells.
type Block { rows: Int, columns: Int, places: List<List<Int>> }

// `turns` has the principal axes of each sector, and `block_scales` an item for each block.
pub type Guide { blocks: [Block], scales: List<F64>, turns: List<Turn>, block_scales: List<Rows> }

type Turn { forward: Rows, back: Rows }

// The cells must include the diagonal.
pub fn Layout.new(size: Size, cells: [Cell]) -> Layout {
  var places: List<List<Int?>> = List.filled(size, List.filled(size, none))
  for at, (i, j) in cells {
    places[i][j] = at
    places[j][i] = at
  }

  sectors = find_sectors(places.map(row => row.map(place => place is not none)))
  var blocks = List<Block>()
  for a, rows in sectors {
    for b, columns in sectors[..a + 1] {
      if rows.size * columns.size == 1 or places[rows[0]][columns[columns.size - 1]] is none {
        continue
      }

      block = rows.map(i => columns.map(j => places[i][j] else panic("a block is held whole")))
      blocks.push(Block { rows: a, columns: b, places: block })
    }
  }

  Layout { sectors, blocks }
}

// Leaves out the variables that aren't held to any other.
fn find_sectors(is_fixed: [List<Bool>]) -> List<List<Int>> {
  var sectors = List<List<Int>>()
  for i, row in is_fixed {
    if row.count(is_held => is_held) == 1 { continue }
    if sectors.find_where(sector => are_held_alike(is_fixed, i, sector[0])) is some(at) {
      sectors[at].push(i)
    } else {
      sectors.push([i])
    }
  }

  sectors
}

fn are_held_alike(is_fixed: [List<Bool>], i: Int, j: Int) -> Bool {
  every k in 0..is_fixed.size { k == i or k == j or is_fixed[i][k] == is_fixed[j][k] }
}

pub fn Layout.guide(self, derivative: Derivative, damping: F64) -> Guide {
  axes = @sectors.map(sector => derivative.axes(sector))
  Guide {
    blocks: @blocks,
    scales: reciprocals(derivative.rough_diagonal(), damping),
    turns: axes.map(own => Turn {
      forward: own.directions,
      back: matrix.transpose(own.directions),
    }),
    block_scales: @blocks.map(block => {
      responses = axes[block.rows].rough_responses(axes[block.columns])
      responses.map(row => reciprocals(row, damping))
    }),
  }
}

// The amounts that would roughly make these changes.
pub fn Guide.apply(self, changes: [F64]) -> List<F64> {
  var amounts = matrix.times_each(changes, @scales)
  for at, block in @blocks {
    (left, right) = (@turns[block.rows], @turns[block.columns])
    var entries =
      turn(left.forward, block.places.map(row => row.map(k => changes[k])), right.forward)
    for a, edit row in entries { row = matrix.times_each(row, @block_scales[at][a]) }
    for a, row in turn(left.back, entries, right.back) {
      for b, entry in row {
        // An amount on the diagonal is added twice.
        is_on_diagonal = block.rows == block.columns and a == b
        amounts[block.places[a][b]] = if is_on_diagonal { entry / 2.0 } else { entry }
      }
    }
  }

  amounts
}

// Returns left × middle × rightᵀ.
fn turn(left: [List<F64>], middle: [List<F64>], right: [List<F64>]) -> Rows {
  matrix.row_products(left, matrix.row_products(right, middle))
}

fn reciprocals(responses: [F64], damping: F64) -> List<F64> {
  responses.map(response => 1.0 / (response + damping))
}
