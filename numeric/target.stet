// What the search in nearest.stet must reach, and two ways to show that nothing can.
//
// The floor is taken off the diagonal, which leaves a matrix that only has to be positive
// semidefinite. Here and in the search, `room` is how much more is taken off, as a higher floor
// would.

import math
import ./eigen
import ./matrix
import ./positive_part { Cell }
import ./triangular

pub type Target {
  table: [List<F64>],
  // The fixed cells, which are the diagonal and the held ones, in order.
  pub readonly cells: List<Cell>,
  // What the floor leaves of the diagonal.
  pub readonly spare: F64,
}

pub fn Target.new(table: [List<F64>], held: [(Int, Int)], spare: F64) -> Target {
  var cells = List.filled_by(table.size, i => (i, i)) + held.map(((i, j)) => (max(i, j), min(i, j)))
  cells.sort()
  cells.dedup()
  Target { table, cells, spare }
}

// The number of variables.
pub fn Target.size(self) -> Size { @table.size }

pub fn Target.diagonal(self, room: F64) -> F64 { @spare - room }

// The entry that's wanted at this row and column, though only a fixed cell has to get it.
pub fn Target.wanted(self, i: Int, j: Int, room: F64) -> F64 {
  if i == j { @diagonal(room) } else { @table[i][j] }
}

// Whether these amounts, one for each fixed cell, show that no answer has this much room.
//
// Let Y be any matrix that's 0 outside the fixed cells. Those cells then settle the inner product
// of Y with the answer, which can't be more than the answer's trace times Y's largest eigenvalue.
// If there's no answer, the search's amounts grow into a Y that breaks this limit.
pub fn Target.is_ruled_out_by(self, amounts: [F64], room: F64) -> Bool {
  var added = matrix.zeros(@size())
  positive_part.add_at(edit added, @cells, amounts)
  values = eigen.values(added)

  // The limit may be met exactly, so the eigenvalue is raised by far more than its float error.
  largest = values[0] + 1e-12 * matrix.length(values)
  fixed = @cells.map(((i, j)) => @wanted(i, j, room))
  2.0 * math.exact_dot(amounts, fixed) > largest * F64(@size()) * @diagonal(room)
}

// A group whose pairs are all held must be valid by itself. One that's nearly singular is the usual
// reason for little room, and the amounts are slow to show it. This tries each variable with as
// many of those before it as will join.
pub fn Target.has_impossible_group(self, room: F64) -> Bool {
  fixed = Set.of(@cells)
  for last in 0..@size() {
    var group: List<Int> = [last]
    for j in reverse 0..last {
      if group.all(i => fixed.has((i, j))) { group.push(j) }
    }

    own = matrix.build(group.size, (a, b) => @wanted(group[a], group[b], room))
    if triangular.cholesky(own, 0.0) is none { return true }
  }

  false
}
