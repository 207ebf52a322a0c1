// The positive part of a symmetric matrix, and its derivative.
//
// The positive part has the matrix's eigenvectors, with 0 in place of each negative eigenvalue.
// It's the nearest matrix that's positive semidefinite. Here its corner at 0 is smoothed: an
// eigenvalue λ becomes the positive x for which x (x - λ) = smoothing.

import math
import ./eigen
import ./matrix { Rows }

// A row and a column, on or below the diagonal.
pub type Cell = (Int, Int)

// A symmetric matrix, taken apart. `vectors` has a row for each eigenvalue, and `loadings` is its
// transpose, with a row for each variable.
pub type Split { values: List<F64>, vectors: Rows, loadings: Rows }

// How some cells of the positive part respond to a small `add_at` in the same cells. As a matrix
// with a row and a column for each cell, it's symmetric and positive definite.
pub type Derivative { split: read Split, cells: [Cell], smoothing: F64, weights: Rows }

// For each axis, its direction, its squared loadings, and those times the derivative's weights.
pub type Axes { pub readonly directions: Rows, squares: Rows, weighted: Rows }

// Adds each amount to its cell and to the mirror image, so a cell on the diagonal gets it twice.
pub fn add_at(edit rows: Rows, cells: [Cell], amounts: [F64]) {
  for k, (i, j) in cells {
    rows[i][j] += amounts[k]
    rows[j][i] += amounts[k]
  }
}

pub fn Split.new(take symmetric: Rows) -> Split {
  (values, vectors) = eigen.decompose(symmetric)
  Split { values, loadings: matrix.transpose(vectors), vectors }
}

pub fn Split.smallest(self) -> F64 { @values.min() else panic("a matrix has a variable") }
pub fn Split.largest(self) -> F64 { @values.max() else panic("a matrix has a variable") }

// The size of the eigenvalue that's furthest from 0, which sets the scale of float errors.
pub fn Split.magnitude(self) -> F64 { max(-@smallest(), @largest()) }

// These entries of the positive part.
pub simd fn Split.entries(self, cells: [Cell], smoothing: F64) -> List<F64> {
  weighted = @weighted_loadings(smoothing)
  cells.map(((i, j)) => math.dot(weighted[i], @loadings[j]))
}

// All of the positive part.
pub fn Split.whole(self, smoothing: F64) -> Rows {
  matrix.row_products(@weighted_loadings(smoothing), @loadings)
}

fn Split.weighted_loadings(self, smoothing: F64) -> Rows {
  kept = @values.map(value => positive(value, smoothing))
  @loadings.map(row => matrix.times_each(row, kept))
}

// In the eigenvectors' coordinates, the derivative multiplies each entry by a weight from 0 to 1.
// That's the slope of `positive` between two eigenvalues, written so that they may be equal.
pub fn Split.derivative(self, cells: [Cell], smoothing: F64) -> Derivative {
  kept = @values.map(value => positive(value, smoothing))
  spans = @values.map(value => span(value, smoothing))
  weights = matrix.build(@values.size, (a, b) => (kept[a] + kept[b]) / (spans[a] + spans[b]))
  Derivative { split: self, cells, smoothing, weights }
}

// The change in each cell of the positive part, when these amounts are added.
pub simd fn Derivative.times(self, amounts: [F64]) -> List<F64> {
  loadings = @split.loadings
  var spread = matrix.zeros(loadings.size)
  for k, (i, j) in @cells {
    matrix.add_scaled(edit spread[i], amounts[k], loadings[j])
    matrix.add_scaled(edit spread[j], amounts[k], loadings[i])
  }

  // In the eigenvectors' coordinates, the change is this lower triangle plus its transpose.
  var half = matrix.transpose(spread)
  for a, edit row in half {
    row = List.filled_by(a + 1, b => @weights[a][b] * math.dot(row, @split.vectors[b]))
    row[a] /= 2.0
  }

  for i, edit row in spread {
    for a, lower in half { row[a] = math.dot(lower, loadings[i][..lower.size]) }
  }

  @cells.map(((i, j)) => math.dot(spread[i], loadings[j]) + math.dot(spread[j], loadings[i]))
}

// How each cell responds to its own amount. Off the diagonal, this leaves out a smaller term that's
// slow to find.
pub simd fn Derivative.rough_diagonal(self) -> List<F64> {
  squares = @split.loadings.map(row => matrix.times_each(row, row))
  weighted = squares.map(row => @weigh(row))
  @cells.map(((i, j)) => math.dot(weighted[i], squares[j]) * if i == j { 2.0 } else { 1.0 })
}

// The principal axes of some variables, which are the eigenvectors of their own positive part.
pub fn Derivative.axes(self, variables: [Int]) -> Axes {
  loadings = variables.map(i => @split.loadings[i])
  kept = @split.values.map(value => positive(value, @smoothing))
  own = matrix.row_products(loadings.map(row => matrix.times_each(row, kept)), loadings)
  directions = eigen.decompose(own).1
  turned = matrix.row_products(directions, matrix.transpose(loadings))
  squares = turned.map(row => matrix.times_each(row, row))
  Axes { directions, weighted: squares.map(row => @weigh(row)), squares }
}

// Like `rough_diagonal`, for the cells between these axes and others.
pub fn Axes.rough_responses(self, columns: Axes) -> Rows {
  matrix.row_products(@weighted, columns.squares)
}

// The derivative as a matrix, with each row ending at the diagonal. The cells must be in order.
pub simd fn Derivative.lower_triangle(self) -> Rows {
  loadings = @split.loadings
  var lower = List<List<F64>>(), by_row = List<List<F64>>()
  for at, (i, j) in @cells {
    // This is the slow part, and all the cells of a row share it.
    if by_row.size != i + 1 {
      by_row = loadings[..i + 1].map(other => @weigh(matrix.times_each(loadings[i], other)))
    }

    by_cell = by_row.map(row => matrix.times_each(row, loadings[j]))
    lower.push(@cells[..at + 1].map(((k, l)) => {
      math.dot(by_cell[k], loadings[l]) + math.dot(by_cell[l], loadings[k])
    }))
  }

  lower
}

simd fn Derivative.weigh(self, vector: [F64]) -> List<F64> {
  @weights.map(row => math.dot(row, vector))
}

// The two forms are equal, and each avoids cancellation on its own side of 0.
fn positive(value: F64, smoothing: F64) -> F64 {
  total = span(value, smoothing) + value.abs()
  if value >= 0.0 { total / 2.0 } else { 2.0 * smoothing / total }
}

// The eigenvalue's positive part plus its negative part.
fn span(value: F64, smoothing: F64) -> F64 { (value * value + 4.0 * smoothing).sqrt() }
