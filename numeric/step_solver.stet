// Solves the linear system of each Newton step, which has an unknown for each fixed cell.
//
// Conjugate gradients usually need only the rough solution in guide.stet. When held entries
// leave little room, that can take almost any number of steps. So once they've done as much work as
// factoring the system would take, it's factored, and that factor guides them until it's too stale.

import math
import ./conjugate { Solution }
import ./guide { Layout }
import ./matrix { Rows }
import ./positive_part { Cell, Derivative }

// A fresh factor is exact but for float error, so more steps than this wouldn't help.
const steps_with_fresh_factor = 20

// This many rows of the factor are worked on together, so that they stay in the cache.
const rows_per_pass = 32

// Beside an entry of the diagonal, this share of it is lost in float error.
const negligible = 1e-13

pub type StepSolver {
  variable_count: Size,
  layout: Layout,
  // This is empty until one is needed. Each of its rows ends at the diagonal.
  factor: Rows,
  // The cost of all that it has solved so far. Costs are counts of multiplications, weighted by how
  // fast each loop was measured to run.
  pub readonly work: F64,
}

pub fn StepSolver.new(variable_count: Size, cells: [Cell]) -> StepSolver {
  StepSolver { variable_count, layout: Layout(variable_count, cells), factor: [], work: 0.0 }
}

// Returns the amounts for which the derivative, with `damping` added to its diagonal, gives
// `wanted`. If that would cost much more than `max_work`, they only come part of the way.
pub fn StepSolver.solve(
  edit self,
  derivative: Derivative,
  damping: F64,
  wanted: [F64],
  tolerance: F64,
  max_work: F64,
) -> List<F64> {
  factoring = @factoring_cost(wanted.size)
  max_steps =
    (min(factoring, max_work) / @step_cost(wanted.size)).to_int_clamped(steps_with_fresh_factor)
  first = @iterate(derivative, damping, wanted, tolerance, max_steps)
  if first.is_close or max_work < factoring { return first.x }

  @work += factoring
  @factor = []  // Two factors at once would double the memory that a repair needs.
  @factor = factorize(derivative.lower_triangle(), damping)
  @iterate(derivative, damping, wanted, tolerance, steps_with_fresh_factor).x
}

fn StepSolver.iterate(
  edit self,
  derivative: Derivative,
  damping: F64,
  wanted: [F64],
  tolerance: F64,
  max_steps: Int,
) -> Solution {
  rough = @layout.guide(derivative, damping)
  var step_count = 0
  solution = conjugate.solve(
    wanted,
    tolerance,
    max_steps,
    amounts => {
      step_count += 1
      var changes = derivative.times(amounts)
      matrix.add_scaled(edit changes, damping, amounts)
      changes
    },
    residual => {
      if @factor.is_empty() { rough.apply(residual) } else { undo(@factor, residual) }
    },
  )

  @work += F64(step_count) * @step_cost(wanted.size)
  solution
}

fn StepSolver.factoring_cost(self, cell_count: Int) -> F64 {
  (n, m) = (F64(@variable_count), F64(cell_count))
  m.powi(3) / 6.0 + m * m * n + n.powi(4) / 2.0
}

// The cost of one step of conjugate gradients.
fn StepSolver.step_cost(self, cell_count: Int) -> F64 {
  (n, m) = (F64(@variable_count), F64(cell_count))
  n.powi(3) + 8.0 * m * n + 8.0 * F64(@factor.size).powi(2)
}

// Cholesky's method, in place. Unlike `triangular.cholesky`, it gives a usable factor even for a
// matrix that's singular to within float error, since this one only has to be a good guide.
simd fn factorize(take lower: Rows, damping: F64) -> Rows {
  for i, edit row in lower { row[i] += negligible * row[i] + damping }
  for first in 0..lower.size by rows_per_pass {
    end = min(first + rows_per_pass, lower.size)
    for j in 0..end {
      for i in max(j, first)..end {
        rest = lower[i][j] - math.dot(lower[i][..j], lower[j][..j])
        lower[i][j] = if j < i {
          rest / lower[j][j]
        } else if rest > negligible * lower[i][i] / 2.0 {
          rest.sqrt()
        } else {
          lower[i][i].sqrt()
        }
      }
    }
  }

  lower
}

// Returns the x for which lower × lowerᵀ × x = b.
simd fn undo(lower: [List<F64>], b: [F64]) -> List<F64> {
  var x = copy b
  for i, row in lower { x[i] = (x[i] - math.dot(row[..i], x[..i])) / row[i] }
  for i, row in reverse lower {
    x[i] /= row[i]
    solved = x[i]
    matrix.add_scaled(edit x[..i], -solved, row[..i])
  }

  x
}
