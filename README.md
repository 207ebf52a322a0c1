# corrgen
A Stet package that draws valid correlation and covariance matrices, for stress-testing a risk model or an estimator. A table filled with random correlations is almost never one that real data could have. These always are, and you choose their kind.

Add it with `stet add PATH/TO/THIS/FOLDER stats/corrgen`, and then:

```stet
import random
import stats/corrgen { Correlation, Covariance }

fn main() {
  var rng = random.new(42)

  // This fails, and says why, if the matrix is invalid.
  estimate = Correlation.of([[1.0, 0.8, -0.3], [0.8, 1.0, 0.1], [-0.3, 0.1, 1.0]])

  // What 61 observations might have shown instead.
  drawn = corrgen.draw_near(edit rng, estimate, 60)
  Console.print("{drawn.matrix[0][1]}")
  Console.print("{drawn.conditioning()}")

  // The factor turns independent normal numbers into correlated ones.
  risks = Covariance.from_deviations(drawn, [0.2, 0.3, 0.05])
  shocks = List.filled_by(3, _ => rng.normal())
  for row in risks.factor {
    Console.print("{row[0] * shocks[0] + row[1] * shocks[1] + row[2] * shocks[2]}")
  }
}
```

demo/main.stet stress-tests a portfolio with each kind of draw. Build and run it with `stet build demo/main.stet -o tmp/demo && tmp/demo`.

## Calls
Each draw takes a `random.Rng` first, as `edit rng`, so a seed repeats its matrices.

| Call | What it returns |
|-|-|
| `draw_even(rng, size)` | A correlation matrix, with every valid one equally likely. In a large one, the correlations are small, about 1 / √size. |
| `draw_lkj(rng, size, concentration)` | The same for a concentration of 1. A larger one favors weak correlations, and a smaller one nearly singular matrices. |
| `draw_near(rng, center, degrees)` | The correlations that `degrees + 1` normal observations of `center` might show. A correlation r moves by about (1 - r²) / √degrees. With fewer degrees than variables, it's singular. |
| `draw_with_eigenvalues(rng, eigenvalues)` | A correlation matrix that has them. None may be negative, and they must add up to their number. |
| `draw_in_blocks(rng, sizes, levels, degrees)` | A draw near `block_pattern(sizes, levels)`. |
| `block_pattern(sizes, levels)` | The matrix in which variables of blocks a and b have the correlation `levels[a][b]`. So `[[0.7, 0.2], [0.2, 0.5]]` has 0.7 inside the first block, 0.5 inside the second and 0.2 between them. |
| `block_diagonal(groups)` | Correlation matrices of any kind, joined with exact zeros between them. |
| `draw_covariance_near(rng, center, degrees)` | A Wishart draw whose mean is the covariance matrix `center`. |
| `draw_covariance_with_eigenvalues(rng, eigenvalues)` | A covariance matrix that has them. They can have any total. |
| `Covariance.from_deviations(correlations, deviations)` | Any correlation matrix, scaled by standard deviations. |
| `Correlation.of(rows)`, `Covariance.of(rows)` | Your own matrix, once it's checked. It may be singular, and may have rounding errors of up to 1e-10. |

A `Correlation` or a `Covariance` has:
- `matrix`, and a lower triangular `factor` for which factor × factorᵀ is the matrix. Both are lists of rows.
- `conditioning()`, with the largest and smallest eigenvalues, the condition number, the log determinant and the rank.
- `eigenvalues()` and `size()`. A `Covariance` also has its `deviations` and its `correlation`.

A call that's refused fails with a `corrgen.Problem`, which you can print or match on. problem.stet lists the cases.

Time grows with the cube of the size. On one core, a draw takes about 2 µs for 5 variables, 0.1 ms for 50, 0.1 to 0.7 s for 1,000, and 10 to 60 s for 4,000. The summary is worked out when you ask for it, and takes about as long again.

## What's proved
These hold for every call that returns. It isn't proved that a call never panics, or that it ends.
- Every correlation matrix is exactly symmetric, has exact ones on its diagonal, and has no entry outside -1 to 1. Every covariance matrix is exactly symmetric. Each has a lower triangular factor of its own size.
- `draw_with_eigenvalues` refuses a list exactly when it's empty, has a value that's negative or isn't finite, or has a mean more than 1e-10 from 1. `draw_covariance_with_eigenvalues` refuses a negative value too.
- A table that `Correlation.of` accepts is square, and within 1e-10 of being symmetric, of having a unit diagonal and of being in range. Its entries below the diagonal are kept, once limited to -1 to 1.
- When `draw_lkj`, `draw_near`, `draw_with_eigenvalues` or `draw_in_blocks` refuses a request, it has used no random numbers.

## What's checked on every call
The factor of a correlation matrix is multiplied out, and must reproduce each entry within 1e-9. If it didn't, the call would panic. A drawn matrix's error is usually below 1e-15.

## What's only tested
- That a reference is accepted just when it has no negative eigenvalue, and all the other checks on a covariance matrix.
- That the draws have the right distributions. Even ones are compared with rejection sampling, and Wishart ones with simulated data.
- That a draw has the eigenvalues or the blocks that were chosen, and that the summary of its conditioning is right.
- That a covariance matrix's factor reproduces it, relative to the two deviations of each entry.
