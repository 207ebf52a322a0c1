# corrgen
This Stet package draws valid correlation and covariance matrices, for stress-testing a risk model or an estimator. A table filled with random correlations is almost never one that real data could have. These always are, and you choose their kind. The package can also repair an invalid table of your own, and round a matrix for a spreadsheet.

## A first draw
In your project, run `stet add PATH/TO/THIS/FOLDER stats/corrgen`. Save this as first.stet, and run it with `stet run first.stet`. Each later example runs in the same way.

```stet
import random
import stats/corrgen { Correlation }

fn main() {
  // This fails, and says why, if the matrix is invalid.
  estimate = Correlation.of([[1.0, 0.8, -0.3], [0.8, 1.0, 0.1], [-0.3, 0.1, 1.0]])

  // Draw the correlations that 61 observations might have shown instead.
  var rng = random.new(42)
  drawn = corrgen.draw_near(edit rng, estimate, 60)
  for row in drawn.matrix { Console.print(row.map(x => x.to_fixed(3).pad_start(6)).join(" ")) }
  Console.print("condition number {drawn.conditioning().condition_number.to_fixed(1)}")

  // The factor turns independent normal numbers into correlated ones.
  normals = List.filled_by(3, _ => rng.normal())
  shocks = drawn.factor.map(row => row[0] * normals[0] + row[1] * normals[1] + row[2] * normals[2])
  Console.print("shocks {shocks.map(x => x.to_fixed(3)).join(" ")}")
}
```

```text
 1.000  0.722 -0.089
 0.722  1.000  0.371
-0.089  0.371  1.000
condition number 11.8
shocks 0.342 0.661 -0.213
```

For a longer example, demo/main.stet stress-tests a portfolio with several kinds of draw. Run it from this folder with `stet run demo/main.stet`.

## Calls
Each draw takes a `random.Rng` first, as `edit rng`, so a seed repeats its matrices. A call that's refused fails with a `corrgen.Problem`, which you can print or match on, and problem.stet lists its cases.

| Call | What it returns |
|-|-|
| `draw_even(rng, size)` | A correlation matrix, with every valid one equally likely. Its correlations are about 1 / √size from 0. |
| `draw_lkj(rng, size, concentration)` | The same for a concentration of 1. A larger one favors weak correlations, and a smaller one favors nearly singular matrices. |
| `draw_near(rng, center, degrees)` | The correlations that `degrees + 1` normal observations of `center` might show. A correlation r moves by about (1 - r²) / √degrees. With fewer degrees than variables, the draw is singular. |
| `draw_with_eigenvalues(rng, eigenvalues)` | A correlation matrix that has them. They must add up to their number. |
| `block_pattern(sizes, levels)` | The matrix in which variables of blocks a and b have the correlation `levels[a][b]`. |
| `draw_in_blocks(rng, sizes, levels, degrees)` | A draw near that pattern. |
| `block_diagonal(groups)` | Correlation matrices of any kind, joined with zeros between them. |
| `draw_covariance_near(rng, center, degrees)` | A Wishart draw whose mean is the covariance matrix `center`. |
| `draw_covariance_with_eigenvalues(rng, eigenvalues)` | A covariance matrix that has them. They can have any total. |
| `Covariance.from_deviations(correlations, deviations)` | A correlation matrix, scaled by standard deviations. |
| `Correlation.of(rows)`, `Covariance.of(rows)` | Your own matrix, checked for use as a reference. It may be singular. |
| `repair(rows, held, floor)`, `repair_covariance(rows, held, floor)` | The valid matrix that's nearest to your table, and a report. |
| `round(given, decimals)` | A correlation matrix with that many decimals, and a report. |

A `Correlation` or a `Covariance` has a `matrix` and a lower triangular `factor`, for which factor × factorᵀ is the matrix. Both are lists of rows. It also has `size()`, `eigenvalues()` and `conditioning()`. The last is a summary, which gives the largest and smallest eigenvalues, the condition number, the log determinant and the rank. A `Covariance` also has its `deviations` and its `correlation`.

## Repairing a table
A table that was stressed, estimated pair by pair or rounded for print is often invalid. It's repaired only if you ask:

```stet
import stats/corrgen

fn main() {
  // The first pair is stressed to 0.9, which the other two correlations contradict.
  rows: List<List<F64>> = [[1.0, 0.9, 0.7], [0.9, 1.0, -0.4], [0.7, -0.4, 1.0]]

  // Hold the stress, and move the rest as little as leaves no eigenvalue below 0.05.
  (repaired, report) = corrgen.repair(rows, held: [(0, 1)], floor: 0.05)
  for row in repaired.matrix { Console.print(row.map(x => x.to_fixed(3).pad_start(6)).join(" ")) }
  Console.print("distance {report.distance.to_fixed(3)}")
}
```

```text
 1.000  0.900  0.292
 0.900  1.000 -0.012
 0.292 -0.012  1.000
distance 0.795
```

The answer is the nearest valid matrix that keeps the held entries and has no eigenvalue below the floor. By default nothing is held and the floor is 0, which leaves a repaired matrix singular. A valid table that meets the floor comes back unchanged. `repair_covariance` repairs a table's correlations and keeps its variances. Its floor and report speak of the correlations, so units don't matter.

The report's `distance` is the root of the sum of squared changes over the whole table. It also has the `smallest_eigenvalue_before` and any `largest_move`, with its `row`, `column`, `old_value` and `new_value`.

**Held entries need room.** A repair succeeds if nothing is held, or if it would also be possible with a floor 0.001 higher. With less room, it may be refused as `cannot_hold` even though an answer exists. Expect that below about 0.00001, or anywhere below 0.001 once the search has run for a few seconds. So hold 0.999 and not 1, or 0.9 with a floor of 0.09 and not 0.1.

A held block that's singular leaves no room at all, as with a book of 100 assets estimated from 60 observations. To keep such a book, repair it alone with a small floor, and hold the result:

```stet
import random
import stats/corrgen

fn main() {
  // This estimate of 30 assets has only 10 degrees, so the book of its first 20 is singular.
  var rng = random.new(42)
  var rows = corrgen.draw_in_blocks(edit rng, [30], [[0.3]], 10).matrix
  (book, book_report) = corrgen.repair(List.filled_by(20, i => copy rows[i][..20]), floor: 0.002)
  if book_report.largest_move is some(move) {
    Console.print("the book moved by at most {(move.new_value - move.old_value).abs().to_fixed(4)}")
  }

  var held = List<(Int, Int)>()
  for i in 0..20 {
    for j in 0..i {
      (rows[i][j], rows[j][i]) = (book.matrix[i][j], book.matrix[i][j])
      held.push((i, j))
    }
  }

  // Stress an asset outside the book.
  (rows[25][0], rows[0][25]) = (0.9, 0.9)
  (repaired, _) = corrgen.repair(rows, held)
  Console.print("it's kept: {held.all(((i, j)) => repaired.matrix[i][j] == book.matrix[i][j])}")
}
```

```text
the book moved by at most 0.0012
it's kept: true
```

## Rounding a matrix
If you round a matrix by hand, its factor and summary belong to a slightly different one. `round` gives the rounded matrix its own, and a report like a repair's. Each entry goes to the decimal that's nearest to its stored value, so 0.285, which is stored just below the tie, goes to 0.28. An exact tie goes away from zero. Covariances aren't rounded.

Rounding is refused as `cannot_round` if the rounded entries wouldn't be valid. **That's common for a matrix that's singular or nearly so,** and at 2 decimals, for most even draws of 50 variables. Don't draw again until one passes, since that would leave the hardest matrices out of your stress test. Keep more decimals, or make room by repairing with a floor first:

```stet
import random
import stats/corrgen

fn main() {
  // With 2 degrees, this draw is singular, and can't be rounded to 2 decimals as it is.
  var rng = random.new(42)
  drawn = corrgen.draw_in_blocks(edit rng, [2, 2], [[0.7, 0.2], [0.2, 0.5]], 2)

  (roomy, _) = corrgen.repair(drawn.matrix, floor: F64(drawn.size()).sqrt() * 0.01)
  (rounded, _) = corrgen.round(roomy, 2)

  // These lines are for the spreadsheet, and lose nothing.
  for row in rounded.matrix { Console.print(row.map(x => x.to_fixed(2)).join(",")) }
}
```

```text
1.00,0.84,0.92,0.96
0.84,1.00,0.96,0.71
0.92,0.96,1.00,0.82
0.96,0.71,0.82,1.00
```

Each report covers only its own step. Rounding moves held entries too, and doesn't keep the floor.

A unit is 0.01 for 2 decimals. A floor of √size units is usually enough. One of size / 2 units is sure to be, and a block pattern can need it. But a floor can't be above 1. The usual one reaches that at 100 variables with 1 decimal and at 10,000 with 2, and the sure one at 20 and 200.

**A high floor pulls your correlations toward 0** well before then, since none can stay further than 1 - floor from 0. In a draw of 200 variables, a floor of 0.14 moved no entry by more than 0.07, but one of 0.5 took an entry from 0.64 to 0.40. So read the repair's report. If the floor would be above 1, or moves too much, keep more decimals. Each one makes the floor ten times smaller.

## Limits
### Accuracy
- A reference may have float errors of up to 1e-10, but no eigenvalue below -1e-10. So give a singular one with all its digits, or repair it.
- A repair is within 1e-6 of the nearest matrix in each entry, and meets its floor to 1e-10.
- An eigenvalue at or below the noise level, which is 8 √size × 2^-52 times the largest, is given as 0. If a covariance matrix's variables are in very different units, take its rank and smallest eigenvalue from `conditioning()`, which doesn't lose them.
- Chosen eigenvalues are kept to within the float error of the largest, and ones that are further apart aren't refused. So `[1e12, 1e-4]` usually gives a singular covariance matrix, and only its summary says so. It had rank 2 for 253 of 2,000 seeds.

### Time and memory
Time grows with the cube of the size, and memory with its square. An even draw of 4,000 variables needs 0.5 GB, and the package doesn't check that there's enough. These times are for one core:

| Job | Time |
|-|-|
| A draw, or its summary | 0.1 ms for 50 variables, under 1 s for 1,000, and up to a minute for 4,000 |
| Rounding | 0.2 s for 1,000 variables and 15 s for 4,000, or twice that to refuse |
| A repair with nothing held | 0.03 s for 100 variables, 3 s for 500, and 2 to 5 minutes for 2,000 |
| Holding a tenth of the pairs, or those between two sectors | 0.1 s for 100 variables, and 10 s for 500 |
| Holding a chain at 0.999, with the rest at -2 or 2 | 0.5 s for 100 variables, and 85 s for 500 |
| Holding any share of a 300-variable estimate, with the rest rounded | 1 to 25 s, to repair or refuse |

**The slow repairs** are those that hold over 10,000 pairs or so, when they leave little room or nearly settle the rest, and the rest has to move by much more than rounding would move it. A refusal can be as slow. With 300 variables, it took 80 s to hold the pairs between three sectors and raise the rest by 0.05. It took 8 minutes to hold 60% of the pairs with random numbers in the rest, and others may take longer.

Those needed under 20 MB. But a search that stalls for half a minute or more may need 4 bytes times the square of the number of held pairs, which is 1.6 GB for 20,000.

## What's proved
These hold for every call that returns. It isn't proved that a call never panics, or, except for a repair, that it ends. Where a rule allows a refusal as `not_positive_semidefinite`, `cannot_hold`, `cannot_round` or a draw's `bad_variance`, it's only tested that the refusal comes just when it should.

**Every matrix**
- It's exactly symmetric, and has a lower triangular factor of its own size.
- A correlation matrix has exact ones on its diagonal, and no entry outside -1 to 1.
- A covariance matrix's factor is that of its `correlation`, with each row multiplied by its deviation. No deviation is negative.

**Your own matrices**
- A reference must be square, finite and not empty, with correlations that are within 1e-10 of being symmetric and in range. A correlation table's diagonal must be within 1e-10 of 1, and a variance must be 0 or between about 2.2e-308 and 1.8e308. Any other table is refused. One of that form is refused only as `not_positive_semidefinite`, with a number below -1e-10.
- `Correlation.of` keeps the entries below the diagonal, once limited to -1 to 1. `Covariance.of` keeps them and the variances exactly. Its `deviations` are the roots of its variances, and its `correlation` has each entry divided by its two deviations, once limited to -1 to 1.
- `Covariance.from_deviations` succeeds exactly when each variable has a deviation that's 0, or positive with a square in that range of variances. It keeps the correlations and the deviations, and each entry is a correlation times its two deviations.

**Blocks**
- `block_pattern` gives each pair of variables the level of its two blocks, once limited to -1 to 1. It needs from 1 to 2^24 variables, no empty block, and a row and a column of finite levels for each block, within 1e-10 of being symmetric and in range. Such a request is refused only as `not_positive_semidefinite`, and any other is always refused.
- `block_diagonal` keeps each group's entries, in order, with exact zeros between groups. It succeeds exactly when they have from 1 to 2^24 variables in all.

**Draws**
- Each draw has the size that was asked for.
- A draw that takes them is refused for a `size` outside 1 to 2^24, a `concentration` that isn't positive and finite, `degrees` below 1, or `sizes` and `levels` that break the rules of `block_pattern`.
- Chosen eigenvalues are refused if there are none, or one is negative or isn't finite. For a correlation matrix, their mean must also be within 1e-10 of 1. That comes from `math.exact_sum`, which is taken on trust.
- The only other refusals are `not_positive_semidefinite` for a draw in blocks, and `bad_variance` for a covariance draw. Except for `bad_variance`, a draw that fails has used no random numbers.

**Repairs**
- A repair always ends, though the proof sets no useful limit on its time.
- It's refused if its table lacks the form of a reference, except that correlations may be from -2 to 2. Next it's refused as `bad_floor` if the floor isn't from 0 to 1, and then as `bad_pair` if a pair is outside the table or on its diagonal. Any other request succeeds, or holds something and is refused as `cannot_hold`.
- `repair` keeps each held entry, from below the diagonal. Only one that was beyond -1 or 1 by at most 1e-10 is changed, to -1 or 1. `repair_covariance` keeps every bit of the variances, and of each held covariance from below the diagonal.
- The report of `repair` or `round` names the entry below the diagonal that changed most, with its old and new values. A tie goes to the lowest row, and then column. It names none only if none changed, and removing a table's float errors isn't a change.

**Rounding**
- It's refused as `bad_decimals`, with the number, exactly when that isn't from 1 to 15. Any other request succeeds or is refused as `cannot_round`, with a number below -1e-10.
- Each entry equals what you'd get by typing some number with that many decimals, and has moved by at most half a unit, plus 1e-15.
- An entry that has no more decimals stays as it is, so a second rounding to the same decimals moves nothing and names no move.

**The summary**
- Only one step is proved. Once the eigenvalues are listed largest first, it turns those at or below the noise level into 0, and keeps the others.

## What's checked on every call
If one of these checks failed, the call would panic. It's proved that every matrix that you get has passed the first two, at any size.
- A correlation matrix's factor is multiplied out, and must reproduce each entry within 1e-9. The products come from `math.dot`, which is only tested.
- Each covariance must be its correlation times its two deviations, within 2e-10 of their product. So its factor reproduces it within about 1.2e-9 of that product, but that last step is only tested.
- A repair with nothing held must find an answer. That it does is tested with up to 2,000 variables.

## What's only tested
- The draws have the right distributions, as compared with rejection sampling, simulated data and a plain rotation. Correlations with chosen eigenvalues favor no pair of variables and no sign.
- A draw has the eigenvalues that were chosen, and each summary is right, as compared with Jacobi's method.
- A reference, a block pattern or a rounding is accepted just when it has no eigenvalue below -1e-10, and otherwise the refusal gives the smallest. References of nearly 4,000 variables are tried.
- A repair is the nearest matrix, as compared with Dykstra's method for up to 6 variables and with known answers for up to 300. It meets its floor, succeeds whenever it must, leaves a valid table unchanged and is accepted when it's given back. A variable whose variance is 0 keeps its zeros.
- A report's distance and smallest eigenvalue are right, and so is all of a covariance repair's report.
- A rounded entry is exactly the nearest, and is never a negative zero. A second rounding isn't refused, nor is one after the sure floor.
- A factor has no negative entry on its diagonal.
- A refusal's message is true, and names the right place.

## Working on the package
`stet prove` proves the claims, and NOTES.md has the rules that a change must keep.
- tests/ holds the tests of the public calls, their plain models, and the tables that tests and scripts share. `stet test` runs them, along with the .tests file beside each module.
- test/ holds scripts that check and time draws and repairs of realistic sizes. `stet test --scripts` runs those too.
- slow/ holds scripts that take minutes, which you run by hand, as in `stet build slow/unheld.stet -o tmp/unheld && tmp/unheld`.
