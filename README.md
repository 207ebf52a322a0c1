# corrgen
A Stet package that draws valid correlation and covariance matrices, for stress-testing a risk model or an estimator. A table filled with random correlations is almost never one that real data could have. These always are, and you choose their kind. It can also repair an invalid table of your own, and round a matrix for a spreadsheet.

Add it with `stet add PATH/TO/THIS/FOLDER stats/corrgen`, and then:

```stet
import random
import stats/corrgen { Correlation, Covariance }

fn main() {
  var rng = random.new(42)

  // This fails, and says why, if the matrix is invalid.
  estimate = Correlation.of([[1.0, 0.8, -0.3], [0.8, 1.0, 0.1], [-0.3, 0.1, 1.0]])

  // What 61 observations might have shown instead.
  drawn = corrgen.draw_near(edit rng, estimate, 60)
  Console.print("{drawn.matrix[0][1]}")
  Console.print("{drawn.conditioning()}")

  // The factor turns independent normal numbers into correlated ones.
  risks = Covariance.from_deviations(drawn, [0.2, 0.3, 0.05])
  shocks = List.filled_by(3, _ => rng.normal())
  for row in risks.factor {
    Console.print("{row[0] * shocks[0] + row[1] * shocks[1] + row[2] * shocks[2]}")
  }
}
```

demo/main.stet stress-tests a portfolio with each kind of draw. Build and run it with `stet build demo/main.stet -o tmp/demo && tmp/demo`.

## Calls
Each draw takes a `random.Rng` first, as `edit rng`, so a seed repeats its matrices.

| Call | What it returns |
|-|-|
| `draw_even(rng, size)` | A correlation matrix, with every valid one equally likely. In a large one, the correlations are small, about 1 / √size. |
| `draw_lkj(rng, size, concentration)` | The same for a concentration of 1. A larger one favors weak correlations, and a smaller one nearly singular matrices. |
| `draw_near(rng, center, degrees)` | The correlations that `degrees + 1` normal observations of `center` might show. A correlation r moves by about (1 - r²) / √degrees. With fewer degrees than variables, it's singular. |
| `draw_with_eigenvalues(rng, eigenvalues)` | A correlation matrix that has them. None may be negative, and they must add up to their number. |
| `draw_in_blocks(rng, sizes, levels, degrees)` | A draw near `block_pattern(sizes, levels)`. |
| `block_pattern(sizes, levels)` | The matrix in which variables of blocks a and b have the correlation `levels[a][b]`. So `[[0.7, 0.2], [0.2, 0.5]]` has 0.7 inside the first block, 0.5 inside the second and 0.2 between them. |
| `block_diagonal(groups)` | Correlation matrices of any kind, joined with exact zeros between them. |
| `draw_covariance_near(rng, center, degrees)` | A Wishart draw whose mean is the covariance matrix `center`. |
| `draw_covariance_with_eigenvalues(rng, eigenvalues)` | A covariance matrix that has them. They can have any total. |
| `Covariance.from_deviations(correlations, deviations)` | Any correlation matrix, scaled by standard deviations. |
| `Correlation.of(rows)`, `Covariance.of(rows)` | Your own matrix, once it's checked. It may be singular. Rounding errors of up to 1e-10 are allowed, unless together they take an eigenvalue below -1e-10, so give a singular matrix with all its digits, or repair it. |
| `repair(rows, held, floor)`, `repair_covariance(rows, held, floor)` | The valid matrix that's nearest to your table, and a report. See [Repairs](#repairs). |
| `round(given, decimals)` | A correlation matrix with each entry rounded to that many decimals, and a report. See [Rounding](#rounding). |

A `Correlation` or a `Covariance` has:
- `matrix`, and a lower triangular `factor` for which factor × factorᵀ is the matrix. Both are lists of rows.
- `conditioning()`, with the largest and smallest eigenvalues, the condition number, the log determinant and the rank.
- `eigenvalues()` and `size()`. A `Covariance` also has its `deviations` and its `correlation`.

An eigenvalue under about 2e-15 √size times the largest is given as 0. So if a covariance matrix's variables are in very different units, take its rank and smallest eigenvalue from `conditioning()`, which doesn't lose them.

Chosen eigenvalues are kept to within rounding of the largest. Ones that are further apart aren't refused, so `[1e12, 1e-4]` usually gives a singular covariance matrix. It had rank 2 for 253 of 2,000 seeds.

A call that's refused fails with a `corrgen.Problem`, which you can print or match on. problem.stet lists the cases.

Time grows with the cube of the size. On one core, a draw takes about 2 µs for 5 variables, 0.1 ms for 50, 0.1 to 0.7 s for 1,000, and 10 to 60 s for 4,000. The summary is worked out when you ask for it, and takes about as long again. Memory grows with the square of the size: an even draw of 4,000 variables needs 0.5 GB.

## Repairs
A table that was stressed, estimated pair by pair or rounded for print is often invalid, and is refused as a reference. It's repaired only if you ask:

```stet
import random
import stats/corrgen

fn main() {
  // The first pair is stressed to 0.9, which the other two correlations contradict.
  rows: List<List<F64>> = [[1.0, 0.9, 0.7], [0.9, 1.0, -0.4], [0.7, -0.4, 1.0]]

  // Hold the stress, and move the rest as little as leaves no eigenvalue below 0.05.
  (stressed, report) = corrgen.repair(rows, held: [(0, 1)], floor: 0.05)
  Console.print("{stressed.matrix[0]}")  // 1, exactly 0.9, and about 0.2925
  Console.print("{report}")

  var rng = random.new(42)
  drawn = corrgen.draw_near(edit rng, stressed, 60)
  Console.print("{drawn.matrix[0][1]}")
}
```

The answer is an ordinary `Correlation`. Among the valid matrices that keep the held entries exactly and have no eigenvalue below the floor, it's the nearest to your table, to 1e-6 in each entry. The floor is from 0 to 1, and is met to 1e-10. By default nothing is held and the floor is 0, which leaves a repaired matrix singular. A valid reference that meets the floor comes back unchanged.

The `Report` has:
- `distance`, the root of the sum of squared changes over the whole table.
- `smallest_eigenvalue_before`.
- `largest_move`, with the `row`, `column`, `old_value` and `new_value` of the entry below the diagonal that moved most. An exact tie goes to the lowest row, then column. It's none if nothing moved.

`repair_covariance` repairs a table's correlations, and keeps its variances and held covariances exactly. Its floor and report speak of the correlations, so units don't matter.

A repair is refused for the first of these that applies:
1. The table has the wrong form for a reference, except that its correlations may be from -2 to 2. Rounding errors are removed as from a reference, before anything is held.
2. `bad_floor`: the floor isn't a number from 0 to 1.
3. `bad_pair`: a pair is outside the table or on its diagonal.
4. `cannot_hold`: the held entries leave no room for a valid matrix with this floor, or too little to find an answer.

**The limit.** A repair succeeds if nothing is held, or if it would also be possible with a floor 0.001 higher. With less room than that, it may be refused as `cannot_hold` even though an answer exists. Expect that below about 0.00001, or anywhere below 0.001 once the search has run for a few seconds, as it may with thousands of held pairs. So hold 0.999 and not 1, or 0.9 with a floor of 0.09 and not 0.1.

The limit covers any held block that's singular, since that leaves no room at all. An estimate's block is singular if it has more variables than the estimate has degrees, as with 100 assets from 60 observations. To keep such a book, repair it alone with a small floor, and hold the result:

```stet
// The book is the first 100 variables of `rows`.
book = corrgen.repair(List.filled_by(100, i => copy rows[i][..100]), floor: 0.002).0
var held = List<(Int, Int)>()
for i in 0..100 {
  for j in 0..i {
    rows[i][j] = book.matrix[i][j]
    rows[j][i] = book.matrix[i][j]
    held.push((i, j))
  }
}

(repaired, report) = corrgen.repair(rows, held)
```

In test/book.stet, that floor moves no entry of the book by more than 0.001.

### How long it takes
These times were measured on one core, by test/repairs.stet:

| Table | 100 variables | 300 | 500 |
|-|-|-|-|
| Rounded, or random, with nothing held | 0.03 s | 0.6 s | 3 s |
| Two of three sectors held at 0.85 | 0.1 s | 2 s | 10 s |
| A tenth of the pairs held, at random | 0.04 s | 0.8 s | 8 s |
| A chain held at 0.999, with the rest at -2 or 2 | 0.5 s | 8 s | 85 s |

With nothing held, 2,000 variables take about 2 to 5 minutes.

The times below are for an estimate of 300 variables from 60 observations, in three sectors, with a floor of 0. In the first table, from slow/nearly_fitting.stet, the pairs that aren't held are rounded to 2 decimals. Each request needed under 20 MB.

| Held | Result | Time |
|-|-|-|
| Up to 40% of the pairs, at random | repaired | 1 to 4 s |
| 44% to 48.5%, as the room runs out | repaired | 6 to 17 s |
| 49% to 99% | refused | 6 to 12 s |
| A band, whole rows or blocks | either | 1 to 25 s |

**What remains slow** is to hold over 10,000 pairs or so, when they leave little room or nearly settle the rest, and the rest has to move by much more than rounding. It needn't be far from fitting, and a refusal can be as slow as a repair. These were measured, and others may take longer:

| Held | The other entries | Result | Time |
|-|-|-|-|
| 47% of the pairs, at random | moved by about 0.1 | repaired | 25 s |
| 50% | 0 | refused | 80 s |
| The 30,000 pairs between sectors | raised by 0.05 | repaired | 80 s |
| The same, times 0.95 | 0.9 | repaired | 90 s |
| 45%, times 0.999 | random, from -2 to 2 | repaired | 1 minute |
| 60%, times 0.999 | random, from -2 to 2 | repaired | 8 minutes |

Those needed under 20 MB too. But a search that stalls may need 4 bytes times the square of the number of held pairs, which is 0.4 GB for 10,000 and 1.6 GB for 20,000. With 300 variables, it comes to the first only after about half a minute, and to the second after minutes.

## Rounding
If you round a matrix by hand, its factor and summary belong to a slightly different one. Ask for the rounded matrix instead:

```stet
import random
import stats/corrgen

fn main() {
  var rng = random.new(42)
  drawn = corrgen.draw_in_blocks(edit rng, [2, 2], [[0.7, 0.2], [0.2, 0.5]], 60)

  // This fails if the rounded entries wouldn't be a valid matrix.
  (rounded, report) = corrgen.round(drawn, 2)

  // These lines are for the spreadsheet, and lose nothing.
  for row in rounded.matrix { Console.print(row.map(entry => entry.to_fixed(2)).join(",")) }
  Console.print("{rounded.conditioning()}")
  Console.print("{report}")
}
```

The answer is an ordinary `Correlation`, and the `Report` is like a repair's. Each entry goes to the nearest number with that many decimals, and is exactly what you'd get by typing those digits. Nearness is judged by the stored value, so 0.285, which is stored just below the tie, goes to 0.28. An exact tie such as 0.125 goes away from zero, and no entry is a negative zero. Entries that a repair held are rounded too, and its floor isn't kept. Covariances aren't rounded.

Rounding is refused for the first of these that applies:
1. `bad_decimals`: the number isn't from 1 to 15.
2. `cannot_round`: the rounded entries have an eigenvalue below -1e-10, which it gives. No data could have them, and they have no factor.

**`cannot_round` is common for a matrix that's singular or nearly so.** That includes a repair with no floor, a draw with fewer degrees than variables, and at 2 decimals, most even draws of 50 variables. Don't draw again until one passes, since that would leave the hardest matrices out of your stress test. Keep more decimals, or make room by repairing with a floor first:

```stet
floor = F64(drawn.size()).sqrt() * 0.01
(roomy, repair_report) = corrgen.repair(drawn.matrix, floor: floor)
(rounded, report) = corrgen.round(roomy, 2)
```

Each report covers only its own step. A unit is 0.01 for 2 decimals. A floor of √size units is usually enough, and one of size / 2 units is sure to be. A block pattern can need the larger, since its entries round together. But a floor above 1 is refused as `bad_floor`, so each stops being usable at some size:

| Decimals | √size units reaches 1 at | size / 2 units reaches 1 at |
|-|-|-|
| 1 | 100 variables | 20 variables |
| 2 | 10,000 | 200 |
| 3 | 1,000,000 | 2,000 |
| 4 | 100,000,000 | 20,000 |

**A high floor pulls your correlations toward 0,** well before those sizes. None can stay further than 1 - floor from 0, so a floor of 1 leaves only zeros. In a draw of 200 variables with 59 degrees and a mean correlation of 0.3, a floor of 0.14 moved no entry by more than 0.07. One of 0.5 took an entry from 0.64 to 0.40, and one of 0.9 took the mean to 0.1. So read the repair's report. **If the floor would be above 1, or moves more than you can accept, keep more decimals.** Each one makes the floor ten times smaller.

Rounding takes about 0.2 s for 1,000 variables, and 15 s for 4,000. A refusal takes about twice as long.

## What's proved
These hold for every call that returns. It isn't proved that a call never panics, or, except for a repair, that it ends.

Nor is it proved that a good request is always accepted. Some rules below allow a refusal as `not_positive_semidefinite`, `cannot_hold`, `cannot_round` or a draw's `bad_variance`. It's only tested that those come just when they should, and that an eigenvalue they give is the smallest.

**Every matrix**
- A correlation matrix is exactly symmetric, has exact ones on its diagonal, and has no entry outside -1 to 1. A covariance matrix is exactly symmetric. Each has a lower triangular factor of its own size.
- A covariance matrix's factor is the factor of its `correlation`, with each row multiplied by its deviation. No deviation is negative.

**Your own matrices**
- `Correlation.of` accepts only a table that's square, finite and not empty, and within 1e-10 of being symmetric, of having a unit diagonal and of being in range. Its entries below the diagonal are kept, once limited to -1 to 1.
- `Covariance.of` accepts only a table that's square, finite and not empty, whose variances are 0 or between about 2.2e-308 and 1.8e308, and whose correlations are within 1e-10 of being symmetric and in range. Its entries on and below the diagonal are kept exactly. Its `deviations` are the roots of its variances, and its `correlation` has each entry divided by its two deviations, once limited to -1 to 1.
- Either one refuses such a table only as `not_positive_semidefinite`, with a number below -1e-10.
- `Covariance.from_deviations` succeeds exactly when there's a deviation for each variable, and each is 0, or positive with a square in the range above. It keeps the correlations and the deviations, and each entry is a correlation times its two deviations.

**Blocks**
- In a `block_pattern`, each pair of variables has the level of its two blocks, once limited to -1 to 1. The levels must be finite, have a row and a column for each block, and be within 1e-10 of being symmetric and in range. No block may be empty, and there may be from 1 to 2^24 variables in all. Such a request is refused only as `not_positive_semidefinite`, and any other is always refused.
- `block_diagonal` keeps each group's entries, in order, with exact zeros between groups. It succeeds exactly when they have from 1 to 2^24 variables in all.

**Draws**
- Each draw has the size that was asked for.
- `draw_with_eigenvalues` refuses a list exactly when it's empty, has a value that's negative or isn't finite, or has a mean more than 1e-10 from 1. `draw_covariance_with_eigenvalues` refuses the same lists, except that any mean will do. The mean comes from `math.exact_sum`, which is taken on trust.
- `draw_even`, `draw_lkj` and `draw_near` refuse exactly a size outside 1 to 2^24, a concentration that isn't positive and finite, or degrees below 1. `draw_covariance_near` and `draw_in_blocks` refuse such degrees too, and `draw_in_blocks` refuses sizes and levels by the rules of `block_pattern`.
- A covariance draw can fail in only one other way, which is `bad_variance`. Apart from that, a draw that fails has used no random numbers.

**Repairs**
- A repair always ends, though the proof sets no useful limit on its time.
- It's refused for its table's form, then its floor, then its pairs, exactly when those are wrong. Any other request succeeds or is refused as `cannot_hold`.
- With nothing held, it's never refused as `cannot_hold`. That it then finds an answer is checked on every call.
- `repair` keeps each held entry, from below the diagonal. Only one that was beyond -1 or 1 by at most 1e-10 is changed, to -1 or 1.
- `repair_covariance` keeps every bit of the variances, and of each held covariance from below the diagonal.
- The report of `repair` names the entry below the diagonal that changed most, with its old and new values, and the first of any that tie. It names none only if none changed. Removing the table's rounding errors doesn't count as a change.

**Rounding**
- It's refused as `bad_decimals`, with the number, exactly when that isn't from 1 to 15. Any other request succeeds or is refused as `cannot_round`, with a number below -1e-10.
- Each entry equals what you'd get by typing some number with that many decimals, and has moved by at most half a unit of the last decimal, plus 1e-15. That it's exactly the nearest is only tested.
- An entry that has no more decimals stays as it is. So if a rounded matrix is rounded again to the same decimals, no entry moves and none is named. That this second call isn't refused is only tested.
- The report names the entry that changed most, by the same rule as for `repair`.

**The summary**
- Only one step is proved. Once the eigenvalues are listed largest first, it turns those of at most 8 √size × 2^-52 times the largest into 0, and keeps the others. The eigenvalues themselves, the rank, the condition number and the log determinant are only tested.

## What's checked on every call
If one of these checks failed, the call would panic. It's proved that every matrix that you get has passed the first two, with these tolerances.
- The factor of a correlation matrix is multiplied out, and must reproduce each entry within 1e-9. The products come from `math.dot`, which is only tested. A drawn matrix's error is usually below 1e-15.
- Each entry of a covariance matrix must be its correlation times its two deviations, within 2e-10 of the product of those deviations. Since its factor is that correlation's checked factor, scaled, it reproduces the entry within about 1.2e-9 of that product. That last step is ordinary algebra and is tested, but isn't proved: the scaled factor isn't multiplied out again.
- A repair with nothing held must find an answer. That it does is only tested, with up to 2,000 variables in slow/unheld.stet.

## What's only tested
- That a reference or a block pattern is accepted just when it has no eigenvalue below -1e-10. slow/thousands.stet tries this with nearly 4,000 variables.
- That the draws have the right distributions. Even ones are compared with rejection sampling, those near a reference or in blocks with simulated data, and covariances with chosen eigenvalues with a plain rotation. Correlations with chosen eigenvalues are tested to favor no pair of variables and no sign.
- That a draw has the eigenvalues that were chosen, and that the summary of its conditioning is right. Both are compared with Jacobi's method.
- That a repair is the nearest matrix. It's compared with Dykstra's method for up to 6 variables, and with known answers for up to 300.
- That a refusal's message is true, and how long a repair takes.
- That a repair succeeds whenever it must, leaves a valid table unchanged, and is accepted when it's given back.
- That a repair meets its floor. An answer is returned only once Cholesky's method says so, and the tests check it by Jacobi's method.
- A report's distance and smallest eigenvalue, all of a covariance repair's report, and that a variable with a variance of 0 keeps its zeros.
- That a rounded entry is exactly the nearest, with ties away from zero and no negative zero. It's compared with the printed digits, at and beside ties, for each number of decimals.
- That rounding is refused just when the rounded entries have an eigenvalue below -1e-10, that the refusal gives it, and that a floor of size / 2 units prevents it, where that's at most 1.
- That a factor has no negative entry on its diagonal.
- That a refusal names the right place, and that `bad_variance` spares a draw whose variances are in range.
