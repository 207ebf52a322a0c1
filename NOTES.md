# Notes

## Open questions about the spec
None.

## Rules that must always hold
1. Every correlation matrix is exactly symmetric, has exact ones on its diagonal, and has no entry outside -1 to 1.
2. The factor that comes with a matrix is triangular and reproduces it within tolerance, so real data could have that matrix.
3. Eigenvalues that are negative or have the wrong total are refused, and any others are the eigenvalues that I get, to within rounding of the largest.
4. An invalid reference is reported before any random number is used, and a valid one is accepted.
5. The draws follow the distribution that I asked for, so my stress test isn't quietly biased.
6. The summary tells me truly how close to degenerate the matrix is.
7. A repaired matrix keeps every rule of any other, meets my floor, and is accepted when I give it back as a reference.
8. What I hold in a repair, and my variances, never change by a single digit.
9. A repair moves nothing further than the nearest valid matrix needs, and its report truly says what moved.
10. No entry of a rounded matrix has more decimals than I asked for, so printing it with that many loses nothing.
11. Rounding a matrix again to the same decimals moves nothing.
12. A rounding's report truly says what moved.
13. A repair succeeds if I hold nothing, or if it would also be possible with a floor 0.001 higher.
14. A refusal never tells me something false about my request.

## Other rules
- A block structure is groups of variables, with a chosen level of correlation inside each group and between each pair of groups, and sampling noise around those levels.
- A singular matrix is valid, both as a draw and as a reference.
- The tolerances are the same at every size. A factor reproduces each correlation within 1e-9, and each covariance within about 1.2e-9 of the product of its two deviations. A covariance's factor needn't be multiplied out again.
- Input may be off by 1e-10, which allows for another program's rounding but not for a table rounded for print. So a singular matrix of 20 variables that's saved with 10 decimals is refused as a reference. It can be repaired.
- Chosen eigenvalues that are far apart aren't refused. Asking for a covariance matrix with `[1e12, 1e-4]` usually gives a singular one, and only its summary says so.
- A negative eigenvalue is refused however small it is. A total that's off by at most 1e-10 for each eigenvalue is accepted, and they're all scaled to fit it.
- A reference is refused if its correlations have an eigenvalue below -1e-10. It's repaired only when that's asked for. With many strongly correlated variables, rounding blurs that limit: by about 2e-11 for 4,000 of them, and more for more.
- Draws with chosen eigenvalues favor no variable and no sign, but aren't exactly even over the correlation matrices that have those eigenvalues.
- A drawn correlation averages slightly closer to 0 than its reference, as a sample correlation does.
- An eigenvalue of at most 8 √size × 2^-52 times the largest is reported as 0. If a correlation matrix has one, it counts as singular: its condition number is infinite, and its log determinant is minus infinity.
- A covariance matrix's rank is judged by its correlations, so that units don't affect it. Its summary can then give a smallest eigenvalue that `eigenvalues()` rounds to 0: deviations of 1e6 and 0.01 with a correlation of 0.6 give `[1e12, 0]`, while the summary has rank 2 and 6.4e-5.
- A covariance matrix's eigenvalue or condition number is given as infinite if it's above about 1.8e308. The condition number is still right when only an eigenvalue is.
- A factor has no negative entry on its diagonal. A singular matrix has many such factors, and may get any of them.
- A variance is 0, or between about 2.2e-308 and 1.8e308. A covariance draw that lands outside that range fails, which is the only failure that comes after random numbers are used.
- A variable whose variance is 0 must have covariances of 0. Its correlations mean nothing.
- Every entry of a block pattern's levels must be between -1 and 1, even the unused one inside a block of one variable.
- A matrix or a block has from 1 to 2^24 variables. Memory runs out long before that, and the package doesn't check for it.

### Repairs
- A repair takes a table, pairs to hold and a floor for the eigenvalues, from 0 to 1. A pair may come in either order, or repeat. It uses no random numbers.
- The answer is the nearest valid matrix that keeps the held entries and meets the floor, to 1e-6 in each entry. Distance is the root of the sum of squared differences over the whole table.
- The floor is met to 1e-10. A valid reference that meets it that closely comes back unchanged.
- Rounding errors are removed from a table before anything is held. So a held correlation of 1.0000000000000002 counts as 1, and if a pair's two entries differ by rounding, the one below the diagonal is held.
- The report describes the table once its rounding is removed, so that removal isn't a move. Of entries whose moves are exactly equal, it names the one in the lowest row, and then column.
- A covariance table's correlations are repaired, and the floor and the report speak of those. A variable whose variance is 0 counts as uncorrelated with the rest, and keeps its covariances of 0.
- A repair is refused for the first of these: the table's form, as for a reference but with correlations from -2 to 2; the floor; the first pair that's outside the table or on its diagonal; and held entries that can't be kept.
- Rule 13 holds at every size and floor, and for covariances too. With less room than it asks, a repair may be refused for its held entries though an answer exists. That's judged by counting work and not by a clock, so a request's outcome never depends on how busy the machine is.

### Rounding to decimals
- Any correlation matrix can be asked for with 1 to 15 decimals. Any other number is refused first, and the problem gives it. No random numbers are used, and covariances aren't rounded.
- Each entry goes to the nearest number with that many decimals, and is exactly what typing those digits gives. Nearness is judged by the exact stored value, and an exact tie goes away from zero. No entry is a negative zero.
- The rounded entries are accepted just when they would be as a reference, so they may be singular. Otherwise the refusal gives their smallest eigenvalue, which is below -1e-10. Rounding never repairs by itself, so no entry goes past its nearest number.
- The report is a repair's, and breaks ties in the same way. A negative zero that becomes 0 hasn't moved.
- Rounding knows nothing of an earlier repair or draw. It rounds held entries like any others, and may move an eigenvalue below the floor or off a chosen value.
