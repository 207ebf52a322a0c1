# Notes

## Open questions about the spec
- **What is "a block structure"?** It's read as groups of variables, with a chosen correlation inside each group and between each pair of groups, and sampling noise around those levels.
- **Are singular matrices valid?** They are here. The spec refuses only negative eigenvalues, so a zero is allowed, and so is a singular reference.
- **What is the tolerance?** The spec gives none. A factor reproduces each correlation within 1e-9, and each covariance within about 1.2e-9 of the product of its two deviations. Input may be off by 1e-10, which allows for another program's rounding but not for a table rounded for print.
- **Should the tolerance for a singular reference grow with its size?** It doesn't, and its entries' errors add up in its eigenvalues. So a singular matrix of 20 variables that's saved with 10 decimals is refused. Accepting it would also let in tables that are further from valid.
- **Should a covariance matrix's `eigenvalues()` keep the small ones when units differ?** It doesn't. Deviations of 1e6 and 0.01 with a correlation of 0.6 give `[1e12, 0]`, while the summary rightly has rank 2 and 6.4e-5. Keeping them would take a second, slower method.
- **Should chosen eigenvalues that are too far apart be refused?** They aren't. Asking for a covariance matrix with `[1e12, 1e-4]` gives a singular one, since its entries have too few digits for both. Only its summary says so.

## Rules that must always hold
1. Every correlation matrix is exactly symmetric, has exact ones on its diagonal, and has no entry outside -1 to 1.
2. The factor that comes with a matrix is triangular and reproduces it within tolerance, so real data could have that matrix.
3. Eigenvalues that are negative or have the wrong total are refused, and any others are the eigenvalues that I get.
4. An invalid reference is reported before any random number is used, and a valid one is accepted.
5. The draws follow the distribution that I asked for, so my stress test isn't quietly biased.
6. The summary tells me truly how close to degenerate the matrix is.

## Other rules
- A negative eigenvalue is refused however small it is. A total that's off by at most 1e-10 for each eigenvalue is accepted, and they're all scaled to fit it.
- A reference is refused if its correlations have an eigenvalue below -1e-10. It's never repaired beyond that. With many strongly correlated variables, rounding blurs that limit: by about 2e-11 for 4,000 of them, and more for more.
- Draws with chosen eigenvalues favor no variable and no sign, but aren't exactly even over the correlation matrices that have those eigenvalues.
- A drawn correlation averages slightly closer to 0 than its reference, as a sample correlation does.
- An eigenvalue of at most 8 √size × 2^-52 times the largest is reported as 0. If a correlation matrix has one, it counts as singular: its condition number is infinite, and its log determinant is minus infinity.
- A covariance matrix's rank is judged by its correlations, so that units don't affect it. Its summary can then give a smallest eigenvalue that `eigenvalues()` rounds to 0.
- A covariance matrix's eigenvalue or condition number is given as infinite if it's above about 1.8e308. The condition number is still right when only an eigenvalue is.
- A factor has no negative entry on its diagonal. A singular matrix has many such factors, and may get any of them.
- A variance is 0, or between about 2.2e-308 and 1.8e308. A covariance draw that lands outside that range fails, which is the only failure that comes after random numbers are used.
- A variable whose variance is 0 must have covariances of 0. Its correlations mean nothing.
- Every entry of a block pattern's levels must be between -1 and 1, even the unused one inside a block of one variable.
- A matrix or a block has from 1 to 2^24 variables. Memory runs out long before that, and the package doesn't check for it.
