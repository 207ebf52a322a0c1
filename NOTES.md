# Notes

## Open questions about the spec
None.

## Rules that must always hold
1. Every correlation matrix is exactly symmetric, has exact ones on its diagonal, and has no entry outside -1 to 1.
2. The factor that comes with a matrix is triangular and reproduces it within tolerance, so real data could have that matrix.
3. Eigenvalues that are negative or have the wrong total are refused, and any others are the eigenvalues that I get, to within the float error of the largest.
4. An invalid reference is reported before any random number is used, and a valid one is accepted.
5. The draws follow the distribution that I asked for, so my stress test isn't quietly biased.
6. The summary tells me truly how close to degenerate the matrix is.
7. A repaired matrix keeps every rule of any other, meets my floor, and is accepted when I give it back as a reference.
8. What I hold in a repair, and my variances, never change by a single digit.
9. A repair moves nothing further than the nearest valid matrix needs.
10. No entry of a rounded matrix has more decimals than I asked for, so printing it with that many loses nothing.
11. Rounding a matrix again to the same decimals moves nothing.
12. The report of a repair or a rounding truly says what moved.
13. A repair succeeds if I hold nothing, or if it would also be possible with a floor 0.001 higher, at every size and floor, and for covariances too. With less room it may be refused, but that's judged by counting work, and never depends on how busy the machine is.
14. A refusal never tells me something false about my request.

## Other rules
README.md gives most of the rules. These are the rest.

### References
- With many strongly correlated variables, float error blurs the limit of -1e-10 on a reference's eigenvalues: by about 2e-11 for 4,000 of them, and more for more.
- A variable whose variance is 0 must have covariances of 0. Its correlations mean nothing, and a repair counts it as uncorrelated with the rest.
- A singular matrix has many factors, and may get any of them.

### Draws
- Chosen eigenvalues whose total is accepted are all scaled to fit it exactly.
- Draws with chosen eigenvalues aren't exactly even over the correlation matrices that have those eigenvalues.
- A drawn correlation averages slightly closer to 0 than its reference, as a sample correlation does.
- The level inside a block of one variable is never used, but must still be from -1 to 1.

### Summaries
- A matrix counts as singular if its correlations have an eigenvalue that's given as 0, or if it has a variance of 0. Its condition number is then infinite, and its log determinant is minus infinity.
- A covariance matrix's eigenvalue or condition number is given as infinite if it's above about 1.8e308. The condition number is still right when only an eigenvalue is.

### Repairs and rounding
- Neither uses random numbers.
- A held pair may come in either order, or repeat. Of several bad pairs, the first is named.
- A valid table that's within 1e-10 of meeting the floor counts as meeting it, and comes back unchanged.
- A negative zero that's rounded to 0 hasn't moved.
- Rounding may make a matrix singular, or move an eigenvalue off the value that was chosen for it.
