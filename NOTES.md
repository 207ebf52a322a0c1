# Notes

## Open questions about the spec
- **What is "a block structure"?** It's read as groups of variables, with a chosen correlation inside each group and between each pair of groups, and sampling noise around those levels.
- **Are singular matrices valid?** They are here. The spec refuses only negative eigenvalues, so a zero is allowed, and so is a singular reference.
- **What is the tolerance?** The spec gives none. A factor reproduces each correlation within 1e-9, and input may be off by 1e-10, which allows for another program's rounding but not for a table rounded for print.

## Rules that must always hold
1. Every correlation matrix is exactly symmetric, has exact ones on its diagonal, and has no entry outside -1 to 1.
2. The factor that comes with a matrix is triangular and reproduces it within tolerance, so real data could have that matrix.
3. Eigenvalues that are negative or have the wrong total are refused, and any others are the eigenvalues that I get.
4. An invalid reference is reported before any random number is used, and a valid one is accepted.
5. The draws follow the distribution that I asked for, so my stress test isn't quietly biased.
6. The summary tells me truly how close to degenerate the matrix is.
