# Reviews

## 2027-01-09, at 39b8dc2
One bug was found, in how long a repair takes. No wrong matrix, wrong report or panic was found.

### What was tried
All of it went through callers outside the project.
- **Repairs.** 8,500 tables of up to 100 variables were built from a known answer, and each answer was within 1e-8 of it. The 115 refusals all held pairs, and were refused with a floor 0.001 higher too. About 8,000 requests of up to 200 variables, with room of 0.001 to 0.01, all succeeded, and gave the same answer as shuffled covariances in mixed units. About 30 kinds of table were timed at 300 variables.
- **Rounding.** 6,000 requests, many at or beside a tie, were compared with exact arithmetic for their entries, refusals and reports. A second rounding moved nothing.
- **Draws and summaries.** Chosen eigenvalues, and the smallest eigenvalue with deviations from 1e-40 to 1e40, were checked by exact arithmetic. The moments of LKJ and Wishart draws matched theory. Also tried were extreme sizes, degrees, concentrations and variances, and nine structured references of 2,000 variables.
- **As a user.** README.md's examples run in a new project, which can't forge or edit a `Correlation`.

### Bug: a repair can take 11 minutes and 2 GB to refuse a table that nearly fits
The input is an estimate of 300 variables from 60 observations. Half of its pairs are held at full precision, and the rest are rounded to 2 decimals:

```stet
var rng = random.new(1)
levels: List<List<F64>> = [[0.5, 0.3, 0.2], [0.3, 0.5, 0.1], [0.2, 0.1, 0.5]]
estimate = corrgen.draw_in_blocks(edit rng, [100, 100, 100], levels, 59).matrix
var rows = copy estimate, held = List<(Int, Int)>()
for i in 0..300 {
  for j in 0..i {
    if rng.chance(0.5) { held.push((i, j)) } else { rows[i][j] = rows[i][j].round_to(2) }
    rows[j][i] = rows[i][j]
  }
}

_ = corrgen.repair(rows, held)
```

**The right answer** is a repair or `cannot_hold`, within seconds. The refusal is allowed, since there seems to be less than 0.001 of room. But the times that the owner accepted warn of minutes only "while the rest of the table is far from fitting" the held pairs. Here `estimate` is valid, has every held entry, and is within 0.005 of every other.

**What it did** was refuse as `cannot_hold` after 648 s, using 2 GB. Another draw took 700 s. Requests that differ in one thing, on the same machine with up to four running at once:

| Change | Result | Time |
|-|-|-|
| 30% of the pairs held | repaired | 6 s |
| 60% held | `cannot_hold` | 152 s |
| 90% held | `cannot_hold` | 52 s |
| The held entries rounded too | `cannot_hold` | 3 s |
| A floor of 0.001 | `cannot_hold` | 11 s |

Two repairs that succeed are also slower than README.md suggests. Each holds the 30,000 pairs between the three blocks of such an estimate. With the rest raised by just 0.05, it took 126 s. With the held ones multiplied by 0.95, which leaves room of at least 0.05, and the rest at 0.9, it took 193 s.

### Gaps for the owner to decide
- **Rounding is often refused, though the ticket says "any correlation matrix".** At 2 decimals, `cannot_round` met 191 of 200 draws of 50 variables, half of them even and half singular. It's the open question in NOTES.md. README.md's repair with a floor of √size units got all 200 through.
- **That advice can ask for a floor above 1.** Its sure floor of size / 2 units is 1.5 for 300 variables at 2 decimals, which is refused as `bad_floor`. The usual one of √size units passes 1 above 100 variables at 1 decimal. README.md doesn't say so, or that a floor near 1 wipes out the correlations.
- **Memory isn't checked.** `draw_even(rng, 1 << 24)` is accepted, and had taken 5 GB after 4 s, when it was stopped. So a mistyped size can exhaust the machine, with no `Problem` to catch.
- **Chosen eigenvalues that are far apart are lost.** `draw_covariance_with_eigenvalues` with `[1e12, 1e-4]` succeeds with a matrix of rank 1, and only its summary says so.

Holding a correlation of exactly 1 is refused although an answer exists, but the owner has accepted that limit.

## 2027-01-09, at 10de27e
This second review looked where the first didn't. It found one bug, a wrong refusal of large repairs. No wrong matrix or panic was found.

### What was tried
All of it went through callers outside the project.
- **Large repairs,** of 1,100 to 2,000 variables with nothing held, and floors from 0 to 0.01. The bug is here.
- **Repairs with many ties.** About 50,000 requests of up to 45 variables held stars, bands, cycles, trees, grids or blocks, with room of 0.000012 to 0.001. All succeeded, and agreed within 1e-9 when their variables were shuffled. With a floor of 0, every one that moved was singular. With nothing held, eight kinds of table of up to 200 variables succeeded with floors of up to 1 - 1.1e-9.
- **What an analyst would hold.** 15 requests of 300 variables, such as old assets beside new ones, zeros between sectors and one variable's whole row, each took at most 12 s.
- **Nearly singular references.** About 32,000 correlation and covariance tables of up to 12 variables were compared with 120-digit arithmetic, for acceptance, rank, smallest eigenvalue, condition number, log determinant and factor.
- **One call's answer as the next one's input.** 600 chains of up to 300 draws, repairs, roundings and changes of units had no wrong refusal, and every factor held. Degenerate draws of 1,000 variables had the right rank, in the usual time.

### Bug: a large repair with nothing held is refused as `cannot_hold` if its floor is 1e-10
The input is an estimate of 2,000 closely correlated variables, saved with 4 decimals. The floor is one that a user might pick to ask for "just positive definite":

```stet
var rng = random.new(1)
levels: List<List<F64>> = [[0.9]]
estimate = corrgen.draw_in_blocks(edit rng, [2000], levels, 250).matrix
rows = estimate.map(row => row.map(entry => entry.round_to(4)))
_ = corrgen.repair(rows, floor: 1e-10)
```

**The right answer** is a repair, at a distance of about 0.04583. The repair ticket, README.md and NOTES.md all say that a repair succeeds if nothing is held, and none limits the size. The same table is repaired with the stricter floor of 1e-9.

**What it did** was fail after 267 s with "the held entries leave no room for a valid matrix with this floor", though nothing is held.

A quicker input is a table with 1.01 everywhere off its diagonal, whose right answer has 1 - floor there:

| Variables | Floor | Result | Time |
|-|-|-|-|
| 1,100 | 6e-11 | `cannot_hold` | 19 s |
| 1,400 | 1e-10 | repaired | 22 s |
| 1,500 | 1e-10 | `cannot_hold` | 45 s |
| 1,500 | 0 or 1e-9 | repaired | 31 s |
| 2,000 | 1e-10 | `cannot_hold` | 187 s |
| 2,000 | 0 or 0.01 | repaired | 96 s |

So it was seen only with over 1,000 strongly correlated variables and a floor near 1e-10. The estimate above is repaired if its level is 0.7.

### Gaps for the owner to decide
- **A block of an estimate from short data can't be held.** Take an estimate of 300 variables with 59 degrees, hold all the pairs among its first 100, and round the rest to 2 decimals. That's refused as `cannot_hold`, although the estimate itself keeps those entries and is valid. It's within the accepted limit, since any held block with more variables than degrees is singular. But README.md illustrates that limit only with single entries such as 1, so an analyst who keeps an existing book and adds to it wouldn't expect this.
