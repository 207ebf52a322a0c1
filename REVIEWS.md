# Reviews

## 2027-01-09, at 39b8dc2
One bug was found, in how long a repair takes. No wrong matrix, wrong report or panic was found.

### What was tried
All of it went through callers outside the project.
- **Repairs.** 8,500 tables of up to 100 variables were built from a known answer, and each answer was within 1e-8 of it. The 115 refusals all held pairs, and were refused with a floor 0.001 higher too. About 8,000 requests of up to 200 variables, with room of 0.001 to 0.01, all succeeded, and gave the same answer as shuffled covariances in mixed units. About 30 kinds of table were timed at 300 variables.
- **Rounding.** 6,000 requests, many at or beside a tie, were compared with exact arithmetic for their entries, refusals and reports. A second rounding moved nothing.
- **Draws and summaries.** Chosen eigenvalues, and the smallest eigenvalue with deviations from 1e-40 to 1e40, were checked by exact arithmetic. The moments of LKJ and Wishart draws matched theory. Also tried were extreme sizes, degrees, concentrations and variances, and nine structured references of 2,000 variables.
- **As a user.** README.md's examples run in a new project, which can't forge or edit a `Correlation`.

### Bug: a repair can take 11 minutes and 2 GB to refuse a table that nearly fits
The input is an estimate of 300 variables from 60 observations. Half of its pairs are held at full precision, and the rest are rounded to 2 decimals:

```stet
var rng = random.new(1)
levels: List<List<F64>> = [[0.5, 0.3, 0.2], [0.3, 0.5, 0.1], [0.2, 0.1, 0.5]]
estimate = corrgen.draw_in_blocks(edit rng, [100, 100, 100], levels, 59).matrix
var rows = copy estimate, held = List<(Int, Int)>()
for i in 0..300 {
  for j in 0..i {
    if rng.chance(0.5) { held.push((i, j)) } else { rows[i][j] = rows[i][j].round_to(2) }
    rows[j][i] = rows[i][j]
  }
}

_ = corrgen.repair(rows, held)
```

**The right answer** is a repair or `cannot_hold`, within seconds. The refusal is allowed, since there seems to be less than 0.001 of room. But the times that the owner accepted warn of minutes only "while the rest of the table is far from fitting" the held pairs. Here `estimate` is valid, has every held entry, and is within 0.005 of every other.

**What it did** was refuse as `cannot_hold` after 648 s, using 2 GB. Another draw took 700 s. Requests that differ in one thing, on the same machine with up to four running at once:

| Change | Result | Time |
|-|-|-|
| 30% of the pairs held | repaired | 6 s |
| 60% held | `cannot_hold` | 152 s |
| 90% held | `cannot_hold` | 52 s |
| The held entries rounded too | `cannot_hold` | 3 s |
| A floor of 0.001 | `cannot_hold` | 11 s |

Two repairs that succeed are also slower than README.md suggests. Each holds the 30,000 pairs between the three blocks of such an estimate. With the rest raised by just 0.05, it took 126 s. With the held ones multiplied by 0.95, which leaves room of at least 0.05, and the rest at 0.9, it took 193 s.

### Gaps for the owner to decide
- **Rounding is often refused, though the ticket says "any correlation matrix".** At 2 decimals, `cannot_round` met 191 of 200 draws of 50 variables, half of them even and half singular. It's the open question in NOTES.md. README.md's repair with a floor of √size units got all 200 through.
- **That advice can ask for a floor above 1.** Its sure floor of size / 2 units is 1.5 for 300 variables at 2 decimals, which is refused as `bad_floor`. The usual one of √size units passes 1 above 100 variables at 1 decimal. README.md doesn't say so, or that a floor near 1 wipes out the correlations.
- **Memory isn't checked.** `draw_even(rng, 1 << 24)` is accepted, and had taken 5 GB after 4 s, when it was stopped. So a mistyped size can exhaust the machine, with no `Problem` to catch.
- **Chosen eigenvalues that are far apart are lost.** `draw_covariance_with_eigenvalues` with `[1e12, 1e-4]` succeeds with a matrix of rank 1, and only its summary says so.

Holding a correlation of exactly 1 is refused although an answer exists, but the owner has accepted that limit.
