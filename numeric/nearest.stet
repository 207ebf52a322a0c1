// Searches for the nearest correlation matrix that keeps some entries and has no eigenvalue below a
// floor.
//
// Take the floor off the diagonal, and the answer is the positive part of the table, once the right
// amounts have been added to its fixed cells, which are the diagonal and the held ones (Qi and Sun,
// 2006). Those amounts minimize a convex function, whose gradient is how far the positive part
// misses the fixed cells. Newton's method finds them. It can stall at the positive part's corner,
// so that's smoothed at first, and sharpened each time that the search has caught up.

import math
import ./eigen
import ./matrix { Rows }
import ./positive_part { Cell, Split }
import ./step_solver { StepSolver }
import ./triangular

// Held entries must also allow a floor that's about this much higher. With no room at all, a matrix
// could miss them only by rounding, and still be far from the nearest.
const least_room = 1e-5

// A request may be refused if it has less room than 0.001. This stays clear of that, for rounding.
const promised_room = 0.00099

// Most searches take 20 to 40 steps, and the hardest that were tried about 150.
const max_steps = 500

// The search has caught up when a step gains less than this much smoothing for each variable.
// Sharpening sooner can cost hundreds of steps.
const small_gain = 0.03

type Search {
  table: [List<F64>],
  // The fixed cells, in order.
  cells: List<Cell>,
  // What the positive part should have on its diagonal.
  spare: F64,
  // The table with the amounts added, whole and taken apart.
  shifted: Rows,
  split: Split,
  smoothing: F64,
  // A derivative that was taken before the last sharpening predicts its effect far better.
  last_smoothing: F64,
  solver: StepSolver,
  // Once the solver has done this much work, the search counts as costly.
  patience: F64,
}

// Returns a table whose entries below the diagonal are those of the nearest matrix. The held ones
// are only close, so the caller puts those back and checks the floor. Returns none if they leave no
// room for the floor, or too little to find the answer.
pub fn find(table: [List<F64>], held: [(Int, Int)], floor: F64) -> Rows? {
  // No correlation can be larger than this, so zeros are then near enough.
  spare = 1.0 - floor
  if spare <= 1e-9 { return matrix.zeros(table.size) }

  var search = Search(table, held, spare)
  if not held.is_empty() and not search.has_room() { return none }
  if not search.converge() { return none }
  search.split.whole(search.smoothing)
}

fn Search.new(table: [List<F64>], held: [(Int, Int)], spare: F64) -> Search {
  var cells = List.filled_by(table.size, i => (i, i)) + held.map(((i, j)) => (max(i, j), min(i, j)))
  cells.sort()
  cells.dedup()

  shifted = matrix.build(table.size, (i, j) => if i == j { spare } else { table[i][j] })
  split = Split(shifted)
  smoothing = first_smoothing(table.size, spare, -split.smallest(), not held.is_empty())
  Search {
    table,
    cells,
    spare,
    shifted,
    split,
    smoothing,
    last_smoothing: smoothing,
    solver: StepSolver(table.size, cells),
    // That's about 4 s for up to 300 variables, and grows as the cost of a step does.
    patience: 2000.0 * F64(max(table.size, 300)).powi(3),
  }
}

// Newton's method is quick if the smoothing is about the squared distance to go, for each variable.
// With nothing held, the table must at worst move this share of the way to the identity. Held
// entries may force it much further, but to allow for that would make every step far harder for a
// table that nearly fits them. So `has_room` raises the smoothing as the distance shows itself.
fn first_smoothing(size: Int, spare: F64, shortfall: F64, is_holding: Bool) -> F64 {
  needed = max(shortfall, 0.0) + if is_holding { least_room } else { 1e-12 }
  if is_holding {
    return min(0.01 * needed * needed, most_smoothing(size, spare))
  }

  share = needed / (needed + spare)
  most_smoothing(size, spare) * share * share
}

fn most_smoothing(size: Int, spare: F64) -> F64 { 0.1 * F64(size) * spare }

// Aims at a higher floor, until a matrix comes close enough to show that there's room, or the
// amounts show that there's too little.
//
// Either can take almost any work if the room is close to the aim. So a costly search aims at half
// of the promised room, and settles for ruling out all of it. Whatever the room is, one of the two
// then has a wide margin.
fn Search.has_room(edit self) -> Bool {
  spare = @spare
  if spare <= least_room { return false }
  var aim = least_room, enough = least_room, max_work = F64.infinity()
  for _ in 0..max_steps {
    @spare = spare - aim
    if @total_miss() < aim / 3.0 {
      @spare = spare
      return true
    }

    if @is_impossible(spare - enough) { return false }
    if @is_costly() {
      if enough < promised_room and @has_impossible_group(spare - promised_room) { return false }
      (aim, enough) = (promised_room / 2.0, promised_room)
      @spare = spare - aim

      // With no room, the amounts grow without limit, and then a sharp corner makes each step far
      // harder than the last. Part of such a step is often enough to rule the request out.
      @smoothing = max(@smoothing, 0.01 * spare)
      @last_smoothing = @smoothing
      max_work = @solver.work / 2.0
    }

    needed = 0.1 * @step(max_work) / F64(@table.size)
    @smoothing = max(@smoothing, min(needed, most_smoothing(@table.size, spare)))
  }

  false
}

fn Search.is_costly(self) -> Bool { @solver.work >= @patience }

// Let Y be any matrix that's 0 outside the fixed cells. Those cells then settle the inner product
// of Y with the answer, which can't be more than the answer's trace times Y's largest eigenvalue.
// If there's no answer with `spare` on its diagonal, the amounts grow into a Y that breaks this
// limit.
fn Search.is_impossible(self, spare: F64) -> Bool {
  amounts =
    @cells.map(((i, j)) => (@shifted[i][j] - @wanted(i, j)) / if i == j { 2.0 } else { 1.0 })
  var added = matrix.zeros(@table.size)
  positive_part.add_at(edit added, @cells, amounts)
  values = eigen.values(added)
  largest = values[0] + 1e-12 * matrix.length(values)  // This allows for rounding.
  fixed = @cells.map(((i, j)) => if i == j { spare } else { @table[i][j] })
  2.0 * math.exact_dot(amounts, fixed) > largest * F64(@table.size) * spare
}

// A group whose pairs are all held must be valid by itself. One that's nearly singular is the usual
// reason for little room, and the amounts are slow to show it. This tries each variable with as
// many of those before it as will join.
fn Search.has_impossible_group(self, spare: F64) -> Bool {
  fixed = Set.of(@cells)
  for last in 0..@table.size {
    var group: List<Int> = [last]
    for j in reverse 0..last {
      if group.all(i => fixed.has((i, j))) { group.push(j) }
    }

    own = matrix.build(group.size, (a, b) => {
      if a == b { spare } else { @table[group[a]][group[b]] }
    })

    if triangular.cholesky(own, 0.0) is none { return true }
  }

  false
}

// Sharpens the corner until it no longer matters, and then steps for as long as that helps.
fn Search.converge(edit self) -> Bool {
  for _ in 0..max_steps {
    miss_before = @total_miss()
    gain = @step()
    miss = @total_miss()

    // Misses that are lost in the rounding of the positive part can't be removed, whatever they'd
    // gain.
    has_caught_up = gain < small_gain * F64(@table.size) * @smoothing
      or miss < eigen.noise_floor(@table.size, @split.largest())
    if not has_caught_up { continue }
    if not @is_sharp() {
      @smoothing = max(@smoothing / 10.0, @least_smoothing())
    } else if not (miss < miss_before / 2.0) {
      return true
    }
  }

  false
}

fn Search.is_sharp(self) -> Bool { @smoothing <= 2.0 * @least_smoothing() }

// Smoothing moves an eigenvalue by at most its own square root. That's taken down to 1e-8, or less
// for a small repair, but not to where a step's gain would be lost in rounding.
fn Search.least_smoothing(self) -> F64 {
  harmless = 1e-9 * (-@split.smallest()).clamp(0.0, 10.0)
  min(harmless + 64.0 * F64.epsilon() * @split.magnitude(), 1e-7).powi(2)
}

// Takes a step of Newton's method. Returns the gain that it predicted, which also limits the square
// of how far the positive part still had to move, unless `max_work` cut the step short.
fn Search.step(edit self, max_work: F64 = F64.infinity()) -> F64 {
  misses = @misses()
  direction = @direction(misses, max_work)
  gain = -math.dot(misses, direction)
  @last_smoothing = @smoothing
  @advance(direction, gain)
  gain
}

// The amounts that would remove the misses if the positive part were linear.
fn Search.direction(edit self, misses: [F64], max_work: F64) -> List<F64> {
  // The directions in which the positive part hardly responds matter most, and their misses are
  // about as small as its least eigenvalue. They also take the most work, so a costly search leaves
  // more of them to its later steps, until the corner is sharp.
  total = matrix.length(misses)
  needed = 1000.0 * @smoothing / @split.magnitude()
  least_share = if @is_costly() and not @is_sharp() { 0.01 } else { 1e-4 }
  tolerance = max(
    needed.clamp(least_share * total, 0.1 * total),
    eigen.noise_floor(@table.size, max(@split.largest(), @spare)) / 8.0,
  )

  // In those directions, rounding alone would cause long steps unless they were damped.
  damping = 10.0 * (F64.epsilon() * max(@split.largest(), @spare)).powi(2) / @smoothing
  derivative = @split.derivative(@cells, @last_smoothing)
  @solver.solve(derivative, damping, misses.map(miss => -miss), tolerance, max_work)
}

// Takes the whole step, unless that overshoots, and then looks for where the function levels out.
// It goes by slopes, since differences in the function's value are soon lost in rounding.
fn Search.advance(edit self, direction: [F64], gain: F64) {
  start = copy @shifted
  var stride = 1.0, short = (0.0, -gain), long = (1.0, 0.0)
  for _ in 0..30 {
    @shifted = copy start
    positive_part.add_at(edit @shifted, @cells, direction.map(amount => stride * amount))
    @split = Split(@shifted)
    misses = @misses()
    slope = math.dot(misses, direction)
    is_far_enough = stride == 1.0 or slope >= -0.5 * gain
    if (is_far_enough and slope <= 0.3 * gain) or matrix.length(misses) < @noise() { return }

    // Each end is a stride and the slope there.
    if slope > 0.0 { long = (stride, slope) } else { short = (stride, slope) }
    stride = short.0 + (long.0 - short.0) * (short.1 / (short.1 - long.1)).clamp(0.1, 0.9)
  }
}

fn Search.wanted(self, i: Int, j: Int) -> F64 {
  if i == j { @spare } else { @table[i][j] }
}

// How far the positive part is from what's wanted, in each fixed cell.
fn Search.misses(self) -> List<F64> {
  var entries = @split.entries(@cells, @smoothing)
  for k, (i, j) in @cells { entries[k] -= @wanted(i, j) }
  entries
}

fn Search.total_miss(self) -> F64 { matrix.length(@misses()) }

// A total miss below this may be just rounding. The limit keeps a wild step from passing for that.
fn Search.noise(self) -> F64 {
  min(eigen.noise_floor(@table.size, @split.magnitude()), 1e-8)
}
