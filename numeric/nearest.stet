// Searches for the nearest correlation matrix that keeps some entries and has no eigenvalue below a
// floor.
//
// Take the floor off the diagonal, and the answer is the positive part of the table, once the right
// amounts have been added to its fixed cells, which are the diagonal and the held ones (Qi and Sun,
// 2006). Those amounts minimize a convex function, whose gradient is how far the positive part
// misses the fixed cells. Newton's method finds them. It can stall at the positive part's corner,
// so that's smoothed at first, and sharpened each time that the search has caught up.

import math
import ./eigen
import ./matrix { Rows }
import ./positive_part { Split }
import ./step_solver { StepSolver }
import ./target { Target }

// Held entries must also allow a floor that's about this much higher. With no room at all, a matrix
// could miss them only by rounding, and still be far from the nearest.
const least_room = 1e-5

// A request may be refused if it has less room than 0.001. This stays clear of that, for rounding.
const promised_room = 0.00099

// Most searches take 20 to 40 steps, and the hardest that were tried about 150.
const max_steps = 500

// The search has caught up when a step gains less than this much smoothing for each variable.
// Sharpening sooner can cost hundreds of steps.
const small_gain = 0.03

// Each step leaves at least this share of its misses to later ones. Removing more would take longer
// than it saves.
const careful_share = 1e-4
const rough_share = 0.01

// Whether the held entries leave room for an answer that the search can find.
type Room = enough | too_little

type Search {
  target: Target,
  // The table with the amounts added, whole and taken apart.
  shifted: Rows,
  split: Split,
  smoothing: F64,
  // A derivative that was taken before the last sharpening predicts its effect far better.
  last_smoothing: F64,
  solver: StepSolver,
  // Once the solver has done this much work, the search counts as costly.
  patience: F64,
}

// Returns a table whose entries below the diagonal are those of the nearest matrix. The held ones
// are only close, so the caller puts those back and checks the floor. Returns none if they leave no
// room for the floor, or too little to find the answer.
pub fn find(table: [List<F64>], held: [(Int, Int)], floor: F64) -> Rows? {
  // No correlation can be larger than this, so zeros are then near enough.
  spare = 1.0 - floor
  if spare <= 1e-9 { return matrix.zeros(table.size) }

  var search = Search(table, held, spare)
  if not held.is_empty() and search.seek_room() is :too_little { return none }
  if not search.converge() { return none }
  search.split.whole(search.smoothing)
}

fn Search.new(table: [List<F64>], held: [(Int, Int)], spare: F64) -> Search {
  goal = Target(table, held, spare)
  shifted = matrix.build(table.size, (i, j) => goal.wanted(i, j, 0.0))
  split = Split(shifted)
  shortfall = max(-split.smallest(), 0.0)
  smoothing = if held.is_empty() {
    unheld_smoothing(goal, shortfall)
  } else {
    held_smoothing(goal, shortfall)
  }

  Search {
    shifted,
    split,
    smoothing,
    last_smoothing: smoothing,
    solver: StepSolver(table.size, goal.cells),
    // That's about 4 s for up to 300 variables, and grows as the cost of a step does.
    patience: 2000.0 * F64(max(table.size, 300)).powi(3),
    target: goal,
  }
}

// Newton's method is quick if the smoothing is about the squared distance to go, for each variable.
// With nothing held, a table whose smallest eigenvalue is `shortfall` below the floor must at worst
// move this share of the way to the identity.
fn unheld_smoothing(goal: Target, shortfall: F64) -> F64 {
  needed = shortfall + 1e-12
  share = needed / (needed + goal.spare)
  most_smoothing(goal) * share * share
}

// Held entries may force a table much further, but to allow for that would make every step far
// harder for one that nearly fits them. So this starts low, and leaves the rest to
// `raise_smoothing`.
fn held_smoothing(goal: Target, shortfall: F64) -> F64 {
  needed = shortfall + least_room
  min(0.01 * needed * needed, most_smoothing(goal))
}

fn most_smoothing(goal: Target) -> F64 { 0.1 * F64(goal.size()) * goal.spare }

// A step's gain shows how far there is to go.
fn Search.raise_smoothing(edit self, gain: F64) {
  needed = 0.1 * gain / F64(@target.size())
  @smoothing = max(@smoothing, min(needed, most_smoothing(@target)))
}

// Steps toward a slightly higher floor, until it's clear whether there's room.
fn Search.seek_room(edit self) -> Room {
  if @target.spare <= least_room { return :too_little }
  for steps_left in reverse 0..max_steps {
    if @judge_room(least_room, least_room) is some(room) { return room }
    if @is_costly() { return @seek_promised_room(steps_left) }
    gain = @step(least_room, careful_share)
    @raise_smoothing(gain)
  }

  :too_little
}

// Takes over once a search is costly. Deciding can take almost any work if the room is close to the
// aim. So this aims at half of the promised room, and settles for ruling out all of it. Whatever
// the room is, one of the two then has a wide margin.
fn Search.seek_promised_room(edit self, steps_left: Int) -> Room {
  if @target.has_impossible_group(promised_room) { return :too_little }
  aim = promised_room / 2.0
  for _ in 0..steps_left {
    // With no room, the amounts grow without limit, and then a sharp corner makes each step far
    // harder than the last. Part of such a step is often enough to rule the request out.
    @smoothing = max(@smoothing, 0.01 * @target.spare)
    @last_smoothing = @smoothing
    gain = @step(aim, rough_share, @solver.work / 2.0)
    @raise_smoothing(gain)
    if @judge_room(aim, promised_room) is some(room) { return room }
  }

  :too_little
}

// There's enough room once a matrix comes close to having `aim`, and too little once the amounts
// rule out `required`. Until then, this is none.
fn Search.judge_room(self, aim: F64, required: F64) -> Room? {
  if @total_miss(aim) < aim / 3.0 { return :enough }
  if @target.is_ruled_out_by(@amounts(aim), required) { return :too_little }
  none
}

fn Search.is_costly(self) -> Bool { @solver.work >= @patience }

// Sharpens the corner until it no longer matters, and then steps for as long as that helps.
fn Search.converge(edit self) -> Bool {
  for _ in 0..max_steps {
    // The last of a step's misses take the most work, so a costly search leaves more of them to its
    // later steps, until the corner is sharp.
    least_share = if @is_costly() and not @is_sharp() { rough_share } else { careful_share }
    miss_before = @total_miss(0.0)
    gain = @step(0.0, least_share)
    miss = @total_miss(0.0)

    // Misses that are lost in the rounding of the positive part can't be removed, whatever they'd
    // gain.
    has_caught_up = gain < small_gain * F64(@target.size()) * @smoothing
      or miss < eigen.noise_floor(@target.size(), @split.largest())
    if not has_caught_up { continue }
    if not @is_sharp() {
      @smoothing = max(@smoothing / 10.0, @least_smoothing())
    } else if not (miss < miss_before / 2.0) {
      return true
    }
  }

  false
}

fn Search.is_sharp(self) -> Bool { @smoothing <= 2.0 * @least_smoothing() }

// Smoothing moves an eigenvalue by at most its own square root. That's taken down to 1e-8, or less
// for a small repair, but not to where a step's gain would be lost in rounding.
fn Search.least_smoothing(self) -> F64 {
  harmless = 1e-9 * (-@split.smallest()).clamp(0.0, 10.0)
  min(harmless + 64.0 * F64.epsilon() * @split.magnitude(), 1e-7).powi(2)
}

// Takes a step of Newton's method. Returns the gain that it predicted, which also limits the square
// of how far the positive part still had to move, unless `max_work` cut the step short.
fn Search.step(edit self, room: F64, least_share: F64, max_work: F64 = F64.infinity()) -> F64 {
  misses = @misses(room)
  direction = @direction(misses, room, least_share, max_work)
  gain = -math.dot(misses, direction)
  @last_smoothing = @smoothing
  @advance(direction, gain, room)
  gain
}

// The amounts that would remove the misses if the positive part were linear.
fn Search.direction(
  edit self,
  misses: [F64],
  room: F64,
  least_share: F64,
  max_work: F64,
) -> List<F64> {
  // The directions in which the positive part hardly responds matter most, and their misses are
  // about as small as its least eigenvalue.
  total = matrix.length(misses)
  needed = 1000.0 * @smoothing / @split.magnitude()
  tolerance = max(
    needed.clamp(least_share * total, 0.1 * total),
    eigen.noise_floor(@target.size(), max(@split.largest(), @target.diagonal(room))) / 8.0,
  )

  // In those directions, rounding alone would cause long steps unless they were damped.
  damping =
    10.0 * (F64.epsilon() * max(@split.largest(), @target.diagonal(room))).powi(2) / @smoothing
  derivative = @split.derivative(@target.cells, @last_smoothing)
  @solver.solve(derivative, damping, misses.map(miss => -miss), tolerance, max_work)
}

// Takes the whole step, unless that overshoots, and then looks for where the function levels out.
// It goes by slopes, since differences in the function's value are soon lost in rounding.
fn Search.advance(edit self, direction: [F64], gain: F64, room: F64) {
  start = copy @shifted
  var stride = 1.0, short = (0.0, -gain), long = (1.0, 0.0)
  for _ in 0..30 {
    @shifted = copy start
    positive_part.add_at(edit @shifted, @target.cells, direction.map(amount => stride * amount))
    @split = Split(@shifted)
    misses = @misses(room)
    slope = math.dot(misses, direction)
    is_far_enough = stride == 1.0 or slope >= -0.5 * gain
    if (is_far_enough and slope <= 0.3 * gain) or matrix.length(misses) < @noise() { return }

    // Each end is a stride and the slope there.
    if slope > 0.0 { long = (stride, slope) } else { short = (stride, slope) }
    stride = short.0 + (long.0 - short.0) * (short.1 / (short.1 - long.1)).clamp(0.1, 0.9)
  }
}

// What has been added to each fixed cell, in the form that `add_at` takes.
fn Search.amounts(self, room: F64) -> List<F64> {
  @target.cells.map(((i, j)) => {
    (@shifted[i][j] - @target.wanted(i, j, room)) / if i == j { 2.0 } else { 1.0 }
  })
}

// How far the positive part is from what's wanted, in each fixed cell.
fn Search.misses(self, room: F64) -> List<F64> {
  var entries = @split.entries(@target.cells, @smoothing)
  for k, (i, j) in @target.cells { entries[k] -= @target.wanted(i, j, room) }
  entries
}

fn Search.total_miss(self, room: F64) -> F64 { matrix.length(@misses(room)) }

// A total miss below this may be just rounding. The limit keeps a wild step from passing for that.
fn Search.noise(self) -> F64 {
  min(eigen.noise_floor(@target.size(), @split.magnitude()), 1e-8)
}
