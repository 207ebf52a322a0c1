// Searches for the nearest correlation matrix that keeps some entries and has no eigenvalue below a
// floor.
//
// Take the floor off the diagonal, and the answer is the positive part of the table, once the right
// amounts have been added to its fixed cells, which are the diagonal and the held ones (Qi and Sun,
// 2006). Those amounts minimize a convex function, whose gradient is how far the positive part
// misses the fixed cells. Newton's method finds them. It can stall at the positive part's corner,
// so that's smoothed at first, and sharpened each time that the search has caught up.
//
// Many of the numbers here are rules of thumb. Changing one changes the work that a search counts,
// and so which requests with less than the promised room are refused.

import math
import ./eigen
import ./matrix { Rows }
import ./positive_part { Split }
import ./step_solver { StepSolver }
import ./target { Target }

// Held entries must also allow a floor that's about this much higher. With no room at all, a matrix
// could miss them only by float error, and still be far from the nearest.
const least_room = 1e-5

// A request may be refused if it has less room than 0.001. This stays clear of that, for float
// error.
const promised_room = 0.00099

// No correlation can be larger than what the floor leaves of the diagonal. If that's below this,
// zeros are near enough.
const negligible_spare = 1e-9

// Most searches take 20 to 40 steps, and the hardest that were tried about 150.
const max_steps = 500

// Newton's method is quick if the smoothing is about this share of the squared distance to go, for
// each variable.
const smoothing_share = 0.1

// Each sharpening divides the smoothing by this, which is little enough to catch up in a few steps.
const sharpening = 10.0

// The search has caught up when a step gains less than this much smoothing for each variable.
// Sharpening sooner can cost hundreds of steps.
const small_gain = 0.03

// The least share of its misses that a careful or a rough step leaves to later ones, and the most
// that either does. The last of them take the most work to remove.
const careful_share = 1e-4
const rough_share = 0.01
const loosest_share = 0.1

// A stride is good if the slope at its end is between these shares of the step's gain. Below them
// it stopped far too soon, and above them it overshot.
const least_slope = -0.5
const most_slope = 0.3

// Each new stride is at least this share of the way from both the last short one and the last long
// one, so that the range between them always shrinks.
const stride_margin = 0.1

// If this many strides aren't good, the slopes are only noise, and the last stride stands.
const max_strides = 30

// Whether the held entries leave room for an answer that the search can find.
type Room = enough | too_little

// A share of a step that was tried, and the function's slope there.
type Probe { stride: F64, slope: F64 }

type Search {
  target: Target,
  // The table with the amounts added, whole and taken apart.
  shifted: Rows,
  split: Split,
  smoothing: F64,
  // A derivative that was taken before the last sharpening predicts its effect far better.
  last_smoothing: F64,
  solver: StepSolver,
  // Once the solver has done this much work, the search counts as costly.
  patience: F64,
}

// Returns a table whose entries below the diagonal are those of the nearest matrix. The held ones
// are only close, so the caller puts those back and checks the floor. Returns none if they leave no
// room for the floor, or too little to find the answer.
pub fn find(table: [List<F64>], held: [(Int, Int)], floor: F64) -> Rows? {
  spare = 1.0 - floor
  if spare <= negligible_spare { return matrix.zeros(table.size) }

  var search = Search(table, held, spare)
  if not held.is_empty() and search.seek_room() is :too_little { return none }
  if not search.converge() { return none }
  search.split.whole(search.smoothing)
}

fn Search.new(table: [List<F64>], held: [(Int, Int)], spare: F64) -> Search {
  goal = Target(table, held, spare)
  shifted = matrix.build(table.size, (i, j) => goal.wanted(i, j, room: 0.0))
  split = Split(shifted)
  shortfall = max(-split.smallest(), 0.0)
  smoothing = if held.is_empty() {
    unheld_smoothing(goal, shortfall)
  } else {
    held_smoothing(goal, shortfall)
  }

  Search {
    shifted,
    split,
    smoothing,
    last_smoothing: smoothing,
    solver: StepSolver(table.size, goal.cells),
    patience: patience_for(table.size),
    target: goal,
  }
}

// This is about 4 s of work for up to 300 variables, and then grows as the cost of a step does.
fn patience_for(size: Int) -> F64 { 2000.0 * F64(max(size, 300)).powi(3) }

// With nothing held, a table whose smallest eigenvalue is `shortfall` below the floor must at worst
// move `share` of the way to the identity.
fn unheld_smoothing(goal: Target, shortfall: F64) -> F64 {
  needed = shortfall + 1e-12  // A step divides by the smoothing, so it mustn't be 0.
  share = needed / (needed + goal.spare)
  most_smoothing(goal) * share * share
}

// Held entries may force a table much further, but to allow for that would make every step far
// harder for one that nearly fits them. So this starts low, and leaves the rest to
// `raise_smoothing`.
fn held_smoothing(goal: Target, shortfall: F64) -> F64 {
  needed = shortfall + least_room
  starting_share = 0.01  // The smoothing then moves an eigenvalue by at most a tenth of `needed`.
  min(starting_share * needed * needed, most_smoothing(goal))
}

// This suits a table in which every entry has far to go.
fn most_smoothing(goal: Target) -> F64 { smoothing_share * F64(goal.size()) * goal.spare }

// A step's gain shows how far there is to go.
fn Search.raise_smoothing(edit self, gain: F64) {
  needed = smoothing_share * gain / F64(@target.size())
  @smoothing = max(@smoothing, min(needed, most_smoothing(@target)))
}

// Steps toward a slightly higher floor, until it's clear whether there's room.
fn Search.seek_room(edit self) -> Room {
  if @target.spare <= least_room { return :too_little }
  for steps_left in reverse 0..max_steps {
    if @judge_room(aim: least_room, required: least_room) is some(room) { return room }
    if @is_costly() { return @seek_promised_room(steps_left) }
    gain = @step(least_room, careful_share)
    @raise_smoothing(gain)
  }

  :too_little
}

// Takes over once a search is costly. Deciding can take almost any work if the room is close to the
// aim. So this aims at half of the promised room, and settles for ruling out all of it. Whatever
// the room is, one of the two then has a wide margin.
fn Search.seek_promised_room(edit self, steps_left: Int) -> Room {
  if @target.has_impossible_group(promised_room) { return :too_little }
  aim = promised_room / 2.0

  // With no room, the amounts grow without limit, and then a sharp corner makes each step far
  // harder than the last. So the corner is kept blunt.
  blunt_smoothing = 0.01 * @target.spare
  for _ in 0..steps_left {
    @smoothing = max(@smoothing, blunt_smoothing)
    @last_smoothing = @smoothing

    // Part of a hard step is often enough to rule the request out, so none may cost more than half
    // of all the work so far.
    gain = @step(aim, rough_share, max_work: @solver.work / 2.0)
    @raise_smoothing(gain)
    if @judge_room(aim, promised_room) is some(room) { return room }
  }

  :too_little
}

// There's enough room once a matrix comes close to having `aim`, and too little once the amounts
// rule out `required`. Until then, this is none.
fn Search.judge_room(self, aim: F64, required: F64) -> Room? {
  // Mending the misses, on both sides of the diagonal, moves an eigenvalue by at most √2 times
  // their total. So with these, over half of the aim is left.
  harmless_miss = aim / 3.0
  if @total_miss(aim) < harmless_miss { return :enough }
  if @target.is_ruled_out_by(@amounts(aim), required) { return :too_little }
  none
}

fn Search.is_costly(self) -> Bool { @solver.work >= @patience }

// Sharpens the corner until it no longer matters, and then steps for as long as each step halves
// the misses. A costly search takes rough steps until the corner is sharp. Returns false if it runs
// out of steps.
fn Search.converge(edit self) -> Bool {
  for _ in 0..max_steps {
    least_share = if @is_costly() and not @is_sharp() { rough_share } else { careful_share }
    miss_before = @total_miss(room: 0.0)
    gain = @step(room: 0.0, least_share: least_share)
    miss = @total_miss(room: 0.0)

    // Misses that are lost in the float error of the positive part can't be removed, whatever
    // they'd gain.
    has_caught_up = gain < small_gain * F64(@target.size()) * @smoothing
      or miss < eigen.noise_level(@target.size(), @split.largest())
    if not has_caught_up { continue }
    if not @is_sharp() {
      @smoothing = max(@smoothing / sharpening, @least_smoothing())
    } else if not (miss < miss_before / 2.0) {
      return true
    }
  }

  false
}

// The least smoothing moves a little with each step, so being within twice it is enough.
fn Search.is_sharp(self) -> Bool { @smoothing <= 2.0 * @least_smoothing() }

// Smoothing moves an eigenvalue by at most its own square root, so this is the square of a move.
fn Search.least_smoothing(self) -> F64 {
  // This is 1e-8, or less for a small repair.
  harmless = 1e-9 * (-@split.smallest()).clamp(0.0, 10.0)

  // With a smaller move than this, a step's gain would be lost in float error.
  measurable = 64.0 * F64.epsilon() * @split.magnitude()

  // This is a tenth of the error that an answer is allowed.
  largest_move = 1e-7
  min(harmless + measurable, largest_move).powi(2)
}

// Takes a step of Newton's method. Returns the gain that it predicted, which also limits the square
// of how far the positive part still had to move, unless `max_work` cut the step short.
fn Search.step(edit self, room: F64, least_share: F64, max_work: F64 = F64.infinity()) -> F64 {
  misses = @misses(room)
  direction = @direction(misses, room, least_share, max_work)
  gain = -math.dot(misses, direction)
  @last_smoothing = @smoothing
  @advance(direction, gain, room)
  gain
}

// The amounts that would remove the misses if the positive part were linear.
fn Search.direction(
  edit self,
  misses: [F64],
  room: F64,
  least_share: F64,
  max_work: F64,
) -> List<F64> {
  tolerance = @tolerance(matrix.length(misses), room, least_share)

  // Where the positive part hardly responds, float error alone would cause long steps. So this is
  // added to every response. It grows with that float error, and has a margin of ten.
  damping = 10.0 * (F64.epsilon() * @scale(room)).powi(2) / @smoothing
  derivative = @split.derivative(@target.cells, @last_smoothing)
  @solver.solve(derivative, damping, misses.map(miss => -miss), tolerance, max_work)
}

// How much of this total miss a step may leave.
fn Search.tolerance(self, total: F64, room: F64, least_share: F64) -> F64 {
  // The directions in which the positive part hardly responds matter most. Their misses are about
  // as small as its least eigenvalue, which is the smoothing divided by the magnitude. Coming
  // within this many times that is close enough.
  leeway = 1000.0
  needed = leeway * @smoothing / @split.magnitude()

  // The noise level has a margin of 8, and without it, it's about the float error that's really
  // there.
  unavoidable = eigen.noise_level(@target.size(), @scale(room)) / 8.0
  max(needed.clamp(least_share * total, loosest_share * total), unavoidable)
}

// The size of the positive part, or of what's wanted if that's larger.
fn Search.scale(self, room: F64) -> F64 { max(@split.largest(), @target.diagonal(room)) }

// Takes the whole step, unless that overshoots, and then looks for where the function levels out.
// It goes by slopes, since differences in the function's value are soon lost in float error.
fn Search.advance(edit self, direction: [F64], gain: F64, room: F64) {
  start = copy @shifted
  var stride = 1.0
  var short = Probe { stride: 0.0, slope: -gain }, long = Probe { stride: 1.0, slope: 0.0 }
  for _ in 0..max_strides {
    @shifted = copy start
    positive_part.add_at(edit @shifted, @target.cells, direction.map(amount => stride * amount))
    @split = Split(@shifted)
    misses = @misses(room)
    slope = math.dot(misses, direction)
    is_far_enough = stride == 1.0 or slope >= least_slope * gain
    if (is_far_enough and slope <= most_slope * gain) or matrix.length(misses) < @noise() { return }

    if slope > 0.0 { long = Probe { stride, slope } } else { short = Probe { stride, slope } }
    stride = level_stride(short, long)
  }
}

// Where the slope would be 0, if it rose evenly from one probe to the other.
fn level_stride(short: Probe, long: Probe) -> F64 {
  share = short.slope / (short.slope - long.slope)
  short.stride + (long.stride - short.stride) * share.clamp(stride_margin, 1.0 - stride_margin)
}

// What has been added to each fixed cell, in the form that `add_at` takes.
fn Search.amounts(self, room: F64) -> List<F64> {
  @target.cells.map(((i, j)) => {
    (@shifted[i][j] - @target.wanted(i, j, room)) / if i == j { 2.0 } else { 1.0 }
  })
}

// How far the positive part is from what's wanted, in each fixed cell.
fn Search.misses(self, room: F64) -> List<F64> {
  var entries = @split.entries(@target.cells, @smoothing)
  for k, (i, j) in @target.cells { entries[k] -= @target.wanted(i, j, room) }
  entries
}

fn Search.total_miss(self, room: F64) -> F64 { matrix.length(@misses(room)) }

// A total miss below this may be just float error. The limit keeps a wild step from passing for
// that.
fn Search.noise(self) -> F64 {
  min(eigen.noise_level(@target.size(), @split.magnitude()), 1e-8)
}
