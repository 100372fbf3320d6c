// The plain version, which fits one seedling at a time and defines what every result must be.
//
// It deliberately shares no code or constant with the fast version, so that one slip can't change
// both. To change the arithmetic, change it here first. Only its claims name the model, which the
// fast version is proved to match too.

import ../seedlings { Attempt, Curve, Fit, Measurement, StandardErrors }

part proofs/plain

type Vector = [F64; 3]
type Matrix = [Vector; 3]

// The least-squares problem near a curve, as the equations `normal * step = gradient`. A step's
// parts are all heights (see `moved`), so the matrix doesn't depend on the caller's units.
type Problem { squared_error: F64, normal: Matrix, gradient: Vector }

// A matrix as L * D * L', which is Cholesky's factorization without its square roots.
type Factors { lower: Matrix, inverse_pivots: Vector }

const zeros: Vector = [0.0; 3]

pub fn fit(seedlings: [List<Measurement>], max_steps: Size) -> List<Fit> {
  // Being the same as this would say nothing about a call on which it didn't return.
  claim never panics
  claim terminates

  claim result.size == seedlings.size
  claim every i, given in seedlings { identical(result[i], model.fit_one(given, max_steps)) }

  seedlings.map(measurements => fit_one(measurements, max_steps))
}

fn fit_one(given: [Measurement], max_steps: Size) -> Fit {
  claim identical(result, model.fit_one(given, max_steps))

  proof screens_alike(given)
  if given.find_where(m => not (m.day.is_finite() and m.height.is_finite())) is some(index) {
    return :not_finite(index)
  }

  measurements = given.sorted_by(m => m.day)
  prove identical(measurements, model.by_day(given))
  if measurements.size < 4 or not has_three_days(measurements) { return :too_little_data }
  prove model.are_numbers(given) and model.is_enough(given)
  prove measurements.all(m => m.height <= 0.0) == not model.has_emerged(measurements)
  prove model.has_emerged(measurements) or model.refusal(given) is some(:never_emerged)
  if measurements.all(m => m.height <= 0.0) { return :never_emerged }

  var curve = first_guess(measurements), trial = curve, damping = 0.001, steps: Size = 0
  var problem = Problem { squared_error: F64.infinity(), normal: [zeros; 3], gradient: zeros }
  last_day = measurements[measurements.size - 1].day
  prove model.refusal(given) is none
  loop {
    spec before = as_search(curve, problem, trial, damping)

    invariant steps <= max_steps and not damping.is_nan()
    invariant identical(
      model.outcome(before, measurements, steps, max_steps),
      model.fit_one(given, max_steps),
    )

    tried = problem_at(trial, measurements)
    if is_finite(trial) and tried.squared_error < problem.squared_error {
      (curve, problem) = (trial, tried)
      damping = max(damping * 0.3, 1e-9)
    } else {
      damping *= 10.0
    }

    spec after = as_search(curve, problem, next_trial(curve, problem, damping), damping)
    prove identical(after, model.stepped(before, measurements))
    proof unfold model.outcome(before, measurements, steps, max_steps)
    proof stops_alike(after, problem, steps, measurements.size, last_day)

    is_settled = is_minimum(curve, problem)
    if is_settled or damping > 1e9 or steps == max_steps {
      attempt = Attempt { curve, squared_error: problem.squared_error, steps }
      return verdict(attempt, problem, is_settled, measurements.size, last_day)
    }

    trial = moved(curve, solve(factor(problem.normal, damping), problem.gradient))
    steps += 1
  }
}

fn has_three_days(measurements: [Measurement]) -> Bool {
  claim if measurements.size >= 4 and model.are_numbers(measurements) {
    result == model.is_enough(measurements)
  }

  first = measurements.first() else return false
  second = measurements.first_where(m => m.day != first.day) else return false
  measurements.any(m => m.day != first.day and m.day != second.day)
}

fn is_finite(curve: Curve) -> Bool {
  curve.final_height.is_finite() and curve.rate.is_finite() and curve.midpoint.is_finite()
}

// The measurements have to be in order of day.
fn first_guess(measurements: [Measurement]) -> Curve {
  require measurements.size >= 4
  claim identical(result, model.guess(measurements))

  var peak = 0.0, total = 0.0, squares = 0.0, moment = 0.0
  for rank, m in measurements {
    invariant identical(
      model.Totals { peak, total, squares, moment },
      model.totals(measurements, rank),
    )

    if m.height > peak { peak = m.height }
    total += m.height
    squares += m.height * m.height
    moment += m.height * F64(rank)
  }

  last = measurements.size - 1
  grown = total / peak
  width = (grown - squares / (peak * peak)).clamp(0.5, F64(measurements.size) / 4.0)
  is_falling = moment < total * F64(last) / 2.0
  middle = if is_falling { grown - 0.5 } else { F64(measurements.size) - 0.5 - grown }
  early = (middle - 2.0 * width).to_int_clamped(0, last - 1)
  late = (middle + 2.0 * width + 1.0).to_int_clamped(early + 1, last)
  (from, to) = if measurements[early].day < measurements[late].day {
    (early, late)
  } else {
    (0, last)
  }

  spacing = (measurements[to].day - measurements[from].day) / F64(to - from)
  before = middle.to_int_clamped(0, last - 1)
  gap = measurements[before + 1].day - measurements[before].day
  Curve {
    final_height: peak,
    rate: (if is_falling { -1.0 } else { 1.0 }) / (width * spacing),
    midpoint: measurements[before].day + gap * (middle - F64(before)).clamp(0.0, 1.0),
  }
}

// 1 / (1 + e^-x)
inline fn logistic(x: F64) -> F64 {
  rounder = 6755399441055744.0 + 1023.0
  rounded = x.mul_add(-1.4426950408889634, rounder)
  rest = (rounded - rounder).mul_add(0.6931471805599453, x)
  square = rest * rest
  even = (square + 840.0).mul_add(square, 75600.0).mul_add(square, 665280.0)
  odd = square.mul_add(42.0, 10080.0).mul_add(square, 332640.0)
  rising = odd.mul_add(rest, even)
  falling = odd.mul_add(-rest, even)
  rising / falling.mul_add(F64.from_bits(rounded.bits() <<% 52), rising)
}

fn problem_at(curve: Curve, measurements: [Measurement]) -> Problem {
  claim identical(result.sums(), model.sums_at(curve, measurements, measurements.size))

  var squared_error = 0.0, normal = [zeros; 3], gradient = zeros
  for m in measurements {
    proof curves_alike(curve, m.day)
    x = (curve.rate * (m.day - curve.midpoint)).clamp(-300.0, 300.0)
    share = logistic(x)
    slope = share.mul_add(-share, share)
    residual = share.mul_add(-curve.final_height, m.height)
    derivatives = [share, slope * x, slope]

    squared_error = residual.mul_add(residual, squared_error)
    for i in 0..3 {
      gradient[i] = derivatives[i].mul_add(residual, gradient[i])
      for j in 0..=i {
        normal[i][j] = derivatives[i].mul_add(derivatives[j], normal[i][j])
      }
    }
  }

  Problem { squared_error, normal, gradient }
}

fn moved(curve: Curve, step: Vector) -> Curve {
  Curve {
    final_height: curve.final_height + step[0],
    rate: curve.rate + curve.rate * (step[1] / curve.final_height).clamp(-0.5, 1.0),
    midpoint: curve.midpoint - (step[2] / curve.final_height).clamp(-2.0, 2.0) / curve.rate,
  }
}

// Factors the matrix, with its diagonal multiplied by 1 + damping. It reads the lower half.
fn factor(matrix: Matrix, damping: F64) -> Factors {
  var lower = [zeros; 3], inverse_pivots = zeros
  for i in 0..3 {
    var row = matrix[i]
    row[i] *= 1.0 + damping
    for j in 0..=i {
      for k in 0..j { row[j] -= row[k] * lower[j][k] }
      if j < i { lower[i][j] = row[j] * inverse_pivots[j] }
    }

    inverse_pivots[i] = 1.0 / row[i]
  }

  Factors { lower, inverse_pivots }
}

fn is_positive_definite(factors: Factors) -> Bool {
  factors.inverse_pivots.all(inverse => 0.0 < inverse < F64.infinity())
}

// Solves L * result = right.
fn forward(factors: Factors, right: Vector) -> Vector {
  var solved = right
  for i in 0..3 {
    for k in 0..i { solved[i] -= factors.lower[i][k] * solved[k] }
  }

  solved
}

fn solve(factors: Factors, right: Vector) -> Vector {
  var solved = forward(factors, right)
  for i in reverse 0..3 {
    solved[i] *= factors.inverse_pivots[i]
    for k in i + 1..3 { solved[i] -= factors.lower[k][i] * solved[k] }
  }

  solved
}

// v' * inverse(matrix) * v
fn inverse_form(factors: Factors, v: Vector) -> F64 {
  var total = 0.0
  for i, part in forward(factors, v) { total += part * part * factors.inverse_pivots[i] }
  total
}

// Whether even an undamped step would gain next to nothing.
fn is_minimum(curve: Curve, problem: Problem) -> Bool {
  factors = factor(problem.normal, 0.0)
  resolution = 1e-9 * curve.final_height
  negligible = 1e-8 * problem.squared_error + resolution * resolution
  is_positive_definite(factors) and inverse_form(factors, problem.gradient) < negligible
}

fn verdict(
  attempt: Attempt,
  problem: Problem,
  is_settled: Bool,
  count: Size,
  last_day: F64,
) -> Fit {
  factors = factor(problem.normal, 0.0)
  spreads = [
    inverse_form(factors, [1.0, 0.0, 0.0]),
    inverse_form(factors, [0.0, 1.0, 0.0]),
    inverse_form(factors, [0.0, 0.0, 1.0]),
  ]

  if not (is_positive_definite(factors) and spreads.all(spread => spread < 1e12)) {
    return :undetermined(attempt)
  }

  if not is_settled { return :unsettled(attempt) }

  curve = attempt.curve
  if not (curve.final_height > 0.0 and curve.rate > 0.0) { return :not_growing(attempt) }

  noise = (attempt.squared_error / F64(count - 3)).sqrt()
  errors = StandardErrors {
    final_height: noise * spreads[0].sqrt(),
    rate: noise * spreads[1].sqrt() / curve.final_height * curve.rate,
    midpoint: noise * spreads[2].sqrt() / curve.final_height / curve.rate,
  }

  if not (errors.final_height.is_finite()
      and errors.rate.is_finite()
      and errors.midpoint.is_finite()) {
    return :undetermined(attempt)
  }

  if not (curve.midpoint + 2.0 * errors.midpoint <= last_day and 4.0 * errors.rate <= curve.rate) {
    return :inconclusive(attempt)
  }

  :settled(attempt, errors)
}
