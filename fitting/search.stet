// The Levenberg-Marquardt rules for one seedling: which steps to accept, when to stop, and how to
// mark the result. A lane runs all but `verdict`, so they choose values and never branch.

import ../seedlings { Attempt, Curve, Fit, StandardErrors }
import ./equations { Equations, Vector }

const first_damping = 0.001
const least_damping = 1e-9

// With more damping than this, a step is too short to get anywhere.
const most_damping = 1e9

// A search has settled when an undamped step would remove less than this share of the squared
// error. With 40 measurements, that step is under a thousandth of a standard error.
const negligible_share = 1e-8

// Exact heights leave an error that's all rounding, and no share of that can be trusted. So it's
// also enough if the step would move the curve by less than this share of its final height.
const negligible_height = 1e-9

// At this variance, errors of a millionth of the final height change a parameter beyond
// recognition.
const hopeless_variance = 1e12

// Noise in the last few heights can look like the end of growth. So error bars need a measurement
// this many standard errors past the midpoint, and a rate that's this many above zero.
const midpoint_margin = 2.0
const rate_margin = 4.0

pub data Search {
  best: Curve,
  sums: Equations<F64>,  // These are at `best`.
  trial: Curve,          // The curve to evaluate next.
  damping: F64,
}

// The guess is the first trial, and any finite error beats the one that it starts with.
pub inline fn begin(guess: Curve) -> Search {
  sums = equations.empty(F64.infinity(), 0.0)
  Search { best: guess, sums, trial: guess, damping: first_damping }
}

// Accepts or rejects the trial, given the sums at it, and proposes the next one.
pub inline fn Search.advance(self, tried: Equations<F64>) -> Search {
  // The best curve and its error only change together, and only for a smaller error.
  claim if tried.squared_error < @sums.squared_error and is_finite(@trial) {
    identical(result.best, @trial) and identical(result.sums, tried)
  } else {
    identical(result.best, @best) and identical(result.sums, @sums)
  }

  // No step makes the fit worse, or loses its error to a NaN.
  claim @sums.squared_error.is_nan() or result.sums.squared_error <= @sums.squared_error

  // A failed solve needs no case of its own. Its trial is judged like any other.
  is_better = (tried.squared_error < @sums.squared_error) & is_finite(@trial)
  best = if is_better { @trial } else { @best }
  sums = if is_better { tried } else { @sums }
  eased = if @damping * 0.3 > least_damping { @damping * 0.3 } else { least_damping }
  damping = if is_better { eased } else { @damping * 10.0 }

  step = equations.factor(sums, damping).solve(equations.right_side(sums))
  Search { best, sums, trial: equations.moved(best, step), damping }
}

inline fn is_finite(curve: Curve) -> Bool {
  curve.final_height.is_finite() & curve.rate.is_finite() & curve.midpoint.is_finite()
}

// This asks about an undamped step, since heavy damping makes any step look negligible.
pub inline fn Search.has_settled(self) -> Bool {
  factors = equations.factor(@sums, 0.0)
  gain = factors.inverse_form(equations.right_side(@sums))
  resolution = negligible_height * @best.final_height
  negligible = negligible_share * @sums.squared_error + resolution * resolution
  factors.is_positive_definite() & (gain < negligible)
}

pub inline fn Search.is_stuck(self) -> Bool { @damping > most_damping }

// What a verdict needs that takes arithmetic. The errors only mean something if both are true.
pub data Review { is_determined: Bool, has_settled: Bool, errors: StandardErrors }

// Reviews a search over `count` measurements that has stopped.
pub inline fn Search.review(self, count: Size) -> Review {
  proved require count >= 4
  claim result.has_settled == @has_settled()
  claim if @best.final_height > 0.0 and @best.rate > 0.0 {
    not (result.errors.final_height < 0.0
      or result.errors.rate < 0.0
      or result.errors.midpoint < 0.0)
  }

  // The diagonal of the matrix's inverse is each unknown's variance, for noise of size 1.
  factors = equations.factor(@sums, 0.0)
  a = factors.inverse_form(Vector { a: 1.0, b: 0.0, c: 0.0 })
  b = factors.inverse_form(Vector { a: 0.0, b: 1.0, c: 0.0 })
  c = factors.inverse_form(Vector { a: 0.0, b: 0.0, c: 1.0 })
  is_determined = factors.is_positive_definite()
    & (a < hopeless_variance)
    & (b < hopeless_variance)
    & (c < hopeless_variance)

  noise = (@sums.squared_error / F64(count - 3)).sqrt()
  errors = StandardErrors {
    final_height: noise * a.sqrt(),
    rate: noise * b.sqrt() / @best.final_height * @best.rate,
    midpoint: noise * c.sqrt() / @best.final_height / @best.rate,
  }

  proof {
    variance = @sums.squared_error / F64(count - 3)
    signs_hold(variance, a, @best)
    signs_hold(variance, b, @best)
    signs_hold(variance, c, @best)
  }

  Review { is_determined, has_settled: @has_settled(), errors }
}

proof fn signs_hold(variance: F64, spread: F64, curve: Curve) {
  error = variance.sqrt() * spread.sqrt()
  share = error / curve.final_height
  claim not (error < 0.0)
  claim if curve.final_height > 0.0 and curve.rate > 0.0 {
    not (share * curve.rate < 0.0 or share / curve.rate < 0.0)
  }

  prove not (variance.sqrt() < 0.0)
}

// The result of a search that has stopped, and whose latest measurement was on `last_day`.
//
// It takes the review ready made, so that eight lanes can work theirs out together. Only the
// clauses use `_count`, the number of measurements. They need it to say that the review is this
// search's own.
pub inline fn Search.verdict(self, steps: Int, _count: Size, last_day: F64, review: Review) -> Fit {
  proved require _count >= 4, identical(review, @review(_count))

  // Error bars only go with a search that has settled, on a curve that grows, and they're finite.
  claim if result is :settled(found, errors) {
    @has_settled()
      and @review(_count).is_determined
      and identical(errors, @review(_count).errors)
      and found.curve.final_height > 0.0
      and found.curve.rate > 0.0
      and errors.final_height.is_finite()
      and errors.rate.is_finite()
      and errors.midpoint.is_finite()
  }

  // However it's marked, the result is the best curve that was found.
  claim result.attempt() is some(found)
    and identical(found.curve, @best)
    and identical(found.squared_error, @sums.squared_error)
    and found.steps == steps

  attempt = Attempt { curve: @best, squared_error: @sums.squared_error, steps }
  if not review.is_determined { return :undetermined(attempt) }
  if not review.has_settled { return :unsettled(attempt) }
  if not (@best.final_height > 0.0 and @best.rate > 0.0) { return :not_growing(attempt) }

  StandardErrors { final_height, rate, midpoint } = review.errors
  if not (final_height.is_finite() and rate.is_finite() and midpoint.is_finite()) {
    return :undetermined(attempt)
  }

  is_past_midpoint = @best.midpoint + midpoint_margin * midpoint <= last_day
  is_rate_known = rate_margin * rate <= @best.rate
  if not (is_past_midpoint and is_rate_known) { return :inconclusive(attempt) }

  :settled(attempt, review.errors)
}
