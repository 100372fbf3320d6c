// Why the plain version's arithmetic gives the same bits as the model's, which every lane runs.

part of plain

import ../equations { Equations }
import ../logistic as fast_curve
import ../model { longest_list }
import ../search { Search }

spec fn Problem.sums(self) -> Equations<F64> {
  Equations {
    squared_error: @squared_error,
    a: @gradient[0],
    b: @gradient[1],
    c: @gradient[2],
    aa: @normal[0][0],
    ba: @normal[1][0],
    bb: @normal[1][1],
    ca: @normal[2][0],
    cb: @normal[2][1],
    cc: @normal[2][2],
  }
}

spec fn as_search(best: Curve, problem: Problem, trial: Curve, damping: F64) -> Search {
  Search { best, sums: problem.sums(), trial, damping }
}

spec fn named(v: Vector) -> equations.Vector { equations.Vector { a: v[0], b: v[1], c: v[2] } }

// The plain version screens a seedling after sorting it, and the model before.
proof fn screens_alike(given: [Measurement]) {
  require given.size <= longest_list

  sorted = model.by_day(given)
  claim if model.are_numbers(given) {
    model.are_numbers(sorted)
      and model.is_enough(sorted) == model.is_enough(given)
      and model.has_emerged(sorted) == model.has_emerged(given)
  }
}

proof fn curves_alike(curve: Curve, day: F64) {
  x = (curve.rate * (day - curve.midpoint)).clamp(-300.0, 300.0)
  claim identical(x, fast_curve.position(day, curve.rate, curve.midpoint))
  claim identical(logistic(x), fast_curve.share(x))

  if x.is_nan() {
    prove identical(x, F64.nan())
    prove F64.nan().mul_add(-1.4426950408889634, 6755399441055744.0 + 1023.0).is_nan()
  }
}

spec fn next_trial(curve: Curve, problem: Problem, damping: F64) -> Curve {
  spec sums = problem.sums()
  claim identical(
    result,
    equations.moved(curve, equations.factor(sums, damping).solve(equations.right_side(sums))),
  )

  moved(curve, solve(factor(problem.normal, damping), problem.gradient))
}

// The plain sum starts from 0, which could only change the sign of a zero, and only if a pivot were
// negative.
proof fn forms_alike(problem: Problem, v: Vector) {
  (factors, fast) = (factor(problem.normal, 0.0), equations.factor(problem.sums(), 0.0))
  claim is_positive_definite(factors) == fast.is_positive_definite()
  claim if fast.is_positive_definite() {
    identical(inverse_form(factors, v), fast.inverse_form(named(v)))
  }

  first = v[0] * v[0] * factors.inverse_pivots[0]
  prove if factors.inverse_pivots[0] > 0.0 { identical(0.0 + first, first) }
}

proof fn stops_alike(last: Search, problem: Problem, steps: Size, count: Size, last_day: F64) {
  require count >= 4, identical(last.sums, problem.sums())

  attempt = Attempt { curve: last.best, squared_error: problem.squared_error, steps }
  claim is_minimum(last.best, problem) == last.has_settled()
  claim identical(
    verdict(attempt, problem, last.has_settled(), count, last_day),
    model.verdict(last, steps, count, last_day),
  )

  forms_alike(problem, problem.gradient)
  forms_alike(problem, [1.0, 0.0, 0.0])
  forms_alike(problem, [0.0, 1.0, 0.0])
  forms_alike(problem, [0.0, 0.0, 1.0])
  unfold model.verdict(last, steps, count, last_day)
}
