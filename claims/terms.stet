// The terms that the claims in this folder use, beside those of fitting/model.stet and
// fitting/rules.stet.

part of proved

pub spec fn is_same_but_for_erratic(robust: Fit, usual: Fit) -> Bool {
  :erratic(found) = robust else return identical(robust, usual)
  usual is :settled(same, _) | :inconclusive(same) and identical(same, found)
}

// The sum of the squared distances from a curve to the heights, with floats' rounding.
pub spec fn squared_error(curve: Curve, measurements: [Measurement]) -> F64 {
  last = measurements.last() else return 0.0
  share = logistic.share(logistic.position(last.day, curve.rate, curve.midpoint))
  distance = (-curve.final_height).mul_add(share, last.height)
  distance.mul_add(distance, squared_error(curve, measurements[..measurements.size - 1]))
}

// A search that stands at a curve, with its equations worked out afresh.
pub spec fn search_at(curve: Curve, measurements: [Measurement]) -> Search {
  Search {
    best: curve,
    sums: model.sums_at(curve, measurements, measurements.size),
    trial: curve,
    damping: 0.0,
  }
}

// Whether a fit has the one mark that its curve deserves on these measurements.
pub spec fn is_first_mark(one: Fit, curve: Curve, measurements: [Measurement]) -> Bool {
  require measurements.size >= 4

  there = search_at(curve, measurements)
  review = there.review(measurements.size)
  if not review.is_determined { return one is :undetermined(_) }
  if not there.has_settled() { return one is :unsettled(_) }
  if not is_growing(curve) { return one is :not_growing(_) }
  if not are_sizes(review.errors) { return one is :undetermined(_) }
  if not shows_growth(curve, review.errors, measurements) { return one is :inconclusive(_) }
  one is :settled(_, _)
}

// Whether a seedling was measured at least two standard errors past its midpoint, and its rate is
// known to within a quarter. The measurements may be in any order.
pub spec fn shows_growth(
  curve: Curve,
  errors: seedlings.StandardErrors,
  measurements: [Measurement],
) -> Bool {
  4.0 * errors.rate <= curve.rate
    and any m in measurements { curve.midpoint + 2.0 * errors.midpoint <= m.day }
}

pub spec fn is_growing(curve: Curve) -> Bool {
  0.0 < curve.final_height < F64.infinity()
    and 0.0 < curve.rate < F64.infinity()
    and curve.midpoint.is_finite()
}

pub spec fn are_sizes(errors: seedlings.StandardErrors) -> Bool {
  every error in [errors.final_height, errors.rate, errors.midpoint] {
    0.0 <= error < F64.infinity()
  }
}
