// Why a step leaves alone the results of the lanes that have stopped, and why steps run out.

part of lanes

spec fn has_advanced(
  before: Search,
  after: Search,
  tried: Equations<F64>,
  is_searching: Bool,
) -> Bool {
  if is_searching { identical(after, before.advance(tried)) } else { has_same_best(before, after) }
}

spec fn has_same_best(a: Search, b: Search) -> Bool {
  identical(a.best, b.best) and identical(a.sums, b.sums)
}

proof fn verdict_ignores_trial(a: Search, b: Search, steps: Size, count: Size) {
  require count >= 4, has_same_best(a, b)
  claim identical(model.verdict(a, steps, count), model.verdict(b, steps, count))

  prove identical(a.review(count), b.review(count))
}

proof fn fewer_trials_left(before: Lanes, after: Lanes, lane: Lane) {
  require every k in 0..width { after.trials_left_in(k) <= before.trials_left_in(k) }
  require after.trials_left_in(lane) < before.trials_left_in(lane)
  claim after.trials_left() < before.trials_left()

  unfold after.trials_left()
  unfold before.trials_left()
}
