// What a caller can rely on from `fit`.

part of proved

pub proof fn company_changes_nothing(
  batch: [List<Measurement>],
  i: Size,
  other: [List<Measurement>],
  j: Size,
  max_steps: Size,
) {
  require i < batch.size, j < other.size, identical(batch[i], other[j])
  claim identical(fit(batch, max_steps)[i], fit(other, max_steps)[j])
}

// A seedling is refused for the first reason that applies, and otherwise it's searched.
pub proof fn refusals_are_exact(batch: [List<Measurement>], i: Size, max_steps: Size) {
  require i < batch.size

  (given, one) = (batch[i], fit(batch, max_steps)[i])
  claim (one is :not_finite(_)) == not are_numbers(given)
  claim (one is :too_little_data) == (are_numbers(given) and not is_enough(given))
  claim (one is :never_emerged)
    == (are_numbers(given) and is_enough(given) and not has_emerged(given))
  claim if one is :not_finite(index) {
    0 <= index < given.size and not is_number(given[index]) and are_numbers(given[..index])
  }

  searched_or_refused(given, max_steps)
}

// A curve comes with its own error on its own seedling, unless no trial could be accepted at all.
pub proof fn attempts_are_truthful(batch: [List<Measurement>], i: Size, max_steps: Size) {
  require i < batch.size

  one = fit(batch, max_steps)[i]
  claim if one.attempt() is some(found) { 0 <= found.steps <= max_steps }
  claim if one.attempt() is some(found) {
    identical(found.squared_error, squared_error(found.curve, by_day(batch[i])))
      or (one is :undetermined(_) and found.squared_error == F64.infinity())
  }

  searched_or_refused(batch[i], max_steps)
}

// Error bars only go with a finite, growing curve that meets the stopping rule on its own seedling.
pub proof fn error_bars_are_earned(batch: [List<Measurement>], i: Size, max_steps: Size) {
  require i < batch.size

  one = fit(batch, max_steps)[i]
  claim if one is :settled(found, errors) {
    there = search_at(found.curve, by_day(batch[i]))
    is_enough(batch[i])
      and there.has_settled()
      and identical(errors, there.review(batch[i].size).errors)
  }

  claim if one is :settled(found, errors) {
    is_growing(found.curve) and are_sizes(errors) and found.squared_error < F64.infinity()
  }

  searched_or_refused(batch[i], max_steps)
}

// Error bars only go with measurements that show the growth, and only those that don't are called
// inconclusive.
pub proof fn error_bars_need_growth(batch: [List<Measurement>], i: Size, max_steps: Size) {
  require i < batch.size

  one = fit(batch, max_steps)[i]
  claim if one is :settled(found, errors) { shows_growth(found.curve, errors, batch[i]) }
  claim if one is :inconclusive(found) {
    review = search_at(found.curve, by_day(batch[i])).review(batch[i].size)
    not shows_growth(found.curve, review.errors, batch[i])
  }

  searched_or_refused(batch[i], max_steps)

  // The mark is judged on the sorted measurements, which have the same days.
  prove if one is :settled(found, errors) { shows_growth(found.curve, errors, by_day(batch[i])) }
}

// A search gets the first mark that applies, so a good fit is never denied its error bars. One that
// could accept no trial has no equations to be judged by, and is undetermined.
pub proof fn marks_are_exact(batch: [List<Measurement>], i: Size, max_steps: Size) {
  require i < batch.size

  one = fit(batch, max_steps)[i]
  claim if one.attempt() is some(found) {
    if found.squared_error == F64.infinity() {
      one is :undetermined(_)
    } else {
      is_first_mark(one, found.curve, by_day(batch[i]))
    }
  }

  searched_or_refused(batch[i], max_steps)
}

// No accepted step makes a fit worse, so nor does a longer search.
pub proof fn more_steps_never_hurt(batch: [List<Measurement>], i: Size, fewer: Size, more: Size) {
  require i < batch.size, fewer <= more
  claim if fit(batch, fewer)[i].attempt() is some(earlier) {
    fit(batch, more)[i].attempt() is some(later) and later.squared_error <= earlier.squared_error
  }

  longer_fit_is_no_worse(batch[i], fewer, more)
}

pub proof fn only_robust_fits_are_erratic(batch: [List<Measurement>], i: Size, max_steps: Size) {
  require i < batch.size
  claim fit(batch, max_steps)[i] is not :erratic(_)

  never_erratic(batch[i], max_steps)
}
