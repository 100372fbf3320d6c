// Decides which seedlings share a vector, on one core.
//
// Most seedlings settle in about the same few steps, so eight newcomers are loaded, guessed and
// started together, which is far cheaper than one by one. But some need a hundred steps. So once
// half have stopped, the rest move in with the stragglers, whose lanes are refilled one at a time.

import ../seedlings { Attempt, Curve, Fit, Measurement, StandardErrors }
import ./lanes { Group, Lanes }
import ./model { Job }
import ./rows { width }
import ./screening

// A group that needs more than this is unlikely to stop together, and would leave lanes idle.
const most_steps_together = 8

// This holds each fit's place until `fit` overwrites it, and is never a result. It's all zero
// bytes, which are the quickest to fill a list with.
pub const blank = Fit.settled(
  Attempt {
    curve: Curve { final_height: 0.0, rate: 0.0, midpoint: 0.0 },
    squared_error: 0.0,
    steps: 0,
  },
  StandardErrors { final_height: 0.0, rate: 0.0, midpoint: 0.0 },
)

// Writes each seedling's fit at the same index.
pub fn fit(seedlings: [List<Measurement>], max_steps: Size, edit fits: [Fit]) {
  require fits.size == seedlings.size
  claim every i in 0..fits.size { identical(fits[i], model.fit_one(seedlings[i], max_steps)) }

  job: ProofOnly<Job> = proof_only(Job { seedlings, max_steps })
  var newcomers = Lanes.new(job), stragglers = Lanes.new(job), sorted = [List<Measurement>(); width]
  var next: Size = 0, fetched: Size = 0
  loop {
    invariant identical(newcomers.job, job), identical(stragglers.job, job)
    invariant newcomers.is_empty(), none_is_lost(job, next, fits, newcomers, stragglers)
    decreases seedlings.size - next

    group = next_group(seedlings, edit next, edit fits)
    if group.size == 0 { break }

    newcomers.begin(seedlings, group, edit sorted)
    for _ in 0..most_steps_together {
      if newcomers.searching.count_ones() <= width / 2 { break }
      prefetch(seedlings, edit fetched, next)
      newcomers.step(max_steps)
    }

    // Moving in with nobody needs no copy, which matters for a seedling that's very long.
    if stragglers.searching == 0 {
      swap(edit newcomers, edit stragglers)
    } else {
      var moving = newcomers.searching
      while moving != 0 {
        invariant moving == newcomers.searching
        invariant none_is_lost(job, next, fits, newcomers, stragglers)

        lane = rows.remove_first(edit moving)
        stragglers.step_down_to(width - 1, max_steps)
        stragglers.adopt(edit newcomers, lane)
      }
    }

    newcomers.report(edit fits)
  }

  stragglers.step_down_to(0, max_steps)
  stragglers.report(edit fits)
}

// Fits one seedling, and leaves the other lanes idle.
pub fn fit_alone(take measurements: List<Measurement>, max_steps: Size) -> Fit {
  claim identical(result, model.fit_one(measurements, max_steps))

  var fits = [blank]
  fit([measurements], max_steps, edit fits)
  fits[0]
}

// Whether each seedling before `next` has its fit, or else is in a lane.
spec fn none_is_lost(
  job: Job,
  next: Int,
  fits: [Fit],
  newcomers: Lanes,
  stragglers: Lanes,
) -> Bool {
  next <= fits.size and every i in 0..next {
    job.expects(i, fits[i]) or newcomers.has(i) or stragglers.has(i)
  }
}

// Starts loading a few of the next group's seedlings into the cache, to arrive during a step. The
// processor can't ask for many lines at once, and it follows a long seedling by itself.
fn prefetch(seedlings: [List<Measurement>], edit fetched: Size, next: Size) {
  from = max(fetched, next)
  fetched = min(min(from + 3, next + 2 * width), seedlings.size)
  for index in from..fetched {
    measurements = seedlings[index]
    for i in 0..min(measurements.size, 64) by 4 { measurements.prefetch(i) }  // Four fill a line.
  }
}

// Gathers the next seedlings that are worth a search, and marks those that it passes over.
simd fn next_group(seedlings: [List<Measurement>], edit next: Size, edit fits: [Fit]) -> Group {
  require fits.size == seedlings.size, next <= seedlings.size
  claim result.is_screened(seedlings)
  claim if result.size == 0 { next == seedlings.size } else { old next < next <= seedlings.size }
  claim every i in 0..old next { identical(fits[i], (old fits)[i]) }
  claim every i in old next..next { result.has(i) or is_marked(seedlings[i], fits[i]) }

  var group = Group {}
  while group.size < width and next < seedlings.size {
    index = next
    next += 1

    measurements = seedlings[index]
    glance = screening.glance(measurements)
    if glance is :doubtful and screening.refusal(measurements) is some(mark) {
      fits[index] = mark
      continue
    }

    is_in_order =
      glance is :in_order or (glance is :doubtful and screening.is_in_order(measurements))
    group.out_of_order |= u8(Int(not is_in_order)) << group.size
    group.indexes[group.size] = index
    group.size += 1
  }

  group
}

spec fn is_marked(measurements: [Measurement], fit: Fit) -> Bool {
  measurements.size <= model.longest_list and identical(model.refusal(measurements), some(fit))
}
