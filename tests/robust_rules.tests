// The tests' own statement of `fit_robustly`'s rules, with a function for each. The fits that they
// expect come from the plain version. Only `expect_search_stands` calls any of the fast code.

import random
import seedlings { Curve, Fit, Measurement, RobustFit }
import ../bench/exact { fingerprint }
import ../fitting/outliers
import ../fitting/plain
import ../fitting/trusted { TrustedDays }
import ./readings { any_misread, any_tolerance }

// The arguments of a call, apart from its seedlings.
pub data Call { tolerance: F64, max_steps: Size = 100, trusted_days: List<F64> = [] }

pub fn is_usable(m: Measurement) -> Bool { m.day.is_finite() and m.height.is_finite() }

fn Call.is_within(self, m: Measurement, curve: Curve) -> Bool {
  (m.height - curve.height_at(m.day)).abs() <= @tolerance
}

fn Call.plain_fit(self, readings: [Measurement]) -> Fit {
  plain.fit([copy readings], @max_steps)[0]
}

// Checks one seedling's result by every rule that applies to it.
pub fn expect_allowed(one: RobustFit, given: [Measurement], call: Call) {
  expect_positions_ascend(one, given)
  expect kept(one, given).all(is_usable)

  usable = given.filter(is_usable)
  first = call.plain_fit(usable)
  blamed = one.set_aside.map(i => given[i]).filter(is_usable)
  if not leaves_some_out(first, usable, call) {
    expect blamed.is_empty() and fingerprint(one.fit) == fingerprint(first)
    return
  }

  if blamed.is_empty() {
    expect_marked(one.fit, first)
  } else {
    expect_set_qualifies(one.fit, kept(one, given), blamed, call)
  }

  culprits = culprits_fits(usable, call)
  expect_culprits_heeded(one.fit, blamed, culprits)
  expect_search_stands(one.fit, usable, culprits, call)
}

fn kept(one: RobustFit, given: [Measurement]) -> List<Measurement> {
  List.filled_by(given.size, i => i).filter(i => not one.set_aside.has(i)).map(i => given[i])
}

fn leaves_some_out(fit: Fit, usable: [Measurement], call: Call) -> Bool {
  fit.attempt() is some(found) and not usable.all(m => call.is_within(m, found.curve))
}

fn expect_positions_ascend(one: RobustFit, given: [Measurement]) {
  expect one.set_aside == List.filled_by(given.size, i => i).filter(i => one.set_aside.has(i))
}

// If a reading that's out of tolerance stays, settled or inconclusive becomes erratic.
fn expect_marked(fit: Fit, first: Fit) {
  expected: Fit = if first is :settled(found, _) | :inconclusive(found) {
    :erratic(found)
  } else {
    first
  }

  expect fingerprint(fit) == fingerprint(expected)
}

// Up to one in five of eight or more may go, if the rest settle on a curve that misses just those.
fn expect_set_qualifies(fit: Fit, rest: [Measurement], blamed: [Measurement], call: Call) {
  count = rest.size + blamed.size
  expect count >= 8 and 5 * blamed.size <= count
  expect fingerprint(fit) == fingerprint(call.plain_fit(rest))
  expect fit is :settled(found, _)
    and rest.all(m => call.is_within(m, found.curve))
    and not blamed.any(m => call.is_within(m, found.curve))
}

// The fit that each lone culprit gives, where the rule on them applies.
fn culprits_fits(usable: [Measurement], call: Call) -> List<Fit> {
  var fits = List<Fit>()
  if not (8 <= usable.size <= 200) { return fits }

  for k, suspect in usable {
    others = usable[..k] + usable[k + 1..]
    fit = call.plain_fit(others)
    if fit is :settled(found, _) | :inconclusive(found)
        and not call.trusted_days.has(suspect.day)
        and not call.is_within(suspect, found.curve)
        and others.all(m => call.is_within(m, found.curve)) {
      fits.push(fit)
    }
  }

  fits
}

// A lone culprit whose fit is settled goes by itself. If all are inconclusive, no reading goes.
fn expect_culprits_heeded(fit: Fit, blamed: [Measurement], culprits: [Fit]) {
  settled = culprits.filter(culprit => culprit is :settled(_, _)).map(fingerprint)
  if not settled.is_empty() {
    expect blamed.size == 1 and settled.has(fingerprint(fit))
  } else if not culprits.is_empty() {
    expect blamed.is_empty()
  }
}

// The search for a set has the last word if there's no lone culprit, or if it blames just one
// reading. No rule says which set it finds, so this asks the real search.
fn expect_search_stands(fit: Fit, usable: [Measurement], culprits: [Fit], call: Call) {
  trusted = TrustedDays(call.trusted_days)
  searched = outliers.find_set(usable, call.tolerance, call.max_steps, trusted) else return
  :settled(found, _) = searched else panic("it should settle")
  if culprits.is_empty() or usable.count(m => not call.is_within(m, found.curve)) == 1 {
    expect fingerprint(fit) == fingerprint(searched)
  }
}

test "any seedling gets a result that the rules allow" (seed: u32, max_steps: u8) {
  var rng = random.new(seed)
  tolerance = any_tolerance(edit rng)
  batch = List.filled_by(4, _ => any_misread(edit rng))
  results = seedlings.fit_robustly(batch, tolerance, max_steps)

  expect results.size == batch.size
  for i, given in batch {
    expect_allowed(results[i], given, Call { tolerance, max_steps })
  }
}
