// The days whose readings a caller trusts.

import ../seedlings { Measurement }
import ./rules

// They're sorted, since a caller may list the time of every reading that was taken by hand.
pub type TrustedDays { pub readonly days: List<F64> }
  claim every i, day in @days {
    day.is_finite() and every j in 0..i { @days[j] <= day }
  }

pub fn TrustedDays.new(given: [F64]) -> TrustedDays {
  claim every day: F64 {
    rules.is_listed(day, result.days) == (day.is_finite() and rules.is_listed(day, given))
  }

  TrustedDays { days: given.filter(day => day.is_finite()).sorted() }
}

pub fn TrustedDays.has(self, day: F64) -> Bool {
  claim result == rules.is_listed(day, @days)

  at = @days.partition_point(other => other < day)
  at < @days.size and @days[at] == day
}

// Most calls trust no day, and needn't look at the readings.
pub fn TrustedDays.has_any(self, readings: [Measurement]) -> Bool {
  not @days.is_empty() and readings.any(m => @has(m.day))
}
