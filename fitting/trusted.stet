// The days whose readings a caller trusts.

// They're sorted, since a caller may list the time of every reading that was taken by hand.
pub type TrustedDays { days: List<F64> }

pub fn TrustedDays.new(given: [F64]) -> TrustedDays {
  TrustedDays { days: given.filter(day => day.is_finite()).sorted() }
}

pub fn TrustedDays.has(self, day: F64) -> Bool {
  at = @days.partition_point(other => other < day)
  at < @days.size and @days[at] == day
}
