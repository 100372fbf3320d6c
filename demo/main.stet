// Fits a made-up season of 50,000 seedlings, and prints the first few fits and a tally of them all.
// Then it spoils one seedling's readings, and rescues it.

import seedlings { Fit, Measurement }
import ./made_up

table outcome(fit: Fit) -> Str {
  :settled(_, _)   => "settled"
  :unsettled(_)    => "didn't settle"
  :undetermined(_) => "undetermined"
  :not_growing(_)  => "not growing"
  :inconclusive(_) => "inconclusive"
  :erratic(_)      => "erratic"
  :never_emerged   => "never emerged"
  :too_little_data => "too little data"
  :not_finite(_)   => "bad measurement"
}

fn describe(fit: Fit) -> Text {
  :settled(found, errors) = fit else return outcome(fit)
  height = plus_or_minus(found.curve.final_height, errors.final_height, 1)
  rate = plus_or_minus(found.curve.rate, errors.rate, 3)
  midpoint = plus_or_minus(found.curve.midpoint, errors.midpoint, 2)
  "{height} mm, rate {rate} a day, half grown on day {midpoint}"
}

fn plus_or_minus(value: F64, error: F64, places: u8) -> Text {
  "{value.to_fixed(places)} ± {error.to_fixed(places)}"
}

fn show_rescue(take readings: List<Measurement>) {
  readings[8].height = F64.nan()
  readings[25].height = 0.0
  readings[39].height *= 10.0
  Console.print("seedling 0, with a NaN, a frame that reads 0 and a slipped decimal point:")
  Console.print("  fit: {describe(seedlings.fit([readings])[0])}")

  rescued = seedlings.fit_robustly([readings], tolerance: 10.0)[0]
  Console.print("  fit_robustly: {describe(rescued.fit)}")
  for position in rescued.set_aside {
    Measurement { day, height } = readings[position]
    Console.print(
      "  set aside reading {position}: {height.to_fixed(1)} mm on day {day.to_fixed(1)}"
    )
  }
}

fn main() {
  season = made_up.season(2027, 50_000)
  fits = seedlings.fit(season)

  for number, fit in fits.first_items(5) { Console.print("seedling {number}: {describe(fit)}") }

  var tally = Map<Text, Int>()
  for fit in fits { tally.increment(outcome(fit)) }
  Console.print("")
  for name, count in tally { Console.print("{count.with_commas().pad_start(6)} {name}") }

  Console.print("")
  show_rescue(season[0])
}
