// A fit's parameters with their error bars, to the digits that the examples give.

import seedlings { Fit }

pub fn final_height(one: Fit) -> Text {
  :settled(found, errors) = one else return "{one}"
  "{found.curve.final_height.to_fixed(1)} ± {errors.final_height.to_fixed(1)}"
}

pub fn rate(one: Fit) -> Text {
  :settled(found, errors) = one else return "{one}"
  "{found.curve.rate.to_fixed(3)} ± {errors.rate.to_fixed(3)}"
}

pub fn midpoint(one: Fit) -> Text {
  :settled(found, errors) = one else return "{one}"
  "{found.curve.midpoint.to_fixed(2)} ± {errors.midpoint.to_fixed(2)}"
}
