// Compares the amounts that number an axis, such as "3 days" and "2 weeks".

// Time is counted in hours. Points can only be compared with points.
pub table Unit | length: Int {
  hour         | 1
  day          | 24
  week         | 7 * 24
  month        | 30 * 24
  point        | 1
}

pub data Amount { number: F64, unit: Unit? = none }

// The amounts on one scale, or none if they can't be compared. `named` has the units that their
// axis names, each once. If there's only one, a number without a unit is in it.
pub fn sizes(amounts: [Amount], named: [Unit]) -> List<F64>? {
  var found = List<F64>(), has_points = false, has_time = false
  for amount in amounts {
    if amount.unit is none and named.size > 1 and amount.number != 0.0 { return none }
    unit: Unit? = if amount.unit is none and named is [only] { only } else { amount.unit }
    if unit is some(known) {
      if known is :point { has_points = true } else { has_time = true }
    }

    found.push(amount.number * F64(unit?.length else 1))
  }

  if has_points and has_time { none } else { found }
}

// Whether one size is larger by more than a rounding error, so that 0.1 days equals 2.4 hours.
pub fn exceeds(size: F64, other: F64) -> Bool { size > other + other.abs() * 8.0 * F64.epsilon() }
