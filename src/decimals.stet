// How many decimals a figure is printed with. A reader compares it with its limit, so it gets more
// than usual where rounding would mislead.
import ./car { Car, Ride, hair }
import ./offer { Spring }
import ./present { Correction, most_correction }
import ./shortfall

pub data Places { height: Int, bounce: Int, stress: Int }

pub const usual = Places { height: 1, bounce: 2, stress: 0 }

// No figure gets more than this many decimals beyond its usual ones.
const most_extra_places = 9

// The usual ones, or more where rounding would carry any figure across its limit, either way.
pub fn for_sheet(car: Car, left: Spring, right: Spring) -> Places {
  rules_kept = shortfall.misses(car, left.ride, right.ride).map(miss => miss == 0.0)
  for_rides = fewest(places => {
    misses = shortfall.misses(car, rounded(left.ride, places), rounded(right.ride, places))
    misses.map(miss => miss < hair) == rules_kept
  })

  stresses = left.ride.peak_stresses
    + right.ride.peak_stresses
    + [left.touching_stress, right.touching_stress]
  for_stresses = fewest(places => {
    stresses.all(
      exact => (exact.round_to(places.stress) <= car.stress_limit) == (exact <= car.stress_limit)
    )
  })

  Places { ..for_rides, stress: for_stresses.stress }
}

// A refusal only has to show that its pair fails.
pub fn for_refusal(car: Car, left: Ride, right: Ride) -> Places {
  fewest(places => shortfall.miss(car, rounded(left, places), rounded(right, places)) >= hair)
}

// Enough to show that the model's height is too far from the measured one.
pub fn for_doubtful(correction: Correction) -> Places {
  fewest(places => {
    amount = correction.measured - correction.modeled.round_to(places.height)
    amount.abs() > most_correction + hair
  })
}

fn fewest(is_enough: fn(Places) -> Bool) -> Places {
  for extra in 0..most_extra_places {
    if is_enough(usual_plus(extra)) { return usual_plus(extra) }
  }

  usual_plus(most_extra_places)
}

fn usual_plus(extra: Int) -> Places {
  Places {
    height: usual.height + extra,
    bounce: usual.bounce + extra,
    stress: usual.stress + extra,
  }
}

fn rounded(ride: Ride, places: Places) -> Ride {
  Ride {
    ..ride,
    height: ride.height.round_to(places.height),
    full_height: ride.full_height.round_to(places.height),
    bounce: ride.bounce.round_to(places.bounce),
  }
}

// Near a tie, `to_fixed` alone can round the other way from `round_to`, which chose the places.
pub fn figure(amount: F64, places: Int) -> Text { amount.round_to(places).to_fixed(places) }
