// How far a pair is from keeping the rules for an offer's figures. It's zero for a rule that's
// kept.
import ./car { Car, Ride }
import ./offer { Spring, bounce_mismatch }

// As a fraction of the limit.
pub fn overstress(car: Car, spring: Spring) -> F64 {
  excess(spring.worst_stress(), car.stress_limit) / car.stress_limit
}

pub fn miss(car: Car, left: Ride, right: Ride) -> F64 { misses(car, left, right).sum() }

// How far the pair is from keeping each rule for its heights and bounce. A percent of difference in
// bounce counts as a millimeter.
pub fn misses(car: Car, left: Ride, right: Ride) -> [F64; 5] {
  lower_bounce = min(left.bounce, right.bounce)
  [
    excess(left.height - car.height, car.leeway()),
    excess(right.height - car.height, car.leeway()),
    excess(left.height - right.height, car.leeway()),
    excess(left.full_height - right.full_height, car.leeway()),
    100.0 * excess(left.bounce - right.bounce, bounce_mismatch * lower_bounce) / lower_bounce,
  ]
}

fn excess(amount: F64, allowed: F64) -> F64 { max(amount.abs() - allowed, 0.0) }
