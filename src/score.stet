// How good a pair of springs is, for steering the search. Less is better.
import ./car { Car, Ride }
import ./leaves { Leaf }
import ./offer { Spring }
import ./shortfall { miss, overstress }

pub data Score {
  overstress: F64,        // How far the weaker side is over the limit, as a fraction of the limit.
  total_overstress: F64,  // The same for both sides together, so that easing either one counts.
  miss: F64,              // How far the pair is from the height and from matching, in millimeters.
  drawback: F64,          // What's left to choose between pairs that could both be offered.
}

pub fn Score.new(car: Car, pile: [Leaf], left: Spring, right: Spring) -> Score {
  Score {
    overstress: max(overstress(car, left), overstress(car, right)),
    total_overstress: overstress(car, left) + overstress(car, right),
    miss: miss(car, left.ride, right.ride),
    drawback: drawback(car, pile, left)
      + drawback(car, pile, right)
      + unevenness(left.ride, right.ride),
  }
}

// Safety comes first, then meeting the request, and only then taste.
pub fn Score.rank(self) -> (F64, F64, F64) { (@overstress, @miss, @drawback) }

pub fn Score.has_no_fault(self) -> Bool { @overstress == 0.0 and @miss == 0.0 }

// One number that trades the three off, so that a search can cross bad pairs to reach good ones.
pub fn Score.blend(self, taste: F64) -> F64 {
  12.0 * @total_overstress + 0.05 * @miss + taste * @drawback
}

// These weights are a matter of taste. One more leaf is as bad as 2.5 mm of height, 1% of bounce,
// 2.5% of the stress limit, or five more leaves to cut. Bowing weighs heavily, or the search would
// favor stacks that only look good because the model ignores it.
fn drawback(car: Car, pile: [Leaf], spring: Spring) -> F64 {
  ride = spring.ride
  0.02 * (ride.height - car.height).abs()
    + 5.0 * (ride.bounce / car.bounce).ln().abs()
    + 2.0 * ride.peak_stress() / car.stress_limit
    + 100.0 * ride.bowing
    + 0.05 * F64(spring.cuts.size)
    + 0.01 * F64(spring.cuts.count(cut => cut.length < pile[cut.leaf].length))
}

fn unevenness(left: Ride, right: Ride) -> F64 {
  0.02 * ((left.height - right.height).abs() + (left.full_height - right.full_height).abs())
    + 5.0 * (left.bounce / right.bounce).ln().abs()
}
