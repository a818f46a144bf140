// Judges the two springs that the car has by the rules for an offer.
import ./car { Car, Ride }
import ./leaves { Leaf, Side }
import ./offer { Spring }
import ./present

pub type Fault =
  | overstressed(Side)
  | too_low(Side)
  | too_high(Side)
  | parked_heights_differ
  | full_heights_differ
  | bounces_differ

pub type Verdict {
  pub readonly left: Spring,
  pub readonly right: Spring,
  pub readonly faults: List<Fault>,
}

pub fn Verdict.new(car: Car, pile: [Leaf]) -> Verdict {
  require present.misfit(car, pile, :left) is none, present.misfit(car, pile, :right) is none

  (left, right) = (present.spring(car, pile, :left), present.spring(car, pile, :right))
  faults = own_faults(car, :left, left)
    + own_faults(car, :right, right)
    + differences(car, left.ride, right.ride)
  Verdict { left, right, faults }
}

pub fn Verdict.passes(self) -> Bool { @faults.is_empty() }

// Here and in `differences`, a figure that isn't a number is a fault.
fn own_faults(car: Car, side: Side, spring: Spring) -> List<Fault> {
  var faults = List<Fault>()
  if not offer.is_safe(car, spring) { faults.push(:overstressed(side)) }
  if not car.is_near(spring.ride.height, car.height) {
    faults.push(if spring.ride.height < car.height { :too_low(side) } else { :too_high(side) })
  }

  faults
}

fn differences(car: Car, left: Ride, right: Ride) -> List<Fault> {
  var faults = List<Fault>()
  if not car.is_near(left.height, right.height) { faults.push(:parked_heights_differ) }
  if not car.is_near(left.full_height, right.full_height) { faults.push(:full_heights_differ) }
  if not offer.has_matching_bounce(left, right) { faults.push(:bounces_differ) }
  faults
}
