// Judges the two springs that the car has by the rules for an offer.
import ./car { Car, Ride }
import ./leaves { Leaf, Side }
import ./offer { Spring }
import ./present

pub type Fault =
  | overstressed(Side)
  | too_low(Side)
  | too_high(Side)
  | parked_heights_differ
  | full_heights_differ
  | bounces_differ

pub type Verdict {
  pub readonly left: Spring,
  pub readonly right: Spring,
  pub readonly faults: List<Fault>,
}

pub fn Verdict.new(car: Car, pile: [Leaf]) -> Verdict {
  require present.misfit(car, pile, :left) is none, present.misfit(car, pile, :right) is none

  claim result.is_true_of(car, pile)

  (left, right) = (present.spring(car, pile, :left), present.spring(car, pile, :right))
  faults = own_faults(car, :left, left)
    + own_faults(car, :right, right)
    + differences(car, left.ride, right.ride)

  // No leaf is on both sides.
  prove every cut in left.cuts { offer.is_whole_leaf_of(pile, :left, cut) }
  prove every cut in right.cuts { offer.is_whole_leaf_of(pile, :right, cut) }
  prove faults.is_empty()
    == (offer.is_safe(car, left)
      and offer.is_safe(car, right)
      and offer.is_matched(car, left.ride, right.ride))
  Verdict { left, right, faults }
}

pub fn Verdict.passes(self) -> Bool { @faults.is_empty() }

// Here and in `differences`, a figure that isn't a number is a fault.
fn own_faults(car: Car, side: Side, spring: Spring) -> List<Fault> {
  var faults = List<Fault>()
  if not offer.is_safe(car, spring) { faults.push(:overstressed(side)) }
  if not car.is_near(spring.ride.height, car.height) {
    faults.push(if spring.ride.height < car.height { :too_low(side) } else { :too_high(side) })
  }

  faults
}

fn differences(car: Car, left: Ride, right: Ride) -> List<Fault> {
  var faults = List<Fault>()
  if not car.is_near(left.height, right.height) { faults.push(:parked_heights_differ) }
  if not car.is_near(left.full_height, right.full_height) { faults.push(:full_heights_differ) }
  if not offer.has_matching_bounce(left, right) { faults.push(:bounces_differ) }
  faults
}

// Its figures are those of the present springs, and it passes them just when they could be offered.
pub spec fn Verdict.is_true_of(self, car: Car, pile: [Leaf]) -> Bool {
  @left.cuts == present.cuts(pile, :left)
    and @right.cuts == present.cuts(pile, :right)
    and offer.has_own_figures(car, pile, :left, @left)
    and offer.has_own_figures(car, pile, :right, @right)
    and @passes() == offer.is_sound_pair(car, pile, @left, @right)
}
