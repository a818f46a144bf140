// What the member asks of the springs, and how a stack would ride on that car.
import math { tau }
import ./cutting { Cut }
import ./leaves { Leaf, Length, Side }
import ./stack { Stack, Strip }
import ./statics { Loading }
import ./touching

const gravity = 9.80665

// A float is less than this off the decimal that it stands for.
pub const hair = 1e-11

pub type Kilograms = F64 where 1.0 <= it <= 50_000.0, "must be from 1 to 50000 kg"
pub type Height = F64 where -1000.0 <= it <= 1000.0, "must be from -1000 to 1000 mm"
pub type Tolerance = F64 where 0.1 <= it <= 1000.0, "must be from 0.1 to 1000 mm"
pub type Stress = F64 where 10.0 <= it <= 3000.0, "must be from 10 to 3000 MPa"
pub type Hertz = F64 where 0.5 <= it <= 10.0, "must be from 0.5 to 10 Hz"
pub type ClampLength = Int where 0 <= it <= 500, "must be a whole number of mm from 0 to 500"
pub type LeafCount = Int where 1 <= it <= 30, "must be from 1 to 30"
pub type AddedCount = Int where 0 <= it <= 29, "must be from 0 to 29"

pub type Keep = left | right | both

pub fn Keep.has(self, side: Side) -> Bool {
  match self {
    :left => side == :left
    :right => side == :right
    :both => true
  }
}

// Loads are for the whole axle.
pub data Car {
  load: Kilograms,
  full_load: F64,
  height: Height,
  tolerance: Tolerance,
  stress_limit: Stress,
  bounce: Hertz,
  span: Length,
  clamp_length: ClampLength,
  max_leaves: LeafCount,
  keep: Keep? = none,             // Which of the present springs stay.
  most_added: AddedCount = 0,     // How many leaves each of those may gain.
  measured_left: Height? = none,  // The present spring's arch on the parked car.
  measured_right: Height? = none,
} where load <= full_load

pub fn Car.is_kept(self, side: Side) -> Bool {
  claim result == (@keep == :both or (@keep, side) is (some(:left), :left) | (some(:right), :right))

  @keep is some(keep) and keep.has(side)
}

pub fn Car.measured(self, side: Side) -> Height? {
  match side {
    :left => @measured_left
    :right => @measured_right
  }
}

pub fn Car.is_measured(self) -> Bool { @measured_left is not none or @measured_right is not none }

// Whether two heights are within the tolerance of each other.
pub fn Car.is_near(self, one: F64, other: F64) -> Bool { (one - other).abs() <= @leeway() }

// Measured heights can be exactly the tolerance apart, and in binary 65.4 - 60.4 is over 5.
pub fn Car.leeway(self) -> F64 {
  if @is_measured() { @tolerance + hair } else { @tolerance }
}

pub data Ride {
  height: F64,
  full_height: F64,
  bounce: F64,                // In hertz, at the parked load.
  peak_stresses: List<F64>,   // For each leaf, at any load up to the full one.
  contact_forces: List<F64>,  // For each leaf below the top one, at the parked load.
  full_contact_forces: List<F64>,
  bowing: F64,  // At full load. See Stack.bowing.
}

// The cuts are listed from the top down.
pub fn Car.ride(self, pile: [Leaf], cuts: [Cut]) -> Ride {
  claim result.peak_stresses.size == cuts.size
  claim every force in result.contact_forces { force >= 0.0 }
  claim every force in result.full_contact_forces { force >= 0.0 }

  // Each leaf's peak is at least its stress with no load, when parked, and at full load.
  claim @covers_stresses(result, pile, cuts, statics.unloaded(self, pile, cuts))
  claim @covers_stresses(result, pile, cuts, statics.parked(self, result))
  claim @covers_stresses(result, pile, cuts, statics.fully_loaded(self, result))

  var spring = @clamped(pile, cuts)
  proof stresses_follow_statics(self, pile, cuts, spring, 0.0)
  spring.load_to(force_on_each_end(@load))
  proof stresses_follow_statics(self, pile, cuts, spring, @load)
  height = spring.height()
  contact_forces = spring.contact_forces()

  newtons_per_meter = spring.rate() * 1000.0
  bounce = (newtons_per_meter / (@load / 2.0)).sqrt() / tau

  spring.load_to(force_on_each_end(@full_load))
  proof stresses_follow_statics(self, pile, cuts, spring, @full_load)
  Ride {
    height,
    full_height: spring.height(),
    bounce,
    peak_stresses: spring.peak_stresses,
    contact_forces,
    full_contact_forces: spring.contact_forces(),
    bowing: spring.bowing(),
  }
}

// The spring on the bench, with its clamp tightened and no load.
pub fn Car.clamped(self, pile: [Leaf], cuts: [Cut]) -> Stack {
  claim @is_built_from(result, pile, cuts) and identical(result.load, 0.0)
  claim result.peaks_are_up_to_date()

  Stack.clamped(@strips(pile, cuts))
}

// The greatest stress in any leaf if the leaves can touch anywhere, at full load, parked or with no
// load. It takes far longer to work out than a ride does.
pub fn Car.touching_stress(self, pile: [Leaf], cuts: [Cut]) -> F64 {
  @solve_touching(pile, cuts).stress
}

// That stress, and the work that it took.
pub fn Car.solve_touching(self, pile: [Leaf], cuts: [Cut]) -> touching.Solution {
  loads = [@full_load, @load, 0.0].map(axle_load => force_on_each_end(axle_load))
  touching.solve(@strips(pile, cuts), loads)
}

fn Car.strips(self, pile: [Leaf], cuts: [Cut]) -> List<Strip> {
  cuts.map(cut => Strip(pile[cut.leaf], cut.length, @clamp_length))
}

// An axle has two springs, and each spring has two ends.
fn force_on_each_end(axle_load: F64) -> F64 { axle_load * gravity / 4.0 }

pub fn Ride.peak_stress(self) -> F64 { @peak_stresses.max() else panic("a stack has a leaf") }

// The terms that the claims use.

spec fn Car.covers_stresses(self, ride: Ride, pile: [Leaf], cuts: [Cut], loading: Loading) -> Bool {
  every place, peak in ride.peak_stresses {
    stack.covers(peak, statics.stress(self, pile, cuts, loading, place))
  }
}

spec fn Car.is_built_from(self, spring: Stack, pile: [Leaf], cuts: [Cut]) -> Bool {
  spring.strips().size == cuts.size and every place, cut in cuts {
    cut.leaf < pile.size
      and identical(spring.strips()[place].reach, statics.reach(self, cut))
      and identical(spring.strips()[place].section, statics.section(pile[cut.leaf]))
  }
}

proof fn stresses_follow_statics(
  car: Car,
  pile: [Leaf],
  cuts: [Cut],
  spring: Stack,
  axle_load: F64,
) {
  require car.is_built_from(spring, pile, cuts),
    identical(spring.load, force_on_each_end(axle_load))

  spec loading = Loading { axle_load, contacts: spring.contact_forces() }
  claim every place, stress in spring.stresses() {
    identical(stress, statics.stress(car, pile, cuts, loading, place))
  }
}
