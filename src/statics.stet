// The stress that given forces put in a leaf. It's for claims only, and is written from the leaves'
// measurements, apart from the solver, so that one slip can't change both.
import ./car { Car, Ride }
import ./cutting { Cut }
import ./leaves { Leaf }

// What presses on a spring: the axle's load in kilograms, and the force in newtons with which each
// lower leaf's tip pushes on the leaf above.
pub spec data Loading { axle_load: F64, contacts: List<F64> }

pub spec fn unloaded(car: Car, pile: [Leaf], cuts: [Cut]) -> Loading {
  Loading { axle_load: 0.0, contacts: car.clamped(pile, cuts).contact_forces() }
}

pub spec fn parked(car: Car, ride: Ride) -> Loading {
  Loading { axle_load: car.load, contacts: ride.contact_forces }
}

pub spec fn fully_loaded(car: Car, ride: Ride) -> Loading {
  Loading { axle_load: car.full_load, contacts: ride.full_contact_forces }
}

// The greatest stress in the leaf at this place in the stack, counting from the top. The leaf is
// pushed down at its own tip and up at the next leaf's, and its bending moment is linear in
// between, so only the clamp's edge and that next tip matter.
pub spec fn stress(car: Car, pile: [Leaf], cuts: [Cut], loading: Loading, place: Int) -> F64 {
  opaque
  cut = cuts.get(place) else return F64.nan()
  leaf = pile.get(cut.leaf) else return F64.nan()
  down = force_on_tip(loading, place)
  tip = reach(car, cut)

  lower = cuts.get(place + 1) else return down * tip / section(leaf)
  at_clamp = down * tip - force_on_tip(loading, place + 1) * reach(car, lower)
  at_next_tip = down * (tip - reach(car, lower))
  max(at_clamp.abs(), at_next_tip) / section(leaf)
}

spec fn force_on_tip(loading: Loading, place: Int) -> F64 {
  if place == 0 {
    loading.axle_load * 9.80665 / 4.0
  } else {
    loading.contacts.get(place - 1) else F64.nan()
  }
}

pub spec fn reach(car: Car, cut: Cut) -> F64 { F64(cut.length - car.clamp_length) / 2.0 }

// The bending moment for each unit of stress.
pub spec fn section(leaf: Leaf) -> F64 { leaf.width * leaf.thickness.powi(2) / 6.0 }
