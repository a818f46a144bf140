// What a member is told when there's no pair to offer.
import ./car { Car, Ride }
import ./decimals { Places, figure }
import ./leaves { Leaf }
import ./search { NoPair }
import ./top_leaves { needs_eyes, shackle_play }

// This names no leaves or cuts, so that a pair that was refused can't be built from it.
pub fn no_pair(car: Car, pile: [Leaf], reason: NoPair) -> Text {
  match reason {
    :kept_too_weak(side, stress) => "the {side.name} spring reaches {stress.ceil()} MPa"
    :no_top_leaves if needs_eyes(pile) =>
      "each side needs a leaf with eyes that's within {shackle_play} mm of the {car.span} mm span"
    :no_top_leaves => "each side needs a leaf that's at least as long as the {car.span} mm span"
    :tops_within_clamp =>
      "each side needs a top leaf that's longer than the {car.clamp_length} mm clamp"
    :too_weak(stress) =>
      "no pair was found that stays within {car.stress_limit} MPa up to full load.\n"
        + "The strongest reaches {stress.ceil()} MPa."
    :no_match(left, right) => {
      places = decimals.for_refusal(car, left.ride, right.ride)
      "no safe, matched pair was found that stands at {car.height} +/- {car.tolerance} mm.\n"
        + "The nearest safe pair has\n"
        + "  one side at {stance(left.ride, places)}\n"
        + "  the other at {stance(right.ride, places)}"
    }
  }
}

// Why no span could be chosen, when none was given.
pub fn no_span(pile: [Leaf]) -> Text {
  if needs_eyes(pile) {
    "each side needs a leaf with eyes, and no two are within {shackle_play} mm of each other.\n"
      + "If two are within {shackle_play} mm of the car's span, give it by --span."
  } else {
    "a pair needs at least two leaves"
  }
}

fn stance(ride: Ride, places: Places) -> Text {
  "{figure(ride.height, places.height)} mm parked, "
    + "{figure(ride.full_height, places.height)} mm at full load "
    + "and {figure(ride.bounce, places.bounce)} Hz"
}
