// What a member is told when a kept or checked spring, or its measurement, can't be right.
import ./car { Car }
import ./cutting { Cut }
import ./decimals { figure }
import ./leaves { Leaf, Side }
import ./offer { least_reach }
import ./present { Correction, Misfit, most_correction }
import ./top_leaves { shackle_play }

// What's wrong with the spring that's on this side of the car.
pub fn misfit(car: Car, pile: [Leaf], side: Side, reason: Misfit) -> Text {
  problem = match reason {
    :no_leaves => return no_leaves(side)
    :too_many_leaves(count) => "{count} leaves, but --max-leaves is {car.max_leaves}"
    :same_length(upper, lower) =>
      "two leaves of the same length: {named(pile, upper)} and {named(pile, lower)}"
    :eyes_below_top(cut) => "a leaf with eyes below its top leaf: {named(pile, cut)}"
    :top_without_eyes(top) =>
      "a top leaf with no eyes, though the list has leaves with eyes: {named(pile, top)}"
    :top_off_span(top) if pile[top.leaf].has_eyes =>
      "a top leaf that isn't within {shackle_play} mm of the {car.span} mm span: {named(pile, top)}"
    :top_off_span(top) => "a top leaf that isn't exactly the {car.span} mm span: {named(pile, top)}"
    :top_within_clamp(top) =>
      "a top leaf that's no longer than the {car.clamp_length} mm clamp: {named(pile, top)}"
    :stub(cut) => "a leaf that sticks out of the {car.clamp_length} mm clamp "
      + "by less than {least_reach} mm at each end: {named(pile, cut)}"
  }

  "the {side.name} spring has {problem}"
}

pub fn no_leaves(side: Side) -> Text {
  "the {side.name} spring has no leaves in the list's side column"
}

pub fn doubtful_measurement(side: Side, doubted: Correction) -> Text {
  places = decimals.for_doubtful(doubted)
  "the {side.name} spring measures {doubted.measured} mm, "
    + "but stands at {figure(doubted.modeled, places.height)} mm in the model. "
    + "That's a correction of over {most_correction} mm, so the load or a measurement must be wrong"
}

fn named(pile: [Leaf], cut: Cut) -> Text { "{pile[cut.leaf].name} ({cut.length} mm)" }
