// The sheet that a member takes to the workshop, or the reason why there isn't one.
import unicode
import ./car { Car, Ride, shackle_play }
import ./leaves { Leaf }
import ./offer { Offer, Spring }
import ./search { NoPair }

// A bounce that's further than this fraction from the wanted one gets a remark.
const noticeable_bounce = 0.15

pub fn sheet(car: Car, pile: [Leaf], pair: Offer) -> Text {
  loads = "{car.load.to_fixed(0)} kg parked and {car.full_load.to_fixed(0)} kg at full load"
  "A pair with a span of {car.span} mm, for an axle that carries {loads}.\n\n"
    + summary(car, pair.left.ride, pair.right.ride)
    + bounce_remark(car, pair.left.ride, pair.right.ride)
    + "\nLeft spring, from the top down\n{cutting_list(pile, pair.left)}"
    + "\nRight spring, from the top down\n{cutting_list(pile, pair.right)}"
}

fn summary(car: Car, left: Ride, right: Ride) -> Text {
  rows: List<List<Text>> = [
    ["", "Left", "Right", "Wanted"],
    [
      "Height parked (mm)",
      left.height.to_fixed(1),
      right.height.to_fixed(1),
      "{car.height} +/- {car.tolerance}",
    ],
    ["Height at full load (mm)", left.full_height.to_fixed(1), right.full_height.to_fixed(1)],
    ["Bounce (Hz)", left.bounce.to_fixed(2), right.bounce.to_fixed(2), "near {car.bounce}"],
    [
      "Peak stress (MPa)",
      left.peak_stress().to_fixed(0),
      right.peak_stress().to_fixed(0),
      "at most {car.stress_limit}",
    ],
  ]

  unicode.format_table(rows, [:left, :right, :right])
}

fn bounce_remark(car: Car, left: Ride, right: Ride) -> Text {
  ratio = (left.bounce + right.bounce) / 2.0 / car.bounce
  if (ratio - 1.0).abs() <= noticeable_bounce { return "" }
  "\nThis pair rides noticeably {if ratio > 1.0 { "harder" } else { "softer" }} than you wanted.\n"
}

fn cutting_list(pile: [Leaf], spring: Spring) -> Text {
  var rows: List<List<Text>> = [
    ["Leaf", "Thickness", "Length", "Off each end", "Peak stress", "Tip parked", "Tip full"],
  ]

  for i, cut in spring.cuts {
    leaf = pile[cut.leaf]
    waste = leaf.length - cut.length
    var row: List<Text> = [
      leaf.name,
      "{leaf.thickness} mm",
      "{cut.length} mm",
      if waste == 0 { "whole" } else { "{F64(waste) / 2.0} mm" },
      "{spring.ride.peak_stresses[i].to_fixed(0)} MPa",
    ]

    if i > 0 {
      row.push(contact(spring.ride.contact_forces[i - 1]))
      row.push(contact(spring.ride.full_contact_forces[i - 1]))
    }

    rows.push(row)
  }

  unicode.format_table(rows, [:left, :right, :right, :right, :right, :right, :right])
}

fn contact(force: F64) -> Text {
  if force > 0.0 { "{force.to_fixed(0)} N" } else { "clear" }
}

// This names no leaves or cuts, so that a pair that was refused can't be built from it.
pub fn refusal(car: Car, pile: [Leaf], reason: NoPair) -> Text {
  match reason {
    :no_top_leaves if pile.any(leaf => leaf.has_eyes) =>
      "each side needs a leaf with eyes that's within {shackle_play} mm of the {car.span} mm span"
    :no_top_leaves => "each side needs a leaf that's at least as long as the {car.span} mm span"
    :too_weak(stress) =>
      "no pair was found that stays within {car.stress_limit} MPa up to full load.\n"
        + "The strongest reaches {stress.ceil()} MPa."
    :no_match(left, right) =>
      "no safe, matched pair was found that stands at {car.height} +/- {car.tolerance} mm.\n"
        + "The nearest safe pair has\n  one side at {stance(left)}\n  the other at {stance(right)}"
  }
}

// Why no span could be chosen, when none was given.
pub fn no_span(pile: [Leaf]) -> Text {
  if pile.any(leaf => leaf.has_eyes) {
    "each side needs a leaf with eyes, and no two are within {shackle_play} mm of the same length"
  } else {
    "a pair needs at least two leaves"
  }
}

fn stance(ride: Ride) -> Text {
  "{ride.height.to_fixed(1)} mm parked, {ride.full_height.to_fixed(1)} mm at full load "
    + "and {ride.bounce.to_fixed(2)} Hz"
}
