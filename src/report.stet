// The sheet that a member takes to the workshop, with its first cuts, or with the verdict
// of --check.
import unicode
import ./car { Car, Ride }
import ./cutting { Cut }
import ./decimals { Places, figure, usual }
import ./first_cuts
import ./leaves { Leaf, Side }
import ./offer { Offer, Spring }
import ./present
import ./verdict { Fault, Verdict }

// A bounce that's further than this fraction from the wanted one gets a remark.
const noticeable_bounce = 0.15

// This takes an Offer so that only an approved pair gets a cutting list with no verdict above it.
// main's claims rely on that, which is why `pair_figures` is private.
pub fn sheet(car: Car, pile: [Leaf], pair: Offer) -> Text {
  pair_figures(car, pile, pair.left, pair.right)
}

// Whether the car's springs pass, and then their figures.
pub fn judgment(car: Car, pile: [Leaf], judged: Verdict) -> Text {
  claim result.starts_with(
    if judged.passes() { "These springs pass.\n" } else { "These springs fail:\n" }
  )

  heading = if judged.passes() { "These springs pass.\n" } else { "These springs fail:\n" }
  faults = judged.faults.map(fault => "- {fault_words(fault)}\n").join("")
  "{heading}{faults}\n{pair_figures(car, pile, judged.left, judged.right)}"
}

fn fault_words(fault: Fault) -> Text {
  match fault {
    :overstressed(side) => "{side.name} is overstressed"
    :too_low(side) => "{side.name} is too low"
    :too_high(side) => "{side.name} is too high"
    :parked_heights_differ => "parked heights differ"
    :full_heights_differ => "full-load heights differ"
    :bounces_differ => "bounces differ"
  }
}

fn pair_figures(car: Car, pile: [Leaf], left: Spring, right: Spring) -> Text {
  loads = "{car.load.to_fixed(0)} kg parked and {car.full_load.to_fixed(0)} kg at full load"
  places = decimals.for_sheet(car, left, right)
  "A pair with a span of {car.span} mm, for an axle that carries {loads}.\n\n"
    + summary(car, pile, left, right, places)
    + load_warning(car, pile)
    + bounce_remark(car, left.ride, right.ride)
    + "\nLeft spring, from the top down\n{cutting_list(pile, left, places)}"
    + "\nRight spring, from the top down\n{cutting_list(pile, right, places)}"
}

fn summary(
  car: Car,
  pile: [Leaf],
  left_spring: Spring,
  right_spring: Spring,
  places: Places,
) -> Text {
  (left, right) = (left_spring.ride, right_spring.ride)
  var rows: List<List<Text>> = [
    ["", "Left", "Right", "Wanted"],
    [
      "Height parked (mm)",
      figure(left.height, places.height),
      figure(right.height, places.height),
      "{car.height} +/- {car.tolerance}",
    ],
    [
      "Height at full load (mm)",
      figure(left.full_height, places.height),
      figure(right.full_height, places.height),
    ],
  ]

  if car.is_measured() {
    rows.push(["Correction (mm)", correction(car, pile, :left), correction(car, pile, :right)])
  }

  rows += [
    [
      "Bounce (Hz)",
      figure(left.bounce, places.bounce),
      figure(right.bounce, places.bounce),
      "near {car.bounce}",
    ],
    [
      "Peak stress (MPa)",
      figure(left.peak_stress(), places.stress),
      figure(right.peak_stress(), places.stress),
      "at most {car.stress_limit}",
    ],
    [
      "Touching anywhere (MPa)",
      figure(left_spring.touching_stress, places.stress),
      figure(right_spring.touching_stress, places.stress),
      "at most {car.stress_limit}",
    ],
  ]

  unicode.format_table(rows, [:left, :right, :right])
}

fn correction(car: Car, pile: [Leaf], side: Side) -> Text {
  figure(present.correction(car, pile, side)?.amount() else 0.0, usual.height)
}

fn load_warning(car: Car, pile: [Leaf]) -> Text {
  if not present.stands_low(car, pile) { return "" }
  "\nThe car stands lower than this load explains. If it's heavier, the stresses are higher.\n"
}

fn bounce_remark(car: Car, left: Ride, right: Ride) -> Text {
  ratio = (left.bounce + right.bounce) / 2.0 / car.bounce
  if (ratio - 1.0).abs() <= noticeable_bounce { return "" }
  "\nThis pair rides noticeably {if ratio > 1.0 { "harder" } else { "softer" }} than you wanted.\n"
}

fn cutting_list(pile: [Leaf], spring: Spring, places: Places) -> Text {
  var rows: List<List<Text>> = [
    ["Leaf", "Thickness", "Length", "Off each end", "Peak stress", "Tip parked", "Tip full"],
  ]

  for i, cut in spring.cuts {
    leaf = pile[cut.leaf]
    var row: List<Text> = [
      leaf.name,
      "{leaf.thickness} mm",
      "{cut.length} mm",
      off_each_end(leaf, cut),
      "{figure(spring.ride.peak_stresses[i], places.stress)} MPa",
    ]

    if i > 0 {
      row.push(contact(spring.ride.contact_forces[i - 1]))
      row.push(contact(spring.ride.full_contact_forces[i - 1]))
    }

    rows.push(row)
  }

  unicode.format_table(rows, [:left, :right, :right, :right, :right, :right, :right])
}

fn off_each_end(leaf: Leaf, cut: Cut) -> Text {
  waste = leaf.length - cut.length
  if waste == 0 { "whole" } else { "{F64(waste) / 2.0} mm" }
}

fn contact(force: F64) -> Text {
  if force > 0.0 { "{force.to_fixed(0)} N" } else { "clear" }
}

// What follows the pair's sheet, given the springs that are built with its first cuts.
pub fn first_cut_list(pile: [Leaf], pair: Offer, left: Spring, right: Spring) -> Text {
  rows =
    first_cut_rows(pile, :left, pair.left, left) + first_cut_rows(pile, :right, pair.right, right)
  if rows.is_empty() { return "\nNothing needs a first cut.\n" }

  header: List<List<Text>> = [["Leaf", "Side", "Length", "Off each end"]]
  "\nFirst cuts, to try on the car\n"
    + unicode.format_table(header + rows, [:left, :left, :right, :right])
    + "Parked on these: left {figure(left.ride.height, usual.height)} mm, "
    + "right {figure(right.ride.height, usual.height)} mm.\n"
    + "Don't cut these longer, or trim a spring only part of the way. Either can overstress it.\n"
}

fn first_cut_rows(pile: [Leaf], side: Side, final: Spring, first: Spring) -> List<List<Text>> {
  first_cuts.cut_places(pile, final.cuts).map(at => {
    cut = first.cuts[at]
    leaf = pile[cut.leaf]
    [leaf.name, side.name, "{cut.length} mm", off_each_end(leaf, cut)]
  })
}
