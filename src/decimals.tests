// These read the figures back from what's printed, as a member would.
import random
import ./cutting { Cut }
import ./fixtures { leaf, sedan, worked_leaf }
import ./leaves { Leaf, Side }
import ./refusal
import ./report { judgment_of, sheet }

fn twins() -> List<Leaf> { [worked_leaf(), worked_leaf()] }

// The sheet for these two leaves, one on each side, or the refusal if they don't match.
fn answer_for(asked: Car, stock: [Leaf]) -> Text {
  (left, right) = ([Cut { leaf: 0, length: 1400 }], [Cut { leaf: 1, length: 1400 }])
  if offer.approve(asked, stock, left, right) is some(pair) { return sheet(asked, stock, pair) }
  refusal.no_pair(
    asked,
    stock,
    :no_match(Spring(asked, stock, :left, left), Spring(asked, stock, :right, right)),
  )
}

test "a figure that's close to its limit gets the decimals that show which side it's on" {
  near_limit = answer_for(Car { ..sedan(), height: 70.0, stress_limit: 828.7 }, twins())
  expect near_limit.contains("828.7  828.7  at most 828.7") and near_limit.count("828.7 MPa") == 2
  expect answer_for(Car { ..sedan(), height: 74.62 }, twins()).contains("69.64  74.62 +/- 5")
  expect answer_for(Car { ..sedan(), height: 64.6 }, twins()).contains("at 69.64 mm parked")
}

test "the touching stress alone can call for more decimals" {
  // test/solver.py gives this spring 898.62 MPa at the tips and 1168.51 anywhere.
  stock = [
    leaf(1100, 11.0, 105.0),
    leaf(400, 7.0, 3.0),
    leaf(210, 9.0, 7.0),
    leaf(1100, 11.7, 102.0),
  ]
  bowed = [
    Cut { leaf: 0, length: 1100 },
    Cut { leaf: 1, length: 315 },
    Cut { leaf: 2, length: 200 },
  ]
  plain = [Cut { leaf: 3, length: 1100 }]
  asked = Car {
    ..sedan(),
    load: 420.0,
    full_load: 630.0,
    height: 71.0,
    stress_limit: 1168.6,
    span: 1100,
  }

  side = each(0, 1)
  pair = if side == 0 {
    offer.approve(asked, stock, bowed, plain)
  } else {
    offer.approve(asked, stock, plain, bowed)
  }

  text = sheet(asked, stock, pair else panic("it's sound"))
  expect figures(text, "Peak stress (MPa)")[side] == billionths(898.6)
  expect figures(text, "Touching anywhere (MPa)")[side] == billionths(1168.5)
}

// The numbers that follow this label on its line, in billionths, so that they compare as a reader
// would compare them.
fn figures(text: Str, label: Str) -> List<Int> {
  (_, some(rest)) = text.cut_text(label) else panic("the label is printed")
  rest.cut('\n').0.words().filter_map(word => billionths(try word.to_float()))
}

fn billionths(number: F64) -> Int { (number * 1e9).round().to_int() else panic("it's a figure") }

// The height parked, the height at full load and the bounce, for each side.
fn printed_stances(answer: Str) -> List<List<Int>> {
  if answer.starts_with("no safe") {
    return [figures(answer, "one side at"), figures(answer, "the other at")]
  }

  rows = ["parked (mm)", "full load (mm)", "(Hz)"].map(label => figures(answer, label))
  List.filled_by(2, side => rows.map(row => row[side]))
}

test "the printed figures meet the request just when the pair does" (seed: Int) {
  var rng = random.new(seed)
  for _ in 0..50 {
    // The thinner leaf is about 5% softer in bounce, and its arch makes up for that when parked.
    stock = [worked_leaf(), leaf(1400, 14.5 + 0.05 * rng.float(), 125.0 + rng.float())]
    thinner = sedan().ride(stock, [Cut { leaf: 1, length: 1400 }])
    tolerance = (1.5 + 1.5 * rng.float()).round_to(2)
    asked = Car {
      ..sedan(),
      height: (69.643 + tolerance - 0.2 + 0.3 * rng.float()).round_to(2),
      tolerance,
      stress_limit: (thinner.peak_stress() + 0.01 + rng.float()).round_to(2),
    }

    answer = answer_for(asked, stock)
    [left, right] = printed_stances(answer) else panic("a pair has two sides")
    gaps = [left[0], right[0]].map(height => height - billionths(asked.height))
      + [left[0] - right[0], left[1] - right[1]]
    looks_matched = gaps.all(gap => gap.abs() <= billionths(tolerance))
      and 100 * max(left[2], right[2]) <= 105 * min(left[2], right[2])
    expect looks_matched == answer.starts_with("A pair")

    if looks_matched {
      stresses = figures(answer, "stress (MPa)")
        + figures(answer, "anywhere (MPa)")
        + figures(answer.cut_text("Right spring").1 else "", "whole")
      expect stresses.max() == billionths(asked.stress_limit)
    }
  }
}

test "a figure that only just fails gets the decimals that show it, whatever else fails" {
  // The left stands at 69.643 mm, and the right reaches 951.27 MPa.
  asked = Car { ..sedan(), height: 64.6, stress_limit: 951.0 }
  text = judgment_of(asked, [worked_leaf()], [leaf(1400, 14.0, 100.0)])
  expect text.starts_with("""
    These springs fail:
    - left is too high
    - right is overstressed
    - right is too low
    - parked heights differ
    - full-load heights differ
    - bounces differ

    A pair
    """)
  expect figures(text, "parked (mm)")[0] == billionths(69.64)
  expect figures(text, "Peak stress (MPa)")[1] == billionths(951.3)
}

test "one leaf's stress can call for more decimals" {
  // The leaves reach 627.47, 660 and 974 MPa.
  spring = [leaf(1250, 8.0, 156.0), leaf(900, 8.0, 85.0), leaf(560, 8.0, 35.0)]
  asked = Car { ..sedan(), load: 520.0, full_load: 780.0, span: 1250, stress_limit: 627.0 }
  expect judgment_of(asked, spring, spring).contains("627.5 MPa")
}

test "a check's printed figures show each fault just when it's listed" (seed: Int) {
  var rng = random.new(seed)
  for _ in 0..50 {
    thinner = leaf(1400, 14.5 + 0.05 * rng.float(), 126.0 + 3.0 * rng.float())
    tolerance = (1.0 + 1.5 * rng.float()).round_to(2)
    asked = Car {
      ..sedan(),
      height: (69.643 + tolerance - 0.2 + 0.3 * rng.float()).round_to(2),
      tolerance,
      stress_limit: ([828.0, 883.0][rng.below(2)] + rng.float()).round_to(2),
    }

    text = judgment_of(asked, [worked_leaf()], [thinner])
    [left, right] = printed_stances(text) else panic("a pair has two sides")
    allowed = billionths(tolerance)
    for at, side in Side.all {
      above = figures(text, "parked (mm)")[at] - billionths(asked.height)
      expect text.contains("{side.name} is too low") == (above < -allowed)
      expect text.contains("{side.name} is too high") == (above > allowed)

      stress = max(figures(text, "stress (MPa)")[at], figures(text, "anywhere (MPa)")[at])
      expect text.contains("{side.name} is overstressed")
        == (stress > billionths(asked.stress_limit))
    }

    expect text.contains("parked heights differ") == ((left[0] - right[0]).abs() > allowed)
    expect text.contains("full-load heights differ") == ((left[1] - right[1]).abs() > allowed)
    expect text.contains("bounces differ") == (100 * left[2] > 105 * right[2])
  }
}
