import random
import ./fixtures { leaf, on_side, sedan, with_eyes, worked_leaf }

fn pile() -> List<Leaf> {
  [
    Leaf { ..worked_leaf(), name: "camión" },
    Leaf { ..leaf(1425, 15.0, 125.0), name: "bus" },
    Leaf { ..leaf(800, 12.5, 6.0), name: "helper" },
  ]
}

fn sheet_for(asked: Car, stock: [Leaf] = pile()) -> Text {
  left = [Cut { leaf: 0, length: 1400 }, Cut { leaf: 2, length: 700 }]
  pair = offer.approve(asked, stock, left, [Cut { leaf: 1, length: 1400 }]) else panic("it's sound")
  sheet(asked, stock, pair)
}

test "the sheet gives each side's own figures and cuts" {
  expect sheet_for(Car { ..sedan(), height: 70.0 }) == """
    A pair with a span of 1400 mm, for an axle that carries 650 kg parked and 975 kg at full load.

                              Left  Right  Wanted
    Height parked (mm)        69.6   70.3  70 +/- 5
    Height at full load (mm)  46.2   45.1
    Bounce (Hz)               2.22   2.22  near 1.4
    Peak stress (MPa)          795    829  at most 900
    Touching anywhere (MPa)    760    829  at most 900

    This pair rides noticeably harder than you wanted.

    Left spring, from the top down
    Leaf    Thickness   Length  Off each end  Peak stress  Tip parked  Tip full
    camión      15 mm  1400 mm         whole      795 MPa
    helper    12.5 mm   700 mm         50 mm       48 MPa       clear     207 N

    Right spring, from the top down
    Leaf  Thickness   Length  Off each end  Peak stress  Tip parked  Tip full
    bus       15 mm  1400 mm       12.5 mm      829 MPa

    """
}

test "the bounce gets a remark only when it's far off" {
  asked = Car { ..sedan(), height: 70.0 }
  expect not sheet_for(Car { ..asked, bounce: 2.0 }).contains("noticeably")
  expect sheet_for(Car { ..asked, bounce: 3.0 }).contains("noticeably softer")

  // The pair bounces at 2.221 Hz, which is 15% above 1.931 and 15% below 2.613.
  expect not sheet_for(Car { ..asked, bounce: each(1.94, 2.61) }).contains("noticeably")
  expect sheet_for(Car { ..asked, bounce: each(1.93, 2.62) }).contains("noticeably")
}

test "a leaf's name can't control the terminal" {
  var stock = pile()
  stock[0].name = "a\u{1b}[2J"
  expect not sheet_for(Car { ..sedan(), height: 70.0 }, stock).has('\u{1b}')
}

test "a refusal says what's lacking" {
  expect refusal(sedan(), pile(), :no_top_leaves)
    == "each side needs a leaf that's at least as long as the 1400 mm span"
  expect refusal(sedan(), [with_eyes(leaf(900))], :no_top_leaves)
    == "each side needs a leaf with eyes that's within 10 mm of the 1400 mm span"

  // It's rounded up, so that it never looks as if it met the limit.
  expect refusal(sedan(), pile(), :too_weak(900.2)).ends_with("The strongest reaches 901 MPa.")

  left = Spring(sedan(), pile(), :left, [Cut { leaf: 0, length: 1400 }])
  right = Spring(sedan(), pile(), :right, [Cut { leaf: 1, length: 1400 }])
  expect refusal(sedan(), pile(), :no_match(left, right)) == """
    no safe, matched pair was found that stands at 60 +/- 5 mm.
    The nearest safe pair has
      one side at 69.6 mm parked, 44.5 mm at full load and 2.22 Hz
      the other at 70.3 mm parked, 45.1 mm at full load and 2.22 Hz
    """
}

// What's said of a right spring of these leaves, which are named a, b and so on.
fn misfit_of(own: [Leaf], spares: [Leaf] = []) -> Text {
  stock =
    List.filled_by(own.size, i => Leaf { ..on_side(:right, own[i]), name: "abc"[i..=i] }) + spares
  asked = Car { ..sedan(), max_leaves: 2 }
  reason = present.misfit(asked, stock, :right) else panic("it doesn't fit")
  misfit(asked, stock, :right, reason).strip_prefix("the right spring has ")
    else panic("it names the side")
}

test "a present spring that doesn't fit is told by its side and what's wrong" {
  expect misfit_of([]) == "no leaves in the list's side column"
  expect misfit_of([leaf(1400), leaf(900), leaf(500)]) == "3 leaves, but --max-leaves is 2"
  expect misfit_of([leaf(1400), leaf(1400)])
    == "two leaves of the same length: a (1400 mm) and b (1400 mm)"
  expect misfit_of([with_eyes(leaf(1395)), with_eyes(leaf(1400))])
    == "a leaf with eyes below its top leaf: a (1395 mm)"
  expect misfit_of([leaf(1400)], [with_eyes(leaf(900))])
    == "a top leaf with no eyes, though the list has leaves with eyes: a (1400 mm)"
  expect misfit_of([with_eyes(leaf(1389))])
    == "a top leaf that isn't within 10 mm of the 1400 mm span: a (1389 mm)"
  expect misfit_of([leaf(1401)]) == "a top leaf that isn't exactly the 1400 mm span: a (1401 mm)"
  expect misfit_of([leaf(100)]) == "a top leaf that's no longer than the 100 mm clamp: a (100 mm)"
  expect misfit_of([leaf(1400), leaf(199)])
    == "a leaf that sticks out of the 100 mm clamp by less than 50 mm at each end: b (199 mm)"
}

fn twins() -> List<Leaf> { [worked_leaf(), worked_leaf()] }

// The sheet for these two leaves, one on each side, or the refusal if they don't match.
fn answer_for(asked: Car, stock: [Leaf]) -> Text {
  (left, right) = ([Cut { leaf: 0, length: 1400 }], [Cut { leaf: 1, length: 1400 }])
  if offer.approve(asked, stock, left, right) is some(pair) { return sheet(asked, stock, pair) }
  refusal(
    asked,
    stock,
    :no_match(Spring(asked, stock, :left, left), Spring(asked, stock, :right, right)),
  )
}

test "a figure that's close to its limit gets the decimals that show which side it's on" {
  near_limit = answer_for(Car { ..sedan(), height: 70.0, stress_limit: 828.7 }, twins())
  expect near_limit.contains("828.7  828.7  at most 828.7") and near_limit.count("828.7 MPa") == 2
  expect answer_for(Car { ..sedan(), height: 74.62 }, twins()).contains("69.64  74.62 +/- 5")
  expect answer_for(Car { ..sedan(), height: 64.6 }, twins()).contains("at 69.64 mm parked")
}

test "the touching stress alone can call for more decimals" {
  // test/audit.py's solver gives this spring 898.62 MPa at the tips and 1168.51 anywhere.
  stock = [
    leaf(1100, 11.0, 105.0),
    leaf(400, 7.0, 3.0),
    leaf(210, 9.0, 7.0),
    leaf(1100, 11.7, 102.0),
  ]
  bowed = [
    Cut { leaf: 0, length: 1100 },
    Cut { leaf: 1, length: 315 },
    Cut { leaf: 2, length: 200 },
  ]
  plain = [Cut { leaf: 3, length: 1100 }]
  asked = Car {
    ..sedan(),
    load: 420.0,
    full_load: 630.0,
    height: 71.0,
    stress_limit: 1168.6,
    span: 1100,
  }

  side = each(0, 1)
  pair = if side == 0 {
    offer.approve(asked, stock, bowed, plain)
  } else {
    offer.approve(asked, stock, plain, bowed)
  }

  text = sheet(asked, stock, pair else panic("it's sound"))
  expect figures(text, "Peak stress (MPa)")[side] == billionths(898.6)
  expect figures(text, "Touching anywhere (MPa)")[side] == billionths(1168.5)
}

// The numbers that follow this label on its line, in billionths, so that they compare as a reader
// would compare them.
fn figures(text: Str, label: Str) -> List<Int> {
  (_, some(rest)) = text.cut_text(label) else panic("the label is printed")
  rest.cut('\n').0.words().filter_map(word => billionths(try word.to_float()))
}

fn billionths(number: F64) -> Int { (number * 1e9).round().to_int() else panic("it's a figure") }

// The height parked, the height at full load and the bounce, for each side.
fn printed_stances(answer: Str) -> List<List<Int>> {
  if answer.starts_with("no safe") {
    return [figures(answer, "one side at"), figures(answer, "the other at")]
  }

  rows = ["parked (mm)", "full load (mm)", "(Hz)"].map(label => figures(answer, label))
  List.filled_by(2, side => rows.map(row => row[side]))
}

test "the printed figures meet the request just when the pair does" (seed: Int) {
  var rng = random.new(seed)
  for _ in 0..50 {
    // The thinner leaf is about 5% softer in bounce, and its arch makes up for that when parked.
    stock = [worked_leaf(), leaf(1400, 14.5 + 0.05 * rng.float(), 125.0 + rng.float())]
    thinner = sedan().ride(stock, [Cut { leaf: 1, length: 1400 }])
    tolerance = (1.5 + 1.5 * rng.float()).round_to(2)
    asked = Car {
      ..sedan(),
      height: (69.643 + tolerance - 0.2 + 0.3 * rng.float()).round_to(2),
      tolerance,
      stress_limit: (thinner.peak_stress() + 0.01 + rng.float()).round_to(2),
    }

    answer = answer_for(asked, stock)
    [left, right] = printed_stances(answer) else panic("a pair has two sides")
    gaps = [left[0], right[0]].map(height => height - billionths(asked.height))
      + [left[0] - right[0], left[1] - right[1]]
    looks_matched = gaps.all(gap => gap.abs() <= billionths(tolerance))
      and 100 * max(left[2], right[2]) <= 105 * min(left[2], right[2])
    expect looks_matched == answer.starts_with("A pair")

    if looks_matched {
      stresses = figures(answer, "stress (MPa)")
        + figures(answer, "anywhere (MPa)")
        + figures(answer.cut_text("Right spring").1 else "", "whole")
      expect stresses.max() == billionths(asked.stress_limit)
    }
  }
}

test "a refusal for want of main leaves is true of the pile" {
  lengths = [300, 300 + each(0..=25)]
  stock = lengths.map(length => with_eyes(leaf(length)))
  expect (car.longest_span(stock) is none) == (lengths[1] - lengths[0] > 10)
  if car.longest_span(stock) is none {
    expect no_span(stock).contains("no two are within 10 mm of each other")
  }

  for span in 285..=340 {
    for clamp_length in [100, span - 1] {
      asked = Car { ..sedan(), span, clamp_length }
      _ = search.best_pair(asked, stock, 0) catch reason {
        said = refusal(asked, stock, reason)
        expect said.contains("mm span") == lengths.any(length => (length - span).abs() > 10)
        expect not said.contains("mm clamp") or lengths[0] <= clamp_length
      }
    }
  }
}

fn judgment_of(asked: Car, left: [Leaf], right: [Leaf]) -> Text {
  stock = left.map(own => on_side(:left, own)) + right.map(own => on_side(:right, own))
  judgment(asked, stock, Verdict(asked, stock))
}

test "a figure that only just fails gets the decimals that show it, whatever else fails" {
  // The left stands at 69.643 mm, and the right reaches 951.27 MPa.
  asked = Car { ..sedan(), height: 64.6, stress_limit: 951.0 }
  text = judgment_of(asked, twins()[..1], [leaf(1400, 14.0, 100.0)])
  expect text.starts_with("""
    These springs fail:
    - left is too high
    - right is overstressed
    - right is too low
    - parked heights differ
    - full-load heights differ
    - bounces differ

    A pair
    """)
  expect figures(text, "parked (mm)")[0] == billionths(69.64)
  expect figures(text, "Peak stress (MPa)")[1] == billionths(951.3)
}

test "one leaf's stress can call for more decimals" {
  // The leaves reach 627.47, 660 and 974 MPa.
  spring = [leaf(1250, 8.0, 156.0), leaf(900, 8.0, 85.0), leaf(560, 8.0, 35.0)]
  asked = Car { ..sedan(), load: 520.0, full_load: 780.0, span: 1250, stress_limit: 627.0 }
  expect judgment_of(asked, spring, spring).contains("627.5 MPa")
}

test "a check's printed figures show each fault just when it's listed" (seed: Int) {
  var rng = random.new(seed)
  for _ in 0..50 {
    thinner = leaf(1400, 14.5 + 0.05 * rng.float(), 126.0 + 3.0 * rng.float())
    tolerance = (1.0 + 1.5 * rng.float()).round_to(2)
    asked = Car {
      ..sedan(),
      height: (69.643 + tolerance - 0.2 + 0.3 * rng.float()).round_to(2),
      tolerance,
      stress_limit: ([828.0, 883.0][rng.below(2)] + rng.float()).round_to(2),
    }

    text = judgment_of(asked, twins()[..1], [thinner])
    [left, right] = printed_stances(text) else panic("a pair has two sides")
    allowed = billionths(tolerance)
    for at, side in Side.all {
      above = figures(text, "parked (mm)")[at] - billionths(asked.height)
      expect text.contains("{side.name} is too low") == (above < -allowed)
      expect text.contains("{side.name} is too high") == (above > allowed)

      stress = max(figures(text, "stress (MPa)")[at], figures(text, "anywhere (MPa)")[at])
      expect text.contains("{side.name} is overstressed")
        == (stress > billionths(asked.stress_limit))
    }

    expect text.contains("parked heights differ") == ((left[0] - right[0]).abs() > allowed)
    expect text.contains("full-load heights differ") == ((left[1] - right[1]).abs() > allowed)
    expect text.contains("bounces differ") == (100 * left[2] > 105 * right[2])
  }
}

test "first cuts' heights have one decimal, even if the sheet's have more" {
  asked = Car { ..sedan(), height: 74.62 }
  left = [Cut { leaf: 0, length: 1400 }, Cut { leaf: 2, length: 700 }]
  pair =
    offer.approve(asked, pile(), left, [Cut { leaf: 1, length: 1400 }]) else panic("it's sound")
  expect sheet(asked, pile(), pair).contains(" 69.64 ")
  expect first_cut_list(pile(), pair, pair.left, pair.right).ends_with(
    "Parked on these: left 69.6 mm, right 70.3 mm.\n"
      + "Don't cut these longer, or trim a spring only part of the way. Either can overstress it.\n"
  )
}

test "the load is doubted just when every measured side is over 10 mm low, before rounding" {
  modeled = sedan().ride(twins(), [Cut { leaf: 0, length: 1400 }]).height
  corrections: List<F64?> = [none, -10.001, -10.0, 0.0, 10.001]
  (left, right) = (each(corrections), each(corrections))
  asked = Car {
    ..sedan(),
    bounce: 2.2,
    measured_left: left.map(amount => modeled + amount),
    measured_right: right.map(amount => modeled + amount),
  }

  doubted: List<(F64?, F64?)> = [(-10.001, -10.001), (-10.001, none), (none, -10.001)]
  warning =
    "The car stands lower than this load explains. If it's heavier, the stresses are higher."
  text = judgment_of(asked, twins()[..1], twins()[1..])
  expect text.contains("at most 900\n\n{warning}\n\nLeft spring") == doubted.has((left, right))
}
