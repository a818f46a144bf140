import ./fixtures { leaf, on_side, sedan, worked_leaf }

fn pile() -> List<Leaf> {
  [
    Leaf { ..worked_leaf(), name: "camión" },
    Leaf { ..leaf(1425, 15.0, 125.0), name: "bus" },
    Leaf { ..leaf(800, 12.5, 6.0), name: "helper" },
  ]
}

fn sheet_for(asked: Car, stock: [Leaf] = pile()) -> Text {
  left = [Cut { leaf: 0, length: 1400 }, Cut { leaf: 2, length: 700 }]
  pair = offer.approve(asked, stock, left, [Cut { leaf: 1, length: 1400 }]) else panic("it's sound")
  sheet(asked, stock, pair)
}

test "the sheet gives each side's own figures and cuts" {
  expect sheet_for(Car { ..sedan(), height: 70.0 }) == """
    A pair with a span of 1400 mm, for an axle that carries 650 kg parked and 975 kg at full load.

                              Left  Right  Wanted
    Height parked (mm)        69.6   70.3  70 +/- 5
    Height at full load (mm)  46.2   45.1
    Bounce (Hz)               2.22   2.22  near 1.4
    Peak stress (MPa)          795    829  at most 900
    Touching anywhere (MPa)    760    829  at most 900

    This pair rides noticeably harder than you wanted.

    Left spring, from the top down
    Leaf    Thickness   Length  Off each end  Peak stress  Tip parked  Tip full
    camión      15 mm  1400 mm         whole      795 MPa
    helper    12.5 mm   700 mm         50 mm       48 MPa       clear     207 N

    Right spring, from the top down
    Leaf  Thickness   Length  Off each end  Peak stress  Tip parked  Tip full
    bus       15 mm  1400 mm       12.5 mm      829 MPa

    """
}

test "the bounce gets a remark only when it's far off" {
  asked = Car { ..sedan(), height: 70.0 }
  expect not sheet_for(Car { ..asked, bounce: 2.0 }).contains("noticeably")
  expect sheet_for(Car { ..asked, bounce: 3.0 }).contains("noticeably softer")

  // The pair bounces at 2.221 Hz, which is 15% above 1.931 and 15% below 2.613.
  expect not sheet_for(Car { ..asked, bounce: each(1.94, 2.61) }).contains("noticeably")
  expect sheet_for(Car { ..asked, bounce: each(1.93, 2.62) }).contains("noticeably")
}

test "a leaf's name can't control the terminal" {
  var stock = pile()
  stock[0].name = "a\u{1b}[2J"
  expect not sheet_for(Car { ..sedan(), height: 70.0 }, stock).has('\u{1b}')
}

pub fn judgment_of(asked: Car, left: [Leaf], right: [Leaf]) -> Text {
  stock = left.map(own => on_side(:left, own)) + right.map(own => on_side(:right, own))
  judgment(asked, stock, Verdict(asked, stock))
}

test "first cuts' heights have one decimal, even if the sheet's have more" {
  asked = Car { ..sedan(), height: 74.62 }
  left = [Cut { leaf: 0, length: 1400 }, Cut { leaf: 2, length: 700 }]
  pair =
    offer.approve(asked, pile(), left, [Cut { leaf: 1, length: 1400 }]) else panic("it's sound")
  expect sheet(asked, pile(), pair).contains(" 69.64 ")
  expect first_cut_list(pile(), pair, pair.left, pair.right).ends_with(
    "Parked on these: left 69.6 mm, right 70.3 mm.\n"
      + "Don't cut these longer, or trim a spring only part of the way. Either can overstress it.\n"
  )
}

test "the load is doubted just when every measured side is over 10 mm low, before rounding" {
  modeled = sedan().ride([worked_leaf()], [Cut { leaf: 0, length: 1400 }]).height
  corrections: List<F64?> = [none, -10.001, -10.0, 0.0, 10.001]
  (left, right) = (each(corrections), each(corrections))
  asked = Car {
    ..sedan(),
    bounce: 2.2,
    measured_left: left.map(amount => modeled + amount),
    measured_right: right.map(amount => modeled + amount),
  }

  doubted: List<(F64?, F64?)> = [(-10.001, -10.001), (-10.001, none), (none, -10.001)]
  warning =
    "The car stands lower than this load explains. If it's heavier, the stresses are higher."
  text = judgment_of(asked, [worked_leaf()], [worked_leaf()])
  expect text.contains("at most 900\n\n{warning}\n\nLeft spring") == doubted.has((left, right))
}
