// What the command says when a pile has no pair to offer.
import server/scenarios
import ../main { ask, expect_stopped, mains_and_spares, request, stopped, two_leaves }

test "prints no sheet when there's no pair to offer" with scenarios {
  expect ask("{request} --full-load 1100", two_leaves) == stopped(
    1,
    "no pair was found that stays within 900 MPa up to full load.\nThe strongest reaches 935 MPa.",
  )
  expect ask("{request} --span 1500", two_leaves)
    == stopped(1, "each side needs a leaf that's at least as long as the 1500 mm span")
  expect ask(request, "name,length,thickness,arch\n")
    == stopped(1, "a pair needs at least two leaves")
  expect ask(request, "name,length,thickness,arch,eyes\na,900,7,90,yes\nb,900,7,90,no\n")
    == stopped(
      1,
      "each side needs a leaf with eyes, and no two are within 10 mm of each other.\n"
        + "If two are within 10 mm of the car's span, give it by --span.",
    )
}

test "a spring that's overstressed where its leaves would meet isn't offered" with scenarios {
  // Both spares under main-a reach 899 MPa with contact at the tips, but would really reach 1169.
  listing = mains_and_spares(["1100,11,105", "1100,11.7,102", "400,7,3", "210,9,7"])
  refused = ask("--load 420 --height 71", listing)
  expect_stopped(refused, 1, "matched")
}

test "the strongest pair is judged by where its leaves would meet, too" with scenarios {
  listing = mains_and_spares(["1000,8,165", "1000,9.7,141", "490,8,10", "270,8.5,12"])
  expect ask("--load 380 --height 105", listing) == stopped(
    1,
    "no pair was found that stays within 900 MPa up to full load.\nThe strongest reaches 953 MPa.",
  )
}
