import random
import ./fixtures { leaf, on_side, sedan, worked_leaf }

fn faults_of(left: Leaf, right: Leaf, stress_limit: F64 = 900.0) -> List<Fault> {
  asked = Car { ..sedan(), height: 70.0, stress_limit }
  Verdict(asked, [on_side(:right, right), on_side(:left, left)]).faults
}

test "each fault is found on its own side, and they come in order" {
  (low, high) = (leaf(1400, 15.0, 115.3), leaf(1400, 15.0, 125.4))
  expect faults_of(worked_leaf(), worked_leaf()) == []
  expect faults_of(low, worked_leaf()) == [:too_low(:left)]
  expect faults_of(worked_leaf(), low) == [:too_low(:right)]
  expect faults_of(high, high) == [:too_high(:left), :too_high(:right)]

  // This one stands at 63.1 mm parked and 32.1 mm full, and bounces 10% slower.
  expect faults_of(high, leaf(1400, 14.0, 125.0), 828.0) == [
    :overstressed(:left),
    :too_high(:left),
    :overstressed(:right),
    :too_low(:right),
    :parked_heights_differ,
    :full_heights_differ,
    :bounces_differ,
  ]
}

test "a spring that's only overstressed where its leaves meet doesn't pass" {
  // It reaches 785 MPa with contact at the tips, and just over 938 anywhere.
  spring = [leaf(1200, 9.5, 170.0), leaf(360, 8.0, 3.0), leaf(200, 9.5, 6.0)]
  pile = Side.all.flat_map(side => spring.map(own => on_side(side, own)))
  asked = Car { ..sedan(), load: 300.0, full_load: 450.0, height: 116.0, span: 1200 }
  expect Verdict(asked, pile).faults == [:overstressed(:left), :overstressed(:right)]
  expect Verdict(Car { ..asked, stress_limit: 939.0 }, pile).passes()
}

test "two springs pass just when they could be offered" {
  var rng = random.new(1), passed = 0
  for _ in 0..2000 {
    pile = Side.all.flat_map(side => {
      top = leaf(1400, 14.0 + rng.float(), 118.0 + 10.0 * rng.float())
      [top, leaf(200 + rng.below(600), 8.0, 10.0 * rng.float())].map(own => on_side(side, own))
    })

    asked = Car { ..sedan(), height: 70.0, tolerance: 1.0 + 9.0 * rng.float() }
    found = offer.approve(asked, pile, present.cuts(pile, :left), present.cuts(pile, :right))
    expect Verdict(asked, pile).passes() == (found is not none)
    if found is not none { passed += 1 }
  }

  expect 100 < passed < 1900
}
