import random
import ./fixtures { leaf, on_side, sedan, worked_leaf }

test "a present spring is its side's leaves, whole, with the longest on top" {
  pile = [
    on_side(:left, leaf(603)),
    leaf(900),
    on_side(:right, leaf(1398)),
    on_side(:left, leaf(1400)),
  ]
  expect cuts(pile, :left) == [Cut { leaf: 3, length: 1400 }, Cut { leaf: 0, length: 603 }]
  expect cuts(pile, :right) == [Cut { leaf: 2, length: 1398 }]
  expect cuts(pile[..2], :right) == []
}

test "a present spring is a misfit just when an offer couldn't have its cuts" (seed: Int) {
  // These lie on both sides of each limit.
  lengths = [100, 101, 199, 200, 600, 1389, 1390, 1399, 1400, 1400, 1410, 1411]
  sides: [Side?; 3] = [:left, :left, none]
  var rng = random.new(seed)
  for _ in 0..200 {
    pile = List.filled_by(rng.below(5), _ => {
      plain = leaf(lengths[rng.below(lengths.size)])
      Leaf { ..plain, has_eyes: rng.below(4) == 0, side: sides[rng.below(3)] }
    })

    span = if rng.below(4) == 0 { 101 } else { 1400 }
    asked = Car { ..sedan(), span, max_leaves: 1 + rng.below(3) }
    expect (misfit(asked, pile, :left) is none) == offer.fits(asked, pile, cuts(pile, :left))
  }
}

test "a correction moves its own side's two heights, and nothing else" {
  // By hand, the present spring stands at 69.64 mm.
  pile = [on_side(:left, worked_leaf()), leaf(800, 12.0, 50.0)]
  asked = Car { ..sedan(), keep: :left, measured_left: 65.0 }
  longer = [Cut { leaf: 0, length: 1400 }, Cut { leaf: 1, length: 700 }]
  plain = Spring(sedan(), pile, :left, longer)
  expect Spring(asked, pile, :right, longer) == plain

  var moved = Spring(asked, pile, :left, longer)
  expect (moved.ride.height - plain.ride.height).to_fixed(2) == "-4.64"
  expect (moved.ride.full_height - plain.ride.full_height).to_fixed(2) == "-4.64"
  moved.ride.height = plain.ride.height
  moved.ride.full_height = plain.ride.full_height
  expect moved == plain
}

test "a measured spring stands at exactly what was measured" {
  pile = [on_side(:right, leaf(1400, 15.0, 75.0))]
  for tenths in -50..500 {
    measured = F64(tenths) / 10.0
    expect spring(Car { ..sedan(), measured_right: measured }, pile, :right).ride.height == measured
  }
}
