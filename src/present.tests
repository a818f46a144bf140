import random
import ./fixtures { leaf, on_side, sedan }

test "a present spring is its side's leaves, whole, with the longest on top" {
  pile = [
    on_side(:left, leaf(603)),
    leaf(900),
    on_side(:right, leaf(1398)),
    on_side(:left, leaf(1400)),
  ]
  expect cuts(pile, :left) == [Cut { leaf: 3, length: 1400 }, Cut { leaf: 0, length: 603 }]
  expect cuts(pile, :right) == [Cut { leaf: 2, length: 1398 }]
  expect cuts(pile[..2], :right) == []
}

test "a present spring is a misfit just when an offer couldn't have its cuts" (seed: Int) {
  // These lie on both sides of each limit.
  lengths = [100, 101, 199, 200, 600, 1389, 1390, 1399, 1400, 1400, 1410, 1411]
  sides: [Side?; 3] = [:left, :left, none]
  var rng = random.new(seed)
  for _ in 0..200 {
    pile = List.filled_by(rng.below(5), _ => {
      plain = leaf(lengths[rng.below(lengths.size)])
      Leaf { ..plain, has_eyes: rng.below(4) == 0, side: sides[rng.below(3)] }
    })

    span = if rng.below(4) == 0 { 101 } else { 1400 }
    asked = Car { ..sedan(), span, max_leaves: 1 + rng.below(3) }
    expect (misfit(asked, pile, :left) is none) == offer.fits(asked, pile, cuts(pile, :left))
  }
}
