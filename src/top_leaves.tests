import ./fixtures { leaf, with_eyes }

test "with no eyes in the pile, any long enough leaf is cut to the span" {
  expect top_cuts([leaf(1500), leaf(1399), leaf(1400)], 1400)
    == [Cut { leaf: 0, length: 1400 }, Cut { leaf: 2, length: 1400 }]
}

test "leaves with eyes go on top whole, if the shackle can reach them" {
  pile = [leaf(1500)] + [1389, 1390, 1410, 1411].map(length => with_eyes(leaf(length)))
  expect top_cuts(pile, 1400) == [Cut { leaf: 2, length: 1390 }, Cut { leaf: 3, length: 1410 }]
}

test "the longest span needs a top leaf for each side" {
  expect longest_span([leaf(900), leaf(1500), leaf(1400)]) == 1400
  expect longest_span([1500, 1204, 1200].map(length => with_eyes(leaf(length)))) == 1204
  expect longest_span([with_eyes(leaf(1400)), leaf(1400)]) is none
  expect longest_span([leaf(1400)]) is none
  expect longest_span([]) is none
}

type NearSpan = Int where 1380 <= it <= 1420

test "the longest span is the longest main leaf that has a mate, whatever else is listed" (
  first_main: NearSpan,
  other_mains: List<NearSpan>,
  spares: List<NearSpan>,
) {
  mains = other_mains + [first_main]
  mated = mains.filter(length => mains.count(other => (other - length).abs() <= 10) >= 2)
  pile = spares.map(length => leaf(length)) + mains.map(length => with_eyes(leaf(length)))
  expect longest_span(pile) == mated.max()
}
