import random
import ./fixtures { curved, leaf, sedan }

// No stress would be refused, so only the leaves' lengths can hold a cut back.
fn strong_steel() -> Car { Car { ..sedan(), stress_limit: 3000.0 } }

// The pile's leaves are stacked in order, and cut to these lengths.
fn cut_to(lengths: [Int]) -> List<Cut> {
  List.filled_by(lengths.size, at => Cut { leaf: at, length: lengths[at] })
}

fn stacked(asked: Car, pile: [Leaf], lengths: [Int]) -> Spring {
  offer.safe_spring(asked, pile, :left, cut_to(lengths)) else panic("the sheet's spring is sound")
}

fn first_lengths(asked: Car, pile: [Leaf], final: [Int], allowance: Allowance) -> List<Int> {
  spring(asked, pile, :left, stacked(asked, pile, final), allowance).cuts.map(cut => cut.length)
}

fn flat_leaves(lengths: [Int]) -> List<Leaf> { lengths.map(length => leaf(length, 11.0)) }

test "only a lower leaf that's cut gets the allowance" {
  pile = flat_leaves([1500, 1200, 803, 700])
  final = [1400, 1000, 803, 500]
  expect first_lengths(strong_steel(), pile, final, 30) == [1400, 1030, 803, 530]
  expect cut_places(pile, stacked(strong_steel(), pile, final).cuts) == [1, 3]
}

test "a leaf with too little to spare stays whole" {
  (whole, first) = each((1001, 1001), (1029, 1029), (1030, 1030), (1031, 1030))
  expect first_lengths(strong_steel(), flat_leaves([1400, whole]), [1400, 1000], 30)
    == [1400, first]
}

test "a first cut is shorter than the leaf above it" {
  (above, whole, first) =
    each((900, 1200, 895), (903, 1200, 900), (900, 900, 895), (900, 905, 895), (900, 899, 899))
  pile = flat_leaves([1400, above, whole])
  expect first_lengths(strong_steel(), pile, [1400, above, 880], 30) == [1400, above, first]
}

test "a first cut has the room that the first cut above it leaves" {
  pile = flat_leaves([1500, 1500, 1500])
  expect first_lengths(strong_steel(), pile, [1400, 1000, 995], 30) == [1400, 1030, 1025]
  expect first_lengths(strong_steel(), pile, [1400, 1380, 1375], 30) == [1400, 1395, 1390]
  expect first_lengths(strong_steel(), pile, [1400, 1395, 900], 30) == [1400, 1395, 930]
}

test "a first cut isn't overstressed where its leaves would meet" {
  // test/solver.py gives under 790 MPa at the tips. Anywhere, it gives over 938.65 just
  // when the second leaf is from 335 to 345 mm long.
  pile = [leaf(1200, 9.5, 170.0), leaf(360, 8.0, 3.0), leaf(200, 9.5, 6.0)]
  asked = Car { ..sedan(), span: 1200, load: 300.0, full_load: 450.0, stress_limit: 938.65 }
  (allowance, first) = each((10, 330), (15, 330), (25, 330), (30, 350))
  expect first_lengths(asked, pile, [1200, 320, 200], allowance) == [1200, first, 200]
}

test "two leaves are lengthened together if neither can be alone, nor both alike" {
  pile = [leaf(1200, 7.0, 181.0), leaf(1005, 7.5, 132.0), leaf(638, 7.0, 29.0)]
  asked = Car { ..sedan(), span: 1200, load: 490.0, full_load: 735.0 }
  expect first_lengths(asked, pile, [1200, 815, 400], 20) == [1200, 835, 415]
  expect first_lengths(asked, pile, [1200, 815, 400], 100) == [1200, 915, 490]
  expect first_lengths(asked, pile, [1200, 815, 400], 5) == [1200, 815, 400]
}

// Makes up a spring with this many lower leaves, and a car whose stress limit it only just meets.
fn drawn(seed: Int, lower_leaves: Int) -> (Car, List<Leaf>, Spring) {
  var rng = random.new(seed), pile = List<Leaf>(), lengths = List<Int>(), length = 1400
  for _ in 0..=lower_leaves {
    whole = length + rng.below(150)
    curvature = 500 + rng.below(500)
    pile.push(curved(whole, 9.0 + F64(rng.below(7)) / 2.0, curvature))
    lengths.push(length)
    length -= 5 + 5 * rng.below(240 / lower_leaves)
  }

  final = stacked(strong_steel(), pile, lengths)
  (Car { ..sedan(), stress_limit: final.worst_stress() + F64(rng.below(10)) }, pile, final)
}

test "any first cuts are safe, and can be trimmed to the sheet's" (seed: Int) {
  (asked, pile, final) = drawn(seed, each(1, 4))
  allowance = each(5, 25)
  first = spring(asked, pile, :left, final, allowance)
  expect first == stacked(asked, pile, first.cuts.map(cut => cut.length))
  expect first.cuts.size == final.cuts.size and first.cuts[0] == final.cuts[0]
  for at, cut in first.cuts {
    expect 0 <= cut.length - final.cuts[at].length <= allowance
    expect cut.length % 5 == 0 or cut.length == pile[at].length
  }
}

// Every length that a first cut could have, from this one up.
fn lengths_from(first: Cut, final: Cut, pile: [Leaf], allowance: Int) -> List<Int> {
  List.filled_by(allowance + 1, extra => final.length + extra).filter(length => {
    length >= first.length and (length % 5 == 0 or length == pile[final.leaf].length)
  })
}

test "of up to three first cuts, none could be longer unless another were shorter" (seed: Int) {
  (asked, pile, final) = drawn(seed, 3)
  first = spring(asked, pile, :left, final, 20).cuts
  for second in lengths_from(first[1], final.cuts[1], pile, 20) {
    for third in lengths_from(first[2], final.cuts[2], pile, 20) {
      for fourth in lengths_from(first[3], final.cuts[3], pile, 20) {
        cuts = cut_to([1400, second, third, fourth])
        expect (offer.safe_spring(asked, pile, :left, cuts) is not none) == (cuts == first)
      }
    }
  }
}

test "of many first cuts, no one could be longer" (seed: Int) {
  (asked, pile, final) = drawn(seed, 6)
  first = spring(asked, pile, :left, final, 20).cuts
  for at in 1..first.size {
    for length in lengths_from(first[at], final.cuts[at], pile, 20) {
      cuts = first.map(cut => if cut.leaf == at { Cut { ..cut, length } } else { cut })
      expect (offer.safe_spring(asked, pile, :left, cuts) is not none) == (cuts == first)
    }
  }
}
