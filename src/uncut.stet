// Tries every pair that needs no lower leaf cut. A small pile has few enough: twelve leaves make at
// most 2048 such stacks.
import ./car { Car }
import ./cutting { Cut }
import ./leaves { Leaf, Side }
import ./offer { Offer, Spring }
import ./present
import ./score { Score }
import ./top_leaves { top_cuts }

// Each leaf beyond this could double the work.
pub const largest_pile = 12

pub fn best_pair(car: Car, pile: [Leaf]) -> Offer? {
  claim if result is some(found) { can_be_offered(car, pile, found) }
  claim every pair: Offer {
    if can_be_offered(car, pile, pair) and offer.is_uncut(pile, pair) { result is not none }
  }

  (lefts, rights) = (springs(car, pile, :left), springs(car, pile, :right))

  // Both sides of an uncut pair are among those.
  prove every pair: Offer {
    if can_be_offered(car, pile, pair) and offer.is_uncut(pile, pair) {
      (any left in lefts { identical(left, pair.left) })
        and (any right in rights { identical(right, pair.right) })
    }
  }

  var pairs = List<Offer>()
  for at, left in lefts {
    invariant every found in pairs { can_be_offered(car, pile, found) }
    invariant every pair: Offer {
      if pairs.is_empty() and can_be_offered(car, pile, pair) and offer.is_uncut(pile, pair) {
        every i in 0..at { not identical(lefts[i], pair.left) }
      }
    }

    pairs += rights.filter_map(right => paired(car, pile, left, right))
  }

  pairs.min_by(pair => Score(car, pile, pair.left, pair.right).drawback)
}

fn paired(car: Car, pile: [Leaf], left: Spring, right: Spring) -> Offer? {
  claim if result is some(found) { can_be_offered(car, pile, found) }
  claim every pair: Offer {
    if can_be_offered(car, pile, pair)
        and identical(pair.left, left)
        and identical(pair.right, right) {
      result is not none
    }
  }

  if car.keep is none and right.cuts[0].leaf <= left.cuts[0].leaf { return none }
  if not offer.is_matched(car, left.ride, right.ride) { return none }
  offer.approve(car, pile, left.cuts, right.cuts)
}

// The uncut springs that are safe on this side, and stand at the height.
fn springs(car: Car, pile: [Leaf], side: Side) -> List<Spring> {
  claim every spring: Spring {
    if offer.is_sound_spring(car, pile, side, spring)
        and offer.is_whole_below_top(pile, spring.cuts)
        and car.is_near(spring.ride.height, car.height) {
      any found in result { identical(found, spring) }
    }
  }

  correction = present.correction(car, pile, side)
  stacks(car, pile).filter_map(cuts => {
    // This rules out most stacks, and is far quicker than the touching stress.
    height = present.corrected(car.ride(pile, cuts), correction).height
    if car.is_near(height, car.height) { offer.safe_spring(car, pile, side, cuts) } else { none }
  })
}

fn stacks(car: Car, pile: [Leaf]) -> List<List<Cut>> {
  claim every cuts: List<Cut> {
    if offer.fits(car, pile, cuts) and offer.is_whole_below_top(pile, cuts) { result.has(cuts) }
  }

  var all = List<List<Cut>>()
  var tallest: List<List<Cut>> = top_cuts(pile, car.span).map(top => [top])
  for size in 1..(car.max_leaves + 1) {
    invariant every cuts: List<Cut> {
      if offer.fits(car, pile, cuts) and offer.is_whole_below_top(pile, cuts) {
        if cuts.size < size { all.has(cuts) } else { tallest.has(cuts[..size]) }
      }
    }

    tallest.retain(cuts => offer.can_stack(car, pile, cuts))
    all += tallest
    tallest = taller(pile, tallest)
  }

  all
}

// Each of these stacks, with each whole leaf put under it.
fn taller(pile: [Leaf], shorter: [List<Cut>]) -> List<List<Cut>> {
  claim every cuts: List<Cut> {
    every size in 1..cuts.size {
      if offer.is_whole_below_top(pile, cuts) and shorter.has(cuts[..size]) {
        result.has(cuts[..(size + 1)])
      }
    }
  }

  shorter.flat_map(cuts => {
    List.filled_by(pile.size, leaf => cuts + [Cut { leaf, length: pile[leaf].length }])
  })
}

// If neither is kept, the left spring is the one whose top leaf comes first in the list.
pub spec fn can_be_offered(car: Car, pile: [Leaf], pair: Offer) -> Bool {
  offer.is_sound(car, pile, pair)
    and (car.keep is not none or pair.left.cuts[0].leaf < pair.right.cuts[0].leaf)
}
