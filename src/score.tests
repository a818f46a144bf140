import ./cutting { Cut }
import ./fixtures { leaf, sedan }
import ./offer

fn pile() -> List<Leaf> { [leaf(1400, 15.0, 110.0)] }

fn spring(
  height: F64,
  full_height: F64,
  bounce: F64,
  stress: F64 = 800.0,
  touching_stress: F64 = 100.0,
) -> Spring {
  cuts: List<Cut> = [Cut { leaf: 0, length: 1400 }]
  plain = sedan().ride(pile(), cuts)
  ride = Ride { ..plain, height, full_height, bounce, peak_stresses: [stress] }
  Spring { cuts, ride, touching_stress }
}

// If the two disagreed, the search could pass over a good pair for one that's then refused.
test "a pair scores no fault just when the final check would find none" {
  // Each figure is tried at its limit and just beyond, either way.
  heights = [54.9, 55.0, 59.9, 60.0, 60.1, 65.0, 65.1]
  full_height = each(24.9, 25.0, 35.0, 35.1)
  bounce = each(1.333, 1.334, 1.469, 1.471)
  stress = each(900.0, 900.1)
  touching_stress = each(900.0, 900.1)

  for one in heights.map(height => spring(height, 30.0, 1.4)) {
    for other in heights.map(
      height => spring(height, full_height, bounce, stress, touching_stress)
    ) {
      for (left, right) in [(one, other), (other, one)] {
        score = Score(sedan(), pile(), left, right)
        expect (score.miss == 0.0) == offer.is_matched(sedan(), left.ride, right.ride)
        expect (score.overstress == 0.0) == offer.is_safe(sedan(), other)
      }
    }
  }
}

test "safety ranks before the height, and the height before taste" {
  hard = spring(64.0, 30.0, 3.0, 900.0)
  a_little_high = spring(66.0, 30.0, 1.4, 100.0)
  far_too_high = spring(500.0, 30.0, 1.4)
  overstressed = spring(60.0, 30.0, 1.4, 900.1)
  expect twin_rank(hard)
    < twin_rank(a_little_high)
    < twin_rank(far_too_high)
    < twin_rank(overstressed)
}

fn twin_rank(side: Spring) -> (F64, F64, F64) { Score(sedan(), pile(), side, side).rank() }

type Overstress = Int where 901 <= it <= 3000

test "of two unsafe pairs, the one with the lower peak ranks first" (
  one: (Overstress, Overstress),
  other: (Overstress, Overstress),
) {
  if max(one.0, one.1) < max(other.0, other.1) { expect stressed_rank(one) < stressed_rank(other) }
}

fn stressed_rank(stresses: (Overstress, Overstress)) -> (F64, F64, F64) {
  sides = [stresses.0, stresses.1].map(stress => spring(60.0, 30.0, 1.4, F64(stress)))
  Score(sedan(), pile(), sides[0], sides[1]).rank()
}
