// The rules that a pair of springs has to meet. Only `approve` can make an Offer, and only an Offer
// is offered, so the search is free to propose anything.
import ./car { Car, Ride }
import ./cutting { Cut }
import ./leaves { Leaf, Side }
import ./present
import ./statics { Loading }
import ./top_leaves { needs_eyes, shackle_play }

// The two sides' bounce frequencies may differ by this fraction of the lower one.
pub const bounce_mismatch = 0.05

// A lower leaf sticks out of the clamp by at least this much at each end. A shorter stub is no
// slender beam, and the model would have it carry tons.
pub const least_reach = 50

// The ride's heights include its side's correction.
pub data Spring { cuts: List<Cut>, ride: Ride, touching_stress: F64 }
pub type Offer { pub readonly left: Spring, pub readonly right: Spring }

pub fn Spring.new(car: Car, pile: [Leaf], side: Side, cuts: [Cut]) -> Spring {
  Spring {
    cuts: copy cuts,
    ride: present.corrected(car.ride(pile, cuts), present.correction(car, pile, side)),
    touching_stress: car.touching_stress(pile, cuts),
  }
}

// Either figure can be the greater.
pub fn Spring.worst_stress(self) -> F64 { max(@ride.peak_stress(), @touching_stress) }

// Returns the pair with its figures, or none if it breaks a rule.
pub fn approve(car: Car, pile: [Leaf], left: [Cut], right: [Cut]) -> Offer? {
  claim if result is some(offer) { offer.left.cuts == left and offer.right.cuts == right }
  claim if result is some(offer) { is_sound(car, pile, offer) }

  // No pair that keeps the rules is refused.
  claim every pair: Offer {
    if pair.left.cuts == left and pair.right.cuts == right and is_sound(car, pile, pair) {
      result is not none
    }
  }

  if left.any(cut => right.any(other => other.leaf == cut.leaf)) { return none }
  offer = Offer {
    left: try safe_spring(car, pile, :left, left),
    right: try safe_spring(car, pile, :right, right),
  }

  if is_matched(car, offer.left.ride, offer.right.ride) { offer } else { none }
}

// Returns one side's spring with its figures, or none if it breaks a rule by itself. Its height is
// left for `approve` to judge.
pub fn safe_spring(car: Car, pile: [Leaf], side: Side, cuts: [Cut]) -> Spring? {
  claim if result is some(spring) {
    spring.cuts == cuts and is_sound_spring(car, pile, side, spring)
  }

  claim every spring: Spring {
    if spring.cuts == cuts and is_sound_spring(car, pile, side, spring) {
      identical(result, spring)
    }
  }

  if not fits(car, pile, cuts) { return none }
  if car.is_kept(side) and not builds_on(car, present.cuts(pile, side), cuts) { return none }
  spring = Spring(car, pile, side, cuts)
  if is_safe(car, spring) { spring } else { none }
}

// Whether these cuts make a spring that can go on the car, whatever its figures.
pub fn fits(car: Car, pile: [Leaf], cuts: [Cut]) -> Bool {
  can_stack(car, pile, cuts) and has_top(car, pile, cuts)
}

// Whether these cuts can be made, and clamped in this order.
pub fn can_stack(car: Car, pile: [Leaf], cuts: [Cut]) -> Bool {
  1 <= cuts.size <= car.max_leaves
    and cuts.all(
      cut => cut.leaf < pile.size and car.clamp_length < cut.length <= pile[cut.leaf].length
    )
    and cuts[1..].all(cut => {
      not pile[cut.leaf].has_eyes and cut.length >= car.clamp_length + 2 * least_reach
    })
    and is_stepped(cuts)
}

fn is_stepped(cuts: [Cut]) -> Bool {
  claim result == (repeats_no_leaf(cuts) and gets_shorter(cuts))

  for i, lower in cuts {
    if cuts[..i].any(upper => upper.leaf == lower.leaf or upper.length <= lower.length) {
      return false
    }
  }

  true
}

fn has_top(car: Car, pile: [Leaf], cuts: [Cut]) -> Bool {
  top = cuts[0]
  leaf = pile[top.leaf]
  if leaf.has_eyes {
    return top.length == leaf.length and (top.length - car.span).abs() <= shackle_play
  }

  top.length == car.span and not needs_eyes(pile)
}

// Whether these cuts are the kept ones, with no more added below the top one than is allowed.
pub fn builds_on(car: Car, kept: [Cut], cuts: [Cut]) -> Bool {
  cuts.size - kept.size <= car.most_added and kept.has(cuts[0]) and kept.all(cut => cuts.has(cut))
}

pub fn is_safe(car: Car, spring: Spring) -> Bool {
  claim result
    == (spring.touching_stress <= car.stress_limit
      and every stress in spring.ride.peak_stresses { stress <= car.stress_limit })

  spring.touching_stress <= car.stress_limit
    and spring.ride.peak_stresses.all(stress => stress <= car.stress_limit)
}

pub fn is_matched(car: Car, left: Ride, right: Ride) -> Bool {
  claim result == (sits_level(car, left, right) and bounces_alike(left, right))

  car.is_near(left.height, car.height)
    and car.is_near(right.height, car.height)
    and car.is_near(left.height, right.height)
    and car.is_near(left.full_height, right.full_height)
    and has_matching_bounce(left, right)
}

pub fn has_matching_bounce(left: Ride, right: Ride) -> Bool {
  (left.bounce - right.bounce).abs() <= bounce_mismatch * min(left.bounce, right.bounce)
}

// The promises, written apart from the code that checks them.

pub spec fn is_sound(car: Car, pile: [Leaf], offer: Offer) -> Bool {
  is_sound_pair(car, pile, offer.left, offer.right)
}

pub spec fn is_sound_pair(car: Car, pile: [Leaf], left: Spring, right: Spring) -> Bool {
  is_sound_spring(car, pile, :left, left)
    and is_sound_spring(car, pile, :right, right)
    and shares_no_leaf(left.cuts, right.cuts)
    and sits_level(car, left.ride, right.ride)
    and bounces_alike(left.ride, right.ride)
}

pub spec fn is_sound_spring(car: Car, pile: [Leaf], side: Side, spring: Spring) -> Bool {
  is_never_longer(pile, spring.cuts)
    and repeats_no_leaf(spring.cuts)
    and gets_shorter(spring.cuts)
    and spring.cuts.size <= car.max_leaves
    and reaches_hangers(car, pile, spring.cuts)
    and keeps_eyes(pile, spring.cuts)
    and clears_clamp(car, spring.cuts)
    and (not car.is_kept(side) or keeps_spring(car, pile, side, spring.cuts))
    and has_own_figures(car, pile, side, spring)
    and only_pushes(spring.ride)
    and is_within_limit(car, spring)
    and car.touching_stress(pile, spring.cuts) <= car.stress_limit
    and bears(car, pile, spring.cuts, statics.unloaded(car, pile, spring.cuts))
    and bears(car, pile, spring.cuts, statics.parked(car, spring.ride))
    and bears(car, pile, spring.cuts, statics.fully_loaded(car, spring.ride))
}

// The figures are the model's for these cuts, and only the two heights are corrected.
pub spec fn has_own_figures(car: Car, pile: [Leaf], side: Side, spring: Spring) -> Bool {
  model = car.ride(pile, spring.cuts)
  height = on_the_car(car, pile, side, model.height)
  full_height = on_the_car(car, pile, side, model.full_height)
  identical(spring.ride, Ride { ..model, height, full_height })
    and identical(spring.touching_stress, car.touching_stress(pile, spring.cuts))
}

spec fn on_the_car(car: Car, pile: [Leaf], side: Side, height: F64) -> F64 {
  measured = (if side == :left { car.measured_left } else { car.measured_right }) else return height
  height - car.ride(pile, present.cuts(pile, side)).height + measured
}

// A top leaf without eyes may still be cut to the span.
pub spec fn is_uncut(pile: [Leaf], offer: Offer) -> Bool {
  is_whole_below_top(pile, offer.left.cuts) and is_whole_below_top(pile, offer.right.cuts)
}

pub spec fn is_whole_below_top(pile: [Leaf], cuts: [Cut]) -> Bool {
  every i in 1..cuts.size {
    cuts[i].leaf < pile.size and cuts[i].length == pile[cuts[i].leaf].length
  }
}

spec fn is_never_longer(pile: [Leaf], cuts: [Cut]) -> Bool {
  every cut in cuts { cut.leaf < pile.size and cut.length <= pile[cut.leaf].length }
}

spec fn repeats_no_leaf(cuts: [Cut]) -> Bool {
  every i in 0..cuts.size {
    every j in 0..i { cuts[j].leaf != cuts[i].leaf }
  }
}

spec fn shares_no_leaf(left: [Cut], right: [Cut]) -> Bool {
  every cut in left {
    every other in right { cut.leaf != other.leaf }
  }
}

pub spec fn gets_shorter(cuts: [Cut]) -> Bool {
  every i in 1..cuts.size { cuts[i].length < cuts[i - 1].length }
}

// If any leaf has eyes, the top one has. Otherwise it's cut to the span.
spec fn reaches_hangers(car: Car, pile: [Leaf], cuts: [Cut]) -> Bool {
  top = cuts.first() else return false
  if any leaf in pile { leaf.has_eyes } {
    has_eyes(pile, top) and car.span - 10 <= top.length <= car.span + 10
  } else {
    top.length == car.span
  }
}

// A leaf with eyes only goes on top, and is never cut.
spec fn keeps_eyes(pile: [Leaf], cuts: [Cut]) -> Bool {
  every i, cut in cuts {
    if has_eyes(pile, cut) { i == 0 and cut.length == pile[cut.leaf].length }
  }
}

spec fn has_eyes(pile: [Leaf], cut: Cut) -> Bool {
  cut.leaf < pile.size and pile[cut.leaf].has_eyes
}

// Every leaf sticks out of the clamp, and a lower one by 50 mm at each end.
spec fn clears_clamp(car: Car, cuts: [Cut]) -> Bool {
  every i, cut in cuts {
    cut.length > car.clamp_length and (i == 0 or (cut.length - car.clamp_length) / 2 >= 50)
  }
}

// Every leaf that's on this side now is there whole, one of them is on top, and it has gained no
// more than is allowed.
spec fn keeps_spring(car: Car, pile: [Leaf], side: Side, cuts: [Cut]) -> Bool {
  top = cuts.first() else return false
  has_whole_spring(pile, side, cuts)
    and is_whole_leaf_of(pile, side, top)
    and cuts.size <= pile.count(leaf => leaf.side == side) + car.most_added
}

pub spec fn has_whole_spring(pile: [Leaf], side: Side, cuts: [Cut]) -> Bool {
  every cut: Cut {
    if is_whole_leaf_of(pile, side, cut) { cuts.has(cut) }
  }
}

pub spec fn is_whole_leaf_of(pile: [Leaf], side: Side, cut: Cut) -> Bool {
  cut.leaf < pile.size and pile[cut.leaf].side == side and cut.length == pile[cut.leaf].length
}

spec fn only_pushes(ride: Ride) -> Bool {
  (every force in ride.contact_forces { force >= 0.0 })
    and (every force in ride.full_contact_forces { force >= 0.0 })
}

spec fn is_within_limit(car: Car, spring: Spring) -> Bool {
  stresses = spring.ride.peak_stresses
  stresses.size == spring.cuts.size and every stress in stresses { stress <= car.stress_limit }
}

// Whatever the ride's figures say, these forces stress no leaf beyond the limit.
spec fn bears(car: Car, pile: [Leaf], cuts: [Cut], loading: Loading) -> Bool {
  every place in 0..cuts.size {
    statics.stress(car, pile, cuts, loading, place) <= car.stress_limit
  }
}

// A measurement is a decimal, so it's allowed the error of holding it in binary.
spec fn sits_level(car: Car, left: Ride, right: Ride) -> Bool {
  is_modeled = car.measured_left is none and car.measured_right is none
  allowed: F64 = if is_modeled { car.tolerance } else { car.tolerance + 1e-11 }
  (left.height - car.height).abs() <= allowed
    and (right.height - car.height).abs() <= allowed
    and (left.height - right.height).abs() <= allowed
    and (left.full_height - right.full_height).abs() <= allowed
}

// Whichever side is taken as the measure, the other's bounce is within 5% of it.
spec fn bounces_alike(left: Ride, right: Ride) -> Bool {
  difference = (left.bounce - right.bounce).abs()
  difference <= 0.05 * left.bounce and difference <= 0.05 * right.bounce
}
