// The springs that are on the car now.
import ./car { Car, Keep, Ride }
import ./cutting { Cut }
import ./leaves { Leaf, Length, Side }
import ./offer { Spring, least_reach }
import ./top_leaves { needs_eyes, shackle_play }

// A greater correction, in millimeters, means that the load or a measurement is wrong.
pub const most_correction = 30.0

// Slips in measuring the leaves can explain a spring that stands this much lower than the model's.
const explained_sag = 10.0

// The side's leaves, whole, with the longest on top.
pub fn cuts(pile: [Leaf], side: Side) -> List<Cut> {
  claim result.size == pile.count(leaf => leaf.side == side)
  claim every cut: Cut { result.has(cut) == offer.is_whole_leaf_of(pile, side, cut) }
  claim every i in 1..result.size { result[i].length <= result[i - 1].length }

  var own = List<Cut>()
  for at, leaf in pile {
    if leaf.side == side { own.push(Cut { leaf: at, length: leaf.length }) }
  }

  own.sorted_by(cut => -cut.length)
}

// The length of the longest top leaf that's kept, or none if the kept springs have no leaves.
pub fn span(pile: [Leaf], keep: Keep) -> Length? {
  kept = pile.filter(leaf => leaf.side is some(side) and keep.has(side))
  kept.max_by(leaf => leaf.length)?.length
}

pub fn spring(car: Car, pile: [Leaf], side: Side) -> Spring {
  require misfit(car, pile, side) is none

  claim result.cuts == cuts(pile, side) and offer.has_own_figures(car, pile, side, result)
  claim offer.is_sound_spring(car, pile, side, result) == offer.is_safe(car, result)

  Spring(car, pile, side, cuts(pile, side))
}

// A present spring's parked height, on the car and in the model.
pub data Correction { measured: F64, modeled: F64 }

// Returns none if the side wasn't measured. If it was, its spring can't be a misfit.
pub fn correction(car: Car, pile: [Leaf], side: Side) -> Correction? {
  measured = try car.measured(side)
  Correction { measured, modeled: car.ride(pile, cuts(pile, side)).height }
}

pub fn Correction.amount(self) -> F64 { @measured - @modeled }

// Whether the measurements suggest that the car is heavier than its load says.
pub fn stands_low(car: Car, pile: [Leaf]) -> Bool {
  corrections = Side.all.filter_map(side => correction(car, pile, side))
  not corrections.is_empty() and corrections.all(found => found.amount() < -explained_sag)
}

// Adds the correction's amount to both heights. Subtracting first leaves no rounding in the present
// spring's, so it stands at exactly what was measured.
pub fn corrected(take ride: Ride, by: Correction?) -> Ride {
  if by is some(Correction { measured, modeled }) {
    ride.height = ride.height - modeled + measured
    ride.full_height = ride.full_height - modeled + measured
  }

  ride
}

// Why a present spring could be no part of an offer, whatever its figures.
pub type Misfit =
  | no_leaves
  | too_many_leaves(count: Int)
  | same_length(upper: Cut, lower: Cut)
  | eyes_below_top(Cut)
  | top_without_eyes(Cut)
  | top_off_span(Cut)
  | top_within_clamp(Cut)
  | stub(Cut)

pub fn misfit(car: Car, pile: [Leaf], side: Side) -> Misfit? {
  claim (result is none) == offer.fits(car, pile, cuts(pile, side))

  own = cuts(pile, side)
  top = own.first() else return :no_leaves
  if own.size > car.max_leaves { return :too_many_leaves(own.size) }
  if top.length <= car.clamp_length { return :top_within_clamp(top) }

  for i in 1..own.size {
    if own[i].length == own[i - 1].length { return :same_length(own[i - 1], own[i]) }
    if pile[own[i].leaf].has_eyes { return :eyes_below_top(own[i]) }
    if own[i].length < car.clamp_length + 2 * least_reach { return :stub(own[i]) }
  }

  has_eyes = pile[top.leaf].has_eyes
  if not has_eyes and needs_eyes(pile) { return :top_without_eyes(top) }
  play = if has_eyes { shackle_play } else { 0 }
  if (top.length - car.span).abs() > play { :top_off_span(top) } else { none }
}
