// Cuts that leave something to trim. Members drive on them, so a spring that's built with them has
// to keep every rule for an offer, apart from its height and its match with the other side.
import ./car { Car }
import ./cutting { Cut, cut_step, marked_cut }
import ./leaves { Leaf, Side }
import ./offer { Spring }

// Neighbors can be safe if they're lengthened together, though neither is alone. Each one more here
// makes up to 21 times as many stacks to try.
const leaves_at_once = 3

pub type Allowance = Int
  where 5 <= it <= 100 and it % 5 == 0, "must be a multiple of 5 from 5 to 100 mm"

// The places in the stack, from the top down, of the lower leaves that aren't whole.
pub fn cut_places(pile: [Leaf], cuts: [Cut]) -> List<Size> {
  var places = List<Size>()
  for at in 1..cuts.size {
    if cuts[at].length < pile[cuts[at].leaf].length { places.push(at) }
  }

  places
}

// The spring to try on the car, before it's trimmed to the sheet's.
pub fn spring(car: Car, pile: [Leaf], side: Side, final: Spring, allowance: Allowance) -> Spring {
  proved require offer.is_sound_spring(car, pile, side, final)

  claim is_fit_to_try(car, pile, side, result, final, allowance)
  claim terminates

  // No cut is held back if the spring would keep the rules with the full allowance.
  claim every full: Spring {
    if offer.is_sound_spring(car, pile, side, full)
        and adds_all(pile, full.cuts, final.cuts, allowance) {
      result.cuts == full.cuts
    }
  }

  trial = Trial { car, pile, side, final, allowance }
  places = cut_places(pile, final.cuts)
  var first = trial.evenly_longer()
  spec even = first.cuts
  loop {
    invariant trial.admits(first) and trial.may_lengthen(even, first.cuts)

    // No leaf is over 5000 mm.
    decreases 5000 * final.cuts.size - first.cuts.sum(cut => cut.length)

    before = total_length(first.cuts)
    for start in 0..places.size {
      invariant trial.admits(first) and trial.may_lengthen(even, first.cuts)

      first = trial.longer_at(first, places[start..].first_items(leaves_at_once))
    }

    if total_length(first.cuts) <= before { return first }
  }
}

type Trial { car: Car, pile: [Leaf], side: Side, final: Spring, allowance: Allowance }
  claim offer.is_sound_spring(@car, @pile, @side, @final)

// Gives all the leaves the same allowance, which is the greatest that's safe. A longer leaf can
// raise its own stress or another's.
fn Trial.evenly_longer(self) -> Spring {
  claim @admits(result)
  claim every full: Spring {
    if offer.is_sound_spring(@car, @pile, @side, full)
        and adds_all(@pile, full.cuts, @final.cuts, @allowance) {
      result.cuts == full.cuts
    }
  }

  for steps in reverse 1..=(@allowance / cut_step) {
    cuts = all_lengthened(@pile, @final.cuts, steps * cut_step)
    if offer.safe_spring(@car, @pile, @side, cuts) is some(safe) { return safe }
  }

  @final
}

// Tries every way to lengthen the leaves at these places, and returns the longest that's safe.
fn Trial.longer_at(self, first: Spring, places: [Size]) -> Spring {
  proved require @admits(first)

  claim @admits(result) and @may_lengthen(first.cuts, result.cuts)

  var stacks: List<List<Cut>> = [first.cuts]
  for at in places {
    invariant every cuts in stacks { @may_lengthen(first.cuts, cuts) }

    stacks += stacks.flat_map(cuts => @longer_stacks(cuts, at))
  }

  for cuts in stacks[1..].sorted_by(cuts => -total_length(cuts)) {
    // This rules out most stacks, and is far quicker than the touching stress.
    if @car.ride(@pile, cuts).peak_stress() > @car.stress_limit { continue }
    if offer.safe_spring(@car, @pile, @side, cuts) is some(safe) { return safe }
  }

  first
}

// The stack with each greater length that the leaf at this place may have.
fn Trial.longer_stacks(self, cuts: [Cut], at: Size) -> List<List<Cut>> {
  claim if trims_to(cuts, @final.cuts, @allowance) {
    every longer in result { @may_lengthen(cuts, longer) }
  }

  var stacks = List<List<Cut>>(), longer = copy cuts
  for steps in 1..=(@allowance / cut_step) {
    invariant if trims_to(cuts, @final.cuts, @allowance) {
      @may_lengthen(cuts, longer) and every stack in stacks { @may_lengthen(cuts, stack) }
    }

    cut = lengthened(@pile, @final.cuts[at], cuts[at - 1], steps * cut_step)
    if cut.length > longer[at].length {
      longer[at] = cut
      stacks.push(longer)
    }
  }

  stacks
}

fn total_length(cuts: [Cut]) -> Int { cuts.sum(cut => cut.length) }

fn all_lengthened(pile: [Leaf], final: [Cut], extra: Size) -> List<Cut> {
  proved require every cut in final { cut.length > 0 }

  claim trims_to(result, final, extra)
  claim every full: List<Cut> {
    if offer.gets_shorter(full) and adds_all(pile, full, final, extra) { result == full }
  }

  var cuts = copy final
  for at in 1..cuts.size {
    invariant every full: List<Cut> {
      if offer.gets_shorter(full) and adds_all(pile, full, final, extra) {
        every i, cut in cuts {
          cut == (if i < at { full[i] } else { final[i] })
        }
      }
    }

    cuts[at] = lengthened(pile, final[at], cuts[at - 1], extra)
  }

  cuts
}

// The cut with as much of the extra length as its leaf can spare, and as fits under the one above.
fn lengthened(pile: [Leaf], cut: Cut, above: Cut, extra: Size) -> Cut {
  proved require cut.length > 0

  claim result.leaf == cut.leaf and cut.length <= result.length <= cut.length + extra

  longest = marked_cut(pile, cut.leaf, min(cut.length + extra, above.length - 1))
  if longest.length > cut.length { longest } else { cut }
}

// The promises, written apart from the code that keeps them.

pub spec fn is_fit_to_try(
  car: Car,
  pile: [Leaf],
  side: Side,
  first: Spring,
  final: Spring,
  allowance: Int,
) -> Bool {
  offer.is_sound_spring(car, pile, side, first) and trims_to(first.cuts, final.cuts, allowance)
}

spec fn Trial.admits(self, first: Spring) -> Bool {
  is_fit_to_try(@car, @pile, @side, first, @final, @allowance)
}

spec fn Trial.may_lengthen(self, cuts: [Cut], longer: [Cut]) -> Bool {
  trims_to(longer, @final.cuts, @allowance)
    and longer.size == cuts.size
    and every at, cut in longer { cut.length >= cuts[at].length }
}

// They're the same leaves in the same order, and only the lower ones have anything to trim.
spec fn trims_to(first: [Cut], final: [Cut], allowance: Int) -> Bool {
  first.size == final.size and every at, cut in first {
    cut.leaf == final[at].leaf
      and 0 <= cut.length - final[at].length <= (if at == 0 { 0 } else { allowance })
  }
}

// Each lower leaf has all the extra length and ends on a mark, or is whole for want of it.
spec fn adds_all(pile: [Leaf], first: [Cut], final: [Cut], extra: Int) -> Bool {
  trims_to(first, final, extra) and every at, cut in first {
    cut.leaf < pile.size
      and (at == 0
        or cut.length == pile[cut.leaf].length
        or (cut.length == final[at].length + extra
          and cut.length < pile[cut.leaf].length
          and cut.length % 5 == 0))
  }
}
