// Cuts that leave something to trim. Members drive on them, so a spring that's built with them has
// to keep every rule for an offer, apart from its height and its match with the other side.
import ./car { Car, Cut, cut_step, marked_cut }
import ./leaves { Leaf, Side }
import ./offer { Spring }

// Neighbors can be safe if they're lengthened together, though neither is alone. Each one more here
// makes up to 21 times as many stacks to try.
const leaves_at_once = 3

pub type Allowance = Int
  where 5 <= it <= 100 and it % 5 == 0, "must be a multiple of 5 from 5 to 100 mm"

// The places in the stack, from the top down, of the lower leaves that aren't whole.
pub fn cut_places(pile: [Leaf], cuts: [Cut]) -> List<Size> {
  var places = List<Size>()
  for at in 1..cuts.size {
    if cuts[at].length < pile[cuts[at].leaf].length { places.push(at) }
  }

  places
}

// The spring to try on the car, before it's trimmed to the sheet's.
pub fn spring(car: Car, pile: [Leaf], side: Side, final: Spring, allowance: Allowance) -> Spring {
  trial = Trial { car, pile, side, final, allowance }
  places = cut_places(pile, final.cuts)
  var first = trial.evenly_longer()
  loop {
    before = total_length(first.cuts)
    for start in 0..places.size {
      first = trial.longer_at(first, places[start..].first_items(leaves_at_once))
    }

    if total_length(first.cuts) <= before { return first }
  }
}

type Trial { car: Car, pile: [Leaf], side: Side, final: Spring, allowance: Allowance }

// Gives all the leaves the same allowance, which is the greatest that's safe. A longer leaf can
// raise its own stress or another's.
fn Trial.evenly_longer(self) -> Spring {
  for steps in reverse 1..=(@allowance / cut_step) {
    cuts = all_lengthened(@pile, @final.cuts, steps * cut_step)
    if offer.safe_spring(@car, @pile, @side, cuts) is some(safe) { return safe }
  }

  @final
}

// Tries every way to lengthen the leaves at these places, and returns the longest that's safe.
fn Trial.longer_at(self, first: Spring, places: [Size]) -> Spring {
  var stacks: List<List<Cut>> = [first.cuts]
  for at in places { stacks += stacks.flat_map(cuts => @longer_stacks(cuts, at)) }

  for cuts in stacks[1..].sorted_by(cuts => -total_length(cuts)) {
    // This rules out most stacks, and is far quicker than the touching stress.
    if @car.ride(@pile, cuts).peak_stress() > @car.stress_limit { continue }
    if offer.safe_spring(@car, @pile, @side, cuts) is some(safe) { return safe }
  }

  first
}

// The stack with each greater length that the leaf at this place may have.
fn Trial.longer_stacks(self, take cuts: List<Cut>, at: Size) -> List<List<Cut>> {
  var stacks = List<List<Cut>>()
  for steps in 1..=(@allowance / cut_step) {
    cut = lengthened(@pile, @final.cuts[at], cuts[at - 1], steps * cut_step)
    if cut.length > cuts[at].length {
      cuts[at] = cut
      stacks.push(cuts)
    }
  }

  stacks
}

fn total_length(cuts: [Cut]) -> Int { cuts.sum(cut => cut.length) }

fn all_lengthened(pile: [Leaf], final: [Cut], extra: Int) -> List<Cut> {
  var cuts = copy final
  for at in 1..cuts.size { cuts[at] = lengthened(pile, cuts[at], cuts[at - 1], extra) }
  cuts
}

// The cut with as much of the extra length as its leaf can spare, and as fits under the one above.
fn lengthened(pile: [Leaf], cut: Cut, above: Cut, extra: Int) -> Cut {
  longest = marked_cut(pile, cut.leaf, min(cut.length + extra, above.length - 1))
  if longest.length > cut.length { longest } else { cut }
}
