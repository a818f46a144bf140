// Cuts that leave something to trim. Members drive on them, so a spring that's built with them has
// to keep every rule for an offer, apart from its height and its match with the other side.
import ./car { Car, Cut, cut_step, marked_cut }
import ./leaves { Leaf, Side }
import ./offer { Spring }

pub type Allowance = Int
  where 5 <= it <= 100 and it % 5 == 0, "must be a multiple of 5 from 5 to 100 mm"

// The places in the stack, from the top down, of the lower leaves that aren't whole.
pub fn cut_places(pile: [Leaf], cuts: [Cut]) -> List<Size> {
  var places = List<Size>()
  for at in 1..cuts.size {
    if cuts[at].length < pile[cuts[at].leaf].length { places.push(at) }
  }

  places
}

// The spring to try on the car, before it's trimmed to the sheet's.
pub fn spring(car: Car, pile: [Leaf], side: Side, final: Spring, allowance: Allowance) -> Spring {
  Trial { car, pile, side, final, allowance }.evenly_longer()
}

type Trial { car: Car, pile: [Leaf], side: Side, final: Spring, allowance: Allowance }

// Gives all the leaves the same allowance, which is the greatest that's safe. A longer leaf can
// raise its own stress or another's.
fn Trial.evenly_longer(self) -> Spring {
  for steps in reverse 1..=(@allowance / cut_step) {
    cuts = all_lengthened(@pile, @final.cuts, steps * cut_step)
    if offer.safe_spring(@car, @pile, @side, cuts) is some(safe) { return safe }
  }

  @final
}

fn all_lengthened(pile: [Leaf], final: [Cut], extra: Int) -> List<Cut> {
  var cuts = copy final
  for at in 1..cuts.size { cuts[at] = lengthened(pile, cuts[at], cuts[at - 1], extra) }
  cuts
}

// The cut with as much of the extra length as its leaf can spare, and as fits under the one above.
fn lengthened(pile: [Leaf], cut: Cut, above: Cut, extra: Int) -> Cut {
  longest = marked_cut(pile, cut.leaf, min(cut.length + extra, above.length - 1))
  if longest.length > cut.length { longest } else { cut }
}
