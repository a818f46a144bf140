// The pairs that the search tries. Unlike an Offer, one may be overstressed or miss the height, and
// its touching stress is only worked out on demand, since that's slow.
import ./car { Car }
import ./cutting { Cut }
import ./leaves { Leaf, Side }
import ./offer { Spring }
import ./present { Correction }
import ./score { Score }

// A spring has this as its touching stress until it's worked out. No spring has less, so that can
// only make a pair's score worse.
const unsolved = 0.0

pub data Sides<T> { left: T, right: T }

// Puts `one` on this side, and `other` across from it.
pub fn Sides.with_one_on(side: Side, take one: T, take other: T) -> Sides<T> {
  match side {
    :left => Sides { left: one, right: other }
    :right => Sides { left: other, right: one }
  }
}

pub fn Sides.on(self, side: Side) -> read T {
  match side {
    :left => @left
    :right => @right
  }
}

pub data Pair { springs: Sides<Spring>, score: Score }

pub fn Pair.rank(self) -> (F64, F64, F64) { @score.rank() }

pub fn Pair.uses_leaf(self, leaf: Size) -> Bool {
  @springs.left.cuts.any(cut => cut.leaf == leaf)
    or @springs.right.cuts.any(cut => cut.leaf == leaf)
}

// A car and a pile, with what every step needs to know of the present springs.
pub type Request {
  pub readonly car: Car,
  pub readonly pile: [Leaf],
  pub readonly kept: Sides<List<Cut>?>,
  corrections: Sides<Correction?>,
}

pub fn Request.new(car: Car, pile: [Leaf]) -> Request {
  Request {
    car,
    pile,
    kept: Sides { left: kept_cuts(car, pile, :left), right: kept_cuts(car, pile, :right) },
    corrections: Sides {
      left: present.correction(car, pile, :left),
      right: present.correction(car, pile, :right),
    },
  }
}

fn kept_cuts(car: Car, pile: [Leaf], side: Side) -> List<Cut>? {
  if car.is_kept(side) { present.cuts(pile, side) } else { none }
}

// Each side has its kept spring, or else just its top leaf.
pub fn Request.starting_pair(self, tops: Sides<Cut>) -> Pair {
  @scored(Sides { left: @starting_spring(:left, tops), right: @starting_spring(:right, tops) })
}

fn Request.starting_spring(self, side: Side, tops: Sides<Cut>) -> Spring {
  if @kept.on(side) is some(own) { @spring(side, own) } else { @spring(side, [tops.on(side)]) }
}

pub fn Request.spring(self, side: Side, take cuts: List<Cut>) -> Spring {
  ride = present.corrected(@car.ride(@pile, cuts), @corrections.on(side))
  Spring { ride, cuts, touching_stress: unsolved }
}

pub fn Request.scored(self, take springs: Sides<Spring>) -> Pair {
  Pair { score: Score(@car, @pile, springs.left, springs.right), springs }
}

// A pair whose score counts its touching stresses, and the work that it took to find them.
pub data Solved { pair: Pair, work: Int }

pub fn Request.solve_touching(self, take pair: Pair) -> Solved {
  work = @solve_spring(edit pair.springs.left) + @solve_spring(edit pair.springs.right)
  Solved { pair: @scored(pair.springs), work }
}

// Fills in the spring's touching stress, and returns the work that this took.
fn Request.solve_spring(self, edit spring: Spring) -> Int {
  if spring.touching_stress != unsolved { return 0 }
  solution = @car.solve_touching(@pile, spring.cuts)
  spring.touching_stress = solution.stress
  solution.work
}
