// Leaves and stacks for the tests whose inputs are generated.
import random { Rng }
import ./fixtures { curved, leaf }
import ./leaves { Leaf, Length, Width }

pub type TenthsOfMm = Int where 10 <= it <= 500
pub type Percent = Int where -25 <= it <= 25

// Any thickness and arch that a list may give.
pub data Shape { thickness: TenthsOfMm, arch: Percent }

pub fn Shape.leaf(self, length: Length) -> Leaf {
  leaf(length, F64(@thickness) / 10.0, F64(length * @arch) / 100.0)
}

pub type Step = Int where 1 <= it <= 300
pub data Layer { shorter_by: Step, shape: Shape, width: Width }
pub type Draws = List<Layer> where 1 <= it.size <= 8

// A stack, from the top down. Most of these are extreme.
pub fn pile_of(draws: [Layer]) -> List<Leaf> {
  var length = 2500
  draws.map(layer => {
    length -= layer.shorter_by
    Leaf { ..layer.shape.leaf(length), width: layer.width }
  })
}

// A stack of leaves like a club's, up to the tallest that's allowed. Their curvatures differ by
// less than the spread.
pub fn club_pile(edit rng: Rng, spread: Int = 900) -> List<Leaf> {
  var length = 1700
  count = 2 + rng.below(29)
  List.filled_by(count, _ => {
    length -= 1 + rng.below(1500 / count)
    curvature = 200 + rng.below(spread)
    Leaf { ..curved(length, 5.0 + 7.0 * rng.float(), curvature), width: 40.0 + 30.0 * rng.float() }
  })
}
