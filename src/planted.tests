// Piles with a pair planted in them, so that the search's tests know that there's one to find.
import random { Rng }
import ./car { Car, Keep }
import ./cutting { Cut }
import ./fixtures { curved, leaf, on_side, sedan, with_eyes }
import ./leaves { Leaf, Side }

pub data Planted { pile: List<Leaf>, left: List<Cut>, right: List<Cut> }

// What two planted springs are made of.
pub type Stock =
  // Each place in the stack has its own thickness and curve, the same on both sides. The leaves at
  // the places in `on_car` are on the car, and the rest are spares that are up to 200 mm too long.
  | assorted(on_car: List<Int>)
  // All the leaves are nearly alike and on the car, with main leaves on top. Each lower leaf is too
  // long by `waste`, unless its side is kept.
  | alike(thickness: F64, curvature: Int, waste: Size, keep: Keep?)

pub fn alike_stock(waste: Size, keep: Keep?, edit rng: Rng) -> Stock {
  :alike(7.0 + 3.0 * rng.float(), 500 + rng.below(300), waste, keep)
}

// Plants two springs of `count` leaves. They step down evenly, with room for `room` more below.
pub fn Planted.new(count: Size, stock: Stock, edit rng: Rng, room: Size = 0) -> Planted {
  var planted = Planted { pile: [], left: [], right: [] }
  for place in 0..count {
    length = 1400 - place * (1300 / (count + room) / 5 * 5)
    planted.left.push(Cut { leaf: 2 * place, length })
    planted.right.push(Cut { leaf: 2 * place + 1, length })
    planted.pile += stock.leaves_for(place, length, edit rng)
  }

  planted
}

// The left and right leaves that are to be cut to this length.
fn Stock.leaves_for(self, place: Size, length: Int, edit rng: Rng) -> List<Leaf> {
  match self {
    :assorted(on_car) => {
      (thickness, curvature) = (6.5 + F64(rng.below(7)) / 2.0, 650 + 20 * place + rng.below(100))
      Side.all.map(side => {
        spare = curved(length + rng.below(200), thickness, curvature)
        if on_car.has(place) { on_side(side, curved(length, thickness, curvature)) } else { spare }
      })
    }
    :alike(thickness, curvature, waste, keep) => Side.all.map(side => {
      is_kept = keep is some(kept) and kept.has(side)
      whole = if place == 0 or is_kept { length } else { length + waste }
      plain = curved(whole, thickness + 0.05 * rng.float(), curvature + rng.below(5))
      Leaf { ..plain, has_eyes: place == 0, side }
    })
  }
}

// The pile, mixed up with six other leaves.
pub fn Planted.among_strays(self, edit rng: Rng) -> List<Leaf> {
  var pile = copy @pile
  for _ in 0..6 {
    pile.push(curved(400 + rng.below(1100), 5.0 + F64(rng.below(10)) / 2.0, 200 + rng.below(800)))
  }

  rng.shuffle(edit pile)
  pile
}

// A car that stresses the springs to about 800 MPa, and wants the left one's height.
pub fn Planted.easy_car(self, keep: Keep?) -> Car {
  load = sedan().load * 800.0 / sedan().ride(@pile, @left).peak_stress()
  loaded = Car { ..sedan(), load, full_load: 1.5 * load, keep }
  Car { ..loaded, height: loaded.ride(@pile, @left).height }
}

// These are stronger than the springs' own, and so easier to build on, but they stand too high.
pub fn Planted.spare_mains(self, count: Size, edit rng: Rng) -> List<Leaf> {
  own = @pile[0]
  List.filled_by(count, _ => {
    with_eyes(leaf(1400, own.thickness + 3.0 * rng.float(), own.arch + 20.0 + 50.0 * rng.float()))
  })
}
