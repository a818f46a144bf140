import ./car { Keep }
import ./fixtures { leaf, on_side, sedan, with_eyes }

// Two of each of three leaves, all with the same curve.
fn pile() -> List<Leaf> {
  one_side = [leaf(1400, 11.0, 196.0), leaf(1000, 11.0, 100.0), leaf(600, 11.0, 36.0)]
  one_side[..] + one_side
}

fn cuts(pairs: [(Size, Int)]) -> List<Cut> { pairs.map(((at, length)) => Cut { leaf: at, length }) }
fn good_left() -> List<Cut> { cuts([(0, 1400), (1, 1000), (2, 550)]) }
fn good_right() -> List<Cut> { cuts([(3, 1400), (4, 1000), (5, 550)]) }
fn good_ride() -> Ride { sedan().ride(pile(), good_left()) }

// No stress or height would be refused, so only the way that the leaves are cut can be.
fn lenient() -> Car { Car { ..sedan(), tolerance: 1000.0, stress_limit: 3000.0 } }

fn is_approved(asked: Car, stock: [Leaf] = pile(), left: [Cut] = good_left()) -> Bool {
  is_approved_left = approve(asked, stock, left, good_right()) is not none
  expect is_approved_left == (approve(asked, stock, good_right(), left) is not none)
  is_approved_left
}

test "a good pair is offered with its own figures" {
  left = cuts([(0, 1400), (1, 995), (2, 550)])
  offer = approve(lenient(), pile(), left, good_right()) else panic("it's a good pair")
  expect offer.left == Spring {
    cuts: left,
    ride: sedan().ride(pile(), left),
    touching_stress: sedan().touching_stress(pile(), left),
  }

  expect offer.right == Spring {
    cuts: good_right(),
    ride: good_ride(),
    touching_stress: sedan().touching_stress(pile(), good_left()),
  }
}

test "a leaf isn't used twice" {
  expect not is_approved(lenient(), left: cuts([(0, 1400), (1, 1000), (1, 550)]))
  expect not is_approved(lenient(), left: cuts([(0, 1400), (1, 1000), (5, 550)]))
}

test "a leaf isn't stretched or made up" {
  expect is_approved(lenient(), left: cuts([(0, 1400), (1, 1000), (2, 600)]))
  expect not is_approved(lenient(), left: cuts([(0, 1400), (1, 1001), (2, 550)]))
  expect not is_approved(lenient(), left: cuts([(0, 1400), (1, 1000), (6, 550)]))
}

test "a stack steps down, sticks out of the clamp and fits its bolts" {
  expect can_stack(sedan(), pile(), cuts([(0, 1400), (1, 600), (2, 599), (5, 200)]))
  expect not can_stack(sedan(), pile(), cuts([(0, 1400), (1, 600), (2, 600)]))
  expect not can_stack(sedan(), pile(), cuts([(0, 1400), (2, 550), (1, 1000)]))
  expect not can_stack(sedan(), pile(), cuts([(0, 1400), (1, 199)]))
  expect not can_stack(sedan(), pile(), cuts([(0, 100)]))
  expect not can_stack(sedan(), pile(), [])
  expect is_approved(Car { ..lenient(), max_leaves: 3 })
  expect not is_approved(Car { ..lenient(), max_leaves: 2 })
}

test "the top leaf reaches the hangers, and keeps its eyes" {
  expect not is_approved(Car { ..lenient(), span: 1401 })

  var stock = pile()
  stock[0] = with_eyes(stock[0])
  expect not is_approved(lenient(), stock)
  stock[3] = with_eyes(stock[3])
  expect is_approved(Car { ..lenient(), span: 1410 }, stock)
  expect not is_approved(Car { ..lenient(), span: 1411 }, stock)
  expect not is_approved(lenient(), stock, cuts([(0, 1395), (1, 1000), (2, 550)]))
  stock[1] = with_eyes(stock[1])
  expect not is_approved(lenient(), stock)
}

test "the stress limit is exact, and is judged at full load" {
  at_limit = Car {
    ..lenient(),
    stress_limit: Spring(sedan(), pile(), :left, good_left()).worst_stress(),
  }

  expect is_approved(at_limit)
  expect not is_approved(Car { ..at_limit, full_load: at_limit.full_load + 0.01 })
}

// Whether two springs of these two leaves, left whole, would be offered under this limit.
fn twins_pass(top: Leaf, lower: Leaf, asked: Car, stress_limit: F64) -> Bool {
  left = cuts([(0, top.length), (1, lower.length)])
  right = cuts([(2, top.length), (3, lower.length)])
  approve(Car { ..asked, stress_limit }, [top, lower, top, lower], left, right) is not none
}

test "a stack that's only overstressed on the bench is refused" {
  // By hand, clamping the thick, curved leaf puts 733.2 N on the flat one, 600 mm from the clamp.
  // That's 824.9 MPa, which the car's weight then eases.
  (top, lower) = (leaf(1400, 8.0, 0.0), leaf(1300, 20.0, 150.0))
  expect twins_pass(top, lower, lenient(), 825.0)
  expect not twins_pass(top, lower, lenient(), 824.0)
}

test "a stack that's only overstressed on the way to the load is refused" {
  // The top leaf reaches 659.2 MPa as it meets the thick one, and is under 650 at this load.
  (top, lower) = (leaf(1200, 5.0, 160.0), leaf(1100, 20.0, 0.0))
  asked = Car { ..lenient(), load: 163.0, full_load: 163.0, span: 1200, clamp_length: 0 }
  expect twins_pass(top, lower, asked, 660.0)
  expect not twins_pass(top, lower, asked, 659.0)
}

test "a stack is held to the greater of its two stresses" {
  // test/solver.py gives the first of these 898.6 MPa at the tips and 1168.5 anywhere, and
  // the second 1030.5 and 975.7.
  bowed = [leaf(1100, 11.0, 105.0), leaf(400, 7.0, 3.0), leaf(210, 9.0, 7.0)]
  eased = [leaf(1100, 10.0, 95.0), leaf(240, 7.5, 9.0), leaf(380, 5.5, 5.0)]
  (side, second_length, load, limit) =
    each((bowed, 315, 420.0, 1169.0), (eased, 240, 320.0, 1031.0))

  stock = side[..] + side
  left = cuts([(0, 1100), (1, second_length), (2, 200)])
  right = cuts([(3, 1100), (4, second_length), (5, 200)])
  asked = Car { ..lenient(), span: 1100, load, full_load: 1.5 * load, stress_limit: limit }
  expect approve(asked, stock, left, right) is not none
  expect approve(Car { ..asked, stress_limit: limit - 1.0 }, stock, left, right) is none
}

test "both sides stand at the height, and ride alike" {
  ride = good_ride()
  asked = Car { ..sedan(), height: ride.height }
  expect is_approved(Car { ..asked, height: ride.height + each(-4.9, 4.9) })
  expect not is_approved(Car { ..asked, height: ride.height + each(-5.1, 5.1) })

  high = Ride { ..ride, height: ride.height + 3.0 }
  expect is_matched(asked, high, Ride { ..ride, bounce: ride.bounce * 1.049 })
  expect not is_matched(asked, high, Ride { ..ride, height: ride.height - 3.0 })
  expect not is_matched(asked, ride, Ride { ..ride, full_height: ride.full_height - 5.1 })
  expect not is_matched(asked, ride, Ride { ..ride, bounce: ride.bounce * 1.051 })
}

// The car's left spring is the first and third leaves, and its right one the fourth and fifth.
fn pile_on_car() -> List<Leaf> {
  var stock = pile()
  for at in [0, 2] { stock[at] = on_side(:left, stock[at]) }
  for at in [3, 4] { stock[at] = on_side(:right, stock[at]) }
  stock
}

fn can_be_left(asked: Car, pairs: [(Size, Int)]) -> Bool {
  safe_spring(asked, pile_on_car(), :left, cuts(pairs)) is not none
}

test "a kept spring has all its leaves, uncut" {
  changed: List<(Size, Int)> =
    each([(0, 1400)], [(0, 1400), (2, 595)], [(0, 1400), (5, 600)], [(3, 1400), (2, 600)])
  expect can_be_left(Car { ..lenient(), keep: :right }, changed)
  expect not can_be_left(
    Car { ..lenient(), keep: each(Keep.left, Keep.both), most_added: 9 },
    changed,
  )
}

test "a kept spring gains no more than is allowed" {
  most_added = each(0..=2)
  asked = Car { ..lenient(), keep: :left, most_added }
  expect can_be_left(asked, [(0, 1400), (2, 600)])
  expect can_be_left(asked, [(0, 1400), (4, 900), (2, 600)]) == (most_added >= 1)
  expect can_be_left(asked, [(0, 1400), (1, 900), (2, 600), (5, 300)]) == (most_added >= 2)
}

test "a kept spring stays on its side" {
  asked = Car { ..lenient(), keep: each(Keep.all), most_added: 1 }
  (left, right) = (cuts([(0, 1400), (1, 1000), (2, 600)]), cuts([(3, 1400), (4, 1000), (5, 600)]))
  expect approve(asked, pile_on_car(), left, right) is not none
  expect approve(asked, pile_on_car(), right, left) is none
}
