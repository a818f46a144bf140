import ./car { Keep }
import ./drawn { Shape }
import ./fixtures { curved, leaf, on_side, sedan, with_eyes, worked_leaf }
import ./planted { Planted, alike_stock }
import ./score { Score }
import ./shortfall
import ./top_leaves { longest_span }

// A car that wants just this height, and allows little more than this stress.
fn tight_car(height: F64, stress: F64) -> Car {
  Car { ..sedan(), height, tolerance: 1.0, stress_limit: stress * 1.01 }
}

// A pile of spares, and a car that the pair planted in it only just suits.
fn tight_request(seed: Int) -> (Car, List<Leaf>) {
  var rng = random.new(seed)
  count = 3 + rng.below(4)
  twins = Planted(count, :assorted([]), edit rng)
  ride = sedan().ride(twins.pile, twins.left)
  asked = Car { ..tight_car(ride.height, ride.peak_stress()), max_leaves: count }
  (asked, twins.among_strays(edit rng))
}

test "finds a pair when one is known to exist" {
  (asked, pile) = tight_request(each(0..12))
  _ = best_pair(asked, pile, 20_000)
}

test "on a small pile, finds the best of every possible pair" {
  // Each side has a top leaf and at most one more, so all the choices can be tried.
  pile = [
    curved(1400, 13.0, 560),
    curved(1400, 12.5, 600),
    curved(900, 11.0, 600),
    curved(800, 13.0, 650),
  ]
  asked = Car { ..sedan(), height: 75.0, stress_limit: 1000.0, max_leaves: 2 }
  var least = F64.infinity()
  for (one, other) in [(2, 3), (3, 2)] {
    for left in stacks_of(pile, 0, one) {
      for right in stacks_of(pile, 1, other) {
        found = offer.approve(asked, pile, left, right) else continue
        least = min(least, Score(asked, pile, found.left, found.right).drawback)
      }
    }
  }

  best = best_pair(asked, pile, 10_000)
  expect (Score(asked, pile, best.left, best.right).drawback - least).abs() < 1e-9
}

fn stacks_of(pile: [Leaf], top: Size, lower: Size) -> List<List<Cut>> {
  top_cut = Cut { leaf: top, length: pile[top].length }
  var stacks: List<List<Cut>> = [[top_cut]]
  for length in 105..=pile[lower].length by 5 {
    stacks.push([top_cut, Cut { leaf: lower, length }])
  }

  stacks
}

test "the same question gets the same answer" {
  (tight, pile) = tight_request(0)
  asked = Car { ..tight, tolerance: 5.0, stress_limit: 900.0 }
  expect best_pair(asked, pile, 3000).left == best_pair(asked, pile, 3000).left
}

test "each side needs a top leaf" {
  expect best_pair(sedan(), [], 100) fails :no_top_leaves
  expect best_pair(sedan(), [leaf(1400), leaf(1399)], 100) fails :no_top_leaves
  expect best_pair(sedan(), [with_eyes(leaf(1400)), leaf(1400)], 100) fails :no_top_leaves
}

test "an overstressed pair isn't offered, even at just the right height" {
  // These stand at 69.6 mm, and reach 828.7 MPa at full load.
  pile = [worked_leaf(), worked_leaf()]
  _ = best_pair(Car { ..sedan(), height: 70.0, stress_limit: 829.0 }, pile, 100)
  expect best_pair(Car { ..sedan(), height: 70.0, stress_limit: 828.0 }, pile, 100) fails :too_weak(
    _
  )
  expect best_pair(sedan(), pile, 100) fails :no_match(_, _)
}

test "one weak side is enough to refuse, and its stress is the one reported" {
  // By hand, the thinner leaf reaches 951.3 MPa and the thicker 828.7.
  (strong, weak) = (worked_leaf(), leaf(1400, 14.0, 131.0))
  pile = each([strong, weak], [weak, strong])
  expect stress_of_refusal(Car { ..sedan(), height: 70.0 }, pile).to_fixed(1) == "951.3"
}

test "the strongest pair isn't one that's strong on one side only" {
  // Both lower leaves under the thinner top leaf would leave the thicker alone, at 1295 MPa.
  pile = [
    curved(1400, 12.0, 800),
    curved(1400, 10.0, 800),
    curved(1000, 6.0, 800),
    curved(1000, 9.0, 800),
  ]
  asked = Car { ..sedan(), tolerance: 1000.0 }
  expect stress_of_refusal(asked, pile).ceil() == 1120.0
  expect best_pair(Car { ..asked, stress_limit: 1119.0 }, pile, 5000) fails :too_weak(_)
}

test "on a small pile, a refusal gives the least stress of every possible pair" {
  var rng = random.new(each(0..24))
  pile = [1400, 1400, 1000, 900].map(length => {
    curved(length, 6.0 + 6.0 * rng.float(), 600 + rng.below(300))
  })

  asked = Car { ..sedan(), stress_limit: 600.0, max_leaves: 2 }
  least = min(
    max(least_stress(asked, pile, 0, 2), least_stress(asked, pile, 1, 3)),
    max(least_stress(asked, pile, 0, 3), least_stress(asked, pile, 1, 2)),
  )
  expect stress_of_refusal(asked, pile) == least
}

fn least_stress(asked: Car, pile: [Leaf], top: Size, lower: Size) -> F64 {
  stacks = stacks_of(pile, top, lower).filter(cuts => offer.can_stack(asked, pile, cuts))
  stacks.map(cuts => Spring(asked, pile, :left, cuts).worst_stress()).min()
    else panic("a top leaf is a stack")
}

// Each way to cut and share out the two spares, under the two top leaves.
fn every_pair(asked: Car, pile: [Leaf]) -> List<(Spring, Spring)> {
  var pairs = List<(Spring, Spring)>()
  for (top, other_top) in [(0, 1), (1, 0)] {
    for (spare, other_spare) in [(2, 3), (3, 2)] {
      for one in stacks_of(pile, top, spare).filter(cuts => offer.can_stack(asked, pile, cuts)) {
        for other in stacks_of(pile, other_top, other_spare) {
          for (left, right) in [(one, other), (one + other[1..], copy other[..1])] {
            if offer.can_stack(asked, pile, left) and offer.can_stack(asked, pile, right) {
              pairs.push((Spring(asked, pile, :left, left), Spring(asked, pile, :right, right)))
            }
          }
        }
      }
    }
  }

  pairs
}

test "where leaves meet short of their tips, the answer is still the best of every pair" {
  // Each has requests that get another answer if only the tips can touch.
  (pile, load, height) = each(
    (
      [leaf(1100, 11.0, 105.0), leaf(1100, 11.7, 102.0), leaf(400, 7.0, 3.0), leaf(210, 9.0, 7.0)],
      420.0,
      71.0,
    ),
    (
      [leaf(1100, 10.0, 95.0), leaf(1100, 10.5, 96.0), leaf(380, 5.5, 5.0), leaf(240, 7.5, 9.0)],
      320.0,
      63.0,
    ),
    (
      [leaf(1000, 8.0, 165.0), leaf(1000, 9.7, 141.0), leaf(490, 8.0, 10.0), leaf(270, 8.5, 12.0)],
      380.0,
      105.0,
    ),
  )
  stress_limit = each(600.0, 900.0, 1032.0)
  asked = Car { ..sedan(), load, full_load: 1.5 * load, height, stress_limit, span: pile[0].length }
  ranks = every_pair(asked, pile).map(((left, right)) => Score(asked, pile, left, right).rank())
  (overstress, miss, drawback) = ranks.min() else panic("two top leaves are a pair")

  found = best_pair(asked, pile, 10_000) catch reason {
    match reason {
      :too_weak(stress) => expect (stress / asked.stress_limit - 1.0 - overstress).abs() < 1e-9
      :no_match(left, right) => expect overstress == 0.0
        and (shortfall.miss(asked, left.ride, right.ride) - miss).abs() < 1e-9
      else => panic("there are two top leaves")
    }

    return
  }

  expect (Score(asked, pile, found.left, found.right).drawback - drawback).abs() < 1e-9
}

fn stress_of_refusal(asked: Car, pile: [Leaf]) -> F64 {
  _ = best_pair(asked, pile, 5000) catch :too_weak(stress) { return stress }
  panic("an overstressed pair was offered")
}

test "a lower leaf is left whole, or cut to a multiple of 5 mm" {
  (tight, pile) = tight_request(each(0..12))
  found = best_pair(Car { ..tight, tolerance: 1000.0, stress_limit: 3000.0 }, pile, 500)
  lower = found.left.cuts[1..] + found.right.cuts[1..]
  expect lower.any(cut => cut.length < pile[cut.leaf].length)
  expect lower.all(cut => cut.length == pile[cut.leaf].length or cut.length % 5 == 0)
}

data Listed { length: leaves.Length, shape: Shape, has_eyes: Bool }

test "any pile and car get a pair or a reason, and never a crash" (
  draws: List<Listed>,
  load: car.Kilograms,
  height: car.Height,
  clamp_length: car.ClampLength,
  max_leaves: car.LeafCount,
) {
  pile = draws.map(row => Leaf { ..row.shape.leaf(row.length), has_eyes: row.has_eyes })
  span = longest_span(pile) else 1400
  asked = Car {
    ..sedan(),
    load,
    full_load: 1.5 * load,
    height,
    tolerance: 300.0,
    span,
    clamp_length,
    max_leaves,
  }

  found = best_pair(asked, pile, 40) catch _ { return }
  expect found.left.ride.bounce > 0.0 and found.left.ride.full_height < found.left.ride.height
}

// A car whose springs would only just suit it if each gained the one or two leaves that it lacks.
fn tight_repair(seed: Int, keep: Keep) -> (Car, List<Leaf>) {
  var rng = random.new(seed)
  count = 4 + rng.below(5)
  lacking = Set.of([1 + rng.below(count - 1), 1 + rng.below(count - 1)])
  on_car = List.filled_by(count, place => place).filter(place => not lacking.has(place))
  twins = Planted(count, :assorted(on_car), edit rng, room: 1)
  mended = Spring(sedan(), twins.pile, :left, twins.left)
  tight = tight_car(mended.ride.height, mended.worst_stress())
  (Car { ..tight, keep, most_added: lacking.size }, twins.among_strays(edit rng))
}

test "finds the leaves to add when they're known to exist" {
  (asked, pile) = tight_repair(each(0..6), each(Keep.all))
  _ = best_pair(asked, pile, 20_000)
}

// The right spring is listed first, and each has room for a spare above or below its second leaf.
fn small_car() -> List<Leaf> {
  [
    on_side(:right, curved(1400, 12.5, 600)),
    on_side(:right, curved(603, 9.0, 600)),
    on_side(:left, curved(1400, 13.0, 560)),
    on_side(:left, curved(600, 9.0, 600)),
    curved(800, 9.0, 600),
    curved(700, 11.0, 650),
  ]
}

// The side's present spring, and each way to add this spare to it.
fn ways_to_add(pile: [Leaf], side: Side, spare: Size) -> List<List<Cut>> {
  own = present.cuts(pile, side)
  stacks_of(pile, own[0].leaf, spare).map(cuts => (cuts + own[1..]).sorted_by(cut => -cut.length))
}

test "on a small car, adds the best of every possible pair of leaves" {
  pile = small_car()
  asked = Car {
    ..sedan(),
    height: each(70.0, 75.0, 84.0),
    stress_limit: 1000.0,
    keep: :both,
    most_added: 1,
  }

  var least = F64.infinity()
  for (one, other) in [(4, 5), (5, 4)] {
    for left in ways_to_add(pile, :left, one) {
      for right in ways_to_add(pile, :right, other) {
        found = offer.approve(asked, pile, left, right) else continue
        least = min(least, Score(asked, pile, found.left, found.right).drawback)
      }
    }
  }

  // The car stands above the lowest of the heights, and leaves can only raise it.
  expect (least == F64.infinity()) == (asked.height == 70.0)
  best = best_pair(asked, pile, 10_000) catch :no_match(_, _) {
    expect least == F64.infinity()
    return
  }

  expect (Score(asked, pile, best.left, best.right).drawback - least).abs() < 1e-9
}

test "two kept springs that pass gain nothing, though a leaf would make them better" {
  var pile = small_car()
  pile[0].thickness = 13.0  // Now the two bounce alike.
  asked = Car { ..sedan(), tolerance: 100.0, stress_limit: 3000.0, bounce: 3.0, most_added: 1 }
  expect best_pair(Car { ..asked, keep: :left }, pile, 2000).left.cuts.size == 3

  found = best_pair(Car { ..asked, keep: :both }, pile, 2000)
  expect found.left.cuts == [Cut { leaf: 2, length: 1400 }, Cut { leaf: 3, length: 600 }]
  expect found.right.cuts == [Cut { leaf: 0, length: 1400 }, Cut { leaf: 1, length: 603 }]
}

test "a kept spring that's overstressed is named, unless it may gain leaves" {
  // By hand, the thinner leaf reaches 951.3 MPa and the thicker 828.7.
  pile = [on_side(:right, leaf(1400, 14.0, 131.0)), on_side(:left, worked_leaf())]
  both = Car { ..sedan(), height: 70.0, keep: :both }
  expect best_pair(both, pile, 100) fails :kept_too_weak(:right, _)
  expect best_pair(Car { ..both, stress_limit: 828.0 }, pile, 100) fails :kept_too_weak(:left, _)
  expect best_pair(Car { ..both, keep: :right }, pile[..1], 100) fails :kept_too_weak(:right, _)
  expect best_pair(Car { ..both, keep: :left }, pile, 100) fails :too_weak(_)
  expect best_pair(Car { ..both, most_added: 1 }, pile, 100) fails :too_weak(_)
}

test "a side that isn't kept needs a top leaf of its own" {
  pile = [on_side(:left, worked_leaf()), on_side(:right, leaf(1399))]
  expect best_pair(Car { ..sedan(), keep: :left }, pile, 100) fails :no_top_leaves
}

test "the search goes by each side's corrected height" {
  (planned, pile) = tight_repair(each(0..4), :both)
  sagged = present.spring(planned, pile, :left).ride.height
  asked = Car {
    ..planned,
    height: planned.height - 20.0,
    measured_left: sagged - 20.4,
    measured_right: sagged - 19.6,
  }

  _ = best_pair(asked, pile, 20_000)
}

test "a kept spring that's only overstressed where its leaves meet is refused or mended" {
  // It reaches 785 MPa with contact at the tips, and just over 938 anywhere. By test/solver.py,
  // the spare's best cut brings that down to 922.1.
  spring = [leaf(1200, 9.5, 170.0), leaf(360, 8.0, 3.0), leaf(200, 9.5, 6.0)]
  pile = Side.all.flat_map(side => spring.map(own => on_side(side, own)) + [leaf(500, 7.0, 20.0)])
  asked = Car {
    ..sedan(),
    load: 300.0,
    full_load: 450.0,
    height: 116.0,
    tolerance: 15.0,
    stress_limit: 925.0,
    span: 1200,
    keep: :both,
  }

  expect best_pair(asked, pile, 2000) fails :kept_too_weak(:left, _)

  mended = best_pair(Car { ..asked, most_added: 1 }, pile, 2000)
  expect mended.left.cuts.size == 4 and mended.right.cuts.size == 4
}

const keeps: List<Keep?> = [none, :left, :right, :both]

test "among twelve leaves, an uncut pair that only just fits is found with no search" (seed: Int) {
  var rng = random.new(seed)
  keep = keeps[rng.below(4)]
  count = 1 + rng.below(6)
  stock = alike_stock(0, keep, edit rng)
  twins = Planted(count, stock, edit rng)
  var pile = twins.pile + twins.spare_mains(12 - twins.pile.size, edit rng)
  for edit listed in pile[2..] {
    if rng.below(2) == 0 { listed.side = none }
  }

  var asked = Car { ..twins.easy_car(keep), most_added: 5 }
  if asked.is_kept(:right) {
    asked.measured_right = present.spring(asked, pile, :right).ride.height - 2.0
  }

  (left, right) = (Spring(asked, pile, :left, twins.left), Spring(asked, pile, :right, twins.right))
  gaps = [left.ride.height - right.ride.height, left.ride.full_height - right.ride.full_height]
  asked.tolerance = max(0.1, max(gaps[0].abs(), gaps[1].abs()))
  asked.stress_limit = max(left.worst_stress(), right.worst_stress())
  expect offer.approve(asked, pile, twins.left, twins.right) is not none

  rng.shuffle(edit pile)
  _ = best_pair(asked, pile, 0)
}

test "spare main leaves don't hide an easy pair that needs cutting" {
  var rng = random.new(each(0..3))
  keep = each(keeps[..3])
  count = 2 + rng.below(3)
  stock = alike_stock(100 + rng.below(200), keep, edit rng)
  twins = Planted(count, stock, edit rng)
  asked = twins.easy_car(keep)
  var pile = twins.pile + twins.spare_mains(each(3, 8, 40), edit rng)
  expect offer.approve(asked, pile, twins.left, twins.right) is not none

  rng.shuffle(edit pile)
  _ = best_pair(asked, pile, 50_000)
}

test "a high stress limit doesn't leave the top leaves bare" {
  asked = Car { ..sedan(), load: 900.0, full_load: 1350.0, span: 1500, stress_limit: 3000.0 }
  _ = best_pair(asked, List.filled(20, leaf(1500, 6.5, 205.0)), 10_000)
}

test "a pair that's known to exist is found however far the stress limit is raised" {
  var rng = random.new(each(0..6))
  count = 5 + rng.below(6)
  stock = alike_stock(100, none, edit rng)
  twins = Planted(count, stock, edit rng)
  asked = Car { ..twins.easy_car(none), stress_limit: each(1200.0, 2000.0, 3000.0) }
  expect offer.approve(asked, twins.pile, twins.left, twins.right) is not none

  _ = best_pair(asked, twins.pile, 10_000)
}
