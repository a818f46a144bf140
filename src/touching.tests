import random
import ./drawn { Draws, club_pile, pile_of }
import ./fixtures { is_near, leaf }
import ./leaves { Leaf }

const clamp = 80

fn strips_of(pile: [Leaf]) -> List<Strip> { pile.map(whole => Strip(whole, whole.length, clamp)) }

fn stress_of(pile: [Leaf], loads: [F64]) -> F64 { solve(strips_of(pile), loads).stress }

test "one leaf is the textbook's cantilever, at the heaviest of the loads" {
  // Z = 50 * 6^2 / 6 = 300, and it reaches 500 mm beyond the clamp.
  expect is_near(stress_of([leaf(1080, 6.0, 150.0)], [100.0, 300.0, 0.0]), 500.0)
}

test "leaves that meet only at the tip share the load as the textbook says" {
  // The second leaf reaches half as far, so it takes 500 N, 300 mm from the clamp.
  expect is_near(stress_of([leaf(1280, 6.0), leaf(680, 6.0)], [400.0]), 500.0)
}

// The rest checks the solver against the beam equation, integrated numerically.

// One leaf, with each force down on it and that force's distance from the clamp.
data Beam { leaf: Leaf, forces: List<(F64, F64)> }

fn reach_of(whole: Leaf) -> F64 { F64(whole.length - clamp) / 2.0 }

fn beams_of(pile: [Leaf], load: F64, pushes: [Push]) -> List<Beam> {
  var beams = pile.map(whole => Beam { leaf: whole, forces: [] })
  beams[0].forces.push((load, reach_of(pile[0])))
  for push in pushes {
    beams[push.leaf].forces.push((push.force, push.at))
    beams[push.leaf - 1].forces.push((-push.force, push.at))
  }

  beams
}

fn Beam.moment(self, x: F64) -> F64 { @forces.sum(((down, at)) => down * max(at - x, 0.0)) }

// The integral of curvature times distance, by Simpson's rule between one force and the next.
fn Beam.sag(self, x: F64) -> F64 {
  ends = ([0.0, x] + @forces.map(((_, at)) => min(at, x))).sorted()
  var total = 0.0
  for i in 1..ends.size {
    (from, to) = (ends[i - 1], ends[i])
    for (at, weight) in [(from, 1.0), ((from + to) / 2.0, 4.0), (to, 1.0)] {
      total += weight * (to - from) / 6.0 * @moment(at) * (x - at)
    }
  }

  total * 12.0 / (206_000.0 * @leaf.width * @leaf.thickness.powi(3))
}

fn Beam.level(self, x: F64) -> F64 { @leaf.arch * (2.0 * x / F64(@leaf.length)).powi(2) - @sag(x) }

// How far the leaf would move if its forces all pressed the same way.
fn Beam.movement(self, x: F64) -> F64 {
  Beam { ..self, forces: @forces.map(((down, at)) => (down.abs(), at)) }.sag(x)
}

fn Beam.stress(self) -> F64 {
  places = List.filled_by(50, i => reach_of(@leaf) * F64(i) / 50.0) + @forces.map(((_, at)) => at)
  worst = places.map(x => @moment(x).abs()).max() else panic("there are places")
  worst * 6.0 / (@leaf.width * @leaf.thickness.powi(2))
}

// Only one set of forces can meet these conditions, so this checks that they're the right ones.
fn expect_balance(pile: [Leaf], loads: [F64], jumps: Size) {
  strips = strips_of(pile)
  var bundle = Bundle(strips), greatest = 0.0
  for load in loads {
    expect bundle.settle(load, jumps)
    beams = beams_of(pile, load, bundle.pushes)
    var pushes_seen = 0
    for i in 1..pile.size {
      for twelfths in 1..=12 {
        x = reach_of(pile[i]) * F64(twelfths) / 12.0
        gap = beams[i - 1].level(x) - beams[i].level(x)
        slack = 1e-11 * (1.0 + beams[i - 1].movement(x) + beams[i].movement(x))
        pushes_here = bundle.pushes.count(push => push.leaf == i and is_near(push.at, x))
        expect gap >= -slack and (pushes_here == 0 or gap <= slack)
        pushes_seen += pushes_here
      }
    }

    expect pushes_seen == bundle.pushes.size
    for beam in beams { greatest = max(greatest, beam.stress()) }
  }

  expect is_near(stress_of(pile, loads), greatest)
}

// Few stacks use up their jumps, so lower limits try the trials that follow.
const jump_limits = [0, 2, most_jumps]

test "no leaf passes through another, or pushes across a gap" (draws: Draws, loads: [u16; 3]) {
  pile = pile_of(draws)
  for jumps in jump_limits { expect_balance(pile, loads.map(load => F64(load)), jumps) }
}

// Drawn stacks are mostly extreme ones. Leaves with just the same curve are hard in another way,
// since with no load every gap is zero.
test "stacks like a club's balance too, up to the tallest that's allowed" (seed: Int) {
  var rng = random.new(seed)
  spread = [1, 50, 900][rng.below(3)]
  pile = club_pile(edit rng, spread)
  load = 10_000.0 * rng.float()
  for jumps in jump_limits { expect_balance(pile, [0.0, load, 1.5 * load], jumps) }
}
