import random
import ./drawn { Draws, club_pile, pile_of }
import ./fixtures { is_near, leaf }

fn loaded(pile: [Leaf], load: F64, clamp_length: Int = 0) -> Stack {
  var stack = Stack.clamped(pile.map(each_leaf => Strip(each_leaf, each_leaf.length, clamp_length)))
  stack.load_to(load)
  stack
}

test "one leaf is the textbook's cantilever" {
  // I = 50 * 6^3 / 12 = 900, Z = 50 * 6^2 / 6 = 300, and it reaches 500 mm beyond the clamp.
  stack = loaded([leaf(1100, 6.0, 150.0)], 300.0, 100)
  sag = 300.0 * 500.0.powi(3) / (3.0 * 206_000.0 * 900.0)
  expect is_near(stack.height(), 150.0 - sag)
  expect is_near(stack.rate(), 600.0 / sag)
  expect is_near(stack.stresses()[0], 500.0)
}

test "a leaf cut to half its length keeps a quarter of its arch" {
  expect is_near(Stack.clamped([Strip(leaf(1200, 6.0, 160.0), 600, 100)]).height(), 40.0)
}

test "a second leaf of half the length takes the textbook's five quarters of the load" {
  stack = loaded([leaf(1200, 6.0, 160.0), leaf(600, 6.0, 40.0)], 400.0)
  expect is_near(stack.contact_forces()[0], 500.0)
}

test "a flatter leaf hangs clear until the load brings the top leaf down to it" {
  pile = [leaf(1200, 6.0, 160.0), leaf(600, 6.0, 20.0)]
  light = loaded(pile, 100.0)
  expect light.contact_forces() == [0.0]
  expect light.height() == loaded(pile[..1], 100.0).height()

  heavy = loaded(pile, 400.0)
  expect heavy.contact_forces()[0] > 0.0 and heavy.rate() > light.rate()
}

test "clamping a more curved leaf lifts the spring and stresses both leaves" {
  stack = loaded([leaf(1200, 6.0, 160.0), leaf(600, 6.0, 60.0)], 0.0)
  expect stack.height() > 160.0
  expect stack.stresses()[0] > 0.0 and is_near(stack.stresses()[0], stack.stresses()[1])
}

test "a peak on the way to the load isn't missed" {
  // The thick leaf props the top leaf up once they meet, which eases it at the clamp.
  stack = loaded([leaf(1200, 5.0, 160.0), leaf(1100, 20.0, 0.0)], 400.0)

  // By hand, they meet at 228.9 N, when the top leaf has sagged 134.4 mm at the thick one's tip.
  expect is_near(stack.peak_stresses[0], 659.2)
  expect stack.stresses()[0] < 650.0
}

test "bowing shows where leaves would meet short of the tip" {
  expect loaded([leaf(1200, 6.0, 160.0), leaf(600, 6.0, 40.0)], 400.0).bowing() == 0.0

  // The top leaf flattens most near the clamp, so it reaches a flatter leaf there first.
  pile = [leaf(1200, 6.0, 160.0), leaf(600, 12.0, 20.0)]
  expect loaded(pile, 100.0).bowing() == 0.0
  expect loaded(pile, 160.0).bowing() > 0.0 and loaded(pile, 160.0).contact_forces() == [0.0]
}

// The rest checks the solver against the beam equation, integrated numerically.

const clamp = 80

// One leaf, with a force down on its tip and a force up from the next leaf.
data Beam { leaf: Leaf, reach: F64, down: F64, support: F64, up: F64 }

fn beams_of(pile: [Leaf], load: F64, contacts: [F64]) -> List<Beam> {
  reaches = pile.map(each_leaf => F64(each_leaf.length - clamp) / 2.0) + [0.0]
  forces = [load] + contacts + [0.0]
  List.filled_by(pile.size, i => {
    Beam {
      leaf: pile[i],
      reach: reaches[i],
      down: forces[i],
      support: reaches[i + 1],
      up: forces[i + 1],
    }
  })
}

fn Beam.moment(self, x: F64) -> F64 { @down * (@reach - x) - @up * max(@support - x, 0.0) }

// The integral of curvature times distance, by Simpson's rule on each side of the support.
fn Beam.sag(self, x: F64) -> F64 {
  var total = 0.0
  for (from, to) in [(0.0, @support), (@support, x)] {
    for (at, weight) in [(from, 1.0), ((from + to) / 2.0, 4.0), (to, 1.0)] {
      total += weight * (to - from) / 6.0 * @moment(at) * (x - at)
    }
  }

  total * 12.0 / (206_000.0 * @leaf.width * @leaf.thickness.powi(3))
}

fn Beam.level(self, x: F64) -> F64 { @leaf.arch * (2.0 * x / F64(@leaf.length)).powi(2) - @sag(x) }

// Looks at every half millimeter, which is where a tip can be.
fn Beam.stress(self) -> F64 {
  var worst = 0.0
  for half_mm in 0..=(@leaf.length - clamp) {
    worst = max(worst, @moment(F64(half_mm) / 2.0).abs())
  }

  worst * 6.0 / (@leaf.width * @leaf.thickness.powi(2))
}

// Only one set of forces can meet these conditions, so this checks that they're the right ones.
fn expect_balance(pile: [Leaf], stack: Stack, load: F64) {
  beams = beams_of(pile, load, stack.contact_forces())

  // The soft extremes sag by kilometers, so rounding is judged against the top leaf's sag alone.
  rounding = 1e-9 * (1000.0 + beams_of(pile[..1], load, [])[0].sag(beams[0].reach))
  for i in 1..beams.size {
    gap = beams[i - 1].level(beams[i].reach) - beams[i].level(beams[i].reach)
    expect beams[i].down >= 0.0 and gap >= -rounding
    expect beams[i].down == 0.0 or gap <= rounding
  }

  expect (stack.height() - (pile[0].arch - beams[0].sag(beams[0].reach))).abs() <= rounding
  for i, stress in stack.stresses() { expect is_near(stress, beams[i].stress()) }
}

test "no tip pulls, passes through a leaf, or pushes across a gap" (draws: Draws, load: u16) {
  expect_balance(pile_of(draws), loaded(pile_of(draws), F64(load), clamp), F64(load))
}

test "the rate is how much force the next millimeter takes" (draws: Draws, load: u16) {
  before = loaded(pile_of(draws), F64(load), clamp)
  after = loaded(pile_of(draws), F64(load) + 10.0, clamp)

  // A gap may close in between, which can only make the spring stiffer.
  average = 20.0 / (before.height() - after.height())
  expect before.rate() * 0.999999 <= average <= after.rate() * 1.000001
}

test "no lighter load stresses a leaf beyond its peak" (draws: Draws, load: u16) {
  peaks = loaded(pile_of(draws), F64(load), clamp).peak_stresses
  for part in 0..=20 {
    for i, stress in loaded(pile_of(draws), F64(Int(load) * part) / 20.0, clamp).stresses() {
      expect stress <= peaks[i] or is_near(stress, peaks[i])
    }
  }
}

// Drawn stacks are mostly extreme ones, and a drawn load is seldom near one at which a gap closes.
// So the rest uses leaves like a club's, in stacks of up to the most that's allowed.

fn touching_count(pile: [Leaf], load: F64) -> Int {
  loaded(pile, load, clamp).contact_forces().count(force => force > 0.0)
}

// The loads in this range at which another tip starts to push, found by halving it.
fn closing_loads(pile: [Leaf], low: F64, high: F64) -> List<F64> {
  if touching_count(pile, low) == touching_count(pile, high) { return [] }
  if high - low < 1e-7 { return [high] }
  middle = (low + high) / 2.0
  closing_loads(pile, low, middle) + closing_loads(pile, middle, high)
}

const heavy_load = 20_000.0

test "a stack that's loaded in stages balances just before and after each gap closes" (seed: Int) {
  var rng = random.new(seed)
  pile = club_pile(edit rng)
  near_closings = closing_loads(pile, 0.0, heavy_load).flat_map(at => [at * 0.9999, at * 1.0001])
  var stack = loaded(pile, 0.0, clamp)
  for load in ([0.0, heavy_load] + near_closings).sorted() {
    stack.load_to(load)
    expect_balance(pile, stack, load)
  }
}

test "a peak is the greatest stress on the way, and no more" (seed: Int) {
  var rng = random.new(seed)
  pile = club_pile(edit rng)
  loads =
    List.filled_by(21, part => heavy_load * F64(part) / 20.0) + closing_loads(pile, 0.0, heavy_load)
  stresses = loads.map(load => loaded(pile, load, clamp).stresses())
  for i, peak in loaded(pile, heavy_load, clamp).peak_stresses {
    expect is_near(peak, stresses.map(at_load => at_load[i]).max() else panic("there are loads"))
  }
}
