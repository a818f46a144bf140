// Looks for a good pair of stacks by simulated annealing: it makes one small change at a time, and
// at first often keeps a change for the worse, so as not to settle on the first fair answer.
import parallel
import random { Rng }
import ./car { Car, Cut, Ride, top_cuts }
import ./leaves { Leaf }
import ./offer { Offer, Spring }
import ./score { Score }

const runs = 16

// When few pairs meet the request, taste leads away from them, so some runs give it little say.
const tastes = [1.0, 0.3, 0.1, 0.02]

// These were tuned, along with Score.blend, on requests that a pile can only just meet.
const first_temperature = 0.5
const last_temperature = 0.02

// Cuts are marked to this many millimeters, unless a leaf is left whole.
const cut_step = 5

// Why there's no offer. The last two hold the nearest that the search came.
pub type NoPair =
  | no_top_leaves
  | tops_within_clamp
  | too_weak(least_stress: F64)
  | no_match(left: Ride, right: Ride)

// Each run tries `steps` changes. The seeds are fixed, so a question always gets the same answer.
pub fn best_pair(car: Car, pile: [Leaf], steps: Size) -> Offer {
  claim if succeeds { offer.is_sound(car, pile, result) }

  // A refusal's figures bear it out.
  claim if fails NoPair.too_weak(stress) { not stress <= car.stress_limit }
  claim if fails NoPair.no_match(left, right) {
    offer.is_safe(car, left)
      and offer.is_safe(car, right)
      and not offer.is_matched(car, left, right)
  }

  spanning = top_cuts(pile, car.span)
  if spanning.size < 2 { fail NoPair.no_top_leaves }
  tops = spanning.filter(top => offer.can_stack(car, pile, [top]))
  if tops.size < 2 { fail NoPair.tops_within_clamp }

  found = parallel.filled_by(runs, run => {
    var rng = random.new(run), choices = copy tops
    rng.shuffle(edit choices)

    // Half the runs keep the top leaves that they start with. Left free, they'd all drift to those
    // that are easiest to build on, which may not be the ones that can meet the request.
    if run >= runs / 2 { choices.truncate(2) }
    Search { car, pile, tops: choices }.anneal(steps, tastes[run % tastes.size], edit rng)
  })

  best = found.min_by(pair => pair.rank()) else panic("there's at least one run")
  [left, right] = best.springs

  if not (offer.is_safe(car, left.ride) and offer.is_safe(car, right.ride)) {
    fail NoPair.too_weak(max(left.ride.peak_stress(), right.ride.peak_stress()))
  }

  if not offer.is_matched(car, left.ride, right.ride) {
    fail NoPair.no_match(left.ride, right.ride)
  }

  offer.approve(car, pile, left.cuts, right.cuts) else panic("the search broke a rule of cutting")
}

type Search { car: Car, pile: [Leaf], tops: List<Cut> }
type Pair { springs: [Spring; 2], score: Score }

fn Pair.rank(self) -> (F64, F64, F64) { @score.rank() }

// Returns the best pair that one run passes through.
fn Search.anneal(self, steps: Size, taste: F64, edit rng: Rng) -> Pair {
  claim terminates  // So does the solver, which it calls.

  var pair = @scored([@spring([@tops[0]]), @spring([@tops[1]])])
  var best = pair

  for step in 0..steps {
    next = @neighbor(pair, edit rng) else continue
    if next.rank() < best.rank() { best = next }

    progress = F64(step) / F64(steps)
    temperature = first_temperature * (last_temperature / first_temperature).pow(progress)
    gain = pair.score.blend(taste) - next.score.blend(taste)
    if rng.float() < (gain / temperature).exp() { pair = next }
  }

  best
}

fn Search.spring(self, take cuts: List<Cut>) -> Spring {
  Spring { ride: @car.ride(@pile, cuts), cuts }
}

fn Search.scored(self, take springs: [Spring; 2]) -> Pair {
  Pair { score: Score(@car, @pile, springs[0], springs[1]), springs }
}

table Change | weight: Int {
  add_leaf   | 1
  drop_leaf  | 1
  use_spare  | 1
  reorder    | 1
  trade      | 1
  recut      | 5
}

const changes: List<Change> = Change.all.flat_map(change => List.filled(change.weight, change))

// The pair after one random change, or none if that change can't be made.
fn Search.neighbor(self, pair: Pair, edit rng: Rng) -> Pair? {
  side = rng.below(2)
  var cuts = copy pair.springs[side].cuts, others = copy pair.springs[1 - side].cuts
  at = rng.below(cuts.size)
  old_cut = cuts[at]

  match changes[rng.below(changes.size)] {
    :add_leaf => {
      leaf = rng.below(@pile.size)
      if pair.uses_leaf(leaf) { return none }
      cuts.push(@cut(leaf, rng.below(@car.span)))
    }
    :drop_leaf | :recut if at == 0 => return none
    :drop_leaf => _ = cuts.remove(at)
    :use_spare => {
      leaf = if at == 0 { @tops[rng.below(@tops.size)].leaf } else { rng.below(@pile.size) }
      if pair.uses_leaf(leaf) { return none }
      cuts[at] = try @in_place_of(cuts, at, leaf)
    }
    :reorder => {
      other = rng.below(cuts.size)
      cuts[at] = try @in_place_of(cuts, at, cuts[other].leaf)
      cuts[other] = try @in_place_of(cuts, other, old_cut.leaf)
    }
    :trade => {
      other = rng.below(others.size)
      cuts[at] = try @in_place_of(cuts, at, others[other].leaf)
      others[other] = try @in_place_of(others, other, old_cut.leaf)
    }
    :recut => {
      most = 10 << rng.below(6)
      cuts[at] = @cut(old_cut.leaf, old_cut.length - most + rng.below(2 * most + cut_step))
    }
  }

  changed = try @rebuilt(pair.springs[side], cuts)
  @scored([changed, try @rebuilt(pair.springs[1 - side], others)])
}

fn Pair.uses_leaf(self, leaf: Size) -> Bool {
  @springs.any(spring => spring.cuts.any(cut => cut.leaf == leaf))
}

// The leaf at about the length that's wanted, or whole if it's no longer than that.
fn Search.cut(self, leaf: Size, wanted: Int) -> Cut {
  claim result.leaf == leaf and (result.length == @pile[leaf].length or result.length % 5 == 0)

  whole = @pile[leaf].length
  Cut { leaf, length: if wanted >= whole { whole } else { wanted - wanted % cut_step } }
}

// The cut that puts this leaf in another's place, or none if that's the top and it can't go there.
fn Search.in_place_of(self, cuts: [Cut], at: Size, leaf: Size) -> Cut? {
  if at == 0 { @tops.first_where(top => top.leaf == leaf) } else { @cut(leaf, cuts[at].length) }
}

fn Search.rebuilt(self, before: Spring, take cuts: List<Cut>) -> Spring? {
  if cuts == before.cuts { return before }
  cuts[1..].sort_by(cut => -cut.length)
  if offer.can_stack(@car, @pile, cuts) { @spring(cuts) } else { none }
}
