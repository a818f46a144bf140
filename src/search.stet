// Looks for a good pair of stacks by simulated annealing: it makes one small change at a time, and
// at first often keeps a change for the worse, so as not to settle on the first fair answer.
import parallel
import random
import ./annealing { Mode, Run }
import ./candidate { Pair, Request, Sides }
import ./car { Car, Cut, top_cuts }
import ./changes { Choices }
import ./leaves { Leaf, Side }
import ./offer { Offer, Spring }
import ./present
import ./uncut

const runs = 16

// When few pairs meet the request, taste leads away from them, so some runs give it little say.
const least_taste = 0.02
const tastes = [1.0, 0.3, 0.1, least_taste]

// The short runs that try pairs of top leaves share the steps of this many full ones. With many
// more pairs than this, each would get too few.
const runs_for_top_pairs = 4
const most_top_pairs = 400

// A step that works out the touching stress takes about as long as this many that don't.
const careful_step_cost = 8

// But a tall stack whose leaves touch all along takes hundreds of times that. So a careful run also
// ends when its solver has done this much work for each step of the run that it goes on from.
const touching_work_per_step = 300

// Why there's no offer. The last two hold the nearest that the search came.
pub type NoPair =
  | kept_too_weak(side: Side, stress: F64)
  | no_top_leaves
  | tops_within_clamp
  | too_weak(least_stress: F64)
  | no_match(left: Spring, right: Spring)

// Each run tries `steps` changes. The seeds are fixed, so a question always gets the same answer.
pub fn best_pair(car: Car, pile: [Leaf], steps: Size) -> Offer {
  require Side.all.all(side => {
    if car.is_kept(side) {
      present.misfit(car, pile, side) is none
    } else {
      car.measured(side) is none
    }
  })

  claim if succeeds { offer.is_sound(car, pile, result) }

  // If neither is kept, the left spring is the one whose top leaf comes first in the list.
  claim if succeeds and car.keep is none { result.left.cuts[0].leaf < result.right.cuts[0].leaf }

  // If both are kept and already pass, nothing is added.
  spec left_now = present.cuts(pile, :left)
  spec right_now = present.cuts(pile, :right)
  claim if car.keep == :both and offer.approve(car, pile, left_now, right_now) is not none {
    succeeds and result.left.cuts == left_now and result.right.cuts == right_now
  }

  // With up to twelve leaves, there's no refusal if a pair needs none of its lower leaves cut.
  claim every pair: Offer {
    if pile.size <= 12 and uncut.can_be_offered(car, pile, pair) and offer.is_uncut(pile, pair) {
      succeeds
    }
  }

  // A refusal's figures bear it out.
  claim if fails NoPair.kept_too_weak(side, stress) {
    car.is_kept(side) and car.most_added == 0 and not stress <= car.stress_limit
  }

  claim if fails NoPair.too_weak(stress) { not stress <= car.stress_limit }
  claim if fails NoPair.no_match(left, right) {
    offer.is_safe(car, left)
      and offer.is_safe(car, right)
      and not offer.is_matched(car, left.ride, right.ride)
      and offer.has_own_figures(car, pile, :left, left)
      and offer.has_own_figures(car, pile, :right, right)
  }

  searched_pair(car, pile, steps) catch reason {
    if pile.size > uncut.largest_pile { fail reason }
    uncut.best_pair(car, pile) else fail reason
  }
}

// The search alone, which can miss a pair.
fn searched_pair(car: Car, pile: [Leaf], steps: Size) -> Offer {
  for side in Side.all {
    if car.is_kept(side) and car.most_added == 0 {
      kept = present.spring(car, pile, side)
      if not offer.is_safe(car, kept) { fail NoPair.kept_too_weak(side, kept.worst_stress()) }
    }
  }

  if car.keep == :both {
    (left, right) = (present.cuts(pile, :left), present.cuts(pile, :right))
    if offer.approve(car, pile, left, right) is some(unchanged) { return unchanged }
  }

  spanning = top_cuts(pile, car.span)
  if spanning.size < 2 { fail NoPair.no_top_leaves }
  tops = spanning.filter(top => offer.can_stack(car, pile, [top]))
  if tops.size < 2 { fail NoPair.tops_within_clamp }

  has_choice = car.keep != :both or car.most_added > 0
  choices = Choices { tops, lower_leaves: List.filled_by(pile.size, at => at) }
  search = Search { request: Request(car, pile), choices }
  best = search.best(if has_choice { steps } else { 0 })
  var left_cuts = copy best.springs.left.cuts, right_cuts = copy best.springs.right.cuts
  if car.keep is none and right_cuts[0].leaf < left_cuts[0].leaf {
    swap(edit left_cuts, edit right_cuts)
  }

  (left, right) = (Spring(car, pile, :left, left_cuts), Spring(car, pile, :right, right_cuts))

  if not (offer.is_safe(car, left) and offer.is_safe(car, right)) {
    fail NoPair.too_weak(max(left.worst_stress(), right.worst_stress()))
  }

  if not offer.is_matched(car, left.ride, right.ride) { fail NoPair.no_match(left, right) }

  offer.approve(car, pile, left.cuts, right.cuts) else panic("the search broke a rule of cutting")
}

type Search { request: Request, choices: Choices }

// The mode for going on from a quick run of this many steps.
fn careful_after(steps: Size) -> Mode { :careful(touching_work_per_step * steps) }

fn Search.best(self, steps: Size) -> Pair {
  best = @best_of_runs(steps)
  has_spare_tops = @choices.tops.size > 2 and @request.car.keep != :both
  if best.score.has_no_fault() or not has_spare_tops { return best }
  best_of([best] + @run_top_pairs(steps))
}

// Most often, the best pair by contact at the tips is no worse for being checked. If it is worse,
// each run goes on carefully from its own best.
fn Search.best_of_runs(self, steps: Size) -> Pair {
  found = @first_runs(steps)
  hoped_for = best_of(found)
  if @request.solve_touching(hoped_for).pair.rank() == hoped_for.rank() { return hoped_for }

  careful = careful_after(steps)
  mended = @run_all(
    found.map(pair => @request.solve_touching(pair).pair),
    steps / careful_step_cost,
    careful,
  )
  best = best_of(mended)

  // Many more steps are only worth the wait if the check is all that stands in the way of an offer.
  if best.score.has_no_fault() or not hoped_for.score.has_no_fault() { return best }
  best_of(@run_all(mended, steps, careful))
}

// Under a high stress limit, a leaf added to one side can spoil the match by more than it eases the
// stress, and then the runs never build up. So if they end too weak, and brief ones under a very
// low limit do far better, they start again from those.
fn Search.first_runs(self, steps: Size) -> List<Pair> {
  found = @run_all([], steps)
  overstress = best_of(found).score.overstress
  if overstress == 0.0 { return found }

  strict = Search {
    ..self,
    request: Request(Car { ..@request.car, stress_limit: 100.0 }, @request.pile),
  }

  strong = strict.run_all([], steps / 32).map(pair => @request.scored(pair.springs))
  if best_of(strong).score.overstress < overstress / 2.0 { @run_all(strong, steps) } else { found }
}

fn best_of(pairs: [Pair]) -> Pair {
  pairs.min_by(pair => pair.rank()) else panic("there's at least one run")
}

// Returns each run's best pair. A run that has no start begins with each side's kept spring, or
// else a bare top leaf.
fn Search.run_all(self, starts: [Pair], steps: Size, mode: Mode = :quick) -> List<Pair> {
  parallel.filled_by(runs, number => {
    var rng = random.new(number), tops = copy @choices.tops
    rng.shuffle(edit tops)
    for place, side in Side.all {
      own = @request.kept.on(side) else continue
      tops.swap(place, tops.find(own[0]) else panic("a kept spring fits"))
    }

    // Half the runs keep the top leaves that they start with. Left free, they'd all drift to those
    // that are easiest to build on, which may not be the ones that can meet the request.
    if number >= runs / 2 { tops.truncate(2) }
    start = starts.get(number) else @request.starting_pair(Sides { left: tops[0], right: tops[1] })
    taste = tastes[number % tastes.size]
    run = Run { request: @request, choices: Choices { ..@choices, tops }, taste }
    run.anneal(start, steps, mode, edit rng)
  })
}

// The runs can all settle on top leaves that nearly do, since a change of just one spoils the
// match. So this gives each two a short run of their own, and returns their best pairs, checked.
fn Search.run_top_pairs(self, steps: Size) -> List<Pair> {
  top_pairs = @top_pairs()
  share = min(steps / 8, runs_for_top_pairs * steps / top_pairs.size)
  lower_leaves = @choices.lower_leaves.filter(leaf => not @request.pile[leaf].has_eyes)
  parallel.filled_by(top_pairs.size, number => {
    var rng = random.new(number)
    tops = top_pairs[number]
    both = [tops.left, tops.right]
    choices = Choices { tops: both, lower_leaves }
    run = Run { request: @request, choices, taste: least_taste }
    start = @request.starting_pair(tops)
    hoped_for = run.anneal(start, share, :quick, edit rng)
    checked = @request.solve_touching(hoped_for).pair
    if checked.score.has_no_fault() or not hoped_for.score.has_no_fault() { return checked }
    run.anneal(checked, share / careful_step_cost, careful_after(share), edit rng)
  })
}

// A kept spring's top leaf goes with each other one. Otherwise, if there are too many to pair them
// all, each goes with those that are most like it.
fn Search.top_pairs(self) -> List<Sides<Cut>> {
  for side in Side.all {
    own = (@request.kept.on(side) else continue)[0]
    others = @choices.tops.filter(top => top != own)
    return others.map(other => Sides.with_one_on(side, own, other))
  }

  alike = @choices.tops.sorted_by(
    top => (@request.pile[top.leaf].thickness, @request.pile[top.leaf].arch)
  )
  partners = most_top_pairs.ceil_div(alike.size)
  var pairs = List<Sides<Cut>>()
  for at, top in alike {
    for other in alike[(at + 1)..].first_items(partners) {
      pairs.push(Sides { left: top, right: other })
    }
  }

  pairs
}
