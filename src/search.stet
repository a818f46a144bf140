// Finds the pair to offer, or the reason why there's none. A request goes through these stages:
//
// 1. Kept springs that settle the answer as they are get refused or offered at once.
// 2. Quick runs of annealing each look for a pair, going by contact at the tips alone.
// 3. If they all end overstressed, they may start again from stronger stacks.
// 4. If the touching stress counts against their best pair, they go on carefully.
// 5. If the best pair still has a fault, each two top leaves get a short run of their own.
// 6. The best pair goes to the final check, or its figures go into a refusal.
// 7. Before a small pile is refused, every uncut pair is tried.
import parallel
import random { Rng }
import ./annealing { Mode, Run }
import ./candidate { Pair, Request, Sides }
import ./car { Car }
import ./changes { Choices }
import ./cutting { Cut }
import ./leaves { Leaf, Side }
import ./offer { Offer, Spring }
import ./present
import ./top_leaves { top_cuts }
import ./uncut

const runs = 16

// When few pairs meet the request, taste leads away from them, so some runs give it little say.
const least_taste = 0.02
const tastes = [1.0, 0.3, 0.1, least_taste]

// Brief runs under this limit, in MPa, build the strongest stacks that they can. This many of them
// take the steps of a full run.
const strict_stress_limit = 100.0
const strict_runs_per_full_run = 32

// The short runs that try pairs of top leaves share the steps of this many full ones. With many
// more pairs than this, each would get too few.
const runs_for_top_pairs = 4
const most_top_pairs = 400

// However few the pairs are, it takes at least this many of those runs to make a full one.
const short_runs_per_full_run = 8

// A step that works out the touching stress takes about as long as this many that don't.
const careful_step_cost = 8

// But a tall stack whose leaves touch all along takes hundreds of times that. So a careful run also
// ends when its solver has done this much work for each step of the run that it goes on from.
const touching_work_per_step = 300

// Why there's no offer. The last two hold the nearest that the search came.
pub type NoPair =
  | kept_too_weak(side: Side, stress: F64)
  | no_top_leaves
  | tops_within_clamp
  | too_weak(least_stress: F64)
  | no_match(left: Spring, right: Spring)

// A full run tries `steps` changes. The seeds are fixed, so a question always gets the same answer.
pub fn best_pair(car: Car, pile: [Leaf], steps: Size) -> Offer {
  require Side.all.all(side => {
    if car.is_kept(side) {
      present.misfit(car, pile, side) is none
    } else {
      car.measured(side) is none
    }
  })

  claim if succeeds { offer.is_sound(car, pile, result) }

  // If neither is kept, the left spring is the one whose top leaf comes first in the list.
  claim if succeeds and car.keep is none { result.left.cuts[0].leaf < result.right.cuts[0].leaf }

  // If both are kept and already pass, nothing is added.
  spec left_now = present.cuts(pile, :left)
  spec right_now = present.cuts(pile, :right)
  claim if car.keep == :both and offer.approve(car, pile, left_now, right_now) is not none {
    succeeds and result.left.cuts == left_now and result.right.cuts == right_now
  }

  // With up to twelve leaves, there's no refusal if a pair needs none of its lower leaves cut.
  claim every pair: Offer {
    if pile.size <= 12 and uncut.can_be_offered(car, pile, pair) and offer.is_uncut(pile, pair) {
      succeeds
    }
  }

  // A refusal's figures bear it out.
  claim if fails NoPair.kept_too_weak(side, stress) {
    car.is_kept(side) and car.most_added == 0 and not stress <= car.stress_limit
  }

  claim if fails NoPair.too_weak(stress) { not stress <= car.stress_limit }
  claim if fails NoPair.no_match(left, right) {
    offer.is_safe(car, left)
      and offer.is_safe(car, right)
      and not offer.is_matched(car, left.ride, right.ride)
      and offer.has_own_figures(car, pile, :left, left)
      and offer.has_own_figures(car, pile, :right, right)
  }

  {
    refuse_weak_kept_spring(car, pile)
    unchanged_offer(car, pile) else offer_or_refuse(car, pile, annealed_pair(car, pile, steps))
  } catch reason {
    if pile.size > uncut.largest_pile { fail reason }
    uncut.best_pair(car, pile) else fail reason
  }
}

// A kept spring that may gain no leaves can't be mended.
fn refuse_weak_kept_spring(car: Car, pile: [Leaf]) {
  for side in Side.all {
    if car.is_kept(side) and car.most_added == 0 {
      kept = present.spring(car, pile, side)
      if not offer.is_safe(car, kept) { fail NoPair.kept_too_weak(side, kept.worst_stress()) }
    }
  }
}

// The car's own springs, if both are kept and already pass.
fn unchanged_offer(car: Car, pile: [Leaf]) -> Offer? {
  if car.keep != :both { return none }
  offer.approve(car, pile, present.cuts(pile, :left), present.cuts(pile, :right))
}

// Stages 2 to 5. Their pair may still have a fault, even if the pile has one without.
fn annealed_pair(car: Car, pile: [Leaf], steps: Size) -> Pair {
  search = Search(car, pile, steps)
  opening = search.run_all([], search.steps)
  built_up = search.restart_if_too_weak(opening)
  mended = search.mend_touching_stress(built_up)
  search.try_other_tops(mended)
}

fn offer_or_refuse(car: Car, pile: [Leaf], found: Pair) -> Offer {
  var left_cuts = copy found.springs.left.cuts, right_cuts = copy found.springs.right.cuts
  if car.keep is none and right_cuts[0].leaf < left_cuts[0].leaf {
    swap(edit left_cuts, edit right_cuts)
  }

  (left, right) = (Spring(car, pile, :left, left_cuts), Spring(car, pile, :right, right_cuts))

  if not (offer.is_safe(car, left) and offer.is_safe(car, right)) {
    fail NoPair.too_weak(max(left.worst_stress(), right.worst_stress()))
  }

  if not offer.is_matched(car, left.ride, right.ride) { fail NoPair.no_match(left, right) }

  offer.approve(car, pile, left.cuts, right.cuts) else panic("the search broke a rule of cutting")
}

type Search {
  request: Request,
  tops: List<Cut>,
  steps: Size,  // Of a full run.
}

// Fails unless each side can have a top leaf.
fn Search.new(car: Car, pile: [Leaf], steps: Size) -> Search {
  spanning = top_cuts(pile, car.span)
  if spanning.size < 2 { fail NoPair.no_top_leaves }
  tops = spanning.filter(top => offer.can_stack(car, pile, [top]))
  if tops.size < 2 { fail NoPair.tops_within_clamp }

  has_choice = car.keep != :both or car.most_added > 0
  Search { request: Request(car, pile), tops, steps: if has_choice { steps } else { 0 } }
}

// Under a high stress limit, a leaf added to one side can spoil the match by more than it eases the
// stress, and then the runs never build up. So if they end too weak, and brief ones under a very
// low limit do far better, they start again from those.
fn Search.restart_if_too_weak(self, take found: List<Pair>) -> List<Pair> {
  overstress = first_ranked(found).score.overstress
  if overstress == 0.0 { return found }

  strict_car = Car { ..@request.car, stress_limit: strict_stress_limit }
  strict = Search { ..self, request: Request(strict_car, @request.pile) }
  strong = strict.run_all([], @steps / strict_runs_per_full_run)
  starts = strong.map(pair => @request.scored(pair.springs))
  is_far_better = first_ranked(starts).score.overstress < overstress / 2.0
  if is_far_better { @run_all(starts, @steps) } else { found }
}

// Most often, the best pair by contact at the tips ranks no worse for its touching stress. If it
// does, each run goes on carefully from its own best.
fn Search.mend_touching_stress(self, found: [Pair]) -> Pair {
  hoped_for = first_ranked(found)
  if @request.solve_touching(hoped_for).pair.rank() == hoped_for.rank() { return hoped_for }

  careful = careful_after(@steps)
  starts = found.map(pair => @request.solve_touching(pair).pair)
  mended = @run_all(starts, @steps / careful_step_cost, careful)
  best = first_ranked(mended)

  // Many more steps are only worth the wait if nothing else stands in the way of an offer.
  if not fails_only_by_touching(hoped_for, best) { return best }
  first_ranked(@run_all(mended, @steps, careful))
}

// The runs can all settle on top leaves that nearly do, since a change of just one spoils the
// match. So this gives each two a short run of their own.
fn Search.try_other_tops(self, take best: Pair) -> Pair {
  has_spare_tops = @tops.size > 2 and @request.car.keep != :both
  if best.score.has_no_fault() or not has_spare_tops { return best }

  top_pairs = @top_pairs()
  steps = min(@steps / short_runs_per_full_run, runs_for_top_pairs * @steps / top_pairs.size)
  lower_leaves = @every_leaf().filter(leaf => not @request.pile[leaf].has_eyes)
  others = parallel.filled_by(top_pairs.size, number => {
    var rng = random.new(number)
    @short_run(top_pairs[number], lower_leaves, steps, edit rng)
  })

  first_ranked([best] + others)
}

// Returns the best pair that it finds under these top leaves, with its touching stress worked out.
fn Search.short_run(
  self,
  tops: Sides<Cut>,
  lower_leaves: [Int],
  steps: Size,
  edit rng: Rng,
) -> Pair {
  both = [tops.left, tops.right]
  run = Run { request: @request, choices: Choices { tops: both, lower_leaves }, taste: least_taste }
  hoped_for = run.anneal(@request.starting_pair(tops), steps, :quick, edit rng)
  solved = @request.solve_touching(hoped_for).pair
  if not fails_only_by_touching(hoped_for, solved) { return solved }
  run.anneal(solved, steps / careful_step_cost, careful_after(steps), edit rng)
}

// A kept spring's top leaf goes with each other one. Otherwise, if there are too many to pair them
// all, each goes with those that are most like it.
fn Search.top_pairs(self) -> List<Sides<Cut>> {
  for side in Side.all {
    own = (@request.kept.on(side) else continue)[0]
    others = @tops.filter(top => top != own)
    return others.map(other => Sides.with_one_on(side, own, other))
  }

  pile = @request.pile
  alike = @tops.sorted_by(top => (pile[top.leaf].thickness, pile[top.leaf].arch))
  partners = most_top_pairs.ceil_div(alike.size)
  var pairs = List<Sides<Cut>>()
  for at, top in alike {
    for other in alike[(at + 1)..].first_items(partners) {
      pairs.push(Sides { left: top, right: other })
    }
  }

  pairs
}

// Returns each run's best pair. A run that has no start begins with each side's kept spring, or
// else a bare top leaf.
fn Search.run_all(self, starts: [Pair], steps: Size, mode: Mode = :quick) -> List<Pair> {
  // Kept leaves and those with eyes only waste steps, but leaving them out would change the sheets.
  lower_leaves = @every_leaf()
  parallel.filled_by(runs, number => {
    var rng = random.new(number), tops = copy @tops
    rng.shuffle(edit tops)
    for place, side in Side.all {
      own = @request.kept.on(side) else continue
      tops.swap(place, tops.find(own[0]) else panic("a kept spring fits"))
    }

    // Half the runs keep the top leaves that they start with. Left free, they'd all drift to those
    // that are easiest to build on, which may not be the ones that can meet the request.
    if number >= runs / 2 { tops.truncate(2) }
    start = starts.get(number) else @request.starting_pair(Sides { left: tops[0], right: tops[1] })
    taste = tastes[number % tastes.size]
    run = Run { request: @request, choices: Choices { tops, lower_leaves }, taste }
    run.anneal(start, steps, mode, edit rng)
  })
}

fn Search.every_leaf(self) -> List<Int> { List.filled_by(@request.pile.size, at => at) }

// The mode for going on from a quick run of this many steps.
fn careful_after(steps: Size) -> Mode { :careful(touching_work_per_step * steps) }

// Whether there seemed to be a pair to offer, until the touching stress was counted.
fn fails_only_by_touching(hoped_for: Pair, solved: Pair) -> Bool {
  hoped_for.score.has_no_fault() and not solved.score.has_no_fault()
}

fn first_ranked(pairs: [Pair]) -> Pair {
  pairs.min_by(pair => pair.rank()) else panic("there's at least one run")
}
