// The small random changes by which the search gets from one pair to the next. Each draw from the
// generator shapes all the later ones, so even skipping a wasted step would change which pair a
// list gets.
import random { Rng }
import ./candidate { Pair, Request, Sides }
import ./cutting { Cut, cut_step, marked_cut }
import ./leaves { Leaf, Side }
import ./offer { Spring }

// The leaves that a change draws from. One that's in use, or can't go there, wastes a step.
pub data Choices { tops: [Cut], lower_leaves: [Int] }

table Change | weight: Int {
  add_leaf   | 1
  drop_leaf  | 1
  use_spare  | 1
  reorder    | 1
  trade      | 1
  recut      | 5
}

const weighted: List<Change> = Change.all.flat_map(change => List.filled(change.weight, change))

// The pair after one random change, or none if that change can't be made.
pub fn neighbor(request: Request, choices: Choices, pair: Pair, edit rng: Rng) -> Pair? {
  pile = request.pile
  side = Side.all[rng.below(2)]
  across = pair.springs.on(side.other())
  var cuts = copy pair.springs.on(side).cuts, traded: List<Cut>? = none
  at = place_to_change(request, side, cuts, edit rng)
  old_cut = cuts[at]

  match weighted[rng.below(weighted.size)] {
    :add_leaf => {
      leaf = try rng.choice(choices.lower_leaves)
      if pair.uses_leaf(leaf) { return none }
      cuts.push(marked_cut(pile, leaf, rng.below(request.car.span)))
    }
    :drop_leaf | :recut if at == 0 => return none
    :drop_leaf => _ = cuts.remove(at)
    :use_spare => {
      leaf = try choices.leaf_for(at, edit rng)
      if pair.uses_leaf(leaf) { return none }
      cuts[at] = try choices.in_place_of(pile, cuts, at, leaf)
    }
    :reorder => {
      other = place_to_change(request, side, cuts, edit rng)
      cuts[at] = try choices.in_place_of(pile, cuts, at, cuts[other].leaf)
      cuts[other] = try choices.in_place_of(pile, cuts, other, old_cut.leaf)
    }
    :trade => {
      var others = copy across.cuts
      other = place_to_change(request, side.other(), others, edit rng)
      cuts[at] = try choices.in_place_of(pile, cuts, at, others[other].leaf)
      others[other] = try choices.in_place_of(pile, others, other, old_cut.leaf)
      traded = others
    }
    :recut => {
      most = 10 << rng.below(6)
      cuts[at] =
        marked_cut(pile, old_cut.leaf, old_cut.length - most + rng.below(2 * most + cut_step))
    }
  }

  changed = try rebuilt(request, pair, side, cuts)
  other = match take traded {
    some(others) => try rebuilt(request, pair, side.other(), others)
    none => across
  }

  // If neither is kept, the springs have no sides yet, and the changed one goes on the left. Either
  // would do, but the other would give a different sheet for the same list.
  new_side: Side = if request.car.keep is none { :left } else { side }
  request.scored(Sides.with_one_on(new_side, changed, other))
}

// A change to a kept leaf is a wasted step, so this picks an added one if there are any.
fn place_to_change(request: Request, side: Side, cuts: [Cut], edit rng: Rng) -> Size {
  if request.kept.on(side) is some(own) and cuts.size > own.size {
    added = List.filled_by(cuts.size, at => at).filter(at => not own.has(cuts[at]))
    return added[rng.below(added.size)]
  }

  rng.below(cuts.size)
}

// Draws a leaf for this place in a stack.
fn Choices.leaf_for(self, at: Size, edit rng: Rng) -> Int? {
  if at == 0 { @tops[rng.below(@tops.size)].leaf } else { rng.choice(@lower_leaves) }
}

// The cut that puts this leaf in another's place, or none if that's the top and it can't go there.
fn Choices.in_place_of(self, pile: [Leaf], cuts: [Cut], at: Size, leaf: Size) -> Cut? {
  if at == 0 {
    @tops.first_where(top => top.leaf == leaf)
  } else {
    marked_cut(pile, leaf, cuts[at].length)
  }
}

fn rebuilt(request: Request, pair: Pair, side: Side, take cuts: List<Cut>) -> Spring? {
  before = pair.springs.on(side)
  if cuts == before.cuts { return before }
  cuts[1..].sort_by(cut => -cut.length)
  if request.kept.on(side) is some(own) and not offer.builds_on(request.car, own, cuts) {
    return none
  }

  if offer.can_stack(request.car, request.pile, cuts) { request.spring(side, cuts) } else { none }
}
