// How a clamped stack bends if its leaves can meet short of their tips. The strips and the units
// are those of stack.stet, but each lower leaf can push on the one above at twelve points.
//
// Here more load can open a gap as well as close one, so each load is solved by trial, with Lawson
// and Hanson's active set method: close the gaps that overlap, and open those that would pull.
import ./stack { Strip }

const points = 12

// An overlap is only rounding if it's under this fraction of a millimeter plus the leaves'
// movement.
const rounding = 1e-13

// Opening many gaps at once takes far fewer trials, but could go round in circles, so only this
// many may do it.
const most_jumps = 100

// Each later trial lowers the stack's energy, so only rounding could keep them going for this long.
const most_trials = 10_000

type Force = F64 where it >= 0.0

// A force down on this leaf, and up on any leaf above it, at this distance from the clamp.
data Push { leaf: Size, at: F64, force: Force }

// The pushes are the gaps that are closed, listed by leaf from the top down.
type Bundle { strips: [Strip], load: Push, pushes: List<Push>, work: Int = 0 }

pub data Solution {
  // The greatest in any leaf. It's infinite if the stack can't be solved, so that it meets no
  // limit.
  stress: F64,
  // Roughly how many terms the equations of all the trials had. It stands for the time taken, but
  // is the same on any machine.
  work: Int,
}

// Solves the stack at each of these loads on each end of the top leaf.
pub fn solve(strips: [Strip], loads: [F64]) -> Solution {
  var bundle = Bundle(strips), greatest = 0.0
  for load in loads {
    if not bundle.settle(load) {
      return Solution { stress: F64.infinity(), work: bundle.work }
    }

    greatest = max(greatest, bundle.stress())
  }

  Solution { stress: greatest, work: bundle.work }
}

// The first guess is that the tips touch.
fn Bundle.new(strips: [Strip]) -> Bundle {
  tips = List.filled_by(strips.size, leaf => Push { leaf, at: strips[leaf].reach, force: 0.0 })
  Bundle { strips, load: tips[0], pushes: copy tips[1..] }
}

// Finds the pushes that leave no overlap under this load, or returns false.
fn Bundle.settle(edit self, load: Force, jumps: Size = most_jumps) -> Bool {
  @load.force = load
  for trial in 0..most_trials {
    @work += @pushes.size * @pushes.size / @strips.size
    wanted = @closing_forces()
    got_there = if trial < jumps { @jump_to(wanted) } else { @move_toward(wanted) }
    if got_there and not @close_overlaps() { return true }
  }

  false
}

// Takes these forces, and returns whether they all push. Every gap that would have to pull opens.
fn Bundle.jump_to(edit self, wanted: [F64]) -> Bool {
  for i, edit push in @pushes {
    push.force = if wanted[i] > 0.0 { wanted[i] } else { 0.0 }
  }

  @pushes.retain(push => push.force > 0.0)
  @pushes.size == wanted.size
}

// Moves the forces toward these, and returns whether they got there. If one would have to pull,
// they all stop where it comes to zero, and its gap opens.
fn Bundle.move_toward(edit self, wanted: [F64]) -> Bool {
  var part = 1.0, first_to_open: Int? = none
  for i, push in @pushes {
    if wanted[i] > 0.0 { continue }
    until_zero = if push.force > 0.0 { push.force / (push.force - wanted[i]) } else { 0.0 }
    if first_to_open is none or until_zero < part { (part, first_to_open) = (until_zero, i) }
  }

  for i, edit push in @pushes {
    moved = (1.0 - part) * push.force + part * wanted[i]
    push.force = if moved > 0.0 { moved } else { 0.0 }
  }

  _ = @pushes.remove(first_to_open else return true)
  false
}

// The forces that would hold each closed gap at zero, by Gaussian elimination. The matrix is
// symmetric, and a push only moves the gaps next to its leaves, so just that band is worked on.
fn Bundle.closing_forces(self) -> List<F64> {
  size = @pushes.size
  var matrix = List.filled(size * size, 0.0), band_ends = List.filled(size, 0)
  var forces = @pushes.map(push => -@unpushed_gap(push.leaf, push.at))

  for i, push in @pushes {
    for j in i..size {
      if @pushes[j].leaf > push.leaf + 1 { break }
      matrix[i * size + j] = @opening(push.leaf, push.at, @pushes[j])
      band_ends[i] = j + 1
    }
  }

  for i, end in band_ends {
    for j in (i + 1)..end {
      ratio = matrix[i * size + j] / matrix[i * size + i]
      for k in j..end { matrix[j * size + k] -= ratio * matrix[i * size + k] }
      forces[j] -= ratio * forces[i]
    }
  }

  for i, end in reverse band_ends {
    for j in (i + 1)..end { forces[i] -= matrix[i * size + j] * forces[j] }
    forces[i] /= matrix[i * size + i]
  }

  forces
}

// Closes the gap above each leaf where it overlaps most, and returns whether there were any.
fn Bundle.close_overlaps(edit self) -> Bool {
  before = @pushes.size
  for leaf in 1..@strips.size {
    overlap = @deepest_overlap(leaf) else continue
    @pushes.insert(@pushes.count(push => push.leaf <= leaf), overlap)
  }

  @pushes.size > before
}

fn Bundle.deepest_overlap(self, leaf: Size) -> Push? {
  var places = [0.0; points], gaps = [0.0; points], movements = [1.0; points]
  for i in 0..points {
    places[i] = @strips[leaf].reach * F64(i + 1) / F64(points)
    gaps[i] = @unpushed_gap(leaf, places[i])
  }

  for push in @pushes {
    if (push.leaf - leaf).abs() > 1 { continue }
    for i in 0..points {
      opened = push.force * @opening(leaf, places[i], push)
      gaps[i] += opened
      movements[i] += opened.abs()
    }
  }

  var deepest: Push? = none, depth = 0.0
  for i, at in places {
    if -gaps[i] > max(depth, rounding * movements[i]) and not @is_closed(leaf, at) {
      (deepest, depth) = (Push { leaf, at, force: 0.0 }, -gaps[i])
    }
  }

  deepest
}

fn Bundle.is_closed(self, leaf: Size, at: F64) -> Bool {
  @pushes.any(push => push.leaf == leaf and push.at == at)
}

// The gap above this leaf, at this distance from the clamp, if no leaf pushed on another.
fn Bundle.unpushed_gap(self, leaf: Size, at: F64) -> F64 {
  @strips[leaf - 1].rise(at) - @strips[leaf].rise(at) + @load.force * @opening(leaf, at, @load)
}

// How far each newton of the push opens that gap.
fn Bundle.opening(self, leaf: Size, at: F64, push: Push) -> F64 {
  (upper, lower) = (@strips[leaf - 1], @strips[leaf])
  match push.leaf - leaf {
    -1 => -upper.flex_between(at, push.at)
    0 => upper.flex_between(at, push.at) + lower.flex_between(at, push.at)
    1 => -lower.flex_between(at, push.at)
    else => 0.0
  }
}

// The moment is linear between the forces on a leaf, so it peaks at one of them or at the clamp.
fn Bundle.stress(self) -> F64 {
  var greatest = 0.0
  for leaf in 0..@strips.size { greatest = max(greatest, @stress_at(leaf, 0.0)) }
  for push in @pushes {
    greatest =
      max(greatest, max(@stress_at(push.leaf - 1, push.at), @stress_at(push.leaf, push.at)))
  }

  greatest
}

fn Bundle.stress_at(self, leaf: Size, at: F64) -> F64 {
  moment = @load.moment(leaf, at) + @pushes.sum(push => push.moment(leaf, at))
  moment.abs() / @strips[leaf].section
}

// How hard the push bends this leaf down, at this distance from the clamp.
fn Push.moment(self, leaf: Size, at: F64) -> F64 {
  moment = @force * max(@at - at, 0.0)
  if @leaf == leaf { moment } else if @leaf == leaf + 1 { -moment } else { 0.0 }
}
