// How a clamped stack of leaves bends. Sizes are in mm, forces in newtons and stresses in MPa.
//
// The spring is symmetric, so this models one half. Each leaf is a slender beam that sticks out of
// the clamp with a small slope. The car presses down on the top leaf's tip, and every other leaf's
// tip either pushes up on the leaf above it, or hangs clear of it.
//
// While the same tips touch, everything is linear in the load. More load can close a gap but never
// opens one, so the stack is solved exactly by closing the gaps one at a time.
import ./leaves { Leaf }

const steel_modulus = 206_000.0

// One half of a leaf, after it's been cut.
pub type Strip {
  pub readonly reach: F64,  // From the clamp's edge to the tip.
  curvature: F64,
  arch: F64,
  stiffness: F64,             // The bending moment for each unit of curvature.
  pub readonly section: F64,  // The bending moment for each unit of stress.
}

// Cutting a leaf keeps its curvature, so its arch falls with the square of its length.
pub fn Strip.new(leaf: Leaf, length: Int, clamp_length: Int) -> Strip {
  require length > clamp_length

  curvature = 8.0 * leaf.arch / F64(leaf.length).powi(2)
  Strip {
    reach: F64(length - clamp_length) / 2.0,
    curvature,
    arch: curvature * F64(length).powi(2) / 8.0,
    stiffness: steel_modulus * leaf.width * leaf.thickness.powi(3) / 12.0,
    section: leaf.width * leaf.thickness.powi(2) / 6.0,
  }
}

// How far the unloaded strip curves up at this distance from the clamp.
pub fn Strip.rise(self, distance: F64) -> F64 { @curvature * distance * distance / 2.0 }

// How far a newton at one distance from the clamp moves the strip at another. It's the same either
// way round.
pub fn Strip.flex_between(self, one: F64, other: F64) -> F64 {
  near = min(one, other)
  near * near * (3.0 * max(one, other) - near) / (6.0 * @stiffness)
}

// The same, between this distance and the tip.
fn Strip.flex(self, distance: F64) -> F64 { @flex_between(distance, @reach) }

// A leaf in the stack. The top leaf's tip meets the car, so it has no use for `is_touching`,
// `preload` or `share`.
type Layer {
  strip: Strip,
  is_touching: Bool = false,
  // With the leaves below it, the tip stands `lift - give * force` above its unloaded place.
  lift: F64 = 0.0,
  give: F64 = 0.0,
  // To stay on the leaf above, the tip needs a force of `preload + share * that leaf's force`.
  preload: F64 = 0.0,
  share: F64 = 0.0,
}

// The load at which the next tip meets the leaf above it.
data Touch { layer: Int, load: F64 }

pub type Stack {
  layers: List<Layer>,
  pub readonly load: F64,                 // On one end of the top leaf.
  pub readonly peak_stresses: List<F64>,  // Each leaf's greatest, since the clamp was tightened.
}
  claim @peak_stresses.size == @layers.size > 0

// Tightens the clamp on strips that are listed from the top down. A leaf with more curve than the
// one above it is then pressing on that leaf before there's any load.
pub fn Stack.clamped(strips: [Strip]) -> Stack {
  require not strips.is_empty()
  require every i in 1..strips.size { strips[i].reach < strips[i - 1].reach }

  claim identical(result.strips(), strips) and identical(result.load, 0.0)
  claim result.peaks_are_up_to_date()

  var stack = Stack {
    layers: strips.map(strip => Layer { strip }),
    load: 0.0,
    peak_stresses: List.filled(strips.size, 0.0),
  }

  stack.couple_from(strips.size - 1)
  while stack.first_pressing() is some(layer) {
    decreases stack.open_gaps()

    stack.close_gap(layer)
  }

  stack.record_stresses()
  stack
}

// Raises the load on each end of the top leaf. Stress is linear in the load between one touch and
// the next, so no peak is missed by looking only at those.
pub fn Stack.load_to(edit self, load: F64) {
  require load >= @load  // A gap that has closed is never opened again.

  claim identical(@strips(), (old self).strips()) and identical(@load, load)
  claim @peaks_are_up_to_date() and covers_all(@peak_stresses, old @peak_stresses)

  while @next_touch() is some(touch) and touch.load < load {
    decreases @open_gaps()

    @load = touch.load
    @record_stresses()
    @close_gap(touch.layer)
  }

  @load = load
  @record_stresses()
}

// The top leaf's arch.
pub fn Stack.height(self) -> F64 {
  top = @layers[0]
  top.strip.arch + top.lift - top.give * @load
}

// The whole spring's stiffness in N/mm, for a small bounce about the present load.
pub fn Stack.rate(self) -> F64 { 2.0 / @layers[0].give }

// The force with which each lower leaf's tip pushes on the leaf above, from the second leaf down.
pub fn Stack.contact_forces(self) -> List<F64> {
  claim result.size == @layers.size - 1

  // Contacts only push.
  claim every force in result { force >= 0.0 }

  var forces = List<F64>(), force = @load
  for layer in @layers[1..] {
    force = layer.push(force)
    forces.push(force)
  }

  forces
}

// Each leaf's greatest stress at the present load.
pub fn Stack.stresses(self) -> List<F64> {
  forces = @contact_forces()
  List.filled_by(@layers.size, i => {
    strip = @layers[i].strip
    at_tip = if i == 0 { @load } else { forces[i - 1] }
    if i == forces.size { return at_tip * strip.reach / strip.section }

    // The moment is linear between the forces, so it peaks at the clamp or at the next leaf's tip.
    support = @layers[i + 1].strip.reach
    at_clamp = at_tip * strip.reach - forces[i] * support
    max(at_clamp.abs(), at_tip * (strip.reach - support)) / strip.section
  })
}

// The model lets a leaf bow into its neighbor between the clamp and the tip, where real leaves
// would meet and shift their stresses. This adds up how deep they go at a few places, each as a
// fraction of its distance from the clamp. The nearer to zero, the more the model can be trusted.
pub fn Stack.bowing(self) -> F64 {
  forces = [@load] + @contact_forces() + [0.0]
  var total = 0.0
  for i in 1..@layers.size {
    for fraction in [0.15, 0.5] {
      at = fraction * @layers[i].strip.reach
      total += max(@level(i, at, forces) - @level(i - 1, at, forces), 0.0) / at
    }
  }

  total
}

// Where a leaf stands at this distance from the clamp, given the force on each tip.
fn Stack.level(self, layer: Int, distance: F64, forces: [F64]) -> F64 {
  strip = @layers[layer].strip
  unsupported = strip.rise(distance) - forces[layer] * strip.flex(distance)
  lower = @layers.get(layer + 1) else return unsupported
  unsupported + forces[layer + 1] * strip.flex_between(distance, lower.strip.reach)
}

// A tip that would have to pull lifts off instead.
fn Layer.push(self, force_above: F64) -> F64 {
  needed = @preload + @share * force_above
  if needed > 0.0 { needed } else { 0.0 }
}

fn Stack.record_stresses(edit self) {
  for i, stress in @stresses() { @peak_stresses[i] = max(@peak_stresses[i], stress) }
}

// The highest tip that's pressing on the leaf above, but isn't yet counted as touching it.
fn Stack.first_pressing(self) -> Int? {
  claim if result is some(layer) { @is_open(layer) }

  for i, force in @contact_forces() {
    if force > 0.0 and not @layers[i + 1].is_touching { return i + 1 }
  }

  none
}

// Load doesn't cross a gap, so only the highest gap can close next.
fn Stack.next_touch(self) -> Touch? {
  claim if result is some(touch) { @is_open(touch.layer) }

  layer = 1 + try @layers[1..].find_where(lower => not lower.is_touching)

  // Work up from that tip, whose force is still zero as it touches, to the load on top.
  var force = 0.0
  for lower in reverse @layers[1..=layer] { force = (force - lower.preload) / lower.share }
  Touch { layer, load: force }
}

fn Stack.close_gap(edit self, layer: Int) {
  claim if (old self).is_open(layer) { @open_gaps() < (old self).open_gaps() }

  @layers[layer].is_touching = true
  @couple_from(layer - 1)
}

// Works out how each leaf responds, from this one up to the top. A leaf sees all those below it as
// one spring under the next tip.
fn Stack.couple_from(edit self, lowest: Int) {
  claim @touches() == (old self).touches()

  for i in reverse 0..=lowest {
    strip = @layers[i].strip
    var lift = 0.0, give = strip.flex(strip.reach)

    if edit @layers.get(i + 1) is some(lower) {
      at = lower.strip.reach
      overlap = lower.strip.rise(at) + lower.lift - strip.rise(at)
      give_of_both = strip.flex_between(at, at) + lower.give
      lower.preload = overlap / give_of_both
      lower.share = strip.flex(at) / give_of_both

      if lower.is_touching {
        lift = lower.preload * strip.flex(at)
        give -= lower.share * strip.flex(at)
      }
    }

    @layers[i].lift = lift
    @layers[i].give = give
  }
}

// The terms that the claims use.

// A peak that isn't a number meets no limit, so it can't hide a stress.
pub spec fn covers(peak: F64, stress: F64) -> Bool { stress <= peak or peak.is_nan() }

spec fn covers_all(peaks: [F64], stresses: [F64]) -> Bool {
  peaks.size == stresses.size and every i in 0..peaks.size { covers(peaks[i], stresses[i]) }
}

pub spec fn Stack.strips(self) -> [Strip] { @layers.map(layer => layer.strip) }

pub spec fn Stack.peaks_are_up_to_date(self) -> Bool { covers_all(@peak_stresses, @stresses()) }

spec fn Stack.touches(self) -> [Bool] { @layers.map(layer => layer.is_touching) }

spec fn Stack.is_open(self, layer: Int) -> Bool {
  0 <= layer < @layers.size and not @touches()[layer]
}

spec fn Stack.open_gaps(self) -> Int { @touches().count(is_touching => not is_touching) }
