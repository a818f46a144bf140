"""The audit's own model of a spring, which shares no code with the program's.

It solves a stack with contact at the tips, or with contact all along the leaves.
"""
import math
from collections import namedtuple

MODULUS = 206_000
SIDES = ["left", "right"]

Leaf = namedtuple("Leaf", "length thickness arch width eyes side", defaults=(50, False, ""))
Bent = namedtuple("Bent", "height stresses forces")
Ride = namedtuple("Ride", "height full_height bounce")

# An option that has its documented default is left off the command line.
DEFAULTS = dict(tolerance=5, stress_limit=900, clamp=100, max_leaves=10, effort=20)
DEFAULTS.update(keep=None, add=0, measured_left=None, measured_right=None)
Car = namedtuple("Car", ["height", "load", "full_load", *DEFAULTS], defaults=[650, 975, *DEFAULTS.values()])


def solve_linear(matrix, values):
    rows = [row + [value] for row, value in zip(matrix, values)]
    for i, pivot in enumerate(rows):
        for row in rows:
            if row is not pivot:
                ratio = row[i] / pivot[i]
                row[:] = [a - ratio * b for a, b in zip(row, pivot)]
    return [row[-1] / row[i] for i, row in enumerate(rows)]


def contact_forces(matrix, free_gaps):
    """Finds pushes that leave no gap negative, by Lawson and Hanson's active set method."""
    forces = {}
    while True:
        gaps = [gap + sum(row[k] * f for k, f in forces.items()) for gap, row in zip(free_gaps, matrix)]
        if min(gaps, default=0) > -1e-9:
            return forces
        forces[gaps.index(min(gaps))] = 0
        while True:
            closed = [[matrix[i][k] for k in forces] for i in forces]
            wanted = dict(zip(forces, solve_linear(closed, [-free_gaps[i] for i in forces])))
            if min(wanted.values()) > 0:
                forces = wanted
                break
            step = min(f / (f - wanted[k]) for k, f in forces.items() if wanted[k] <= 0)
            moved = {k: f + step * (wanted[k] - f) for k, f in forces.items()}
            forces = {k: f for k, f in moved.items() if f > 1e-9}


def bend(cuts, clamp, axle_load, points=1):
    """Solves the stack, if each lower leaf can touch at this many points."""
    load = axle_load * 9.80665 / 4
    reach = [(length - clamp) / 2 for _, length in cuts]
    curve = [4 * leaf.arch / leaf.length**2 for leaf, _ in cuts]

    def flex(i, x, y):
        near, far = sorted((x, y))
        return 2 * near**2 * (3 * far - near) / (MODULUS * cuts[i][0].width * cuts[i][0].thickness ** 3)

    # A contact (i, x) pushes leaf i down, and the leaf above it up.
    def sign(leaf, i):
        return (leaf == i) - (leaf == i - 1)

    contacts = [(i, reach[i] * (n + 1) / points) for i in range(1, len(cuts)) for n in range(points)]
    free_gaps = [(curve[i - 1] - curve[i]) * x**2 - (i == 1) * load * flex(0, x, reach[0]) for i, x in contacts]
    matrix = [
        [sign(i, j) * flex(i, x, y) - sign(i - 1, j) * flex(i - 1, x, y) for j, y in contacts]
        for i, x in contacts
    ]
    forces = contact_forces(matrix, free_gaps)

    pushes = [[(contacts[k][1], sign(i, contacts[k][0]) * f) for k, f in forces.items()] for i in range(len(cuts))]
    pushes[0].append((reach[0], load))
    height = curve[0] * (cuts[0][1] / 2) ** 2 - sum(f * flex(0, x, reach[0]) for x, f in pushes[0])
    stresses = []
    for (leaf, _), on_leaf in zip(cuts, pushes):
        moments = [sum(f * max(x - at, 0) for x, f in on_leaf) for at in [0] + [x for x, _ in on_leaf]]
        stresses.append(6 * max(map(abs, moments)) / (leaf.width * leaf.thickness**2))
    return Bent(height, stresses, [forces.get(k, 0) for k in range(len(contacts))])


def peak_stresses(cuts, car):
    """Returns each leaf's greatest stress from no load to full, looking closely where a gap closes."""

    def states(low, high):
        ends = [bend(cuts, car.clamp, load) for load in (low, high)]
        before, after = ([force > 0 for force in end.forces] for end in ends)
        if before == after or high - low < 0.001:
            return ends
        return states(low, (low + high) / 2) + states((low + high) / 2, high)

    return [max(of_leaf) for of_leaf in zip(*(state.stresses for state in states(0, car.full_load)))]


def touching_stress(cuts, car):
    return max(max(bend(cuts, car.clamp, load, 12).stresses) for load in (0, car.load, car.full_load))


def bounce_of(cuts, car):
    meters_per_kg = (bend(cuts, car.clamp, car.load).height - bend(cuts, car.clamp, car.load + 0.01).height) / 0.01 / 1000
    return math.sqrt(9.80665 / meters_per_kg / car.load) / math.tau


def ride_of(cuts, car, correction):
    height, full_height = (bend(cuts, car.clamp, load).height + correction for load in (car.load, car.full_load))
    return Ride(height, full_height, bounce_of(cuts, car))


def present_spring(pile, side):
    return sorted(((leaf, leaf.length) for leaf in pile.values() if leaf.side == side), reverse=True)


def correction_of(pile, car, side):
    measured = getattr(car, "measured_" + side)
    return 0 if measured is None else measured - bend(present_spring(pile, side), car.clamp, car.load).height
