"""Makes up piles of leaves for the audit."""
import math
import random

from solver import SIDES, Car, Leaf, bend, peak_stresses

SPAN = 1400


def arch_of(length, curvature):
    """The arch in whole millimeters, for a curvature in millionths per millimeter."""
    return round(curvature * length**2 / 8e6)


def make_pile(seed, count):
    rng = random.Random(seed)
    pile = {}
    for i in range(count):
        length = int(rng.uniform(SPAN, 1600) if i < 3 else rng.uniform(450, 1500))
        arch = arch_of(length, rng.uniform(400, 1000))
        pile[f"leaf-{i}"] = Leaf(length, int(rng.uniform(11, 21)) / 2, arch)
    return pile


def make_mixed_pile(seed):
    """Three main leaves with eyes, one of them too long, and spares of many widths and curves."""
    rng = random.Random(seed)
    leaves = [Leaf(SPAN + extra, 7, rng.randrange(150, 200), eyes=True) for extra in (-10, 7, 11)]
    for _ in range(21):
        length = rng.randrange(300, 1600)
        arch = arch_of(length, rng.uniform(200, 1100))
        leaves.append(Leaf(length, rng.randrange(60, 111) / 10, arch, rng.choice([45, 50, 60])))
    return named(leaves)


def make_bowing_request(seed):
    """The makings of two springs with short, flat helpers, and a car that only just suits them at the tips."""
    rng = random.Random(seed)
    leaves = [Leaf(SPAN, rng.randrange(100, 130) / 10, rng.randrange(130, 200), eyes=True)]
    for length in (rng.randrange(350, 700), rng.randrange(200, 300)):
        leaves.append(Leaf(length, rng.randrange(60, 111) / 10, arch_of(length, rng.uniform(100, 1400))))

    cuts = [(leaf, leaf.length) for leaf in leaves]
    car = Car(height=round(bend(cuts, 100, 400).height), load=400, full_load=600, tolerance=1, effort=1)
    return named(leaves * 2), car._replace(stress_limit=math.ceil(max(peak_stresses(cuts, car))))


def make_tired_pile(seed, spares):
    """Two springs of four leaves that have sagged unevenly, mixed up with spares."""
    rng = random.Random(seed)
    leaves = list(make_pile(seed, spares).values())
    for side in SIDES:
        for length in (SPAN, 1100, 800, 500):
            arch = arch_of(length, rng.uniform(720, 800))
            leaves.append(Leaf(length - rng.randrange(5), rng.randrange(72, 85) / 10, arch, 50, length == SPAN, side))
    rng.shuffle(leaves)
    return named(leaves)


def named(leaves):
    return {f"leaf-{i}": leaf for i, leaf in enumerate(leaves)}
