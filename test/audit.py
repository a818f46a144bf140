#!/usr/bin/env python3
"""Runs the built program, $PROGRAM, on made-up piles, and audits each sheet that it prints.

The figures are worked out again from the printed cuts, by a solver that shares no code
with the program's: once with contact at the tips, and once with contact all along the leaves.
"""
import math
import os
import random
import re
import subprocess
from collections import namedtuple

MODULUS, SPAN = 206_000, 1400
SIDES = ["left", "right"]

Leaf = namedtuple("Leaf", "length thickness arch width eyes side", defaults=(50, False, ""))
Bent = namedtuple("Bent", "height stresses forces")

# An option that has its documented default is left off the command line.
DEFAULTS = dict(tolerance=5, stress_limit=900, clamp=100, max_leaves=10, effort=20)
DEFAULTS.update(keep=None, add=0, measured_left=None, measured_right=None)
Car = namedtuple("Car", ["height", "load", "full_load", *DEFAULTS], defaults=[650, 975, *DEFAULTS.values()])


def solve_linear(matrix, values):
    rows = [row + [value] for row, value in zip(matrix, values)]
    for i, pivot in enumerate(rows):
        for row in rows:
            if row is not pivot:
                ratio = row[i] / pivot[i]
                row[:] = [a - ratio * b for a, b in zip(row, pivot)]
    return [row[-1] / row[i] for i, row in enumerate(rows)]


def contact_forces(matrix, free_gaps):
    """Finds pushes that leave no gap negative, by Lawson and Hanson's active set method."""
    forces = {}
    while True:
        gaps = [gap + sum(row[k] * f for k, f in forces.items()) for gap, row in zip(free_gaps, matrix)]
        if min(gaps, default=0) > -1e-9:
            return forces
        forces[gaps.index(min(gaps))] = 0
        while True:
            closed = [[matrix[i][k] for k in forces] for i in forces]
            wanted = dict(zip(forces, solve_linear(closed, [-free_gaps[i] for i in forces])))
            if min(wanted.values()) > 0:
                forces = wanted
                break
            step = min(f / (f - wanted[k]) for k, f in forces.items() if wanted[k] <= 0)
            moved = {k: f + step * (wanted[k] - f) for k, f in forces.items()}
            forces = {k: f for k, f in moved.items() if f > 1e-9}


def bend(cuts, clamp, axle_load, points=1):
    """Solves the stack, if each lower leaf can touch at this many points."""
    load = axle_load * 9.80665 / 4
    reach = [(length - clamp) / 2 for _, length in cuts]
    curve = [4 * leaf.arch / leaf.length**2 for leaf, _ in cuts]

    def flex(i, x, y):
        near, far = sorted((x, y))
        return 2 * near**2 * (3 * far - near) / (MODULUS * cuts[i][0].width * cuts[i][0].thickness ** 3)

    # A contact (i, x) pushes leaf i down, and the leaf above it up.
    def sign(leaf, i):
        return (leaf == i) - (leaf == i - 1)

    contacts = [(i, reach[i] * (n + 1) / points) for i in range(1, len(cuts)) for n in range(points)]
    free_gaps = [(curve[i - 1] - curve[i]) * x**2 - (i == 1) * load * flex(0, x, reach[0]) for i, x in contacts]
    matrix = [
        [sign(i, j) * flex(i, x, y) - sign(i - 1, j) * flex(i - 1, x, y) for j, y in contacts]
        for i, x in contacts
    ]
    forces = contact_forces(matrix, free_gaps)

    pushes = [[(contacts[k][1], sign(i, contacts[k][0]) * f) for k, f in forces.items()] for i in range(len(cuts))]
    pushes[0].append((reach[0], load))
    height = curve[0] * (cuts[0][1] / 2) ** 2 - sum(f * flex(0, x, reach[0]) for x, f in pushes[0])
    stresses = []
    for (leaf, _), on_leaf in zip(cuts, pushes):
        moments = [sum(f * max(x - at, 0) for x, f in on_leaf) for at in [0] + [x for x, _ in on_leaf]]
        stresses.append(6 * max(map(abs, moments)) / (leaf.width * leaf.thickness**2))
    return Bent(height, stresses, [forces.get(k, 0) for k in range(len(contacts))])


def peak_stresses(cuts, car):
    """Returns each leaf's greatest stress from no load to full, looking closely where a gap closes."""

    def states(low, high):
        ends = [bend(cuts, car.clamp, load) for load in (low, high)]
        before, after = ([force > 0 for force in end.forces] for end in ends)
        if before == after or high - low < 0.001:
            return ends
        return states(low, (low + high) / 2) + states((low + high) / 2, high)

    return [max(of_leaf) for of_leaf in zip(*(state.stresses for state in states(0, car.full_load)))]


def touching_stress(cuts, car):
    return max(max(bend(cuts, car.clamp, load, 12).stresses) for load in (0, car.load, car.full_load))


def bounce_of(cuts, car):
    meters_per_kg = (bend(cuts, car.clamp, car.load).height - bend(cuts, car.clamp, car.load + 0.01).height) / 0.01 / 1000
    return math.sqrt(9.80665 / meters_per_kg / car.load) / math.tau


def present_spring(pile, side):
    return sorted(((leaf, leaf.length) for leaf in pile.values() if leaf.side == side), reverse=True)


def correction_of(pile, car, side):
    measured = getattr(car, "measured_" + side)
    return 0 if measured is None else measured - bend(present_spring(pile, side), car.clamp, car.load).height


def make_pile(seed, count):
    rng = random.Random(seed)
    pile = {}
    for i in range(count):
        length = int(rng.uniform(SPAN, 1600) if i < 3 else rng.uniform(450, 1500))
        arch = round(rng.uniform(400, 1000) * length**2 / 8e6)
        pile[f"leaf-{i}"] = Leaf(length, int(rng.uniform(11, 21)) / 2, arch)
    return pile


def make_mixed_pile(seed):
    """Three main leaves with eyes, one of them too long, and spares of many widths and curves."""
    rng = random.Random(seed)
    leaves = [Leaf(SPAN + extra, 7, rng.randrange(150, 200), eyes=True) for extra in (-10, 7, 11)]
    for _ in range(21):
        length = rng.randrange(300, 1600)
        arch = round(rng.uniform(200, 1100) * length**2 / 8e6)
        leaves.append(Leaf(length, rng.randrange(60, 111) / 10, arch, rng.choice([45, 50, 60])))
    return named(leaves)


def make_bowing_request(seed):
    """The makings of two springs with short, flat helpers, and a car that only just suits them at the tips."""
    rng = random.Random(seed)
    leaves = [Leaf(SPAN, rng.randrange(100, 130) / 10, rng.randrange(130, 200), eyes=True)]
    for length in (rng.randrange(350, 700), rng.randrange(200, 300)):
        leaves.append(Leaf(length, rng.randrange(60, 111) / 10, round(rng.uniform(100, 1400) * length**2 / 8e6)))

    cuts = [(leaf, leaf.length) for leaf in leaves]
    car = Car(height=round(bend(cuts, 100, 400).height), load=400, full_load=600, tolerance=1, effort=1)
    return named(leaves * 2), car._replace(stress_limit=math.ceil(max(peak_stresses(cuts, car))))


def make_tired_pile(seed, spares):
    """Two springs of four leaves that have sagged unevenly, mixed up with spares."""
    rng = random.Random(seed)
    leaves = list(make_pile(seed, spares).values())
    for side in SIDES:
        for length in (SPAN, 1100, 800, 500):
            arch = round(rng.uniform(720, 800) * length**2 / 8e6)
            leaves.append(Leaf(length - rng.randrange(5), rng.randrange(72, 85) / 10, arch, 50, length == SPAN, side))
    rng.shuffle(leaves)
    return named(leaves)


def named(leaves):
    return {f"leaf-{i}": leaf for i, leaf in enumerate(leaves)}


def run_program(pile, car, *flags):
    listing = "name,length,thickness,arch,width,eyes,side\n"
    for name, leaf in pile.items():
        eyes = "yes" if leaf.eyes else "no"
        listing += f"{name},{leaf.length},{leaf.thickness},{leaf.arch},{leaf.width},{eyes},{leaf.side}\n"

    command = [os.environ["PROGRAM"], "-", "--span", str(SPAN), *flags]
    for option, value in car._asdict().items():
        if value != DEFAULTS.get(option):
            command += ["--" + option.replace("_", "-"), str(value)]
    return subprocess.run(command, input=listing, capture_output=True, text=True)


def audit_cuts(pile, car, rows):
    """Checks that one side's rows can be cut and clamped, and returns each leaf with its length."""
    cuts = [(pile[row["name"]], int(row["length"])) for row in rows]
    assert len(cuts) <= car.max_leaves
    assert all(upper > lower for (_, upper), (_, lower) in zip(cuts, cuts[1:])), "not stepped"
    for (leaf, length), row in zip(cuts, rows):
        off_each_end = float(row["trim"] or 0)
        assert off_each_end >= 0 and length + 2 * off_each_end == leaf.length, "a cut is wrong"
        assert float(row["thickness"]) == leaf.thickness

    top, top_length = cuts[0]
    if any(leaf.eyes for leaf in pile.values()):
        assert top.eyes and top_length == top.length and abs(top_length - SPAN) <= 10
    else:
        assert top_length == SPAN

    for leaf, length in cuts[1:]:
        assert not leaf.eyes and length >= car.clamp + 100
        assert length == leaf.length or length % 5 == 0
    return cuts


ROW = re.compile(
    r"^(?P<name>leaf-\d+) +(?P<thickness>\S+) mm +(?P<length>\d+) mm +(?:whole|(?P<trim>\S+) mm) +(?P<peak>\d+) MPa"
    r"(?: +(?P<parked>clear|\d+ N) +(?P<full>clear|\d+ N))?$",
    re.M,
)


def audit(pile, car):
    """Checks the sheet against every rule, and returns each side's cuts."""
    answer = run_program(pile, car)
    assert answer.returncode == 0, answer.stderr
    sheet = answer.stdout
    print(sheet)

    used = re.findall(r"^leaf-\d+", sheet, re.M)
    assert len(set(used)) == len(used), "a leaf is used twice"
    assert len(ROW.findall(sheet)) == len(used), "a row can't be read"

    summary, *lists = sheet.split("from the top down")
    assert len(lists) == 2
    pair, rides = [], []
    for side, cutting_list in enumerate(lists):

        def printed(label):
            return float(summary.split(label)[1].split()[side])

        rows = list(ROW.finditer(cutting_list))
        cuts = audit_cuts(pile, car, rows)
        if car.keep in (SIDES[side], "both"):
            own = {name for name, leaf in pile.items() if leaf.side == SIDES[side]}
            assert own <= {row["name"] for row in rows if not row["trim"]}, "a kept leaf is cut or gone"
            assert rows[0]["name"] in own and len(rows) <= len(own) + car.add

        correction = correction_of(pile, car, SIDES[side])
        if (car.measured_left, car.measured_right) != (None, None):
            assert abs(correction - printed("Correction (mm)")) <= 0.051

        parked, full = bend(cuts, car.clamp, car.load), bend(cuts, car.clamp, car.full_load)
        height, full_height = parked.height + correction, full.height + correction
        assert abs(height - car.height) <= car.tolerance
        assert abs(height - printed("Height parked (mm)")) <= 0.051
        assert abs(full_height - printed("Height at full load (mm)")) <= 0.051

        for peak, row in zip(peak_stresses(cuts, car), rows):
            assert abs(peak - int(row["peak"])) <= 0.51 and max(peak, int(row["peak"])) <= car.stress_limit
        assert printed("Peak stress (MPa)") == max(int(row["peak"]) for row in rows)

        touching = touching_stress(cuts, car)
        assert touching <= car.stress_limit, f"{touching:.0f} MPa where the leaves meet, over {car.stress_limit}"
        assert abs(touching - printed("Touching anywhere (MPa)")) <= 0.51

        for column, state in [("parked", parked), ("full", full)]:
            for force, row in zip(state.forces, rows[1:]):
                assert row[column] == "clear" if force == 0 else abs(force - int(row[column][:-2])) <= 0.51

        bounce = bounce_of(cuts, car)
        assert abs(bounce - printed("Bounce (Hz)")) <= 0.0051

        pair.append(cuts)
        rides.append((height, full_height, bounce))

    heights, full_heights, bounces = zip(*rides)
    assert max(heights) - min(heights) <= car.tolerance
    assert max(full_heights) - min(full_heights) <= car.tolerance
    assert max(bounces) <= 1.05 * min(bounces)
    return pair


FIRST_CUT = re.compile(r"(leaf-\d+) +(left|right) +(\d+) mm +(?:whole|(\S+) mm)")


def audit_first_cuts(pile, car, allowance):
    """Checks what --allowance adds to the sheet, and returns what held any cut back."""
    sheet = run_program(pile, car).stdout
    answer = run_program(pile, car, "--allowance", str(allowance))
    assert answer.returncode == 0 and answer.stdout.startswith(sheet), "the sheet changed"
    print(answer.stdout)

    blank, title, _, *lines, parked, warning = answer.stdout[len(sheet) :].splitlines()
    assert (blank, title) == ("", "First cuts, to try on the car")
    rows = [FIRST_CUT.fullmatch(line).groups() for line in lines]
    heights = re.fullmatch(r"Parked on these: left (-?\d+\.\d) mm, right (-?\d+\.\d) mm\.", parked).groups()
    assert warning == "Don't cut these longer, or trim a spring only part of the way. Either can overstress it."

    def fault(cuts):
        if any(length > leaf.length for leaf, length in cuts):
            return "stretched"
        if any(upper <= lower for (_, upper), (_, lower) in zip(cuts, cuts[1:])):
            return "not stepped"
        if max(peak_stresses(cuts, car)) > car.stress_limit or touching_stress(cuts, car) > car.stress_limit:
            return "overstressed"

    reasons = set()
    for side, cutting_list, height in zip(SIDES, sheet.split("from the top down")[1:], heights):
        cuts, longest = [], {}
        for at, row in enumerate(ROW.finditer(cutting_list)):
            leaf, length = pile[row["name"]], int(row["length"])
            if at > 0 and row["trim"]:
                name, its_side, first, trim = rows.pop(0)
                assert (name, its_side) == (row["name"], side) and length <= int(first) <= length + allowance
                longest[at], length = length + allowance, int(first)
                assert length + 2 * float(trim or 0) == leaf.length and (not trim or length % 5 == 0)
            cuts.append((leaf, length))

        assert not fault(cuts), fault(cuts)
        assert abs(bend(cuts, car.clamp, car.load).height + correction_of(pile, car, side) - float(height)) <= 0.051

        for at, most in longest.items():
            leaf, first = cuts[at]
            for length in range(first + 1, most + 1):
                if length % 5 == 0 or length == leaf.length:
                    reasons.add(fault([*cuts[:at], (leaf, length), *cuts[at + 1 :]]))

    assert not rows, "a leaf that isn't cut has a first cut"
    assert None not in reasons, "a first cut could be longer"
    return reasons


def audit_plain_pile(pile, car):
    for cuts in audit(pile, car):
        # On these piles, letting the leaves touch anywhere hardly changes the answer. That shows
        # that the search steers away from bowing, but it doesn't hold for every pile.
        parked, fine_parked = (bend(cuts, car.clamp, car.load, points) for points in (1, 12))
        full, fine_full = (bend(cuts, car.clamp, car.full_load, points) for points in (1, 12))
        assert abs(fine_parked.height - parked.height) <= 0.5
        assert max(fine_full.stresses) <= 1.02 * max(full.stresses)


def audit_check(pile, car):
    """Works out the present springs' faults, compares them with what --check says, and returns them."""
    faults, rides = [], []
    for side in SIDES:
        cuts, correction = present_spring(pile, side), correction_of(pile, car, side)
        height, full_height = (bend(cuts, car.clamp, load).height + correction for load in (car.load, car.full_load))
        if max(*peak_stresses(cuts, car), touching_stress(cuts, car)) > car.stress_limit:
            faults.append(f"{side} is overstressed")
        if abs(height - car.height) > car.tolerance:
            faults.append(f"{side} is too {'low' if height < car.height else 'high'}")
        rides.append((height, full_height, bounce_of(cuts, car)))

    heights, full_heights, bounces = zip(*rides)
    if max(heights) - min(heights) > car.tolerance:
        faults.append("parked heights differ")
    if max(full_heights) - min(full_heights) > car.tolerance:
        faults.append("full-load heights differ")
    if max(bounces) > 1.05 * min(bounces):
        faults.append("bounces differ")

    answer = run_program(pile, car, "--check")
    verdict = "\n- ".join(["These springs fail:", *faults]) if faults else "These springs pass."
    assert (answer.returncode, answer.stdout.split("\n\n")[0], answer.stderr) == (int(bool(faults)), verdict, "")
    return faults


for seed in range(8):
    audit_plain_pile(make_pile(seed, 24), Car(height=60 + 10 * (seed % 4), effort=8))

# This is far more than any club has.
audit_plain_pile(make_pile(0, 20_000), Car(height=60, max_leaves=30))

for seed in range(8):
    options = dict(tolerance=3 + seed, stress_limit=1100 - 25 * seed, clamp=20 * seed, max_leaves=5 + seed % 3)
    audit(make_mixed_pile(seed), Car(height=90, load=500 + 30 * seed, full_load=1000, effort=4, **options))

# The top leaves are too weak alone at full load, and the flat helpers only touch them on the way.
tops, helpers = [Leaf(SPAN, 12, 170)] * 2, [Leaf(1000, 16, 10, 60)] * 2
for cuts in audit(named(tops + helpers), Car(height=125, load=300, effort=1)):
    assert bend(cuts, 100, 300).forces == [0] and bend(cuts, 100, 975).forces[0] > 0

# Some of these have a pair that's safe wherever its leaves touch, and some have none.
bowing_requests = [make_bowing_request(seed) for seed in range(40)]
offered = [request for request in bowing_requests if run_program(*request).returncode != 1]
for request in offered:
    audit(*request)
assert 0 < len(offered) < len(bowing_requests)

for seed in range(9):
    keep = [*SIDES, "both"][seed % 3]
    measured = {"measured_" + side: 55 + seed + 3 * at for at, side in enumerate(SIDES) if keep in (side, "both")}
    audit(make_tired_pile(seed, 12), Car(height=80, keep=keep, add=2, effort=2, **(measured if seed % 2 else {})))

audit(make_tired_pile(0, 20_000), Car(height=90, keep="both", add=29, max_leaves=30, measured_left=60))

reasons = audit_first_cuts(make_pile(0, 20_000), Car(height=60, max_leaves=30), 100)
for seed in range(8):
    reasons |= audit_first_cuts(make_pile(seed, 24), Car(height=70, effort=2), 100 - 10 * seed)
    car = Car(height=80, keep="both", add=2, effort=2, measured_left=55 + seed)
    reasons |= audit_first_cuts(make_tired_pile(seed, 12), car, 30 + 10 * seed)

# A heavy axle takes so many leaves that the second one is nearly as long as the top.
heavy = Car(height=60, load=1500, full_load=2250, tolerance=30, max_leaves=30, effort=2)
reasons |= audit_first_cuts(named([Leaf(1500, 6.5, 205)] * 30), heavy, 100)
assert reasons == {"stretched", "not stepped", "overstressed"}, "some reason for a shorter cut was never tried"

verdicts = []
for seed in range(60):
    car = Car(height=68, stress_limit=1150, tolerance=4 + seed % 7, measured_right=[None, 66.5][seed % 2])
    verdicts.append(audit_check(make_tired_pile(seed, 20_000 if seed == 0 else 3), car))
assert [] in verdicts and len(set(sum(verdicts, []))) == 9, "some verdict was never tried"

# Two springs whose stress is higher if the leaves can touch anywhere. src/car.tests has the first too.
bowed = [
    (Leaf(1397, 6.1, 203, 45), 1355),
    (Leaf(1202, 10.1, 149, 50), 1202),
    (Leaf(1076, 10.2, 68, 50), 775),
    (Leaf(390, 9.4, 15, 55), 390),
    (Leaf(515, 10.3, 20, 45), 260),
]
assert [round(max(bend(bowed, 80, 1041, points).stresses)) for points in (1, 12)] == [700, 776]

over_the_limit = [
    (Leaf(1487, 7.1, 196), 1400),
    (Leaf(1498, 7.8, 245), 1295),
    (Leaf(1050, 9.0, 105, 45), 1050),
    (Leaf(607, 7.6, 17, 55), 570),
    (Leaf(433, 10.5, 15, 45), 205),
]
assert [round(max(bend(over_the_limit, 100, 1135.5, points).stresses)) for points in (1, 12)] == [894, 1052]
