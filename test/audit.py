#!/usr/bin/env python3
"""Runs the built program, $PROGRAM, on made-up piles, and audits each sheet that it prints.

The figures are worked out again from the printed cuts, by a solver that shares no code or method
with the program's: once with contact at the tips, and once with contact all along the leaves.
"""
import math
import os
import random
import re
import subprocess
from collections import namedtuple

MODULUS, WIDTH, CLAMP, SPAN, LIMIT, TOLERANCE = 206_000, 50, 100, 1400, 900, 5
LOAD, FULL_LOAD = 650, 975

Leaf = namedtuple("Leaf", "length thickness arch")


def solve_linear(matrix, values):
    rows = [row + [value] for row, value in zip(matrix, values)]
    for i, pivot in enumerate(rows):
        for row in rows:
            if row is not pivot:
                ratio = row[i] / pivot[i]
                row[:] = [a - ratio * b for a, b in zip(row, pivot)]
    return [row[-1] / row[i] for i, row in enumerate(rows)]


def contact_forces(matrix, free_gaps):
    """Finds pushes that leave no gap negative, by Lawson and Hanson's active set method."""
    forces = {}
    while True:
        gaps = [gap + sum(row[k] * f for k, f in forces.items()) for gap, row in zip(free_gaps, matrix)]
        if min(gaps, default=0) > -1e-6:
            return forces
        forces[gaps.index(min(gaps))] = 0
        while True:
            closed = [[matrix[i][k] for k in forces] for i in forces]
            wanted = dict(zip(forces, solve_linear(closed, [-free_gaps[i] for i in forces])))
            if min(wanted.values()) > 0:
                forces = wanted
                break
            step = min(f / (f - wanted[k]) for k, f in forces.items() if wanted[k] <= 0)
            moved = {k: f + step * (wanted[k] - f) for k, f in forces.items()}
            forces = {k: f for k, f in moved.items() if f > 1e-9}


def bend(cuts, axle_load, points=1):
    """Returns the height and each leaf's stress, if each lower leaf can touch at this many points."""
    load = axle_load * 9.80665 / 4
    reach = [(length - CLAMP) / 2 for _, length in cuts]
    curve = [4 * leaf.arch / leaf.length**2 for leaf, _ in cuts]

    def flex(i, x, y):
        near, far = sorted((x, y))
        return 2 * near**2 * (3 * far - near) / (MODULUS * WIDTH * cuts[i][0].thickness ** 3)

    # A contact (i, x) pushes leaf i down, and the leaf above it up.
    def sign(leaf, i):
        return (leaf == i) - (leaf == i - 1)

    contacts = [(i, reach[i] * (n + 1) / points) for i in range(1, len(cuts)) for n in range(points)]
    free_gaps = [(curve[i - 1] - curve[i]) * x**2 - (i == 1) * load * flex(0, x, reach[0]) for i, x in contacts]
    matrix = [
        [sign(i, j) * flex(i, x, y) - sign(i - 1, j) * flex(i - 1, x, y) for j, y in contacts]
        for i, x in contacts
    ]
    forces = contact_forces(matrix, free_gaps)

    pushes = [[(contacts[k][1], sign(i, contacts[k][0]) * f) for k, f in forces.items()] for i in range(len(cuts))]
    pushes[0].append((reach[0], load))
    height = curve[0] * (cuts[0][1] / 2) ** 2 - sum(f * flex(0, x, reach[0]) for x, f in pushes[0])
    stresses = []
    for (leaf, _), on_leaf in zip(cuts, pushes):
        moments = [sum(f * max(x - at, 0) for x, f in on_leaf) for at in [0] + [x for x, _ in on_leaf]]
        stresses.append(6 * max(map(abs, moments)) / (WIDTH * leaf.thickness**2))
    return height, stresses


def make_pile(seed, count):
    rng = random.Random(seed)
    pile = {}
    for i in range(count):
        length = int(rng.uniform(SPAN, 1600) if i < 3 else rng.uniform(450, 1500))
        arch = round(rng.uniform(400, 1000) * length**2 / 8e6)
        pile[f"leaf-{i}"] = Leaf(length, int(rng.uniform(11, 21)) / 2, arch)
    return pile


def audit(pile, height, options=""):
    listing = "name,length,thickness,arch\n"
    listing += "".join(f"{name},{leaf.length},{leaf.thickness},{leaf.arch}\n" for name, leaf in pile.items())
    command = [os.environ["PROGRAM"], *f"- --load {LOAD} --height {height} --span {SPAN} {options}".split()]
    sheet = subprocess.run(command, input=listing, stdout=subprocess.PIPE, text=True, check=True).stdout
    print(sheet)

    used = re.findall(r"^leaf-\d+", sheet, re.M)
    assert len(set(used)) == len(used), "a leaf is used twice"

    summary, *lists = sheet.split("from the top down")
    assert len(lists) == 2
    for side, cutting_list in enumerate(lists):

        def printed(label):
            return float(summary.split(label)[1].split()[side])

        rows = re.findall(r"^(leaf-\d+) +\S+ mm +(\d+) mm +(whole|\S+ mm) +(\d+) MPa", cutting_list, re.M)
        cuts = [(pile[name], int(length)) for name, length, _, _ in rows]
        assert cuts[0][1] == SPAN
        assert all(upper > lower for (_, upper), (_, lower) in zip(cuts, cuts[1:])), "not stepped"
        for (leaf, length), (_, _, trim, _) in zip(cuts, rows):
            off_each_end = 0 if trim == "whole" else float(trim.split()[0])
            assert off_each_end >= 0 and length + 2 * off_each_end == leaf.length, "a cut is wrong"

        parked, _ = bend(cuts, LOAD)
        full, full_stresses = bend(cuts, FULL_LOAD)
        assert abs(parked - height) <= TOLERANCE and max(full_stresses) <= LIMIT
        assert abs(parked - printed("Height parked (mm)")) <= 0.051
        assert abs(full - printed("Height at full load (mm)")) <= 0.051
        assert all(stress - 0.51 <= int(row[3]) <= LIMIT for stress, row in zip(full_stresses, rows))
        assert printed("Peak stress (MPa)") == max(int(row[3]) for row in rows)

        meters_per_kg = (parked - bend(cuts, LOAD + 0.01)[0]) / 0.01 / 1000
        bounce = math.sqrt(9.80665 / meters_per_kg / LOAD) / math.tau
        assert abs(bounce - printed("Bounce (Hz)")) <= 0.0051

        # Letting the leaves touch anywhere hardly changes the answer.
        assert abs(bend(cuts, LOAD, points=12)[0] - parked) <= 0.5
        assert max(bend(cuts, FULL_LOAD, points=12)[1]) <= 1.02 * max(full_stresses)


for seed in range(8):
    audit(make_pile(seed, 24), height=60 + 10 * (seed % 4), options="--effort 8")

# This is far more than any club has.
audit(make_pile(0, 20_000), height=60, options="--max-leaves 30")
