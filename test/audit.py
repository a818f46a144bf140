#!/usr/bin/env python3
"""Runs the built program, $PROGRAM, on made-up piles, and audits each sheet that it prints.

The figures are worked out again from the printed cuts, by solver.py. The trials are at the end.
"""
import os
import re
import subprocess

from piles import SPAN, make_bowing_request, make_mixed_pile, make_pile, make_tired_pile, named
from solver import DEFAULTS, SIDES, Car, Leaf, bend, correction_of, peak_stresses, present_spring, ride_of, touching_stress


def run_program(pile, car, *flags):
    listing = "name,length,thickness,arch,width,eyes,side\n"
    for name, leaf in pile.items():
        eyes = "yes" if leaf.eyes else "no"
        listing += f"{name},{leaf.length},{leaf.thickness},{leaf.arch},{leaf.width},{eyes},{leaf.side}\n"

    command = [os.environ["PROGRAM"], "-", "--span", str(SPAN), *flags]
    for option, value in car._asdict().items():
        if value != DEFAULTS.get(option):
            command += ["--" + option.replace("_", "-"), str(value)]
    return subprocess.run(command, input=listing, capture_output=True, text=True)


def is_overstressed(cuts, car):
    return max(peak_stresses(cuts, car)) > car.stress_limit or touching_stress(cuts, car) > car.stress_limit


def height_faults(car, side, ride):
    if abs(ride.height - car.height) <= car.tolerance:
        return []
    return [f"{side} is too {'low' if ride.height < car.height else 'high'}"]


def differences(car, left, right):
    """How the two rides fail to match, in the words of --check."""
    faults = []
    if abs(left.height - right.height) > car.tolerance:
        faults.append("parked heights differ")
    if abs(left.full_height - right.full_height) > car.tolerance:
        faults.append("full-load heights differ")
    if max(left.bounce, right.bounce) > 1.05 * min(left.bounce, right.bounce):
        faults.append("bounces differ")
    return faults


def audit_cuts(pile, car, rows):
    """Checks that one side's rows can be cut and clamped, and returns each leaf with its length."""
    cuts = [(pile[row["name"]], int(row["length"])) for row in rows]
    assert len(cuts) <= car.max_leaves
    assert all(upper > lower for (_, upper), (_, lower) in zip(cuts, cuts[1:])), "not stepped"
    for (leaf, length), row in zip(cuts, rows):
        off_each_end = float(row["trim"] or 0)
        assert off_each_end >= 0 and length + 2 * off_each_end == leaf.length, "a cut is wrong"
        assert float(row["thickness"]) == leaf.thickness

    top, top_length = cuts[0]
    if any(leaf.eyes for leaf in pile.values()):
        assert top.eyes and top_length == top.length and abs(top_length - SPAN) <= 10
    else:
        assert top_length == SPAN

    for leaf, length in cuts[1:]:
        assert not leaf.eyes and length >= car.clamp + 100
        assert length == leaf.length or length % 5 == 0
    return cuts


ROW = re.compile(
    r"^(?P<name>leaf-\d+) +(?P<thickness>\S+) mm +(?P<length>\d+) mm +(?:whole|(?P<trim>\S+) mm) +(?P<peak>\d+) MPa"
    r"(?: +(?P<parked>clear|\d+ N) +(?P<full>clear|\d+ N))?$",
    re.M,
)


def audit_sheet(pile, car):
    """Checks the sheet against every rule, and returns each side's cuts."""
    answer = run_program(pile, car)
    assert answer.returncode == 0, answer.stderr
    sheet = answer.stdout
    print(sheet)

    used = re.findall(r"^leaf-\d+", sheet, re.M)
    assert len(set(used)) == len(used), "a leaf is used twice"
    assert len(ROW.findall(sheet)) == len(used), "a row can't be read"

    summary, *lists = sheet.split("from the top down")
    assert len(lists) == 2
    pair, rides = [], []
    for side, cutting_list in enumerate(lists):

        def printed(label):
            return float(summary.split(label)[1].split()[side])

        rows = list(ROW.finditer(cutting_list))
        cuts = audit_cuts(pile, car, rows)
        if car.keep in (SIDES[side], "both"):
            own = {name for name, leaf in pile.items() if leaf.side == SIDES[side]}
            assert own <= {row["name"] for row in rows if not row["trim"]}, "a kept leaf is cut or gone"
            assert rows[0]["name"] in own and len(rows) <= len(own) + car.add

        correction = correction_of(pile, car, SIDES[side])
        if (car.measured_left, car.measured_right) != (None, None):
            assert abs(correction - printed("Correction (mm)")) <= 0.051

        ride = ride_of(cuts, car, correction)
        assert not height_faults(car, SIDES[side], ride)
        assert abs(ride.height - printed("Height parked (mm)")) <= 0.051
        assert abs(ride.full_height - printed("Height at full load (mm)")) <= 0.051
        assert abs(ride.bounce - printed("Bounce (Hz)")) <= 0.0051

        for peak, row in zip(peak_stresses(cuts, car), rows):
            assert abs(peak - int(row["peak"])) <= 0.51 and max(peak, int(row["peak"])) <= car.stress_limit
        assert printed("Peak stress (MPa)") == max(int(row["peak"]) for row in rows)

        touching = touching_stress(cuts, car)
        assert touching <= car.stress_limit, f"{touching:.0f} MPa where the leaves meet, over {car.stress_limit}"
        assert abs(touching - printed("Touching anywhere (MPa)")) <= 0.51

        for column, load in [("parked", car.load), ("full", car.full_load)]:
            for force, row in zip(bend(cuts, car.clamp, load).forces, rows[1:]):
                assert row[column] == "clear" if force == 0 else abs(force - int(row[column][:-2])) <= 0.51

        pair.append(cuts)
        rides.append(ride)

    assert not differences(car, *rides)
    return pair


FIRST_CUT = re.compile(r"(leaf-\d+) +(left|right) +(\d+) mm +(?:whole|(\S+) mm)")


def audit_first_cuts(pile, car, allowance):
    """Checks what --allowance adds to the sheet, and returns what held any cut back."""
    sheet = run_program(pile, car).stdout
    answer = run_program(pile, car, "--allowance", str(allowance))
    assert answer.returncode == 0 and answer.stdout.startswith(sheet), "the sheet changed"
    print(answer.stdout)

    blank, title, _, *lines, parked, warning = answer.stdout[len(sheet) :].splitlines()
    assert (blank, title) == ("", "First cuts, to try on the car")
    rows = [FIRST_CUT.fullmatch(line).groups() for line in lines]
    heights = re.fullmatch(r"Parked on these: left (-?\d+\.\d) mm, right (-?\d+\.\d) mm\.", parked).groups()
    assert warning == "Don't cut these longer, or trim a spring only part of the way. Either can overstress it."

    def fault(cuts):
        if any(length > leaf.length for leaf, length in cuts):
            return "stretched"
        if any(upper <= lower for (_, upper), (_, lower) in zip(cuts, cuts[1:])):
            return "not stepped"
        if is_overstressed(cuts, car):
            return "overstressed"

    reasons = set()
    for side, cutting_list, height in zip(SIDES, sheet.split("from the top down")[1:], heights):
        cuts, longest = [], {}
        for at, row in enumerate(ROW.finditer(cutting_list)):
            leaf, length = pile[row["name"]], int(row["length"])
            if at > 0 and row["trim"]:
                name, its_side, first, trim = rows.pop(0)
                assert (name, its_side) == (row["name"], side) and length <= int(first) <= length + allowance
                longest[at], length = length + allowance, int(first)
                assert length + 2 * float(trim or 0) == leaf.length and (not trim or length % 5 == 0)
            cuts.append((leaf, length))

        assert not fault(cuts), fault(cuts)
        assert abs(ride_of(cuts, car, correction_of(pile, car, side)).height - float(height)) <= 0.051

        for at, most in longest.items():
            leaf, first = cuts[at]
            for length in range(first + 1, most + 1):
                if length % 5 == 0 or length == leaf.length:
                    reasons.add(fault([*cuts[:at], (leaf, length), *cuts[at + 1 :]]))

    assert not rows, "a leaf that isn't cut has a first cut"
    assert None not in reasons, "a first cut could be longer"
    return reasons


def audit_plain_pile(pile, car):
    for cuts in audit_sheet(pile, car):
        # On these piles, letting the leaves touch anywhere hardly changes the answer. That shows
        # that the search steers away from bowing, but it doesn't hold for every pile.
        parked, fine_parked = (bend(cuts, car.clamp, car.load, points) for points in (1, 12))
        full, fine_full = (bend(cuts, car.clamp, car.full_load, points) for points in (1, 12))
        assert abs(fine_parked.height - parked.height) <= 0.5
        assert max(fine_full.stresses) <= 1.02 * max(full.stresses)


def audit_check(pile, car):
    """Works out the present springs' faults, compares them with what --check says, and returns them."""
    faults, rides = [], []
    for side in SIDES:
        cuts = present_spring(pile, side)
        ride = ride_of(cuts, car, correction_of(pile, car, side))
        if is_overstressed(cuts, car):
            faults.append(f"{side} is overstressed")
        faults += height_faults(car, side, ride)
        rides.append(ride)
    faults += differences(car, *rides)

    answer = run_program(pile, car, "--check")
    verdict = "\n- ".join(["These springs fail:", *faults]) if faults else "These springs pass."
    assert (answer.returncode, answer.stdout.split("\n\n")[0], answer.stderr) == (int(bool(faults)), verdict, "")
    return faults


def try_plain_piles():
    for seed in range(8):
        audit_plain_pile(make_pile(seed, 24), Car(height=60 + 10 * (seed % 4), effort=8))

    # This is far more than any club has.
    audit_plain_pile(make_pile(0, 20_000), Car(height=60, max_leaves=30))


def try_mixed_piles():
    for seed in range(8):
        options = dict(tolerance=3 + seed, stress_limit=1100 - 25 * seed, clamp=20 * seed, max_leaves=5 + seed % 3)
        audit_sheet(make_mixed_pile(seed), Car(height=90, load=500 + 30 * seed, full_load=1000, effort=4, **options))


def try_late_helpers():
    """The top leaves are too weak alone at full load, and the flat helpers only touch them on the way."""
    tops, helpers = [Leaf(SPAN, 12, 170)] * 2, [Leaf(1000, 16, 10, 60)] * 2
    for cuts in audit_sheet(named(tops + helpers), Car(height=125, load=300, effort=1)):
        assert bend(cuts, 100, 300).forces == [0] and bend(cuts, 100, 975).forces[0] > 0


def try_bowing_leaves():
    """Some of these have a pair that's safe wherever its leaves touch, and some have none."""
    bowing_requests = [make_bowing_request(seed) for seed in range(40)]
    offered = [request for request in bowing_requests if run_program(*request).returncode != 1]
    for request in offered:
        audit_sheet(*request)
    assert 0 < len(offered) < len(bowing_requests)


def try_kept_springs():
    for seed in range(9):
        keep = [*SIDES, "both"][seed % 3]
        measured = {"measured_" + side: 55 + seed + 3 * at for at, side in enumerate(SIDES) if keep in (side, "both")}
        audit_sheet(make_tired_pile(seed, 12), Car(height=80, keep=keep, add=2, effort=2, **(measured if seed % 2 else {})))

    audit_sheet(make_tired_pile(0, 20_000), Car(height=90, keep="both", add=29, max_leaves=30, measured_left=60))


def try_first_cuts():
    reasons = audit_first_cuts(make_pile(0, 20_000), Car(height=60, max_leaves=30), 100)
    for seed in range(8):
        reasons |= audit_first_cuts(make_pile(seed, 24), Car(height=70, effort=2), 100 - 10 * seed)
        car = Car(height=80, keep="both", add=2, effort=2, measured_left=55 + seed)
        reasons |= audit_first_cuts(make_tired_pile(seed, 12), car, 30 + 10 * seed)

    # A heavy axle takes so many leaves that the second one is nearly as long as the top.
    heavy = Car(height=60, load=1500, full_load=2250, tolerance=30, max_leaves=30, effort=2)
    reasons |= audit_first_cuts(named([Leaf(1500, 6.5, 205)] * 30), heavy, 100)
    assert reasons == {"stretched", "not stepped", "overstressed"}, "some reason for a shorter cut was never tried"


def try_verdicts():
    verdicts = []
    for seed in range(60):
        car = Car(height=68, stress_limit=1150, tolerance=4 + seed % 7, measured_right=[None, 66.5][seed % 2])
        verdicts.append(audit_check(make_tired_pile(seed, 20_000 if seed == 0 else 3), car))
    assert [] in verdicts and len(set(sum(verdicts, []))) == 9, "some verdict was never tried"


def try_solver_on_bowed_spring():
    """This spring's stress is higher if its leaves can touch anywhere. src/car.tests has the same figures."""
    bowed = [
        (Leaf(1397, 6.1, 203, 45), 1355),
        (Leaf(1202, 10.1, 149, 50), 1202),
        (Leaf(1076, 10.2, 68, 50), 775),
        (Leaf(390, 9.4, 15, 55), 390),
        (Leaf(515, 10.3, 20, 45), 260),
    ]
    assert [round(max(bend(bowed, 80, 1041, points).stresses)) for points in (1, 12)] == [700, 776]


if __name__ == "__main__":
    try_plain_piles()
    try_mixed_piles()
    try_late_helpers()
    try_bowing_leaves()
    try_kept_springs()
    try_first_cuts()
    try_verdicts()
    try_solver_on_bowed_spring()
