#!/usr/bin/env python3
"""Times the built program, $PROGRAM, on tall stacks of equal leaves, which touch all along."""
import os
import random
import subprocess


def ask(leaves, options):
    """Asks for a pair from these leaves, each given as "length,thickness,arch"."""
    listing = "name,length,thickness,arch\n" + "".join(f"leaf-{i},{leaf}\n" for i, leaf in enumerate(leaves))
    command = [os.environ["PROGRAM"], "-", "--height", "60", "--max-leaves", "30", *options.split()]
    return subprocess.run(command, input=listing, capture_output=True, text=True, timeout=120)


truck = ["1500,6.5,205"] * 60

offered = ask(truck, "--load 3000")
assert offered.returncode == 0, offered.stderr
for label in ["Peak stress (MPa)", "Touching anywhere (MPa)"]:
    assert all(float(stress) <= 900 for stress in offered.stdout.split(label)[1].split()[:2])

refused = ask(truck, "--load 2500 --stress-limit 100 --tolerance 1000")
assert refused.returncode == 1 and "stays within 100 MPa" in refused.stderr

# However slow the touching stress is, the wait stays in proportion to the effort. Two minutes of four
# cores at the usual effort are 24 seconds of one at --effort 1.
for seed in range(10):
    rng = random.Random(seed)
    length, thickness, spread = rng.randrange(1400, 1600), rng.choice([6, 6.5, 7]), rng.choice([0, 0, 1, 5])
    leaves = [f"{length},{thickness},{205 + rng.randint(0, spread)}" for _ in range(rng.randrange(44, 70))]
    options = f"--load {rng.randrange(2200, 3400)} --stress-limit {rng.choice([100, 800, 900])}"
    options += f" --tolerance {rng.choice([5, 1000])} --effort 1"
    before = os.times().children_user
    assert ask(leaves, options).returncode in (0, 1)
    seconds = os.times().children_user - before
    assert seconds <= 24, f"seed {seed} took {seconds:.0f} s of processor time"
