#!/usr/bin/env python3
"""Times the built program, $PROGRAM, on tall stacks of equal leaves, which touch all along."""
import os
import subprocess


def ask(leaves, options):
    """Asks for a pair from these leaves, each given as "length,thickness,arch"."""
    listing = "name,length,thickness,arch\n" + "".join(f"leaf-{i},{leaf}\n" for i, leaf in enumerate(leaves))
    command = [os.environ["PROGRAM"], "-", "--height", "60", "--max-leaves", "30", *options.split()]
    return subprocess.run(command, input=listing, capture_output=True, text=True, timeout=120)


truck = ["1500,6.5,205"] * 60

offered = ask(truck, "--load 3000")
assert offered.returncode == 0, offered.stderr
for label in ["Peak stress (MPa)", "Touching anywhere (MPa)"]:
    assert all(float(stress) <= 900 for stress in offered.stdout.split(label)[1].split()[:2])

refused = ask(truck, "--load 2500 --stress-limit 100 --tolerance 1000")
assert refused.returncode == 1 and "stays within 100 MPa" in refused.stderr
