# Leaf Spring Rebuilder

`leafspring` builds a matched pair of leaf springs from a pile of salvaged leaves. You give it the leaves' measurements, the axle load and the height that you want. It works out how the leaves of a clamped stack share the load, searches for a good pair of stacks, and prints a cutting sheet. It can also check the springs that a car has, and add leaves to them.

**Its model hasn't been compared with a real spring.** Read [Safety and limits](#safety-and-limits) before you cut.

## Building a pair

    stet build -o tmp/leafspring
    tmp/leafspring examples/pile.csv --load 650 --height 60

The search takes a second or two, and prints:

    A pair with a span of 1470 mm, for an axle that carries 650 kg parked and 975 kg at full load.

                              Left  Right  Wanted
    Height parked (mm)        60.0   60.1  60 +/- 5
    Height at full load (mm)  -3.4   -3.3
    Bounce (Hz)               1.40   1.40  near 1.4
    Peak stress (MPa)          834    819  at most 900
    Touching anywhere (MPa)    834    819  at most 900

    Left spring, from the top down
    Leaf          Thickness   Length  Off each end  Peak stress  Tip parked  Tip full
    chevy-main-a       7 mm  1470 mm         whole      834 MPa
    uaz-1            7.5 mm  1185 mm      107.5 mm      822 MPa      1805 N    2704 N
    moskvich-2         6 mm   900 mm         whole      699 MPa      1855 N    2894 N
    truck-1           10 mm   755 mm      172.5 mm      820 MPa      1791 N    2974 N
    chevy-3          6.5 mm   645 mm      182.5 mm      825 MPa       734 N    1066 N

    Right spring, from the top down
    ...

"Off each end" keeps the center bolt's hole in the middle. "Tip" is how hard a leaf's tip pushes on the leaf above, or "clear" if it doesn't touch. "Peak stress" is the most that a leaf sees up to full load if the leaves touch only at their tips. "Touching anywhere" is the greatest stress if they can also meet short of their tips. Both have to be within the limit.

### Measuring the leaves

List the leaves in a CSV file like [examples/pile.csv](examples/pile.csv), in millimeters. **A decimal comma needs semicolons between the cells, or quotes around the number.** Otherwise the row may be misread with no warning.

| Column | What it is |
|-|-|
| `name` | What you chalked on the leaf. Each has to be different. |
| `length` | From end to end along the curve, in whole millimeters. |
| `thickness` | Use calipers. A tenth of a millimeter changes a leaf's stiffness by about 4%. |
| `arch` | Lay a straightedge across the loose leaf's ends, and measure down to its middle. It's negative if the leaf is bent backward. |
| `width` | Optional. It's 50 unless you give it here or by `--width`. List only leaves that fit your clamp. |
| `eyes` | Optional. `yes` marks a main leaf. Measure it between the eyes' centers. If no leaf has eyes, the top leaves' ends are up to you. |
| `side` | Optional. `left` or `right` marks a leaf that's on the car now. Only `--check` and `--keep` use it. |
| `note` | Optional, and ignored. Don't type `"` for "ditto", since it opens a quoted cell. |

### Describing the car

- `--load` is the kilograms on the axle's two springs together when the car is parked, without the axle and wheels. `--full-load` is the most that they'll carry, 1.5 times that by default.
- `--height` is the top leaf's arch under the parked load. To raise a sagging car by 30 mm, measure its arch as it stands, and add 30.
- `--span` is the length of the top leaf that the car takes, along its curve. Without it you get the longest that the pile has two top leaves for, and no shorter span is tried. So give it unless the car's own main leaves are the longest.
- `--stress-limit` is 900 MPa by default, which supposes sound spring steel. Lower it for pitted leaves, and leave out any that are cracked.
- `--help` lists the rest.

Among the pairs that keep [the rules](#the-rules-for-an-offer), the search favors a bounce near `--bounce` (1.4 Hz), low stress and few leaves. If it finds none, it says how near it came. It can miss a pair that only just fits, so try `--effort 200` before you give up. It can also miss one among hundreds of unsuitable leaves, so leave those off the list.

### First cuts

Cut a little long, and try the spring on the car. `--allowance` says how much to leave for trimming, both ends together, as a multiple of 5 from 5 to 100 mm.

    tmp/leafspring examples/pile.csv --load 650 --height 60 --allowance 30

That prints the same sheet, and then a first cut for each lower leaf that the sheet cuts. A leaf gets less than the allowance if it can't spare that much, would be as long as the leaf above, or would overstress its spring. The sides needn't stand at the height, or match, until you trim them.

**A longer leaf isn't always safer,** so don't add to these lengths. When you trim a spring, trim all its leaves right down to the sheet's lengths. Nothing in between is checked, and **a spring that's trimmed part of the way, even evenly, can be over the limit.**

## Starting from the car's springs

List the car's leaves with their `side`, along with your spares, as in [examples/sagging.csv](examples/sagging.csv). If you can, also measure each spring's arch on the parked car, since small slips in measuring leaves move the model's height by some 3 mm. The difference is shown as "Correction", and is added to that side's heights but never to a stress.

    tmp/leafspring examples/sagging.csv --load 520 --height 94 --measured-left 79 --measured-right 82 --check

That judges the springs as they are, and then gives their figures:

    These springs fail:
    - left is overstressed
    - left is too low
    - right is overstressed
    - right is too low
    ...

To get a sheet that keeps both springs and adds at most one leaf to each, run:

    tmp/leafspring examples/sagging.csv --load 520 --height 94 --measured-left 79 --measured-right 82 --keep both --add 1

If one spring is broken, leave the broken leaf off the list, and keep the other spring by `--keep left` or `--keep right`. Only measure the side that you keep. The broken side is built anew from the spares and its own good leaves.

**A correction can hide a load that you guessed too low.** You're warned if every measured side stands over 10 mm lower than the model's, but a smaller error goes unnoticed. With `--load 470` in place of the true 520, these springs seem to reach 892 MPa instead of 980, and there's no warning. So weigh the axle if you can.

## Exit codes

| Code | Meaning |
|-|-|
| 0 | A pair is offered, or the car's springs pass. |
| 1 | No pair was found, or the car's springs fail. |
| 2 | The list or an option is bad. |
| 3 | Output was lost. |
| 141 | The output's pipe was closed. |

## Safety and limits

The model takes each leaf as a slender steel beam of even thickness that's rigid inside the clamp. The stress limit holds only in that model, and no margin is added. **A real leaf can see more, so leave a margin in `--stress-limit`.**

- The model leaves out the stress inside the clamp, friction, the shackle's angle, the bolt hole, bumps, braking and fatigue.
- A 1 mm slip in one leaf's arch can take a spring over the stress limit.
- "Touching anywhere" tries twelve points along each half of a lower leaf, with no load, parked and at full load. In trials, more points gave up to 4% more stress, and no bound is known for the loads in between.
- All the other figures suppose contact at the tips, so leaves that meet elsewhere can stand and ride differently.
- Bounce is matched only when the car is parked. The sides can differ under more load.
- No room is left between the second leaf's tips and the eyes, so see that it clears them and the hangers.
- The top leaf is taken to keep its curve inside the clamp. If the U-bolts press it flat there, the car will stand lower.
- A leaf's slope is taken to be small, which understates a deep arch, by about 4 mm for 185 mm in 1470.

## What's proved and what's tested

All of this is about the model, and not about a real spring. The proofs start from the leaves and options as they were read, and stop at the figures that are worked out. They don't rule out a crash, or say how long a run takes.

### The rules for an offer

The search isn't proved, but its answer goes through a final check on every run. It's proved that a pair passes that check exactly when it keeps these rules, and that no other pair is offered:

- No leaf is used twice, on one side or across both, and none is made longer.
- Each leaf is shorter than the one above it, and a side has at most `--max-leaves`. The top leaf is longer than the clamp, and each lower leaf sticks out by at least 50 mm at each end.
- A leaf with eyes only goes on top, and is never cut. If the pile has any, both top leaves have eyes and are within 10 mm of the span. Otherwise they're exactly the span.
- A kept spring stays on its side with all its leaves whole and one of them on top, and gains at most `--add` leaves.
- The figures are the model's for exactly those cuts, with any correction added to the heights.
- Both sides are within `--tolerance` (5 mm) of the height, and within that of each other, parked and full. Their bounces are within 5% of each other.
- Neither the peak stress nor the "touching anywhere" stress is over the limit.

### Also proved

- A leaf's peak stress is at least its stress at the clamp's edge and at the next leaf's tip, with no load, parked and at full load. This supposes that the contact forces are right.
- No contact pulls. The model counts a pull as zero, so this doesn't show that the forces are right.
- When `--check` gives a verdict, it passes the car's springs and exits with 0 exactly if they keep the rules. If both are kept and already pass, nothing is added.
- If neither spring is kept, the left one's top leaf comes first in the list.
- With up to twelve leaves listed, the search never refuses if a pair keeps the rules with its sides in that order and all its lower leaves whole. That's only for the given or default span.
- A refusal prints nothing on standard output, and its "nearest safe pair" is within the stress limit.
- First cuts go through the final check too, and keep every rule but the one for height and matching. Each is at least the sheet's length, and longer by at most the allowance. The sheet is printed before any work on them begins.
- A spring's first cuts get the full allowance, or stay whole, if the spring would then pass. This supposes that the sheet's cuts are multiples of 5 mm.
- Solving a spring, each run of the search and the work on first cuts all come to an end.

### Only tested

- The contact forces, heights, bounce and both stresses are compared with hand calculations, and with the beam equation on generated stacks of up to 30 leaves. Only tests show that the peak stress covers the whole leaf and every load on the way.
- Finding a pair that needs cutting, or one among more than twelve leaves, is tried on piles with a pair planted in them, and against every possible pair of a small pile. On a larger pile, the stress that a refusal gives for the strongest pair can be 10% or so above the least.
- Tests show that a lower leaf is whole or cut to a multiple of 5 mm, and that the same question always gets the same sheet.
- Tests cover the default span, the faults that a check lists, the limit on a correction, the warnings, that an allowance changes no sheet, and how far a first cut is held back.
- A truck's spring of 30 equal leaves is timed, and has to be answered within two minutes. It takes 20 to 30 seconds on four cores.
- Reading the list and the options is only tested, and so is printing. test/audit.py works the built program's sheets, first cuts and verdicts out again with a separate solver, on piles of up to 20,000 leaves.

## Working on the program

Start with src/main.stet, which is the command, src/offer.stet, which has the rules, and src/search.stet, whose heading gives the search's plan. The two solvers are src/stack.stet and src/touching.stet. A module's tests are beside it, and the whole command's are in src/end_to_end/. [NOTES.md](NOTES.md) has the finer rules. A change has to pass:

    stet prove --thorough
    stet test --thorough --scripts
