# Leaf Spring Rebuilder

`leafspring` builds a matched pair of leaf springs from a pile of salvaged leaves. Give it the leaves' measurements, the axle load and the height that you want. It works out how the leaves of a clamped stack touch and share the load, searches for a good pair of stacks, and prints a cutting sheet. It can also [check the springs that a car has, and add leaves to them](#starting-from-the-cars-springs).

    stet build -o tmp/leafspring
    tmp/leafspring examples/pile.csv --load 650 --height 60

That takes a second or two, and prints:

    A pair with a span of 1470 mm, for an axle that carries 650 kg parked and 975 kg at full load.

                              Left  Right  Wanted
    Height parked (mm)        60.0   60.1  60 +/- 5
    Height at full load (mm)  -3.4   -3.3
    Bounce (Hz)               1.40   1.40  near 1.4
    Peak stress (MPa)          834    819  at most 900
    Touching anywhere (MPa)    834    819  at most 900

    Left spring, from the top down
    Leaf          Thickness   Length  Off each end  Peak stress  Tip parked  Tip full
    chevy-main-a       7 mm  1470 mm         whole      834 MPa
    uaz-1            7.5 mm  1185 mm      107.5 mm      822 MPa      1805 N    2704 N
    moskvich-2         6 mm   900 mm         whole      699 MPa      1855 N    2894 N
    truck-1           10 mm   755 mm      172.5 mm      820 MPa      1791 N    2974 N
    chevy-3          6.5 mm   645 mm      182.5 mm      825 MPa       734 N    1066 N

    Right spring, from the top down
    ...

"Off each end" keeps the center bolt's hole in the middle. "Tip" is how hard a leaf's tip pushes on the leaf above, or "clear" if it doesn't touch. "Peak stress" is the most that a leaf sees at any load up to the full one, in [the model](#the-model), where leaves touch only at their tips. "Touching anywhere" is [a second check](#the-second-check), which lets them meet short of their tips too. Both have to be within the limit. A real leaf can see more. The left spring is the one whose top leaf comes first in your list, or with `--keep` or `--check`, the car's left.

## Measuring the leaves

List them in a CSV file like [examples/pile.csv](examples/pile.csv), in millimeters. Semicolons and decimal commas are fine.

| Column | What it is |
|-|-|
| `name` | What you chalked on the leaf. Each has to be different. |
| `length` | From end to end along the curve, in whole millimeters. |
| `thickness` | Use calipers. A tenth of a millimeter changes a leaf's stiffness by about 4%. |
| `arch` | Lay a straightedge across the loose leaf's ends, and measure down to its middle. It's negative if the leaf is bent backward. |
| `width` | Optional. It's 50 unless you give it here or by `--width`. List only leaves that fit your clamp. |
| `eyes` | Optional. `yes` marks a main leaf, which only goes on top and is never cut. Measure it between the eyes' centers. If no leaf has eyes, the top leaves are cut to the span, and the ends are up to you. |
| `side` | Optional. `left` or `right` for a leaf that's on the car now, and empty for a spare. Only `--check` and `--keep` use it. |
| `note` | Optional, and ignored. Don't type `"` for "ditto". It opens a quoted cell, and a list is refused if any cell runs over more than one line. |

## Describing the car

- `--load` is the kilograms on the axle's two springs together when the car is parked, without the weight of the axle and wheels. `--full-load` is the most that they'll carry, 1.5 times that by default.
- `--height` is the top leaf's arch under the parked load. To raise a sagging car by 30 mm, measure its arch as it stands, and add 30.
- `--span` is the length of the top leaf that the car takes, along its curve. Without it you get the longest that the pile has two of, so give it unless the car's own main leaves are the longest. If any leaf has eyes, only those leaves' lengths count. With `--keep` or `--check`, you get the longest top leaf that's kept or checked.
- `--stress-limit` is 900 MPa by default, which supposes sound spring steel. It holds in [the model](#the-model) and [the second check](#the-second-check) only. Lower it for pitted leaves, and leave out any that are cracked.
- `--help` lists the rest.

A pair is offered only if both sides are within `--tolerance` (5 mm) of the height, within that of each other both parked and full, and within 5% of each other's bounce. Among those, the search favors a bounce near `--bounce` (1.4 Hz), low stress and few leaves.

Before it gives up, it makes a short search with each two leaves that could go on top, or if over twenty could, with those that are most alike. With up to twelve leaves listed, it also tries every pair of uncut stacks that fits the span.

If it finds no pair, it says how near it came and exits with 1. The search can miss a pair that only just fits, so try `--effort 200` before you give up. It can also miss one among hundreds of unsuitable leaves, so leave those off the list. If the second check counts against its best pair, it searches on, which takes two to five times as long, or some 20 times if nothing else stands in the way of an offer. That extra work has a limit, which grows with `--effort`, so a truck's spring of 30 equal leaves takes about 20 seconds on four cores. The final check is never cut short. Bad input exits with 2, lost output with 3, and a closed pipe with 141.

## Starting from the car's springs

Say that a car sags, and should stand at 94 mm.

**1. List its leaves with their `side`,** along with your spares, as in [examples/sagging.csv](examples/sagging.csv). The order doesn't matter. A side's spring is its leaves, whole, with the longest on top.

**2. Measure each spring's arch on the parked car.** Here that's 79 mm on the left and 82 on the right. You can leave either out, but small slips in measuring leaves move the model's height by some 3 mm, and this corrects for them.

**3. Check the springs.**

    tmp/leafspring examples/sagging.csv --load 520 --height 94 --measured-left 79 --measured-right 82 --check

That prints:

    These springs fail:
    - left is overstressed
    - left is too low
    - right is overstressed
    - right is too low

    A pair with a span of 1250 mm, for an axle that carries 520 kg parked and 780 kg at full load.

                              Left  Right  Wanted
    Height parked (mm)        79.0   82.0  94 +/- 5
    Height at full load (mm)  40.9   44.1
    Correction (mm)           -5.8    3.9
    Bounce (Hz)               1.81   1.81  near 1.4
    Peak stress (MPa)          974    980  at most 900
    Touching anywhere (MPa)    974    980  at most 900
    ...

It exits with 1. Springs that could be offered as they are get "These springs pass." and 0. The other faults that it can list are a side that's too high, and parked heights, full-load heights or bounces that differ.

"Correction" is your measurement less the model's parked height for that spring. It's added to both of that side's heights, also once leaves are added, and to nothing else, so it never lowers a stress.

But a correction can hide a load that you guessed too low. If every side that you measured has one below -10 mm, the first table of a sheet or a check is followed by:

    The car stands lower than this load explains. If it's heavier, the stresses are higher.

That changes no verdict or exit code. **A smaller error in the load goes unnoticed.** With `--load 470` in place of the true 520, these springs seem to reach only 892 MPa, and there's no warning. So weigh the axle if you can.

**4. Keep both, and let each gain a leaf.**

    tmp/leafspring examples/sagging.csv --load 520 --height 94 --measured-left 79 --measured-right 82 --keep both --add 1

That prints:

    A pair with a span of 1250 mm, for an axle that carries 520 kg parked and 780 kg at full load.

                              Left  Right  Wanted
    Height parked (mm)        92.0   92.8  94 +/- 5
    Height at full load (mm)  58.8   58.9
    Correction (mm)           -5.8    3.9
    Bounce (Hz)               1.93   1.91  near 1.4
    Peak stress (MPa)          787    822  at most 900
    Touching anywhere (MPa)    787    822  at most 900

    This pair rides noticeably harder than you wanted.

    Left spring, from the top down
    Leaf     Thickness   Length  Off each end  Peak stress  Tip parked  Tip full
    main-a        8 mm  1250 mm         whole      627 MPa
    a-2           8 mm   900 mm         whole      623 MPa      1563 N    2293 N
    volga-2       7 mm   610 mm         45 mm      731 MPa      1973 N    2816 N
    a-3           8 mm   560 mm         whole      787 MPa      1237 N    1824 N

    Right spring, from the top down
    ...

A kept spring has all its leaves, whole. `--add` is the most that each may gain, cut as needed, anywhere below its top leaf, and within `--max-leaves`. If there's no such pair, allow more. If both springs already pass, nothing is added.

**If one spring is broken,** leave the broken leaf off the list, and keep the other by `--keep left` or `--keep right`. The broken side is built anew from the spares and its own good leaves. Only measure the side that you keep. Giving `--keep` more than once is bad input. A kept spring that's overstressed and may gain nothing is refused, as in "the left spring reaches 975 MPa".

A kept or checked spring is bad input if it has no leaves, or breaks [an offer's rules](#whats-proved-and-whats-tested) for lengths, eyes, span, clamp or `--max-leaves`. So is a correction of over 30 mm, since the load or a measurement must be wrong.

## The model

Each leaf is a slender steel beam of even thickness, rigid inside the clamp, which presses on the leaf above only at its tip. Its slope is taken to be small, which understates the curve of a deeply arched leaf: by about 4 mm of arch, for 185 mm in 1470. The model leaves out the stress inside the clamp, friction, the shackle's angle, the bolt hole, bumps, braking and fatigue, and it hasn't been compared with a real spring. So cut a little long, and try the spring on the car.

### First cuts

`--allowance` says how much to leave for trimming, both ends together. It's a multiple of 5 from 5 to 100 mm, and works with `--keep`, but not with `--check`.

    tmp/leafspring examples/pile.csv --load 650 --height 60 --allowance 30

That prints the same sheet as before, and then:

    First cuts, to try on the car
    Leaf     Side    Length  Off each end
    uaz-1    left   1215 mm       92.5 mm
    truck-1  left    785 mm      157.5 mm
    chevy-3  left    675 mm      167.5 mm
    volga-1  right  1005 mm      172.5 mm
    volga-3  right   790 mm         95 mm
    truck-2  right   590 mm         30 mm
    Parked on these: left 63.1 mm, right 62.9 mm.
    Don't cut these longer, or trim a spring only part of the way. Either can overstress it.

Each lower leaf that the sheet cuts has a row. If there's none, you get "Nothing needs a first cut." Top leaves and whole leaves are as on the sheet. The heights include any correction. They needn't be within the tolerance, or match, until you trim.

A leaf with too little to spare stays whole. But you'll drive on these springs, so a first cut gets less, or even nothing extra, if it would be as long as the leaf above, or take its spring over the stress limit. **A longer leaf isn't always safer,** so don't add to these lengths. When you trim a spring, trim all its leaves right down to the sheet's lengths. Nothing in between is checked, and a spring that's trimmed part of the way, even evenly, can be over the limit.

First cuts seldom add a noticeable wait, though a spring of 30 leaves that was right at its limit took half a minute.

### The second check

Real leaves can also meet short of their tips, which can stress them far more, or less. So each spring is solved again with twelve contacts on each lower leaf at each end, evenly spaced from the clamp's edge out to its tip. Each can only push on the leaf above. "Touching anywhere" is the greatest bending stress in any leaf, outside the clamp, with no load, parked or at full load. A spring is safe only if that and its peak stress are both within the limit. No margin is added.

It still leaves out:

- Contact between the twelve points. In a trial of 318 offered springs, 48 points gave up to 1% more stress, which took one of them over the limit. In 20,000 made-up stacks, such as `--check` might be given, 96 points gave up to 4% more.
- The loads in between those three, which only the peak stress covers. In that trial, none of them gave more than the sheet's greater figure, but no bound is known.
- The other figures. Heights, bounce, tip forces and each leaf's peak stress are all those of contact at the tips, so leaves that meet elsewhere can stand and ride differently.
- All else that the model leaves out, such as the stress inside the clamp, friction, bumps and fatigue. So leave a margin in `--stress-limit`.

## What's proved and what's tested

All of this is about [the model](#the-model), and not about a real spring. The proofs start from the leaves and options as they were read, and stop at the lengths and figures that are worked out. Reading and printing them is only tested.

**Checked on every run.** The search isn't proved, but its answer goes through a final check. It's proved that a pair passes that check if it keeps these rules, and only then:

- No leaf is used twice, on one side or across both, and none is made longer.
- Each leaf is shorter than the one above it. A side has at most `--max-leaves`. The top leaf is longer than the clamp, and each lower leaf sticks out of it by at least 50 mm at each end.
- A leaf with eyes only goes on top, and is never cut. If the pile has any, both top leaves have eyes and are within 10 mm of the span. Otherwise they're exactly the span.
- A kept spring is on its own side, with every leaf that the pile gives that side, whole. One of those is on top, and it has gained at most `--add` leaves.
- The pair's figures are the model's for exactly those cuts, with a measured side's correction added to its two heights and to nothing else. In them, both sides are within the tolerance of the height, and within it of each other, parked and full. If a side is measured, 1e-11 mm more is allowed, for binary rounding. Each side's bounce is within 5% of the other's.
- No leaf's peak stress is over the limit, and nor is its stress when the spring is clamped with no load, parked, or at full load.
- Each side's "touching anywhere" stress is the second check's for exactly those cuts, and isn't over the limit.

[First cuts](#first-cuts) go through the final check too, a side at a time. Their springs keep all those rules, except that they needn't stand at the height or match. A partly trimmed spring isn't checked.

**Proved.**

- In a spring that's offered or passed, a leaf's peak stress is at least its stress at the clamp's edge and at the next leaf's tip, with no load, parked and at full load. This supposes that the model's contact forces are right.
- The model never gives a contact a pulling force. It counts a pull as zero, so this doesn't show that the forces are right.
- The search's main loop comes to an end, and so does solving a spring, in the model or the second check.
- When `--check` gives a verdict, it begins "These springs pass." and exits with 0 if the two present springs keep all the rules above. Otherwise it begins "These springs fail:" and exits with 1.
- If both springs are kept and already keep those rules, the search returns them unchanged.
- No sheet cuts or leaves out a leaf of a spring that `--keep` names.
- If neither is kept, the left spring's top leaf comes before the right one's in the pile.
- With up to twelve leaves listed, the search never refuses if there's a pair that keeps the rules above, with its sides in that order and all its lower leaves whole. That's for the span that you gave, or else the default one, and no other.
- When a refusal gives the nearest safe pair, that pair's peak and "touching anywhere" stresses are within the limit.
- Without `--check`, a sheet is only made for a pair that keeps the rules above, for the leaves that were read and the car that the options describe.
- Once the options are accepted, standard output gets only the sheet and any first cuts, or the verdict and figures of `--check`. A refusal prints nothing there.
- The whole sheet is printed before any work on first cuts begins, and that work comes to an end.
- A first cut is never shorter than the sheet's length, or longer by more than the allowance. Its spring has the same leaves in the same order, and the top leaf is unchanged.
- A spring's first cuts all get the full allowance if the spring would then pass the final check. Any leaf that can't spare that much is then left whole. This supposes that the sheet's cuts are multiples of 5 mm.

The proofs don't rule out a crash, and don't say how long a run takes.

**Only tested.**

- That the model's contact forces, heights and bounce are right, and that a leaf is stressed most at one of those two places. They're compared with hand calculations, and with the beam equation on generated stacks of up to 30 leaves.
- That the second check's stress is right, and is taken at all three loads. Its forces are compared with the beam equation on generated stacks of up to 30 leaves. A stack that it couldn't solve would be refused, though no test has met one.
- That the peak stress covers the loads in between those three, and isn't overstated.
- That the search finds a pair that needs cutting, or one among more than twelve leaves. It's tried on piles with a pair planted in them, beside up to 40 spare main leaves, and against every possible pair of a small pile. So is the stress that a refusal gives for the strongest pair, which is the greater of its two figures, and on a larger pile can be 10% or so above the least.
- That a lower leaf is whole or cut to a multiple of 5 mm, the choice of a span when you give none, and that the same question gets the same sheet.
- That `--allowance` changes no sheet or refusal, and which leaves get a row.
- That a first cut that's held back couldn't be any longer, with the others as they are. With up to three in a spring, they couldn't be longer together either. With more, only three neighbors are tried at once, so longer cuts can be missed.
- That a truck's spring is answered within two minutes at the usual effort. test/speed.py times tall stacks of equal leaves.
- Which faults a check lists, the 30 mm limit on a correction, when the load gets its warning, and the side and stress that are given for an overstressed kept spring.
- Reading the options, and each line of the list as just one leaf, with a name of its own.
- The words and numbers that are printed. test/audit.py works the built program's sheets, first cuts and verdicts out again with a separate solver, on piles of up to 20,000 leaves.
