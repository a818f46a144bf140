# Reviews

## 2027-01-07, of f61cde5

One bug was found, a very slow search. No answer broke a rule for an offer or for first cuts.

### What was tried
- 2,500 drawn requests with `--allowance`, with and without kept and measured springs. A separate solver worked out all 1,388 offers again. Their lengths, parked heights, stresses and first cuts kept the rules, and nothing panicked.
- Missed pairs. For 223 refusals of `--keep both --add 1`, trying every cut found no pair either. For 571 cars that pass `--check` and have no spares, the search found a pair, with one side kept or neither.
- The 23 given cases, and the edges of the tolerance, correction, clamp, stress limit and allowance.
- Odd numbers, names, quotes, separators and line ends. A list given twice, cut short, linked or piped, a sheet piped back in, and a full disk.
- 100,000 leaves (1 s), `--effort 1000` (24 s), and springs of up to 30 leaves. Times are for four cores.

### Bug: a tall stack of equal leaves takes eight minutes
    (echo name,length,thickness,arch; seq -f 'leaf-%g,1500,6.5,205' 60) > same.csv
    tmp/main same.csv --load 3000 --height 60 --max-leaves 30

**Right answer:** a sheet in seconds, or within two minutes. This list takes 5 s with `--load 2500`, and README.md says that searching on takes at worst "some 20 times" as long. Sixty leaves that differ by a few millimeters take 4 s with `--load 3200`.

**What it did:** printed nothing for 8 min 6 s (26 minutes of processor time), and then a sheet. With `--effort 1` it was still going after 70 s, and so were 50 such leaves with `--load 2800 --max-leaves 25`. A refusal can be slow too: `--load 2500 --stress-limit 100 --tolerance 1000` took 236 s.

It takes a truck's spring. With up to 20 such leaves a side, no run took over 11 s.

### For the owner to decide
None of these is counted as a bug, but each could hurt a member. The worst is first.

1. **Trimming part of the way can overstress a spring, even if every leaf is trimmed.** Run `examples/pile.csv --load 850 --height 40 --allowance 100`. The right spring is within 900 MPa on its first cuts and on the sheet. Take 50 mm off each of its four first cuts, and it reaches 968 MPa. Of 2,776 offered springs, 40 went over the limit when trimmed evenly (up to 984 MPa), and 219 when just one leaf was trimmed (up to 1,165). The output gives no warning, and members are likely to stop trimming when the height looks right. Should it warn, or cover those lengths?
2. **A first cut that's held back isn't marked,** which is NOTES.md's open question. A member who "corrected" such cuts to the full allowance would have overstressed 102 of those springs, one to 1,410 MPa.
3. **A matched pair can lean, if its leaves meet short of their tips.** With the list below and `--load 363 --height 107 --clamp 60 --keep both --add 1 --measured-right 110`, the sheet says 111.9 and 111.2 mm. With the second check's twelve contacts, the left spring stands at 122.8 mm, and the right doesn't move. Five of the 2,776 were over 5 mm out, and one 16 mm. README.md names the gap, but the sheet doesn't say when it matters.

       name,length,thickness,arch,width,eyes,side
       a,1368,8.5,209,50,yes,left
       a-2,759,8.5,62,50,,left
       b,1368,8.5,199,50,yes,right
       b-2,759,8.5,60,50,,right
       long,1413,5,208,50,,
       short,503,5,15,60,,

4. **Twelve contacts can miss 4% of the stress,** where README.md's trial saw 1%. Give each side these leaves, as length, thickness and arch: 1010,6,151; 890,5.5,53; 450,8.5,17; 430,11,20; 360,7.5,12. With `--load 390 --height 67 --check` they pass at 891 MPa, but 96 contacts give 926. Of 20,000 drawn stacks, 77 were over 1% out. The search's own springs did better: none passed 900.1 MPa. The loads in between the three never gave more stress.
5. **`--keep left --keep right` keeps only the right spring,** since a repeated option's last value wins without a word. With `examples/sagging.csv --load 520 --height 94 --keep left --keep right --add 1`, the sheet cuts the left spring's a-2 from 900 to 870 mm. Should a repeat be refused?
6. **The model lets the top leaf keep its curve inside the clamp.** By hand, U-bolts that pressed those 100 mm flat would take 24 mm from chevy-main-a's arch of 185. README.md says only that a leaf is rigid there.
7. **A decimal comma can shift a row that omits its last cell.** Under `name,length,thickness,arch,width`, the row `a,1200,8,5,150`, meant as 8.5 mm thick, is read as 8 thick and 150 wide with an arch of 5. README.md says that decimal commas are fine, and not that they need semicolons or quotes.

## 2027-01-08, of aafd5c3

One bug was found: the search can refuse a small pile that has an easy pair. This review looked where the last one didn't, mostly at refusals, and at how an offer stands up to small slips. It didn't go through what README.md calls proved.

### What was tried
- 1,048 piles with a pair planted in them, at the height and 9% under the stress limit. They had helper leaves, reversed arches, equal leaves, up to 14 leaves a side, clamps of 0 to 250 mm, or spare main leaves. Only those with spare main leaves were ever refused, so 1,676 more such piles were tried.
- 134 drawn requests, each asked five ways: as drawn, reordered, with another `--bounce`, with tighter limits and with fewer leaves allowed. One lost its pair by the list's order, but that pair only just fits, and `--effort 200` finds it.
- 142 refusals for stress, asked again with a limit 9% under "the strongest" and `--tolerance 1000`. None then had a safe pair.
- 306 offers, solved again at other loads, and with each leaf's arch 1 mm out.
- Arches such as `nan`, a broken or unmarked main leaf, top leaves of unequal length, and a measurement with the wrong load. Nothing panicked.

### Bug: spare main leaves make the search miss an easy pair
    name,length,thickness,arch,width,eyes,side
    left-1,1350,9,139,50,yes,left
    left-2,940,9,67,50,,left
    left-3,530,9,21,50,,left
    right-1,1350,9,139,50,yes,right
    right-2,940,9,67,50,,right
    right-3,530,9,21,50,,right
    spare-1,1350,10,175,50,yes,
    spare-2,1350,11,149,50,yes,

Save that as mains.csv, and run `tmp/main mains.csv --load 530 --height 65`.

**Right answer:** a sheet. The first six leaves make a pair with no cutting. Add `--check`, and the program itself says "These springs pass.", with both sides at 65.3 mm and 805 MPa of the 900 allowed. README.md allows for missing a pair "that only just fits", or one "among hundreds of unsuitable leaves". This is neither.

**What it did:** exited with 1 and "no safe, matched pair was found that stands at 65 +/- 5 mm", giving 66.0 and 70.9 mm as the nearest. It says the same with `--effort 200`, which README.md advises, and with `--effort 1000`, which is the most. Leave out either spare, and it prints a sheet. Of 100 shuffles of the rows, 28 were refused.

Of 828 drawn cars that pass `--check` at about 800 MPa, with two or three leaves a side and one to six spare main leaves, 24 were refused. Eleven still were with `--effort 200`, and four with 1000. One of the 24 was refused with `--keep left` too.

### For the owner to decide
None of these is counted as a bug, but each could hurt a member. The worst is first.

1. **A correction can hide a load that was guessed too low.** `examples/sagging.csv --load 520 --height 80 --check --measured-left 79 --measured-right 82` fails at 980 MPa. With `--load 470` it passes at 892, and with `--load 380` at 734. In that last case both springs stand far lower than the model's, by 26.3 and 16.5 mm, which points to more load. But the heights look right, and nothing is said until 30 mm. Should it warn sooner, when both sides are low?
2. **A second leaf can be cut to end under the main leaf's eyes.** Give each side these leaves, as length, thickness and arch: 1342,6.5,169 with eyes; 1056,6.5,99; 771,6.5,54; 485,6.5,21. Add two spares of 1447,10,232. With `--load 559 --height 118 --keep both --add 1`, both are cut to 1340 mm, which is 1 mm short of each eye's center. That may foul the hanger, or an eye that's rolled downward. Seven springs in the 306 offers came within 15 mm. Should some room be left?
3. **A 1 mm slip in one leaf's arch can take an offer over the limit.** It did for 55 of the 306 offers, up to 947 MPa, and it added as much as 85 MPa to one spring. README.md gives the effect of slips on height, but doesn't name them among its reasons for a margin in `--stress-limit`.
4. **Bounce is matched only when parked.** One of the 306 offers had a tip that's "clear" on one side only. Its sheet says 2.70 and 2.71 Hz, but with 10% more load they're 2.58 and 3.26. The others all stayed within 5% at 2%, 10% and 50% more load. Should it match at full load too?
