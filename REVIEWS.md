# Reviews

## 2027-01-07, of f61cde5

One bug was found, a very slow search. No answer broke a rule for an offer or for first cuts.

### What was tried
- 2,500 drawn requests with `--allowance`, with and without kept and measured springs. A separate solver worked out all 1,388 offers again. Their lengths, parked heights, stresses and first cuts kept the rules, and nothing panicked.
- Missed pairs. For 223 refusals of `--keep both --add 1`, trying every cut found no pair either. For 571 cars that pass `--check` and have no spares, the search found a pair, with one side kept or neither.
- The 23 given cases, and the edges of the tolerance, correction, clamp, stress limit and allowance.
- Odd numbers, names, quotes, separators and line ends. A list given twice, cut short, linked or piped, a sheet piped back in, and a full disk.
- 100,000 leaves (1 s), `--effort 1000` (24 s), and springs of up to 30 leaves. Times are for four cores.

### Bug: a tall stack of equal leaves takes eight minutes
    (echo name,length,thickness,arch; seq -f 'leaf-%g,1500,6.5,205' 60) > same.csv
    tmp/main same.csv --load 3000 --height 60 --max-leaves 30

**Right answer:** a sheet in seconds, or within two minutes. This list takes 5 s with `--load 2500`, and README.md says that searching on takes at worst "some 20 times" as long. Sixty leaves that differ by a few millimeters take 4 s with `--load 3200`.

**What it did:** printed nothing for 8 min 6 s (26 minutes of processor time), and then a sheet. With `--effort 1` it was still going after 70 s, and so were 50 such leaves with `--load 2800 --max-leaves 25`. A refusal can be slow too: `--load 2500 --stress-limit 100 --tolerance 1000` took 236 s.

It takes a truck's spring. With up to 20 such leaves a side, no run took over 11 s.

### For the owner to decide
None of these is counted as a bug, but each could hurt a member. The worst is first.

1. **Trimming part of the way can overstress a spring, even if every leaf is trimmed.** Run `examples/pile.csv --load 850 --height 40 --allowance 100`. The right spring is within 900 MPa on its first cuts and on the sheet. Take 50 mm off each of its four first cuts, and it reaches 968 MPa. Of 2,776 offered springs, 40 went over the limit when trimmed evenly (up to 984 MPa), and 219 when just one leaf was trimmed (up to 1,165). The output gives no warning, and members are likely to stop trimming when the height looks right. Should it warn, or cover those lengths?
2. **A first cut that's held back isn't marked,** which is NOTES.md's open question. A member who "corrected" such cuts to the full allowance would have overstressed 102 of those springs, one to 1,410 MPa.
3. **A matched pair can lean, if its leaves meet short of their tips.** With the list below and `--load 363 --height 107 --clamp 60 --keep both --add 1 --measured-right 110`, the sheet says 111.9 and 111.2 mm. With the second check's twelve contacts, the left spring stands at 122.8 mm, and the right doesn't move. Five of the 2,776 were over 5 mm out, and one 16 mm. README.md names the gap, but the sheet doesn't say when it matters.

       name,length,thickness,arch,width,eyes,side
       a,1368,8.5,209,50,yes,left
       a-2,759,8.5,62,50,,left
       b,1368,8.5,199,50,yes,right
       b-2,759,8.5,60,50,,right
       long,1413,5,208,50,,
       short,503,5,15,60,,

4. **Twelve contacts can miss 4% of the stress,** where README.md's trial saw 1%. Give each side these leaves, as length, thickness and arch: 1010,6,151; 890,5.5,53; 450,8.5,17; 430,11,20; 360,7.5,12. With `--load 390 --height 67 --check` they pass at 891 MPa, but 96 contacts give 926. Of 20,000 drawn stacks, 77 were over 1% out. The search's own springs did better: none passed 900.1 MPa. The loads in between the three never gave more stress.
5. **`--keep left --keep right` keeps only the right spring,** since a repeated option's last value wins without a word. With `examples/sagging.csv --load 520 --height 94 --keep left --keep right --add 1`, the sheet cuts the left spring's a-2 from 900 to 870 mm. Should a repeat be refused?
6. **The model lets the top leaf keep its curve inside the clamp.** By hand, U-bolts that pressed those 100 mm flat would take 24 mm from chevy-main-a's arch of 185. README.md says only that a leaf is rigid there.
7. **A decimal comma can shift a row that omits its last cell.** Under `name,length,thickness,arch,width`, the row `a,1200,8,5,150`, meant as 8.5 mm thick, is read as 8 thick and 150 wide with an arch of 5. README.md says that decimal commas are fine, and not that they need semicolons or quotes.
