# Notes

## Open questions about the spec
- **Should rule 14 try shorter spans when none is given?** Taken as no, since a shorter spring may not fit the car. Fitting the span is a rule for an offer, so spare main leaves that are longer than the car's own can still set the default span and rule its own out. `--span` mends that.

## Rules that must always hold
1. No leaf is used twice, on one side or across both.
2. No leaf is made longer than it is.
3. Each leaf is shorter than the one above it.
4. Leaves only push on each other. A tip that would have to pull lifts off.
5. I'm never offered a stack that passes the stress limit under full load, or on the way there, whether its leaves touch only at their tips or short of them too, and however quickly it's found.
6. The pair that I'm offered stands at the height I asked for, and its two sides match.
7. Each leaf's line in my list is read as one leaf, or else the list is refused.
8. A spring that I ask to keep stays on its side with all its leaves, uncut, and gains no more than I allowed.
9. I'm told that my springs pass exactly when they keep every rule for an offer.
10. No keeping or correction gets an overstressed spring offered or passed.
11. Asking for first cuts never changes or loses the sheet that I'd have had.
12. A first cut is never shorter than the leaf's final length, nor longer by more than I allowed.
13. I drive on the first cuts, so their springs keep every rule for an offer but rule 6.
14. With up to twelve leaves listed, I'm never told that no pair was found if some of them, uncut, make a pair that keeps every rule for an offer.

## Other rules
- Height is the loaded spring's arch: from the line between the top leaf's ends down to its middle. With the spring over the axle, the stack's thickness adds to the ride height.
- Full load is 1.5 times the parked load, and the stress limit is 900 MPa, unless they're given.
- Stress inside the clamp doesn't count.
- Twelve contacts and three loads are enough for rule 5, with no margin.
- Without `--span`, `--keep` or `--check`, two leaves with eyes that are 11 to 20 mm apart don't make a pair, though a span between them would fit both.
- A pair that misses the height isn't offered. The nearest safe pair's heights are reported, but not its cuts.
- The stress limit also applies to the clamped spring with no load, since a leaf that yields on the bench loses the curve that was measured.
- A leaf with eyes fits if it's within 10 mm of the span. If the pile has any, both top leaves must have eyes.
- A lower leaf sticks out of the clamp by at least 50 mm at each end.
- A lower leaf is left whole, or cut to a multiple of 5 mm. That goes for a first cut too.
- A refusal gives the nearest safe pair's sides in a sheet's order: the car's left first with `--keep`, and otherwise that of their top leaves in the list.
- The same list and options always give the same sheet.
- A height, a bounce or a stress gets more decimals where rounding would carry it across its limit, either way. With `--check` that goes for each figure, even one leaf's stress. A refusal gets just enough to show that its pair fails.
- The sheet remarks on a bounce that's more than 15% from the wanted one, but the pair is still offered.
- A leaf is 100 to 5000 mm long, 1 to 50 mm thick and 10 to 200 mm wide, and its arch is at most a quarter of its length. Anything else is refused as a mistake.
- A list with a quote that isn't closed on its line is refused at that line, before any other mistake in it is reported.
- An unknown column is refused, and so are names that differ only in case, in the width of their spaces, or in characters that the sheet can't show. The list has to be UTF-8.
- Steel's modulus is 206 GPa.
- A kept spring can gain a leaf that's on the other side now, unless that side is kept too.
- If just one spring is kept, it may gain leaves that only make the pair better.
- A kept spring that's overstressed and may gain no leaves is refused by its side (left if both are) and its greater stress, rounded up. That comes before any other refusal with exit code 1.
- Measurements that are exactly the tolerance apart, or exactly that far from the height, are within it.
- A measured side that's neither kept nor checked is bad input. A message about a present spring or its measurement names the side.
- `--add` without `--keep` is bad input, even `--add 0`, and so are `--check` with `--keep`, and a second `--keep`, even for the same side.
- If the full allowance would overstress a spring, its first cuts get the most that they can all have alike, and then each gets as much more as is safe. The other spring isn't held back.
- A first cut that's held back has no mark of its own, and still has its row if it can't be any longer than its final length. One warning follows them all.
- The warning that the load may be too low goes by the corrections before rounding, so one that's printed as -10.0 may or may not bring it. A refusal never has it.
