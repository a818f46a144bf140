# Notes

## Rules that must always hold
1. No leaf is used twice, on one side or across both.
2. No leaf is made longer than it is.
3. Each leaf is shorter than the one above it.
4. Leaves only push on each other. A tip that would have to pull lifts off.
5. No spring is offered or passed if it's over the stress limit when it's clamped with no load, at full load or on the way there, whether its leaves touch only at their tips or short of them too. Keeping a spring, correcting its height and hurrying the search make no exception.
6. A pair that's offered stands at the height that was asked for, and its two sides match.
7. Each leaf's line in the list is read as one leaf, or else the list is refused.
8. A kept spring stays on its side with all its leaves, uncut, and gains no more than was allowed.
9. The car's springs pass `--check` exactly when they keep every rule for an offer.
10. Asking for first cuts never changes or loses the sheet. A first cut is never shorter than the leaf's final length, nor longer by more than the allowance. Members drive on first cuts, so their springs keep every rule for an offer but rule 6.
11. With up to twelve leaves listed, there's no refusal if some of them, uncut, make a pair that keeps every rule for an offer. That's for the given or default span, and no shorter span is tried.

## Other rules

### The list and the options
- A leaf is 100 to 5000 mm long, 1 to 50 mm thick and 10 to 200 mm wide, and its arch is at most a quarter of its length. Anything else is refused as a mistake.
- A list with a quote that isn't closed on its line is refused at that line, before any other mistake in it is reported.
- An unknown column is refused, and so are names that differ only in case, in the width of their spaces, or in characters that the sheet can't show. The list has to be UTF-8.
- `--add` without `--keep` is bad input, even `--add 0`, and so are `--check` with `--keep` or `--allowance`, and a second `--keep`, even for the same side.
- The default span is always some leaf's length, and if any leaf has eyes, only those count. So two leaves with eyes that are 11 to 20 mm apart only make a pair with `--span`. With `--keep` or `--check`, the default is the longest top leaf that's kept or checked.
- A measured side that's neither kept nor checked is bad input. A message about a present spring or its measurement names the side.

### Kept and measured springs
- A side's present spring is its leaves, whole, with the longest on top, in whatever order they're listed.
- A kept or checked spring is bad input if it has no leaves, or breaks an offer's rules for lengths, eyes, span, clamp or `--max-leaves`. So is a correction of over 30 mm.
- A kept spring's added leaves are cut as needed, and can go anywhere below its top leaf. It can gain a leaf that's on the other side now, unless that side is kept too.
- If just one spring is kept, it may gain leaves that only make the pair better.
- A kept spring that's overstressed and may gain no leaves is refused by its side (left if both are) and its greater stress, rounded up. That comes before any other refusal with exit code 1.
- Measurements that are exactly the tolerance apart, or exactly that far from the height, are within it. For that, 1e-11 mm more is allowed if a side is measured.
- The warning that the load may be too low goes by the corrections before rounding, so one that's printed as -10.0 may or may not bring it. A refusal never has it.

### Sheets and refusals
- Steel's modulus is 206 GPa.
- A height is the top leaf's arch alone. With the spring over the axle, the stack's thickness adds to the ride height.
- The twelve points of "touching anywhere" are evenly spaced from the clamp's edge out to the tip.
- The sheet remarks on a bounce that's more than 15% from the wanted one, but the pair is still offered.
- A refusal gives the nearest safe pair's heights, but not its cuts. As on a sheet, the car's left comes first with `--keep`, and otherwise the side whose top leaf is listed first.
- A height, a bounce or a stress gets more decimals where rounding would carry it across its limit, either way. With `--check` that goes for each figure, even one leaf's stress. A refusal gets just enough to show that its pair fails.

### First cuts
- A first cut is a multiple of 5 mm, or leaves its leaf whole. A top leaf gets none. The heights on first cuts include any correction.
- If the full allowance would overstress a spring, its first cuts get the most that they can all have alike, and then each gets as much more as is safe. The other spring isn't held back. Only three neighbors are lengthened at once, so a spring with more first cuts can miss longer ones.
- A first cut that's held back has no mark of its own, and still has its row if it can't be any longer than its final length. One warning follows all the rows. If there are none, the sheet ends with "Nothing needs a first cut."
