# Notes

## Open questions about the spec
- **What is "height"?** Taken as the loaded spring's arch: from the line between the top leaf's ends down to its middle. That sets the ride height when the spring hangs under the axle, as on most old sedans. With the spring over the axle, the stack's thickness adds to it.
- **What is "full load"?** The spec has one axle load. That's taken as the parked car's, and the full load is an option, half as much again unless given.
- **What is the stress limit?** An option, 900 MPa unless given. Nobody has measured the club's steel, and rust pits and fatigue aren't modeled.
- **How long is the top leaf?** The spec doesn't say, but it has to reach the car's hangers, so the span is an option.

## Rules that must always hold
1. No leaf is used twice, on one side or across both.
2. No leaf is made longer than it is.
3. Each leaf is shorter than the one above it.
4. Leaves only push on each other. A tip that would have to pull lifts off.
5. I'm never offered a stack that passes the stress limit under full load, or on the way there.
6. The pair that I'm offered stands at the height I asked for, and its two sides match.
