# Notes

## Open questions
- **Which limits must a choice meet?** SPEC.md doesn't say. We take the least and the most load on each bearing, and the tallest stack of shims under it. Bending stress and the slope in the stern bearing aren't limited.
- **Are "available shims" a list of sizes, or a stock?** We take a stock, with a count for each thickness, which all the bearings share. For an unlimited size, give a large count.
- **What happens after a bearing lifts off?** We flag it, and report the negative load that it would need to hold the shaft down. We don't work out the shaft again without it.

## Rules that must always hold
1. The loads and the sag that I'm given are those of the beam that I described.
2. The bearing loads add up to the total weight, within the tolerance that the reply states.
3. A bearing that would have to pull downward is always flagged, and no other is.
4. A recommended choice uses whole shims, and no more of any thickness than I have.
5. A recommended choice keeps every bearing within its limits in every condition that I gave.
6. I'm never told that nothing works, or that a choice is the best, unless that's so.
7. Nobody's call changes another's answer, and a search that I cancel stops.
