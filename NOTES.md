# Notes

## Open questions
None.

## Rules that must always hold
1. The loads, the flanges and the sag that I'm given are those of the beam that I described.
2. The bearing loads add up to the total weight, within the tolerance that the reply states.
3. A bearing that would have to pull downward is always flagged, and no other is.
4. A choice uses whole shims. Its pick list has exactly the plates of every stack under every bearing and foot, and no more of any thickness than I have.
5. A choice keeps every bearing and every body within its limits in every condition that I gave, and `solve` gives the same loads and flanges for its `shims_um` and `feet_um`.
6. A choice never bends a body: its bearings rise along one straight line.
7. I'm never told that nothing works, or that a choice is the best, unless that's so of all the plates that I listed.
8. Nobody's call changes another's answer, and a search that I cancel stops.
9. Each of my requests gets exactly one result or error, unless the connection ends first. Closing my sending side doesn't end it, while I'm still reading.
10. On an ordinary ship or boat with up to four bearings and plenty of shims, a search ends `best` or `impossible` within seconds.

## Other rules
### Shafts
- Any shaft within the ranges is taken, even one that nobody could build. A shaft is at most 1 km long, and a foot is from 0 to 1 km forward of its aft end. src/shaft.stet has the other ranges.
- Bearings have different names and positions, and the conditions in one call have different names.
- A body's bearings needn't be neighbors, and may be named in any order, though another order gives another id. Its flange may be anywhere on the shaft.
- The server remembers the 1,000 shafts that were used last, until it stops. Anyone who has a shaft's id can use it. So other clients can make it forget mine, which rule 8 allows, since my next call gets `unknown_shaft` and never a wrong number.

### Loads and choices
- Loads, shears and moments are rounded to whole numbers before they're flagged or compared with a limit, which they may equal. So a pull of under half a newton is reported as 0, with no flag.
- A load, a shear or a moment of over 10^12 is refused as `imprecise`.
- A limit can't be negative, so nothing lifts off in a choice.
- A search only raises a bearing or a foot. To allow for lowering one, give `height_um` with the present shims taken out.
- Among equally good heights, a search leans to low ones and to stacks of few shims, but doesn't promise the lowest or the fewest.

### Connections
- A line that isn't a request closes the connection, even if it's empty. So does one that reuses the id of a running search. An id is free again once its search has ended.
- A line may end in a carriage return and a newline. When a client closes its sending side, its last request is answered even if it lacks a newline, and any other unfinished line is ignored.
- A connection's requests and its searches share its time about equally. All clients' searches share the cores, however many there are, and a connection's searches wait while its client isn't reading. Their time limits keep running meanwhile.
- A connection is closed after 10 silent minutes with no search, after a minute's silence partway through a line, or once its client has read nothing for a minute while replies were waiting.
- A shutdown ends running searches with one `shutting_down` error for the connection.
