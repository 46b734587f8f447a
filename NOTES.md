# Notes

## Open questions
None.

## Rules that must always hold
1. The loads, the flanges and the sag that I'm given are those of the beam that I described.
2. The bearing loads add up to the total weight, within the tolerance that the reply states.
3. A bearing that would have to pull downward is always flagged, and no other is.
4. A recommended choice uses whole shims, and no more of any thickness than I have, counting every stack under every bearing and foot.
5. A recommended choice keeps every bearing within its limits in every condition that I gave.
6. I'm never told that nothing works, or that a choice is the best, unless that's so of all the plates that I listed.
7. Nobody's call changes another's answer, and a search that I cancel stops.
8. Each of my requests gets exactly one result or error, unless the connection ends first. Closing my sending side doesn't end it, while I'm still reading.
9. A choice never bends a body: its bearings rise along one straight line, set by whole shims that I have.
10. A choice keeps every body within its limits in every condition, and `solve` gives the same loads and flanges for its `shims_um` and `feet_um`.
11. A choice's pick list has exactly the plates that its stacks are made of, with none short and none over.
12. On an ordinary ship or boat with up to four bearings and plenty of shims, a search ends `best` or `impossible` within seconds.

## Other rules
- A choice has to meet the limits on each bearing's load, on each stack's height, and on each body's tilt and flange. Bending stress and the slope in the stern bearing aren't limited.
- The shims are one stock, with a count for each thickness, which all the bearings and feet share. For an unlimited size, give a large count.
- A `count` is of single plates, so a pick list never asks for more than it. With a scarce stock, giving `stacks` can therefore change the choices, or make a search `impossible`.
- A bearing that lifts off is flagged, with the negative load that it would need to hold the shaft down. The shaft isn't worked out again without it, so that condition's other numbers can be far from the real ones. Nothing lifts off in a choice.
- Any shaft within the ranges is taken, even one that nobody could build, such as a 1 mm wire joined to a 6 m drum. On those, rule 1 holds less closely.
- Loads are rounded to whole newtons before they're flagged or compared with a limit. So a pull of under half a newton is reported as 0, with no flag.
- A load may equal its limit. A limit can't be negative.
- A flange's shear or moment of over 10^12 is refused as `imprecise`, as a load of that size is.
- Shims only raise a bearing or a foot, though a body's bearing that's outside its feet can go down. To allow for lowering a bearing or a body, give `height_um` with the present shims taken out.
- If the shaft and its bodies meet their limits with no shims, that's the first choice.
- Among equally good heights, a search leans to low ones and to stacks of few shims, but doesn't promise the lowest or the fewest.
- Bearings have different names and positions, and the conditions in one call have different names. A shaft is at most 1 km long, and a foot is from 0 to 1 km forward of its aft end. src/shaft.stet has the other ranges.
- A body's bearings needn't be neighbors, and may be named in any order, though another order gives another id. Its flange may be anywhere on the shaft.
- The server remembers the 1,000 shafts that were used last, until it stops. Anyone who has a shaft's id can use it. So other clients can make it forget mine, which rule 7 allows: my next call gets `unknown_shaft` and never a wrong number, and defining the shaft again gives the same id.
- When a client closes its sending side, its last request is answered even if it lacks a newline. Any other unfinished line is ignored.
- Only a connection has a limit on searches, and all clients together have none. All searches share the cores while their time limits run.
- A line that isn't a request, or that reuses the id of a running search, closes the connection.
- A connection with no search is closed after 10 silent minutes, and any connection after a minute's silence partway through a line.
- A connection's requests and its searches share its time about equally.
- A connection's searches wait while its client isn't reading, and their time limits keep running. The connection is closed once its client has read nothing for a minute while replies were waiting.
- A shutdown ends running searches with one `shutting_down` error for the connection.
