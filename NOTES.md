# Notes

## Open questions
- **Which limits must a choice meet?** SPEC.md doesn't say. We take the least and the most load on each bearing, and the tallest stack of shims under it. Bending stress and the slope in the stern bearing aren't limited.
- **Are "available shims" a list of sizes, or a stock?** We take a stock, with a count for each thickness, which all the bearings share. For an unlimited size, give a large count.
- **What happens after a bearing lifts off?** We flag it, and report the negative load that it would need to hold the shaft down. We don't work out the shaft again without it, so the other numbers can be far from the real ones. In the demo's shaft, raising the aft gear bearing by 3 mm reports 341 kN on it, where it would carry 74 kN, and flags the line shaft bearing, which would carry 6 kN. Choices aren't affected, since nothing lifts off in one.
- **Should a shaft that nobody could build be refused?** We take any shaft within the ranges, such as a 1 mm wire joined to a 6 m drum. On those, rule 1 holds less closely. The worst of 24,000 were out by 2 millionths of the largest load, and 50 millionths of the largest sag. Narrower ranges would refuse them.
- **Should a client that has closed its sending side still get its search?** We take that as leaving, so `echo … | nc -N` gets a first choice at most, and no result. Otherwise a client that had really left could keep its search running to its time limit.
- **Should all clients together have a limit on searches?** Only a connection has one. Eight of the largest searches hold about 50 MB, where the server allows for 2 MB a connection, and all searches share the cores while their time limits run.
- **May other clients make the server forget my shaft?** They can, by using 1,000 others. We take rule 7 to allow that: my next call gets `unknown_shaft` and never a wrong number, and defining the shaft again gives the same id.

## Rules that must always hold
1. The loads and the sag that I'm given are those of the beam that I described.
2. The bearing loads add up to the total weight, within the tolerance that the reply states.
3. A bearing that would have to pull downward is always flagged, and no other is.
4. A recommended choice uses whole shims, and no more of any thickness than I have.
5. A recommended choice keeps every bearing within its limits in every condition that I gave.
6. I'm never told that nothing works, or that a choice is the best, unless that's so.
7. Nobody's call changes another's answer, and a search that I cancel stops.
8. Each of my requests gets exactly one result or error, unless the connection ends first.

## Other rules
- Loads are rounded to whole newtons before they're flagged or compared with a limit. So a pull of under half a newton is reported as 0, with no flag.
- A load may equal its limit. A limit can't be negative.
- Shims only raise a bearing. To allow for lowering one, give its `height_um` with its present shims taken out.
- If the shaft meets its limits with no shims, that's the first choice.
- Among equally good heights, a search leans to low ones and to stacks of few shims, but doesn't promise the lowest or the fewest.
- Bearings have different names and positions, and the conditions in one call have different names. A shaft is at most 1 km long. src/shaft.stet has the other ranges.
- The server remembers the 1,000 shafts that were used last, until it stops. Anyone who has a shaft's id can use it.
- A line that isn't a request, or that reuses the id of a running search, closes the connection.
- A connection with no search is closed after 10 silent minutes, and any connection after a minute's silence partway through a line.
- A connection's requests and its searches share its time about equally.
- A connection's searches wait while its client isn't reading, and their time limits keep running. The connection is closed once its client has read nothing for a minute while replies were waiting.
- A shutdown ends running searches with one `shutting_down` error for the connection.
