# Reviews

## 2027-01-08, at 80ebe6d
One bug, which costs time. I saw no wrong load, bad choice, wrong pick list or false verdict.

### What I tried
- 7,500 small searches with `stacks`, bodies and scarce stocks, against my own beam model and every use of the shims. All agreed.
- 4,600 searches with no `stacks`, against the build before the ticket. The choices and outcomes were the same, in 4% more time. Giving `stacks` where `max_shims_um` is 0 changed nothing.
- For speed, tens of thousands of ships of up to eight bearings, and 60,000 boats.
- Odd values of `stacks`, odd names, bad JSON, 1,100 large shafts, 20 clients searching and canceling at once, a ninth search, and a restart while busy.
- Eight of the largest searches on one connection for 100 s, with the largest solves between. The connection stayed open.

### Bug 1: a search on a small boat can take minutes, or time out, where it should take milliseconds
The input is a plain 35 mm shaft on three bearings, with plenty of shims:

```json
{"id":1,"call":"define","params":{"segments":[{"length_mm":2700,"diameter_mm":35}],"bearings":[{"name":"0","at_mm":100},{"name":"1","at_mm":1350},{"name":"2","at_mm":2600}],"weights":[{"at_mm":0,"down_n":60}]}}
{"id":2,"call":"search","params":{"shaft":"122d6fc964fe517d2d8030d0365a292e","conditions":[{"name":"0","hull_um":[0,0,0]},{"name":"1","hull_um":[0,0,200]}],"limits":[{"min_load_n":20,"max_load_n":600,"max_shims_um":5000},{"max_load_n":400,"max_shims_um":5000},{"max_load_n":600,"max_shims_um":5000}],"shims":[{"thickness_um":25,"count":1000},{"thickness_um":51,"count":1000},{"thickness_um":76,"count":1000},{"thickness_um":127,"count":1000},{"thickness_um":254,"count":1000},{"thickness_um":381,"count":1000},{"thickness_um":508,"count":1000},{"thickness_um":762,"count":1000}],"time_limit_s":300}}
```

**Right answer:** `best`, within a second. With `down_n` 61 it ends `best` at 63 N in 2 ms. None of README.md's reasons for a slow search applies.

**What it did:** it sent choices of 44 and 63 N, and ended `timed_out` after 300 s.

These do the same. Each has that stock, a 35 mm shaft with one weight at 0, one condition with a level hull, and `max_shims_um` 5000 for every bearing.

| Length | Bearings at | `down_n` | Load limits | What it did | With a 1 N change |
|-|-|-|-|-|-|
| 3500 | 100, 1250, 2300, 3400 | 80 | 0–400, 0–600, 20–400, 0–600 | `best` at 56 after 274 s | `best` in 2 ms, with `down_n` 79 or 81 |
| 1950 | 100, 1850 | 100 | 20–600, 20–600 | `best` at 46 after 166 s | `best` in 1 ms, with `down_n` 99 or 101 |
| 1950 | 100, 1850 | 100 | 20–600, 67–600 | `impossible` after 165 s | `impossible` in 1 ms, with 68–600 |

On two bearings no shim changes a load, so there's nothing to search. Under the default limit of 60 s, all of these would end `timed_out`, and the last would never say that nothing works. Of 60,000 generated boats of 2 to 5 bearings, 43 were still going after 2 s. The build before the ticket was slow on the table's first row too.

A flange can do it as well. Take a 200 mm shaft that's 13 m long, whose first meter has `density_kg_m3` 0, on bearings at 1000, 5000, 9000 and 13000, with 1001 N at 0. The first bearing is on a body with `feet_mm` [500,1500], `flange_mm` 500 and `max_moment_nm` 500. Every `max_load_n` is 40,000, the feet and the other bearings take 3000 µm, and the stock is 1,000 of 50 µm. That's `impossible`, since the moment is -500.5 N m whatever the shims. It ended `timed_out` at its limit of 20 s. With 1002 N it ends `impossible` at once.

### For the owner to decide
README.md or NOTES.md allows each of these, but they could hurt a user. The first three use the shaft in README.md's example.
1. **A search can say `impossible` though the plates are in the store,** if one thickness is listed twice. With a level hull and `max_load_n` 20,000, give aft `min_load_n` 3700, `max_shims_um` 800 and `stacks` 4. One item of four 500 µm plates ends `best`. Two items of two end `impossible`, with no warning. Should they be pooled, or the repeat refused?
2. **A size can't really be unlimited.** NOTES.md says to give a large count, but the most is 1,000, which is 125 for each of eight stacks. With `hull_um` [0,-8000,0], give middle limits of 11,900 to 20,000 N, `max_shims_um` 20,000, and 1,000 plates of 50 µm. It ends `best` with one stack, and `impossible` with eight. Should a count go higher?
3. **Once a bearing lifts off, the other loads can be far out.** With `hull_um` [0,20000,0], middle reports 42,428 N, and the whole shaft weighs 19,348 N. Its neighbors are flagged, but it isn't. Should `solve` work the shaft out again without them?
4. **Ordinary ships sometimes get no verdict.** About 1 search in 250 on up to eight bearings was still going after 2 s, or ended `inconclusive`. That happened with single stacks too, and with 200 of each size. One with eight bearings, one engine and about 20 of each inch size timed out after 150 s at 43,485 N. Without its two thinnest sizes, it ended `best` at 43,788 N in 0.2 s. In the 87 slow or inconclusive searches that I ran again for up to 20 s, leaving thin sizes out gained at most about 1%.
5. **A client that closes its sending side gets no ending for its search,** as a script that pipes in a file of requests may do. Its `solve` calls are all answered.
