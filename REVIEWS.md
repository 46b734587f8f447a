# Reviews
Bugs 1 to 3 have since been mended, and so have questions 1 and 5. The owner has left the behavior in the other questions as it is.

## 2027-01-08, at 80ebe6d
One bug, which costs time. I saw no wrong load, bad choice, wrong pick list or false verdict.

### What I tried
- 7,500 small searches with `stacks`, bodies and scarce stocks, against my own beam model and every use of the shims. All agreed.
- 4,600 searches with no `stacks`, against the build before the ticket. The choices and outcomes were the same, in 4% more time. Giving `stacks` where `max_shims_um` is 0 changed nothing.
- For speed, tens of thousands of ships of up to eight bearings, and 60,000 boats.
- Odd values of `stacks`, odd names, bad JSON, 1,100 large shafts, 20 clients searching and canceling at once, a ninth search, and a restart while busy.
- Eight of the largest searches on one connection for 100 s, with the largest solves between. The connection stayed open.

### Bug 1: a search on a small boat can take minutes, or time out, where it should take milliseconds
The input is a plain 35 mm shaft on three bearings, with plenty of shims:

```json
{"id":1,"call":"define","params":{"segments":[{"length_mm":2700,"diameter_mm":35}],"bearings":[{"name":"0","at_mm":100},{"name":"1","at_mm":1350},{"name":"2","at_mm":2600}],"weights":[{"at_mm":0,"down_n":60}]}}
{"id":2,"call":"search","params":{"shaft":"122d6fc964fe517d2d8030d0365a292e","conditions":[{"name":"0","hull_um":[0,0,0]},{"name":"1","hull_um":[0,0,200]}],"limits":[{"min_load_n":20,"max_load_n":600,"max_shims_um":5000},{"max_load_n":400,"max_shims_um":5000},{"max_load_n":600,"max_shims_um":5000}],"shims":[{"thickness_um":25,"count":1000},{"thickness_um":51,"count":1000},{"thickness_um":76,"count":1000},{"thickness_um":127,"count":1000},{"thickness_um":254,"count":1000},{"thickness_um":381,"count":1000},{"thickness_um":508,"count":1000},{"thickness_um":762,"count":1000}],"time_limit_s":300}}
```

**Right answer:** `best`, within a second. With `down_n` 61 it ends `best` at 63 N in 2 ms. None of README.md's reasons for a slow search applies.

**What it did:** it sent choices of 44 and 63 N, and ended `timed_out` after 300 s.

These do the same. Each has that stock, a 35 mm shaft with one weight at 0, one condition with a level hull, and `max_shims_um` 5000 for every bearing.

| Length | Bearings at | `down_n` | Load limits | What it did | With a 1 N change |
|-|-|-|-|-|-|
| 3500 | 100, 1250, 2300, 3400 | 80 | 0–400, 0–600, 20–400, 0–600 | `best` at 56 after 274 s | `best` in 2 ms, with `down_n` 79 or 81 |
| 1950 | 100, 1850 | 100 | 20–600, 20–600 | `best` at 46 after 166 s | `best` in 1 ms, with `down_n` 99 or 101 |
| 1950 | 100, 1850 | 100 | 20–600, 67–600 | `impossible` after 165 s | `impossible` in 1 ms, with 68–600 |

On two bearings no shim changes a load, so there's nothing to search. Under the default limit of 60 s, all of these would end `timed_out`, and the last would never say that nothing works. Of 60,000 generated boats of 2 to 5 bearings, 43 were still going after 2 s. The build before the ticket was slow on the table's first row too.

A flange can do it as well. Take a 200 mm shaft that's 13 m long, whose first meter has `density_kg_m3` 0, on bearings at 1000, 5000, 9000 and 13000, with 1001 N at 0. The first bearing is on a body with `feet_mm` [500,1500], `flange_mm` 500 and `max_moment_nm` 500. Every `max_load_n` is 40,000, the feet and the other bearings take 3000 µm, and the stock is 1,000 of 50 µm. That's `impossible`, since the moment is -500.5 N m whatever the shims. It ended `timed_out` at its limit of 20 s. With 1002 N it ends `impossible` at once.

### For the owner to decide
README.md or NOTES.md allows each of these, but they could hurt a user. The first three use the shaft in README.md's example.
1. **A search can say `impossible` though the plates are in the store,** if one thickness is listed twice. With a level hull and `max_load_n` 20,000, give aft `min_load_n` 3700, `max_shims_um` 800 and `stacks` 4. One item of four 500 µm plates ends `best`. Two items of two end `impossible`, with no warning. Should they be pooled, or the repeat refused?
2. **A size can't really be unlimited.** NOTES.md says to give a large count, but the most is 1,000, which is 125 for each of eight stacks. With `hull_um` [0,-8000,0], give middle limits of 11,900 to 20,000 N, `max_shims_um` 20,000, and 1,000 plates of 50 µm. It ends `best` with one stack, and `impossible` with eight. Should a count go higher?
3. **Once a bearing lifts off, the other loads can be far out.** With `hull_um` [0,20000,0], middle reports 42,428 N, and the whole shaft weighs 19,348 N. Its neighbors are flagged, but it isn't. Should `solve` work the shaft out again without them?
4. **Ordinary ships sometimes get no verdict.** About 1 search in 250 on up to eight bearings was still going after 2 s, or ended `inconclusive`. That happened with single stacks too, and with 200 of each size. One with eight bearings, one engine and about 20 of each inch size timed out after 150 s at 43,485 N. Without its two thinnest sizes, it ended `best` at 43,788 N in 0.2 s. In the 87 slow or inconclusive searches that I ran again for up to 20 s, leaving thin sizes out gained at most about 1%.
5. **A client that closes its sending side gets no ending for its search,** as a script that pipes in a file of requests may do. Its `solve` calls are all answered.

## 2027-01-08, again, at 665a4d9
Two more inputs that cost time, both on ships with four bearings. I saw no wrong load or sag, no false verdict and no panic. The code hasn't changed, so bug 1 is still open.

### What I tried
- The loads and sag of 3,500 shafts, against my own finite-element model. They had stern bearings split into up to 16 supports, jacks, rubber mounts, flexible couplings, carbon tubes, and loads right on a bearing or an end. All agreed to the last digit, but for 42 that were refused as `imprecise`. Those had a very weak coupling, or a bearing of 0.001 N/µm.
- About 110,000 searches, for speed: 10 to 24 bearings, level engines, very tight flanges, narrow load limits, and stern bearings that can be raised. I ran 11,000 again with a fifth of the `max_shims_um`, and none of those did over 1% better.
- The timers, on a real clock: a search of 620 s and then a call, an idle client, and lines that come in pieces during a search.
- 1,000 of the largest shafts, eight of the largest searches and two 1 MB requests, all on one connection. Making the server forget a shaft during its search, and canceling a stranger's search.
- CRLF, a byte-order mark, deep nesting, 64-bit ids, a bad line amid a burst, a shutdown with 800 searches, and the demo.

Both bugs use this stock: 1,000 each of 25, 51, 76, 127, 254, 381, 508 and 762 µm. None of README.md's reasons for a slow search applies to either.

### Bug 2: asking for an unloaded flange on one engine can time out, with no choice and no verdict
```json
{"id":1,"call":"define","params":{"segments":[{"length_mm":15600,"diameter_mm":800}],"bearings":[{"name":"0","at_mm":1600},{"name":"1","at_mm":7400},{"name":"2","at_mm":13200},{"name":"3","at_mm":14800}],"weights":[{"at_mm":0,"down_n":320000},{"at_mm":14000,"down_n":160000}],"bodies":[{"name":"e","bearings":["2","3"],"feet_mm":[12400,15600],"flange_mm":11600}]}}
{"id":2,"call":"search","params":{"shaft":"895564252b727abf2841013dd05b0d62","conditions":[{"name":"cold","hull_um":[0,0,0,0]}],"limits":[{"max_load_n":1000000,"max_shims_um":5000},{"max_load_n":1000000,"max_shims_um":5000},{"max_load_n":1000000},{"max_load_n":1000000}],"body_limits":[{"max_shims_um":5000,"max_shear_n":0,"max_moment_nm":0}],"shims":[{"thickness_um":25,"count":1000},{"thickness_um":51,"count":1000},{"thickness_um":76,"count":1000},{"thickness_um":127,"count":1000},{"thickness_um":254,"count":1000},{"thickness_um":381,"count":1000},{"thickness_um":508,"count":1000},{"thickness_um":762,"count":1000}]}}
```

**Right answer:** `impossible`, within a second. No heights in whole micrometers bring both the shear and the moment to 0, as a script with my own model showed in 0.2 s.

**What it did:** it ended `timed_out` after the default 60 s, with no choices. Given longer, it said `impossible` after 97 s. With limits of 1, 2 or 5, it was still going after 10 s.

Unlike bug 1, it isn't cured by a propeller that's 1 N or 100 N heavier. Of about 3,000 generated ships whose flange limits were 0 or 10, 36 were still going after 2 s. None was with limits of 100 or more.

### Bug 3: an ordinary ship with wide limits can take a minute, or time out, to say `best`
```json
{"id":1,"call":"define","params":{"segments":[{"length_mm":13300,"diameter_mm":600}],"bearings":[{"name":"0","at_mm":1200},{"name":"1","at_mm":6100},{"name":"2","at_mm":11500},{"name":"3","at_mm":12700}],"weights":[{"at_mm":0,"down_n":180000},{"at_mm":12100,"down_n":90000}],"bodies":[{"name":"e","bearings":["2","3"],"feet_mm":[10900,13300],"flange_mm":10300}]}}
{"id":2,"call":"search","params":{"shaft":"0fc35cfe7fe06189bc9116908b2bda98","conditions":[{"name":"cold","hull_um":[0,0,0,0]},{"name":"warm","hull_um":[480,130,0,0]}],"limits":[{"min_load_n":7200,"max_load_n":720000,"max_shims_um":5000},{"min_load_n":7200,"max_load_n":360000,"max_shims_um":5000},{"min_load_n":7200,"max_load_n":360000},{"min_load_n":3600,"max_load_n":360000}],"body_limits":[{"max_shims_um":5000}],"shims":[{"thickness_um":25,"count":1000},{"thickness_um":51,"count":1000},{"thickness_um":76,"count":1000},{"thickness_um":127,"count":1000},{"thickness_um":254,"count":1000},{"thickness_um":381,"count":1000},{"thickness_um":508,"count":1000},{"thickness_um":762,"count":1000}]}}
```

**Right answer:** `best`, within a second. With `down_n` 180,100 for the propeller, it ends `best` in 1 ms.

**What it did:** it sent choices of 13,131 and 78,508 N, and no others. It ended `best` after 56 s in one run, and `timed_out` after 60 s in another, on a busier machine. With a longer limit, a third took 70 s.

This may be bug 1 again, but the margin here is over 1,000 times as wide, and a change of 1 N or 5 N doesn't cure it. So try it after mending that one. It's rare: 3 of 30,000 ships whose bearings could all be raised were still going after 2 s.

### For the owner to decide
These follow on from the five above.

6. **The last choice can be a far bigger job, for 1% more margin.** Take a 600 mm shaft that's 15,300 mm long, with 180,000 N at 0 and 90,000 N at 13,800, on bearings of 3,000 N/µm at 1200, 6200, 12900 and 14700. The hull is level, the limits are 3,600 to 360,000 N (720,000 aft), each `max_shims_um` is 10,000, and the stock is 1,000 of 100 µm. One choice has 96,709 N with 9 plates. The last has 97,799 N with 179, and raises the stern by 10 mm. The same margin can be had with 81. Should a search lower its heights before it sends them, or weigh the plates against the gain?
7. **A stack can be many thin plates, where a few would make nearly the same height.** Bug 3's last choice is 17 plates of 25 µm, and 12 of them make one stack of 300 µm. Two plates make 305. Should there be a limit on the plates in a stack?
8. **A choice can steepen the shaft in the stern bearing, and doesn't say so.** I took 0.3 mrad from the reference line as a limit. Of 929 generated ships that met it and their load limits with no shims, and then got a better choice, 92 broke it with their last. Should the slope be reported, or limited?
9. **A long shaft can use all its time even with plenty of shims,** though README.md only warns of a scarce stock. Of 2,100 searches on 10 to 24 bearings, with 100 or 1,000 of each size, 45 were still going after 2 s. One with 17 bearings timed out after 100 s, and its last choice took 59 of its 4,000 plates.
10. **One blank line ends all of a connection's searches.** It gets `invalid` with a null id, and the connection closes. Someone who's typing requests loses a search by pressing Enter twice. Should blank lines be skipped?
11. **One client can slow everyone, and take gigabytes.** With 100 connections of eight large searches each, the server held 4 GB, and another client's search took 6 s in place of 15 ms. Should all clients together have a limit?
