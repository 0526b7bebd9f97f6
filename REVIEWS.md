# Reviews

## 2027-01-09, at 8c398f1
All on the built server, with real files. These went right:
- Odd lines and names, the limits of `GET`'s numbers, parts around chunk edges, pipelined and half-closed connections, pieces that look like requests, and extreme options.
- A 4.6 GB scan with a part across 4 GiB, 5,000 scans, 200 uploads at once, a piece that took over a minute to arrive, and a request that waited 70 s for a disk.
- Four random runs of two minutes, with six stations (two to a scan) and a reader, while disks failed, stalled and were retired in the middle of rounds, the server was killed, and the catalog was lost. No confirmed byte was lost or misread.
- A catalog file cut short, a second server on the same data, and writes that hang past their timeout.

### Bugs
Each starts on fresh data, with `--drills`, five disks and three copies. To *save* the catalog, stop the server, copy `data/catalog`, and start it again. To make it *go back*, stop the server, put that copy in its place, and start it again.

**1. Refused requests make the patrol erase a finished scan that has three intact copies.**
1. Save the catalog. Upload `a` as `abcdef`, and finish it. It's on disks 1, 2 and 3.
2. Send `DISK n fail` for 1, 2 and 3, and make the catalog go back.
3. Send `OPEN a` twice, as a station that retries would. Both get `ERR too_few_disks`.
4. Heal the three disks, and wait for the round that follows.

`GET a` should give `OK 6` and `abcdef`. Every disk answers, three have the whole scan and its finished label, and no other version was ever confirmed. SPEC.md says that recovery never shortens a file below its confirmed length while a good copy survives, and so do rules 2, 6 and 8 in NOTES.md.

It gives `OK 0`, and `STATUS a` says `unfinished generation=3 disks=1,2,3`. **`a.scan` has been cut to 0 bytes on all three disks.** `SHORT` says `OK 0`, and all that the log says of the cut is `generation 3 starts at 0`.

It also happens with no request at all. Save the catalog just after the first `OPEN a`, before the piece, and leave out step 3. The patrol's own rounds then erase the scan.

README.md warns of loss if the catalog goes back while the copies are "gone", and NOTES.md says that bytes which a station adds meanwhile win. But here the copies came back, and nobody added anything. The scan survives if the disks stall rather than fail, if there's only one `OPEN` in step 3, or if the saved catalog has a piece of it.

**2. Refused requests from before an upload can erase it at a later rebuild.**
1. Save the catalog, and fail disks 1, 2 and 3. Send `OPEN u` twice. Both get `ERR too_few_disks`.
2. Fail disks 4 and 5, make the catalog go back, and heal 1, 2 and 3.
3. Upload `u` as `abcdef`, and finish it. Heal 4 and 5, and send `REPAIR`. Afterward all five are `working`, `SHORT` says `OK 0`, and `OPEN u` gives `OK 6`.
4. Stop the server, remove `data/catalog`, and start it. Send `GET u`, and then `REPAIR`.

`GET u` should give `OK 6` and `abcdef`, the only bytes that were ever confirmed. All three copies and their labels were there for the rebuild, and SPEC.md says that recovery never shortens a file while a good copy survives.

It gives `OK 0`, and the round cuts all three copies to 0 bytes, with nothing in `SHORT`. The patrol does the same if the catalog goes back again in step 4. This takes two faults of the catalog, so it's much less likely than the first.

**3. `GET` doesn't catch up with a `FINISH` that the catalog has forgotten.** This one is minor. Put `abc` in `u`, and save the catalog. Finish `u`, finish `e` with no bytes, and make the catalog go back. All the disks work.

README.md says that a record catches up at its next `GET`. So `GET e` should give `OK 0`, and after `GET u`, `STATUS u` should say `finished`. But `GET e` gives `ERR missing`, and `u` stays `unfinished`. The next round mends both.

### For the owner to decide
README.md or NOTES.md allows each of these, but they could hurt. I saw them all.
- **A piece gets `OK` on damaged copies.** Put `abc`, change a byte in all three copies, and put `de`. That gets `OK 5`, and then `FINISH` gets `ERR no_good_copy`. So a station has to keep its scan until `FINISH` gets `OK`. With two copies damaged, the piece is confirmed with one good copy.
- **A `GET` that finds copies missing doesn't start a repair.** Finish `a`, let a round pass, wipe disks 1 and 2, and send `GET a`. The scan stays on one disk until the next round, which may be a day away. `HEALTH` says `idle`, `SHORT` says `OK 0`, and `STATUS` says `disks=1,2,3`.
- **`OPEN` empties a forgotten scan whose copies are all damaged.** With a different byte changed in each, the scan could have been pieced together by hand. The patrol lists it as `left_alone`, but `GET` says `ERR missing`, and `OPEN` gives `OK 0` and cuts all three.
- **After the catalog goes back, `GET` can pass off an old version as the scan.** With the up-to-date disks failed, it gave `OK 3` for five confirmed bytes. For a forgotten scan it gave `ERR missing`, and after a refused `OPEN`, `OK 0`.
- **A rebuild can lock up a scan that has good copies.** Put `abc`, fail disks 2 to 5, and put `de`, which is refused. Heal them, rebuild the catalog, and wipe disk 1. `GET` and `OPEN` get `ERR no_good_copy`, though disks 2 and 3 have all that was confirmed.
- **Linked disks count as separate copies.** With `disks/2` and `disks/3` linked to `disks/1`, a scan is confirmed and finished on one file.
- **Any client can retire a disk, read any scan, or add to an unfinished one.** There's no sign-in.
