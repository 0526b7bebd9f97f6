# Reviews
Of the bugs below, only 3 is still open.

## 2027-01-09, at 8c398f1
All on the built server, with real files. These went right:
- Odd lines and names, the limits of `GET`'s numbers, parts around chunk edges, pipelined and half-closed connections, pieces that look like requests, and extreme options.
- A 4.6 GB scan with a part across 4 GiB, 5,000 scans, 200 uploads at once, a piece that took over a minute to arrive, and a request that waited 70 s for a disk.
- Four random runs of two minutes, with six stations (two to a scan) and a reader, while disks failed, stalled and were retired in the middle of rounds, the server was killed, and the catalog was lost. No confirmed byte was lost or misread.
- A catalog file cut short, a second server on the same data, and writes that hang past their timeout.

### Bugs
Each starts on fresh data, with `--drills`, five disks and three copies. To *save* the catalog, stop the server, copy `data/catalog`, and start it again. To make it *go back*, stop the server, put that copy in its place, and start it again.

**1. Refused requests make the patrol erase a finished scan that has three intact copies.**
1. Save the catalog. Upload `a` as `abcdef`, and finish it. It's on disks 1, 2 and 3.
2. Send `DISK n fail` for 1, 2 and 3, and make the catalog go back.
3. Send `OPEN a` twice, as a station that retries would. Both get `ERR too_few_disks`.
4. Heal the three disks, and wait for the round that follows.

`GET a` should give `OK 6` and `abcdef`. Every disk answers, three have the whole scan and its finished label, and no other version was ever confirmed. SPEC.md says that recovery never shortens a file below its confirmed length while a good copy survives, and so do rules 2, 6 and 8 in NOTES.md.

It gives `OK 0`, and `STATUS a` says `unfinished generation=3 disks=1,2,3`. **`a.scan` has been cut to 0 bytes on all three disks.** `SHORT` says `OK 0`, and all that the log says of the cut is `generation 3 starts at 0`.

It also happens with no request at all. Save the catalog just after the first `OPEN a`, before the piece, and leave out step 3. The patrol's own rounds then erase the scan.

README.md warns of loss if the catalog goes back while the copies are "gone", and NOTES.md says that bytes which a station adds meanwhile win. But here the copies came back, and nobody added anything. The scan survives if the disks stall rather than fail, if there's only one `OPEN` in step 3, or if the saved catalog has a piece of it.

**2. Refused requests from before an upload can erase it at a later rebuild.**
1. Save the catalog, and fail disks 1, 2 and 3. Send `OPEN u` twice. Both get `ERR too_few_disks`.
2. Fail disks 4 and 5, make the catalog go back, and heal 1, 2 and 3.
3. Upload `u` as `abcdef`, and finish it. Heal 4 and 5, and send `REPAIR`. Afterward all five are `working`, `SHORT` says `OK 0`, and `OPEN u` gives `OK 6`.
4. Stop the server, remove `data/catalog`, and start it. Send `GET u`, and then `REPAIR`.

`GET u` should give `OK 6` and `abcdef`, the only bytes that were ever confirmed. All three copies and their labels were there for the rebuild, and SPEC.md says that recovery never shortens a file while a good copy survives.

It gives `OK 0`, and the round cuts all three copies to 0 bytes, with nothing in `SHORT`. The patrol does the same if the catalog goes back again in step 4. This takes two faults of the catalog, so it's much less likely than the first.

**3. `GET` doesn't catch up with a `FINISH` that the catalog has forgotten.** This one is minor. Put `abc` in `u`, and save the catalog. Finish `u`, finish `e` with no bytes, and make the catalog go back. All the disks work.

README.md says that a record catches up at its next `GET`. So `GET e` should give `OK 0`, and after `GET u`, `STATUS u` should say `finished`. But `GET e` gives `ERR missing`, and `u` stays `unfinished`. The next round mends both.

### For the owner to decide
README.md or NOTES.md allows each of these, but they could hurt. I saw them all.
- **A piece gets `OK` on damaged copies.** Put `abc`, change a byte in all three copies, and put `de`. That gets `OK 5`, and then `FINISH` gets `ERR no_good_copy`. So a station has to keep its scan until `FINISH` gets `OK`. With two copies damaged, the piece is confirmed with one good copy.
- **A `GET` that finds copies missing doesn't start a repair.** Finish `a`, let a round pass, wipe disks 1 and 2, and send `GET a`. The scan stays on one disk until the next round, which may be a day away. `HEALTH` says `idle`, `SHORT` says `OK 0`, and `STATUS` says `disks=1,2,3`.
- **`OPEN` empties a forgotten scan whose copies are all damaged.** With a different byte changed in each, the scan could have been pieced together by hand. The patrol lists it as `left_alone`, but `GET` says `ERR missing`, and `OPEN` gives `OK 0` and cuts all three.
- **After the catalog goes back, `GET` can pass off an old version as the scan.** With the up-to-date disks failed, it gave `OK 3` for five confirmed bytes. For a forgotten scan it gave `ERR missing`, and after a refused `OPEN`, `OK 0`.
- **A rebuild can lock up a scan that has good copies.** Put `abc`, fail disks 2 to 5, and put `de`, which is refused. Heal them, rebuild the catalog, and wipe disk 1. `GET` and `OPEN` get `ERR no_good_copy`, though disks 2 and 3 have all that was confirmed.
- **Linked disks count as separate copies.** With `disks/2` and `disks/3` linked to `disks/1`, a scan is confirmed and finished on one file.
- **Any client can retire a disk, read any scan, or add to an unfinished one.** There's no sign-in.

## 2027-01-09, at 4c16a52
This one looked where the first didn't, mostly at disks that hang or fail in just one kind of call. All on the built server, with real files. These went right:
- One disk hanging in `open`, `stat`, `flock`, `write`, `fsync` or `close` during a piece, read errors on two copies, and hung writes and cuts that landed late.
- A catalog that's full, can't sync, or is removed while in use. A paused server, a reset in the middle of a recovery, a linked data folder, and a file name that isn't UTF-8.
- 100,000 scans, rebuilt, patrolled and moved off a disk in under 70 MB. 900 uploads at once, 800 downloads at once, a full server with 1,024 file descriptors, and a client that read 10 KB/s.
- 1,043 random histories of 80 steps, in which restarts changed `--disks` and `--copies`, disks changed places, labels couldn't be read or written, and names ended in `.scan` and `.label`. The catalog was left alone in those.

### Bugs
They start as the first review's do, and are numbered on from those, which are still open. To make one kind of call *hang* on one path, attach strace to the running server. Stopping strace ends the hang.

    strace -f -o /dev/null -p PID -P "$PWD/data/disks/2/scans/a.scan" \
      -e trace=CALL -e inject=CALL:delay_enter=600s

**4. The patrol never repairs the scan that comes after one whose file hangs, and reports it as lost.**
1. Upload and finish `a`, `b` and `c`. They're on disks 1, 2 and 3.
2. Make `preadv2` hang on disk 2's `a.scan`. Nothing is wrong with its other files.
3. Wipe disks 1 and 3, send `REPAIR`, and wait for `idle`.

`b` should be back on three disks, as `c` is, and `SHORT` should list only `a`. All five disks are `working`, and `GET b` sends the whole scan at once. One good copy is enough by rule 2, and NOTES.md says that a stalled disk is back in use as soon as its folder can be looked up.

`SHORT` lists `a no_good_copy` and **`b no_good_copy`, and `b` stays on disk 2 alone.** That happened in five rounds out of five. When disk 2 then failed, `c` could be read and `b` couldn't. With `--disks 3` and no wipes, every round lists `b too_few_disks`, though `b` has three good copies.

**5. One disk that hangs in a rename freezes the whole server.**
1. Finish `old`. Open `a`, and put `abc`.
2. Make `renameat` hang for 70 s on the folder `disks/2/scans`. Every piece and every new copy ends in a rename.
3. Put `de`. On other connections, send `HEALTH`, `STATUS old`, `GET old` and `RETIRE 2`.

The piece should get `OK 5` after the timeout of 5 s, on disks 1, 3 and 4, and the other four should be answered at once. That's what happens when the disk hangs in `write` or `fsync`. SPEC.md has disks that stall and are replaced midstream, and README.md says that the server goes on without one after `--disk-timeout`.

**All five requests took 70 s,** so the operator can't see which disk it is, or retire it. Afterward the log said that the healthy disks 1 and 3 `didn't answer in time` too. With a hang of 6 s and a timeout of 1 s, `HEALTH` showed disk 1 as `stalled`. No data was lost.

**6. A disk with old contents overrules a finished scan, if the catalog goes back during a stall.** This is close to bug 1, but it needs no request, the disks only stall, and the saved catalog has a piece of the scan. Bug 1 says that a scan survives each of those.
1. Put `abc` in `a`, send `DISK 1 snapshot`, and save the catalog. Add `def`, and finish it.
2. Send `DISK 1 rollback`, stall disks 2 and 3, and make the catalog go back. Wait for `idle`.
3. Heal 2 and 3, wait for `idle`, and send `GET a`.

It should give `OK 6` and `abcdef`. Every disk answers, two have the whole scan and its finished label, and no station added anything. README.md says that a record catches up once an up-to-date disk answers, and rules 2 and 6 say that the scan stays.

It gives **`OK 3` and `abc`,** `STATUS a` says `unfinished generation=2 disks=1,4,5`, and `SHORT` says `OK 0`. After `RETIRE 4` and `RETIRE 5`, the round **cuts both whole copies to 3 bytes.** It takes three faults at once, and README.md's "What's proved" warns of such a loss in general.

**7. An upload is stuck if all of its disks hang on writes, though there are enough spares.** Start with `--copies 1`, and put `abc` in `a`. Make `fsync` hang on disk 1's `a.scan`, and put `de`. It's the same with three copies and `--disks 6`, if that hangs on disks 1, 2 and 3.

It should get `OK 5` on the spares, after a timeout or two. The copies can be read and are good, and SPEC.md says that a failing disk is replaced midstream.

It gets `ERR no_good_copy` after 10 s, and so does every retry. Yet `GET a` gives `abc`, `OPEN a` gives `OK 3`, every disk is `working`, and `SHORT` says `OK 0`, even after `REPAIR`. Once the operator guesses which disks to retire, the piece goes through at once.

### For the owner to decide
README.md or NOTES.md allows each of these, or says nothing of it, but they could hurt. I saw them all.
- **Pulling the wrong disk isn't noticed.** With disk 1 `retired`, move `disks/2` away. `HEALTH` stays at `idle 1=retired 2=working`, and `SHORT` at `OK 0`, so the scans on disk 2 are a copy short until the next round. A new scan makes a missing disk's folder again, and counts it as a copy.
- **A spare that hangs on writes costs a round one timeout for each scan.** With disk 1 failed and disk 4 hanging, repairing 20 tiny scans took 100 s, though disk 5 was free. At that rate 10,000 would take 14 hours, and disk 4 shows as `working`.
- **One scan that's lost for good keeps any dead disk from being `retired`,** even a spare that never held it. No request can remove the scan, so `SHORT` is never empty again.
- **Fetching a scan in many parts reads all of it for each one.** All of a 200 MiB scan took 1 s, and its first twenty parts of 1 MiB took 19 s.
- **The log's advice stops a rebuild.** The first start says to set `DATA_THERE=1`. With that set, removing the `catalog` folder as README.md says makes the server exit, until it's unset. README.md doesn't mention it.
