# Notes

## Rules that must always hold
1. A piece is confirmed only when the required number of different disks hold it.
2. Recovery never takes back what was confirmed. One good copy is enough to get a scan back at its confirmed length, a finished scan stays as it is, and an `OPEN` or a round that finds too few disks costs a scan nothing once they're back. An older generation never overrules a newer one, and the patrol never goes by an older or damaged copy of a forgotten scan while a newer label can be read. The one exception is an intact copy of a finished scan, which beats a shorter, unfinished beginning of itself whatever their generations. It only beats a shorter one. All of this holds while disks are retired and returned, even if the server crashes midway.
3. Whenever a scan's set of disks changes, it starts a new generation, and every disk in the new set is up to date first.
4. What I read back is what I sent. Confirmed bytes never change, a damaged copy is never passed off as the scan, and a part never goes past the length in its reply, even while a station is adding to the scan.
5. A request is never refused for want of a good copy or of working disks unless every disk was asked.
6. A disk is never called `retired` while, by all that the server has seen, a scan still needs it.
7. A hang on one scan's file never keeps another scan from repair, or puts it in `SHORT`.

## Other rules

### Uploading and reading
- Anyone who can reach the port can read any scan, or add to one that isn't finished. Nobody can change or delete what's confirmed.
- A scan with no good copy is refused, and nothing is changed, for as long as that lasts. The server never settles for a shorter copy.
- A piece checks its disks' labels and lengths, and doesn't reread the bytes before it. So if all three copies are silently damaged, pieces still get `OK` until the next `OPEN`, `FINISH` or round, which refuses the scan.
- Several connections may have a scan open. The first piece to be confirmed at an offset wins, and the same piece sent on another connection gets `OK` if the scan still ends there and isn't finished.
- With too few working disks in service, a scan can be read from one good copy, unless that shows the catalog to be out of date. It can't be opened or added to. While it has no set of disks, `STATUS` ends in `disks=`.
- `GET`, like `OPEN` and the patrol, may confirm a piece that was refused but survived. It does so even if its offset is then refused.
- If a scan can't be read correctly after the reply to `GET`, the connection is cut, even if the trouble is outside the part that was asked for. A part with no bytes is complete with its reply.
- An empty scan has no bytes to read, so it can be read back even from a disk that has failed.

### Recovering
- A new scan goes on the lowest-numbered disks that work and are in service, so the others are spares. A replacement is the disk that needs the least copying.
- A disk that has gone back, or has a damaged copy, is repaired in place if it still works. That starts a new generation too. But if a piece finds a copy shorter than its label, a spare is preferred. Generation numbers may skip.
- Nothing is ever deleted, so a disk that was replaced keeps its old copy.
- A recovery starts over if it loses the copies that it's reading from, up to once for each disk. After that it answers `ERR unsteady_disks`.
- If an error keeps a copy's label or its later bytes from being read, its confirmed bytes can be used. But its disk only counts toward a new set, and is only written to, if the copy is seen to have no more bytes.
- A recovery that gets too few copies made gives those the label of the version that they hold, so its generation's number isn't left on them. It can't if the server stops first, or if those disks fail too.

### Rounds of the patrol
- A round is also due at a start with a disk failed, stalled or out of service. Whatever asks for one during a round gets one more afterward.
- Otherwise the first round begins 10 minutes after a start, or after `--patrol-every` if that's sooner. The pause starts again after every round, whatever caused it.
- A disk that's wiped or moved away without `RETIRE` stays `working` and starts no round, so send `REPAIR`.
- `SHORT` stays as the last complete round left it, even if a request has repaired a scan since. It gives `busy` for a scan whose repair broke down for a reason that has no word of its own.

### Disks that fail or hang
- Each disk is probed every half timeout, and after any error. An error on one file, or a full disk, doesn't make it `failed`. Just after a start, a stalled disk shows as `working` until its first probe runs out.
- Once a disk has run out its timeout, requests go on without it, and a piece replaces it at once. So does the patrol if no probe was answered in that time. Otherwise, or if `--disks` leaves the disk out, it first gives the next probe up to one more timeout. A restart forgets which disks had stalled.
- Before a request gets `no_good_copy` or `too_few_disks`, the stalled disks get their full timeout again, and it's tried once more if any has come back. So the request that first meets a stall waits twice before it's refused. The patrol does that once at the end of a round, for all the scans that needed it.
- A stalled disk is back in use as soon as its `scans` folder can be looked up. So one that only hangs on writes, or on one file, is waited for each time that happens. It counts as a stall the first time since a start. After that `HEALTH` says `working` and no round is due, or each round that met it would cause another.
- A spare that hangs on writes costs a round a timeout for each scan.
- If a piece hangs on every disk that has a good copy, those are read, and the piece goes on the spares. With too few spares it gets `ERR too_few_disks`.
- A rename that has run out its timeout may be made later. Until then that copy isn't written to, and each try waits out the timeout. Seven of them keep a disk from taking any write. Both last until the renames end or the server restarts, even if the disk's folder is swapped.
- If a hung folder never answers and is swapped for another, noticing the new one takes up to a twentieth of the stall, or one timeout if that's longer. A restart cuts that short. Each probe that's given up keeps a thread, so asking more often would use up the machine's threads.
- `DISK n wipe` and `rollback` wait until no disk has a rename under way. A drill that itself hangs in a rename holds up the whole server.
- A drill's stall or failure outlasts a restart. It's kept in the file `disks/N/condition`, and removing that heals the disk.

### Retiring a disk
- `RETIRE` of a disk that's already out is refused too if a restart's options have left too few in service. The server starts all the same, so that `RETURN` can be sent. A disk that `--disks` leaves out stays out of service if it was.
- A `retired` disk goes back to `retiring` as soon as a request or a round sees that a scan which it may hold has too few good copies on the disks in service. After a request, another round is then due.
- It also goes back at a restart, and when a disk fails or stalls that was in service at any time since the last complete round began, as that round may have counted its copies.
- A scan in `SHORT` doesn't hold up a disk that answers and has no file of it. A disk that doesn't answer can only be retired if `SHORT` is empty. One that answers, but whose files the round couldn't list, can't be.
- A scan that's lost for good keeps any dead disk from being `retired`, since no request can remove it from `SHORT`.

### A catalog that has gone back
The limits here also apply after a rebuild that didn't have the up-to-date labels.

- `GET` brings a record up to date if a good copy has more bytes. It doesn't catch up if the catalog has only forgotten a `FINISH` or an empty scan. `OPEN` or a round does.
- If the up-to-date disks are away, the server goes by what it can see. So it sends a shorter scan, and lets a station add other bytes to it or finish it, which then wins. If the station has only added some of what a finished scan goes on with, that scan wins when it returns, and the station's next `PUT` or `FINISH` gets `ERR moved`. With too few disks for a recovery, an unfinished scan may also be read short.
- An unfinished scan can go back for good, if an `OPEN` or a round found a full set of disks without the up-to-date ones, since the newer generation wins when they return. One that found too few costs nothing, unless the server or the other disks went down as it was writing.
- A finished scan can become unfinished again, with all of its bytes, if a newer generation has them all too. If it won that tie, a `FINISH` that was refused but reached one disk could end a scan that a station has since resumed.
- Each round ends by taking up the *forgotten* scans, which were on a disk when it began but not in the catalog. For a disk that doesn't answer, it goes by the last list since the start. Such a scan gets its newest, longest label's version on a full set of disks, and stays finished if it was. That needs fewer than `--copies` disks to be failed or stalled, and a copy with all that the label says. Otherwise the patrol logs the scan's name, leaves its files alone, and tries again next round.
- For that, the patrol also reads the labels of disks that `--disks` leaves out, and counts those that don't answer, but it doesn't copy from them. And it leaves an unfinished scan alone if a copy without a label would stop a rebuild.
- Only the patrol heeds a newer label on a damaged copy, and only for a forgotten scan. If all of such a scan's copies are damaged, `OPEN` starts it again from nothing, and overwrites them. If the catalog has an out-of-date record of it, any recovery goes back to that record, and so does the patrol.
- A forgotten scan that's finished gets its record before its copies. An unfinished one is only confirmed once it's on a full set, so if that's cut short, `STATUS` shows no bytes and `generation=0` until a later round. The patrol treats any record like that as a forgotten scan's.

### Rebuilding the catalog
- With `DATA_THERE=1`, which the log advises, the server won't start to rebuild its catalog. It exits with code 2 until that's unset.
- A rebuilt catalog takes each scan's newest, longest label that's left as confirmed, though that may be short, unfinished or from an older generation. Its last piece may not have been confirmed, and if that piece's only copy is then lost, the scan is refused. A generation number that no disk remembers may then be given out again.
- If a finished scan goes on from what a rebuild took, `STATUS` only shows it after the next `OPEN`, `GET` or round. If several do, the newest wins.
- A rebuild also reads the folders of disks that `--disks` leaves out, so to rebuild without a disk, move its folder away.
- The server won't rebuild the catalog if a copy without a label has bytes that the newest label doesn't account for, and the log names its scan. Whoever runs the server has to move that copy away if it's wrong, or else move all of the scan's files away and upload it again.

### The data folder
- The catalog keeps the number from `--copies`, so a start that changes it needs room to save that.
- A disk's folder can't be a link to a place outside the data folder, or the disk counts as failed. Two that are linked to the same folder aren't noticed, and count as two copies.
- Names that differ only in case are different scans, so the data folder has to be on a file system that tells them apart.
