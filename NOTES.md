# Notes

## Open questions about the spec
- **Who may upload and read?** The spec names no users, so there's no sign-in. Anyone who can reach the port can read any scan, or add to one that isn't finished. Nobody can change or delete what's confirmed.
- **May the server keep anything beside the disks?** It keeps a small catalog of what it has confirmed. Without one, two disks that return with old contents would look like the whole truth while the third is stalled.
- **What if no good copy can be reached?** The spec only covers the case where one survives. The server refuses the scan and changes nothing, for as long as that lasts. It never settles for a shorter copy.

## Rules that must always hold
1. A piece is confirmed only when the required number of different disks hold it.
2. Recovery never shortens a scan below its confirmed length, and one good copy is enough to get it back.
3. A disk that returns from an older generation never overrules a newer one.
4. Whenever a scan's set of disks changes, it starts a new generation, and every disk in the new set is up to date first.
5. What I read back is what I sent: confirmed bytes never change, and a damaged copy is never passed off as the scan.
6. A finished scan stays as it is.
