# Notes

## Rules that must always hold
1. A provisional chart always says that it's provisional.
2. A page is always exactly the conductor's part of a chart that the office published. So a correction changes only the edition that it was made for, even across a restart or a restore from a backup.
3. A chart with a part missing is never shown or reported as ready. After a restart, a handheld reports an edition only if that edition's whole page is in its folder, fetched with this key.
4. A page never goes back to a lower edition for the same key, however many handhelds share its folder.
5. A conductor gets the passengers of their own coaches only, and a stranger gets nothing.
6. The server never waits for a final chart when its own estimate says that the chart would then be late. Nor does a correction take a burst that, by that estimate, a missing chart ahead needs to be in time.
7. `outlook` gives a time, or says `coming`, only if by that estimate the final then reaches every conductor who still needs it before its station.
8. The server never counts on signal where no earlier trip found any.
9. Canceling a trip counts no track as dead. Nor does a restart of either end make good track dead, so long as the trip is heard beyond it afterward. If it isn't, `end` can't tell that from a dead zone.
10. How late a trip is ended makes no difference to the map that results.
11. A folder shows only the charts fetched with the key that it was last started with, so no other trip's chart is among them.
12. Restarting a handheld with the same key never costs it a chart, even with no signal. Nor does any run of starts with old or mistyped keys, once the right key is used again, even if any of those starts is killed partway.
13. Deleting `earlier` leaves no copy of its passengers' names in the folder, hidden or not.

## Other rules

### The map
- A cell is 500 m of the line. Its likely rate is the lower quartile of the last eight trips through it, in either direction. A trip counts once, however many handhelds it has.
- Plans count on half the lowest rate of a cell and its two neighbors.
- A dead zone is learned when a handheld reports a position from its far side. The lost rounds are spread evenly between the positions on either side, and rounds that were heard with no position count for nothing.
- The silence before a handheld's first accepted report is learned in the same way, from the first position that it was given since it started. Rounds that were challenged count for nothing. That silence teaches nothing if the server restarted during it.
- The silence that `end` counts begins beyond the furthest of the conductors' last positions. Each is kept to its cell, and outlasts a restart of either end and a new key.
- That silence takes its place among a cell's trips as of the trip's last accepted report, from any conductor, with or without a position. If the trip had measured the cell, and fewer than eight others had since, it's one more lost round of that measurement.
- Data from an older server may not say when a trip was last heard. Until it's heard again, such a trip counts as last heard at the upgrade.
- A reply counts only if it's heard before the next report. So a stretch where every reply takes over 2 s shows as dead, though charts still get through it.
- A measurement that can't be saved is logged and dropped, and charts still go out. A position that can't be saved is tried again at the next report that has one, and the time of a report at the next report.

### Waiting and sending
- A chart is due when the train reaches its boarding station.
- A station is left behind once the train is over 1 km past it. Without a position, none is. Among those that are, missing charts and corrections each go in the order of the stations.
- The forecast skips a late train's halts, and expects no delivery while it stands. It holds the train until a stop's departure time so long as that stop isn't left behind.
- The newest provisional chart says when the final one is due. An overdue final is waited for until 30 s before the last point at which the provisional one could start.
- A handheld drops a position that's over 10 s old.
- A correction is never held back for the final chart.
- Whether a correction gives way is decided afresh at each report. That counts all the missing charts that aren't left behind, awaited or not, sized as for waiting. If all of them are awaited, the correction goes, since they have no use for that burst.
- A transfer that's under way is finished before a newer edition of that chart is sent, and isn't held back for the final chart. It may start over only after a restart of either end, or if an edition that it needs has been dropped.
- A transfer is under way once a report has shown a block of it. So a first burst that's lost, or still on its way, may be followed by a newer edition's.
- After a restore from a backup, a transfer of a higher edition than any that the server has is dropped.
- A whole chart replaces a correction if it takes fewer blocks, if the handheld's edition isn't among the last 32, or if a correction didn't fit its page. It takes a correction's turn, and `status` says `correcting` meanwhile.

### The outlook
- Room is worked out as it is for waiting, but for every published chart that isn't left behind and whose final the conductor lacks, at the full size of their part of its newest edition. That includes the origin's chart, though it has no entry.
- A final that's already published needs no time to react, and `final_due` plays no part.
- The forecast runs from the place and time of the conductor's last position, however old, even if their handheld has restarted since. That place decides what's left behind. Only the stretches that the train enters from now on count.
- Only reports made with the current key since the server started count. With no position, the forecast runs from the origin at its departure time. With no report, the conductor lacks every chart.
- If the room for an unpublished final runs out before the next whole second, it's `at_risk`, since the only time to give would be in the past.

### The office
- A trip is kept until it's ended or canceled. Its name can then be used again, with new keys.
- A chart is refused if any seat is in a coach with no conductor. Two conductors may share a coach.
- After the server restarts, `status` shows nothing for a conductor until their next report.
- A line that isn't a command gets `ERR unknown command` and closes the connection, so the lines after it don't run.

### The handheld
- A key that's missing or isn't 80 hex digits makes it exit with 2, before it touches the folder.
- A position is rounded to the meter. A line that isn't one is logged and ignored.
- A page lists its seats by coach, and then by number.
- If it can't save a chart, it gives only that reason, and exits with 1. So does one that's still running when another key takes its folder, at its next chart, which it doesn't save.
- One that fetches a lower edition than the folder's saves and prints nothing, but reports what it fetched. While two run with one key, they take turns with the server, so each is slower.

### The handheld's folder
- A file is a chart if it's named `TRIP.STATION.txt` and begins with a heading for that trip and station. A copy under another name is the conductor's own, and so is a symbolic link.
- Pages are checked when the handheld starts. One that can't be read then counts as missing, and the reason is logged.
- A page that has been altered or deleted, or has no receipt, is no edition, so any edition replaces it. If the page of a higher edition can't be read, the save fails.
- A start with another key fails if a file with a chart's name can't be read, or a receipt that it needs, or a page in `earlier` whose place it would take, or if `earlier` is a symbolic link.
- The folder changes keys only once every chart has been moved. Until then, the old key keeps those that are left.
- A chart that comes back replaces nothing. A file, link or folder of the conductor's with its name makes the start fail, and so does a page in `earlier` that can't be read. If the folder already has this key's chart of that name, that one is kept.
- Only a page that was intact when it was put away can come back. One that's found altered or deleted when its key returns isn't looked for again, and is replaced in `earlier` by the next page of its name.
- A start or a save with the folder's present key looks in `earlier` only if a change of keys was cut short.
