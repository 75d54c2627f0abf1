# Reviews

## 2027-01-09, at a22ea7c

One bug, in the signal map. I found none in bringing charts back after a mistyped key.

### What I tried
All of it was on the built server and handheld. A scripted client stood in for the handheld on the longer rides.

- **Changing keys:** 3,660 random histories of starts with the right key and either two mistyped ones or yesterday's, with about 4,400 kills at file operations. The right key always got both charts back, and no name was on the wrong side of `earlier`. Also a linked folder, one folder inside another, pages copied back by hand, files cut short, pipes and odd file names.
- **Transfers:** five minutes of new editions over a link that lost a quarter of its datagrams, and delayed, reordered and repeated the rest, with restarts of both ends. Every page was exactly a published edition of the conductor's own coach, and the finals came.
- **The office:** a stranger, junk datagrams, repeats, two servers on one folder, names in several scripts, the years 0 and 9999, and editions up to 65,535.
- **The limits:** 10,000 km, 200 stops, 32 conductors who share every coach, 519 editions of 2,000 seats, and 10,000 trips. `status`, `outlook`, `end` and a restart each took under a second.

### Bug: a dead zone that begins at the origin is never learned
**Input.** Eight trips from km 0 to km 10 have full signal. Then it fails from km 0 to km 5. On each of eight more trips, the handheld is started at km 0, is given its position all the way, and is first heard just past km 5. Nothing is restarted, and each trip is ended. The next trip leaves ASH (km 0) at 08:48:13, and reaches BIRCH (km 4) four minutes later. BIRCH has a provisional chart of 150 seats.

**Right answer.** `map` gives 0 for km 0 to 5, and `outlook` has BIRCH `at_risk`. NOTES.md says that a dead zone is learned when a handheld reports a position from its far side, and README.md's only exception is a restart. If the handheld is heard at the platform first, the same trips do give 0 from km 0.5, and `at_risk`.

**What it did.** `map` still gave 2,048 bytes a second from km 0 to km 10. `outlook` gave BIRCH `open`, with a `publish_by` of 08:51:13, though no chart can reach that train before BIRCH. Twenty such trips on a longer line changed nothing either. Trips that run the other way do teach the map, so it lasts where they aren't tracked, or end short of that stretch.

### Gaps for the owner to decide
I saw each of these. They follow from the rules as written, but could hurt a user. The worst are first.

1. **`outlook` can say `coming` while the server sends other charts.** There's no signal from km 6 to km 20.5, and a handheld loses its position at km 4.6. Nine far stations get provisional charts of 500 seats, and the next station gets a one-seat final. `outlook` went by the last position, and said `coming` until km 5. The order of sending had no position, and spent the 70 s of signal on the far charts. The final never came.
2. **One station's frequent editions keep out a later station's final.** With a new provisional edition of BIRCH before each report, all 150 bursts went to BIRCH. CEDAR's one-seat final was `coming` at the start, and was never sent.
3. **A chart that can't arrive keeps out one that could.** At km 5, with signal to km 6, CEDAR's missing chart takes 37 bursts and BIRCH's final takes one. Every burst went to CEDAR, and neither came.
4. **A handheld that's left running reports charts that have been put away.** A second one was started on its folder with a mistyped key. The folder had no chart, but `status` said `ready` and `outlook` said `delivered`. With only finals, there's no next chart to make the first one exit.
5. **`end` leaves passengers' names in the server's files.** They were still in `data` afterward, and went at the next restart. The store's default is to erase them within a day.
6. **A change of keys deletes a few hidden files that aren't charts:** anything in `.receipts`, and a name such as `.partial-tree-of-site`. That matters only if the folder has other uses.

These known limits in README.md also happen as described, and each costs a chart or a file:
- Yesterday's key, then a mistyped one, then the right one left the folder with no chart.
- A final of 1,600 seats, awaited in place of a provisional chart of 10, left the conductor with neither.
- With three editions to each burst, a chart of 1,000 seats had still not come after 50 bursts. It takes 19.
- A fetched chart replaced the conductor's own file of that name.
- A page that was saved again with a byte-order mark stayed in view under another key.
- Deleting `earlier` after a failed change of keys left both pages in view, but with no receipts.

## 2027-01-09, a second review, at 0eb99fb

Three bugs: one can lose a final chart, and two put false dead zones on the map. The code hasn't changed since the review above, so its bug and gaps still stand.

### What I tried
I looked where that review didn't, with the built server and handheld. A scripted client stood in for the handheld on rides and under load. Apart from what's listed further down, none of this went wrong.

- **Waiting on poor links:** 500 random lines, at 40 to 300 km/h in either direction, with links down to 350 bytes a second, small buffers, delay and up to 80% loss. Each was learned from four trips, and then ridden with an overdue final and with a published one. A chart came only in the second ride twice, both on maps with too little signal to wait on.
- **The handheld:** 1,039 changes of keys with a disk error or a full disk at one of the file calls. The right key always got both charts back. Also a network that goes down and comes back, IPv6, a host name, and two handhelds with one key.
- **The server's data:** 60 kills while publishing, a file that can't grow, a journal that's cut short, a restored copy, and an upgrade from b526812.
- **Callers at once:** about 1,100 uses of `end`, `cancel` and `key` in the middle of that trip's reports. A report took about 1 ms or less on a learned line of 9,289 km.
- **The office's text:** line breaks and repeated fields in JSON, deep nesting, CRLF, a line that's cut off, time zones, and invisible characters in names.
- **The map:** trips that are ended late, turn back or stop short of the line's end, and crews whose signal differs.

I didn't cut the power on the built programs.

### Bug 1: a final chart is replaced by an older provisional one
**Input.** BIRCH has provisional edition 1, of 600 seats, and a handheld is fetching it on full signal. About five seconds in, final edition 2 is published, with 100 seats, and the conductor starts the handheld again, with the same key and folder, while the first is still running. The signal ends a few seconds after both have saved a page.

**Right answer.** Once `T1.BIRCH.txt` is the final, it stays so. README.md says that a handheld's chart changes only to a newer edition, and that the lock keeps two handhelds apart. NOTES.md's rule 8 says that a restart with the same key never costs a chart.

**What it did.** The second handheld saved the final. The first then saved edition 1 over it, and the final's receipt was gone too. That happened in all of eight tries. In four, the signal ended before a correction came. The folder then had only the provisional chart, while `status` gave `ready` with `{"final":2}` and `outlook` gave `delivered`. Neither handheld complained. It takes a final that's quicker to fetch than what's left of the older transfer.

### Bug 2: a trip that's ended late outvotes the newer trips
**Input.** Eight trips from km 0 to km 10 have full signal. During an outage, two more fall silent at km 2. The signal is mended, and eight more trips have all of it, and are ended. The office then ends the two old trips, as it might at the close of the day.

**Right answer.** `map` gives 2,048 bytes a second up to km 10. NOTES.md says that a rate comes from the last eight trips through a cell, and all of those had full signal. That's the answer if the two are ended at once.

**What it did.** `map` went from 2,048 to 0 for km 2 to 10, and stayed so until seven more trips had run. The next trip's `publish_by` for km 10 came eight minutes earlier.

It needs no outage. I left two trips' handhelds running on the ride back to the origin, with full signal both ways. Ended at once, they left the map at 1,950. Ended after eight more good trips, they made it 0 from km 0.5 to km 10.

### Bug 3: `end` counts track beyond the terminus as dead
**Input.** Eight through trips from km 0 to km 20 find signal from km 9.5 to km 11, and after km 18. Then two local trips run from km 0 to a terminus at km 10. Each is last heard at km 9.98, with full signal, and is ended.

**Right answer.** `map` still gives 2,048 from km 10 to km 10.5. `end` counts only the rest of a trip's route as dead, and none of that stretch is on the locals' route. Every train that ran there had full signal.

**What it did.** `map` gave 0 from km 10 to km 10.5. A through trip's chart of 150 seats for km 15 went from `open` to `at_risk`. It takes a terminus at a whole or half kilometer, and a trip that runs up the line.

### Gaps for the owner to decide
I saw each of these. The worst are first.

1. **After a restore from a backup, a correction can make a final that was never published.** The handheld had edition 2, and the server was put back to edition 1. It accepted a different edition 2 from the office, and then a final. The page said FINAL, but had one passenger too many and lacked another, and `status` said `ready`. The office has to use a number twice for this, but nothing warns against that after a restore.
2. **One conductor's dead zone is hidden by the rest of the crew.** On eight trips, one handheld of four had no signal from km 4 to km 11, as on another carrier. The map gave about 1,536 there. On the next trip the server waited for an overdue final, and that conductor reached km 10 with no chart.
3. **A route that's silent from end to end is never learned.** After sixteen such trips, eight each way, the map still gave 2,048. This is akin to the bug in the review above, but trips in the other direction don't help.
4. **One far chart that can't fit puts every station before it `at_risk`.** BIRCH's one-seat chart was `open` until CEDAR got one of 2,000 seats. The office then has no time for BIRCH, and can't tell which chart is the trouble.
5. **A handheld that's started on the inbound train makes stations `passed`.** An hour before departure from km 0, a report from km 25 did that to km 10 and km 20, in place of their times.
6. **The stretch where a trip is last heard is never measured.** With signal from km 9.5 to km 11 and none from there to the terminus, eight trips left km 10.5 to 11 off the map. Plans then count on none of that signal.
