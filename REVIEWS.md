# Reviews

## 2027-01-09, at a22ea7c

One bug, in the signal map. I found none in bringing charts back after a mistyped key.

### What I tried
All of it was on the built server and handheld. A scripted client stood in for the handheld on the longer rides.

- **Changing keys:** 3,660 random histories of starts with the right key and either two mistyped ones or yesterday's, with about 4,400 kills at file operations. The right key always got both charts back, and no name was on the wrong side of `earlier`. Also a linked folder, one folder inside another, pages copied back by hand, files cut short, pipes and odd file names.
- **Transfers:** five minutes of new editions over a link that lost a quarter of its datagrams, and delayed, reordered and repeated the rest, with restarts of both ends. Every page was exactly a published edition of the conductor's own coach, and the finals came.
- **The office:** a stranger, junk datagrams, repeats, two servers on one folder, names in several scripts, the years 0 and 9999, and editions up to 65,535.
- **The limits:** 10,000 km, 200 stops, 32 conductors who share every coach, 519 editions of 2,000 seats, and 10,000 trips. `status`, `outlook`, `end` and a restart each took under a second.

### Bug: a dead zone that begins at the origin is never learned
**Input.** Eight trips from km 0 to km 10 have full signal. Then it fails from km 0 to km 5. On each of eight more trips, the handheld is started at km 0, is given its position all the way, and is first heard just past km 5. Nothing is restarted, and each trip is ended. The next trip leaves ASH (km 0) at 08:48:13, and reaches BIRCH (km 4) four minutes later. BIRCH has a provisional chart of 150 seats.

**Right answer.** `map` gives 0 for km 0 to 5, and `outlook` has BIRCH `at_risk`. NOTES.md says that a dead zone is learned when a handheld reports a position from its far side, and README.md's only exception is a restart. If the handheld is heard at the platform first, the same trips do give 0 from km 0.5, and `at_risk`.

**What it did.** `map` still gave 2,048 bytes a second from km 0 to km 10. `outlook` gave BIRCH `open`, with a `publish_by` of 08:51:13, though no chart can reach that train before BIRCH. Twenty such trips on a longer line changed nothing either. Trips that run the other way do teach the map, so it lasts where they aren't tracked, or end short of that stretch.

### Gaps for the owner to decide
I saw each of these. They follow from the rules as written, but could hurt a user. The worst are first.

1. **`outlook` can say `coming` while the server sends other charts.** There's no signal from km 6 to km 20.5, and a handheld loses its position at km 4.6. Nine far stations get provisional charts of 500 seats, and the next station gets a one-seat final. `outlook` went by the last position, and said `coming` until km 5. The order of sending had no position, and spent the 70 s of signal on the far charts. The final never came.
2. **One station's frequent editions keep out a later station's final.** With a new provisional edition of BIRCH before each report, all 150 bursts went to BIRCH. CEDAR's one-seat final was `coming` at the start, and was never sent.
3. **A chart that can't arrive keeps out one that could.** At km 5, with signal to km 6, CEDAR's missing chart takes 37 bursts and BIRCH's final takes one. Every burst went to CEDAR, and neither came.
4. **A handheld that's left running reports charts that have been put away.** A second one was started on its folder with a mistyped key. The folder had no chart, but `status` said `ready` and `outlook` said `delivered`. With only finals, there's no next chart to make the first one exit.
5. **`end` leaves passengers' names in the server's files.** They were still in `data` afterward, and went at the next restart. The store's default is to erase them within a day.
6. **A change of keys deletes a few hidden files that aren't charts:** anything in `.receipts`, and a name such as `.partial-tree-of-site`. That matters only if the folder has other uses.

These known limits in README.md also happen as described, and each costs a chart or a file:
- Yesterday's key, then a mistyped one, then the right one left the folder with no chart.
- A final of 1,600 seats, awaited in place of a provisional chart of 10, left the conductor with neither.
- With three editions to each burst, a chart of 1,000 seats had still not come after 50 bursts. It takes 19.
- A fetched chart replaced the conductor's own file of that name.
- A page that was saved again with a byte-order mark stayed in view under another key.
- Deleting `earlier` after a failed change of keys left both pages in view, but with no receipts.
