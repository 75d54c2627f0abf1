# Charts Before the Dead Zone

A UDP server that learns where a railway line has signal, and sends each conductor's seating charts before the last usable stretch ends. A small handheld program comes with it.

Every two seconds, a handheld reports its distance along the line and acknowledges the blocks that it got. From those reports the server keeps a likely delivery rate for each 500 m. It then works backward from each station, to find the last point at which that station's chart could start and still be in time. If the final chart is due before that point, it waits. If not, it sends the provisional chart now, and corrections afterward. Stations are served in their order, but a correction gives way when a later station's missing chart has no signal to spare.

## Running it

    stet build -o tmp/charts
    stet build src/handheld/main.stet -o tmp/handheld
    OFFICE_TOKENS=office:0123456789abcdef0123456789abcdef tmp/charts --listen 127.0.0.1:7400

Choose a random token of your own. The server keeps its data in `data`, or in the folder given by `--data`. One server looks after one line. Nothing is encrypted, so run it on a private network.

The charting office connects to the same port over TCP. From another terminal, in bash:

    exec 3<> /dev/tcp/127.0.0.1/7400
    ask() { echo "$1" >&3; read -r reply <&3; echo "$reply"; }
    ask 'auth 0123456789abcdef0123456789abcdef'
    ask 'trip {"name":"T1","stops":[{"station":"ASH","km":0,"arrives":"2027-03-01T09:00:00Z"},{"station":"BIRCH","km":42.5,"arrives":"2027-03-01T09:40:00Z"}],"conductors":[{"name":"ann","coaches":["A"]}]}'
    ask 'chart {"trip":"T1","station":"BIRCH","edition":1,"status":"provisional","final_due":"2027-03-01T09:30:00Z","seats":[{"coach":"A","seat":7,"name":"Asha Rao","to":"ELM"}]}'
    export HANDHELD_KEY=$(ask 'key T1 ann' | cut -c4-)
    echo 1.25 | tmp/handheld --server 127.0.0.1:7400 --charts tmp/received

The handheld reads positions from its input, in kilometers, and runs until it's stopped. This server knows nothing of the line yet, so it doesn't wait, and `tmp/received/T1.BIRCH.txt` soon has:

    PROVISIONAL chart for BIRCH, trip T1, edition 1 (corrections to follow)
    A 7	Asha Rao	to ELM

## The handheld's folder

A folder serves one key at a time, and a handheld learns of a new trip only by being started with its key. Until then, it still shows the last trip's charts.

Started with the same key, the handheld carries on with the editions that it has saved. It fetches none of them again, and gets their corrections as usual. A chart whose page has since been deleted or altered counts as missing, and is fetched whole.

Started with any other key, even a new one for the same trip, it first moves them into the subfolder `earlier`, replacing any of the same name there. If the folder has had that key before, it then moves that key's charts back from `earlier`, and carries on with them. That needs no signal, and is done before its first report. Files that aren't charts stay put. If it can't move a chart, either way, it says why and exits with 1, and the next start finishes the job.

The hidden file `.key-fingerprint` has a hash of the folder's key, and never its secret. Without that file, the charts count as another key's. The hidden subfolder `.receipts` has a copy of each chart, passengers included, to check its page against. A page without one is fetched again. When a page is put away, its receipt goes into `earlier/.receipts`, so **to be rid of old passengers' names, delete the whole of `earlier`,** and not just its pages. The hidden file `.changing-keys` is there while a change of keys is unfinished.

### If you mistyped your key

Your charts have gone from the folder, but they're safe in `earlier`. **Stop the handheld, and start it again with the right key.** They come back at once, with or without signal, and get their corrections as usual.

- Don't edit or delete anything in `earlier` first. A page that has been altered stays there, and that chart has to be fetched again, which needs signal.
- If the handheld stops and names a file that's in the way, move that file and start it again.
- If it's switched off partway, or you mistype the key again, just start it once more with the right key.

## The office's commands

Each is one line, and is answered by one line that begins with `OK` or `ERR`. An `OK` means that the change is on disk. It's safe to send a trip or a chart twice.

| Command | What it does |
|-|-|
| `auth TOKEN` | Signs in. This has to come first. |
| `trip JSON` | Adds a trip, which may run either way along the line. A stop may also have `departs`. |
| `chart JSON` | Publishes a whole edition of a station's chart. Its `status` is `provisional`, with a `final_due`, or `final`, without one. The server works out the corrections. |
| `key TRIP CONDUCTOR` | Returns a new key for that conductor's handheld, and revokes the last one. |
| `status TRIP` | Shows each conductor's last report, and the edition that they have for each station. Its state is `unpublished`, `waiting`, `sending`, `correcting` or `ready`. |
| `outlook TRIP` | Shows how late each station's final chart may be published, and which won't be in time. See below. |
| `map` | Shows the likely delivery rates along the line. |
| `end TRIP` | Deletes the trip, its charts and its keys. What it taught the map is kept, and the rest of its route, beyond where it was last heard, counts as dead. |
| `cancel TRIP` | Does the same for a trip that didn't run, or was cut short, but counts none of its route as dead. |

The limits are 10,000 km, 10,000 trips that haven't been ended or canceled, 200 stops and 32 conductors in a trip, 32 coaches for a conductor, 2,000 seats in a chart, and 1 MiB in a line. Names have up to 24 letters, digits, dashes or underscores, and a passenger's has up to 100 bytes.

### The outlook

`outlook T1` has an entry for each stop after the origin, in order:

    OK [{"station":"BIRCH","state":"open","publish_by":"2027-03-01T09:04:30Z"},{"station":"CEDAR","state":"at_risk","conductors":["bo"]}]

The state is the first of these that applies. From the third on, only the conductors who lack that final and haven't left its station behind count.

| State | What it means |
|-|-|
| `delivered` | Every conductor's last report has the final chart. |
| `passed` | All who lack it have left the station behind. |
| `unpublished` | The station has no chart yet. |
| `at_risk` | There's no room for the final, even if it's published now, for those named in `conductors`. |
| `coming` | The final is published, and there's room for it. |
| `open` | There's room for the final if it's published by `publish_by`, which is never in the past. |

**The times are estimates.** They come from the signal map, the timetable and each conductor's last position, and take a final to be as large as the newest provisional chart. They leave room for the other published charts, so they can all be used at once, but they move as the train does and as more is published. Asking changes nothing.

## The handhelds' protocol

[share/wire.stet](share/wire.stet) defines the datagrams, which are all signed with the conductor's key. The first report from any address gets a small challenge. After that, each report gets a burst of up to eight blocks of 512 bytes, and the next report asks for those that are still missing. A report names only one transfer, and the server remembers any that another station's chart has interrupted. In each 500 m, bursts are padded to their full size until one is heard, to measure the signal. With good signal that costs about 10 KB a kilometer. While replies are arriving late, nothing is padded, and each burst waits until the one before it is through.

## Known limits

- **The newest edition is the one sent, however much it has grown.** On weak signal, a final chart that's far larger than its provisional one can leave the conductor with no chart at the station.
- **The outlook doesn't count a provisional chart that's still being sent,** though that's finished before its final. On weak signal, with a train that's faster than its timetable or a final that's much smaller, a final that's `coming` can be late.
- **Only the last 32 editions are kept.** A transfer starts over if its edition is dropped, so a large chart may never come while editions are very frequent and the signal is weak. A correction that's under way also starts over, as a whole chart, if the edition that it corrects is dropped.
- **A silence during which either end restarted teaches the map nothing, except through `end`.** If that happens on every trip, the map keeps signal that's gone.
- **A chart that's fetched replaces any file of its name,** without warning. A link or a folder of that name makes the handheld exit. A chart whose first line has been edited may count as the conductor's own file, and so stay in view on the next trip.
- **`earlier` has one page of each name.** If two keys have charts of the same name, a start with a third leaves only the later key's to bring back. So yesterday's key, and then a mistyped one, can cost today's charts. Charts that were put away before there were receipts in `earlier` don't come back either.
- **Deleting `earlier` while a change of keys is unfinished** can take the receipts of pages that are still in the folder. Those then count as missing.
- **Whoever has a key is believed.** Reports aren't limited, and one false position can count the whole line as dead for that trip.

## What's proved, and what's tested

The proofs are about calls that return, and take Stet's libraries on trust. None of them crosses the network: that a datagram opens as the message that was sealed is only tested.

### A provisional chart is labeled
- **Proved:** A page begins with PROVISIONAL or FINAL, as its label says. Each chart or correction that the server sends has the label of the edition that it was cut from, and the handheld saves the page of just the chart that it received.
- **Only tested:** Reading the label and the seats from the office's command, and saving them as that edition. The rest of the heading.

### Corrections fit their edition
- **Proved:** The server makes a correction only for the edition that the handheld reported. A chart with that edition's trip, station, number and status accepts it, and no other does. The result is exactly the newer edition.
- **Only tested:** Choosing between a correction and a whole chart, and keeping the last 32 editions.

### No waiting into lateness
- **Proved:** The server waits only if the chart, and each later station's missing chart, fits between the time that the final is due and its own station. It does wait whenever there's room, unless that chart's transfer has begun. It allows 30 s to react, and room for the earlier stations that are still ahead. Each chart is counted in whole bursts, at the size of that conductor's part.
- **Proved of the order:** Stations that aren't left behind are served in their order, skipping awaited charts, except that a correction goes before a later missing chart exactly when every later missing chart would still fit after that burst. So by the estimate, a correction never takes a burst that a missing chart ahead needs. Stations that are left behind go last, missing charts first. Some blocks are chosen whenever there's such a chart and the handheld asks. A transfer that the server knows to have begun gets only the blocks that it was last said to lack, so long as the editions that are kept still give that same transfer. Each report's transfer is remembered until a report has that edition or a newer one, or names another transfer for that station.
- **Proved of the forecast:** It covers the way ahead with no gap or overlap, in either direction, at the timetable's pace and leaving no stop early, even from up to 1 km past it. A station counts only on the track between the train and itself, at no more than half of each cell's rate. With no position, it expects nothing.
- **Only tested:** Telling which stations are left behind. That a session keeps its unfinished transfers until the handheld restarts, and that the same editions always give the same transfer. That bursts are full and do go out, even on a slow link, and that the estimate is good enough for them to be in time. Generated trips try that on patchy lines, with three charts of different sizes, in both directions, with halts and delays, at 60% to 200% of the timetable's pace. A few whole journeys try it with the real programs.

An estimate can be wrong. If signal fails where earlier trips had it, the train far outruns its timetable, or the final chart is much larger than the provisional one, a chart that was waited for can still be late.

### The outlook's times have room
- **Proved:** If the outlook gives a time or says `coming`, then by the estimate that final fits before its station for every conductor who needs it, starting 30 s after that time, or from now if it's `coming`. So do the later stations' finals that follow it, and they all fit after the earlier stations'. Each is counted in whole bursts, at the size of that conductor's part of its newest edition. A time is the last whole second that has room, and is never in the past. A station's state is the worst of its conductors', and it's `at_risk` only if one of them has no room, or none that lasts to a whole second. The forecast runs from the last position that was admitted, or else from the origin.
- **Only tested:** Finding each conductor's reports by their current key, telling `delivered`, `passed` and `unpublished` apart, the names in `conductors`, and writing the reply. That asking changes nothing. That finals published by those times do arrive, which the generated trips try.

### No partial chart is ready
- **Proved:** A handheld's chart changes only when every block of one transfer has come, and only to a newer edition. The last block of a transfer that it has a use for does give the chart that was sent. Its reports name exactly the charts that it started with or has completed since, and each is saved before a report names it. A page has a line for every seat of its chart, and no others. `status` says `ready` exactly when the handheld reported a complete edition and none is newer, and calls it final only if it is.
- **Checked at run time:** Each transfer's SHA-256.
- **Only tested:** The wording of a seat's line, the order of the lines, and the file's name. Finding each conductor's last report for `status`, and writing the reply. That lost blocks are asked for until they come.

### A restart carries on from whole pages only
- **Proved:** A handheld starts with a chart only if the page in its folder is exactly that chart's, and the chart's receipt has a checksum made with this key's fingerprint. Each chart's receipt is saved before its page, for the stop that it was sent for, and older ones are removed only afterward.
- **Only tested:** That every intact chart is found, even after a crash or a power failure in the middle of a save. Writing and removing the receipts, and that a damaged one or another key's has the wrong checksum.

### No faith in unknown signal
- **Proved:** A reply that a handheld heard is credited only to the cell that it reported from. A cell's history gains an answer only from a measurement that has one, and its rate is 0 without one. A forecast gives a cell no rate but its own saved one, and expects nothing of a cell that has none. Canceling a trip records no measurement, and deleting it leaves every cell as it was.
- **Only tested:** That the map learns at all, or notices signal that's gone, since these proofs only rule out signal that was never found. Passing the measurements to the store, how large a rate is, and where the lost rounds are counted. That `end` goes by each conductor's last position, even after a restart or a new key.

### Only your own passengers
- **Proved:** Every block is a piece of a chart or a correction that gives the conductor's own coaches in full, and names no seat in any other. A datagram goes only to the sender of a report that was signed with a saved key, and its blocks are those chosen for that key's conductor. Blocks are chosen only once the report is admitted, which takes the token for its address and, within one start of the handheld, a later round. Ending or canceling a trip deletes its keys and its charts, and no other trip's. No office command runs until a token has been accepted.
- **Only tested:** That a new key revokes the last one, and that a recorded report can't be replayed after the handheld restarts. That neither what a conductor is sent nor when depends on who is in the other coaches.

### Only this key's charts
- **Proved:** No report is signed or sent until the folder has been opened for the key that signs it, and the same key checks every reply. Opening tries to put charts away only if the folder's record isn't that key's fingerprint, and records the key only after the move has succeeded. A chart is saved only in that folder, and only after its record has been found to be still that key's.
- **Only tested:** That different keys have different fingerprints, and that the secret is never written. Telling charts from other files, and the move itself, including crashes and power failures. That the lock keeps two handhelds apart.

### A mistyped key costs no chart
- **Proved:** A page is moved back only once the folder's record is this key's, and only if it was just found to be exactly the page of a receipt whose checksum was made with this key's fingerprint. It gets its own name, and replaces nothing. Its receipt leaves `earlier` only after it does. Each such receipt that was found is dealt with before the rest are removed, and is passed over only after a page was found not to match it. A start that finds a change of keys unfinished doesn't succeed until it has done all that.
- **Only tested:** That no chart is lost, since the proofs don't cover putting pages and receipts away, finding every receipt again, or two keys' pages changing places. The tests kill either start at each file operation, cut the power at each change, and fail the disk. That deleting `earlier` leaves none of its names, and that a start with the present key otherwise takes nothing from there.

### What's saved
Every change that the server makes is proved to keep these rules, which are also checked on each save. Rows that were saved before a rule was added aren't checked again.
- An edition is never edited, and is filed under its own label. A station's edition numbers rise, and stop at the final one.
- A trip is never edited, and its stops are in order of both place and time.
- A key is issued only for one of its trip's conductors, with that conductor's coaches.
- A cell's rate is the one that its history gives.

That a confirmed change survives a crash or a power failure is only tested.
