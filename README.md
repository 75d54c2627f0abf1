# Charts Before the Dead Zone

A train's conductors need a chart for each station, which lists who boards there and in which seat. The charting office finishes those charts late, and long stretches of track have no signal, so a chart that's sent when it's ready may never arrive.

This server gets each chart to the conductor before the signal runs out. It waits for the final chart when there's time to, and otherwise sends a provisional one and corrects it afterward. It also tells the office how late each final chart may be published. A small program for the conductor's handheld comes with it, and saves each chart as a page of text.

## Try it

Run these in bash, from this folder. They build both programs, start the server, and sign in to it as the office. The server logs that it has no data and no backup yet, which is fine here.

    stet build -o tmp/charts
    stet build src/handheld/main.stet -o tmp/handheld
    token=0123456789abcdef0123456789abcdef
    OFFICE_TOKENS=office:$token tmp/charts --listen 127.0.0.1:7400 --data tmp/data &
    server=$!
    sleep 2
    exec 3<> /dev/tcp/127.0.0.1/7400
    ask() { echo "$1" >&3; read -r reply <&3; echo "$reply"; }
    ask "auth $token"

Add a trip, and publish a provisional chart for BIRCH. Then start Ann's handheld with a key from the office. It reads the train's position from its input, in kilometers, and runs until it's stopped.

    ask 'trip {"name":"T1","stops":[{"station":"ASH","km":0,"arrives":"2027-03-01T09:00:00Z"},{"station":"BIRCH","km":42.5,"arrives":"2027-03-01T09:40:00Z"}],"conductors":[{"name":"ann","coaches":["A"]}]}'
    ask 'chart {"trip":"T1","station":"BIRCH","edition":1,"status":"provisional","final_due":"2027-03-01T09:30:00Z","seats":[{"coach":"A","seat":7,"name":"Asha Rao","to":"ELM"}]}'
    key=$(ask 'key T1 ann' | cut -c4-)
    echo 1.25 | HANDHELD_KEY=$key tmp/handheld --server 127.0.0.1:7400 --charts tmp/received &
    handheld=$!
    sleep 5
    cat tmp/received/T1.BIRCH.txt

This server knows of no signal further on, so it doesn't wait. The handheld prints the chart's heading once it has saved it, and Ann's page says:

    PROVISIONAL chart for BIRCH, trip T1, edition 1 (corrections to follow)
    A 7	Asha Rao	to ELM

Now publish the final chart, which has one more passenger.

    ask 'chart {"trip":"T1","station":"BIRCH","edition":2,"status":"final","seats":[{"coach":"A","seat":7,"name":"Asha Rao","to":"ELM"},{"coach":"A","seat":8,"name":"Bo Lind","to":"ELM"}]}'
    sleep 5
    cat tmp/received/T1.BIRCH.txt
    ask 'outlook T1'

The page has been corrected, and the office is told that the final has come:

    FINAL chart for BIRCH, trip T1, edition 2
    A 7	Asha Rao	to ELM
    A 8	Bo Lind	to ELM
    OK [{"station":"BIRCH","state":"delivered"}]

When the train has arrived, end the trip. Then stop both programs.

    ask 'end T1'
    kill $handheld $server

The server hangs up on an office that's idle for five minutes. If that happens, repeat the `exec` and `auth` lines.

## What you can rely on

*Proved* means that the compiler has checked a promise for every input. *Only tested* means that it held in the cases that the tests try. No proof crosses the network, and "in time" always means by the server's own estimate. [The details](#whats-proved-and-whats-only-tested) give every gap, and there are also [known limits](#known-limits).

| Promise | Proved? | The main part that's only tested |
|-|-|-|
| A provisional chart is labeled. | **Proved** | The server saves what the office published. |
| A correction fits its edition. | **Proved,** given a digest that's checked each time | Different seats give a different digest. |
| Waiting never makes a chart late. | **Proved** | The estimate is good enough. |
| Charts go in their stations' order. | **Proved** | The server can tell which stations are behind the train. |
| The outlook's times have room. | **Proved** | Finals that are published by then do arrive. |
| No partial chart is ready. | **Proved** | Lost blocks are asked for until they come. |
| A restart carries on from whole pages only. | **Proved** | Every intact page is found. |
| The server has no faith in unknown signal. | **Proved** | The map learns the right rates. |
| Conductors get only their own passengers. | **Proved** | A key goes to the conductor who was named. |
| What's saved keeps its rules. | **Proved** | A confirmed change survives a crash. |
| A page never goes back to a lower edition. | Partly | The higher edition is found. |
| A folder shows only this key's charts. | Partly | The other key's charts are all moved. |
| Wrong keys cost no chart. | Only tested | The charts are put away safely, and come back. |

## Running it for real

One server looks after one line. Handhelds reach it over UDP, and the office over TCP on the same port. Nothing is encrypted, so run it on a private network, and choose a random token of your own. The server keeps its data in the folder `data`, or in the one given by `--data`.

### Upgrading

**Upgrade the server and the handhelds together,** since their datagrams can change from one version to the next. **Back up the server's data first,** because an older server won't open newer data. To make a backup, stop the server and copy its data folder.

### After restoring from a backup

A restored server has forgotten the editions that were published since the backup, but handhelds may still have them. **Publish each station's chart again, with a higher number than any that it had before the restore.** If you aren't sure of the last number, leave a wide gap. Each handheld keeps its old page until it has the higher edition, and its page is then exactly that edition.

## The office's commands

Each command is one line, and is answered by one line that begins with `OK` or `ERR`. An `OK` means that the change is on disk. It's safe to send a trip or a chart twice.

| Command | What it does |
|-|-|
| `auth TOKEN` | Signs in. This has to come first. |
| `trip JSON` | Adds a trip, which may run either way along the line, and can't be edited afterward. A stop may also have `departs`. |
| `chart JSON` | Publishes a whole edition of a station's chart. Its `status` is `provisional`, with a `final_due`, or `final`, without one. The server works out the corrections. |
| `key TRIP CONDUCTOR` | Returns a new key for that conductor's handheld, and revokes the last one. |
| `status TRIP` | Shows each conductor's last report, and the edition that they have for each station. Its state is `unpublished`, `waiting`, `sending`, `correcting` or `ready`. |
| `outlook TRIP` | Shows how late each station's final chart may be published, and which won't be in time. |
| `map` | Shows the likely delivery rates along the line. |
| `end TRIP` | Deletes the trip, its charts and its keys. What it taught the map is kept, and the rest of its route, beyond where it was last heard, counts as dead. The map is then as if the trip had been ended when it was last heard. |
| `cancel TRIP` | Does the same for a trip that didn't run, or was cut short, but counts none of its route as dead. |

The office numbers a station's editions, from 1 to 65,535. The numbers have to rise, and may skip. No edition can follow a final one.

The limits are 10,000 km, 10,000 trips that haven't been ended or canceled, 200 stops and 32 conductors in a trip, 32 coaches for a conductor, 2,000 seats in a chart, and 1 MiB in a line. Names have up to 24 letters, digits, dashes or underscores, and a passenger's has up to 100 bytes.

### The outlook

`outlook T1` has an entry for each stop after the origin, in order:

    OK [{"station":"BIRCH","state":"open","publish_by":"2027-03-01T09:04:30Z"},{"station":"CEDAR","state":"at_risk","conductors":["bo"]}]

The state is the first of these that applies. From the third on, only the conductors who lack that final and haven't left its station behind count.

| State | What it means |
|-|-|
| `delivered` | Every conductor's last report has the final chart. |
| `passed` | All who lack it have left the station behind. |
| `unpublished` | The station has no chart yet. |
| `at_risk` | There's no room for the final, even if it's published now, for those named in `conductors`. |
| `coming` | The final is published, and there's room for it. |
| `open` | There's room for the final if it's published by `publish_by`, which is never in the past. |

**The times are estimates.** They come from the signal map, the timetable and each conductor's last position, and take a final to be as large as the newest provisional chart. They leave room for the other published charts, so they can all be used at once, but they move as the train does and as more is published. Asking changes nothing.

## The handheld's folder

A folder serves one key at a time, and a handheld learns of a new trip only by being started with its key. Until then, it still shows the last trip's charts.

If it's started with the same key, the handheld carries on with the editions that it has saved. It fetches none of them again, and gets their corrections as usual. A chart whose page has since been deleted or altered counts as missing, and is fetched whole. If an earlier start is still running, both carry on, and neither replaces a page with a lower edition.

If it's started with any other key, even a new one for the same trip, it first moves the charts into the subfolder `earlier`. If the folder has had that key before, however many keys ago, it then moves that key's charts back, and carries on with them. That needs no signal, and is done before its first report. Files that aren't charts stay put. If it can't move a chart, either way, it says why and exits with 1, and the next start finishes the job.

The folder also has some hidden files:
- `.key-fingerprint` has a hash of the folder's key, and never its secret. Without that file, the charts count as another key's.
- `.receipts` has a *receipt* for each page, which is a copy of its chart, passengers included. A page without one is fetched again.
- `earlier/.receipts` has the receipts of the pages that were put away, and any such page whose name another key's has taken. So **to be rid of old passengers' names, delete the whole of `earlier`,** and not just its pages.
- `.changing-keys` is there while a change of keys is unfinished.

### If you mistyped your key, or used an old one

Your charts have gone from the folder, but they're safe in `earlier`. **Stop the handheld, and start it again with the right key.** They come back at once, with or without signal, and get their corrections as usual.

- Don't edit or delete anything in `earlier` first. A page that has been altered stays there, and that chart has to be fetched again, which needs signal.
- If the handheld stops and names a file that's in the way, move that file and start it again.
- If it's switched off partway, or you use more wrong keys, just start it once more with the right key.

## How it works

Every two seconds, a handheld reports its distance along the line and acknowledges the blocks that it got. From those reports the server keeps a map, with a likely delivery rate for each 500 m.

The server works backward from each station, to find the last point at which that station's chart could start and still be in time. It takes the final chart to be as large as the newest provisional one. If the final is due before that point, it waits. If not, or if it has no position for the train, it sends the provisional chart now, and corrections afterward. Stations are served in their order, but a correction gives way when a later station's missing chart has no signal to spare. A station that the train has left behind still gets its chart, after the others.

[share/wire.stet](share/wire.stet) defines the datagrams, which are all signed with the conductor's key.
- The first report from any address gets a small challenge. Until one is accepted, a handheld's reports also give the first position that it had, so the map learns of the silence since.
- After that, each report gets a burst of up to eight blocks of 512 bytes, and the next report asks for those that are still missing. A report names only one transfer, and the server remembers any that another station's chart has interrupted.
- A correction has a digest of the page that it was made for, and a handheld with any other page asks for the whole chart.
- In each 500 m, bursts are padded to their full size until one is heard, to measure the signal. With good signal that costs about 10 KB a kilometer. While replies are arriving late, nothing is padded, and each burst waits until the one before it is through.

## Known limits

### Sending charts
- **The newest edition is the one sent, however much it has grown.** On weak signal, a final chart that's far larger than its provisional one can leave the conductor with no chart at the station.
- **Only the last 32 editions are kept.** A transfer starts over if its edition is dropped, so a large chart may never come while editions are very frequent and the signal is weak. A correction that's under way also starts over, as a whole chart, if the edition that it corrects is dropped.
- **One station's frequent editions can keep out a later station's final,** even one that's `coming`.
- **A missing chart that can't arrive in time still goes first.** It can use up the signal that an earlier station's correction needed, and then neither comes.
- **After a restore, an edition number that's used again may go unnoticed.** Until a number is published that's higher than the handheld's, it keeps the page that it has, and `status` and `outlook` go by the number alone. A final can't be followed, so one whose number is too low never reaches that handheld, unless the conductor is given a new key.

### The outlook and the status
- **The outlook doesn't count a provisional chart that's still being sent,** though that's finished before its final. On weak signal, with a train that's faster than its timetable or a final that's much smaller, a final that's `coming` can be late.
- **A final can be `coming` while the server sends other charts.** If a handheld loses its position, the outlook goes by the last one, but later stations' missing charts go ahead of any correction.
- **One far chart that can't fit puts every station before it `at_risk`,** and the outlook doesn't say which chart is the trouble.
- **A handheld that's started on the inbound train can make stations `passed`** before its own trip has left.
- **A running handheld reports charts that have left its folder,** as when another is started there with a wrong key. `status` still says `ready`, and `outlook` says `delivered`.

### The map
- **`end` can count the 500 m beyond a terminus as dead.** That happens when a trip runs up the line to a terminus at a whole or half kilometer, and is last heard short of it. It can put a through trip's chart `at_risk`.
- **The 500 m in which a trip is last heard isn't measured.** If every trip falls silent there, plans count on none of its signal.
- **A silence during which the server restarted teaches the map nothing, except through `end`.** If the handheld restarted, only the part from its first position after that counts. If this happens on every trip, the map keeps signal that's gone.
- **A trip that's never heard teaches the map nothing,** even when it's ended. So a route that's silent from end to end keeps the rates that it had.
- **The rest of a crew can hide one conductor's dead zone,** as when that handheld is on another carrier. The server may then wait, and leave that conductor with no chart.
- **Whoever has a key is believed.** Reports aren't limited, and one false position can count the whole line as dead for that trip.

### Files
- **Passengers' names can stay in the server's files for up to a day** after `end` or `cancel`.
- **A chart that's fetched replaces any file of its name,** without warning. A link or a folder of that name makes the handheld exit. A chart whose first line has been edited may count as the conductor's own file, and so stay in view on the next trip.
- **A change of keys deletes a few hidden files that aren't charts.** Those are anything in `.receipts`, and any file that's named like an unfinished save, such as `.partial-tree-of-site`.
- **`earlier` grows until it's deleted,** since it keeps every key's charts. Those that were put away before there were receipts in `earlier` don't come back.
- **Deleting `earlier` while a change of keys is unfinished** can take the receipts of pages that are still in the folder. Those then count as missing.

## What's proved, and what's only tested

`stet prove` checks the proofs, and `stet test --scripts` runs the tests. Some gaps apply to every promise:
- The proofs are about calls that return, and take Stet's libraries on trust.
- None of them crosses the network. It's only tested that a datagram opens as the message that was sealed.
- It's only tested that the server reads the office's commands, acts on the right one with what it says, and writes the right reply.
- "Fits" and "has room" mean by the server's estimate, which counts each conductor's part of a chart in whole bursts. If signal fails where earlier trips had it, the train far outruns its timetable, or the final chart is much larger than the provisional one, a chart can still be late.

### A provisional chart is labeled
- **Proved:** A page begins with PROVISIONAL or FINAL, as its edition's label says. The server sends each chart or correction with its edition's label, and the handheld saves no chart but one that it received.
- **Only tested:** The server saves what the office published as that edition. The rest of the heading is right.

### A correction fits its edition
- **Proved:** The server makes a correction only for the edition that the handheld reported. The chart that it was made from accepts it, and the result is exactly the conductor's part of the newer edition. One with another trip, station, number or status doesn't accept it.
- **Checked on every correction:** The handheld's page has the SHA-256 of the one that it was made for.
- **Only tested:** The same seats give the same digest, and other seats don't. A whole chart follows a correction that didn't fit, and a higher edition comes after any history of restores. The server chooses rightly between a correction and a whole chart, and keeps the last 32 editions.

### Waiting never makes a chart late
- **Proved:** The server waits for a final only if it fits between its due time and its station, and each later station's missing chart still fits too. That allows 30 s to react, and room for the earlier stations' missing charts. Whenever there's that much room it does wait, unless the chart's transfer has begun.
- **Proved of the estimate:** It runs from the train's position at the timetable's pace, and leaves no stop early. A station counts only on the track between the train and itself, at no more than half the map's rate. With no position, it expects nothing.
- **Only tested:** The estimate is given the present time, and is good enough for charts to arrive. Generated trips try that on patchy lines, in both directions, with halts and delays, at 60% to 200% of the timetable's pace. A few whole journeys try it with the real programs.

### Charts go in their stations' order
- **Proved:** The stations ahead are served in their order, skipping charts that are awaited. But a correction gives way to a later station's missing chart, unless every later missing chart would still fit after that burst. Stations that are left behind go last, missing charts first.
- **Proved of transfers:** Some blocks are chosen whenever there's a chart to send and the handheld asks. An interrupted transfer that the server remembers goes on with just the blocks that it lacks, so long as the server can still make the same transfer.
- **Only tested:** The server can tell which stations are left behind. It does remember a transfer until either end restarts, and can make it again. Bursts are full and do go out, even on a slow link.

### The outlook's times have room
- **Proved:** If the outlook gives a time or says `coming`, that final fits before its station for every conductor who needs it, along with the other stations' finals. A time is the last whole second that leaves that room and 30 s to react, and is never in the past. A station's state is the worst of its conductors', and it's `at_risk` only if one of them has no room. The estimate runs from the last position that was accepted, or else from the origin.
- **Not promised:** The server may spend that room on other charts, as the known limits say, so a final that's `coming` can miss its station.
- **Only tested:** Finals that are published by those times do arrive, on the generated trips. The outlook finds each conductor's reports, tells `delivered`, `passed` and `unpublished` apart, and puts the right names in `conductors`. Asking changes nothing.

### No partial chart is ready
- **Proved:** A handheld's chart changes only when every block of one transfer has come, and only to a newer edition. It's then the chart that was sent. The handheld reports just the charts that it started with or has completed since, and saves each before reporting it, unless it finds a higher edition in the folder. A page has a line for every seat of its chart, and no others.
- **Proved of `status`:** It says `ready` exactly when the handheld reported a complete edition and none is newer, and calls that edition final only if the server's edition of that number is. A page that's moved or deleted while the handheld runs is still `ready`.
- **Checked on every transfer:** Its blocks have the SHA-256 that the server gave.
- **Only tested:** A page's lines have the right wording and order, and its file has the right name. `status` finds each conductor's last report. Lost blocks are asked for until they come.

### A restart carries on from whole pages only
- **Proved:** A handheld starts with a chart only if its page exactly matches a receipt whose checksum is this key's. Each receipt is saved before its page, and older ones are removed only afterward.
- **Only tested:** Every intact chart is found, even after a crash or a power failure in the middle of a save. The right receipts are written and removed, and a damaged one or another key's has the wrong checksum.

### The server has no faith in unknown signal
- **Proved:** A 500 m stretch has a rate only if a handheld that reported from there heard a reply. The estimate expects nothing of a stretch with no rate. Canceling a trip leaves the map as it was.
- **Only tested:** The measurements reach the store, and the map learns the right rates from them. `end` goes by each conductor's last position, even after a restart or a new key, and gives the same map however late it's used. The map notices signal that's gone. That includes the track between a handheld's first position and where it's first heard, which generated departures try with restarts of either end.

### Conductors get only their own passengers
- **Proved:** A chart or a correction has all of the seats in its key's coaches, and none in any other. The server answers only a report that's signed with a current key, and only to its sender. It sends no part of a chart until that address has answered a challenge, and none for a repeated or older report from the same start of the handheld. No office command runs until a token has been accepted.
- **Proved of deleting a trip:** It takes that trip's keys and charts, and no other's. That's of the server's data, and not of its files, where names can stay for up to a day.
- **Only tested:** `key` gives a key for the conductor who was named, and revokes their last one. A recorded report can't be replayed after the handheld restarts. Neither what a conductor is sent nor when depends on who is in the other coaches.

### What's saved keeps its rules
- **Proved:** Every change that the server makes keeps these rules, which are also checked on each save. Rows that were saved before a rule was added aren't checked again.
  - An edition is never edited, and is filed under its own label. A station's edition numbers rise, and stop at the final one.
  - A trip is never edited, and its stops are in order of both place and time.
  - A key is issued only for one of its trip's conductors, with that conductor's coaches.
  - Each rate on the map is the one that its measurements give.
- **Only tested:** A confirmed change survives a crash or a power failure.

### A page never goes back to a lower edition
- **Proved:** A handheld writes a page only if it has just looked for a higher edition in the folder, and found none. Before it looks, it takes the folder's lock and finishes any change of keys that was cut short.
- **Only tested:** A higher edition is found whenever its page is intact, and the lock keeps other handhelds out meanwhile. Two handhelds with one key both carry on.

### A folder shows only this key's charts
- **Proved:** A handheld sends no report until its folder is recorded as its key's. It puts charts away only if the record was another key's or missing, and records its own only after that has succeeded. It saves a chart only in that folder, and only after checking that the record is still its key's.
- **Only tested:** Putting charts away moves every chart and nothing else, even with crashes and power failures. Different keys have different fingerprints, and the secret is never written. The lock keeps two handhelds apart.

### Wrong keys cost no chart
- **Only tested:** The charts are put away safely, and do come back, which is the promise itself. The tests kill a wrong start or the right one at each file operation, cut the power at each change, and fail the disk. They also draw runs of starts with four keys, any of which may be killed. Deleting `earlier` leaves none of its names, and an ordinary restart takes nothing from there.
- **Proved of the steps:** A page comes back only once the folder is this key's, and only if it exactly matches one of this key's receipts. It gets its own name, and replaces nothing. Its receipt follows only once the page is in the folder. A start doesn't succeed until it has tried every such receipt that it found.
