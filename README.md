# Charts Before the Dead Zone

A UDP server that learns where a railway line has signal, and sends each conductor's seating charts before the last usable stretch ends. A small handheld program comes with it.

Every two seconds, a handheld reports its distance along the line and acknowledges the blocks that it got. From those reports the server keeps a likely delivery rate for each 500 m. It then works backward from each station, to find the last point at which that station's chart could start and still be in time. If the final chart is due before that point, it waits. If not, it sends the provisional chart now, and corrections afterward.

## Running it

    stet build -o tmp/charts
    stet build src/handheld/main.stet -o tmp/handheld
    OFFICE_TOKENS=office:0123456789abcdef0123456789abcdef tmp/charts --listen 127.0.0.1:7400

Choose a random token of your own. The server keeps its data in `data`, or in the folder given by `--data`. One server looks after one line. Nothing is encrypted, so run it on a private network.

The charting office connects to the same port over TCP. From another terminal, in bash:

    exec 3<> /dev/tcp/127.0.0.1/7400
    ask() { echo "$1" >&3; read -r reply <&3; echo "$reply"; }
    ask 'auth 0123456789abcdef0123456789abcdef'
    ask 'trip {"name":"T1","stops":[{"station":"ASH","km":0,"arrives":"2027-03-01T09:00:00Z"},{"station":"BIRCH","km":42.5,"arrives":"2027-03-01T09:40:00Z"}],"conductors":[{"name":"ann","coaches":["A"]}]}'
    ask 'chart {"trip":"T1","station":"BIRCH","edition":1,"status":"provisional","final_due":"2027-03-01T09:30:00Z","seats":[{"coach":"A","seat":7,"name":"Asha Rao","to":"ELM"}]}'
    export HANDHELD_KEY=$(ask 'key T1 ann' | cut -c4-)
    echo 1.25 | tmp/handheld --server 127.0.0.1:7400 --charts tmp/received

The handheld reads positions from its input, in kilometers, and runs until it's stopped. This server knows nothing of the line yet, so it doesn't wait, and `tmp/received/T1.BIRCH.txt` soon has:

    PROVISIONAL chart for BIRCH, trip T1, edition 1 (corrections to follow)
    A 7	Asha Rao	to ELM

## The handheld's folder

A folder serves one key at a time, and a handheld learns of a new trip only by being started with its key. Until then, it still shows the last trip's charts.

Started with the same key, the handheld keeps its charts. Started with any other, even a new one for the same trip, it first moves them into the subfolder `earlier`, replacing any of the same name there. That needs no signal, and files that aren't charts stay put. If it can't move one, it says why and exits with 1, and the next start finishes the job.

The hidden file `.key-fingerprint` has a hash of the folder's key, and never its secret. Without that file, the charts count as another key's.

## The office's commands

Each is one line, and is answered by one line that begins with `OK` or `ERR`. An `OK` means that the change is on disk. It's safe to send a trip or a chart twice.

| Command | What it does |
|-|-|
| `auth TOKEN` | Signs in. This has to come first. |
| `trip JSON` | Adds a trip, which may run either way along the line. A stop may also have `departs`. |
| `chart JSON` | Publishes a whole edition of a station's chart. Its `status` is `provisional`, with a `final_due`, or `final`, without one. The server works out the corrections. |
| `key TRIP CONDUCTOR` | Returns a new key for that conductor's handheld, and revokes the last one. |
| `status TRIP` | Shows each conductor's last report, and the edition that they have for each station. Its state is `unpublished`, `waiting`, `sending`, `correcting` or `ready`. |
| `map` | Shows the likely delivery rates along the line. |
| `end TRIP` | Deletes the trip, its charts and its keys. What it taught the map is kept. |

The limits are 10,000 km, 10,000 trips that haven't been ended, 200 stops and 32 conductors in a trip, 32 coaches for a conductor, 2,000 seats in a chart, and 1 MiB in a line. Names have up to 24 letters, digits, dashes or underscores, and a passenger's has up to 100 bytes.

## The handhelds' protocol

[share/wire.stet](share/wire.stet) defines the datagrams, which are all signed with the conductor's key. The first report from any address gets a small challenge. After that, each report gets a burst of up to eight blocks of 512 bytes, and the next report asks for those that are still missing. Once in each 500 m, the burst is padded to its full size to measure the signal, which costs about 10 KB a kilometer.

## What's proved, and what's tested

| Rule | Proved | Only tested |
|-|-|-|
| A provisional chart is labeled | Its page begins with PROVISIONAL. Splitting a chart by coach or correcting it gives it the right label. | That the label gets from the office's command to the handheld's file |
| Corrections fit their edition | A correction is accepted by a chart with its base's trip, station, edition and status, and by no other. Applied to that base, it gives exactly the newer edition. | That the server picks the right base. That an edition is never edited is checked on every save. |
| No waiting into lateness | Given a forecast, the planner waits only if the chart, and each later station's missing chart, fits between the time that the final is due and its own station. It does wait whenever there's room, after 30 s to react and the earlier stations' charts. | Making the forecast, sizing the charts and acting on the decision, including whole journeys and generated lines with patchy signal |
| No partial chart is ready | A handheld's chart changes only when every block of one transfer has come, and only to a newer edition. Its reports name only those charts. | The office's status, and saving the file. Each transfer's SHA-256 is checked at run time. |
| No faith in unknown signal | A cell has a rate only if some trip got an answer there, and a stretch is expected to deliver only if its cell has a rate. | Measuring rates, saving them, and matching stretches to cells |
| Only your own passengers | A conductor's part of a chart has exactly the seats of the coaches that it's cut for. | That it's cut for the right conductor, and that forged, replayed and revoked reports get no chart |
| Only this key's charts | No report is sent until the folder has been opened for a key. That tries to move charts only if the folder was found not to be that key's, and records the key only after the move has succeeded. | Telling keys apart, telling charts from other files, and the move itself, including crashes, power failures and two handhelds at once. That the secret is never written. |

An estimate can be wrong. If signal fails where earlier trips had it, a chart that was waited for can still be late.
