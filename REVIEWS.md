# Reviews

## 2027-01-07, of acfffe3
One small bug. No wrong rate, distance, trend or push was seen, and nobody could change what isn't
theirs.

### What was tried
All of it was on the built server.
- 45,000 random steps against a separate model in exact fractions, with restarts. They had ties,
  halves, the ends, the 20 m edge, the date limits, corrections and retractions. After each change,
  five watchers and followers had to get just the lines that it changed.
- Twelve writers at once, through SIGKILL, SIGTERM, and a disk that refused writes and then recovered.
- Odd numbers, dates, names and settings, half-closed clients, and lines that stall while news arrives.
- Data files that were cut short, altered or removed, a second server through a link, and a data
  folder that was replaced while in use.
- 5,000 watchers, 10,000 transects, and 200 transects of 20,000 surveys with 50 followers. There a
  walker waited 3 to 5 s after a retraction or a correction, which is within what README.md says.
- Full memory at 64, 128 and 256 MB, followed by listings, corrections, retractions and restarts.

### Bugs
**1. Once memory has been full, retractions make almost no room for other transects until a restart.**
- Input: start with `STET_MEMORY=128M`, and define t0 to t999 and u0 to u999, each as `0 0 100 0`. For
  i = 0, 1, …, send `CROSS s<i> <1990-01-01 + i days> t<k> 50 0` for every k, until `ERR full`. That
  took 512,081 crossings. Retract every survey, so that `RATES` shows none. Then survey u0 to u999 in
  the same way, under new names.
- Right answer: about 500,000 crossings are accepted again. README.md gives a crossing about 200
  bytes, and the server now has none. Retracting is a coordinator's only request for making room, as
  after a faulty handheld has flooded the server.
- What it did: `ERR full` after 9,025 crossings. After a restart it took 502,961 more. Nothing is lost,
  and the emptied transects can take new crossings, but nothing tells anyone that a restart would help.

### For the owner to decide
Each of these was seen. They look deliberate, or come from Stet's libraries, but could hurt a user.
1. **Should the rest of a corrected survey be accepted under its old date?** Ann sends one crossing
   dated 2006-05-01 and loses coverage, and a coordinator corrects the survey to 2025-12-15. The rest
   of her backlog then gets `other_date 2025-12-15`. Unless her handheld can change the date and
   resend, those crossings never count, and the coordinator isn't told.
2. **Should a repeat get `OK` when memory is full?** A crossing that already counts gets `ERR full` if
   it's sent again. A walker who missed the first reply would think that it wasn't saved. If they
   later send it under a new name, it counts twice.
3. **Should a long listing always fit?** With `STET_MEMORY=128M` and 10,000 transects filled until
   `ERR full`, a lone `TRENDS - -` got `ERR try_again` after 30 s. So did a `HISTORY` of 8,900 surveys
   at 64 MB. Both worked after a restart. NOTES.md allows this, but README.md says to send the request
   again, and where that was tried, on `TRENDS`, it didn't help.
4. **Should README.md warn about handling the data folder?** If a crashed server's log is then cut
   short, as by an incomplete copy, the server starts without the tail and only logs that. In one try,
   151 surveys were left of 299, and a retracted one counted again. And when the folder was replaced
   while the server ran, one more crossing got `OK` before it noticed. The new folder didn't have it.

## 2027-01-07, of d82933c
A second review of the same code, which looked where the first didn't. It found one bug, in which the
server stops answering until it's restarted. No confirmed change was lost, and no wrong rate was seen.

### What was tried
All of it was on the built server.
- Crowds of watchers, followers, idle members and strangers, with memory partly or wholly full.
- Five rounds of filling memory, correcting a date and restarting, by SIGKILL and SIGTERM in turn,
  with short names, the longest names, and a survey for each crossing. Also full memory together with
  a disk that refused writes and then recovered.
- Upgrades from the builds of 5a50cc6 and f7727ca, and going back to them, after a stop and a crash.
- Running out of connections, which the tests don't do. Signed-in clients carried on, strangers made
  way for a walker, and surplus members got `ERR try_again`. The limit on wrong tokens wasn't reached,
  since it doesn't apply to local addresses.
- Backlogs of up to 200,000 crossings, sent with and without reading the replies, and through SIGTERM.
- A backlog beside 500 idle watchers of 10,000 transects. A crossing took 36 ms, against 0.1 ms alone.
- The sign-in and slow-line timeouts on the real clock, a time zone 14 hours ahead, tokens that look
  like HTTP, coordinates with exponents or thousands of digits, and odd `--data` paths.

### Bugs
**1. With memory short and many watchers, one retraction stops the server answering until a restart.**
- Input: start with `STET_MEMORY=64M`, and define t0 to t339, each as `0 0 100 0`. For i = 0, 1, …,
  have ann send `CROSS s<i> <1990-01-01 + i days> t<k> 50 0` for every k, until `ERR full`. That took
  about 174,500 crossings. Connect 480 researchers one at a time, each of whom sends `WATCH` and reads
  the whole reply. Then have a coordinator send `RETRACT ann/s1`.
- Right answer: `OK 340`, and 340 `RATE` lines for each watcher. NOTES.md says that a retraction is
  accepted when memory is full, and that a watcher whose rates can't be read gets an `ERR` line. At
  worst some watchers are turned away like that, and the server carries on.
- What it did: nearly every watcher's connection was reset with no `ERR` line, and in five runs of six
  so was the coordinator's. In all six, the server then answered nobody, even after every client had
  gone. A new client could connect, but its `AUTH` got no reply. The run that was watched longest was
  still stuck after four minutes, and was logging `task stopped: Memory`. The process stays up, so
  nothing that waits for it to exit would restart it. SIGTERM worked, and after a restart the data was
  whole and included the retraction.
- Other sizes: at 64 MB it happened with 440 watchers, but not with 400. It happened with 980 at
  128 MB, and with 2,030 at 256 MB. It also happened once before memory was full, at 64 MB with
  102,000 crossings and 1,024 watchers. The server's own limit at 64 MB is 1,638 connections.

### For the owner to decide
These were seen too. They're allowed by NOTES.md, or come from Stet's libraries, but could hurt a user.
1. **Should the server admit fewer connections when memory is short?** At 64 MB with memory full,
   1,200 connections that never signed in were enough for a coordinator's `RETRACT` and all 20 watchers
   to be reset with no `ERR` line. With only 7,000 crossings, 750 watchers who each named 700 transects
   were admitted, and a retraction then reset half of them. Both times it recovered once they had gone.
2. **Should README.md say that a client has to read replies while it sends?** One that sent 200,000
   crossings before reading anything was cut off after a minute, with about 52,000 counted. Its send
   reported no error, and sending the backlog again in the same way added none. A backlog of 20,000
   was fine, and so was 200,000 from a client that read as it went.
