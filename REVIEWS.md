# Reviews

## 2027-01-07, of acfffe3
One small bug. No wrong rate, distance, trend or push was seen, and nobody could change what isn't
theirs.

### What was tried
All of it was on the built server.
- 45,000 random steps against a separate model in exact fractions, with restarts. They had ties,
  halves, the ends, the 20 m edge, the date limits, corrections and retractions. After each change,
  five watchers and followers had to get just the lines that it changed.
- Twelve writers at once, through SIGKILL, SIGTERM, and a disk that refused writes and then recovered.
- Odd numbers, dates, names and settings, half-closed clients, and lines that stall while news arrives.
- Data files that were cut short, altered or removed, a second server through a link, and a data
  folder that was replaced while in use.
- 5,000 watchers, 10,000 transects, and 200 transects of 20,000 surveys with 50 followers. There a
  walker waited 3 to 5 s after a retraction or a correction, which is within what README.md says.
- Full memory at 64, 128 and 256 MB, followed by listings, corrections, retractions and restarts.

### Bugs
**1. Once memory has been full, retractions make almost no room for other transects until a restart.**
- Input: start with `STET_MEMORY=128M`, and define t0 to t999 and u0 to u999, each as `0 0 100 0`. For
  i = 0, 1, …, send `CROSS s<i> <1990-01-01 + i days> t<k> 50 0` for every k, until `ERR full`. That
  took 512,081 crossings. Retract every survey, so that `RATES` shows none. Then survey u0 to u999 in
  the same way, under new names.
- Right answer: about 500,000 crossings are accepted again. README.md gives a crossing about 200
  bytes, and the server now has none. Retracting is a coordinator's only request for making room, as
  after a faulty handheld has flooded the server.
- What it did: `ERR full` after 9,025 crossings. After a restart it took 502,961 more. Nothing is lost,
  and the emptied transects can take new crossings, but nothing tells anyone that a restart would help.

### For the owner to decide
Each of these was seen. They look deliberate, or come from Stet's libraries, but could hurt a user.
1. **Should the rest of a corrected survey be accepted under its old date?** Ann sends one crossing
   dated 2006-05-01 and loses coverage, and a coordinator corrects the survey to 2025-12-15. The rest
   of her backlog then gets `other_date 2025-12-15`. Unless her handheld can change the date and
   resend, those crossings never count, and the coordinator isn't told.
2. **Should a repeat get `OK` when memory is full?** A crossing that already counts gets `ERR full` if
   it's sent again. A walker who missed the first reply would think that it wasn't saved. If they
   later send it under a new name, it counts twice.
3. **Should a long listing always fit?** With `STET_MEMORY=128M` and 10,000 transects filled until
   `ERR full`, a lone `TRENDS - -` got `ERR try_again` after 30 s. So did a `HISTORY` of 8,900 surveys
   at 64 MB. Both worked after a restart. NOTES.md allows this, but README.md says to send the request
   again, and where that was tried, on `TRENDS`, it didn't help.
4. **Should README.md warn about handling the data folder?** If a crashed server's log is then cut
   short, as by an incomplete copy, the server starts without the tail and only logs that. In one try,
   151 surveys were left of 299, and a retracted one counted again. And when the folder was replaced
   while the server ran, one more crossing got `OK` before it noticed. The new folder didn't have it.
