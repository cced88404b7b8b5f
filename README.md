# Live Shoreline Rate Feed

This is a TCP server that tells a coastal monitoring group how fast its shoreline is moving.

A coordinator defines *transects*, which are fixed lines that run from the land out to sea. Volunteers
walk the beach with GPS units, and send a *crossing* wherever the wet-dry line meets a transect. One
walker's crossings from one walk are a *survey*. From those, the server keeps each transect's rates of
retreat or advance, and researchers can watch the rates change or follow the trend over a period.
Surveys may arrive in any order, and a coordinator can retract one or correct its date at any time.

SPEC.md is the brief, and NOTES.md has the rules that must always hold, and some finer points.

## Running it
These commands build the server and start it, with its data in the folder `data`.

    stet build
    TOKENS=cora:cora-example-token,ann:ann-example-token COORDINATORS=cora \
      tmp/main --listen 127.0.0.1:7000 --data data

`TOKENS` gives each person a name and a token, and `COORDINATORS` says which of them are
coordinators. Anyone who has a token may send their own surveys and read the rates.

## A first example
The examples on this page run in order on a fresh server. Each is a new connection, such as
`nc 127.0.0.1 7000` makes, and `>` marks what the client sends. First cora defines a transect that's
100 m long, and watches its rates.

    > AUTH cora-example-token
    OK cora
    > TRANSECT north-1 431200 5612000 431260 5612080
    OK
    > WATCH
    OK 1
    RATE north-1 0 - -

While she's connected, ann sends three crossings. Two are accepted, at 50 m and 56 m along the
transect, and the third is 5 m beyond its seaward end.

    > AUTH ann-example-token
    OK ann
    > CROSS spring-24 2024-04-01 north-1 431230 5612040
    OK 5000
    > CROSS spring-20 2020-04-01 north-1 431233.6 5612044.8
    OK 5600
    > CROSS spring-22 2022-04-01 north-1 431263 5612084
    ERR off_end seaward 500
    > RATES north-1
    OK 1
    RATE north-1 2 -1500 -1500

By then cora has been sent that last line too. The shoreline is retreating by 1,500 mm a year.

## The protocol
A request is one line of words, with spaces or tabs between them, and its reply begins with `OK` or
`ERR`. A listing is `OK n` and then n lines. A line that isn't a command gets `ERR unknown_command` and
closes the connection, and **so does a blank line.**

A name is 1 to 64 letters, digits, `-`, `_` or `.`, and a date is YYYY-MM-DD. A position is an easting
and a northing in metres, each a whole number of millimetres. A coordinate may have an exponent or end
in a point, so `400`, `4e2` and `400.` are the same, and so are `48` and `4.8e1`.

| Request | What it does | Reply |
|-|-|-|
| `AUTH token` | Signs in. It has to be the first line | `OK name` |
| `TRANSECT name e n e n` | Defines a transect, from its landward end to its seaward end. Coordinators only | `OK` |
| `CROSS survey date transect e n` | Records a crossing of the sender's survey, which counts at once | `OK centimetres`, from the landward end |
| `RETRACT walker/survey` | Retracts a survey for good, if it has had a crossing accepted or is already retracted. Coordinators only | `OK n`, the crossings withdrawn |
| `RETRACT walker/survey AHEAD` | The same, whether or not the survey has arrived | As for `RETRACT` |
| `REDATE walker/survey date` | Gives a survey that date, on all its transects at once. Coordinators only | `OK n`, the crossings whose date changed |
| `RATES [transect …]` | Lists those transects' rates, or all | `RATE transect surveys end-point regression` lines |
| `WATCH [transect …]` | The same, and then sends a `RATE` line, between replies, whenever one changes | As for `RATES` |
| `TRENDS from to [transect …]` | Lists those transects' trends over a period, or all. Both dates are included, and either may be `-`, for no limit | `TREND transect surveys first last end-point regression band verdict` lines |
| `FOLLOW from to [transect …]` | The same, and then sends a `TREND` line, between replies, whenever one changes | As for `TRENDS` |
| `HISTORY transect` | Lists its surviving surveys in date order, with the running rates | `SURVEY walker/survey date centimetres end-point regression` lines |

Rates are in millimetres a year, and negative for a retreat. The end-point rate is the slope from the
first date to the last, and the regression rate is the least-squares slope through all the surveys.
Both are `-` until there are surveys on two dates. A watcher who falls behind skips to the latest rates.
A connection has one watch, which `WATCH` and `FOLLOW` each replace. A client that sends a long backlog
has to read the replies as it goes.

However far behind a follower is, it's sent nothing if all that it has missed are crossings,
retractions and corrections dated outside its period. A correction is outside if both its dates are.
A follower who has also missed a change inside its period, on any transect, may be sent a line that it
already has. So may one who was behind when a full disk or memory made the server load its data again.

A survey's date is set by its first accepted crossing, and it has one distance on each transect.
A crossing may be up to 20 m to either side of its transect's line, measured at right angles and
rounded to whole centimetres. That limit can't catch a mix-up between transects that are closer
together than that.

A change is on disk before its `OK`. Any request is safe to repeat, so after `ERR try_again` or no
reply, send it again. But a repeated `REDATE` replaces any correction that was made in between. Every
other error means that nothing changed. Repeating a retraction that succeeded gets `OK 0`. A crossing
that already counts, or a transect that's already defined, gets its usual `OK` even when the disk or
memory is full.

| `ERR …` | Why |
|-|-|
| `off_end landward cm`, `off_end seaward cm` | The crossing is that far beyond that end |
| `off_line cm` | The crossing is that far to one side, which is over 2,000 cm |
| `retracted` | The survey has been retracted |
| `other_date date`, `already_crossed cm` | The survey has another date and has never had this one, or it has another distance on this transect |
| `early_date`, `future_date` | The date is before 1990-01-01, or after tomorrow in UTC |
| `no_such_transect`, `transect_fixed` | No transect has that name, or one already does and has other ends |
| `no_such_survey` | The survey has never had a crossing accepted, and isn't retracted. Check its name, and add `AHEAD` to a `RETRACT` if it's still to come |
| `bad_ends` | The ends are the same, or more than 10 km apart along either axis |
| `bad_period` | `from` is after `to` |
| `syntax`, `forbidden` | An argument is wrong, or the sender isn't a coordinator |
| `full` | There are 10,000 transects, the transect has 20,000 surveys, or the disk or memory is full |
| `unauthorized`, `unknown_command`, `too_long` | The sign-in failed, or the line is blank, isn't a command or is over 4,096 bytes. The connection closes |

## Correcting a date
A handheld with a wrong clock gives good positions under a wrong date. A coordinator can mend that for
anyone's survey, however long ago it was saved. Say that ann's survey from 2020 was really walked in
2016, so that the same retreat took twice as long.

    > AUTH cora-example-token
    OK cora
    > REDATE ann/spring-20 2016-04-01
    OK 1
    > RATES north-1
    OK 1
    RATE north-1 2 -750 -750

The survey keeps its name and its distances, and counts just as if it had been sent with that date.
The reply is `OK 0` if it already has it. It can be corrected again, or retracted. Watchers and
followers are sent the lines that change.

The refusals, in order, are `syntax`, `forbidden`, `early_date` or `future_date`, `retracted` and
`no_such_survey`. There's no `AHEAD` form.

The rest of the walker's backlog still counts. A crossing with any date that its survey has had is
treated as if it had the current one, and any other date gets `other_date`. But `early_date` and
`future_date` go by the date that was sent. Earlier versions didn't save the date that a correction
replaced, so for a correction that one of them made, that date still gets `other_date`.

## Trends and their bands
A bare rate doesn't say whether the shore is moving, since seasons and GPS noise give a rate too.
Here ann sends three older surveys, and asks for the trend since 2010.

    > AUTH ann-example-token
    OK ann
    > CROSS spring-08 2008-04-01 north-1 431237.8 5612050.4
    OK 6300
    > CROSS spring-12 2012-04-01 north-1 431236 5612048
    OK 6000
    > CROSS spring-18 2018-04-01 north-1 431232.4 5612043.2
    OK 5400
    > TRENDS 2010-01-01 - north-1
    OK 1
    TREND north-1 4 2012-04-01 2024-04-01 -833 -827 304 retreat

The transect has four surviving surveys in the period, from `first` to `last`, and the rates come from
those alone. The regression rate is -827 mm a year, give or take 304. A period's dates may be any real
ones, even in the future or before 1990. With no surveys, `first` and `last` are `-`.

The **band** is half the width of the regression rate's 95% confidence interval, in millimetres a
year. It's `-` until there are surveys on three dates. Then it's t × √(S / ((n − 2) × T)), rounded
once, with halves away from zero. Here n is the number of surveys, S is the sum of their squared
residuals in millimetres from the exact least-squares line, and T is the sum of their squared
distances in years from their mean date. t goes by the largest key that isn't above n − 2:

    1: 12.706   2: 4.303   3: 3.182   4: 2.776   5: 2.571   6: 2.447   7: 2.365   8: 2.306
    9: 2.262   10: 2.228  12: 2.179  15: 2.131  20: 2.086  30: 2.042  60: 2.000  120: 1.980

**The band treats surveys as independent, so it's too narrow when many fall in one season.** Ten
surveys of one winter's beach count as ten pieces of evidence, though they mostly repeat one.

| Verdict | When, going by the printed numbers |
|-|-|
| `short` | There's no band, or `last` is under 730 days after `first`, so a season could look like a trend |
| `retreat` | Otherwise, if regression + band is below zero |
| `advance` | Otherwise, if regression − band is above zero |
| `unclear` | Otherwise |

A trend is worked out afresh from all of a transect's surveys, for each follower, and walkers wait
meanwhile. With 200 transects of 500 surveys, a retraction from all of them holds walkers up for about
0.1 s if there are 50 followers. With 20,000 surveys on each, that's about 5 s. A correction
can take about twice as long, since each trend is also worked out as it was before.

## Looking after a server
Make real tokens from 16 random bytes, written in hex. One with a space in it can't sign in. There's no
TLS, so on a public network put the server behind a tunnel.

Stop the server with SIGTERM. After a crash, start the same build again before you upgrade.

**Only copy or replace the data folder while the server is stopped.** A log that's cut short, as an
incomplete copy may be, opens without its last changes. And a folder that's replaced while it's in use
can lose a crossing that was confirmed.

### Memory
Every crossing is kept in memory, at 160 to 280 bytes each, or more if names are long. The limit is
`STET_MEMORY`, or else the container's or the machine's memory. New crossings and transects get
`ERR full` once the data, the next growth of its tables and the longest listing would need more than
five eighths of that, less 2 MB. The listing counts as 624 bytes for each transect, or for each survey
of the busiest one if that's more, and at least 1.3 MB. So 128 MB holds about 460,000 crossings of
1,000 transects, with room for any listing if nobody else is asking for one.

Retractions and corrections are still accepted when memory is full. A retraction makes about as much
room as it would after a restart, for any transect. There are two cases in which memory can be fuller
than the server reckons, so that a long listing gets `ERR try_again`:
- The data was filled under a higher limit, or by an earlier version, which went up to 70%. Raise the
  limit, or retract some surveys.
- Memory was full of thousands of transects with under about 130 surveys each, and only some surveys
  were retracted. What that frees can be too scattered for a transect with thousands of surveys to use,
  so `ERR full` may come early too. A restart puts that right.

### Connections
The server takes one connection for each 512 KB of the memory limit, so 128 at 64 MB and 2,048 at 1 GB,
and at most about half of its limit on open files. Watchers count too. Beyond that, a new client takes
the place of one that hasn't begun to sign in, or else gets `ERR try_again` and is disconnected. Once
three quarters of the places are taken, one Internet address may only have half of them.

## What's proved
These rules are proved of the code that decides each request. **Getting a request to that code, and its
answer or refusal back to the client, is only tested.** So where a rule says "accepted", the request
still has to be read correctly, come from someone who may send it, and pass any check of its date. It
can also be refused because the disk or memory is full or failing.

The proofs trust Stet's libraries to check tokens, run commands one at a time and keep the log. They
assume that memory doesn't run out, and don't show that every request finishes.

**Rates**
- Two transects with the same surviving crossings have the same rates, whatever order those arrived in
  and whatever was retracted on the way.
- Each rate is its exact value from those crossings, rounded once to a whole millimetre a year, with
  halves away from zero.
- `RATES` and `WATCH` give each selected transect's own rates and number of surveys.
- `HISTORY` lists each surviving survey once, in date order, with the rates of the surveys so far. The
  last of those are the transect's current rates.

**Trends**
- `TRENDS` and `FOLLOW` give the count, dates, rates, band and verdict of just the surviving surveys in
  the period. Two transects with the same surveys in a period have the same trend for it, whatever
  order those arrived in, and whatever is dated outside it.
- A trend has a band just when its surveys are on three or more dates. The band is the exact value of
  its formula, rounded once. The table of t values is only tested.
- If a period has no limits, its trend's count and both its rates are those of `RATES`.

**Transects and crossings**
- Two different ends make a transect if they're within 10 km along both axes, and a crossing at either
  end isn't off it. A new name is accepted up to the quota, with the ends that were given. A transect
  is never moved or removed.
- A crossing's distance is its projection onto the transect, to the nearest centimetre. One that's off
  an end is refused, with which end it missed and by how much.
- A crossing's offset is its distance from the transect's line, to the nearest centimetre. One between
  the ends is refused with its offset if that's over 2,000 cm, so none is accepted from 20.005 m or
  more to one side.
- Any other crossing between the ends is accepted, unless its survey is retracted, has a date and has
  never had this one, already has another distance, or would exceed the transect's quota. A refusal
  gives the first of those that applies.
- No new crossing is accepted with a date before 1990. The date check passes just the dates from
  1990-01-01 to tomorrow. That a crossing with a later date is always refused is only tested.
- An accepted crossing counts once, and changes no other. A refused or repeated one changes nothing.
- A crossing or a definition is taken for a repeat just when it would be accepted and add nothing, and
  it then has the same answer. That a full server looks for a repeat is only tested.
- A survey has one date on all its transects, and none until one of its crossings is accepted.

**Retractions**
- No transect ever holds a crossing of a retracted survey, and a retraction is never undone.
- A retraction with `AHEAD` is always accepted. One without is refused just when the survey has no
  crossing and isn't retracted, and then nothing changes.
- A retraction says how many crossings it withdrew, and neither withdraws nor bars any other survey.
  No other request removes a crossing, and only a correction alters one.

**Corrections**
- A correction gives each of its survey's crossings the new date, and counts those that had another.
  It changes no distance and no other survey, and adds or removes no crossing. Rates and trends come
  from the crossings alone, so they're just as if the survey had been sent with that date.
- A crossing with any date that its survey has had counts under the current one. A correction adds its
  own date to those, and forgets none.
- A correction is refused just when its sender isn't a coordinator, its date isn't from 1990-01-01 to
  tomorrow, or its survey is retracted or has no crossing. A refusal gives the first of those that
  applies.
- A correction that's refused, or that gives a survey the date that it has, changes nothing.

**Watchers**
- One batch of news brings a watcher or a follower up to date on all that they watch, however many
  changes they've missed since the last batch. It's only tested that the server keeps their place
  between batches, and looks for news after each change.
- A follower's batch is empty if all that has happened since the last one is crossings, retractions and
  corrections dated outside its period, however many. A crossing goes by the date that it counts under.

**Memory**
- A long listing or batch of news is only sent once memory has been reserved for it. What counts as
  long, and whether the amount reserved is about right, are only tested.
- The check that keeps room for listings never refuses a retraction, a correction or a repeat. That it
  refuses everything else in time is only tested.

**Snapshots**
- A snapshot is the copy of all the data that a restart begins from. Restoring one never crashes the
  server, and gives the same transects, crossings, rates, retractions, and current and earlier survey
  dates that were saved. It hides no change from a watcher or a follower. Writing it to disk,
  reading it back and counting its memory are only tested, and so is the order of the transects.

**Permissions**
- A connection is only served once its token has been accepted, and as that token's owner.
- Only a listed coordinator can define a transect, retract a survey or correct its date.
- Nobody can add a crossing to someone else's survey.

## What's only tested
The tests check each of these, but no proof covers them.
- Reading requests and keeping the names in them, passing them and their answers or refusals along,
  and writing and sending replies.
- The timeouts, the settings, and that the date check is given today's date.
- That data which earlier versions saved at a clean stop opens unchanged, even with crossings that
  would now be refused.
- That confirmed changes survive crashes and disk faults, and that concurrent requests match some
  sequential order.
- That a connected watcher or follower ends up with the current lines, or else is disconnected.
- That changes outside a follower's period still send it nothing if it has also missed a new transect,
  or if the server loaded its data again while it was up to date.
- That a watcher or a follower who is up to date is sent nothing for a correction that leaves its line
  as it was.
- That no crowd leaves the server unable to answer, that a lone listing comes when memory is full, and
  that retractions make room.
- That with 200 transects of 500 surveys, `TRENDS` takes under a second, and 50 followers don't hold up
  a walker for that long.

The tests compare the whole server's replies and pushes with a plain model. They also run the built
program at each quota, with its memory full, with more clients than it takes, and with a crowd of
readers and a slow disk, and they run this page's examples. None of them sets off the limit on wrong
tokens. `stet prove` checks the proofs, and `stet test --scripts` runs all the tests.

## What's checked at run time
Names, coordinates and distances are checked against their limits as they're read, from a client or
from disk. The server stops if a snapshot's transects or crossings conflict, or exceed a quota.
