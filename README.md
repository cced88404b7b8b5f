# Live Shoreline Rate Feed

A TCP server that takes walkers' GPS shoreline crossings, and keeps each transect's rates of retreat
or advance. Surveys may arrive in any order and be retracted at any time, and researchers can watch
the rates change. SPEC.md is the brief, and NOTES.md has the rules and the open questions.

## Running it

    stet build
    TOKENS=cora:cora-example-token,ann:ann-example-token COORDINATORS=cora \
      tmp/main --listen 127.0.0.1:7000 --data data

`TOKENS` gives each person a name and a token, and `COORDINATORS` says which of them are
coordinators. Make real tokens from 16 random bytes. There's no TLS, so on a public network put the
server behind a tunnel. Stop it with SIGTERM. After a crash, start the same build again before you
upgrade.

Here are two connections, such as `nc 127.0.0.1 7000` makes. `>` marks what the client sends.

    > AUTH cora-example-token
    OK cora
    > TRANSECT north-1 431200 5612000 431260 5612080
    OK
    > WATCH
    OK 1
    RATE north-1 0 - -

    > AUTH ann-example-token
    OK ann
    > CROSS spring-24 2024-04-01 north-1 431230 5612040
    OK 5000
    > CROSS spring-20 2020-04-01 north-1 431233.6 5612044.8
    OK 5600
    > CROSS spring-22 2022-04-01 north-1 431263 5612084
    ERR off_end seaward 500
    > RATES north-1
    OK 1
    RATE north-1 2 -1500 -1500

By then the first connection has been sent that last line too. The shoreline is retreating by
1,500 mm a year.

## The protocol
A request is one line of words, and its reply begins with `OK` or `ERR`. A listing is `OK n` and then
n lines. A name is 1 to 64 letters, digits, `-`, `_` or `.`, and a date is YYYY-MM-DD. A position is
an easting and a northing in metres, with up to three decimals.

| Request | What it does | Reply |
|-|-|-|
| `AUTH token` | Signs in. It has to be the first line | `OK name` |
| `TRANSECT name e n e n` | Defines a transect, from its landward end to its seaward end. Coordinators only | `OK` |
| `CROSS survey date transect e n` | Records a crossing of the sender's survey, which counts at once | `OK centimetres`, from the landward end |
| `RETRACT walker/survey` | Retracts a survey for good, even one that hasn't arrived. Coordinators only | `OK n`, the crossings withdrawn |
| `RATES [transect …]` | Lists those transects' rates, or all | `RATE transect surveys end-point regression` lines |
| `WATCH [transect …]` | The same, and then sends a `RATE` line, between replies, whenever one changes | As for `RATES` |
| `HISTORY transect` | Lists its surviving surveys in date order, with the running rates | `SURVEY walker/survey date centimetres end-point regression` lines |

Rates are in millimetres a year, and negative for a retreat. The end-point rate is the slope from the
first date to the last, and the regression rate is the least-squares slope through all the surveys.
Both are `-` until there are surveys on two dates. A watcher who falls behind skips to the latest rates.

A change is on disk before its `OK`. Any request is safe to repeat, so after `ERR try_again` or no
reply, send it again. Every other error means that nothing changed.

| `ERR …` | Why |
|-|-|
| `off_end landward cm`, `off_end seaward cm` | The crossing is that far beyond that end |
| `retracted` | The survey has been retracted |
| `other_date date`, `already_crossed cm` | The survey already has another date, or another distance on this transect |
| `future_date` | The date is after tomorrow in UTC |
| `no_such_transect`, `transect_fixed` | No transect has that name, or one already does and has other ends |
| `bad_ends` | The ends are the same, or more than 10 km apart along either axis |
| `syntax`, `forbidden` | An argument is wrong, or the sender isn't a coordinator |
| `full` | There are 10,000 transects, the transect has 20,000 surveys, or the disk or memory is full |
| `unauthorized`, `unknown_command`, `too_long` | The sign-in failed, or the line isn't a command or is over 4,096 bytes. The connection closes |

## What's proved
- Two transects with the same surviving crossings have the same rates, whatever order those arrived in
  and whatever was retracted on the way.
- Each rate is its exact value from those crossings, rounded once to a whole millimetre a year, with
  halves away from zero.
- No transect ever holds a crossing of a retracted survey. A retraction is never undone, and leaves
  every other survey's crossings as they were.
- A crossing's distance is its projection onto the transect, to the nearest centimetre. One that's
  off an end is rejected, with the difference between that distance and the end's.
- A crossing between the ends is accepted, unless its survey is retracted, already has another date
  or distance, or would exceed the transect's quota. It then counts once, and changes no other
  crossing. A rejected one changes none.
- A connection only submits a transect or a retraction if it's signed in as a coordinator, and only
  submits crossings under the name that it signed in with.

## What's only tested
Signing in, reading requests and writing replies, the future-date check, `HISTORY`, and that watchers
end up with the current rates. So are that confirmed changes survive crashes and disk faults, and that
concurrent requests match some sequential order. The tests compare the whole server with a plain
model, and run the built program at each quota.
