# Notes

## Open questions
None.

## Rules that must always hold
1. A transect's rates are what its surviving surveys would give if they had arrived in date order.
2. Once a retraction in either form has been answered `OK`, that survey leaves no trace in any rate,
   whenever its crossings arrive.
3. A crossing is measured to the nearest centimetre along its transect. One that's off either end is
   rejected with the distance by which it missed, and changes nothing.
4. A rate is in whole millimetres per year, with halves rounded away from zero.
5. What the server has confirmed is never lost, and sending it again never counts it twice. A crossing
   that already counts never gets `full`.
6. A researcher who is watching a transect always ends up with its current rates.
7. Only a coordinator can retract a survey or correct its date, and nobody can add to someone else's.
8. No new crossing counts if it's more than 20 m to one side, to the nearest centimetre, or dated
   before 1990.
9. A refused request changes nothing.
10. A period's `TREND` line is what a transect with only that period's surviving surveys would give,
    however late or retracted surveys arrive. Nothing dated outside the period affects it.
11. With no limits, a `TREND` line's count and both its rates are those of `RATES`.
12. A follower always ends up with the lines that `TRENDS` would give now.
13. A corrected survey counts in every rate just as if it had been sent with the right date.
14. A correction changes no distance, and no other survey.
15. The rates are the same whether a crossing arrives before or after its survey's correction.
16. No crowd of clients leaves the server unable to answer once they've gone.
17. However far behind a follower is, it's sent nothing if all that it has missed are crossings,
    retractions and corrections dated outside its period. A correction is outside if both its dates
    are. The one exception is for a follower who was behind when the server loaded its data again.

## Other rules
- The line protocol is the one that README.md defines.
- Positions are eastings and northings in metres, on one projected grid such as a UTM zone. Latitude
  and longitude aren't converted.
- The rates are the end-point rate and the linear regression rate. A year is 365.25 days.
- Surveys have no time of day, so of two on one date, neither is the later. Both count in the
  regression, and the end-point rate uses their mean.
- A crossing's offset is its distance from the transect's line, at right angles and on either side,
  rounded once to centimetres with halves away from zero. One over 2,000 cm gets `off_line`, which
  comes after `off_end`, and before `retracted` and the refusals that follow it.
- If a survey crosses a transect twice, the first distance stands, and a different one is refused. To
  correct a distance, retract the survey and send it under a new name.
- A survey's date is from 1990-01-01 to tomorrow in UTC. It's checked before the transect is looked up.
- Everyone signs in with a token. Anyone who has one may send their own surveys and read the rates.
  Only a coordinator may define a transect, retract a survey or correct its date. Anyone else gets
  `forbidden`, whether or not the survey is known.
- There's no quota per person, since the group knows everyone who has a token.
- `RETRACT` gets `no_such_survey` if the survey has never had a crossing accepted and isn't already
  retracted, and its name stays free. With `AHEAD`, it retracts the survey whether or not it has
  arrived. Repeating a retraction that succeeded answers `OK 0`, in either form.
- What was saved before `off_line`, `early_date` and `no_such_survey` existed still stands. If such a
  crossing is sent again, it gets the new refusal, but it counts until its survey is retracted.
- A transect can't be moved or removed, and a retraction can't be undone.
- A distance and a transect's length are both rounded to centimetres, with halves away from zero,
  before they're compared. So a miss is always at least 1 cm, and the ends themselves are accepted.
- A coordinate is at most 100,000 km either side of the grid's origin.
- A survey's date is set by its first accepted crossing, and only `REDATE` changes it. A crossing with
  any date that its survey has had is treated as if it had the current one.
- A saved survey from before 1990 can be corrected, but not to its old date, which gets `early_date`.
- A correction adds no crossing, so like a retraction it's accepted when a transect or memory is full.
- `HISTORY` lists surveys that share a date by walker and then by name.
- `TRENDS` and `FOLLOW` list transects in the order that `RATES` does. Their refusals, in order, are
  `syntax`, `bad_period` and `no_such_transect`. So a malformed name is `syntax` even if the period is
  backwards too.
- A connection has one watch. `WATCH` and `FOLLOW` each replace it, unless they're refused. With no
  names, they also cover transects that are defined later.
- Every rule for watchers applies to followers.
- A correction only sends a watcher or a follower the lines that it changes.
- A watcher who falls behind can be sent a line that it already has. That happens if a change to the
  line was undone meanwhile, if it missed both a correction and another change to that transect, or if
  it was behind when a full disk or memory made the server load its data again. It can also happen to a
  follower who has missed a change inside its period, on any transect.
- If a watcher's rates can't be read, it gets an `ERR` line and is disconnected, so it knows to
  reconnect.
- A full server may answer `full` where it would otherwise give another refusal. When it's the disk
  that's full, even a repeated retraction or correction gets `full`.
- When memory is short, long listings and long batches of news take turns. A client that still has no
  room after 30 to 90 seconds gets `ERR try_again` and is disconnected. A short one never waits.
- A client has 30 seconds to begin signing in. After that it's disconnected after 30 minutes of
  silence, unless it's watching.
- Any client, even a watcher, is disconnected if one of its lines takes over a minute to arrive, or if
  the server can't send it anything for a minute because it has stopped reading. When memory is short,
  one that stops reading a long listing only gets a few seconds.
- When memory is short, a client that stops partway through a line may get `ERR try_again` and be
  disconnected.
- Tokens and coordinators are read at startup, and the server won't start without a coordinator.
