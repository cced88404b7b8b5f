# Notes

## Open questions
None.

## Rules that must always hold
In these notes, a watcher is anyone who has sent `WATCH` or `FOLLOW`, and a follower is one of the
second kind.

1. A transect's rates are what its surviving surveys would give if they had arrived in date order. A
   corrected survey counts just as if it had been sent with the right date, whether its crossings
   arrive before or after the correction.
2. Once a retraction in either form has been answered `OK`, that survey leaves no trace in any rate,
   whenever its crossings arrive.
3. A correction changes no distance, and no other survey.
4. A crossing is measured to the nearest centimetre along its transect. One that's off either end is
   rejected with the distance by which it missed.
5. No new crossing counts if it's more than 20 m to one side, to the nearest centimetre, or dated
   before 1990.
6. A rate is in whole millimetres per year, with halves rounded away from zero.
7. A period's `TREND` line is what a transect with only that period's surviving surveys would give,
   however late or retracted surveys arrive. With no limits, its count and both its rates are those of
   `RATES`.
8. What the server has confirmed is never lost, and sending it again never counts it twice. A crossing
   that already counts never gets `full`.
9. A refused request changes nothing.
10. Only a coordinator can retract a survey or correct its date, and nobody can add to someone else's.
11. A watcher always ends up with the lines that `RATES` or `TRENDS` would give now.
12. However far behind a follower is, it's sent nothing if all that it has missed are crossings,
    retractions and corrections dated outside its period. A correction is outside if both its dates
    are. The one exception is for a follower who was behind when the server loaded its data again.
13. No crowd of clients leaves the server unable to answer once they've gone.

## Other rules
Neither SPEC.md nor README.md gives these.

**Measuring**
- Positions are on one projected grid, such as a UTM zone, and at most 100,000 km either side of its
  origin. Latitude and longitude aren't converted.
- A crossing's distance, its offset to one side and its transect's length are each rounded once to
  centimetres, with halves away from zero, before they're compared. So a miss is always at least 1 cm.
- A year is 365.25 days.
- Surveys have no time of day, so of two on one date, neither is the later. Both count in the
  regression, and the end-point rate uses their mean. `HISTORY` lists them by walker and then by name.
- The only way to correct a distance is to retract its survey, and send it under a new name.

**Refusals**
- A crossing's date is checked before its transect is looked up. `off_line` comes after `off_end`, and
  before `retracted` and the other refusals that depend on the survey.
- A `RETRACT` from anyone but a coordinator gets `forbidden`, whether or not the survey is known.
- The refusals of `TRENDS` and `FOLLOW`, in order, are `syntax`, `bad_period` and `no_such_transect`.
- Saved data can have crossings that are too far to one side, or from before 1990. Such a crossing
  counts until its survey is retracted, but gets `off_line` or `early_date` if it's sent again. A
  survey from before 1990 can be corrected, but not back to its old date.
- A full server may answer `full` where it would otherwise give another refusal. When it's the disk
  that's full, even a repeated retraction or correction gets `full`.
- There's no quota per person, since the group knows everyone who has a token.

**Listings and watchers**
- Transects are listed in the order that they were named, or else in the order that they were defined.
- A `WATCH` or a `FOLLOW` with no names also covers transects that are defined later. One that's
  refused leaves the connection's watch as it was.
- Any watcher who falls behind can be sent a line that it already has. That happens if a change to the
  line was undone meanwhile, if it missed both a correction and another change to that transect, or if
  it was behind when a full disk or memory made the server load its data again.
- If a watcher's lines can't be read, it gets an `ERR` line and is disconnected, so it knows to
  reconnect.

**Connections**
- Tokens and coordinators are read at startup, and the server won't start without a coordinator.
- A client has 30 seconds to begin signing in. After that it's disconnected after 30 minutes of
  silence, unless it's a watcher.
- Any client, even a watcher, is disconnected if one of its lines takes over a minute to arrive, or if
  the server can't send it anything for a minute because it has stopped reading.
- When memory is short, long listings and long batches of news take turns, and a short one never waits.
  A client that still has no room after 30 to 90 seconds gets `ERR try_again` and is disconnected. So
  may one that stops partway through a line. One that stops reading a long listing only gets a few
  seconds before it's disconnected.
