# Notes

## Open questions
SPEC.md leaves these open. Each says what the program does until the owner decides.

1. **What is the group's line protocol?** It wasn't given, so README.md defines one.
2. **Which coordinates do the handhelds send?** Eastings and northings in metres, on one projected
   grid such as a UTM zone. Latitude and longitude aren't converted.
3. **Which rates are meant?** The two that are usual for shorelines: the end-point rate and the
   linear regression rate. A year is 365.25 days.
4. **What about two surveys on one date?** Surveys have no time of day, so neither is the later one.
   Both count in the regression, and the end-point rate uses their mean.
5. **What about a crossing that's far to one side of its transect?** No tolerance is given, so it's
   measured at the nearest point on the transect's line, however far away that is. A crossing that
   names the wrong transect, or has lost a digit and is 5,000 km along the coast, can get `OK` and
   count in the rates. The alternative is to refuse one beyond some distance, such as 50 m.
6. **What if one survey crosses a transect twice?** The first distance stands, and a different one is
   refused. To correct a survey, retract it and send it under a new name.
7. **Which dates can a survey have?** One in the future would decide the end-point rate for years, so
   a date after tomorrow in UTC is refused. There's no earliest date, so a handheld whose clock has
   reset to 1970, or a year typed as 0026, skews both rates until that survey is retracted. The
   alternative is an earliest date, which would have to allow for any old records.
8. **Who may do what?** Everyone signs in with a token. Anyone who has one may send their own surveys
   and read the rates. Only a coordinator may define a transect or retract a survey.
9. **Should each person have a quota?** There's none, so anyone with a token, even a researcher, can
   use up a transect's 20,000 surveys, the memory, or all the connections. Their surveys then have to
   be retracted one at a time, and taking their token away needs a restart.
10. **What if a coordinator mistypes the survey to retract?** It may just not have arrived yet, so the
    answer is `OK 0`, and that name is barred for good. The survey that was meant still counts. The
    alternative is to refuse an unknown survey unless the request says that it's still to come.

## Rules that must always hold
1. A transect's rates are what its surviving surveys would give if they had arrived in date order.
2. A retracted survey leaves no trace in any rate, even if its crossings arrive after the retraction.
3. A crossing is measured to the nearest centimetre along its transect. One that's off either end is
   rejected with the distance by which it missed, and changes nothing.
4. A rate is in whole millimetres per year, with halves rounded away from zero.
5. What the server has confirmed is never lost, and sending it again never counts it twice.
6. A researcher who is watching a transect always ends up with its current rates.
7. Only a coordinator can retract a survey, and nobody can add to someone else's.

## Other rules
- A transect can't be moved or removed, and a retraction can't be undone.
- A distance and a transect's length are both rounded to centimetres, with halves away from zero,
  before they're compared. So a miss is always at least 1 cm, and the ends themselves are accepted.
- A coordinate is at most 100,000 km either side of the grid's origin.
- A survey's date is set by its first accepted crossing.
- `HISTORY` lists surveys that share a date by walker and then by name.
- A new `WATCH` replaces the connection's old one, unless it's refused. With no names, it also covers
  transects that are defined later.
- If a watcher's rates can't be read, it gets an `ERR` line and is disconnected, so it knows to
  reconnect.
- When memory is short, long listings and long batches of news take turns. A client that still has no
  room after 30 to 90 seconds gets `ERR try_again` and is disconnected. A short one never waits.
- A client has 30 seconds to begin signing in. After that it's disconnected after 30 minutes of
  silence, unless it's watching.
- Any client, even a watcher, is disconnected if one of its lines takes over a minute to arrive, or if
  the server can't send it anything for a minute because it has stopped reading. When memory is short,
  one that stops reading a long listing only gets a few seconds.
- Tokens and coordinators are read at startup, and the server won't start without a coordinator.
