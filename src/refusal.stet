// Why a request was refused. A refused request changes nothing.
import time { DayNumber }
import ./geometry { Distance, Miss }

pub type Refusal =
  | unknown_command
  | unauthorized    // The first line wasn't AUTH with a valid token.
  | try_again       // The client has sent too many wrong tokens.
  | forbidden       // The client is signed in, but may not do that.
  | syntax          // An argument is missing, extra, malformed or out of range.
  | bad_ends        // A transect's ends are the same, or too far apart.
  | bad_period      // A period ends before it begins.
  | transect_fixed  // A transect already has that name, and other ends.
  | no_such_transect
  | no_such_survey
  | early_date
  | future_date
  | retracted
  | off_end(Miss)
  | off_line(centimetres: Int)  // The crossing is this far to one side of its transect.
  | other_date(DayNumber)       // The survey's earlier crossings have this date.
  | already_crossed(Distance)   // The survey has crossed the transect at this distance.
  | full                        // A quota has been reached, or the disk or memory is full.
  | memory_full                 // What's left of memory is kept for connections and listings.
