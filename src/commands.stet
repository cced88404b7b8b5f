// The commands that change the coast, and what each of them does. The log on disk is made of these.
import bytes { Bytes }
import time { DayNumber }
import ./coast { Coast, Crossing }
import ./geometry { Distance, Line }
import ./names { Name, SurveyId }
import ./period { Period }
import ./refusal { Refusal }
import ./totals { Point }

pub type Command =
  | define(transect: Name, line: Line)
  | record(Crossing)
  | retract_ahead(SurveyId)  // This works whether or not the survey has arrived.
  | retract_known(SurveyId)  // This refuses an unknown survey, whose name may be mistyped.
  | redate(survey: SurveyId, day: DayNumber)

// Logs on disk have the name that this case had when it was the only form.
pub Command is Bytes { retract_ahead as "retract" }

pub type Answer = defined | recorded(Distance) | retracted(crossings: Int) | redated(crossings: Int)

pub fn apply(edit coast: Coast, command: Command) -> Answer {
  // An answer means that the command took effect, and a refusal that nothing did.
  claim if fails { identical(coast, old coast) }
  claim match command {
    :define(name, line) => succeeds == (old coast).can_define(name, line)
      and (fails or (result is :defined and coast.line_of(name) == line))
    :record(crossing) => if (old coast).refusal_of(crossing) is some(reason) {
      fails Refusal(refusal) and refusal == reason
    } else {
      succeeds
        and result is :recorded(distance)
        and distance == coast.line_of(crossing.transect)?.along(crossing.position)
        and coast.point_at(crossing.transect, crossing.survey)
          == Point { day: (old coast).day_of(crossing), distance }
    }
    :retract_known(survey) if not (old coast).knows(survey) => fails Refusal(:no_such_survey)
    :retract_ahead(survey) | :retract_known(survey) => succeeds
      and coast.has_retracted(survey)
      and result is :retracted(count)
      and count == (old coast).crossing_count(survey)
    :redate(survey, _) if (old coast).has_retracted(survey) => fails Refusal(:retracted)
    :redate(survey, _) if (old coast).crossing_count(survey) == 0 => fails Refusal(:no_such_survey)
    :redate(survey, day) => succeeds
      and result is :redated(count)
      and count == (old coast).misdated_count(survey, day)
      and coast.has_redated(old coast, survey, day)
  }

  claim every survey: SurveyId {
    command == :retract_ahead(survey)
      or command == :retract_known(survey)
      or coast.has_retracted(survey) == (old coast).has_retracted(survey)
  }

  // No command loses or changes a crossing, except a retraction or a correction of its own survey.
  claim every name: Name {
    every survey: SurveyId {
      coast.point_at(name, survey) == (old coast).point_at(name, survey) or match command {
        :define(..) => false
        :record(crossing) => crossing.survey == survey
          and crossing.transect == name
          and (old coast).point_at(name, survey) is none
        :retract_ahead(retracted) | :retract_known(retracted) => retracted == survey
        :redate(corrected, _) => corrected == survey
      }
    }
  }

  claim coast.follows(old coast)
  claim every period: Period {
    if is_dated_outside(command, period, old coast) { coast.leaves_alone(old coast, period) }
  }

  match command {
    :define(transect, line) => {
      coast.define(transect, line)
      :defined
    }
    :record(crossing) => :recorded(coast.record(crossing))
    :retract_known(survey) if not coast.knows(survey) => fail Refusal.no_such_survey
    :retract_ahead(survey) | :retract_known(survey) => :retracted(coast.retract(survey))
    :redate(survey, day) => :redated(coast.redate(survey, day))
  }
}

// A crossing goes by the date that it counts under, and a correction by both of its dates.
spec fn is_dated_outside(command: Command, period: Period, coast: Coast) -> Bool {
  match command {
    :define(..) => false
    :record(crossing) => not period.has(coast.day_of(crossing))
    :retract_ahead(survey) | :retract_known(survey) => coast.is_outside(survey, period)
    :redate(survey, day) => coast.is_outside(survey, period) and not period.has(day)
  }
}

// What's known of a command without running it.
pub type Preview = repeat(Answer) | refused(Refusal) | needs_running

pub fn preview(coast: Coast, command: Command) -> Preview {
  // **Repeats.** A command is one just when `apply` would accept it and add nothing, and it then
  // has the same answer.
  claim match command {
    :define(name, line) => result
      == if coast.line_of(name) == line { :repeat(:defined) } else { :needs_running }
    :record(crossing) => if coast.refusal_of(crossing) is some(reason) {
      result == :refused(reason) or result is :needs_running
    } else if coast.point_at(crossing.transect, crossing.survey) is not none {
      result is :repeat(:recorded(distance))
        and distance == coast.line_of(crossing.transect)?.along(crossing.position)
    } else {
      result is :needs_running
    }
    :retract_ahead(_) | :retract_known(_) | :redate(..) => result is :needs_running
  }

  match command {
    :define(name, line) if coast.transects.get(name)?.line == line => :repeat(:defined)
    :record(crossing) => {
      distance = coast.find_repeat(crossing) catch refusal { return :refused(refusal) }
      :repeat(:recorded(distance else return :needs_running))
    }
    else => :needs_running
  }
}
