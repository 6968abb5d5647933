// The command line.
pub module

import cli
import hours/calendar { Minutes, Time, format_minutes, format_time, parse_minutes, parse_time }
import hours/edits { Edits }
import hours/rest { Limits }
import hours/timesheets { Event, Kind }
import store/members { Member }
import ./wording { command_name, format_event }

// Records crews' duty and limbo time, and works out their rest.
pub data Options {
  data: cli.File?,  // the ledger's folder (default: data)
  command: Command,
}

pub type Command =
  | init(LimitOptions)                         // start a ledger
  | on_duty(crew: Crew, EventOptions)          // record that a crew went on duty
  | tie_up(crew: Crew, EventOptions)           // record that they stopped work, which starts limbo
  | transport_start(crew: Crew, EventOptions)  // record that their ride began
  | transport_end(crew: Crew, EventOptions)    // record that their ride ended
  | off_duty(crew: Crew, EventOptions)         // record their final release
  | correct(crew: Crew, CorrectOptions)        // remove wrong events, and add the right ones
  | merge(MergeOptions)                        // give a mistyped ID's events to the right one
  | hours(member: Member, HoursOptions)        // show how much time a crew member has left
  | next_call(member: Member)                  // show when they may next be called
  | history(member: Member)                    // list their finished tours, and each month's totals
  | events(member: Member)                     // list their events that count now
  | corrections(member: Member)                // list the corrections to their record

pub type Crew = List<Member> where not it.is_empty()

pub data LimitOptions {
  tour_limit: Length = Length { minutes: 12 * 60 },    // duty and limbo in one tour
  month_limit: Length = Length { minutes: 276 * 60 },  // duty and limbo in one calendar month
  base_rest: Length = Length { minutes: 10 * 60 },     // rest after a tour within the limits
}

pub data EventOptions {
  at: GivenTime?,  // when it happened, such as 2027-01-07T06:30-06:00 (default: now)
  force: Bool,     // allow a future time, a rest cut short, a likely repeat or a very long tour
}

pub data CorrectOptions {
  remove: List<GivenEvent>,  // an event that's wrong, such as off-duty@2027-01-04T19:25Z
  add: List<GivenEvent>,     // an event that's missing
  reason: Reason,            // why, for the list of corrections
  force: Bool,               // allow a future time, a rest cut short or a very long tour
}
  where not (remove.is_empty() and add.is_empty()), "name an event with --remove or --add",
    Set.of(remove + add).size == remove.size + add.size, "an event is named twice"

pub data MergeOptions {
  wrong: Member,   // the mistyped ID, which leaves the ledger
  right: Member,   // the ID that gets its events
  reason: Reason,  // why, for the list of corrections
  force: Bool,     // allow a future time, a rest cut short or a very long tour
} where wrong != right, "an ID is named twice"

pub type Reason = Text
  where not it.is_blank(), "can't be blank",
    not it.char_list().any(c => c.is_unsafe_to_print()), "can't have control characters"

pub data HoursOptions {
  at: GivenTime?,  // the time to ask about, no earlier than their latest event (default: now)
}

pub data GivenTime { time: Time }
pub data GivenEvent { event: Event }
pub data Length { minutes: Minutes }

pub Options is cli.Cli { data as "--data FOLDER", command as "COMMAND" }

pub LimitOptions is cli.Cli {
  tour_limit as "--tour-limit LENGTH"
  month_limit as "--month-limit LENGTH"
  base_rest as "--base-rest LENGTH"
}

pub EventOptions is cli.Cli { at as "--at TIME" }

pub CorrectOptions is cli.Cli {
  remove as "--remove EVENT"
  add as "--add EVENT"
  reason as "--reason TEXT"
}

pub MergeOptions is cli.Cli {
  wrong as "WRONG", right as "RIGHT", reason as "--reason TEXT"
}

pub HoursOptions is cli.Cli { at as "--at TIME" }

pub GivenTime is Shown {
  fn text(self) -> Text { format_time(@time) }
}

pub GivenTime is FromText {
  misfit = "must be a time with its offset, such as 2027-01-07T12:30Z or 2027-01-07T06:30-06:00"

  fn read(text: Str) -> GivenTime? { GivenTime { time: try parse_time(text) } }
}

pub GivenEvent is Shown {
  fn text(self) -> Text { format_event(@event) }
}

pub GivenEvent is FromText {
  misfit = "must be an event's command, '@' and a time, such as off-duty@2027-01-04T19:25Z"

  fn read(text: Str) -> GivenEvent? {
    (name, time) = text.cut('@')
    kind = try Kind.all.first_where(each => command_name(each) == name)
    GivenEvent { event: Event { kind, at: try parse_time(try time) } }
  }
}

pub Length is Shown {
  fn text(self) -> Text { format_minutes(@minutes) }
}

pub Length is FromText {
  misfit = "must be a length of time in hours and minutes, such as 12h or 10h30m"

  fn read(text: Str) -> Length? { Length { minutes: try parse_minutes(text) } }
}

pub fn LimitOptions.limits(self) -> Limits {
  Limits { tour: @tour_limit.minutes, month: @month_limit.minutes, base_rest: @base_rest.minutes }
}

pub fn CorrectOptions.edits(self) -> Edits {
  Edits.new(@remove.map(given => given.event), @add.map(given => given.event))
}
