// What the worker is told: one JSON object on each line.
import format
import json { Json }
import ./config { Name }
import ./minutes { Length, Stamp }

// `at` is when it happened, if that wasn't just now.
pub data Message is Json { at: Stamp?, event: format.Flat<Event> }

pub type Event =
  | open(Open)
  | accept(Accept)
  | ask(Question)
  | answer(Question)
  | regrade(Regrade)
  | reskill(Reskill)
  | finish(Finish)
  | away(Presence)
  | back(Presence)

pub Event is Json { tag = :member("type") }

pub data Open { ticket: Name, client: Name, severity: Name?, skill: Name, effort_minutes: Length? }
pub data Accept { ticket: Name, staff: Name }

// A question only needs a name if the ticket may have several outstanding.
pub data Question { ticket: Name, question: Name? }
pub data Regrade { ticket: Name, severity: Name }
pub data Reskill { ticket: Name, skill: Name, effort_minutes: Length? }
pub data Finish { ticket: Name }
pub data Presence { staff: Name }

// Why a line was refused. A refused line changes nothing.
pub data Refusal { reason: Text }

// Unknown fields are refused, since a misspelled `at` would put the wrong time on a clock.
pub fn parse(line: [u8]) -> Message {
  json.decode_strict<Message>(line) catch e { fail Refusal { reason: "{e}" } }
}

test "a time may have any offset" {
  message = parse(`{"type":"finish","ticket":"T1","at":"2027-01-11T14:30:59+05:30"}`)
  expect message.event.value == :finish(Finish { ticket: "T1" })
  expect message.at is some(at) and "{at}" == "2027-01-11T09:00:00Z"
}

test "a line that isn't exactly an event is refused" {
  line = each(
    `finish T1`,
    `{"type":"close","ticket":"T1"}`,
    `{"type":"finish","ticket":""}`,
    `{"type":"finish","ticket":"T1","time":"2027-01-11T09:00:00Z"}`,
    `{"type":"finish","ticket":"T1","at":"1969-12-31T23:59:00Z"}`,
    `{"type":"open","ticket":"T1","client":"a","skill":"b","effort_minutes":0}`,
  )

  expect parse(line) fails Refusal { .. }
}
