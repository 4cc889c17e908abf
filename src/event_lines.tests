// Writes the tests' lines of input, each with its newline. It doesn't use the types in events.stet,
// so that a slip in those can't hide here. Import it as `event`.
import json { Json }
import ./minutes { Minute }

data Line {
  kind: Text,
  at: Moment? = none,
  ticket: Text? = none,
  client: Text? = none,
  severity: Text? = none,
  skill: Text? = none,
  effort_minutes: Int? = none,
  staff: Text? = none,
  question: Text? = none,
}

Line is Json { kind as "type" }

fn Line.dated(self, at: Minute?) -> Text {
  "{json.encode(Line { ..self, at: at.map(minute => minutes.start_of(minute)) })}\n"
}

pub fn open(
  ticket: Str,
  client: Str,
  skill: Str,
  severity: Str? = none,
  effort: Int? = none,
  at: Minute? = none,
) -> Text {
  Line { kind: "open", ticket, client, severity, skill, effort_minutes: effort }.dated(at)
}

pub fn accept(ticket: Str, staff: Str, at: Minute? = none) -> Text {
  Line { kind: "accept", ticket, staff }.dated(at)
}

pub fn ask(ticket: Str, question: Str? = none, at: Minute? = none) -> Text {
  Line { kind: "ask", ticket, question }.dated(at)
}

pub fn answer(ticket: Str, question: Str? = none, at: Minute? = none) -> Text {
  Line { kind: "answer", ticket, question }.dated(at)
}

pub fn regrade(ticket: Str, severity: Str, at: Minute? = none) -> Text {
  Line { kind: "regrade", ticket, severity }.dated(at)
}

pub fn reskill(ticket: Str, skill: Str, effort: Int? = none, at: Minute? = none) -> Text {
  Line { kind: "reskill", ticket, skill, effort_minutes: effort }.dated(at)
}

pub fn finish(ticket: Str, at: Minute? = none) -> Text { Line { kind: "finish", ticket }.dated(at) }
pub fn away(staff: Str, at: Minute? = none) -> Text { Line { kind: "away", staff }.dated(at) }
pub fn back(staff: Str, at: Minute? = none) -> Text { Line { kind: "back", staff }.dated(at) }
