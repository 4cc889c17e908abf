// What the worker announces: each event that it has taken in, and each decision of its own. These
// are also what it saves, so a restart doesn't depend on making the same decisions again.
import format
import json { Json }
import time
import ./events { Accept, Presence }
import ./minutes { Length, Stamp }

// `at` is the worker's time, which never goes back.
pub data Entry { at: Stamp, fact: format.Flat<Fact> }

pub Entry is Json { is_saved = true }

pub type Fact =
  | opened(Opened)
  | asked(Question)
  | answered(Question)
  | regraded(Regraded)
  | reskilled(Reskilled)
  | finished(Finished)
  | late(Verdict)
  | on_time(Verdict)  // It was called late, but a backdated event or a new calendar says otherwise.
  | offered(Offered)
  | accepted(Accept)
  | taken_back(Release)  // Before it was accepted.
  | handover(Release)    // After it was accepted.
  | deferred(Deferred)
  | away(Presence)
  | back(Presence)
  | refused(Refused)

pub Fact is Json { tag = :member("type") }

// Here and below, `as_of` is when a backdated event happened, and a `severity` that's none is the
// standard one.
pub data Opened {
  ticket: Text,
  as_of: Stamp?,
  client: Text,
  severity: Text? = none,
  skill: Text,
  month: time.YearMonth,
  promised_minutes: Length,
  effort_minutes: Length,
}

// `freed` is the person who had the ticket until now.
pub data Question { ticket: Text, as_of: Stamp?, question: Text?, used_minutes: Int, freed: Text? }

pub data Regraded {
  ticket: Text,
  as_of: Stamp?,
  was: Text,
  severity: Text,
  used_minutes: Int,
  promised_minutes: Length,
}

pub data Reskilled { ticket: Text, was: Text, skill: Text, effort_minutes: Length }

pub data Finished {
  ticket: Text,
  as_of: Stamp?,
  used_minutes: Int,
  is_late: Bool,
  misses_left: Int,
  freed: Text?,
}

pub data Verdict { ticket: Text, client: Text, severity: Text? = none, misses_left: Int }

// `from` is the last person who worked on the ticket, if that was someone else.
pub data Offered {
  ticket: Text,
  staff: Text,
  from: Text?,
  used_minutes: Int,
  due: Stamp?,
  misses_left: Int,
  reason: Text,
}

// `as_of` is when the shift ended, if the worker was down then.
pub data Release { ticket: Text, as_of: Stamp? = none, staff: Text, cause: Cause }
pub type Cause = not_accepted | shift_ended | away | not_qualified

// The ticket is expected to be late, and waits behind those that can still be on time.
pub data Deferred { ticket: Text, reason: Text }
pub data Refused { line: Int, reason: Text }

// The ticket that the fact is about, if any.
pub fn Fact.ticket(self) -> Str? {
  match self {
    :opened(opened) => opened.ticket
    :asked(question) | :answered(question) => question.ticket
    :regraded(regraded) => regraded.ticket
    :reskilled(reskilled) => reskilled.ticket
    :finished(finished) => finished.ticket
    :late(verdict) | :on_time(verdict) => verdict.ticket
    :offered(offered) => offered.ticket
    :accepted(accepted) => accepted.ticket
    :taken_back(release) | :handover(release) => release.ticket
    :deferred(deferred) => deferred.ticket
    :away(_) | :back(_) | :refused(_) => none
  }
}

pub fn Entry.line(self) -> Text { "{json.encode(self)}\n" }

test "an entry reads back as it was written" (fact: Fact) {
  entry = Entry { at: Stamp { minute: 30_000_000 }, fact: format.Flat(fact) }
  expect json.decode<Entry>(entry.line()) == entry
}
