// A ticket's severity, and how the minutes on its clock are divided among those that it has had.
import ./minutes { Length, Minute }

pub type Grade {
  pub readonly severity: Text,
  pub readonly changed_at: Minute = 0,  // When the ticket was last regraded.
  reading: Size = 0,                    // What its clock read then.
  earlier: Map<Text, Size> = Map(),     // How many of those minutes each severity had.
}
  claim every _, minutes in @earlier { minutes <= @reading }

// How many of the minutes were counted at this severity, once the ticket's clock reads `used`.
pub spec fn Grade.spent(self, severity: Str, used: Int) -> Int {
  (@earlier.get(severity) else 0) + if severity == @severity { used - @reading } else { 0 }
}

pub fn Grade.new(severity: Str) -> Grade { Grade { severity } }

// `used` is what the ticket's clock reads at that time.
pub fn Grade.change(edit self, severity: Str, used: Size, at: Minute) {
  require @reading <= used

  @earlier.get_or_insert(@severity, 0) += used - @reading
  (@severity, @changed_at, @reading) = (severity, at, used)
}

// What a ticket that isn't late is promised, if it moves to another severity with these hours.
pub fn Grade.promise_at(self, severity: Str, within: Length, promised: Size, used: Size) -> Length {
  if within >= promised { return within }

  spent = @earlier.get(severity) else 0
  min(used + max(within - spent, 0), promised)
}

test "a longer promise counts from the opening, and a shorter one from now" {
  expect Grade("urgent").promise_at("standard", within: 240, promised: 60, used: 50) == 240
  expect Grade("urgent").promise_at("high", within: 120, promised: 120, used: 70) == 120
  expect Grade("standard").promise_at("urgent", within: 60, promised: 240, used: 60) == 120
  expect Grade("standard").promise_at("urgent", within: 60, promised: 240, used: 210) == 240
}

test "every earlier stay at a severity comes off its hours, down to none" {
  var grade = Grade("urgent")
  for (severity, used) in [("standard", 20), ("urgent", 50), ("standard", 75)] {
    grade.change(severity, used, at: used)
  }

  (within, promised) = each((60, 115), (45, 100), (30, 100))
  expect grade.promise_at("urgent", within, promised: 240, used: 100) == promised
}
