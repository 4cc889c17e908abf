// How many misses a contract can afford.
import time

// What an allowance is for: a client, one of its severities, and a month of its calendar.
pub data Period { client: Text, severity: Text, month: time.YearMonth }

pub type Percent = Decimal(2) where 0 <= it <= 100

// One contract's tickets for one month. A ticket is missed as soon as it's late, finished or not.
pub data Standing { share: Percent, opened: Size = 0, met: Size = 0, missed: Size = 0 }

// How many of the tickets may be late.
pub fn Standing.allowance(self) -> Int { @opened * (100_00 - @share.units) / 100_00 }

// This is negative if the promise is broken as things stand.
pub fn Standing.misses_left(self) -> Int {
  // Spending what's left never breaks the promise, and one miss more always does.
  claim @keeps_promise(@missed + result) and not @keeps_promise(@missed + result + 1)

  @allowance() - @missed
}

// How many misses a promise can afford, if it has this many left. A broken one counts the same as
// one with none left, since more tickets can bring it back.
pub fn to_spare(misses_left: Int) -> Int { max(misses_left, 0) }

// Whether the promised share is on time, if this many tickets are late and the rest aren't.
pub spec fn Standing.keeps_promise(self, late: Int) -> Bool {
  (@opened - late) * 100_00 >= @opened * @share.units
}

expect Standing { share: 90, opened: 9 }.misses_left() == 0
expect Standing { share: 90, opened: 10 }.misses_left() == 1
expect Standing { share: 99.5, opened: 400, missed: 3 }.misses_left() == -1
expect Standing { share: 100, opened: 400 }.misses_left() == 0
