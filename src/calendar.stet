// Working calendars, which serve for both a client's hours and a shift of the staff.
import time
import zone
import ./minutes { Minute, end_of_time, per_day }

pub type Weekday = mon | tue | wed | thu | fri | sat | sun

// Hours that begin on each of `days`, in minutes after local midnight. They may run past the next
// midnight, and then still belong to the day on which they began.
pub data Hours { days: List<Weekday>, from: Int, to: Int }
  where 0 <= from < per_day and from < to <= from + per_day

// Holidays are local dates, as days since 1970.
pub data Calendar { zone: zone.Zone, hours: List<Hours>, holidays: Set<Int> = Set() }

// From `from` up to `to`, which isn't included.
pub data Span { from: Minute, to: Minute }

// 1 January 1970 was a Thursday.
fn weekday_of(day: Int) -> Weekday { Weekday.all[(day.floor_mod(7) + 3) % 7] }

// What the calendar's clocks show, in minutes since they showed the start of 1970.
fn Calendar.local(self, at: Minute) -> Int {
  at + @zone.offset_at(minutes.start_of(at)).seconds.floor_div(60)
}

fn Calendar.has_hours(self, day: Int, since_midnight: Int) -> Bool {
  not @holidays.has(day) and @hours.any(hours => {
    hours.days.has(weekday_of(day)) and hours.from <= since_midnight < hours.to
  })
}

// This defines a working minute. Everything else here is proved against it.
pub fn Calendar.is_working(self, at: Minute) -> Bool {
  local = @local(at)
  (day, since_midnight) = (local.floor_div(per_day), local.floor_mod(per_day))
  @has_hours(day, since_midnight) or @has_hours(day - 1, since_midnight + per_day)
}

// The working minutes from `from` up to `to`, counted one at a time.
pub spec fn Calendar.counted(self, from: Minute, to: Minute) -> Int {
  claim 0 <= result <= max(to - from, 0)

  if to <= from {
    0
  } else {
    @counted(from, to - 1) + if @is_working(to - 1) { 1 } else { 0 }
  }
}

pub proof fn counts_add_up(calendar: Calendar, from: Minute, middle: Minute, to: Minute) {
  require from <= middle <= to
  claim calendar.counted(from, to) == calendar.counted(from, middle) + calendar.counted(middle, to)

  if middle < to { counts_add_up(calendar, from, middle, to - 1) }
}

proof fn count_steady(calendar: Calendar, from: Minute, to: Minute) {
  require from <= to
  require every at in from..to { calendar.is_working(at) == calendar.is_working(from) }
  claim calendar.counted(from, to) == if calendar.is_working(from) { to - from } else { 0 }

  if from < to { count_steady(calendar, from, to - 1) }
}

// The next time of day at which any hours begin or end, or else midnight.
fn Calendar.next_edge(self, since_midnight: Int) -> Int {
  require 0 <= since_midnight < per_day
  claim since_midnight < result <= per_day
  claim every hours in @hours { hours.has_no_edge(since_midnight, result) }

  var next = per_day
  for index, hours in @hours {
    invariant since_midnight < next <= per_day
    invariant every done in @hours[..index] { done.has_no_edge(since_midnight, next) }

    if hours.from > since_midnight { next = min(next, hours.from) }
    if hours.to > since_midnight { next = min(next, hours.to) }
    if hours.to - per_day > since_midnight { next = min(next, hours.to - per_day) }
  }

  next
}

spec fn Hours.has_no_edge(self, after: Int, before: Int) -> Bool {
  not (after < @from < before or after < @to < before or after < @to - per_day < before)
}

// The next minute at which work may start or stop. Nothing changes before it.
pub fn Calendar.steady_until(self, from: Minute) -> Minute {
  require from < end_of_time
  claim from < result
  claim every at in from..result { @is_working(at) == @is_working(from) }

  since_midnight = @local(from).floor_mod(per_day)
  edge = min(from + @next_edge(since_midnight) - since_midnight, end_of_time)
  clock_change = @zone.next_change(minutes.start_of(from)) else return edge
  min(edge, clock_change.micros().ceil_div(60_000_000))
}

pub fn Calendar.minutes_between(self, from: Minute, to: Minute) -> Int {
  claim result == @counted(from, to)

  var total = 0, at = from
  while at < to {
    invariant from <= at <= max(from, to) and total == @counted(from, at)

    next = min(@steady_until(at), to)
    if @is_working(at) { total += next - at }
    at = next
  }

  total
}

// The last minute by which no more than `budget` working minutes have passed since `from`. If they
// run out at closing time, that's the next opening time.
pub fn Calendar.last_within(self, from: Minute, budget: Size) -> Minute {
  claim from <= result and @counted(from, result) <= budget
  claim result == end_of_time or @counted(from, result + 1) > budget

  var left: Int = budget, at = from
  while at < end_of_time {
    invariant from <= at and 0 <= left and left == budget - @counted(from, at)

    next = @steady_until(at)
    if @is_working(at) {
      if next - at > left {
        proof count_steady(self, at, at + left)
        proof counts_add_up(self, from, at, at + left)
        return at + left
      }

      left -= next - at
    }

    proof count_steady(self, at, next)
    at = next
  }

  end_of_time
}

// The first minute from `from` up to `to` that isn't a working one.
pub fn Calendar.first_break(self, from: Minute, to: Minute) -> Minute? {
  claim every at in from..(result else to) { @is_working(at) }
  claim if result is some(at) { from <= at < to and not @is_working(at) }

  var at = from
  while at < to {
    if not @is_working(at) { return at }
    at = @steady_until(at)
  }

  none
}

// The working time from `from` up to `to`, in order.
pub fn Calendar.spans(self, from: Minute, to: Minute) -> List<Span> {
  var spans = List<Span>(), at = from
  while at < to {
    next = min(@steady_until(at), to)
    if @is_working(at) { spans.push(Span { from: at, to: next }) }
    at = next
  }

  spans
}

pub fn Calendar.month_of(self, at: Minute) -> time.YearMonth {
  @zone.to_local(minutes.start_of(at)).date.year_month()
}
