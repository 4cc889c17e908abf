// The worker's unit of time, which is a whole minute.
import time
import zone

pub const per_day = 24 * 60

// The first minute of the year 10000, which no timestamp can name.
pub const end_of_time = 2_932_897 * per_day

// Counted from the start of 1970, in UTC.
pub type Minute = Int where 0 <= it <= end_of_time

// A promise, an estimate or a time limit, in minutes.
pub type Length = Int where 1 <= it <= 366 * per_day

// Returns the minute that a moment falls in, or none outside the years 1970 to 9999.
pub fn containing(moment: Moment) -> Minute? {
  minute = moment.seconds().floor_div(60)
  if 0 <= minute < end_of_time { minute } else { none }
}

pub fn start_of(minute: Minute) -> Moment { Moment.from_seconds(minute * 60) }

// A minute as it's written in a message. It's read with any offset, and its seconds are dropped.
pub data Stamp { minute: Minute } where minute < end_of_time

pub fn Stamp.of(minute: Minute) -> Stamp? {
  if minute < end_of_time { Stamp { minute } } else { none }
}

pub Stamp is Shown {
  fn text(self) -> Text { zone.format("%Y-%m-%dT%H:%M:00Z", start_of(@minute)) }
}

pub Stamp is FromText {
  misfit = "must be a time like 2027-01-11T09:00:00Z, from 1970 to 9999"
  fn read(text: Str) -> Stamp? { Stamp { minute: try containing(try time.parse(text)) } }
}
