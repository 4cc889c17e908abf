// The worker's unit of time, which is a whole minute.

pub const per_day = 24 * 60

// The first minute of the year 10000, which no timestamp can name.
pub const end_of_time = 2_932_897 * per_day

// Counted from the start of 1970, in UTC.
pub type Minute = Int where 0 <= it <= end_of_time

// A promise, an estimate or a time limit, in minutes.
pub type Length = Int where 1 <= it <= 366 * per_day

// Returns the minute that a moment falls in, or none outside the years 1970 to 9999.
pub fn containing(moment: Moment) -> Minute? {
  minute = moment.seconds().floor_div(60)
  if 0 <= minute < end_of_time { minute } else { none }
}

pub fn start_of(minute: Minute) -> Moment { Moment.from_seconds(minute * 60) }
