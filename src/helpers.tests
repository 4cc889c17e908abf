// What the tests of several modules share.
import time
import tzdata
import ./calendar { Calendar, Hours }
import ./config { Config }
import ./minutes { Minute }

// Takes a time in UTC, such as "2027-01-11 09:00".
pub fn utc(text: Str) -> Minute {
  moment = time.parse("{text.replace(" ", "T")}:00Z") else panic("a time")
  minutes.containing(moment) else panic("a time in range")
}

// Nine to five, Monday to Friday.
pub fn office(zone_name: Str) -> Calendar {
  Calendar {
    zone: tzdata.load(zone_name) else panic("a zone"),
    hours: [Hours { days: [:mon, :tue, :wed, :thu, :fri], from: 9 * 60, to: 17 * 60 }],
  }
}

pub const example: [u8] = embed "../example/center.json"

pub fn example_config() -> Config {
  config.parse(example) catch e { panic("{e.message}") }
}
