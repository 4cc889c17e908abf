// What the tests of several modules share.
import time
import tzdata
import ./calendar { Calendar, Hours }
import ./desk { Desk }
import ./events
import ./intake
import ./minutes { Minute }

// Takes a time in UTC, such as "2027-01-11 09:00".
pub fn utc(text: Str) -> Minute {
  moment = time.parse("{text.replace(" ", "T")}:00Z") else panic("a time")
  minutes.containing(moment) else panic("a time in range")
}

// Takes a time in UTC on Monday 11 January 2027, such as "09:00".
pub fn monday(time: Str) -> Minute { utc("2027-01-11 {time}") }

// Has the desk take in a line of input, at its present time.
pub fn tell(edit desk: Desk, line: Str) { intake.handle(edit desk, events.parse(line)) }

// Nine to five, Monday to Friday.
pub fn office(zone_name: Str) -> Calendar {
  Calendar {
    zone: tzdata.load(zone_name) else panic("a zone"),
    hours: [Hours { days: [:mon, :tue, :wed, :thu, :fri], from: 9 * 60, to: 17 * 60 }],
  }
}

pub const example: [u8] = embed "../example/center.json"
