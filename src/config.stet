// The delivery center's contracts, shifts and staff, and the JSON file that they're read from.
import json { Json }
import time
import tzdata
import ./allowance { Percent }
import ./calendar { Calendar, Hours, Weekday }
import ./minutes { Length, per_day }

pub type Name = Text where not it.is_empty(), "can't be empty"

// The severity that has the client's own share and hours.
pub const standard = "standard"

// An entry leaves out the standard severity.
pub fn unless_standard(severity: Str) -> Text? {
  if severity == standard { none } else { severity }
}

// What a promise is called in reports and reasons, as in gold/urgent.
pub fn promise_name(client: Str, severity: Str) -> Text {
  if severity == standard { client } else { "{client}/{severity}" }
}

// `share` percent of the tickets are to be finished `within` so many working minutes.
pub data Promise { share: Percent, within: Length }

// A client's promise for each of its severities, and the calendar that they all go by.
pub data Contract { promises: Map<Text, Promise>, calendar: Calendar }

pub data Person is Json { shift: Text, skills: List<Text> }
  where Set.of(@skills).size == @skills.size, "a skill is listed twice"

// The part of the staff that late tickets keep.
pub type LateShare = Int where 1 <= it <= 100

pub type Config {
  pub readonly accept_minutes: Length,
  pub readonly late_share: LateShare,
  pub readonly skills: Map<Text, Length>,  // The minutes of work that a ticket usually takes.
  pub readonly contracts: Map<Text, Contract>,
  pub readonly shifts: Map<Text, Calendar>,
  pub readonly staff: Map<Text, Person>,
}

pub data Invalid { message: Text }

data ConfigFile is Json {
  accept_minutes: Length,
  late_share: LateShare,
  skills: Map<Text, Length>,
  clients: Map<Text, ClientFile>,
  shifts: Map<Text, CalendarFile>,
  staff: Map<Text, Person>,
}

type DecimalHours = Decimal(2)

data ClientFile {
  share: Percent,
  within_hours: DecimalHours,
  calendar: CalendarFile,
  severities: Map<Text, PromiseFile> = Map(),
}

data PromiseFile { share: Percent, within_hours: DecimalHours }
data CalendarFile { zone: Text, hours: List<Text>, holidays: List<time.Date> = [] }

pub fn parse(source: [u8]) -> Config {
  file = json.decode_strict<ConfigFile>(source) catch e { fail Invalid { message: "{e}" } }
  var contracts = Map<Text, Contract>(), shifts = Map<Text, Calendar>()
  for name, client in file.clients { contracts[name] = client.contract("client {name}") }
  for name, shift in file.shifts { shifts[name] = shift.calendar("shift {name}") }
  if file.staff.has("") or file.clients.has("") or file.skills.has("") {
    fail Invalid { message: "a name can't be empty" }
  }

  if repeated_promise_name(contracts) is some(name) {
    fail Invalid { message: "two promises would be called {name}" }
  }

  for name, person in file.staff {
    if not shifts.has(person.shift) {
      fail Invalid { message: "staff {name}: there's no shift {person.shift}" }
    }

    if person.skills.first_where(skill => not file.skills.has(skill)) is some(skill) {
      fail Invalid { message: "staff {name}: there's no skill {skill}" }
    }
  }

  Config {
    accept_minutes: file.accept_minutes,
    late_share: file.late_share,
    skills: file.skills,
    contracts,
    shifts,
    staff: file.staff,
  }
}

// Clients and severities may have slashes in their names, so two promises could be called the same.
fn repeated_promise_name(contracts: Map<Text, Contract>) -> Text? {
  var names = Set<Text>()
  for client, contract in contracts {
    for severity, _ in contract.promises {
      name = promise_name(client, severity)
      if not names.add(name) { return name }
    }
  }

  none
}

fn ClientFile.contract(self, owner: Str) -> Contract {
  var promises = Map<Text, Promise>()
  promises[standard] = PromiseFile { share: @share, within_hours: @within_hours }.promise(owner)
  for name, severity in @severities {
    if name.is_empty() {
      fail Invalid { message: "{owner}: a severity's name can't be empty" }
    }

    if name == standard {
      fail Invalid {
        message: "{owner}: {standard} is its own share and hours, and can't be listed",
      }
    }

    promises[name] = severity.promise("{owner}, severity {name}")
  }

  Contract { promises, calendar: @calendar.calendar(owner) }
}

fn PromiseFile.promise(self, owner: Str) -> Promise {
  within = whole_minutes(@within_hours) else fail Invalid {
    message: "{owner}: within_hours must come to whole minutes, from 1 to a year",
  }

  Promise { share: @share, within }
}

fn whole_minutes(hours: DecimalHours) -> Length? {
  hundredths = try hours.units.checked_mul(60)
  if hundredths % 100 == 0 { Length.of(hundredths / 100) } else { none }
}

fn CalendarFile.calendar(self, owner: Str) -> Calendar {
  zone = tzdata.load(@zone) else fail Invalid { message: "{owner}: there's no time zone {@zone}" }
  if @hours.is_empty() {
    fail Invalid { message: "{owner}: there are no working hours" }
  }

  hours = @hours.map(text => {
    parse_hours(text)
      else fail Invalid { message: "{owner}: expected hours like mon-fri 09:00-17:00, not {text}" }
  })

  Calendar { zone, hours, holidays: Set.of(@holidays.map(date => date.day_number())) }
}

// Reads "mon-fri 09:00-17:00", "sat 00:00-24:00" or "sun-thu 22:00-06:00".
fn parse_hours(text: Str) -> Hours? {
  (days, some(times)) = text.cut(' ') else return none
  (opens, some(closes)) = times.cut('-') else return none
  from = try parse_time(opens)
  to = if closes == "24:00" { per_day } else { try parse_time(closes) }
  if from == to { return none }  // It could mean no time or a whole day.

  Hours { days: try parse_days(days), from, to: if to < from { to + per_day } else { to } }
}

fn parse_days(text: Str) -> List<Weekday>? {
  (first_name, last_name) = text.cut('-')
  first = Int(try Weekday.from_name(first_name))
  last = Int(try Weekday.from_name(last_name else first_name))
  List.filled_by((last - first).floor_mod(7) + 1, step => Weekday.all[(first + step) % 7])
}

fn parse_time(text: Str) -> Int? {
  if text.size != "09:00".size { return none }

  clock = try time.TimeOfDay.parse(text)
  clock.hour * 60 + clock.minute
}

pub fn Config.contract(self, client: Str) -> read Contract {
  @contracts.get(client) else panic("a ticket's client is checked when it's opened")
}

pub fn Config.shift_of(self, person: Person) -> read Calendar {
  @shifts.get(person.shift) else panic("a person's shift is checked when it's read")
}
