// Writes the tests' configs. It has its own types for the file, so that a slip in those that read
// it can't hide here.
import json { Json }
import ./config
import ./desk { Desk }
import ./helpers { example }
import ./minutes { Minute }
import ./timers

pub type Hours = Decimal(2)

pub data Center is Json {
  accept_minutes: Int = 10,
  late_share: Int = 25,
  skills: Map<Text, Int>,
  clients: Map<Text, Client> = Map(),
  shifts: Map<Text, Calendar> = Map(),
  staff: Map<Text, Person> = Map(),
}

pub data Client {
  share: Int,
  within_hours: Hours,
  calendar: Calendar,
  severities: Map<Text, Severity> = Map(),
}

pub data Severity { share: Int, within_hours: Hours }
pub data Calendar { zone: Text = "UTC", hours: List<Text>, holidays: List<Text> = [] }
pub data Person { shift: Text, skills: List<Text> }

const always = "mon-sun 00:00-24:00"

// A center with these skills and their usual minutes, and no clients or staff yet.
pub fn Center.new(skills: [(Str, Int)]) -> Center {
  Center { skills: Map.of(skills, ((name, minutes)) => ("{name}", minutes)) }
}

pub fn Center.read(source: [u8]) -> Center {
  json.decode_strict<Center>(source) catch e { panic("{e}") }
}

pub fn example_center() -> Center { Center.read(example) }

// The client's `hours` are in UTC.
pub fn Center.add_client(
  edit self,
  name: Str,
  share: Int,
  within_hours: Hours,
  hours: Str = always,
) {
  @clients[name] = Client { share, within_hours, calendar: Calendar { hours: [hours] } }
}

// `skills` are words, as in "app db". The person's shift has these hours, in UTC.
pub fn Center.hire(edit self, name: Str, skills: Str, hours: Str = always) {
  @shifts[hours] = Calendar { hours: [hours] }
  @staff[name] = Person { shift: hours, skills: skills.words().map(skill => "{skill}") }
}

pub fn Center.text(self) -> Text { json.encode(self) }

// The same center, with a name or some hours changed wherever they appear.
pub fn Center.replace(self, before: Str, after: Str) -> Center {
  Center.read(@text().replace(before, after))
}

// A desk with no tickets yet.
pub fn Center.desk_at(self, now: Minute) -> Desk {
  var desk = Desk.new(config.parse(@text()) catch e { panic("{e.message}") })
  timers.advance(edit desk, now)
  desk
}

pub fn example_desk(now: Minute) -> Desk { example_center().desk_at(now) }
