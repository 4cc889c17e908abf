// Writes the tests' configs. It has its own types for the file, so that a slip in those that read
// it can't hide here.
import json { Json }
import ./config
import ./desk { Desk }
import ./helpers { example }
import ./minutes { Minute }
import ./timers

pub type Hours = Decimal(2)

pub data Center is Json {
  accept_minutes: Int = 10,
  late_share: Int = 25,
  skills: Map<Text, Int>,
  clients: Map<Text, Client> = Map(),
  shifts: Map<Text, Calendar> = Map(),
  staff: Map<Text, Person> = Map(),
}

pub data Client {
  share: Int,
  within_hours: Hours,
  calendar: Calendar,
  severities: Map<Text, Severity> = Map(),
}

pub data Severity { share: Int, within_hours: Hours }
pub data Calendar { zone: Text = "UTC", hours: List<Text>, holidays: List<Text> = [] }
pub data Person { shift: Text, skills: List<Text> }

const always = "mon-sun 00:00-24:00"

// A center with these skills and their usual minutes, and no clients or staff yet.
pub fn Center.new(skills: [(Str, Int)]) -> Center {
  Center { skills: Map.of(skills, ((name, minutes)) => ("{name}", minutes)) }
}

pub fn Center.read(source: [u8]) -> Center {
  json.decode_strict<Center>(source) catch e { panic("{e}") }
}

pub fn example_center() -> Center { Center.read(example) }

// The client's `hours` are in UTC.
pub fn Center.add_client(
  edit self,
  name: Str,
  share: Int,
  within_hours: Hours,
  hours: Str = always,
) {
  @clients[name] = Client { share, within_hours, calendar: Calendar { hours: [hours] } }
}

// `skills` are words, as in "app db". The person's shift has these hours, in UTC.
pub fn Center.hire(edit self, name: Str, skills: Str, hours: Str = always) {
  @shifts[hours] = Calendar { hours: [hours] }
  @staff[name] = Person { shift: hours, skills: skills.words().map(skill => "{skill}") }
}

pub fn Center.text(self) -> Text { json.encode(self) }

// The same center, with a name or some hours changed wherever they appear.
pub fn Center.replace(self, before: Str, after: Str) -> Center {
  Center.read(@text().replace(before, after))
}

// A desk with no tickets yet.
pub fn Center.desk_at(self, now: Minute) -> Desk {
  var desk = Desk.new(config.parse(@text()) catch e { panic("{e.message}") })
  timers.advance(edit desk, now)
  desk
}

pub fn example_desk(now: Minute) -> Desk { example_center().desk_at(now) }

const cases = embed "../test/cases/"

pub fn case_file(name: Str) -> Str {
  (_, bytes) = cases.first_where(((file, _)) => file == name) else panic("a file in test/cases")
  bytes.utf8() else panic("text")
}

pub fn case_center(name: Str) -> Center { Center.read(case_file("{name}.json")) }

// A center in UTC, with ten minutes to accept. Gold may miss nothing, and plain half of its
// tickets. Its staff are the first of Asha, Bala and Chitra, and only Bala can do db.
pub fn small_center(staff: Size) -> Center {
  office = "mon-fri 09:00-17:00"
  var center = Center([("app", 30), ("db", 110)])
  center.add_client("gold", share: 100, within_hours: 2, hours: office)
  center.add_client("plain", share: 50, within_hours: 2, hours: office)
  people = [("asha", "app"), ("bala", "app db"), ("chitra", "app")]
  for (name, skills) in people[..staff] { center.hire(name, skills, office) }
  center
}

// Asha alone serves gold, which has 4 hours, 2 if it's high and 1 if it's urgent, and plain.
pub fn severities() -> Center { case_center("severities") }

// Asha does app and db by day, and Meera does net in the evening. Those take 30, 60 and 20 minutes.
pub fn skills() -> Center { case_center("skills") }

// Asha does app and db, and Bala app and net, at all hours. Gold has 90 minutes and may miss
// nothing. Bulk has 8 hours, and may miss half of its tickets.
pub fn experts() -> Center { case_center("experts") }

// The same, where gold has the severity urgent, and bulk has this name.
pub fn experts_with_client(name: Str) -> Center {
  var center = experts().replace("bulk", name)
  center.clients["gold"].severities["urgent"] = Severity { share: 90, within_hours: 1 }
  center
}
