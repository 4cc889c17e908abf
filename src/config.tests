import ./helpers { example }

// What's wrong with the example after one change.
fn complaint(before: Str, after: Str) -> Text {
  _ = parse(example.replace(before, after)) catch e { return e.message }
  "nothing"
}

test "the example is read" {
  config = parse(example)
  expect config.contract("thames").promises
    == Map.of_pairs([("standard", Promise { share: 100, within: 120 })])
  expect config.contract("rhein").promises == Map.of_pairs([
    ("standard", Promise { share: 60, within: 120 }),
    ("urgent", Promise { share: 95, within: 60 }),
  ])
  expect config.contract("thames").calendar.holidays.size == 2
  expect config.shift_of(config.staff["chitra"]).hours
    == [Hours { days: [:mon, :tue, :wed, :thu, :fri], from: 18 * 60, to: 26 * 60 }]
}

test "hours may run past Sunday or fill a day" {
  expect parse_hours("sat-mon 00:00-24:00") == Hours { days: [:sat, :sun, :mon], from: 0, to: 1440 }
  expect parse_hours("wed 16:00-00:00") == Hours { days: [:wed], from: 960, to: 1440 }
}

test "unclear hours are refused" {
  text = each("", "mon", "mon 09:00", "mon 09:00-09:00", "mon 24:00-01:00", "mon 09:00:30-10:00")
  expect parse_hours(text) is none
}

test "a mistake is named" {
  expect complaint("Europe/London", "London") == "client thames: there's no time zone London"
  expect complaint(`["mon-fri 09:00-17:00"]`, "[]") == "client thames: there are no working hours"
  expect complaint("mon-fri 10", "daily 10")
    == "shift day: expected hours like mon-fri 09:00-17:00, not daily 10:00-18:00"
  expect complaint(`"shift": "evening"`, `"shift": "x"`) == "staff chitra: there's no shift x"
  expect complaint(`["network"]`, `["x"]`) == "staff bala: there's no skill x"
  expect complaint(`["network"]`, `["network", "network"]`).contains("a skill is listed twice")
  expect complaint(`"asha"`, `""`) == "a name can't be empty"
  expect complaint("holidays", "holiday").contains("holiday")
  expect complaint(`"share": 60`, `"share": 101`).contains("share")
  expect complaint(`"late_share": 25`, `"late_share": 0`).contains("late_share")
}

test "a promise is a whole number of minutes" {
  expect whole_minutes(1.25) == 75
  hours = each("0", "-1", "0.01", "90000000000000000")
  expect complaint(`"within_hours": 2`, "\"within_hours\": {hours}")
    == "client thames: within_hours must come to whole minutes, from 1 to a year"
}

test "a severity needs a name of its own" {
  expect complaint("urgent", "") == "client rhein: a severity's name can't be empty"
  expect complaint("urgent", "standard")
    == "client rhein: standard is its own share and hours, and can't be listed"
}

test "a severity needs just a share and hours, within the usual limits" {
  (fields, named) = each(
    (`"within_hours": 1`, "share"),
    (`"share": 95`, "within_hours"),
    (`"share": 101, "within_hours": 1`, "share"),
    (`"share": 95, "within_hours": 0`, "client rhein, severity urgent: within_hours must"),
    (`"share": 95, "within_hours": 8785`, "client rhein, severity urgent: within_hours must"),
    (`"share": 95, "within_hours": 1, "calendar": {}`, "isn't allowed here"),
  )

  expect complaint(`"share": 95, "within_hours": 1`, fields).contains(named)
}

test "a config is refused just when two of its promises would have one name" {
  clients = ["a", "a/b", "a/b/c", "a/", "a/standard", "b"]
  severities = ["b", "c", "b/c", "/b"]
  first = each(0..clients.size)
  var entries = List<Text>(), names = List<Text>()
  for client in [clients[first], clients[(first + each(1..clients.size)) % clients.size]] {
    severity = severities[each(0..severities.size)]
    entry = `"CLIENT":{TERMS,"severities":{"SEVERITY":{TERMS}},`
      + `"calendar":{"zone":"UTC","hours":["mon 09:00-17:00"]}},`
    entries.push(entry.replace("CLIENT", client).replace("SEVERITY", severity))
    names.extend(["{client}", "{client}/{severity}"])
  }

  added = entries.join("").replace("TERMS", `"share":90,"within_hours":1`)
  twice = names.first_where(name => names.count(other => other == name) > 1)
  expect complaint(`"clients": {`, `"clients": {` + added)
    == if twice is some(name) { "two promises would be called {name}" } else { "nothing" }
}
