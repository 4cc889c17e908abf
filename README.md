# triage

`triage` assigns support tickets to the staff of a delivery center. The center promises each client that a certain share of its tickets will be finished within so many of that client's own working hours. The program keeps each ticket's clock, which pauses while a question to the client is outstanding. It offers tickets to qualified staff, takes back the offers that aren't accepted, and hands work over when a shift ends. When some tickets must be late, it chooses which, and says why.

These terms are used throughout:

- A **contract** is one such promise to one client.
- A **miss** is a ticket whose clock has gone over its promised hours, whether or not it's finished.
- A promise's **allowance** is how many misses it can have in a month and still be kept. A ticket counts toward the month in which it was opened, in the client's time zone, and the allowance grows with the tickets so far. So a promise of 60% has no allowance until its third ticket, and then has one miss. The program spends misses where there's allowance left.
- The **late share** is the part of each skill's staff on duty that goes to tickets that are already late, so that new ones can't push those aside forever. It's rounded up to a whole person.
- Someone who lets an offer run out is **unresponsive** until they accept one or say that they're `back`. The ticket that they missed then has a **wait**, during which it's kept for their colleagues.
- A client may have several **severities**, each of which is a promise of its own. A **regrade** moves a ticket to another severity, and a **reskill** corrects the skill that it needs.

## Running it
Build the program with `stet build`, which writes tmp/main. It reads a config of clients, shifts and staff, and then *events*, such as a ticket's opening. It prints *entries*, which confirm those events and announce its decisions. Each event and entry is a line of JSON.

The main job is `run`, the *worker*, which goes by the real clock. Start it, and send it events on standard input as they happen:

    tmp/main run --config example/center.json --data data

The worker prints each entry as it's made, and saves it in a *journal* in the `--data` folder. It stops at the end of its input or at a signal, and the next run carries on from there. It only offers tickets to people who are on their shifts, so what it prints depends on the day and the hour. These commands show the standing and one ticket's entries, even while the worker is running:

    tmp/main report --config example/center.json --data data
    tmp/main history --data data T1

### An example
`replay` follows the worker's rules, but goes by the time in each event's `at`, and so prints the same on any day. The example Monday begins with these events:

    {"at":"2027-01-11T08:00:00Z","type":"open","ticket":"R1","client":"rhein","skill":"network"}
    {"at":"2027-01-11T08:02:00Z","type":"accept","ticket":"R1","staff":"bala"}
    {"at":"2027-01-11T08:30:00Z","type":"finish","ticket":"R1"}
    {"at":"2027-01-11T09:00:00Z","type":"open","ticket":"R2","client":"rhein","skill":"billing"}
    {"at":"2027-01-11T09:00:00Z","type":"open","ticket":"R3","client":"rhein","skill":"billing"}
    {"at":"2027-01-11T09:00:00Z","type":"open","ticket":"T1","client":"thames","skill":"billing"}

At 09:00 there are three billing tickets of an hour each. All are due in two hours, and only asha can do them. [The config](example/center.json) promises thames 100% of its tickets, and rhein 60%. So thames goes first, and one of rhein's is expected to be late:

    $ head -n 6 example/monday.jsonl | tmp/main replay --config example/center.json
    {"type":"opened","at":"2027-01-11T08:00:00Z","ticket":"R1","client":"rhein","skill":"network","month":"2027-01","promised_minutes":120,"effort_minutes":30}
    {"type":"offered","at":"2027-01-11T08:00:00Z","ticket":"R1","staff":"bala","used_minutes":0,"due":"2027-01-11T10:00:00Z","misses_left":0,"reason":"it's next in the plan, and can be on time"}
    {"type":"accepted","at":"2027-01-11T08:02:00Z","ticket":"R1","staff":"bala"}
    {"type":"finished","at":"2027-01-11T08:30:00Z","ticket":"R1","used_minutes":30,"is_late":false,"misses_left":0,"freed":"bala"}
    {"type":"opened","at":"2027-01-11T09:00:00Z","ticket":"R2","client":"rhein","skill":"billing","month":"2027-01","promised_minutes":120,"effort_minutes":60}
    {"type":"opened","at":"2027-01-11T09:00:00Z","ticket":"R3","client":"rhein","skill":"billing","month":"2027-01","promised_minutes":120,"effort_minutes":60}
    {"type":"opened","at":"2027-01-11T09:00:00Z","ticket":"T1","client":"thames","skill":"billing","month":"2027-01","promised_minutes":120,"effort_minutes":60}
    {"type":"offered","at":"2027-01-11T09:00:00Z","ticket":"T1","staff":"asha","used_minutes":0,"due":"2027-01-11T11:00:00Z","misses_left":0,"reason":"its contract has no misses left, so it goes before R2, which is otherwise equal"}
    {"type":"deferred","at":"2027-01-11T09:00:00Z","ticket":"R3","reason":"not all can be on time, and rhein can afford 1 miss"}

By the end of the example, rhein has spent its one miss, and both promises are kept:

    $ tmp/main replay --config example/center.json --report example/monday.jsonl
    Standing at 2027-01-11T12:35:00Z

    client  month    promise  tickets  met  missed  allowed  standing
    rhein   2027-01      60%        3    2       1        1  no misses left
    thames  2027-01     100%        2    1       0        0  no misses left

    ticket  client  skill    minutes  due                   state
    R3      rhein   billing  165/120  late                  with chitra
    T2      thames  network    0/120  2027-01-11T14:35:00Z  waiting

The [reference](#reference) has every event and setting, and the program's [limits](#limits).

## What's proved
The rules below are proved for `run` and `replay`, with any config and any events. [src/rules.stet](src/rules.stet) states them for the proofs, and [NOTES.md](NOTES.md) gives their details. They rest on four things that are only tested:

- **Input and output.** Only tests show that the config and the events are read correctly, that every valid event is accepted, and that the printed figures and reasons are right.
- **Calendars.** Only tests show which minutes are a client's working ones or part of a shift, and which month a minute is in.
- **Restarts.** Only tests show that the journal is written and read back faithfully. If it is, a ticket keeps its promised minutes, its skill, its estimate and its wait after a missed offer.
- **The plan.** Before it makes offers, the worker plans who will do each waiting ticket, and which to give up. Nothing proves that misses fall on the contracts that can afford them, beyond the rule for ties, or that a miss was needed at all. [It isn't always](#where-it-can-still-miss-needlessly).

These are the rules:

- **Clocks.** A ticket's clock counts its own client's working minutes from its opening, leaving out those when a question was outstanding. A backdated `open`, `ask`, `answer`, `regrade` or `finish` takes effect at its own time. The ticket is promised its severity's hours, and keeps them until it's regraded.
- **Reassignment.** No offer, acceptance, taking back or handover changes any ticket's clock.
- **Regrades.** A regrade never changes what a ticket's clock counts, or whether it's late at the regrade's own time. The ticket is promised the minutes that [Severities](#severities) gives. It keeps its month, its holder, its estimate and its wait after a missed offer. That it keeps its work done is only tested.
- **A severity's hours.** However often it's regraded, a ticket that has spent more than a severity's hours at that severity is late. That this survives a restart is only tested, and it needn't hold once the config has changed.
- **Reskills.** A reskill never changes a ticket's clock, its deadline, whether it's paused or late, the promise and month that it counts toward, or how far back its events can be dated. The ticket gets the skill and the estimate that [Correcting a skill](#correcting-a-skill) gives, and nothing else changes those. It keeps its work done and its wait after a missed offer. Its holder keeps it, or its offer, if they have the new skill, and loses it if they don't. Which reskills are refused, and being `deferred` afresh, are only tested.
- **Staff.** Nobody has two tickets, and a ticket is only offered to someone who is qualified, on duty and not away. Nobody keeps a ticket through time off duty, even if the worker was down, or keeps an offer that has run out. Nobody else loses one, except by a question or its end.
- **Idle staff.** Once the worker has made its offers, no ticket waits while someone is free to take it. That means anyone who is qualified, on duty and idle, with one exception: until the ticket's wait is up, it's kept from an unresponsive person who has missed it more often than a colleague on duty. Recording who is away, who is unresponsive and who missed an offer is only tested.
- **Ties.** A ticket whose contract can afford a miss is never offered before an otherwise equal one whose contract can't, if someone is free to take that one. That goes for late tickets too. Only tickets that the worker has already read are compared. Working out the work left, which is part of being equal, is only tested.
- **The late share.** While late tickets have less than their share of a skill's staff, and someone is free to take one, only such tickets are offered. They go in the order that NOTES.md gives, and beyond their share they wait for the others. Nobody is interrupted to restore the share. That every late ticket is started in the end is only tested.
- **Giving way.** A plan lists all of the waiting tickets that aren't late, and no others. When it says that one ticket gives way to another, it expects the other to be on time. That this holds among the `deferred` entries of a whole round of offers is only tested, and so is keeping a ticket that there's room for.
- **Timers.** The worker never sets its timer for later than the next minute when a ticket becomes late, an offer runs out, a holder's shift ends, or a ticket whose wait is up could go to someone idle. That it wakes then is only tested.
- **Allowances.** Each ticket, and each miss, is counted once, for its own client, present severity and month. At each offer and report, the misses are exactly the tickets whose clocks are over the promise, or were when they were finished. Spending the misses that are left keeps the promised share of the tickets counted so far, and one more breaks it. A later regrade can take some of those misses away. The plan is never told that a promise has more misses left than it has, but that it's told of them all is only tested.
- **Refusals.** A refused event changes nothing, except that in a replay its time passes.
- **Saving.** The worker prints a batch of entries only after the journal has written and synced it.

Two more things aren't proved in advance, but are checked as the program runs:

- The person that the plan proposes for a ticket is checked before each offer, so no rule above depends on the plan.
- A journal is refused if a line can't be read, or doesn't fit those before it, as when it gives someone a second ticket. It has no checksums, so damage that leaves a plausible entry isn't noticed.

## What's only tested
- An independent auditor follows random days minute by minute, through a change of clocks, a holiday and the end of a month, with backdated events, second questions, regrades and reskills. It checks the clocks, promised minutes, work left, ties, late share, who gets each ticket, the waits after missed offers, handovers and the figures in the entries.
- The plan is a heuristic. For one person it's compared with a search of every schedule, with one contract or with equal efforts, and without the margin. The margin's size is tested to the minute. For a team, its schedules are checked to be possible, and a simulated week of rushes has to keep every promise.
- Afternoons with overlapping shifts, one shift after another, or a late ticket and one expert, are compared with a search of all the offers that the rules allow, 1,000 of each. The simplest of each kind is also tried with 80 people, and with 200 more tickets. Where no miss is at stake, the order among free people has to stand.
- `run` takes in waiting input before it offers, and for no more than five seconds.
- Under endless overload, the late ticket that's first in line is started soon, in drawn teams with shared skills, and with people who are absent, miss offers or are never free.
- Offers to people who have left their desks don't keep a ticket from a colleague who does one job after another, for jobs of 5 to 60 minutes.
- Examples check the reading of the config and the events, and the wording of reasons and reports.
- Restarts, changed configs, clocks that go back, signals, kills, power cuts, failing disks, damaged input and reports beside a busy worker run on a simulated machine. The scripts in test/ run the built program, with both shapes of backlog at 10,000 tickets. They also check that it listens while it plans, and doesn't slow down over weeks of unanswered offers, finished tickets, regrades or reskills.

# Reference

## Commands
| Command | What it does |
|-|-|
| `run` | Reads events on standard input, and saves and prints entries, while it watches deadlines, offers and shifts. |
| `report` | Prints each contract's standing and each unfinished ticket's state. It can run beside the worker. |
| `history` | Prints the saved entries, of all tickets or one. It can run beside the worker. |
| `replay` | Runs the same rules over events that each have an `at`, and saves nothing. With `--report`, it prints the standing at the end in place of the entries. |

Before it makes offers, `run` takes in all the input that's already waiting, and confirms it as it goes. It does so for five seconds at most, so that a sender who never pauses can't stop the offers.

The exit code is 1 if any line was refused, and 2 if the command couldn't go on, with [one exception](#limits).

## The config
[example/center.json](example/center.json) has every setting. It's read at the start. The rules of the time zones are built into the program, so build it with a newer Stet when a country changes its clocks.

- `accept_minutes`: how long an offer stands.
- `late_share`: the percentage of each skill's staff on duty that late tickets keep.
- `skills`: the minutes of work that a ticket of each kind usually takes.
- `clients`: `share` percent of each one's tickets are to be finished `within_hours` of its `calendar`. That's its severity `standard`. Optional `severities` names others, each with a `share` and `within_hours` of its own, on the same calendar.
- `shifts`: a calendar for each. A calendar has a `zone`, `hours` such as `mon-fri 18:00-02:00`, and optional `holidays`.
- `staff`: each person's `shift` and `skills`.

## Events and entries
Both are JSON objects, one on a line, with a `type`. An event may say when it happened, in `at`.

| Event | Its fields | The entry that confirms it |
|-|-|-|
| `open` | `ticket`, `client`, `skill`, and optionally `severity` and `effort_minutes` | `opened` |
| `accept` | `ticket`, `staff` | `accepted` |
| `ask`, `answer` | `ticket`, and a name in `question` if several may be outstanding | `asked`, `answered` |
| `regrade` | `ticket`, `severity` | `regraded` |
| `reskill` | `ticket`, `skill`, and optionally `effort_minutes` | `reskilled` |
| `finish` | `ticket` | `finished` |
| `away`, `back` | `staff` | `away`, `back` |

The worker's own entries are:

| Entry | What it means |
|-|-|
| `offered` | `staff` is to take the ticket, for this `reason`. `from` names a colleague who has worked on it. |
| `taken_back`, `handover` | `staff` no longer has the offer, or the accepted ticket, for this `cause`. `as_of` is when their shift ended, if that was earlier. |
| `deferred` | The ticket is expected to be late, and waits behind others, for this `reason`. |
| `late`, `on_time` | The ticket now counts as a miss, or turns out not to be one. |
| `refused` | That `line` of the input was wrong, for this `reason`. |

## Severities
Each severity is a promise of its own, with its own monthly counts and allowance, so what this page says of a contract goes for each. Reports and reasons call it `gold/urgent`, or just `gold` for `standard`. A name may have a slash of its own, but a config in which two promises would be called the same is refused, even if the journal uses both. `opened`, `late` and `on_time` have a `severity` unless it's `standard`.

A `regrade` moves a ticket that isn't late to another severity, where it then counts. Its clock runs on, or stays paused, and only its promised minutes change:

- If the new severity's hours are at least its present promise, it's promised those hours, from its opening.
- Otherwise it's promised what its clock reads, plus the new hours, but never more than its present promise. Minutes that it has already spent at that severity come off those hours, down to none.

So a four-hour ticket that's raised to one hour is promised 120 minutes if it has used 60, and 240 if it has used 210. `regraded` gives the severity that it `was`, its new `severity`, its `used_minutes` and its `promised_minutes`. A late ticket can be regraded only by backdating that to when it was on time.

## Correcting a skill
A `reskill` gives an unfinished ticket another skill, which offers, the plan and the report then go by. Its estimate becomes `effort_minutes`, or else the new skill's usual minutes, and the work already done counts against that. Its clock, its deadline and its promise stay as they were. It takes effect when it arrives, even if its `at` is earlier. `reskilled` gives the skill that it `was`, its new `skill` and its `effort_minutes`.

Whoever has the ticket, or its offer, keeps it if they have the new skill. If they don't, a `handover` or `taken_back` follows at once, with the cause `not_qualified`, since a ticket is only ever with someone who is qualified.

## How it chooses
Before each offer, it plans the waiting tickets over the staff's shifts, in order of deadline. When one doesn't fit, the miss goes to the contract with the most misses left, and between equals to the longer ticket. Since estimates can be wrong, a contract also gets a margin of time at the cost of any with more than twice as many misses left. At the end, a ticket that was given up is kept after all if there's room for it.

Then it rehearses that plan by its own rules: work that's handed over takes someone else's time, nobody stays idle to be ready for it, and late tickets take their share. If the rehearsal has a miss, it tries other people and other orders, and keeps a change only if the misses are then fewer or more affordable. So a pressing ticket goes to someone who stays, and a late one leaves the only expert free.

Someone who is free then gets, in this order: a late ticket, if those have less than their share of the staff; a ticket that can be on time; one that's expected to be late; any other late one. After an offer runs out, the ticket is kept for a while for colleagues who haven't missed it, and that wait grows with each missed offer. [NOTES.md](NOTES.md) has the details.

## Limits
- `report`, `history` and `replay` exit with 101, and not 2, when their output can't be written, as on a full disk.
- An offer stands for up to a minute less than `accept_minutes`, since time is counted in whole minutes.
- A few long tickets among many short ones slow the plan. With 25 staff, 5,000 ten-minute tickets took 0.04 s, and 1.1 s with 50 more of 960 minutes.
- A new ticket may go first to someone unresponsive, and then loses the time that the offer stands.
- A ticket that's raised to a severity that it can't meet waits behind those that can be on time.

### Where it can still miss needlessly
In drawn afternoons with two people and up to six tickets, about 1 in 1,000 has a promise broken that could have been kept.

- It doesn't try every schedule. A miss can stand if only several changes together would save it, as when three tickets have to be packed around the end of a shift. If no ticket is late, no shift ends and the rehearsal agrees with the plan, it tries no change.
- It rehearses only the front of a long backlog. That's six kept, six given-up and six late tickets for each person, and any kept or late ones whose time it might otherwise give away. It sees trouble with the others only as they come nearer.
- It makes fewer trials for a larger team, and none if there are more than 1,500 people and tickets to rehearse with one person free, or 750 with nobody free. Until a rehearsal has looked at every miss, the report may not expect one that a handover will cause.
- It doesn't foresee new tickets, questions, wrong estimates or offers that aren't accepted. A margin is only planned as if someone took over at once at the end of a shift.
- It keeps its other rules, even at the cost of a miss. Nobody is interrupted or kept idle, and a late ticket that only the expert is free for gets its share first.

## How fast it is
The plan is usually made again for each offer, and for a report. Its cost depends on how many waiting tickets aren't late yet, how many people can do each, and how many tickets fit in a person's queue before they're due. Late tickets cost little. These are the times for one offer with 300 staff, on one machine, and they vary by about a third from run to run.

| Tickets waiting | `mixed` | `crowded` |
|-|-|-|
| 2,000 | 2 ms | 15 ms |
| 10,000 | 50 ms | 0.7 s |
| 20,000 | 0.1 s | 1.7 s |
| 100,000 | 0.6 s | 17 s |

- `mixed` has 12 skills with 3 to a person, 40 contracts of 4 to 8 hours, and efforts of 15 to 90 minutes. About half of its tickets are late already.
- `crowded` has 2 skills that everyone has, 20 contracts of 4 to 20 hours, and efforts of 10 to 120 minutes. No ticket is late yet.

Rehearsals usually add less than a millisecond to an offer. When people come free together, as at a change of shift or a first import, one plan serves for all of their offers if it has more than 1,000 tickets, or more than ten tickets and ten free people. It's made again once late tickets have their share, and in `run` after an event or in a new minute. So 300 offers from 10,000 tickets take a second or two. Meanwhile the worker stops after each quarter of a second, or each offer if that takes longer, to announce what it has and to read its input. To measure it, run `PROGRAM=… test/load.py 20000 crowded` in an empty folder.

In a replay, an `accept` of a waiting ticket by someone who is qualified and free has that minute's offers worked out on a copy of the unfinished tickets, which takes about 2 ms for 10,000. If it's then refused, the offers are thrown away, so each such line costs a whole round of them.

## If the clock is wrong
The worker's time never goes back. While the machine's clock is up to 60 minutes behind it, it stands still. If the clock is further behind, `run` and `report` exit with 2 and give both times on standard error, and nothing more is saved or printed. A running worker stops within a minute, and before it takes in another event. `history` still works, and `replay` believes any time.

To recover, see which of the two times is wrong.

- **The machine's clock is behind.** Set it right, and start the worker again.
- **The worker's time is ahead,** because the clock was for a while. Start the worker again, which is enough if it saved nothing then. If it still stops:
  1. Keep a copy of journal.jsonl, in the `--data` folder.
  2. Find the journal's first line whose `at` is in the future, and delete that line and all that follow it.
  3. Start the worker, and send again the events that those lines confirmed, with their true times in `at`. The misses and offers in those lines are forgotten, and the worker decides afresh, so an `accept` has to wait for its new offer.

Either way, also send again any event that no entry confirmed.

## Finding your way in the code
Check a change with `stet prove --thorough`, and then `stet test --thorough --scripts`. The files below are in src/.

| To change | Begin at |
|-|-|
| The commands | main.stet, and then worker.stet and inbox.stet for `run`, or replay.stet or report.stet |
| What an event does, or time passing | intake.stet or timers.stet. Both record entries on the desk, in desk.stet, which holds all of the state. |
| Who is offered which ticket | dispatch.stet, with choice.stet and crew.stet |
| Which tickets are given up | forecast.stet, which has plan.stet make a draft |
| How that draft is rehearsed and revised | staging.stet, and then revision.stet, with rehearsal.stet, trial.stet, change.stet and ration.stet |
| A test | event_lines.tests writes events, centers.tests writes configs, and main.tests runs the whole program |
