# triage

A worker that assigns support tickets by each client's own working calendar. It offers tickets to qualified staff, takes back the ones that aren't accepted, and hands work over when a shift ends. When some tickets must be late, it spends the misses that each contract can still afford, and says why.

Build it with `stet build`, and try the example day:

    tmp/main replay --config example/center.json example/monday.jsonl
    tmp/main replay --config example/center.json example/monday.jsonl --report

Or run it on the real clock:

    echo '{"type":"open","ticket":"T1","client":"thames","skill":"billing"}' |
      tmp/main run --config example/center.json --data data
    tmp/main report --config example/center.json --data data
    tmp/main history --data data T1

| Command | What it does |
|-|-|
| `run` | Reads events on standard input and prints entries, while it watches deadlines, offers and shifts. It stops at the end of its input or at a signal, and the next run carries on from the journal in `--data`. |
| `report` | Prints each contract's standing and each unfinished ticket's state. It can run beside the worker. |
| `history` | Prints the saved entries, of all tickets or one. It can run beside the worker. |
| `replay` | Runs the same rules over events that each have an `at`, and saves nothing. |

Before it makes offers, `run` takes in all the input that's already waiting, and confirms it as it goes. It does so for five seconds at most, so that a sender who never pauses can't stop the offers.

The exit code is 1 if any line was refused, and 2 if the command couldn't go on.

## If the clock is wrong
The worker's time never goes back. While the machine's clock is up to 60 minutes behind it, it stands still. If the clock is further behind, `run` and `report` exit with 2 and give both times on standard error, and nothing more is saved or printed. A running worker stops within a minute, and before it takes in another event. `history` still works, and `replay` believes any time.

To recover, see which of the two times is wrong.

- **The machine's clock is behind.** Set it right, and start the worker again.
- **The worker's time is ahead,** because the clock was for a while. Start the worker again, which is enough if it saved nothing then. If it still stops:
  1. Keep a copy of journal.jsonl, in the `--data` folder.
  2. Find the journal's first line whose `at` is in the future, and delete that line and all that follow it.
  3. Start the worker, and send again the events that those lines confirmed, with their true times in `at`. The misses and offers in those lines are forgotten, and the worker decides afresh, so an `accept` has to wait for its new offer.

Either way, also send again any event that no entry confirmed.

## The config
[example/center.json](example/center.json) has every setting. It's read at the start. The rules of the time zones are built into the program, so build it with a newer Stet when a country changes its clocks.

- `accept_minutes`: how long an offer stands.
- `late_share`: the percentage of each skill's staff on duty that late tickets keep.
- `skills`: the minutes of work that a ticket of each kind usually takes.
- `clients`: `share` percent of each one's tickets are to be finished `within_hours` of its `calendar`. That's its severity `standard`. Optional `severities` names others, each with a `share` and `within_hours` of its own, on the same calendar.
- `shifts`: a calendar for each. A calendar has a `zone`, `hours` such as `mon-fri 18:00-02:00`, and optional `holidays`.
- `staff`: each person's `shift` and `skills`.

## Events and entries
Both are JSON objects, one on a line, with a `type`. An event may say when it happened, in `at`.

| Event | Its fields | The entry that confirms it |
|-|-|-|
| `open` | `ticket`, `client`, `skill`, and optionally `severity` and `effort_minutes` | `opened` |
| `accept` | `ticket`, `staff` | `accepted` |
| `ask`, `answer` | `ticket`, and a name in `question` if several may be outstanding | `asked`, `answered` |
| `regrade` | `ticket`, `severity` | `regraded` |
| `reskill` | `ticket`, `skill`, and optionally `effort_minutes` | `reskilled` |
| `finish` | `ticket` | `finished` |
| `away`, `back` | `staff` | `away`, `back` |

The worker's own entries are:

| Entry | What it means |
|-|-|
| `offered` | `staff` is to take the ticket, for this `reason`. `from` names a colleague who has worked on it. |
| `taken_back`, `handover` | `staff` no longer has the offer, or the accepted ticket, for this `cause`. `as_of` is when their shift ended, if that was earlier. |
| `deferred` | The ticket is expected to be late, and waits behind others, for this `reason`. |
| `late`, `on_time` | The ticket now counts as a miss, or turns out not to be one. |
| `refused` | That `line` of the input was wrong, for this `reason`. |

## Severities
Each severity is a promise of its own, with its own monthly counts and allowance, so what this page says of a contract goes for each. Reports and reasons call it `gold/urgent`, or just `gold` for `standard`. A name may have a slash of its own, but a config in which two promises would be called the same is refused, even if the journal uses both. `opened`, `late` and `on_time` have a `severity` unless it's `standard`.

A `regrade` moves a ticket that isn't late to another severity, where it then counts. Its clock runs on, or stays paused, and only its promised minutes change:

- If the new severity's hours are at least its present promise, it's promised those hours, from its opening.
- Otherwise it's promised what its clock reads, plus the new hours, but never more than its present promise. Minutes that it has already spent at that severity come off those hours, down to none.

So a four-hour ticket that's raised to one hour is promised 120 minutes if it has used 60, and 240 if it has used 210. `regraded` gives the severity that it `was`, its new `severity`, its `used_minutes` and its `promised_minutes`. A late ticket can be regraded only by backdating that to when it was on time.

## Correcting a skill
A `reskill` gives an unfinished ticket another skill, which offers, the plan and the report then go by. Its estimate becomes `effort_minutes`, or else the new skill's usual minutes, and the work already done counts against that. Its clock, its deadline and its promise stay as they were. It takes effect when it arrives, even if its `at` is earlier. `reskilled` gives the skill that it `was`, its new `skill` and its `effort_minutes`.

Whoever has the ticket, or its offer, keeps it if they have the new skill. If they don't, a `handover` or `taken_back` follows at once, with the cause `not_qualified`, since a ticket is only ever with someone who is qualified.

## How it chooses
Before each offer, it plans the waiting tickets over the staff's shifts, in order of deadline. When one doesn't fit, the miss goes to the contract with the most misses left, and between equals to the longer ticket. Since estimates can be wrong, a contract also gets a margin of time at the cost of any with more than twice as many misses left. At the end, a ticket that was given up is kept after all if there's room for it.

Then it rehearses that plan by its own rules: work that's handed over takes someone else's time, nobody stays idle to be ready for it, and late tickets take their share. If the rehearsal has a miss, it tries other people and other orders, and keeps a change only if the misses are then fewer or more affordable. So a pressing ticket goes to someone who stays, and a late one leaves the only expert free.

Someone who is free then gets, in this order: a late ticket, if those have less than their share of the staff; a ticket that can be on time; one that's expected to be late; any other late one. After an offer runs out, the ticket is kept for a while for colleagues who haven't missed it, and that wait grows with each missed offer. [NOTES.md](NOTES.md) has the details.

### Where it can still miss needlessly
In drawn afternoons with two people and up to six tickets, about 1 in 1,000 has a promise broken that could have been kept.

- It doesn't try every schedule. A miss can stand if only several changes together would save it, as when three tickets have to be packed around the end of a shift. If no ticket is late, no shift ends and the rehearsal agrees with the plan, it tries no change.
- It rehearses only the front of a long backlog. That's six kept, six given-up and six late tickets for each person, and any kept or late ones whose time it might otherwise give away. It sees trouble with the others only as they come nearer.
- It makes fewer trials for a larger team, and none if there are more than 1,500 people and tickets to rehearse with one person free, or 750 with nobody free. Until a rehearsal has looked at every miss, the report may not expect one that a handover will cause.
- It doesn't foresee new tickets, questions, wrong estimates or offers that aren't accepted. A margin is only planned as if someone took over at once at the end of a shift.
- It keeps its other rules, even at the cost of a miss. Nobody is interrupted or kept idle, and a late ticket that only the expert is free for gets its share first.

## How fast it is
The plan is usually made again for each offer, and for a report. Its cost depends on how many waiting tickets aren't late yet, how many people can do each, and how many tickets fit in a person's queue before they're due. Late tickets cost little. These are the times for one offer with 300 staff, on one machine, and they vary by about a third from run to run.

| Tickets waiting | `mixed` | `crowded` |
|-|-|-|
| 2,000 | 2 ms | 15 ms |
| 10,000 | 50 ms | 0.7 s |
| 20,000 | 0.1 s | 1.7 s |
| 100,000 | 0.6 s | 17 s |

- `mixed` has 12 skills with 3 to a person, 40 contracts of 4 to 8 hours, and efforts of 15 to 90 minutes. About half of its tickets are late already.
- `crowded` has 2 skills that everyone has, 20 contracts of 4 to 20 hours, and efforts of 10 to 120 minutes. No ticket is late yet.

Rehearsals usually add less than a millisecond to an offer. When people come free together, as at a change of shift or a first import, one plan serves for all of their offers if it has more than 1,000 tickets, or more than ten tickets and ten free people. It's made again once late tickets have their share, and in `run` after an event or in a new minute. So 300 offers from 10,000 tickets take a second or two. Meanwhile the worker stops after each quarter of a second, or each offer if that takes longer, to announce what it has and to read its input. To measure it, run `PROGRAM=… test/load.py 20000 crowded` in an empty folder.

In a replay, an `accept` of a waiting ticket by someone who is qualified and free has that minute's offers worked out on a copy of the unfinished tickets, which takes about 2 ms for 10,000. If it's then refused, the offers are thrown away, so each such line costs a whole round of them.

## What's proved
These rules hold for `run` and `replay`, with any config and any events. [src/rules.stet](src/rules.stet) states them for the proofs, and [NOTES.md](NOTES.md) explains the terms. Four things that they rest on are only tested:

- **Input and output:** reading the config and the events, accepting every valid event, and the figures and reasons that are printed.
- **Calendars:** which minutes are a client's working ones or part of a shift, and which month a minute is in.
- **Restarts:** that the journal is written and read back faithfully. If it is, a ticket keeps its promised minutes, its skill, its estimate and its wait after a missed offer.
- **The plan:** which ticket is given up, and who is chosen for each. Nothing proves that misses fall on the contracts that can afford them, beyond the rule for ties, or that a miss was needed at all. [It isn't always](#where-it-can-still-miss-needlessly).

The rules:

- **Clocks.** A ticket's clock counts its own client's working minutes from its opening, leaving out those when a question was outstanding. A backdated `open`, `ask`, `answer`, `regrade` or `finish` takes effect at its own time. The ticket is promised its severity's hours, and keeps them until it's regraded.
- **Reassignment.** No offer, acceptance, taking back or handover changes any ticket's clock.
- **Regrades.** A regrade never changes what a ticket's clock counts, or whether it's late at the regrade's own time. The ticket is promised the minutes that [Severities](#severities) gives. It keeps its month, its holder, its estimate and its wait after a missed offer. That it keeps its work done is only tested.
- **A severity's hours.** However often it's regraded, a ticket that has spent more than a severity's hours at that severity is late. That this survives a restart is only tested, and it needn't hold once the config has changed.
- **Reskills.** A reskill never changes a ticket's clock, its deadline, whether it's paused or late, the promise and month that it counts toward, or how far back its events can be dated. The ticket gets the skill and the estimate that [Correcting a skill](#correcting-a-skill) gives, and nothing else changes those. It keeps its work done and its wait after a missed offer. Its holder keeps it, or its offer, if they have the new skill, and loses it if they don't. Which reskills are refused, and being `deferred` afresh, are only tested.
- **Staff.** Nobody has two tickets, and a ticket is only offered to someone who is qualified, on duty and not away. Nobody keeps a ticket through time off duty, even if the worker was down, or keeps an offer that has run out. Nobody else loses one, except by a question or its end.
- **Idle staff.** Once the worker has made its offers, no ticket waits while someone is free to take it. That means anyone who is qualified, on duty and idle, with one exception: until the ticket's wait is up, it's kept from an unresponsive person who has missed it more often than a colleague on duty. Recording who is away, who is unresponsive and who missed an offer is only tested.
- **Ties.** A ticket whose contract can afford a miss is never offered before an otherwise equal one whose contract can't, if someone is free to take that one. That goes for late tickets too. Only tickets that the worker has already read are compared. Working out the work left, which is part of being equal, is only tested.
- **The late share.** While late tickets have less than their share of a skill's staff, and someone is free to take one, only such tickets are offered. They go in the order that NOTES.md gives, and beyond their share they wait for the others. Nobody is interrupted to restore the share. That every late ticket is started in the end is only tested.
- **Giving way.** When a plan says that one ticket gives way to another, it expects the other to be on time. That this holds among the `deferred` entries of a whole round of offers is only tested, and so is keeping a ticket that there's room for.
- **Timers.** The worker never sets its timer for later than the next minute when a ticket becomes late, an offer runs out, a holder's shift ends, or a ticket whose wait is up could go to someone idle. That it wakes then is only tested.
- **Allowances.** Each ticket, and each miss, is counted once, for its own client, present severity and month. At each offer and report, the misses are exactly the tickets whose clocks are over the promise, or were when they were finished. Spending the misses that are left keeps the promised share of the tickets counted so far, and one more breaks it. A later regrade can take some of those misses away. The plan is never told that a promise has more misses left than it has, but that it's told of them all is only tested.
- **Refusals.** A refused event changes nothing, except that in a replay its time passes.
- **Saving.** The worker prints a batch of entries only after the journal has written and synced it.

## What's checked as it runs
- The person that the plan proposes for a ticket is checked before each offer, so no rule above depends on the plan.
- A journal is refused if a line can't be read, or doesn't fit those before it, as when it gives someone a second ticket. It has no checksums, so damage that leaves a plausible entry isn't noticed.

## What's only tested
- An independent auditor follows random days minute by minute, through a change of clocks, a holiday and the end of a month, with backdated events, second questions, regrades and reskills. It checks the clocks, promised minutes, work left, ties, late share, who gets each ticket, the waits after missed offers, handovers and the figures in the entries.
- The plan is a heuristic. For one person it's compared with a search of every schedule, with one contract or with equal efforts, and without the margin. The margin's size is tested to the minute. For a team, its schedules are checked to be possible, and a simulated week of rushes has to keep every promise.
- Afternoons with overlapping shifts, one shift after another, or a late ticket and one expert, are compared with a search of all the offers that the rules allow, 1,000 of each. The simplest of each kind is also tried with 80 people, and with 200 more tickets. Where no miss is at stake, the order among free people has to stand.
- That `run` takes in waiting input before it offers, and for no more than five seconds.
- Under endless overload, the late ticket that's first in line is started soon, in drawn teams with shared skills, and with people who are absent, miss offers or are never free.
- Offers to people who have left their desks don't keep a ticket from a colleague who does one job after another, for jobs of 5 to 60 minutes.
- Reading the config and the events, and the wording of reasons and reports.
- Restarts, changed configs, clocks that go back, signals, kills, power cuts, failing disks, damaged input and reports beside a busy worker run on a simulated machine. The scripts in test/ run the built program, with both shapes of backlog at 10,000 tickets. They also check that it listens while it plans, and doesn't slow down over weeks of unanswered offers, finished tickets, regrades or reskills.
