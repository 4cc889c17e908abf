# triage

A worker that assigns support tickets by each client's own working calendar. It offers tickets to qualified staff, takes back the ones that aren't accepted, and hands work over when a shift ends. When some tickets must be late, it spends the misses that each contract can still afford, and says why.

Build it with `stet build`, and try the example day:

    tmp/main replay --config example/center.json example/monday.jsonl
    tmp/main replay --config example/center.json example/monday.jsonl --report

Or run it on the real clock:

    echo '{"type":"open","ticket":"T1","client":"thames","skill":"billing"}' |
      tmp/main run --config example/center.json --data data
    tmp/main report --config example/center.json --data data
    tmp/main history --data data T1

| Command | What it does |
|-|-|
| `run` | Reads events on standard input and prints entries, while it watches deadlines, offers and shifts. It stops at the end of its input or at a signal, and the next run carries on from the journal in `--data`. |
| `report` | Prints each contract's standing and each unfinished ticket's state. It can run beside the worker. |
| `history` | Prints the saved entries, of all tickets or one. It can run beside the worker. |
| `replay` | Runs the same rules over events that each have an `at`, and saves nothing. |

The exit code is 1 if any line was refused, and 2 if the command couldn't go on.

## The config
[example/center.json](example/center.json) has every setting. It's read at the start.

- `accept_minutes`: how long an offer stands.
- `late_share`: the percentage of each skill's staff on duty that late tickets keep.
- `skills`: the minutes of work that a ticket of each kind usually takes.
- `clients`: `share` percent of each one's tickets are to be finished `within_hours` of its `calendar`.
- `shifts`: a calendar for each. A calendar has a `zone`, `hours` such as `mon-fri 18:00-02:00`, and optional `holidays`.
- `staff`: each person's `shift` and `skills`.

## Events and entries
Both are JSON objects, one on a line, with a `type`. An event may say when it happened, in `at`.

| Event | Its fields | The entry that confirms it |
|-|-|-|
| `open` | `ticket`, `client`, `skill`, and optionally `effort_minutes` | `opened` |
| `accept` | `ticket`, `staff` | `accepted` |
| `ask`, `answer` | `ticket`, and a name in `question` if several may be outstanding | `asked`, `answered` |
| `finish` | `ticket` | `finished` |
| `away`, `back` | `staff` | `away`, `back` |

The worker's own entries are:

| Entry | What it means |
|-|-|
| `offered` | `staff` is to take the ticket, for this `reason`. `from` names a colleague who has worked on it. |
| `taken_back`, `handover` | `staff` no longer has the offer, or the accepted ticket, for this `cause`. |
| `deferred` | The ticket is expected to be late, and waits behind others, for this `reason`. |
| `late`, `on_time` | The ticket now counts as a miss, or turns out not to be one. |
| `refused` | That `line` of the input was wrong, for this `reason`. |

## How it chooses
Before each offer, it plans the waiting tickets over the staff's shifts, in order of deadline. When one doesn't fit, the miss goes to the contract with the most misses left, and between equals to the longer ticket. Since estimates can be wrong, a contract also gets a margin of time at the cost of any with more than twice as many misses left.

Someone who is free then gets, in this order: a late ticket, if those have less than their share of the staff; a ticket that can be on time; one that's expected to be late; any other late one. [NOTES.md](NOTES.md) has the details and the open questions.

With 300 staff, an offer takes about 1 ms with 2,000 tickets waiting, 20 ms with 10,000, and half a second with 100,000.

## What's proved
- A running clock gains one for each working minute of the calendar it's given, in any time zone, and a paused one gains nothing. It's paused exactly while a question is outstanding, and asking or answering doesn't change its reading. Its deadline says "late" exactly when that reading is over the promise. Which minutes are working ones, and that each ticket is given its own client's calendar, are only tested.
- No offer, acceptance, taking back or handover changes any ticket's clock.
- Among the tickets put up for a choice, a contract with misses left never goes before an otherwise equal one with none, and nothing goes before a late ticket that's marked as owed its share. Finding those tickets, and counting the staff on late ones, are only tested.
- Spending the misses that are left keeps the promised share, and one more breaks it. Counting the tickets and misses is only tested.
- The worker prints a batch of entries only after the journal has synced it. What's written, and reading it back, are only tested.

## What's only tested
- An independent auditor follows random days minute by minute, and checks the clocks, ties, late share, qualifications, offers, handovers and counts of misses.
- The plan is a heuristic. For one person it's compared with a search of every schedule, with one contract or with equal efforts. For a team, its schedules are checked to be possible, and a simulated week of rushes has to keep every promise.
- Restarts, kills, power cuts, failing disks, damaged input and reports beside a busy worker run on a simulated machine. The scripts in test/ run the built program, with a backlog of 10,000 tickets.
