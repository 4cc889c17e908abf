# Notes

## Rules that must always hold
Comments in src/ refer to these by number.

1. My ticket's clock counts exactly my working minutes, leaving out those when a question to me was outstanding. Passing the ticket to someone else never resets or stops it.
2. Between otherwise equal tickets, the one whose promise has no misses left goes first.
3. Tickets that are already late keep their share of the staff.
4. A ticket is with at most one person, who is qualified and on duty. It doesn't stay with someone who hasn't accepted it or has gone home, and doesn't wait while someone who may take it is idle. Once its wait after a missed offer is up, that's anyone who is qualified and on duty.
5. Every ticket, and every miss, counts toward exactly one promise, and a promise that stays within the misses it's said to have is kept. Those are as things stand, so a ticket that's regraded away can take some with it.
6. Nothing that the worker has announced is forgotten, even after a crash. That includes a ticket's corrected skill and estimate.
7. Offers to people who have left their desks never keep a ticket from a colleague for good.
8. A refused line changes nothing in a replay, except that its time passes.
9. A regrade never changes what a ticket's clock has counted, or whether it's late at the regrade's own time.
10. However often it's regraded, a ticket that has spent more than a severity's hours at that severity is late, unless the config was changed.
11. Correcting a ticket's skill never changes its clock, its deadline or the promise that it counts toward.
12. No ticket is given up for one that the same plan gives up too.

## Other rules
SPEC.md and README.md give the rest, and README.md explains the terms.

### Time
- An event's seconds are dropped. A ticket whose clock runs out at closing time is on time until the client opens again.
- Hours that run past midnight belong to the day on which they begin, and so does a holiday's effect on them.
- A promise, an estimate and `accept_minutes` are each from one minute to 366 days' worth of minutes. Times are from 1970 to 9999.
- `open`, `ask`, `answer`, `regrade` and `finish` can be backdated by `at`, but not to before the ticket's opening or its last question, answer or regrade. Other events take effect when they arrive. In `run`, an `at` in the next minute counts as now, and a later one is refused.
- A time that's far ahead is believed, in `run` as in a replay, since it may be a real long gap. So it makes every running ticket late.

### Contracts
- A severity gives a ticket no precedence beyond its deadline and its allowance. Late tickets of all severities share one queue.
- A contract that's already broken is protected like one with no misses left, since more tickets can bring it back.
- Of two rehearsed plans, the better is the one whose least affordable miss is more affordable, and so on down their misses. So any number of misses that can be afforded may be spent to save one that can't.
- A miss may be spent only to give another contract a margin. So a ticket can be given up although all would just fit by their estimates, even if that's its contract's last miss. Without the margin, a small overrun costs a miss that can't be afforded.

### Tickets
- A ticket's id can't be used again, so an `open` or a `finish` that's sent twice is refused the second time.
- Anyone may ask about a ticket or finish it, whoever has it. Either frees that person. An answered ticket waits its turn again.
- "Otherwise equal" means the same skill, deadline and estimated work left. Late tickets go in the order that they became late, and one that was paused while late goes by when it was answered, as if that were its deadline.
- A ticket that has outrun its estimate is expected to need another quarter of it. The plan's margin is half the work left, rounded down, plus `accept_minutes`.
- In the plan, a ticket in hand has already spent a miss if its work left is more than the shifts of those who are qualified have before it's due.
- `deferred` is announced once in each wait, and only when an offer is made. An offer or a question ends a wait, and after a regrade or a reskill it may be announced afresh. It's a forecast, and the ticket may still be on time. It gives the first reason of that round of offers, unless a later plan has kept the ticket, or given up the one that it gave way to.

### Regrades
- A regraded ticket takes any miss with it. The promise that it leaves loses the allowance that it earned, even if that breaks it.
- A regrade is refused if the ticket is unknown or finished, if the client lacks that severity, if it's backdated too far, if the ticket already has that severity, or if its clock was over its promise at the regrade's own time. The first of those is the reason given.
- In the report, a promise has a row for each month in which it has tickets, so one whose tickets have all left has none. Within a month and client, `standard` comes first, and then the others by name.

### Reskills
- The estimate is replaced even if the ticket was opened with one of its own, and everyone's work so far counts against it.
- An offer that's taken back for lack of the new skill isn't a missed offer, so it adds nothing to the wait and makes nobody unresponsive.
- A late ticket goes by its new skill's late share.
- A reskill is refused if the ticket is unknown or finished, if there's no such skill, or if the ticket already has that skill, even with a new estimate. The first of those is the reason given.

### Staff
- Since the late share is rounded up, a lone expert does late tickets first, even if that costs a miss that a contract can't afford. Rounding down would let late tickets wait forever.
- Someone who has a late ticket counts toward the late share of each of their skills, but not against an older late ticket of another skill. Since each skill's share is also rounded up, a center with many skills gives late tickets more than `late_share` of its whole staff.
- Offers to someone unresponsive don't count toward the late share until they're accepted. So late tickets can have more than their share for a while.
- Between people who can start equally soon, a ticket goes to whoever has let the fewest of its offers run out, then to whoever last worked on it, then to the one with the fewest skills, then to the one longest without an offer. Where a miss or a margin is at stake, the plan may pass over that person, because they're leaving, or to keep them for a ticket that's waiting or will be handed over. That goes for late tickets too.
- While someone is unresponsive, a ticket that they let run out isn't offered to them again until each qualified colleague on duty has had as many chances, or the ticket's wait is up. That goes for late tickets too.
- That wait is `accept_minutes` times the number of the ticket's offers that have run out, whoever had them, since it was last accepted. It's counted in ordinary minutes from the latest of those `taken_back` entries, through pauses and restarts. From the minute when it's up, until another offer runs out, anyone qualified, on duty and free may take the ticket.
- A handover happens in the minute that the shift ends. The work done still counts, and the ticket competes with the others that are waiting. If the worker was down then, it hands over when it's back, even if that shift has begun again.
- Someone who is `away` stays so, across shifts, until `back`.

### Input
- In `run`, a sender of 4 KB or more at a time has 10 ms to send the next piece before its input counts as paused. Once input has held up the offers for its five seconds, the worker finishes that round of offers before it waits again.
- After a signal, `run` saves what it has read and leaves the offers to the next run.
- A replay weighs the events of one minute together, up to an `accept` of a waiting ticket that isn't refused.

### Restarts and a changed config
- A crash can fall between saving an entry and printing it. `history` has it, and an offer that nobody saw runs out as usual.
- A last line of the journal that's unfinished, or isn't JSON, is left out, since a power cut can leave either. The next `run` moves it to dropped.txt, in the same folder. Any other line that can't be read, or doesn't fit those before it, stops the command.
- A ticket keeps its severity, and the minutes that it was promised when it was opened or last regraded. So a new `within_hours` applies only to later openings and regrades, but a new `share` applies to every month.
- A ticket keeps the skill and the estimate that it was opened or last reskilled with, even if that skill's usual minutes change or it leaves the config.
- A new calendar applies to the whole life of unfinished tickets, and so to the minutes that they have spent at each severity. A saved regrade stands, even if the ticket was late then by the new calendar.
- A client or a severity that the journal names has to stay in the config. Staff can be removed, and their tickets are handed over.
