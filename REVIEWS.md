# Reviews

## 2027-01-09, at 724aeba
Three bugs, all in how offers are chosen. No wrong clock, wrong count or panic was seen.

### What was tried
- 1,000 random weeks of every kind of event, in 11 zones, with night shifts, holidays and changes of clocks. The clocks, deadlines, months and ends of shifts agreed with a separate count. Half were also read back as journals, which gave the same report, and then run under a changed config.
- 12,000 small days with true estimates, against a search for misses that could be avoided.
- Odd text, bad UTF-8, repeated fields, odd times and wrong configs.
- A second worker, a full output disk, the program piped into itself, and a journal that's cut short, moved, replaced or linked.
- Backlogs of up to 10,000 tickets with long promises and very unequal estimates.

### Bugs
The first two use this config:

    {"accept_minutes":10,"late_share":25,"skills":{"app":60,"db":60,"net":60},
     "clients":{
      "gold":{"share":100,"within_hours":1.5,"calendar":{"zone":"UTC","hours":["mon-sun 00:00-24:00"]}},
      "bulk":{"share":50,"within_hours":8,"calendar":{"zone":"UTC","hours":["mon-sun 00:00-24:00"]}}},
     "shifts":{"all":{"zone":"UTC","hours":["mon-sun 00:00-24:00"]}},
     "staff":{"asha":{"shift":"all","skills":["app","db"]},"bala":{"shift":"all","skills":["app","net"]}}}

#### 1. A late ticket takes the only expert, and a promise is broken while a colleague sits idle
Input, to `replay`:

    {"type":"open","ticket":"D","client":"gold","skill":"db","at":"2027-01-11T11:00:00Z"}
    {"type":"open","ticket":"L","client":"bulk","skill":"app","at":"2027-01-11T02:00:00Z"}

**Right:** L, which is late, goes to bala, and D to asha, who alone knows db. Late tickets have their share, and D is on time. SPEC.md spends a miss only when some must be late, and gold has none to spend. The program does just this if L is opened at 04:00, and so isn't late yet. NOTES.md says only that the plan "may" keep a person for another ticket, but nobody gains by this choice.

**Seen:** L is offered to asha, and bala gets nothing. D is `deferred`, as "nobody qualified is free soon enough to finish it in time". If asha accepts each offer at once and works to the estimates, D is late at 12:31 and gold is "broken by 1".

#### 2. `run` gives out its staff before it has weighed all of a file of events
Input:

    seq 1100 | sed 's/.*/{"type":"open","ticket":"B&","client":"bulk","skill":"app"}/' > in
    echo '{"type":"open","ticket":"G","client":"gold","skill":"app"}' >> in
    tmp/main run --config config.json --data data < in

**Right:** G gets one of the two offers. NOTES.md says that events that arrive together are weighed together, and these were all there before the worker started. G does get one with `seq 900`, and in a replay of all 1,101 in one minute.

**Seen:** B1 and B2 are offered, though bulk has hundreds of misses left. The report then has G, whose promise has none, as "expected to be late: nobody qualified is free soon enough". The file is 68 KB, as a first import or the backlog after an outage could be.

#### 3. A few long tickets make a round of offers take minutes
Input, to `replay`: 40 staff with one skill, `accept_minutes` 10, and every calendar `mon-fri 09:00-17:00` in UTC. bulk is promised 50% within 40 hours, and gold 100% within 41. At 2027-01-11T09:00:00Z, open 10,000 bulk tickets with `effort_minutes` 10, and then 80 gold ones with 960.

**Right:** the 40 offers take seconds. Without the 80 gold tickets they take 1.8 s in all. README.md warns that long queues cost more, but its worst time for 10,000 tickets is 0.7 s an offer, and that's with 300 staff.

**Seen:** 248 s, or 6 s an offer. With 25 staff, 5,000 short tickets and 50 long ones it's 39 s, against 0.13 s without the long ones.

### For the owner to decide
Each of these was seen. README.md or NOTES.md allows it, or leaves it open, but it could hurt a user.

1. **A reskill takes the ticket from a holder who lacks the new skill,** though the request was that they carry on. That may well be the usual case. If nobody has the new skill, nobody works on the ticket, and its clock runs. This is the open question in NOTES.md.
2. **A lone expert does late tickets first, and the plan doesn't foresee that a ticket that it gives up will be one.** Give one person B (40 minutes' work, due in 1 hour, and its promise can afford a miss), and G1 and G2 (100 and 60 minutes, due in 3 hours, promised 100%). B "gives way to G1", and the report doesn't expect G2 to be late. But B becomes late and goes before G2, so both miss. Doing B first would have cost only G2.
3. **New tickets still go first to people who are known to be unresponsive.** With four of those and an idle colleague who has more skills, each new ticket spends 40 minutes on dead offers, and a half-hour job misses a one-hour promise.
4. **A backdated `finish` undoes a miss with no `on_time` entry.** Only `is_late` in `finished` shows it, so whoever counts `late` and `on_time` entries has a miss too many.
5. **A journal that has lost whole lines from its end is believed without a word.** One lost line dropped 144 announced tickets. If it lacks only its last newline, as an editor may leave it, that whole batch is left out: `run` says so, but `report` doesn't.
6. **One mistyped date in a replay makes every running ticket late,** even if that line is refused. And in `run`, an `open` dated 1970 is taken, and is a miss at once.
7. **A new calendar applies to the past.** Widening a client's hours made an unfinished ticket late at the restart.
8. **A regrade can break the promise that the ticket leaves,** by taking away allowance that was already spent.
9. **A ticket can be given up although all would fit,** to give another promise a margin, even if that's its own promise's last miss.
10. **An accepted ticket is never taken back for lack of progress.** A half-hour job stayed seven hours with its holder, and went late, beside an idle colleague.

Also, `report` and `history` exit with 101 when their output's disk is full, where README.md says 2. They do say that they couldn't write.
