# Reviews

## 2027-01-09, at 724aeba
Three bugs, all in how offers are chosen. No wrong clock, wrong count or panic was seen.

### What was tried
- 1,000 random weeks of every kind of event, in 11 zones, with night shifts, holidays and changes of clocks. The clocks, deadlines, months and ends of shifts agreed with a separate count. Half were also read back as journals, which gave the same report, and then run under a changed config.
- 12,000 small days with true estimates, against a search for misses that could be avoided.
- Odd text, bad UTF-8, repeated fields, odd times and wrong configs.
- A second worker, a full output disk, the program piped into itself, and a journal that's cut short, moved, replaced or linked.
- Backlogs of up to 10,000 tickets with long promises and very unequal estimates.

### Bugs
The first two use this config:

    {"accept_minutes":10,"late_share":25,"skills":{"app":60,"db":60,"net":60},
     "clients":{
      "gold":{"share":100,"within_hours":1.5,"calendar":{"zone":"UTC","hours":["mon-sun 00:00-24:00"]}},
      "bulk":{"share":50,"within_hours":8,"calendar":{"zone":"UTC","hours":["mon-sun 00:00-24:00"]}}},
     "shifts":{"all":{"zone":"UTC","hours":["mon-sun 00:00-24:00"]}},
     "staff":{"asha":{"shift":"all","skills":["app","db"]},"bala":{"shift":"all","skills":["app","net"]}}}

#### 1. A late ticket takes the only expert, and a promise is broken while a colleague sits idle
Input, to `replay`:

    {"type":"open","ticket":"D","client":"gold","skill":"db","at":"2027-01-11T11:00:00Z"}
    {"type":"open","ticket":"L","client":"bulk","skill":"app","at":"2027-01-11T02:00:00Z"}

**Right:** L, which is late, goes to bala, and D to asha, who alone knows db. Late tickets have their share, and D is on time. SPEC.md spends a miss only when some must be late, and gold has none to spend. The program does just this if L is opened at 04:00, and so isn't late yet. NOTES.md says only that the plan "may" keep a person for another ticket, but nobody gains by this choice.

**Seen:** L is offered to asha, and bala gets nothing. D is `deferred`, as "nobody qualified is free soon enough to finish it in time". If asha accepts each offer at once and works to the estimates, D is late at 12:31 and gold is "broken by 1".

#### 2. `run` gives out its staff before it has weighed all of a file of events
Input:

    seq 1100 | sed 's/.*/{"type":"open","ticket":"B&","client":"bulk","skill":"app"}/' > in
    echo '{"type":"open","ticket":"G","client":"gold","skill":"app"}' >> in
    tmp/main run --config config.json --data data < in

**Right:** G gets one of the two offers. NOTES.md says that events that arrive together are weighed together, and these were all there before the worker started. G does get one with `seq 900`, and in a replay of all 1,101 in one minute.

**Seen:** B1 and B2 are offered, though bulk has hundreds of misses left. The report then has G, whose promise has none, as "expected to be late: nobody qualified is free soon enough". The file is 68 KB, as a first import or the backlog after an outage could be.

#### 3. A few long tickets make a round of offers take minutes
Input, to `replay`: 40 staff with one skill, `accept_minutes` 10, and every calendar `mon-fri 09:00-17:00` in UTC. bulk is promised 50% within 40 hours, and gold 100% within 41. At 2027-01-11T09:00:00Z, open 10,000 bulk tickets with `effort_minutes` 10, and then 80 gold ones with 960.

**Right:** the 40 offers take seconds. Without the 80 gold tickets they take 1.8 s in all. README.md warns that long queues cost more, but its worst time for 10,000 tickets is 0.7 s an offer, and that's with 300 staff.

**Seen:** 248 s, or 6 s an offer. With 25 staff, 5,000 short tickets and 50 long ones it's 39 s, against 0.13 s without the long ones.

### For the owner to decide
Each of these was seen. README.md or NOTES.md allows it, or leaves it open, but it could hurt a user.

1. **A reskill takes the ticket from a holder who lacks the new skill,** though the request was that they carry on. That may well be the usual case. If nobody has the new skill, nobody works on the ticket, and its clock runs. This is the open question in NOTES.md.
2. **A lone expert does late tickets first, and the plan doesn't foresee that a ticket that it gives up will be one.** Give one person B (40 minutes' work, due in 1 hour, and its promise can afford a miss), and G1 and G2 (100 and 60 minutes, due in 3 hours, promised 100%). B "gives way to G1", and the report doesn't expect G2 to be late. But B becomes late and goes before G2, so both miss. Doing B first would have cost only G2.
3. **New tickets still go first to people who are known to be unresponsive.** With four of those and an idle colleague who has more skills, each new ticket spends 40 minutes on dead offers, and a half-hour job misses a one-hour promise.
4. **A backdated `finish` undoes a miss with no `on_time` entry.** Only `is_late` in `finished` shows it, so whoever counts `late` and `on_time` entries has a miss too many.
5. **A journal that has lost whole lines from its end is believed without a word.** One lost line dropped 144 announced tickets. If it lacks only its last newline, as an editor may leave it, that whole batch is left out: `run` says so, but `report` doesn't.
6. **One mistyped date in a replay makes every running ticket late,** even if that line is refused. And in `run`, an `open` dated 1970 is taken, and is a miss at once.
7. **A new calendar applies to the past.** Widening a client's hours made an unfinished ticket late at the restart.
8. **A regrade can break the promise that the ticket leaves,** by taking away allowance that was already spent.
9. **A ticket can be given up although all would fit,** to give another promise a margin, even if that's its own promise's last miss.
10. **An accepted ticket is never taken back for lack of progress.** A half-hour job stayed seven hours with its holder, and went late, beside an idle colleague.

Also, `report` and `history` exit with 101 when their output's disk is full, where README.md says 2. They do say that they couldn't write.

## 2027-01-09, second review, at 5f94b7c
Three more bugs, all in which tickets are left to miss. The first two need a change of shift. No lost entry or panic was seen. The bugs above weren't tried again, since the code is the same.

### What was tried
- 3,000 afternoons with two people, 2 to 5 tickets and true estimates, against a search of the offers that could have been made. A 100% promise had a miss that it needn't have in 1 of 1,000 with one shift, in 60 where one shift follows the other, and in 126 where they overlap.
- The `deferred` reasons of 20,000 small backlogs, for a ticket that gives way to a longer one that's called shorter, or to one that's given up too.
- 120 runs of the built worker with its input in random pieces, most of them ended by a signal or a kill. The history had all that was announced.
- Offers running out and a ticket going late on the real clock, and a restart with offers outstanding.
- Each setting of the example config with about 30 odd values, odd paths, closed standard streams, CRLF and a byte-order mark.
- A year's journal of 876,000 tickets (450 MB): a restart or a report takes 5 s. A replay of eight hours in which 300 staff answer no offer, with 10,000 late tickets, takes 56 s.

### Bugs
Each input is for `replay --config example/center.json`, where asha's shift ends at 12:30Z and chitra's begins. In **Seen**, each offer is then accepted at once, and the work takes just its estimate. Bugs 1 and 3 begin with these lines, so that rhein's third ticket earns it a miss:

    {"type":"open","ticket":"P1","client":"rhein","skill":"billing","at":"2027-01-11T09:00:00Z"}
    {"type":"finish","ticket":"P1","at":"2027-01-11T09:00:00Z"}
    {"type":"open","ticket":"P2","client":"rhein","skill":"billing","at":"2027-01-11T09:00:00Z"}
    {"type":"finish","ticket":"P2","at":"2027-01-11T09:00:00Z"}

#### 1. Before a change of shift, the miss falls on the promise that can't afford it
Input:

    {"type":"open","ticket":"T1","client":"thames","skill":"billing","effort_minutes":50,"at":"2027-01-11T11:30:00Z"}
    {"type":"open","ticket":"T2","client":"thames","skill":"billing","effort_minutes":50,"at":"2027-01-11T11:30:00Z"}
    {"type":"open","ticket":"R","client":"rhein","skill":"billing","effort_minutes":30,"at":"2027-01-11T11:00:00Z"}

**Right:** R gives way, and T1 and T2 are on time. There are 130 minutes of work to do by 13:30, and one person for billing at a time, so one ticket must be late. SPEC.md chooses that by allowance: rhein has a miss left, and thames has none. The program does just this if asha's shift runs on to 02:00 and chitra is removed, which gives the same staffed minutes.

**Seen:** R is offered first, and `--report` at 11:30 expects no ticket to be late. T2 is only `deferred` at 12:30, and is late at 13:31. thames ends "broken by 1", and rhein still has "1 miss left".

#### 2. The pressing ticket goes to someone who is about to leave, and misses though both could be on time
In the config, make the evening shift `mon-fri 16:00-02:00`, so that it overlaps the day's, and rhein's `within_hours` 16. Input:

    {"type":"open","ticket":"T","client":"thames","skill":"billing","at":"2027-01-11T12:20:00Z"}
    {"type":"open","ticket":"R","client":"rhein","skill":"billing","effort_minutes":240,"at":"2027-01-11T12:20:00Z"}

**Right:** T, which takes an hour and is due at 14:20, goes to chitra, who has eight hours left. R, which is due on Wednesday, goes to asha, who has ten minutes. Both are then on time, and SPEC.md spends a miss only when some must be late. The program does just this if chitra has only billing and is listed first. NOTES.md's order among free people does favor asha, but it lets the plan keep a person for another ticket, and nobody gains by this choice.

**Seen:** T is offered to asha, as "it's next in the plan, and can be on time", and R to chitra. T is handed over at 12:30 and waits until 16:20, while chitra does R. It's late at 14:21, with no `deferred` before that, and thames is "broken by 1".

#### 3. A contract's last miss is spent for a ticket that's given up too
Input:

    {"type":"open","ticket":"T1","client":"thames","skill":"billing","effort_minutes":110,"at":"2027-01-11T10:00:00Z"}
    {"type":"open","ticket":"T2","client":"thames","skill":"billing","effort_minutes":30,"at":"2027-01-11T10:00:00Z"}
    {"type":"open","ticket":"R","client":"rhein","skill":"billing","effort_minutes":40,"at":"2027-01-11T09:00:00Z"}

**Right:** asha does R and then T2, and only T1 is late. T1 and T2 can't both be on time, whatever happens to R, so R's miss buys nothing. Nor is it the miss for a margin that NOTES.md allows, since T2 is done 50 minutes early, and without T1 the program itself does R and then T2.

**Seen:** in the same minute, T1 is `deferred` as "gives way to T2, which is shorter", and R as "gives way to T1". asha does T2 first, so R and T1 are both late. thames is broken just the same, and rhein has "no misses left".

### For the owner to decide
Each of these was seen, and README.md or NOTES.md allows it.

1. **A short outage can put the whole staff on late tickets.** Four people have offers, one of a late ticket and three of tickets promised 100%, and `late_share` is 25. The worker comes back 15 minutes later. Their `accept`s, dated a minute after the offers, are refused, and all four count as unresponsive. So all four are offered late tickets, each as "had 0 of 4", and the other three tickets are `deferred`. One round of missed offers does the same with no outage.
2. **Raising a ticket's severity can send it to the back of the queue.** A 90-minute ticket that's next in line is regraded to a one-hour severity. It can't be on time, so its only expert gets an eight-hour job that's due in 40 hours. It's finished after 9.5 hours, where it would have taken 1.5.
3. **Lowering a ticket's severity can give it no more time.** Five hours into a 40-hour promise, a ticket is raised by mistake to a one-hour severity, and ten minutes later lowered to the four-hour one. It still has just 50 minutes left.
4. **An offer stands for up to a minute less than `accept_minutes`,** since seconds are dropped. With a setting of 1, an offer made at 32 seconds past was taken back 28 seconds later.
