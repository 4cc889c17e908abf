#!/usr/bin/env python3
"""Runs the built worker, $PROGRAM, on the real clock, with a large center and a large backlog.

The first argument sets the number of tickets, and the second the shape of the load.
"""
import collections, datetime, json, os, random, signal, subprocess, sys, threading, time

TICKETS = int(sys.argv[1]) if len(sys.argv) > 1 else 10_000
STAFF = 300

# `age` is the most minutes that a ticket has waited, and `batch` how many people come free at once.
Shape = collections.namedtuple("Shape", "skills skills_each clients hours efforts age batch")
shape = {
    # About half of the backlog is late already, and a quarter of the staff can do each ticket.
    "mixed": Shape(12, 3, 40, range(4, 9), (15, 90), 720, STAFF),
    # All of the backlog has to be planned, over longer queues, and anyone can do any ticket.
    "crowded": Shape(2, 2, 20, range(4, 21), (10, 120), 1, 5),
}[sys.argv[2] if len(sys.argv) > 2 else "mixed"]
program = os.environ["PROGRAM"]
rng = random.Random(1)

always = {"zone": "Asia/Kolkata", "hours": ["mon-sun 00:00-24:00"]}
skills = [f"skill{n}" for n in range(shape.skills)]
staff = {f"p{n}": {"shift": "all", "skills": rng.sample(skills, shape.skills_each)} for n in range(STAFF)}
with open("center.json", "w") as file:
    json.dump({
        "accept_minutes": 30,
        "late_share": 20,
        "skills": {skill: 45 for skill in skills},
        "clients": {
            f"c{n}": {"share": 60 + n, "within_hours": shape.hours[n % len(shape.hours)], "calendar": always}
            for n in range(shape.clients)
        },
        "shifts": {"all": always},
        "staff": staff,
    }, file)

now = datetime.datetime.now(datetime.timezone.utc)
backlog = {
    f"T{n}": {
        "type": "open",
        "ticket": f"T{n}",
        "client": f"c{rng.randrange(shape.clients)}",
        "skill": rng.choice(skills),
        "effort_minutes": rng.randint(*shape.efforts),
        "at": (now - datetime.timedelta(minutes=rng.randrange(shape.age))).isoformat(),
    }
    for n in range(TICKETS)
}

center = ["--config", "center.json", "--data", "data"]
worker = subprocess.Popen([program, "run", *center], stdin=subprocess.PIPE, stdout=subprocess.PIPE, text=True)
watchdog = threading.Timer(600, worker.kill)
watchdog.daemon = True
watchdog.start()
heard, counts, offers = [], collections.Counter(), {}


def send(events):
    worker.stdin.write("".join(json.dumps(event) + "\n" for event in events))
    worker.stdin.flush()


def listen_until(kind, count):
    while counts[kind] < count:
        heard.append(worker.stdout.readline())
        entry = json.loads(heard[-1])
        counts[entry["type"]] += 1
        assert entry["type"] != "refused", entry
        if entry["type"] == "offered":
            assert entry["staff"] not in offers, entry
            assert backlog[entry["ticket"]]["skill"] in staff[entry["staff"]]["skills"], entry
            offers[entry["staff"]] = entry["ticket"]
        elif entry["type"] == "finished":
            del offers[entry["freed"]]


def timed(what, work):
    start = time.monotonic()
    work()
    print(f"{what}: {time.monotonic() - start:.3f} s")


def take_backlog():
    sender = threading.Thread(target=send, args=(backlog.values(),))
    sender.start()
    listen_until("opened", TICKETS)
    listen_until("offered", STAFF)
    sender.join()


def finish(count):
    expected = counts["offered"] + count
    send({"type": "finish", "ticket": ticket} for ticket in list(offers.values())[:count])
    listen_until("offered", expected)


def report():
    text = subprocess.run([program, "report", *center], check=True, capture_output=True, text=True).stdout
    assert text.count("offered to") == STAFF


try:
    timed(f"taking in {TICKETS} tickets", take_backlog)
    timed("one person comes free", lambda: finish(1))
    timed(f"{shape.batch} people come free", lambda: finish(shape.batch))
    timed("a report beside the worker", report)

    worker.terminate()
    heard.append(worker.stdout.read())
    assert worker.wait() == -signal.SIGTERM
finally:
    worker.kill()

history = subprocess.run([program, "history", "--data", "data"], check=True, capture_output=True, text=True)
assert history.stdout == "".join(heard)
