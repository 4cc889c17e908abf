#!/usr/bin/env python3
"""Checks that the built worker, $PROGRAM, still listens during a long round of offers."""
import json, os, random, signal, subprocess, threading

TICKETS, STAFF = 10_000, 2_000
rng = random.Random(1)
always = {"zone": "UTC", "hours": ["mon-sun 00:00-24:00"]}
run = [os.environ["PROGRAM"], "run", "--config", "center.json", "--data", "data"]


def write_config(staff):
    with open("center.json", "w") as file:
        json.dump({
            "accept_minutes": 10,
            "late_share": 20,
            "skills": {"x": 45},
            "clients": {f"c{n}": {"share": 60 + n, "within_hours": 4 + n, "calendar": always} for n in range(17)},
            "shifts": {"all": always},
            "staff": {f"p{n}": {"shift": "all", "skills": ["x"]} for n in range(staff)},
        }, file)


def opening(ticket):
    client, effort = f"c{rng.randrange(17)}", rng.randint(10, 120)
    return {"type": "open", "ticket": ticket, "client": client, "skill": "x", "effort_minutes": effort}


# The backlog is there first, and then all of the staff come at once.
write_config(0)
backlog = "".join(json.dumps(opening(f"T{n}")) + "\n" for n in range(TICKETS))
subprocess.run(run, input=backlog, text=True, check=True, stdout=subprocess.DEVNULL)
write_config(STAFF)
worker = subprocess.Popen(run, stdin=subprocess.PIPE, stdout=subprocess.PIPE, text=True)
watchdog = threading.Timer(600, worker.kill)
watchdog.daemon = True
watchdog.start()
offers = []


def listen_for(kind):
    while True:
        entry = json.loads(worker.stdout.readline())
        assert entry["type"] != "refused", entry
        if entry["type"] == "offered":
            offers.append(entry)
            assert len(offers) < STAFF, f"nothing was {kind} until all of the offers had been made"
        if entry["type"] == kind:
            return entry


def tell(event, confirmation):
    print(json.dumps(event), file=worker.stdin, flush=True)
    listen_for(confirmation)


try:
    offer = listen_for("offered")
    tell({"type": "accept", "ticket": offer["ticket"], "staff": offer["staff"]}, "accepted")
    tell({"type": "ask", "ticket": offer["ticket"]}, "asked")
    tell({"type": "answer", "ticket": offer["ticket"]}, "answered")
    tell({"type": "finish", "ticket": offer["ticket"]}, "finished")
    tell({"type": "away", "staff": offer["staff"]}, "away")
    tell({"type": "back", "staff": offer["staff"]}, "back")
    tell(opening("new"), "opened")

    # At the end of its input it goes on with the offers, and a signal stops it between them.
    worker.stdin.close()
    for _ in range(10):
        listen_for("offered")

    worker.terminate()
    assert len(offers) + worker.stdout.read().count('"type":"offered"') < STAFF
    assert worker.wait() == -signal.SIGTERM
finally:
    worker.kill()
