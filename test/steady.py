#!/usr/bin/env python3
"""Checks that the built program, $PROGRAM, doesn't slow down as the days go by.

In each story the same few tickets stay unfinished, while one thing happens again and again.
"""
import datetime, json, os, resource, subprocess

START = datetime.datetime(2027, 1, 11, tzinfo=datetime.timezone.utc)
DAYS, LONGER = 3, 8


def calendar(hours):
    return {"zone": "UTC", "hours": [f"mon-sun {hours}"]}


with open("center.json", "w") as file:
    json.dump({
        "accept_minutes": 1,
        "late_share": 20,
        "skills": {"x": 30, "y": 30},
        "clients": {"c": {
            "share": 90,
            "within_hours": 4,
            "calendar": calendar("09:00-17:00"),
            "severities": {"urgent": {"share": 100, "within_hours": 1}},
        }},
        "shifts": {"early": calendar("00:00-12:00"), "late": calendar("12:00-24:00"), "all": calendar("00:00-24:00")},
        "staff": {
            **{f"p{n}": {"shift": ["early", "late"][n % 2], "skills": ["x"]} for n in range(6)},
            "quick": {"shift": "all", "skills": ["y"]},
        },
    }, file)


def opening(ticket):
    return {"type": "open", "ticket": ticket, "client": "c", "skill": "x"}


def done_at_once(ticket):
    accept = {"type": "accept", "ticket": ticket, "staff": "quick"}
    return [{**opening(ticket), "skill": "y"}, accept, {"type": "finish", "ticket": ticket}]


def regrades(hour):
    pause = [{"type": "ask", "ticket": "A"}] if hour == 0 else []  # Or it would soon be late.
    return pause + [{"type": "regrade", "ticket": "A", "severity": name} for name in ["urgent", "standard"] * 100]


def reskills(hour):
    return [{"type": "reskill", "ticket": "A", "skill": skill} for skill in ["y", "x"] * 100]


# What happens in each hour. Nobody accepts an offer of those few tickets, so those run out too.
stories = {
    "nothing": lambda hour: [],
    "questions": lambda hour: [{"type": kind, "ticket": "A", "question": f"q{hour}"} for kind in ["ask", "answer"]],
    "absences": lambda hour: [{"type": kind, "staff": f"p{hour % 6}"} for kind in ["away", "back"]],
    "other tickets": lambda hour: [opening(f"T{hour}"), {"type": "finish", "ticket": f"T{hour}"}],
    "quick accepts": lambda hour: [event for n in range(100) for event in done_at_once(f"T{hour}-{n}")],
    "regrades": regrades,
    "reskills": reskills,
}


def cpu_seconds(story, days):
    events = [(0, opening(ticket)) for ticket in "ABC"]
    events += [(hour, event) for hour in range(days * 24) for event in story(hour)]
    events.append((days * 24, {"type": "finish", "ticket": "A"}))
    lines = [json.dumps({**event, "at": (START + datetime.timedelta(hours=hour)).isoformat()}) for hour, event in events]
    before = resource.getrusage(resource.RUSAGE_CHILDREN).ru_utime
    replay = [os.environ["PROGRAM"], "replay", "--config", "center.json", "--report"]
    subprocess.run(replay, input="\n".join(lines), text=True, check=True, stdout=subprocess.DEVNULL)
    return resource.getrusage(resource.RUSAGE_CHILDREN).ru_utime - before


for name, story in stories.items():
    short, long = cpu_seconds(story, DAYS), cpu_seconds(story, DAYS * LONGER)
    print(f"{name}: {short:.2f} s, and {long:.2f} s for {LONGER} times as long")
    assert long < 3 * LONGER * max(short, 0.05), name  # Less than that is too short to measure.
