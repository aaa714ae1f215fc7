#!/usr/bin/env python3
"""Runs the built program, $PROGRAM, on a lifetime's diary and on the longest possible scarf."""
import datetime
import json
import os
import random
import subprocess
import time

TODAY = datetime.date(2027, 1, 7)


def sit(diary, typed):
    started = time.monotonic()
    command = [os.environ["PROGRAM"], diary, "--today", str(TODAY)]
    said = subprocess.run(command, input=typed, capture_output=True, text=True, check=True).stdout
    print(f"{time.monotonic() - started:.2f} s for {typed[-40:]!r}")
    return " ".join(said.split())


# Eighty years and thirty yarns, some frequent and some rare. Swimming is due today.
dice = random.Random(1)
friends = [f"Friend{number}" for number in range(29)]
pages = {}
for days_ago in range(1, 80 * 365):
    seen = [name for rank, name in enumerate(friends) if dice.random() < 0.5 * 0.77**rank]
    lines = ["The weather turned again and I spent most of the morning on small jobs."] * 2
    lines.append(f"Saw {', '.join(seen)}." + (" Swam." if days_ago % 9 == 0 else ""))
    pages[str(TODAY - datetime.timedelta(days_ago))] = [{"line": line} for line in lines]
with open("life.json", "w") as file:
    json.dump({"pages": pages}, file)

sit("life.json", f"/track swimming, {', '.join(friends)}")
said = sit("life.json", "A quiet day.")
assert "Row 29,200" in said and "swimming every ninth day" in said and "dropped: Jan 7" in said, said
assert "swimming every ninth day" in sit("life.json", "/patterns")
assert sit("life.json", "/scarf all").count(" (") == 29_200
said = sit("life.json", "/since swimming")
assert said.endswith("Your longest stretch is 9 days: Dec 30 2026 to Jan 7."), said

# Mondays and Fridays, and then no Friday is written for eighty years.
days = [TODAY - datetime.timedelta(days_ago) for days_ago in range(80 * 365, 0, -1)]
days = days[:42] + [day for day in days[42:] if day.weekday() != 4]
pages = {str(day): [{"line": "Swam." if day.weekday() in (0, 4) else "Quiet."}] for day in days}
with open("fridays.json", "w") as file:
    json.dump({"pages": pages}, file)

said = sit("fridays.json", "/track swimming\nJan 1: A quiet day.")
assert "every Monday and Friday" in said and "dropped: Jan 1 " in said and len(said) < 1000, said

# Thirty yarns that keep loose or monthly time for eighty years, with a slip now and then and one day
# in ten skipped. Swimming and rent never slip, and each drops a stitch today.
days = [TODAY - datetime.timedelta(days_ago) for days_ago in range(1, 80 * 365)]
names = {day: ["rent"] if day.day == 7 else [] for day in days}
for rank, name in enumerate(["swimming"] + friends[:28]):
    at, shortest = 9, 8 + rank
    while at < len(days):
        names[days[at]].append(name)
        slips = rank > 0 and dice.random() < 0.05
        at += dice.randint(1, 60) if slips else dice.randint(shortest, shortest * 5 // 4)
pages = {
    str(day): [{"line": f"Saw {', '.join(names[day])}."}]
    for at, day in enumerate(days)
    if at < 100 or dice.random() < 0.9
}
with open("loose.json", "w") as file:
    json.dump({"pages": pages}, file)

sit("loose.json", f"/track swimming, rent, {', '.join(friends[:28])}")
said = sit("loose.json", "A quiet day.")
for rhythm in ["swimming every 8 to 10 days", "rent on the 7th of each month"]:
    assert f"{rhythm}. It was due in this row and isn't there" in said, said

# Weekly or daily yarns, among which nothing ever goes against a follower. So whether one stands
# depends on the first weeks, when Friend0 came irregularly, and Friend5 five days later.
for period in (7, 1):
    days = [TODAY - datetime.timedelta(days_ago) for days_ago in range(80 * 365, 0, -1)]
    names = {day: friends[at % period :: period] if at >= 70 else [] for at, day in enumerate(days)}
    for at in (0, 9, 17, 33):
        names[days[at]], names[days[at + 5]] = ["Friend0"], ["Friend5"]
    for at in range(70, 75):
        names[days[at]] = [name for name in names[days[at]] if name != "Friend5"]
    with open("steady.json", "w") as file:
        json.dump({"pages": {str(day): [{"line": f"Saw {', '.join(names[day])}"}] for day in days}}, file)

    said = sit("steady.json", f"/track swimming, {', '.join(friends)}\n/patterns")
    assert "Friend5 5 days after Friend0." in said and said.count("5 days after") == 1, said

# A mistyped year makes two thousand years of unknown rows.
entries = "".join(f"0001-01-0{day}: Tea.\n" for day in range(1, 6))
said = sit("ancient.json", f"/track tea\n{entries}today: Tea.")
assert "Row 739,988" in said and "dropped" not in said, said
assert sit("ancient.json", "/scarf all").count("(unknown)") == 739_988 - 6
said = sit("ancient.json", "/since tea")
assert "stretch" not in said and "739,982 of the 739,988" in said, said

# A loose rhythm is counted through all of them.
swims = [datetime.date(1, 1, 1) + datetime.timedelta(days) for days in (0, 8, 18, 27, 35)]
days = [swims[0] + datetime.timedelta(days) for days in range(36)]
entries = "".join(f"{day}: {'Swam.' if day in swims else 'Quiet.'}\n" for day in days)
sit("lake.json", f"{entries}/track swimming")
said = sit("lake.json", "Swam.")
assert "every 8 to 10 days" in said and "Feb 5 1, Jan 7 unknown:" in said, said

# One very long line.
assert "blue for tea" in sit("wordy.json", "/track tea\n" + "no tea, " * 200_000 + "tea")
