#!/usr/bin/env python3
"""Runs the built program, $PROGRAM, on a lifetime's diary and on the longest possible scarf."""
import datetime
import json
import os
import random
import subprocess
import time

TODAY = datetime.date(2027, 1, 7)


def sit(diary, typed):
    started = time.monotonic()
    command = [os.environ["PROGRAM"], diary, "--today", str(TODAY)]
    said = subprocess.run(command, input=typed, capture_output=True, text=True, check=True).stdout
    print(f"{time.monotonic() - started:.2f} s for {typed[-40:]!r}")
    return " ".join(said.split())


# Eighty years and thirty yarns, some frequent and some rare. Swimming is due today.
dice = random.Random(1)
friends = [f"Friend{number}" for number in range(29)]
pages = {}
for days_ago in range(1, 80 * 365):
    seen = [name for rank, name in enumerate(friends) if dice.random() < 0.5 * 0.77**rank]
    lines = ["The weather turned again and I spent most of the morning on small jobs."] * 2
    lines.append(f"Saw {', '.join(seen)}." + (" Swam." if days_ago % 9 == 0 else ""))
    pages[str(TODAY - datetime.timedelta(days_ago))] = [{"line": line} for line in lines]
with open("life.json", "w") as file:
    json.dump({"pages": pages}, file)

sit("life.json", f"/track swimming, {', '.join(friends)}")
said = sit("life.json", "A quiet day.")
assert "Row 29,200" in said and "swimming every ninth day" in said and "dropped: Jan 7" in said, said
assert "swimming every ninth day" in sit("life.json", "/patterns")
assert sit("life.json", "/scarf all").count(" (") == 29_200

# Mondays and Fridays, and then no Friday is written for eighty years.
days = [TODAY - datetime.timedelta(days_ago) for days_ago in range(80 * 365, 0, -1)]
days = days[:42] + [day for day in days[42:] if day.weekday() != 4]
pages = {str(day): [{"line": "Swam." if day.weekday() in (0, 4) else "Quiet."}] for day in days}
with open("fridays.json", "w") as file:
    json.dump({"pages": pages}, file)

said = sit("fridays.json", "/track swimming\nJan 1: A quiet day.")
assert "every Monday and Friday" in said and "dropped: Jan 1 " in said and len(said) < 1000, said

# A mistyped year makes two thousand years of unknown rows.
entries = "".join(f"0001-01-0{day}: Tea.\n" for day in range(1, 6))
said = sit("ancient.json", f"/track tea\n{entries}today: Tea.")
assert "Row 739,988" in said and "dropped" not in said, said
assert sit("ancient.json", "/scarf all").count("(unknown)") == 739_988 - 6

# One very long line.
assert "blue for tea" in sit("wordy.json", "/track tea\n" + "no tea, " * 200_000 + "tea")
