#!/usr/bin/env python3
"""Schedules 30 passes over 5,000 files with 100,000 gaps, and checks the rules that must hold."""
import csv
import os
import random
import subprocess
import time
from datetime import datetime, timedelta

FILES, GAPS, PASSES = 5000, 20, 30
rng = random.Random(1)
os.mkdir("data")
missing = {}
with open("log.csv", "w") as log:
    log.write("file,offset,length\n")
    for n in range(FILES):
        marks = bytearray()
        for _ in range(GAPS):
            piece = rng.randint(1, 400)
            log.write(f"file{n},{len(marks)},{piece}\n")
            marks += bytes(piece) + b"\1" * rng.randint(1, 1200 if rng.random() < 0.03 else 20)
        missing[f"file{n}"] = marks
        with open(f"data/file{n}", "wb") as file:
            file.write(b"x" * len(marks))


def day(number):
    return (datetime(2027, 3, 1) + timedelta(days=number)).strftime("%Y-%m-%dT%H:%M:%SZ")


def schedule(name, budgets, *options, longest=None):
    """Returns the share of the missing bytes that are asked for."""
    with open("passes.csv", "w") as passes:
        passes.write("pass,at,commands,bytes\n")
        passes.writelines(f"{i},{day(i)},{c},{b}\n" for i, (c, b) in enumerate(budgets))

    if longest:
        options += ("--longest", str(longest))
    started = time.monotonic()
    result = subprocess.run(
        [os.environ["PROGRAM"], "schedule", "-f", "data", "-m", "manifest.csv", "-l", "log.csv",
         "--passes", "passes.csv", *options], capture_output=True, text=True, timeout=60)
    assert result.returncode == 0, result.stderr
    print(f"{name} took {time.monotonic() - started:.1f} s")
    with open("sent.csv", "w") as sent:
        sent.write(result.stdout)

    listed = {file: bytearray(len(marks)) for file, marks in missing.items()}
    spare, deferred = [list(budget) for budget in budgets], 0
    for row in csv.DictReader(result.stdout.splitlines()):
        length = int(row["length"])
        span = slice(int(row["offset"]), int(row["offset"]) + length)
        assert 1 not in listed[row["file"]][span], row
        listed[row["file"]][span] = b"\1" * length
        if row["action"] == "defer":
            assert 0 not in missing[row["file"]][span], row
            deferred += length
        else:
            assert day(int(row["pass"])) < row["overwritten_at"], row
            assert not longest or length <= longest, row
            spare[int(row["pass"])][0] -= 1
            spare[int(row["pass"])][1] -= length

    assert min(map(min, spare)) >= 0
    for file, marks in missing.items():
        assert int.from_bytes(marks, "big") & ~int.from_bytes(listed[file], "big") == 0, file
    return 1 - deferred / sum(marks.count(1) for marks in missing.values())


def write_manifest(first_day, last_day):
    with open("manifest.csv", "w") as manifest:
        manifest.write("file,size,overwritten_at\n")
        for file, marks in missing.items():
            manifest.write(f"{file},{len(marks)},{day(rng.uniform(first_day, last_day))}\n")


write_manifest(0.1, 33)
assert schedule("few commands", [(50, 20_000_000)] * PASSES) > 0.5
assert schedule("more commands, and those sent", [(900, 20_000_000)] * PASSES,
                "--sent", "sent.csv") == 1
assert schedule("nearly enough", [(2500, 100_000)] * PASSES) > 0.9
assert schedule("limited requests", [(900, 20_000_000)] * PASSES, longest=300) > 0.4
assert schedule("tiny requests", [(10**9, 1_000_000)] * PASSES, longest=10) == 1

write_manifest(40, 400)
uneven = [(rng.choice([100, 2500, 5000]), rng.choice([7000, 120_000, 240_000]))
          for _ in range(PASSES)]
assert schedule("uneven passes that reach every file", uneven) > 0.7

# A schedule is compared with a plan for each pass, and these are passes whose plans take long.
assert schedule("a few limited requests", [(50, 20_000_000)] * PASSES, longest=300) > 0.02
assert schedule("a few bytes", [(60_000, 50_000)] * PASSES, longest=300) > 0.5
