#!/usr/bin/env python3
"""Runs each command on a million pieces in 1,000 files, with 30% of the pieces lost."""
import os
import random
import subprocess
import time
import zlib

FILES, PIECES, PIECE = 1000, 1000, 64
rng = random.Random(1)
os.mkdir("data")
lost_bytes = 0
with open("manifest.csv", "w") as manifest, open("log.csv", "w") as log:
    manifest.write("file,size,overwritten_at\n")
    log.write("file,offset,length,crc32\n")
    for n in range(FILES):
        manifest.write(f"file{n},{PIECES * PIECE},9000-01-0{1 + n % 9}T00:00:00Z\n")
        pieces = [rng.randbytes(PIECE) if rng.random() > 0.3 else None for _ in range(PIECES)]
        lost_bytes += pieces.count(None) * PIECE
        with open(f"data/file{n}", "wb") as file:
            file.write(b"".join(piece or bytes(PIECE) for piece in pieces))
        log.writelines(
            f"file{n},{i * PIECE},{PIECE},{zlib.crc32(piece):08x}\n"
            for i, piece in enumerate(pieces) if piece)


def run(*command):
    started = time.monotonic()
    inputs = ["--folder", "data", "--manifest", "manifest.csv", "--log", "log.csv"]
    result = subprocess.run(
        [os.environ["PROGRAM"], *command, *inputs], capture_output=True, text=True, timeout=60)
    assert result.returncode == 0, result.stderr
    print(f"{command[0]} took {time.monotonic() - started:.1f} s")
    return result.stdout.splitlines()[1:]


def total(lines, column):
    return sum(int(line.split(",")[column]) for line in lines)


assert f" {lost_bytes:,} " in run("survey")[-1]
assert total([line for line in run("map") if line.endswith(",unfilled")], 2) == lost_bytes

plan = run("plan", "--commands", "5000", "--bytes", "20M")
requests = [line for line in plan if line.startswith("request,")]
assert len(requests) == 5000 and 19_900_000 < total(requests, 3) <= 20_000_000

# With a limit, each command should still fetch more than one piece on average.
plan = run("plan", "--commands", "40000", "--bytes", "20M", "--longest", "100")
lengths = [int(line.split(",")[3]) for line in plan if line.startswith("request,")]
assert len(lengths) == 40_000 and max(lengths) == 100
assert lost_bytes - total(plan[40_000:], 3) > 40_000 * PIECE
