#!/usr/bin/env python3
"""Plays a lossy downlink against the built program, until every file is whole."""
import csv
import os
import random
import subprocess
import threading
import zlib

PIECE = 1100  # This doesn't divide a block, so most blocks are filled by several pieces.
COMMANDS, BYTES = 12, 300_000
INPUTS = ["--folder", "data", "--manifest", "manifest.csv", "--log", "log.csv"]
rng = random.Random(7)


def run(*command):
    result = subprocess.run(
        [os.environ["PROGRAM"], *command, *INPUTS], capture_output=True, text=True, timeout=60)
    assert result.returncode == 0, result
    rows = list(csv.DictReader(result.stdout.splitlines()))
    for row in rows:
        row["span"] = slice(int(row["offset"]), int(row["offset"]) + int(row["length"]))
    return rows


def read(name):
    with open(f"data/{name}", "rb") as file:
        return file.read()


def send(name, span, fault_rate):
    """Writes each piece and then its receipt, as a station does, unless something goes wrong."""
    for at in range(span.start, span.stop, PIECE):
        piece = aboard[name][at:min(at + PIECE, span.stop)]
        fault = rng.choice(["lost", "unlogged"]) if rng.random() < fault_rate else None
        if fault != "lost":
            os.pwrite(files[name], piece, at)
        if fault is None:
            log.write(f"{name},{at},{len(piece)},{zlib.crc32(piece):08x}\n".encode())
            logged[name][at:at + len(piece)] = b"\1" * len(piece)


# A third of the data is real zeros.
aboard = {
    f"file{n}": b"".join(rng.choice([bytes, rng.randbytes, rng.randbytes])(9000) for _ in range(60))
    for n in range(4)
}
os.mkdir("data")
files = {name: os.open(f"data/{name}", os.O_WRONLY | os.O_CREAT) for name in aboard}
logged = {name: bytearray(len(data)) for name, data in aboard.items()}
with open("manifest.csv", "w") as manifest:
    manifest.write("file,size,overwritten_at\n")
    for n, (name, data) in enumerate(aboard.items()):
        manifest.write(f"{name},{len(data)},9000-01-0{9 - n}T00:00:00Z\n")
log = open("log.csv", "ab", buffering=0)
log.write(b"file,offset,length,crc32\n")


def first_pass():
    for name, data in aboard.items():
        for at in range(0, len(data), 5 * PIECE):
            send(name, slice(at, min(at + 5 * PIECE, len(data))), fault_rate=0.3)
            threading.Event().wait(0.001)


# A survey during a pass never finds fault with a receipt, or calls the wrong bytes received.
station = threading.Thread(target=first_pass)
station.start()
while station.is_alive():
    for row in run("map"):
        assert row["state"] not in ("disputed", "damaged"), row
        if row["state"] in ("received", "zeros"):
            assert read(row["file"])[row["span"]] == aboard[row["file"]][row["span"]], row

for _ in range(100):
    before = {name: read(name) for name in aboard}
    plan = run("plan", "--commands", str(COMMANDS), "--bytes", str(BYTES))
    assert before == {name: read(name) for name in aboard}
    if not plan:
        break

    requests = [row for row in plan if row["action"] == "request"]
    assert len(requests) <= COMMANDS and sum(int(row["length"]) for row in requests) <= BYTES

    # No byte is listed twice, and every byte without a receipt is listed.
    listed = {name: bytearray(len(data)) for name, data in aboard.items()}
    for row in plan:
        assert 1 not in listed[row["file"]][row["span"]], row
        assert row["action"] == "request" or 1 not in logged[row["file"]][row["span"]], row
        listed[row["file"]][row["span"]] = b"\1" * int(row["length"])
    for name in aboard:
        assert all(a or b for a, b in zip(listed[name], logged[name])), name

    for row in requests:
        send(row["file"], row["span"], fault_rate=0.1)

assert not plan and {name: read(name) for name in aboard} == aboard
