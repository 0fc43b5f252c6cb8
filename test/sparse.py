#!/usr/bin/env python3
"""Runs the built program on real sparse files, to try what only the kernel can show."""
import os
import subprocess
import zlib

BLOCK = 4096
TERABYTE = 1 << 40
manifest = ["file,size,overwritten_at"]
log = ["file,offset,length,crc32"]


def create(name, size):
    manifest.append(f"{name},{size},")
    descriptor = os.open(f"data/{name}", os.O_RDWR | os.O_CREAT)
    os.ftruncate(descriptor, size)
    return descriptor


def log_receipt(name, offset, piece, with_checksum=False):
    checksum = f"{zlib.crc32(piece):08x}" if with_checksum else ""
    log.append(f"{name},{offset},{len(piece)},{checksum}")


def run(*command):
    for name, lines in ("manifest.csv", manifest), ("log.csv", log):
        with open(name, "w") as file:
            file.write("\n".join(lines) + "\n")
    inputs = ["--folder", "data", "--manifest", "manifest.csv", "--log", "log.csv"]
    return subprocess.run(
        [os.environ["PROGRAM"], *command, *inputs], capture_output=True, text=True, timeout=60)


def expect_map(name, *expected):
    """Each expected region is where it ends, and its state."""
    result = run("map")
    assert (result.returncode, result.stderr) == (0, ""), result
    rows = [line.split(",") for line in result.stdout.splitlines()]
    found = [(int(row[1]) + int(row[2]), row[3]) for row in rows if row[0] == name]
    assert found == list(expected), (name, found)


os.makedirs("data/day1")
probe = create("probe", 4 * BLOCK)
os.pwrite(probe, b"x", BLOCK)
if (os.lseek(probe, 0, os.SEEK_DATA), os.lseek(probe, BLOCK, os.SEEK_HOLE)) != (BLOCK, 2 * BLOCK):
    with open(os.environ["SKIP_FILE"], "w") as reason:
        reason.write("this file system doesn't have holes of 4096 bytes")
    raise SystemExit

# A partly filled block, real zeros, and a piece that was written but not logged.
file = create("day1/image", 8 * BLOCK)
for offset, piece in (0, b"x" * 1000), (2 * BLOCK, bytes(BLOCK)):
    os.pwrite(file, piece, offset)
    log_receipt("day1/image", offset, piece)
os.pwrite(file, b"y" * BLOCK, 5 * BLOCK)
expect_map(
    "day1/image", (1000, "received"), (BLOCK, "unfilled"), (2 * BLOCK, "hole"),
    (3 * BLOCK, "zeros"), (5 * BLOCK, "hole"), (6 * BLOCK, "unlogged"), (8 * BLOCK, "hole"))

# Three receipts over a hole: real zeros, a lost write, and one that could be either.
create("unstored", 3 * BLOCK)
log_receipt("unstored", 0, bytes(BLOCK), with_checksum=True)
log_receipt("unstored", BLOCK, b"x" * BLOCK, with_checksum=True)
log_receipt("unstored", 2 * BLOCK, bytes(BLOCK))
expect_map("unstored", (BLOCK, "zeros"), (2 * BLOCK, "damaged"), (3 * BLOCK, "disputed"))

# Reserved blocks don't bear out a lost write's receipt, even after something has read them.
file = create("reserved", 256 * BLOCK)
os.posix_fallocate(file, 0, 256 * BLOCK)
os.pwrite(file, b"x" * BLOCK, 0)
os.fsync(file)
log_receipt("reserved", 0, b"x" * BLOCK)
log_receipt("reserved", 100 * BLOCK, b"x" * BLOCK)
for _ in range(2):
    expect_map(
        "reserved", (BLOCK, "received"), (100 * BLOCK, "hole"), (101 * BLOCK, "disputed"),
        (256 * BLOCK, "hole"))
    os.pread(file, 256 * BLOCK, 0)

# A hole with no receipt is never read, or this would run out of time.
file = create("huge", TERABYTE)
os.pwrite(file, b"x" * BLOCK, TERABYTE - BLOCK)
log_receipt("huge", TERABYTE - BLOCK, b"x" * BLOCK, with_checksum=True)
expect_map("huge", (TERABYTE - BLOCK, "hole"), (TERABYTE, "received"))

# A pipe or a link in a file's place is refused, and doesn't hang the survey.
manifest.append("odd,10,")
for make in os.mkfifo, lambda path: os.symlink("huge", path):
    make("data/odd")
    result = run("map")
    assert (result.returncode, result.stdout) == (1, "") and "odd" in result.stderr, result
    os.remove("data/odd")
