#!/usr/bin/env python3
"""Runs the built program on ten of the largest ships, for one line and for eight, and on one huge
container."""
import decimal
import json
import os
import subprocess
import time
from pathlib import Path

LAYOUT = Path(__file__).resolve().parent.parent / "layouts" / "baplie.json"
VOYAGES, BOXES = 10, 24_000


def box(number, line):
    return [
        f"LOC+147+{number:07}::5",
        f"FTX+AAA+++{line}?'S CARGO?: {number}",
        f"MEA+VGM++KGM:{2000 + number}",
        f"EQD+CN+{line}U{number:07}+22G1+++5",
        f"NAD+CZ+CUSTOMER OF {line}",
        f"NAD+CA+{line}:172:20",
    ]


def voyage(body, boxes, weight):
    segments = ["UNH+V", *body, f"CNT+16:{boxes}", f"CNT+7:{weight}:KGM"]
    return [*segments, f"UNT+{len(segments) + 1}+V"]


def batch(segments, voyages):
    return "".join(f"{s}'\n" for s in ["UNB+B", *segments * voyages, f"UNZ+{voyages}+B"]).encode()


def share(messages, line="MSK", warnings=""):
    command = [os.environ["PROGRAM"], "--layout", LAYOUT, "--line", line]
    done = subprocess.run(command, input=messages, capture_output=True, check=True)
    assert done.stderr == warnings.encode(), done.stderr
    return done.stdout


def roster_command(folder):
    return [os.environ["PROGRAM"], "--layout", LAYOUT, "--roster", "roster.json", "--into", folder]


def report(messages, folder):
    done = subprocess.run(roster_command(folder), input=messages, capture_output=True, check=True)
    assert done.stderr == b"", done.stderr
    return done.stdout.decode()


def files_in(folder):
    return {path.name: path.read_bytes() for path in Path(folder).iterdir()}


def cpu_seconds():
    return os.times().children_user + os.times().children_system


everything, ours, total_weight, our_weight = [], [], 0, 0
for number in range(BOXES):
    line = ["MSK", "CMA", "ONE"][number % 3]
    everything += box(number, line)
    total_weight += 2000 + number
    if line == "MSK":
        ours += box(number, line)
        our_weight += 2000 + number
    else:
        ours += [f"LOC+147+{number:07}::5", "EQD+CN++22G1"]

messages = batch(voyage(everything, BOXES, total_weight), VOYAGES)
assert share(messages) == batch(voyage(ours, BOXES, our_weight), VOYAGES)

# A total is exact even if every box has the heaviest weight that can be read, in pounds.
heaviest = [
    "MEA+VGM++LBR:9223372036854.775807" if segment.startswith("MEA") else segment
    for number in range(BOXES)
    for segment in box(number, "MSK")
]
decimal.getcontext().prec = 50
kilograms = decimal.Decimal("9223372036854.775807") * decimal.Decimal("0.45359237") * BOXES
messages = batch(voyage(heaviest, BOXES, 0), 1)
place = f"segment {len(heaviest) + 4} (line {len(heaviest) + 4})"
far_off = "the trailer's total weight is more than 1% off what its boxes weigh"
totaled = share(messages, warnings=f"carrier-share: {place}: {far_off}\n")
assert totaled == batch(voyage(heaviest, BOXES, kilograms.normalize()), 1)

# An owner's repetitions may not take quadratic time.
repeated = box(0, "MSK") + ["NAD+CA+MSK" + "*MSK:172" * 1_000_000]
messages = b"UNA:+.?*'" + batch(voyage(repeated, 1, 2000), 1)
assert share(messages) == messages

# Neither a long segment nor a long container may take quadratic time.
huge = box(0, "MSK") + ["FTX+AAD+++" + "?+" * 5_000_000] + ["NAD+CA+MSK"] * 100_000
messages = batch(voyage(huge, 1, 2000), 1)
assert share(messages) == messages

# Eight lines share the ships, and every ninth box is nobody's.
LINES = ["MSK", "CMA", "ONE", "HLC", "MSC", "EMC", "COS", "YML"]
roster = [{"name": line.lower(), "codes": [line], "address": f"TO+{line}"} for line in LINES]
Path("roster.json").write_text(json.dumps(roster))
assert report(messages, "huge").startswith("msk\t1\ncma\t0\n")

owners = [[*LINES, "ZIM"][number % 9] for number in range(BOXES)]
everything = [segment for number, line in enumerate(owners) for segment in box(number, line)]
ship = voyage(everything, BOXES, total_weight)
messages = batch(ship, VOYAGES)

start = cpu_seconds()
alone = {line: share(messages, line) for line in LINES}
middle = cpu_seconds()
printed = report(messages, "shares")
assert cpu_seconds() - middle < middle - start, "eight lines took longer than eight runs"

files = {
    f"{line.lower()}.edi": alone[line].replace(b"UNB+B'", f"UNB+B++TO?+{line}'".encode())
    for line in LINES
}
assert files_in("shares") == files

rows = [f"{line.lower()}\t{owners.count(line) * VOYAGES}" for line in LINES]
rows.append(f"(nobody)\t{owners.count('ZIM') * VOYAGES}")
for earlier in range(VOYAGES):
    for number in range(8, BOXES, 9):
        first_segment = 3 + earlier * len(ship) + 6 * number
        rows.append(f"{first_segment}\tunknown-line\t{number:07}\tZIMU{number:07}\tZIM")
assert printed == "".join(f"{row}\n" for row in rows)

# A run that's killed as it saves leaves the whole folder or none, and the next one tidies up.
Path("messages").write_bytes(messages)
Path("killed").mkdir()
run = subprocess.Popen([*roster_command("killed/shares"), "messages"], stdout=subprocess.DEVNULL)
while run.poll() is None and not any("msk.edi" in names for _, _, names in os.walk("killed")):
    time.sleep(0.001)
run.kill()
run.wait()
if not Path("killed/shares").exists():
    assert report(messages, "killed/shares") == printed
    assert os.listdir("killed") == ["shares"]
assert files_in("killed/shares") == files
