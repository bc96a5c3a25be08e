#!/usr/bin/env python3
"""Runs the built program on ten of the largest ships, and on one huge container."""
import os
import subprocess
from pathlib import Path

LAYOUT = Path(__file__).resolve().parent.parent / "layouts" / "baplie.json"
VOYAGES, BOXES = 10, 24_000


def box(number, line):
    return [
        f"LOC+147+{number:07}::5",
        f"FTX+AAA+++{line}?'S CARGO?: {number}",
        f"MEA+VGM++KGM:{2000 + number}",
        f"EQD+CN+{line}U{number:07}+22G1+++5",
        f"NAD+CZ+CUSTOMER OF {line}",
        f"NAD+CA+{line}:172:20",
    ]


def voyage(body, boxes, weight):
    segments = ["UNH+V", *body, f"CNT+16:{boxes}", f"CNT+7:{weight}:KGM"]
    return [*segments, f"UNT+{len(segments) + 1}+V"]


def batch(segments, voyages):
    return "".join(f"{s}'\n" for s in ["UNB+B", *segments * voyages, f"UNZ+{voyages}+B"]).encode()


def share(messages):
    command = [os.environ["PROGRAM"], "--layout", LAYOUT, "--line", "MSK"]
    done = subprocess.run(command, input=messages, capture_output=True, check=True)
    assert done.stderr == b"", done.stderr
    return done.stdout


everything, ours, total_weight, our_weight = [], [], 0, 0
for number in range(BOXES):
    line = ["MSK", "CMA", "ONE"][number % 3]
    everything += box(number, line)
    total_weight += 2000 + number
    if line == "MSK":
        ours += box(number, line)
        our_weight += 2000 + number
    else:
        ours += [f"LOC+147+{number:07}::5", "EQD+CN++22G1"]

messages = batch(voyage(everything, BOXES, total_weight), VOYAGES)
assert share(messages) == batch(voyage(ours, BOXES, our_weight), VOYAGES)

# Neither a long segment nor a long container may take quadratic time.
huge = box(0, "MSK") + ["FTX+AAA+++" + "?+" * 5_000_000] + ["NAD+CA+MSK"] * 100_000
messages = batch(voyage(huge, 1, 2000), 1)
assert share(messages) == messages
