#!/usr/bin/env python3
"""Writes a large board and ten units of it into a folder, for timing.

usage: make_load.py FOLDER [--one-output] [--long-names] [--holds] [--waivers]

The board has 200 chips of eight parts with 2,000 pins each. Units 0 to 6 are flawless, 7 and 8 have
40 faults, and 9 has 4,000. Pins are dealt to nets at random, so some nets have several outputs and
take more rounds of counting, unless --one-output is given. --holds holds 300 of the nets,
and --waivers waives 10,000, each on a line of its own.
"""
import random
import sys
from pathlib import Path

PARTS, CHIPS, PINS = 8, 200, 2000
SPARES, ON_RAILS, HOLDS, WAIVERS = 20_000, 7_000, 300, 10_000
NET_SIZES = [2] * 14 + [3, 3, 4, 4, 6, 8, 16]
FAULT_COUNTS = [0] * 7 + [40, 40, 4000]

folder = Path(sys.argv[1])
one_output, long_names = "--one-output" in sys.argv, "--long-names" in sys.argv
rng = random.Random(1)

rows = [*"ABCDEFGHJKLMNPRTUVWY"]
rows += ["A" + row for row in rows]
pin_names = [f"{rows[pin // 50]}{pin % 50 + 1}" for pin in range(PINS)]
if long_names:
    pin_names = [f"IO_BANK_{name}" for name in pin_names]
kinds = [rng.choices(["io", "in", "out"], [7, 2, 1], k=PINS) for _ in range(PARTS)]


def label(pin):
    return f"U{pin // PINS + 1}.{pin_names[pin % PINS]}"


def is_output(pin):
    return kinds[pin // PINS % PARTS][pin % PINS] == "out"


def fits(pin, net):
    if len(net) == 1 and net[0] // PINS == pin // PINS:
        return False
    return not (one_output and is_output(pin) and any(map(is_output, net)))


lines = []
for part in range(PARTS):
    lines.append(f"part part{part} {0x10a510df + 0x100 * part:#x} {4 + part}")
    lines += [f"  {kind} {name}" for kind, name in zip(kinds[part], pin_names)]
lines += [f"chip U{chip + 1} part{chip % PARTS}" for chip in range(CHIPS)]
lines.append("passive J1")

free = list(range(CHIPS * PINS))
rng.shuffle(free)
for rail in ["ground", "power"]:
    for _ in range(ON_RAILS // 20):
        lines.append(" ".join([rail] + [label(free.pop()) for _ in range(10)]))

count, holders, on_connector, others = 0, [], [], []
while len(free) > SPARES:
    net, size = [], rng.choice(NET_SIZES)
    while len(net) < size:
        at = rng.randrange(len(free))
        if fits(free[at], net):
            free[at], free[-1] = free[-1], free[at]
            net.append(free.pop())
    name = f"BACKPLANE_SIGNAL_{count}" if long_names else f"N{count}"
    connector = [f"J1.{count}"] if rng.random() < 0.05 else []
    lines.append(" ".join(["net", name, *map(label, net), *connector]))
    count += 1
    (on_connector if connector else others).append(name)
    holders += [pin for pin in net if is_output(pin)][:1]

if "--holds" in sys.argv:
    lines += [f"hold {['low', 'high'][pin % 2]} {label(pin)}" for pin in holders[:HOLDS]]

if "--waivers" in sys.argv:
    lines += [f"waive {name}" for name in ["ground", "power", *on_connector, *others][:WAIVERS]]

folder.mkdir(parents=True, exist_ok=True)
(folder / "board").write_text("\n".join(lines) + "\n")

# Power's own pins are never bridged, as a short between the rails would stop the test at once.
on_power = {word for line in lines if line.startswith("power") for word in line.split()}
for number, fault_count in enumerate(FAULT_COUNTS):
    faults = [f"open {label(rng.randrange(CHIPS * PINS))}" for _ in range(fault_count // 2)]
    while len(faults) < fault_count:
        pin = rng.randrange(CHIPS) * PINS + rng.randrange(PINS - 1)
        if label(pin) not in on_power and label(pin + 1) not in on_power:
            faults.append(f"bridge {label(pin)} {label(pin + 1)}")
    (folder / f"unit{number}").write_text("".join(fault + "\n" for fault in faults))
