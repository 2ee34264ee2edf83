#!/usr/bin/env python3
"""Times builds on the ten units that make_load.py wrote, and checks that their reports agree.

usage: time_load.py FOLDER PROGRAM...
"""
import statistics
import subprocess
import sys
import time

folder, programs = sys.argv[1], sys.argv[2:]
UNITS, SECONDS = 10, 5


def run(program, unit):
    with open(f"{folder}/report", "w+b") as report:
        command = [program, f"{folder}/board", f"{folder}/unit{unit}"]
        start = time.perf_counter()
        code = subprocess.run(command, stdout=report).returncode
        ms = 1000 * (time.perf_counter() - start)
        report.seek(0)
        return ms, (code, report.read())


times = {program: [[] for _ in range(UNITS)] for program in programs}
deadline = time.time() + SECONDS
while time.time() < deadline:
    for unit in range(UNITS):
        answers = set()
        for program in programs:
            ms, answer = run(program, unit)
            times[program][unit].append(ms)
            answers.add(answer)
        if len(answers) > 1:
            sys.exit(f"the programs disagree on unit {unit}")

for program in programs:
    medians = [statistics.median(runs) for runs in times[program]]
    print(f"{program}: {sum(medians):.1f} ms in all:", *(f"{ms:.1f}" for ms in medians))
