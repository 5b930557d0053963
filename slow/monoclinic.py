#!/usr/bin/env python3
"""Measures how often the built program, $PROGRAM, lists a monoclinic pattern's true cell first.

    monoclinic.py [COUNT]

The patterns have 25 lines, edges of 4 to 13 Å, β of 92° to 120°, errors of 0.005° and a fifth of
their lines absent. It fails below 17 in 20. With $OLD_PROGRAM, it compares the two's CPU times.
"""
import itertools
import math
import os
import random
import statistics
import subprocess
import sys
import tempfile

WAVELENGTH = 1.5406


def peaks(centering, a, b, c, beta):
    sin, cos = math.sin(math.radians(beta)), math.cos(math.radians(beta))
    for h, k, l in itertools.product(range(18), range(18), range(-17, 18)):
        if (h == 0 and l < 0) or (centering == "C" and (h + k) % 2):
            continue
        q = ((h / a) ** 2 + (l / c) ** 2 - 2 * h * l * cos / (a * c)) / sin**2 + (k / b) ** 2
        if 0 < q < 1.6:
            yield 2 * math.degrees(math.asin(WAVELENGTH * math.sqrt(q) / 2))


def standard_setting(centering, a, b, c, beta):
    def dot(p, q):
        mixed = (p[0] * q[1] + p[1] * q[0]) * a * c * math.cos(math.radians(beta))
        return p[0] * q[0] * a * a + p[1] * q[1] * c * c + mixed

    vectors = sorted(itertools.product(range(-5, 6), repeat=2), key=lambda p: dot(p, p))[1:]
    first = next(p for p in vectors if centering == "P" or (p[0] % 2, p[1] % 2) == (1, 0))
    second = next(p for p in vectors if abs(p[0] * first[1] - p[1] * first[0]) == 1)
    new_a, new_c = math.sqrt(dot(first, first)), math.sqrt(dot(second, second))
    return new_a, b, new_c, math.degrees(math.acos(-abs(dot(first, second)) / (new_a * new_c)))


def first_row_and_seconds(program, file):
    before = os.times().children_user
    text = subprocess.check_output([program, "--print", file], text=True)
    return text.splitlines()[3].split(), os.times().children_user - before


def is_cell(row, centering, cell):
    if row[1:3] != ["monoclinic", centering]:
        return False
    edges_agree = all(abs(float(row[3 + i]) / cell[i] - 1) <= 0.002 for i in range(3))
    return edges_agree and abs(float(row[7]) - cell[3]) <= 0.2


count = int(sys.argv[1]) if sys.argv[1:] else 20
found, times, ratios = 0, [], []
for seed in range(count):
    rng = random.Random(1000 + seed)
    crystal = ("PC"[seed % 2], *(rng.uniform(4, 13) for _ in range(3)), rng.uniform(92, 120))
    present = [angle for angle in sorted(peaks(*crystal)) if rng.random() >= 0.2][:25]
    with tempfile.NamedTemporaryFile("w") as file:
        print(f"submitter: ann@lab.example\nwavelength: {WAVELENGTH}", file=file)
        print("\n".join(f"{rng.gauss(angle, 0.005):.3f}" for angle in present), file=file, flush=True)
        row, seconds = first_row_and_seconds(os.environ["PROGRAM"], file.name)
        times.append(seconds)
        if old := os.environ.get("OLD_PROGRAM"):
            ratios.append(seconds / first_row_and_seconds(old, file.name)[1])

    cell = standard_setting(*crystal)
    if is_cell(row, crystal[0], cell):
        found += 1
    else:
        print(f"{seed}: {crystal[0]}", *(f"{x:.3f}" for x in cell), "got", *row[1:], flush=True)

print(f"The true cell came first for {found} of {count}.")
for title, values in ("CPU seconds", times), ("Times as long as before", ratios):
    if values:
        print(f"{title}: median {statistics.median(values):.2f}, most {max(values):.2f}")
assert 20 * found >= 17 * count
