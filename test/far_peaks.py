#!/usr/bin/env python3
"""Gives the built program, $PROGRAM, short samples that have one peak far above the others."""
import os

from samples import run_print, write_sample

BARITE = 0.7093, """
    9.164 9.377 10.440 10.795 11.380 11.818 12.268 13.126 14.373 14.906 14.940 16.435 16.659 17.563
    17.725
"""
QUARTZ = 0.1173, "1.580 2.010 2.736 2.946 3.006 3.159 3.395 3.697 3.731 4.021 4.051 4.180"


def first_cell(mineral, far_peak, *options):
    """If `far_peak` has an intensity, the mineral's own peaks get one of 100."""
    wavelength, angles = mineral
    intensity = " 100" if " " in far_peak else ""
    peaks = [angle + intensity for angle in angles.split()]
    write_sample("s", [*peaks, far_peak], wavelength)
    text = run_print("s", *options).stdout
    return next(" ".join(line.split()[1:6]) for line in text.splitlines() if line.startswith("  1 "))


def cpu_seconds(far_peak):
    before = os.times().children_user
    assert first_cell(QUARTZ, far_peak, "--low-lines", "4").startswith("hexagonal P 4.91")
    return os.times().children_user - before


def the_true_cell_stays_first_whether_the_far_peak_is_weak_or_not():
    for mineral, far_peak, max_edge, cell in [
        (BARITE, "60 0.5", "10", "orthorhombic P 5.4542 7.1535 8.8783"),
        (BARITE, "60", "10", "orthorhombic P 5.4542 7.1537 8.8782"),
        (QUARTZ, "10 0.5", "7", "hexagonal P 4.9134 4.9134 5.4057"),
        (QUARTZ, "10", "7", "hexagonal P 4.9134 4.9134 5.4057"),
        (QUARTZ, "30 0.5", "7", "hexagonal P 4.9134 4.9134 5.4057"),
    ]:
        found = first_cell(mineral, far_peak, "--max-edge", max_edge)
        assert found == cell, (far_peak, found)


def a_far_peak_makes_the_search_only_a_few_times_slower():
    alone = cpu_seconds("")
    # A peak that isn't weak costs more, since every cell is refined against it.
    for far_peak, factor in ("30 0.5", 3), ("30", 6):
        seconds = cpu_seconds(far_peak)
        assert seconds < factor * alone, (far_peak, seconds, alone)


the_true_cell_stays_first_whether_the_far_peak_is_weak_or_not()
a_far_peak_makes_the_search_only_a_few_times_slower()
