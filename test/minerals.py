#!/usr/bin/env python3
"""Prints the reports of some known minerals with the built program, $PROGRAM."""
import itertools
import math
import pathlib
import textwrap

from samples import EXAMPLES, ZIRCONIA, run_print, write_sample

DIOPSIDE = """
    13.697 18.891 19.941 20.172 24.263 26.655 27.608 29.922 30.263 30.93 31.609 35.041 38.327
    39.019 40.51 41.935 42.45 42.946 43.57 44.462 46.134 46.614 47.414 47.997
""".split()
CORUNDUM = """
    25.578 35.162 37.781 41.686 43.357 46.18 52.555 57.503 59.738 61.127 61.303 66.521 68.212
    70.425 74.308 76.883 77.245 80.422 80.692 83.224 84.355 85.141
""".split()
NOISY_SILICON = [
    "12.3 4", "15.02 0", "21.87 19.9", "28.442 1000", "47.303 550", "56.122 300", "69.13 60",
    "76.377 110", "88.031 120", "94.953 60", "106.709 30",
]

ZIRCONIA_SECTION = """
20 lines at λ = 1.5406 Å
  #  lattice            a/Å     b/Å     c/Å  angles/°       V/Å³    M20  missed
  1  monoclinic P    5.1507  5.2114  5.3175  90 99.23 90  140.89  203.0       0
  2  orthorhombic C  6.8542  8.0865  5.0823  90 90 90     281.70    5.0      14
Cell 2 misses 2θ = 24.050, 24.437, 34.138, 34.396, 35.875, 38.376, 38.547, 38.802, 39.946, 40.702, 41.128, 41.361, 43.777, 48.898
Lines that no cell explains: none
"""

FOOTER = """
Cells are ranked by de Wolff's M20, and one below 10 is doubtful. Without
a merit, they're ranked by how unlikely their matches are to be luck.
A monoclinic cell needs 20 lines, and 1.3 times any other system's M20.
Triclinic cells aren't searched.
Trials: the first {low_lines} lines, with indices up to {max_index}.
Limits: edges up to {max_edge} Å, lines within {tolerance}° of 2θ.
"""


def check_file(
    path, section, cells=1, low_lines=7, max_index=2, max_edge=12, tolerance=0.03, more=""
):
    """Compares the whole report with `section`, which has what follows the sample's name."""
    shown = dict(low_lines=low_lines, max_index=max_index, max_edge=max_edge, tolerance=tolerance)
    options = [f"--{name.replace('_', '-')}={value}" for name, value in shown.items()]
    result = run_print(path, f"--cells={cells}", *options, *more.split())
    expected = f"Sample: {path.name}{textwrap.dedent(section)}{FOOTER.format(**shown)}"
    assert result.stdout == expected and not result.stderr, result.stdout


def check(name, peaks, section, **options):
    write_sample(name, peaks)
    check_file(pathlib.Path(name), section, **options)


def quartz_is_listed_above_its_settings_of_lower_symmetry():
    check_file(EXAMPLES / "quartz.txt", """
        26 lines at λ = 1.5406 Å
          #  lattice            a/Å     b/Å     c/Å  angles/°     V/Å³    M20  missed
          1  hexagonal P     4.9134  4.9134  5.4052  90 90 120  113.01  704.9       0
          2  orthorhombic P  2.4567  4.2552  5.4052  90 90 90    56.50  678.6       0
          3  orthorhombic C  4.9137  8.5099  5.4052  90 90 90   226.02  602.7       0
        Lines that no cell explains: none
    """, cells=3, low_lines=4, max_edge=9)


def zirconia_gets_a_primitive_monoclinic_cell():
    check("zirconia.txt", ZIRCONIA, ZIRCONIA_SECTION)


def diopside_gets_a_centered_monoclinic_cell():
    check("diopside.txt", DIOPSIDE, """
        24 lines at λ = 1.5406 Å
          #  lattice            a/Å     b/Å     c/Å  angles/°        V/Å³    M20  missed
          1  monoclinic C    9.7461  8.8987  5.2517  90 105.63 90  438.63  144.3       1
          2  orthorhombic P  6.0017  8.8990  9.3857  90 90 90      501.28    5.9       8
        Cell 1 misses 2θ = 47.414
        Cell 2 misses 2θ = 24.263, 29.922, 30.930, 39.019, 42.450, 46.134, 47.414, 47.997
        Lines that no cell explains:
            2θ/°     d/Å
          47.414  1.9159
    """)


def a_monoclinic_cell_stays_above_a_close_rival():
    # With longer edges, an orthorhombic cell of twice the volume comes close to the true one.
    check("diopside.txt", DIOPSIDE, """
        24 lines at λ = 1.5406 Å
          #  lattice            a/Å      b/Å     c/Å  angles/°        V/Å³    M20  missed
          1  monoclinic C    9.7461   8.8987  5.2517  90 105.63 90  438.63  144.3       1
          2  orthorhombic C  5.2518  18.7713  8.8987  90 90 90      877.26  105.6       1
        Cell 1 misses 2θ = 47.414
        Cell 2 misses 2θ = 47.414
        Lines that no cell explains:
            2θ/°     d/Å
          47.414  1.9159
    """, max_edge=19)


def nineteen_lines_get_no_monoclinic_cell():
    check("short.txt", ZIRCONIA[:19], """
        19 lines at λ = 1.5406 Å
        No merit: M20 needs 20 lines, and this sample has 19.
          #  lattice            a/Å     b/Å      c/Å  angles/°    V/Å³  M20  missed
          1  orthorhombic P  5.2106  5.2494  10.1755  90 90 90  278.33    -       6
        Cell 1 misses 2θ = 28.171, 39.946, 40.702, 41.128, 41.361, 44.797
        Lines that no cell explains:
            2θ/°     d/Å
          28.171  3.1651
          39.946  2.2551
          40.702  2.2150
          41.128  2.1930
          41.361  2.1812
          44.797  2.0215
    """)


def three_low_lines_give_no_monoclinic_cell():
    check("zirconia.txt", ZIRCONIA, """
        20 lines at λ = 1.5406 Å
          #  lattice            a/Å     b/Å      c/Å  angles/°    V/Å³  M20  missed
          1  orthorhombic P  6.3654  9.0780  10.1675  90 90 90  587.53  3.4       8
        Cell 1 misses 2θ = 28.171, 34.138, 35.875, 38.376, 38.547, 39.946, 41.361, 44.797
        Lines that no cell explains:
            2θ/°     d/Å
          28.171  3.1651
          34.138  2.6243
          35.875  2.5011
          38.376  2.3437
          38.547  2.3337
          39.946  2.2551
          41.361  2.1812
          44.797  2.0215
    """, low_lines=3)


def zirconia_is_found_when_its_trials_are_screened_by_m20():
    # It takes 15 low lines for twenty to be screened.
    check("zirconia.txt", ZIRCONIA, """
        20 lines at λ = 1.5406 Å
          #  lattice            a/Å     b/Å     c/Å  angles/°       V/Å³    M20  missed
          1  monoclinic P    5.1507  5.2114  5.3175  90 99.23 90  140.89  203.0       0
          2  monoclinic P    3.7183  3.3960  5.2207  90 96.05 90   65.55    5.2      15
          3  orthorhombic P  2.8069  7.0017  7.3946  90 90 90     145.33    3.1      13
          4  orthorhombic P  3.0411  3.6397  4.3969  90 90 90      48.67    3.0      17
        Cell 2 misses 2θ = 17.430, 24.437, 28.171, 34.138, 34.396, 35.281, 38.376, 38.547, 39.411, 39.946, 40.702, 41.361, 43.777, 44.797, 48.898
        Cell 3 misses 2θ = 24.437, 31.455, 35.875, 38.376, 38.802, 39.411, 39.946, 40.702, 41.128, 41.361, 43.777, 44.797, 48.898
        Cell 4 misses 2θ = 17.430, 24.050, 28.171, 31.455, 34.138, 34.396, 35.281, 38.376, 38.802, 39.411, 39.946, 40.702, 41.128, 41.361, 43.777, 44.797, 48.898
        Lines that no cell explains: none
    """, cells=2, low_lines=15, max_index=1)


def corundum_gets_a_rhombohedral_cell():
    check("corundum.txt", CORUNDUM, """
        22 lines at λ = 1.5406 Å
          #  lattice         a/Å     b/Å      c/Å  angles/°     V/Å³    M20  missed
          1  hexagonal R  4.7590  4.7590  12.9905  90 90 120  254.79  345.8       0
        Lines that no cell explains: none
    """, low_lines=5, max_index=3, max_edge=14)


def intensities_change_nothing_if_none_is_weak():
    # The lowest of these intensities is exactly 2% of the highest, so none is weak.
    columns = [
        "\t60", "  180", "  120", "\t1000 # strongest", "  680", "  210", "\t110", "  130", "  30",
        "\t20", "  45", "  25", "\t20.5", "  22", "  120", "\t50", "  50", "  21", "\t70", "  35",
    ]
    peaks = [angle + column for angle, column in zip(ZIRCONIA, columns, strict=True)]
    check("zirconia.txt", peaks, ZIRCONIA_SECTION)


def weak_noise_does_not_hide_silicon():
    check("silicon.txt", NOISY_SILICON, """
        11 lines at λ = 1.5406 Å
        No merit: M20 needs 20 lines, and this sample has 11.
        Set aside as weak: 2θ = 12.300, 15.020, 21.870
        Weak peaks in the first 20 lines still affect the ranking. Delete any noise.
          #  lattice     a/Å     b/Å     c/Å  angles/°    V/Å³  M20  missed
          1  cubic F  5.4309  5.4309  5.4309  90 90 90  160.19    -       3
        Cell 1 misses 2θ = 12.300, 15.020, 21.870
        Lines that no cell explains:
            2θ/°     d/Å
          12.300  7.1902
          15.020  5.8937
          21.870  4.0607
    """, low_lines=3, max_index=3, max_edge=8)


def noise_hides_silicon_if_nothing_is_set_aside():
    check("silicon.txt", NOISY_SILICON, """
        11 lines at λ = 1.5406 Å
        No merit: M20 needs 20 lines, and this sample has 11.
          #  lattice            a/Å     b/Å     c/Å  angles/°    V/Å³  M20  missed
          1  orthorhombic P  4.0618  5.8941  7.1902  90 90 90  172.14    -       6
        Cell 1 misses 2θ = 28.442, 56.122, 69.130, 76.377, 88.031, 94.953
        Lines that no cell explains:
            2θ/°     d/Å
          28.442  3.1356
          56.122  1.6375
          69.130  1.3577
          76.377  1.2459
          88.031  1.1086
          94.953  1.0452
    """, low_lines=3, max_index=3, max_edge=8, more="--weak 0")


def a_repeated_peak_is_only_weak_if_its_highest_intensity_is():
    intensities = [70, 97, 42, 6, 100, 6, 42, 82, 6, 7, 9, 30, 45, 6, 6, 13, 7, 6, 6, 6, 6, 5]
    peaks = [f"{angle} {intensity}" for angle, intensity in zip(CORUNDUM, intensities)]
    check("corundum.txt", peaks + ["86.375 4.9", "87.7 1", "41.686 0.5"], """
        24 lines at λ = 1.5406 Å
        Set aside as weak: 2θ = 86.375, 87.700
          #  lattice         a/Å     b/Å      c/Å  angles/°     V/Å³    M20  missed
          1  hexagonal R  4.7590  4.7590  12.9905  90 90 120  254.79  345.8       1
        Cell 1 misses 2θ = 87.700
        Lines that no cell explains:
            2θ/°     d/Å
          87.700  1.1119
    """, low_lines=5, max_index=3, max_edge=13, more="--weak 5")


def a_weak_twentieth_line_brings_the_note_on_ranking():
    peaks = [f"{angle} {1 if angle == '83.224' else 100}" for angle in CORUNDUM]
    check("twentieth.txt", peaks, """
        22 lines at λ = 1.5406 Å
        Set aside as weak: 2θ = 83.224
        Weak peaks in the first 20 lines still affect the ranking. Delete any noise.
          #  lattice         a/Å     b/Å      c/Å  angles/°     V/Å³    M20  missed
          1  hexagonal R  4.7590  4.7590  12.9906  90 90 120  254.79  341.7       0
        Lines that no cell explains: none
    """, low_lines=5, max_index=3, max_edge=13)


def a_weak_twenty_first_line_brings_no_note():
    peaks = [f"{angle} {1 if angle == '84.355' else 100}" for angle in reversed(CORUNDUM)]
    check("later.txt", peaks, """
        22 lines at λ = 1.5406 Å
        Set aside as weak: 2θ = 84.355
          #  lattice         a/Å     b/Å      c/Å  angles/°     V/Å³    M20  missed
          1  hexagonal R  4.7590  4.7590  12.9905  90 90 120  254.79  348.8       0
        Lines that no cell explains: none
    """, low_lines=5, max_index=3, max_edge=13)


def the_largest_number_of_cells_lists_them_all():
    check("silicon.txt", ["28.442", "47.303", "56.122", "69.130", "76.377"], """
        5 lines at λ = 1.5406 Å
        No merit: M20 needs 20 lines, and this sample has 5.
           #  lattice            a/Å     b/Å     c/Å  angles/°    V/Å³  M20  missed
           1  tetragonal P    1.9201  1.9201  3.1356  90 90 90   11.56    -       0
           2  tetragonal P    2.7155  2.7155  3.1356  90 90 90   23.12    -       0
           3  orthorhombic P  1.9201  1.9201  3.1356  90 90 90   11.56    -       0
           4  orthorhombic P  1.6375  2.4288  3.1356  90 90 90   12.47    -       0
           5  hexagonal P     2.2172  2.2172  3.1356  90 90 120  13.35    -       2
           6  hexagonal P     3.6207  3.6207  1.9201  90 90 120  21.80    -       2
           7  tetragonal P    3.1356  3.1356  1.9201  90 90 90   18.88    -       2
           8  orthorhombic P  1.6375  1.9201  3.1356  90 90 90    9.86    -       1
           9  tetragonal P    3.1356  3.1356  2.4288  90 90 90   23.88    -       2
          10  orthorhombic P  1.9201  2.4288  3.1356  90 90 90   14.62    -       1
          11  hexagonal P     3.8403  3.8403  3.1356  90 90 120  40.05    -       2
          12  orthorhombic P  2.2172  2.4288  3.1356  90 90 90   16.89    -       2
          13  orthorhombic P  1.9201  3.1356  3.1357  90 90 90   18.88    -       2
          14  orthorhombic P  2.4288  3.1356  3.1357  90 90 90   23.88    -       2
        Cell 5 misses 2θ = 69.130, 76.377
        Cell 6 misses 2θ = 69.130, 76.377
        Cell 7 misses 2θ = 69.130, 76.377
        Cell 8 misses 2θ = 69.130
        Cell 9 misses 2θ = 69.130, 76.377
        Cell 10 misses 2θ = 76.377
        Cell 11 misses 2θ = 69.130, 76.377
        Cell 12 misses 2θ = 69.130, 76.377
        Cell 13 misses 2θ = 69.130, 76.377
        Cell 14 misses 2θ = 69.130, 76.377
        Lines that no cell explains: none
    """, cells=2**63 - 1, low_lines=3, max_index=1, max_edge=4)


def an_untidy_export_of_silicon_gets_its_cell():
    lines = [
        "\ufeff# silicon standard", "Submitter: ann@LAB.example # Ann", "88.091", "28.442 # 111",
        "", "56.122", "47.303", "28.4420", "76.377", "69.130", "WAVELENGTH: 1.5406",
    ]
    path = pathlib.Path("exported.txt")
    path.write_text("\r\n".join(lines) + "\r\n", encoding="utf-8")
    check_file(path, """
        6 lines at λ = 1.5406 Å
        No merit: M20 needs 20 lines, and this sample has 6.
          #  lattice     a/Å     b/Å     c/Å  angles/°    V/Å³  M20  missed
          1  cubic F  5.4299  5.4299  5.4299  90 90 90  160.09    -       0
        Lines that no cell explains: none
    """, max_index=3, max_edge=6, tolerance=0.08)


def the_most_peaks_that_a_file_may_have_are_indexed():
    # A cube with a 20 Å edge, at the limit of 500 different peaks.
    indices = itertools.product(range(25), repeat=3)
    sums = sorted({h * h + k * k + l * l for h, k, l in indices})[1:501]
    peaks = [f"{2 * math.degrees(math.asin(1.5406 * math.sqrt(n) / 40)):.2f}" for n in sums]
    check("long.txt", peaks + peaks[:1], """
        500 lines at λ = 1.5406 Å
          #  lattice      a/Å      b/Å      c/Å  angles/°     V/Å³    M20  missed
          1  cubic P  20.0000  20.0000  20.0000  90 90 90  8000.02  142.7       0
        Lines that no cell explains: none
    """, low_lines=3, max_index=1, max_edge=21)


quartz_is_listed_above_its_settings_of_lower_symmetry()
zirconia_gets_a_primitive_monoclinic_cell()
diopside_gets_a_centered_monoclinic_cell()
a_monoclinic_cell_stays_above_a_close_rival()
nineteen_lines_get_no_monoclinic_cell()
three_low_lines_give_no_monoclinic_cell()
zirconia_is_found_when_its_trials_are_screened_by_m20()
corundum_gets_a_rhombohedral_cell()
intensities_change_nothing_if_none_is_weak()
weak_noise_does_not_hide_silicon()
noise_hides_silicon_if_nothing_is_set_aside()
a_repeated_peak_is_only_weak_if_its_highest_intensity_is()
a_weak_twentieth_line_brings_the_note_on_ranking()
a_weak_twenty_first_line_brings_no_note()
the_largest_number_of_cells_lists_them_all()
an_untidy_export_of_silicon_gets_its_cell()
the_most_peaks_that_a_file_may_have_are_indexed()
