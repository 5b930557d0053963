# Reviews

## 2027-01-07, at e29b454
Each sample below has a submitter line too, and was run with `--print` at the default settings, on four cores.

### Bugs
**1. In a sample of under twenty lines, one peak at a high angle puts wrong cells above the true one, even if that peak is set aside as weak.**

Barite, with `wavelength: 0.7093`, and these peaks, one to a line and each with intensity 100:

    9.164 9.377 10.440 10.795 11.380 11.818 12.268 13.126 14.373 14.906 14.940 16.435 16.659 17.563 17.725

The true cell, orthorhombic P 5.454 × 7.154 × 8.878, comes first and misses nothing. Now add the line `60 0.5`.
- Right answer: the true cell stays first. It indexes all sixteen lines, and the report says that cells are ranked by how unlikely their matches are to be luck. Weak peaks count in that ranking (NOTES.md), but this one is no evidence against the cell.
- What it did: the true cell is third, below two that each miss five of the fifteen strong lines. Nothing warns of it. The first three are the same if the file has no intensities.

      Set aside as weak: 2θ = 60.000
        1  orthorhombic C   7.1522   8.8791   5.4539  90 90 90   346.35    -       5
        2  orthorhombic P   4.4374   5.4598   7.1544  90 90 90   173.33    -       5
        3  orthorhombic P   5.4542   7.1535   8.8783  90 90 90   346.40    -       0

It's worse at a synchrotron's wavelength. Quartz, with `wavelength: 0.1173`, and each with intensity 100:

    1.580 2.010 2.736 2.946 3.006 3.159 3.395 3.697 3.731 4.021 4.051 4.180

Its cell, hexagonal P 4.913 × 5.406, comes first. With `10 0.5` added it's fifth, below cells that miss four or five of the twelve. With `30 0.5` added in place of that, the first cell is cubic I 6.0175, which misses eight of the thirteen lines.

**2. In a sample of under twenty lines, one stray peak far above the others takes minutes, and can take gigabytes.**
- The quartz above takes 5 seconds. With `30 0.5` added, which is set aside as weak, it takes 96.
- The same quartz by electrons, with `wavelength: 0.0251` and no intensities, takes under 10 seconds and 5 MB:

      0.338 0.430 0.585 0.630 0.643 0.676 0.726 0.791 0.798 0.860 0.867 0.894

  With a stray line `170` added, as a mistyped 1.70 would be, it had used 9.2 GB and hadn't finished when I killed it after seven minutes.
- Right answer: a report in seconds, and in little memory. These are files of thirteen peaks, within every limit. I didn't let the machine run out of memory, so I haven't seen what that does to the rest of the night.

### For the owner to decide
- **Weak peaks count in M20** (the open question in NOTES.md), and that often loses the true cell. I calculated patterns of 24 lines across the thirteen lattices. Without noise, the true cell came first for 18 of 21, and second for the rest. With one or two weak noise peaks, it came first for 2 of 18, and for 10 it wasn't listed. Give examples/queue/quartz.txt's peaks intensity 100 and add `23.0 0.5`: the first cell is monoclinic P 6.879 × 2.457 × 10.082, with an M20 of 185.0 and no misses. The report calls that peak "set aside", and doesn't say that it counted.
- **At 1.3 times, a cubic crystal can get a monoclinic cell first.** These lines are cubic F, a = 8.679, at 1.5406 Å with errors of 0.006°. Monoclinic C with β = 90.01° and an M20 of 467.1 is listed above the true cell's 339.5.

      17.697 20.45 29.08 34.239 35.811 41.592 45.526 46.776 51.553 54.931 60.274 63.337
      64.36 68.294 71.181 72.146 75.885 79.589 83.238 85.972 90.467 93.197 94.086 100.466

- **A raw scan now reads as a list of peaks,** since it has the same two columns. One of 3,500 points used its whole hour of CPU time, 15 minutes on the clock, before it was reported as not indexed. A night's later reports would wait for that.
- **A report has no size limit.** A 13 MB file of weak peaks gave one of 44 MB. If the relay refuses that, the submitter's other samples of the night don't arrive either.
- **A sample that's corrected in `pending/DATE/` after its report has gone** is archived without a new report, and nobody is told.

### Tried, with no bug found
- 52 calculated patterns in all thirteen lattices, at two wavelengths. Every listed cell's M20 and count of misses agreed with a separate calculation, as closely as the printed cell allows.
- Odd intensities and positions, the edges of `--weak`, CR LF, byte-order marks, comments that look like headers, and a file's text twice over.
- 28 odd names, mailed and printed, 18 odd addresses, time zones, links, pipes, and a night of 3,000 samples from 300 people.
- 200 samples from 40 people, through ten kills and a relay that refused, stalled or hung up. Everyone got their own samples, once in each report, and the two repeats had the same text and Message-ID. Also a second run, and a name that was queued again, during a run.

## 2027-01-07, a second review, at be8d5fd
The code is the same as above, so those two bugs are still open. This review looked elsewhere. Patterns are at 1.5406 Å and the default settings, unless it says otherwise.

### Bug
**A report with different results is mailed under an earlier report's Message-ID.**

Queue examples/queue/quartz.txt, and run the night with `--time-limit 1s`. Kill the run when the relay has the whole mail and hasn't yet answered. Start it again without `--time-limit`.
- Right answer: the second mail has a new Message-ID, since it isn't a repeat. An ID names one version of a message (RFC 5322, 3.6.4), and src/main.tests says that "a report that has changed since it was tried has a new Message-ID".
- What it did: the first mail said `Not indexed`, and the second had the true cell, with an M20 of 704.9. They had the same Message-ID and subject. The run exited with 0 and archived the night.
- It needs no crash. Move that night back to `pending/`, remove its `.sent` so that it's sent again (NOTES.md), and run with `--max-edge 5`. Other cells are mailed, under that same ID.

A mail system that drops repeated IDs would keep only the first. I saw the IDs at a test relay, and didn't try such a system.

### For the owner to decide
In each of these the program keeps its written rules, but gives a wrong first cell a high M20, and doesn't list the true one.
- **One impurity line loses the true cell, and isn't called unexplained.** Add calcite's strongest line, `29.405`, to examples/queue/quartz.txt. The first cell is hexagonal P 8.510 × 5.405, with an M20 of 109.7. It misses that line, but the third cell, of fourteen times the true volume, covers it, so the section ends `Lines that no cell explains: none`. Leaving weak peaks out of M20 wouldn't change this.
- **Setting aside a crystal's own faint lines can lose its cell.** These lines are a garnet's, cubic I, a = 11.851, which comes first without intensities. Give 21.193 and 28.152 intensity 1, and the rest 100. The first cell is now hexagonal R 16.759 × 3.521, with an M20 of 261.8. With `--max-index 4` the true cell is first again, at 286.7, in 50 seconds in place of 5.

      18.328 21.193 28.152 30.136 33.793 35.501 37.132 38.705 41.712 43.147 47.243 48.543
      49.826 52.315 53.523 54.726 55.903 57.072 58.21 61.567 62.668 63.749 64.826 65.886

- **A cell with one short edge is reported as a much larger one.** These lines are orthorhombic P 3.788 × 10.533 × 15.476. The first cell is orthorhombic C, of twelve times the volume, with an M20 of 45.2 and no misses. Three of three random cells of this shape got a larger one first too. `--low-lines 15` finds this one, in 64 seconds. README.md gives that advice only for monoclinic cells, and the report gives none.

      5.711 8.394 10.151 11.423 14.187 16.821 17.171 17.77 19.143 20.382 22.97 23.463
      24.13 24.169 24.485 24.963 25.348 25.635 26.003 26.171 27.534 27.883 28.609 28.82

- **A file that's cut short inside a number gains a peak.** NOTES.md says that a half-copied file is reported with the peaks that it has so far. But cut quartz.txt's last line, `83.840`, to `8`, and that becomes its lowest line. The first cell then has c doubled, and an M20 of 200.6. The line at 8.000° is listed as unexplained.

### Tried, with no bug found
- STARTTLS against a local relay: a lab's own authority, self-signed, expired, untrusted and misnamed certificates, TLS 1.2, a stalled handshake, and a reply slipped in before it. Nothing went in plain text or to an untrusted relay.
- Twenty odd SMTP replies, a relay without EHLO, replies sent a byte at a time, and replies 35 seconds late. A relay that stops reading a large mail gets only 30 seconds, and the mail is left for the next run.
- 4,500 samples queued by rename during 106 runs, while another process made, removed and opened files in the queue. Each was mailed once, to its owner.
- Names that differ only in bytes that aren't UTF-8, hard links, UTF-16, and a queue reached through a link. A file named `pending` or `reported` in a new queue stops the run with 2, and is named. With standard output on a full disk, everything is sent and archived, and the exit code is 101, which README.md doesn't list.
- 56 calculated patterns of 3 to 45 lines, with known materials, screw and glide absences, large cells and nearly cubic ones among them. The true cell came first for 50. Three of the rest are the short-edged cells above, two came second to an orthorhombic setting of themselves, and one of eight lines also fits a cubic cell.
- Extreme values of `--cells`, `--tolerance`, `--max-edge` and `--time-limit`, peaks next to 0° and 180°, and one core against four. Kα₂ lines can put a wrong cell first, and so can a zero error of 0.08°, which NOTES.md says isn't corrected.
