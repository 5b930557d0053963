# Nightly Indexing Reports

`nightly-index` indexes a queue of powder diffraction patterns. For each sample it forms trial cells from three or four low-angle lines, refines them against all the lines, and ranks them by de Wolff's M20. Weak peaks are left out of the trials and the refinement. Each submitter gets one email with their best cells, and the lines that none of those explains.

It searches the eleven cubic, hexagonal (and rhombohedral), tetragonal and orthorhombic lattices from triples of lines, and the two monoclinic ones from sets of four. It can't find a triclinic cell.

## Queuing a sample
Put a text file in the queue folder. Its name is the sample's name, so choose one that nobody else is using that day.

    submitter: ann@lab.example
    wavelength: 1.5406  # in ångströms
    28.442              # one peak to a line, as 2θ in degrees
    47.303
    56.122

Each 2θ may be followed, after spaces or tabs, by its intensity, as in `28.442 1000`. If one peak has an intensity, they all need one.

A peak is weak if its intensity is below `--weak` percent of the file's highest, 2 by default. The report lists those as set aside. They still count in the ranking, in a cell's misses and among the unexplained lines, so delete any that you know to be noise. The report says so if one is among the first twenty lines.

M20 needs twenty lines. A sample isn't indexed if it's beyond either of these limits, which count weak peaks too, and its report says why:
- It can have up to 500 different positions. More may be a raw scan.
- No peak can have a d below 0.2 Å. The report names the file's first such line.

A file can have up to 16 MiB. A name that starts with a dot is ignored, so copy a file in under such a name and rename it if a run may be starting.

## Running a night
Build it with `stet build`, and keep the files in tmp/ together. With your own relay in place of `localhost:2525`:

    cp -r examples/queue tmp/queue
    tmp/main tmp/queue --relay localhost:2525 --from xrd@lab.example --no-tls

Without `--no-tls`, the relay has to offer STARTTLS and a trusted certificate (`SSL_CERT_FILE` can name the lab's own). There's no sign-in. `--max-index` is the bound on a trial's Miller indices, 3 by default, and `--help` lists the other settings. A sample of 25 lines takes about eleven seconds on four cores, and one of 100 up to a minute and a half.

The run moves the samples to `pending/DATE/` in the queue, and from there to `reported/DATE/` once they've all been mailed.

| Exit code | Meaning |
|-|-|
| 0 | Everything was reported. |
| 1 | Something is left, and standard error says what and why. Each run tries it again, until you mend or remove the file. It holds up no other night. |
| 2 | The options are wrong, another run has the queue, the queue folder can't be read or written, or a report can't be recorded as sent. |

If a run dies, start it again. It sends what's left. A report that was on its way at that moment may arrive twice. It keeps its Message-ID if its text is the same, and gets another if not.

## Printing one report
To try one sample with other settings:

    tmp/main --print examples/queue/quartz.txt --max-edge 12

This writes the text of the sample's email to standard output, even while a run has its queue, and needs no `--relay` or `--from`. It exits with 0, also when the text explains a mistake in the file. If the file can't be read, or would be mailed to nobody, it says why on standard error and exits with 1.

## How a sample of under twenty lines is ranked
It has no M20, so its cells are ranked by how unlikely their matches are to be luck. If a cell has N calculated lines up to the sample's highest 2θ, it matches one line by luck with a chance of p = 1 − exp(−2 N × `--tolerance` / 2θ). Its score is −ln p for each line that it indexes, less the same for each of its free parameters.

Far peaks, weak or not, are left out of that score. They're the ones above the first gap in the highest quarter of the lines, where a gap is a fall in d by a factor of more than 1.5 from one line to the next. They still count in a cell's misses, and in its refinement unless they're weak. A cell that indexes fewer than three lines below the gap is scored on those above it too.

The limit is that a stray peak isn't recognized if its gap is smaller, or if more than a quarter of the lines are above the gap. It then counts like any other line, and can put a wrong cell first. And a crystal's own line above such a gap does nothing for its cell.

One far peak costs seconds. But the search can take minutes if it isn't recognized, or if it's the sample's twentieth line, since M20 counts every calculated line up to there.

## How well monoclinic cells are found
Not every monoclinic trial is tried. Of a trial's four lines, the lower two get indices with |h| + |k| + |l| up to 3 and the upper two up to 4, or up to `--max-index` if that's larger. For each four lines, only the hundred trials that best index the first lines are refined.

This was measured at the default settings, on 80 calculated patterns of 25 lines, half P and half C. They had edges of 4 to 13 Å, β of 92° to 120°, errors of 0.005° and a fifth of their lines absent.
- The true cell came first for 75. In the other five, no four of the first seven lines fix the cell, and it takes a larger `--low-lines`.
- The median sample took 43 seconds of CPU time. That's 1.4 times as long as without the monoclinic search, and the worst was 1.9 times.

`PROGRAM=tmp/main slow/monoclinic.py 80` repeats the measurement. The gate doesn't run the scripts in slow/.

## What's proved, and what's tested
Proved, about the mail:
- A mail has one recipient, who is the submitter of every sample in its report, and nothing else uses the network. No other sample's lines are searched for it.
- A file's submitter is the one that all its submitter lines name. Recognizing such a line, and its address, is only tested.
- A night's samples are grouped into one report for each submitter, with each of their samples once. Collecting the files is only tested.
- The text that's given to the relay has one "Sample:" line for each of the report's samples, and no others. Before the next comes a "No merit:" line exactly when the file has a mistake or under twenty peaks. Reading the file, and the rest of the text, are only tested.

Proved, about the limits: a file that's read without a mistake gives at most 500 different peaks, and none with a d below 0.2 Å. Working out d, that a file within the limits is accepted, and the reason that's given, are only tested. Memory use is only measured.

Proved, about printing: with `--print`, the program doesn't use the network, and only reads files. What it prints is only tested.

Proved, about the cells that a search returns. A search that found none would meet these too. So finding the best cells is only tested, and so is copying a search's results into the right sample's section of the email:
- Every search is given the manager's options. That it keeps to `--tolerance`, `--max-edge` and `--time-limit`, and lists at most `--cells` that aren't monoclinic, is only tested.
- Each listed cell comes from a trial on three different lines among the first `--low-lines` that aren't weak, or four if it's monoclinic, with no Miller index beyond ±`--max-index`. Solving for the trial's cell, and its setting, are only tested.
- No trial is formed from a weak peak, and only weak peaks are set aside. The highest peak is never weak. No peak is weak at `--weak 0`, or if all intensities are zero. Reading the intensities, and comparing one with the percentage, are only tested.
- The monoclinic search only adds cells above the others, which stay as they were, and in their order, even if it's stopped.
- It adds at most `--cells`, each with at least 1.3 times the M20 of every other system's listed cell, and none to a sample of under twenty lines.
- No listed cell is refined against a weak peak. Its last fit takes in all the indexed lines that aren't weak, at any angle. The least squares are only tested.
- A listed cell has a merit exactly when its sample has twenty lines or more, weak or not. It's that cell's own, and no line after the twentieth affects the merit of a given cell. The formula is only tested.
- Cells with a merit are in order of M20, highest first. Those without one are in order of a score for luck. That score is only tested, and it can put a wrong cell first.
- A line is called unexplained only if it's one of the sample's and no listed cell indexes it, and every other line is indexed by one. Whether one cell indexes one line is only tested.

Proved, about the queue. These are about one run's calls, and a run that sent nothing would meet them. That every report goes, that a recorded one isn't sent again, and what survives a crash, are only tested:
- Samples are only recorded as sent once the relay has accepted their report, and then they are, unless the record can't be saved. The record keeps the names that it had.
- A queued file is only deleted if tonight's folder has the same bytes under its name. It's only moved into that folder under a name that was found to be free.
- A night is only archived once no unsent sample is found in it. Finding those is only tested.
- A night that can't be read or archived doesn't end the run.
- A run doesn't count as complete if a report was tried and didn't go, a file was noted as left behind, or a night couldn't be read or archived. Noticing those files, and the exit code, are only tested.

Tested:
- Calculated lines, M20 and the unexplained lines, against the textbook formulas on generated crystals, and M20 against values worked by hand. The tolerance, for electrons, X-rays and neutrons.
- Refinement and the search, on a pattern for each lattice, and on quartz, barite, silicon, corundum, zirconia and diopside. On small searches, no triple's trial is skipped and the first cell is the best of them all.
- A monoclinic cell's setting, against a search for its lattice's shortest vectors. The time limit of each search.
- Which peaks are weak, at exactly the percentage and at extreme intensities, and the report's list of them. That a report with none is the same as without the intensities.
- The note that weak peaks affect the ranking. Which peaks are far, that they take nothing from a crystal's cell, and the time that one adds.
- That two tries of a report share a Message-ID just if their text is the same, across changed options and files.
- That a printed report is the email's text, and printing while a run has the queue.
- Reading generated files, odd names and addresses, and the email's rows, misses and unexplained lines.
- Many nights in a row against a plain list, with reused names and a relay that's down. Damaged nights, misplaced samples and a file that's too large for memory.
- Restarts, by simulating kills, power cuts, disk errors and a failing relay, in up to three runs in a row, and two runs at once.

Checked at run time: the ranges of the options and of the numbers in a file, and arithmetic and indexes that the compiler couldn't prove safe. If one of those fails during a search, the sample's report says that it was stopped.
