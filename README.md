# Nightly Indexing Reports

`nightly-index` finds unit cells for a shared powder diffraction lab. During the day, people put files of peak positions in a queue folder. Each night the lab's manager runs one command, and each submitter gets one email with their samples' best cells and the lines that none of those cells explains.

For each sample, the program forms trial cells from three or four low-angle lines, refines them against all the lines that aren't weak, and ranks them by de Wolff's figure of merit, M20. It searches the eleven cubic, hexagonal (and rhombohedral), tetragonal and orthorhombic lattices, and the two monoclinic ones. It can't find a triclinic cell.

## Trying it on one sample
These commands build the program into tmp/, whose files have to stay together, and print the report of a quartz sample. They need no mail relay.

    stet build
    tmp/main --print examples/queue/quartz.txt --cells 3 --low-lines 4 --max-edge 9 --max-index 2

The second command prints this:

    Sample: quartz.txt
    26 lines at λ = 1.5406 Å
      #  lattice            a/Å     b/Å     c/Å  angles/°     V/Å³    M20  missed
      1  hexagonal P     4.9134  4.9134  5.4052  90 90 120  113.01  704.9       0
      2  orthorhombic P  2.4567  4.2552  5.4052  90 90 90    56.50  678.6       0
      3  orthorhombic C  4.9137  8.5099  5.4052  90 90 90   226.02  602.7       0
    Lines that no cell explains: none

    Cells are ranked by de Wolff's M20, and one below 10 is doubtful. Without
    a merit, they're ranked by how unlikely their matches are to be luck.
    A monoclinic cell needs 20 lines, and 1.3 times any other system's M20.
    Triclinic cells aren't searched.
    Trials: the first 4 lines, with indices up to 2.
    Limits: edges up to 9 Å, lines within 0.03° of 2θ.

The first row is quartz's cell, and the other two describe the same lines with lower symmetry. The last column counts the sample's lines that a cell doesn't index.

The options there keep the search small. `--cells` is how many cells to list, `--low-lines` is how many of the first lines the trials come from, `--max-edge` is the longest edge in ångströms, and `--max-index` bounds a trial's Miller indices. `tmp/main --help` lists every option with its default.

`--print` writes the text of the sample's email, and works even while a run has the sample's queue. It exits with 0, also when the text explains a mistake in the file. If the file can't be read or would be mailed to nobody, or if the text can't be written, it says why on standard error and exits with 1.

## Queuing a sample
Put a text file in the queue folder. Its name is the sample's name, so choose one that nobody else is using that day.

    submitter: ann@lab.example
    wavelength: 1.5406  # in ångströms
    28.442              # one peak to a line, as 2θ in degrees
    47.303
    56.122

Each 2θ may be followed, after spaces or tabs, by its intensity, as in `28.442 1000`. If one peak has an intensity, they all need one.

A peak is weak if its intensity is below `--weak` percent of the file's highest, 2 by default. The report lists those as set aside. They still count in the ranking, in a cell's misses and among the unexplained lines, so delete any that you know to be noise. The report says that they affect the ranking if one is among the first twenty lines.

M20 needs twenty lines. A sample isn't indexed if it's beyond either of these limits, which count weak peaks too, and its report says why:
- It can have up to 500 different positions. More may be a raw scan.
- No peak can have a d below 0.2 Å. The report names the file's first such line.

A file can have up to 16 MiB. A name that starts with a dot is ignored, so copy a file in under such a name and rename it if a run may be starting. A file that's cut short inside a number gains a peak, as when `83.840` becomes `8`, and that can put a wrong cell first.

## Running a night
These commands mail the reports of a copy of the example queue. Put your own relay in place of `localhost:2525`, and your own address in the samples' files.

    cp -r examples/queue tmp/queue
    tmp/main tmp/queue --relay localhost:2525 --from xrd@lab.example --no-tls

Without `--no-tls`, the relay has to offer STARTTLS and a trusted certificate (`SSL_CERT_FILE` can name the lab's own). There's no sign-in. At the default settings, a sample of 25 lines takes about six seconds on four cores, and one of 100 lines about half a minute.

The run moves the samples to `pending/DATE/` in the queue, and from there to `reported/DATE/` once they've all been mailed. A sample that's corrected in `pending/` after its report has gone gets no new report, so queue it again instead.

| Exit code | Meaning |
|-|-|
| 0 | Everything was reported. |
| 1 | Something is left, and standard error says what and why. Each run tries it again, until you mend or remove the file. It holds up no other night. |
| 2 | The options are wrong, another run has the queue, the queue folder can't be read or written, or a report can't be recorded as sent. |
| 101 | Standard output couldn't be written, as on a full disk. The reports are still sent. |

If a run dies, start it again. It sends what's left. A report that was on its way at that moment may arrive twice. It keeps its Message-ID if its text is the same, and gets another if not.

A search that passes `--time-limit` is stopped, and the sample's report says so. It prints a stack trace before its warning, but the run goes on.

## When the first cell is wrong
A high M20 doesn't make a cell right, and the true cell may not be listed at all. These are some of the causes:
- One impurity line can put a wrong cell first with a high M20. A large cell may index that line by chance, so look at each cell's misses as well as the unexplained lines.
- So can setting aside a crystal's own faint lines. Try `--weak 0` or `--max-index 4`.
- A cell with one short edge can be reported as a much larger one, again with a high M20. Try `--low-lines 15`, which can take over a minute.
- A setting of the true cell with lower symmetry can come first, such as a monoclinic one with β close to 90° for a cubic crystal.
- Electron patterns need a smaller `--tolerance`, since their angles are so small. At 0.0251 Å, quartz's cell comes first with 0.002, and not with the default of 0.03.

## How a sample of under twenty lines is ranked
Such a sample has no M20, so its cells are ranked by how unlikely their matches are to be luck. If a cell has N calculated lines up to the sample's highest 2θ, it matches one line by luck with a chance of p = 1 − exp(−2 N × `--tolerance` / 2θ). Its score is −ln p for each line that it indexes, less the same for each of its free parameters.

Far peaks, weak or not, are left out of that score. They're the ones above the first gap in the highest quarter of the lines, where a gap is a fall in d by a factor of more than 1.5 from one line to the next. They still count in a cell's misses, and in its refinement unless they're weak. A cell that indexes fewer than three lines below the gap is scored on those above it too.

The limit is that a stray peak isn't recognized if its gap is smaller, or if more than a quarter of the lines are above the gap. It then counts like any other line, and can put a wrong cell first. And a crystal's own line above such a gap does nothing for its cell.

One far peak adds seconds to a search. But the search can take minutes if it isn't recognized, or if it's the sample's twentieth line, since M20 counts every calculated line up to there.

## How well monoclinic cells are found
A monoclinic cell is only listed for a sample of twenty lines or more, and only if its M20 is at least 1.3 times that of every other system's cell.

Not every monoclinic trial is tried. Of a trial's four lines, the lower two get indices with |h| + |k| + |l| up to 3 and the upper two up to 4, or up to `--max-index` if that's larger. For each four lines, only the hundred trials that best index the first lines are refined.

The search was measured at the default settings, on 80 calculated patterns of 25 lines, half P and half C. They had edges of 4 to 13 Å, β of 92° to 120°, errors of 0.005° and a fifth of their lines absent.
- The true cell came first for 75. In the other five, no four of the first seven lines fix the cell, and it takes a larger `--low-lines`.
- The median sample took 17 seconds of CPU time, and the slowest took 24.

`PROGRAM=tmp/main slow/monoclinic.py 80` repeats the measurement. The gate doesn't run the scripts in slow/.

## What's proved, and what's tested
`stet prove --thorough` proves the claims in src/, and `stet test --thorough --scripts` runs the tests there and the scripts in test/. NOTES.md has the rules that must always hold, and the finer ones that this page leaves out.

### The mail
These are proved:
- A mail has one recipient, who is the submitter of every sample in its report, and nothing else uses the network. No other sample's lines are searched for it.
- A file's submitter is the one that all its submitter lines name. Recognizing such a line, and its address, is only tested.
- A night's samples are grouped into one report for each submitter, with each of their samples once. Collecting the files is only tested.
- The text that's given to the relay has one "Sample:" line for each of the report's samples, and no others. Before the next comes a "No merit:" line exactly when the file has a mistake or under twenty peaks. Reading the file, and the rest of the text, are only tested.

### The limits and printing
It's proved that a file that's read without a mistake gives at most 500 different peaks, and none with a d below 0.2 Å. Working out d, that a file within the limits is accepted, and the reason that's given, are only tested. Memory use is only measured.

It's proved that with `--print`, the program doesn't use the network, and only reads files. What it prints is only tested.

### The cells
These are proved of the cells that a search returns. A search that found none would meet them too. So finding the best cells is only tested, and so is copying a search's results into the right sample's section of the email:
- Every search is given the manager's options. That it keeps to `--tolerance`, `--max-edge` and `--time-limit`, and lists at most `--cells` that aren't monoclinic, is only tested.
- Each listed cell comes from a trial on three different lines among the first `--low-lines` that aren't weak, or four if it's monoclinic, with no Miller index beyond ±`--max-index`. Solving for the trial's cell, and its setting, are only tested.
- No trial is formed from a weak peak, and only weak peaks are set aside. The highest peak is never weak. No peak is weak at `--weak 0`, or if all intensities are zero. Reading the intensities, and comparing one with the percentage, are only tested.
- The monoclinic search only adds cells above the others, which stay as they were, and in their order, even if it's stopped.
- It adds at most `--cells`, each with at least 1.3 times the M20 of every other system's listed cell, and none to a sample of under twenty lines.
- No listed cell is refined against a weak peak. Its last fit takes in all the indexed lines that aren't weak, at any angle. The least squares are only tested.
- A listed cell has a merit exactly when its sample has twenty lines or more, weak or not. It's that cell's own, and no line after the twentieth affects the merit of a given cell. The formula is only tested.
- Cells with a merit are in order of M20, highest first. Those without one are in order of a score for luck. That score is only tested, and it can put a wrong cell first.
- A line is called unexplained only if it's one of the sample's and no listed cell indexes it, and every other line is indexed by one. Whether one cell indexes one line is only tested.

### The queue
These are proved of one run's calls, and a run that sent nothing would meet them. That every report goes, that a recorded one isn't sent again, and what survives a crash, are only tested:
- Samples are only recorded as sent once the relay has accepted their report, and then they are, unless the record can't be saved. The record keeps the names that it had.
- A queued file is only deleted if tonight's folder has the same bytes under its name. It's only moved into that folder under a name that was found to be free.
- A night is only archived once no unsent sample is found in it. Finding those is only tested.
- A night that can't be read or archived doesn't end the run.
- A run doesn't count as complete if a report was tried and didn't go, a file was noted as left behind, or a night couldn't be read or archived. Noticing those files, and the exit code, are only tested.

### What the tests cover
- Calculated lines, M20 and the unexplained lines are compared with the textbook formulas on generated crystals, and M20 with values worked by hand. The tolerance is tested for electrons, X-rays and neutrons.
- Refinement and the search are run on a pattern for each lattice, and on quartz, barite, silicon, corundum, zirconia and diopside. Small searches show that no triple's trial is skipped, and that the first cell is the best of them all.
- A monoclinic cell's setting is compared with a search for its lattice's shortest vectors.
- Each of the two searches is run past its time limit.
- Weak peaks are tested at exactly the percentage and at extreme intensities. So are the report's list of them, its note that they affect the ranking, and that a report with none is the same as without the intensities.
- Tests check which peaks are far, that they take nothing from a crystal's cell, and how much time one adds.
- Reports are tried again with changed options and files, to check that two tries share a Message-ID just if their text is the same.
- A printed report is compared with the email's text, and one is printed while a run has the queue.
- Generated files, odd names and odd addresses are read, and the email's rows, misses and unexplained lines are checked.
- Many nights in a row are compared with a plain list, with reused names and a relay that's down. Other tests have damaged nights, misplaced samples and a file that's too large for memory.
- Restarts are tested by simulating kills, power cuts, disk errors and a failing relay, in up to three runs in a row. Two runs are also started at once.

### What's checked as it runs
The program checks the ranges of the options and of the numbers in a file, and any arithmetic and indexes that the compiler couldn't prove safe. If one of those checks fails during a search, the sample's report says that it was stopped.
