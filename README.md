# Nightly Indexing Reports

`nightly-index` indexes a queue of powder diffraction patterns. For each sample it forms trial cells from triples of low-angle lines, refines them against all the lines, and ranks them by de Wolff's M20. Each submitter gets one email with their best cells, and the lines that none of those explains.

It searches the eleven cubic, hexagonal (and rhombohedral), tetragonal and orthorhombic lattices. It can't find a monoclinic or triclinic cell.

## Queuing a sample
Put a text file in the queue folder. Its name is the sample's name, so choose one that nobody else is using that day.

    submitter: ann@lab.example
    wavelength: 1.5406  # in ångströms
    28.442              # one peak to a line, as 2θ in degrees
    47.303
    56.122

M20 needs twenty lines. A name that starts with a dot is ignored, so copy a file in under such a name and rename it if a run may be starting.

## Running a night
Build it with `stet build`, and keep the files in tmp/ together. With your own relay in place of `localhost:2525`:

    cp -r examples/queue tmp/queue
    tmp/main tmp/queue --relay localhost:2525 --from xrd@lab.example --no-tls

Without `--no-tls`, the relay has to offer STARTTLS and a trusted certificate (`SSL_CERT_FILE` can name the lab's own). There's no sign-in. `--max-index` is the bound on a trial's Miller indices, 3 by default, and `--help` lists the other settings. A sample of 25 lines takes about ten seconds on four cores, and one of 100 about thirty.

The run moves the samples to `pending/DATE/` in the queue, and from there to `reported/DATE/` once they've all been mailed.

| Exit code | Meaning |
|-|-|
| 0 | Everything was reported. |
| 1 | Something is left, and standard error says what and why. Each run tries it again, until you mend or remove the file. |
| 2 | The options are wrong, another run has the queue, or the queue can't be read or written. |

If a run dies, start it again. It sends what's left. A report that was on its way at that moment may arrive twice, with the same Message-ID.

## What's proved, and what's tested
Proved:
- A mail has one recipient, who is the submitter of every sample in its report, and nothing else uses the network. Reading the submitter from a file is only tested.
- A night's samples are grouped into one report for each submitter, with each of their samples once. Collecting the files and writing the email's text are only tested.
- The run only records samples as sent after the function that sends their report has succeeded. That it only succeeds when the relay accepts is tested.
- Each trial uses three different lines from among the low-angle ones, and no Miller index above the search's bound.
- A cell gets a merit exactly when its sample has twenty lines or more, and no line after the twentieth affects the merit of a given cell. The formula is only tested.
- Cells with a merit are listed from highest to lowest, and making a shortlist never drops the highest.

Tested:
- Calculated lines, against the textbook formulas, and M20, against values worked by hand.
- Refinement and the search, on a pattern for each lattice, and on quartz, barite and silicon.
- The unexplained lines, the note that there's no merit, and the order of cells that have none.
- Restarts, by simulating kills, power cuts, disk errors and a failing relay, and two runs at once.

Checked at run time: the ranges of the options and of the numbers in a file, and arithmetic and indexes that the compiler couldn't prove safe. If one of those fails during a search, the sample's report says that it was stopped.
