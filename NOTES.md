# Notes

## Rules that must always hold
1. My results are mailed to me and to nobody else.
2. My report lists every sample that I queued that night exactly once. One that couldn't be indexed, or is beyond a limit, is listed with the reason.
3. Starting a dead run again loses none of my samples, and doesn't repeat a report that's known to have gone. If nobody can know whether it went, it's sent again.
4. A report to me with the same night and text is a repeat, and keeps its Message-ID, even if a file or an option has changed. No other report shares that ID.
5. Every trial cell comes from three different lines of mine, or four if it's monoclinic, with no Miller index beyond ± the bound.
6. No trial is formed from a weak peak of mine, and no cell is refined against one. If none is weak, the intensities make no difference to my report.
7. M20 comes from exactly my first twenty lines. With fewer I get no merit, and my report says so.
8. My cells are listed best first, and a line is called unexplained only if none of the listed cells explains it.
9. Looking for monoclinic cells never removes, changes or reorders the other cells in my report.
10. Printing a report mails nothing and changes no file.
11. At the default settings, no file of mine can use up the machine's memory.

## Other rules

### Nights and mail
- A night is one run's worth of samples, named by the local date. A second run on a date that finds new samples makes `DATE.2`, with reports of its own.
- A sample that's queued between a crash and the restart comes in a second email, even if the first hadn't gone yet.
- A report that couldn't be sent goes out in a later run, as its own email, and isn't merged with that night's. Each try searches its samples again, even if the relay refused the address for good.
- A night that can't be read, as when its `.sent` record is damaged, waits until it's mended, and the other nights go on. Removing the record sends the whole night again. A record that can't be saved ends the run, with exit code 2.
- A file that's put straight into `pending/` isn't reported, and each run tells the manager.
- Folders, links and files that the system knows are open for writing stay in the queue. A file doesn't wait for being fresh, so any other half-copied one is reported as it stands.
- The submitter line is trusted: whoever queues a file can name any address.
- Two addresses are one submitter if they differ only in the case of the domain. `Ann@` and `ann@` are two people. Addresses are ASCII.
- A control character in a sample's name is shown as `�` in the email.
- `--print` takes no QUEUE, and ignores `--relay`, `--from` and `--no-tls`, whatever their values. It goes by what the file holds, so it also prints a link, or a name that starts with a dot, which a run would leave in the queue.

### Reading a file
- A file without exactly one valid submitter, or of over 16 MiB, is mailed to nobody. It stays in `pending/`, and each run tells the manager. Any other mistake in a file is explained in its submitter's report, and the sample gets no cells and no merit.
- Only a file's first mistake is explained, except that more than 500 peaks comes after the others, and a d below 0.2 Å last. A line whose first word isn't a 2θ is no peak, so what follows that word doesn't make the other peaks need intensities.
- A file's lines end in LF or CR LF, and not in a lone CR. A submitter's comment has to follow a space or a tab.
- A wavelength is 0.01 to 100 Å.
- Lines are sorted by angle, so the first twenty are the lowest. A position that's repeated is one line, with the highest of its intensities. There's no zero-point correction.

### Weak peaks
- A peak at exactly `--weak` percent of the highest isn't weak, nor is one that's short of that only by rounding error, a part in 10¹⁵.
- Weak peaks count in a section's number of lines, and in the twenty that a merit and a monoclinic search need. But a sample with under three lines that aren't weak gets no cell.
- Weak peaks are listed only in a section that has cells or `No cell was found.`, and so not for a sample that isn't indexed.
- A weak peak among the first twenty lines brings the note that weak peaks affect the ranking, even if it's a far peak, which a short sample's ranking leaves out.

### Cells and merits
- A trial is dropped if its three lines disagree, or if it has an edge above `--max-edge` before or after refinement.
- A monoclinic cell has b as its unique axis. a is the shortest lattice vector at right angles to b, or for C the shortest that keeps the ab face centered. c is the shortest that completes the cell, and β is at least 90°. `--max-edge` applies to these edges.
- A monoclinic cell needs no lead if the other systems have no cell. The best `--cells` monoclinic ones are listed in addition to the other systems' `--cells`.
- Cells of one lattice whose edges agree within 0.2%, and β within 0.2°, are listed once. Merits are rounded to eight digits, and a tie goes to the higher symmetry.
- An impurity among the first twenty lines counts in M20, at its distance from the nearest calculated line.
- N20 counts the different lines that the centering allows, up to the twentieth observed line or the calculated line nearest to it, whichever is higher. Lines whose Q agree to a billionth are one. Glide planes and screw axes aren't considered.
- A perfect fit has a large but finite M20, since the mean discrepancy counts as at least Q20 / 10⁷.
- Each of a sample's two searches may take `--time-limit`, an hour of CPU time by default. If the first is stopped, the sample is reported as not indexed, and isn't tried again once that report has gone. If the monoclinic search, which comes second, is stopped, the sample keeps its other cells.
