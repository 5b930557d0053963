# Notes

## Open questions
- **Should a weak far peak bring the note that weak peaks still affect the ranking?** It does, like any weak peak among the first twenty lines. But a short sample's ranking leaves far peaks out (README.md), so if that's the only weak peak, the note overstates its effect.

## Rules that must always hold
1. My results are mailed to me and to nobody else.
2. My report lists every sample that I queued that night, exactly once, even one that couldn't be indexed.
3. Starting a dead run again loses none of my samples, and doesn't repeat a report that's known to have gone.
4. Every trial cell comes from three different lines of mine, or four if it's monoclinic, with no Miller index beyond ± the bound.
5. M20 comes from exactly my first twenty lines. With fewer I get no merit, and my report says so.
6. My cells are listed best first, and a line is called unexplained only if none of them explains it.
7. Looking for monoclinic cells never removes, changes or reorders the other cells in my report.
8. Printing a report mails nothing and changes no file.
9. No trial is formed from a weak peak of mine, and no cell is refined against one.
10. If none of my peaks is weak, my report's text is the same as without the intensities.
11. At the default settings, no file of mine can use up the machine's memory.
12. A sample of mine that's beyond a limit is still listed once in my report, with the reason.
13. Two reports to me with different text don't share a Message-ID, and a repeat keeps its own.

## Other rules
- A night is one run's worth of samples, named by the local date. A second run on a date that finds new samples makes `DATE.2`, with reports of its own.
- A sample that's queued between a crash and the restart comes in a second email, even if the first hadn't gone yet.
- A repeated email beats a lost one. If nobody can know whether a report went, the next run sends it again.
- A report is a repeat if it has the same night, recipient and text, even if a file or an option has changed.
- A report that couldn't be sent goes out in a later run, as its own email, and isn't merged with that night's. Each try searches its samples again, even if the relay refused the address for good.
- The submitter line is trusted: whoever queues a file can name any address.
- Two addresses are one submitter if they differ only in the case of the domain. `Ann@` and `ann@` are two people. Addresses are ASCII.
- A file without exactly one valid submitter, or of over 16 MiB, is mailed to nobody. It stays in `pending/`, and each run tells the manager. Any other mistake in a file is explained in its submitter's report, and the sample gets no cells and no merit.
- A file that's put straight into `pending/` isn't reported, and each run tells the manager.
- Folders, links and files that the system knows are open for writing stay in the queue. A file doesn't wait for being fresh, so any other half-copied one is reported with the peaks that it has so far.
- Lines are sorted by angle, so the first twenty are the lowest. A position that's repeated is one line, with the highest of its intensities. There's no zero-point correction.
- A file's lines end in LF or CR LF, and not in a lone CR. A submitter's comment has to follow a space or a tab.
- A control character in a sample's name is shown as `�` in the email.
- A night that can't be read, as when its `.sent` record is damaged, waits until it's mended, and the other nights go on. Removing the record sends the whole night again. A record that can't be saved ends the run, with exit code 2.
- Only a file's first mistake is explained, except that more than 500 peaks comes after the others, and a d below 0.2 Å last. A line whose first word isn't a 2θ is no peak, so what follows that word doesn't make the other peaks need intensities.
- A peak at exactly `--weak` percent of the highest isn't weak, nor is one that's short of that only by rounding error, a part in 10¹⁵. If every intensity is zero, none is weak.
- Weak peaks still count as lines: in the section's count, in the twenty that a merit and a monoclinic search need, and in ranking the cells, with or without a merit, just as if they weren't weak.
- Weak peaks are listed only in a section that has cells or `No cell was found.`, and so not for a sample that isn't indexed.
- A wavelength is 0.01 to 100 Å.
- A trial is dropped if its three lines disagree, or if it has an edge above `--max-edge` before or after refinement.
- Only a sample of twenty lines or more is searched for monoclinic cells.
- A monoclinic cell has b as its unique axis. a is the shortest lattice vector at right angles to b, or for C the shortest that keeps the ab face centered. c is the shortest that completes the cell, and β is at least 90°. `--max-edge` applies to these edges.
- A monoclinic cell is listed only if its M20 is at least 1.3 times the best of the other systems', or they have no cell. The best `--cells` of those are listed in addition to the other systems' `--cells`.
- An impurity among the first twenty lines counts in M20, at its distance from the nearest calculated line.
- N20 counts the different lines that the centering allows, up to the twentieth observed line or the calculated line nearest to it, whichever is higher. Lines whose Q agree to a billionth are one. Glide planes and screw axes aren't considered.
- A perfect fit has a large but finite M20, since the mean discrepancy counts as at least Q20 / 10⁷.
- Cells of one lattice whose edges agree within 0.2%, and β within 0.2°, are listed once. Merits are rounded to eight digits, and a tie goes to the higher symmetry.
- A sample with 3 to 19 lines still gets cells, ranked by how unlikely their matches are to be luck. One with under three that aren't weak gets none.
- "No cell explains" means none of the cells that the report lists. Each cell's own misses are listed too.
- A sample whose search passes `--time-limit` (an hour of CPU time) is reported as not indexed, and isn't tried again once that report has gone. If it's short, it's told that it has no merit too.
- The monoclinic search comes second, with a `--time-limit` of its own. If it's stopped, the sample keeps its other cells, its section says so, and the manager is warned.
- `--print` takes no QUEUE, and ignores `--relay`, `--from` and `--no-tls`, whatever their values. It goes by what the file holds, so it also prints a link, or a name that starts with a dot, which a run would leave in the queue.
