# Notes

## Open questions
- **Are monoclinic and triclinic cells wanted?** Three lines fix at most three of the six terms of a cell's quadratic form, so triples only reach cubic, tetragonal, hexagonal and orthorhombic cells. The other two systems would take four and six lines to a trial, and aren't searched. Each report says so.
- **Is a repeated email better than a lost one?** If a run dies, or the connection breaks, between handing a report to the relay and recording that, nobody can know whether it went. The next run sends it again under the same Message-ID.
- **Should an impurity line lower M20?** De Wolff counted the first twenty *indexed* lines. The spec says the first twenty *observed* lines, so an unindexed one counts, at its distance from the nearest calculated line.
- **Should a sample that's queued between a crash and the restart join that night's email?** It comes in a second one, even if the first hadn't gone yet. Merging them would change a report that may already have arrived.
- **Should a file that has only just changed wait for the next run?** Linux only says that a file is still being written if it's on a local disk and belongs to whoever runs the command, or that's root. Any other half-copied file is reported with the peaks that it has so far. README.md advises a dot name while copying.
- **Can the submitter line be trusted?** Whoever queues a file can name any address, and it's mailed there. The alternative is to take the submitter from the file's owner, or to allow only the lab's domains.

## Rules that must always hold
1. My results are mailed to me and to nobody else.
2. My report lists every sample that I queued that night, exactly once, even one that couldn't be indexed.
3. Starting a dead run again loses none of my samples, and doesn't repeat a report that's known to have gone.
4. Every trial cell comes from three different lines of mine, with Miller indices no larger than the bound.
5. M20 comes from exactly my first twenty lines. With fewer I get no merit, and my report says so.
6. My cells are listed best first, and a line is called unexplained only if none of them explains it.

## Other rules
- A night is one run's worth of samples, named by the local date. A second run on a date that finds new samples makes `DATE.2`, with reports of its own.
- A report that couldn't be sent goes out in a later run, as its own email, and isn't merged with that night's. Each try searches its samples again, even if the relay refused the address for good.
- Two addresses are one submitter if they differ only in the case of the domain. `Ann@` and `ann@` are two people. Addresses are ASCII.
- A file without exactly one valid submitter, or of over 16 MiB, is mailed to nobody. It stays in `pending/`, and each run tells the manager. Any other mistake in a file is explained in its submitter's report, and the sample gets no cells and no merit.
- A file that's put straight into `pending/` isn't reported, and each run tells the manager.
- Folders, links and files that the system knows are open for writing stay in the queue.
- Lines are sorted by angle, so the first twenty are the lowest. A position that's repeated is one line. There's no zero-point correction.
- A file's lines end in LF or CR LF, and not in a lone CR. A submitter's comment has to follow a space or a tab.
- A control character in a sample's name is shown as `�` in the email.
- A night that can't be read, as when its `.sent` record is damaged, waits until it's mended, and the other nights go on. Removing the record sends the whole night again. A record that can't be saved ends the run, with exit code 2.
- A wavelength is 0.01 to 100 Å.
- A trial is dropped if its three lines disagree, or if it has an edge above `--max-edge` before or after refinement.
- N20 counts the different lines that the centering allows, up to the twentieth observed line or the calculated line nearest to it, whichever is higher. Glide planes and screw axes aren't considered.
- A perfect fit has a large but finite M20, since the mean discrepancy counts as at least Q20 / 10⁷.
- Cells of one lattice whose edges agree within 0.2% are listed once. Merits are rounded to eight digits, and a tie goes to the higher symmetry.
- A sample with 3 to 19 lines still gets cells, ranked by how unlikely their matches are to be luck. One with fewer gets none.
- "No cell explains" means none of the cells that the report lists. Each cell's own misses are listed too.
- A sample whose search passes `--time-limit` (an hour of CPU time) is reported as not indexed, and isn't tried again once that report has gone. If it's short, it's told that it has no merit too.
