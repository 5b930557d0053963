# Notes

## Open questions
- **Are monoclinic and triclinic cells wanted?** Three lines fix at most three of the six terms of a cell's quadratic form, so triples only reach cubic, tetragonal, hexagonal and orthorhombic cells. The other two systems would take four and six lines to a trial, and aren't searched. Each report says so.
- **Is a repeated email better than a lost one?** If a run dies, or the connection breaks, between handing a report to the relay and recording that, nobody can know whether it went. The next run sends it again under the same Message-ID.
- **Should an impurity line lower M20?** De Wolff counted the first twenty *indexed* lines. The spec says the first twenty *observed* lines, so an unindexed one counts, at its distance from the nearest calculated line.

## Rules that must always hold
1. My results are mailed to me and to nobody else.
2. My report lists every sample that I queued that night, exactly once, even one that couldn't be indexed.
3. Starting a dead run again loses none of my samples, and doesn't repeat a report that's known to have gone.
4. Every trial cell comes from three different lines of mine, with Miller indices no larger than the bound.
5. M20 comes from exactly my first twenty lines. With fewer I get no merit, and my report says so.
6. My cells are listed best first, and a line is called unexplained only if none of them explains it.
