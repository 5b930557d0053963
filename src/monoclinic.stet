// Looks for a pattern's monoclinic cells, and lists them above the other systems'.
import cores
import ./cell { Cell }
import ./indexing { Indexing, Settings }
import ./merit
import ./pattern { Pattern, Sifted }
import ./quartets { Quartet }
import ./ranking { Candidate }
import ./refine

// A quartet gives thousands of trials, and only this many are refined.
const shortlist_size = 100

// They're chosen by how well they index the low lines and this many more. Before it's refined, even
// the right cell may miss the lines beyond those.
const extra_screening_lines = 5

// A fourth parameter flatters M20, so a cell has to beat the other systems' by this factor.
pub const required_lead = 1.3

// Returns the trials that are worth refining. They're ranked as if the first lines that aren't weak
// were the whole pattern: by luck, or by M20 once there are twenty, which takes `--low-lines 15`.
// So a trial's standing only counts here, and its refined cell gets a new one.
fn shortlist(quartet: Quartet, sifted: Sifted, settings: Settings) -> List<Candidate> {
  claim every trial in result {
    quartets.is_trial(trial.cell, quartet, settings.max_index, settings.criteria.max_edge)
  }

  claim every trial in result { trial.cell.lattice.system is :monoclinic }

  criteria = settings.criteria
  first_lines = sifted.strong.first_lines(settings.low_lines + extra_screening_lines)
  var found = List<Candidate>()
  quartets.each_trial(quartet, settings.max_index, criteria.max_edge, cell => {
    invariant every trial in found {
      quartets.is_trial(trial.cell, quartet, settings.max_index, criteria.max_edge)
    }

    invariant every trial in found { trial.cell.lattice.system is :monoclinic }

    screened = Candidate.new(cell, first_lines, criteria.tolerance)
    ranking.add_contender(edit found, screened, shortlist_size)
  })

  ranking.best(found, shortlist_size)
}

// The cell is one of the quartet's trials, refined against all of `strong`'s lines and no others.
spec fn is_refined_trial(
  cell: Cell,
  quartet: Quartet,
  strong: Pattern,
  settings: Settings,
) -> Bool {
  any trial: Cell {
    quartets.is_trial(trial, quartet, settings.max_index, settings.criteria.max_edge)
      and identical(refine.refine(trial, strong.lines, settings.criteria), some(cell))
  }
}

fn best_from_quartet(quartet: Quartet, sifted: Sifted, settings: Settings) -> List<Candidate> {
  claim every candidate in result {
    is_refined_trial(candidate.cell, quartet, sifted.strong, settings)
  }

  claim every candidate in result { ranking.has_its_merit(candidate, sifted.whole) }
  claim every candidate in result { candidate.cell.lattice.system is :monoclinic }

  var found = List<Candidate>()
  for trial in shortlist(quartet, sifted, settings) {
    cell = refine.refine(trial.cell, sifted.strong.lines, settings.criteria) else continue
    found.push(Candidate.new(cell, sifted.whole, settings.criteria.tolerance))
  }

  ranking.best(found, settings.cell_count)
}

fn is_well_ahead(candidate: Candidate, other: Candidate) -> Bool {
  claim if result { not ranking.outranks(other, candidate) }

  candidate.standing is :merit(ours)
    and other.standing is :merit(theirs)
    and ours >= required_lead * theirs
}

// Returns the monoclinic cells that deserve a place above `others`.
fn best_cells(sifted: Sifted, others: [Candidate], settings: Settings) -> List<Candidate> {
  claim if sifted.whole.lines.size < 20 { result.is_empty() }
  claim if settings.cell_count >= 0 { result.size <= settings.cell_count }
  claim ranking.is_best_first(result)
  claim every candidate in result { ranking.has_its_merit(candidate, sifted.whole) }
  claim every candidate in result { candidate.cell.lattice.system is :monoclinic }

  // Of the lines that aren't weak, a cell comes from four low ones, and was refined against all.
  claim every candidate in result {
    any quartet: Quartet {
      quartets.is_from_low_lines(quartet, sifted.strong, settings.low_lines)
        and is_refined_trial(candidate.cell, quartet, sifted.strong, settings)
    }
  }

  // It has at least 1.3 times the merit of each other cell.
  claim every candidate in result {
    every other in others {
      candidate.standing is :merit(ours)
        and other.standing is :merit(theirs)
        and ours >= 1.3 * theirs
    }
  }

  claim every candidate in result {
    every other in others { not ranking.outranks(other, candidate) }
  }

  if sifted.whole.lines.size < merit.lines_needed { return [] }
  all = quartets.all(sifted.strong, settings.low_lines)
  found = cores.map(all, quartet => best_from_quartet(quartet, sifted, settings))
  ahead = found
    .flat_map(some_cells => some_cells)
    .filter(candidate => { others.all(other => is_well_ahead(candidate, other)) })

  ranking.best(ahead, settings.cell_count)
}

// `cells` are `others`, unchanged and in their order, after some monoclinic ones.
pub spec fn only_adds_to(cells: [Candidate], others: [Candidate]) -> Bool {
  added = cells.size - others.size
  added >= 0
    and identical(cells[added..], others)
    and every candidate in cells[..added] { candidate.cell.lattice.system is :monoclinic }
}

// `others` are the cells that `search.index` gave for this pattern.
pub fn index(pattern: Pattern, others: [Candidate], settings: Settings) -> Indexing {
  claim only_adds_to(result.cells, others)
  claim if succeeds {
    any best_cells(searched, rivals, used) returned found {
      identical(result.cells, found + others)
        and identical(searched.strong, pattern.without_weak(settings.weak))
        and identical(searched.whole, pattern)
        and identical(rivals, others)
        and identical(used, settings)
    }
  }

  claim if ranking.is_best_first(others) { ranking.is_best_first(result.cells) }
  claim identical(result.pattern, pattern)
  claim indexing.accounts_for_lines(result, settings.criteria.tolerance)

  // No trial has a weak line, even one that isn't listed.
  claim before quartets.all(source, _) {
    every line in source.lines { not pattern.is_weak(line, settings.weak) }
  }

  added = best_cells(pattern.sift(settings.weak), others, settings)
  Indexing.new(pattern, added + others, settings.criteria.tolerance)
}
