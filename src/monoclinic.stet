// Looks for a pattern's monoclinic cells, and lists them above the other systems'.
import cores
import ./cell { Cell }
import ./merit
import ./pattern { Pattern }
import ./quartets { Quartet }
import ./ranking { Candidate }
import ./refine
import ./search { Indexing, Settings }

// A quartet gives thousands of trials, and only this many are refined.
const shortlist_size = 100

// They're chosen by how well they index the low lines and this many more. Before it's refined, even
// the right cell may miss the lines beyond those.
const extra_screening_lines = 5

// A fourth parameter flatters M20, so a cell has to beat the other systems' by this factor.
const required_lead = 2.0

fn shortlist(quartet: Quartet, first_lines: Pattern, settings: Settings) -> List<Candidate> {
  claim every trial in result {
    quartets.is_trial(trial.cell, quartet, settings.max_index, settings.criteria.max_edge)
  }

  criteria = settings.criteria
  var found = List<Candidate>()
  quartets.each_trial(quartet, settings.max_index, criteria.max_edge, cell => {
    invariant every trial in found {
      quartets.is_trial(trial.cell, quartet, settings.max_index, criteria.max_edge)
    }

    found.push(Candidate.new(cell, first_lines, criteria.tolerance))
    if found.size - search.batch_size >= shortlist_size {
      found = ranking.best(found, shortlist_size)
    }
  })

  ranking.best(found, shortlist_size)
}

// The cell is one of the quartet's trials, refined against all of the pattern's lines.
spec fn is_refined_trial(
  cell: Cell,
  quartet: Quartet,
  pattern: Pattern,
  settings: Settings,
) -> Bool {
  any trial: Cell {
    quartets.is_trial(trial, quartet, settings.max_index, settings.criteria.max_edge)
      and identical(refine.refine(trial, pattern.lines, settings.criteria), some(cell))
  }
}

fn best_from_quartet(quartet: Quartet, pattern: Pattern, settings: Settings) -> List<Candidate> {
  claim every candidate in result { is_refined_trial(candidate.cell, quartet, pattern, settings) }
  claim every candidate in result { ranking.has_its_merit(candidate, pattern) }

  screened = pattern.lines.first_items(settings.low_lines + extra_screening_lines)
  first_lines = Pattern.new(pattern.wavelength, screened.map(line => line.two_theta))
  var found = List<Candidate>()
  for trial in shortlist(quartet, first_lines, settings) {
    cell = refine.refine(trial.cell, pattern.lines, settings.criteria) else continue
    found.push(Candidate.new(cell, pattern, settings.criteria.tolerance))
  }

  ranking.best(found, settings.cell_count)
}

fn is_well_ahead(candidate: Candidate, other: Candidate) -> Bool {
  candidate.standing is :merit(ours)
    and other.standing is :merit(theirs)
    and ours >= required_lead * theirs
}

// Returns the monoclinic cells that deserve a place above `others`.
fn best_cells(pattern: Pattern, others: [Candidate], settings: Settings) -> List<Candidate> {
  if pattern.lines.size < merit.lines_needed { return [] }
  all = quartets.all(pattern, settings.low_lines)
  found = cores.map(all, quartet => best_from_quartet(quartet, pattern, settings))
  ahead = found
    .flat_map(some_cells => some_cells)
    .filter(candidate => { others.all(other => is_well_ahead(candidate, other)) })

  ranking.best(ahead, settings.cell_count)
}

// `others` are the cells that `search.index` gave for this pattern.
pub fn index(pattern: Pattern, others: [Candidate], settings: Settings) -> Indexing {
  Indexing.new(pattern, best_cells(pattern, others, settings) + others, settings.criteria.tolerance)
}
