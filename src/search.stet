// The search from triples, for every system but the monoclinic. It forms every trial cell, refines
// each, and keeps the best.
import cores
import ./cell { Cell }
import ./indexing { Indexing, Settings }
import ./lattice { Lattice }
import ./pattern { Pattern, Sifted }
import ./ranking { Candidate }
import ./refine
import ./trials { Triple }

// The cell is one of the triple's trials, refined against all of `strong`'s lines and no others.
spec fn is_refined_trial(cell: Cell, triple: Triple, strong: Pattern, settings: Settings) -> Bool {
  any trial: Cell {
    trials.is_trial(trial, triple, settings.max_index, settings.criteria)
      and identical(refine.refine(trial, strong.lines, settings.criteria), some(cell))
  }
}

fn best_from_triple(triple: Triple, sifted: Sifted, settings: Settings) -> List<Candidate> {
  claim before trials.each_trial(_, _, bound, _, _) { bound == settings.max_index }
  claim every candidate in result {
    is_refined_trial(candidate.cell, triple, sifted.strong, settings)
  }

  claim every candidate in result { ranking.has_its_merit(candidate, sifted.whole) }
  claim every candidate in result { candidate.cell.lattice.system is not :monoclinic }

  criteria = settings.criteria
  var found = List<Candidate>()
  for lattice in Lattice.all {
    if lattice.system is :monoclinic { continue }  // Three lines can't fix four parameters.
    trials.each_trial(lattice, triple, settings.max_index, criteria, trial => {
      invariant every candidate in found { candidate.cell.lattice.system is not :monoclinic }
      invariant every candidate in found { ranking.has_its_merit(candidate, sifted.whole) }
      invariant every candidate in found {
        is_refined_trial(candidate.cell, triple, sifted.strong, settings)
      }

      cell = refine.refine(trial, sifted.strong.lines, criteria) else return
      refined = Candidate.new(cell, sifted.whole, criteria.tolerance)
      ranking.add_contender(edit found, refined, settings.cell_count)
    })
  }

  ranking.best(found, settings.cell_count)
}

pub fn index(pattern: Pattern, settings: Settings) -> Indexing {
  claim ranking.is_best_first(result.cells)
  claim every candidate in result.cells { ranking.has_its_merit(candidate, pattern) }

  // Of the lines that aren't weak, a cell comes from three low ones, and was refined against all.
  claim every candidate in result.cells {
    any triple: Triple {
      trials.is_from_low_lines(triple, pattern.without_weak(settings.weak), settings.low_lines)
        and is_refined_trial(candidate.cell, triple, pattern.without_weak(settings.weak), settings)
    }
  }

  claim every candidate in result.cells { candidate.cell.lattice.system is not :monoclinic }
  claim identical(result.pattern, pattern)
  claim indexing.accounts_for_lines(result, settings.criteria.tolerance)

  // No trial has a weak line, even one that isn't listed.
  claim before trials.triples(source, _) {
    every line in source.lines { not pattern.is_weak(line, settings.weak) }
  }

  sifted = pattern.sift(settings.weak)
  triples = trials.triples(sifted.strong, settings.low_lines)
  found = cores.map(triples, triple => best_from_triple(triple, sifted, settings))
  cells = ranking.best(found.flat_map(some_cells => some_cells), settings.cell_count)
  prove every candidate in cells { candidate.cell.lattice.system is not :monoclinic }
  prove identical(sifted.strong, pattern.without_weak(settings.weak))
  prove every candidate in cells {
    any triple: Triple {
      trials.is_from_low_lines(triple, sifted.strong, settings.low_lines)
        and is_refined_trial(candidate.cell, triple, sifted.strong, settings)
    }
  }

  Indexing.new(pattern, cells, settings.criteria.tolerance)
}
