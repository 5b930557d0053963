// What the tests of the two searches share.
import ./crystals { Crystal }
import ./indexing { Indexing, Settings }
import ./pattern { Percent, TwoTheta }
import ./refine { Criteria }

// The defaults keep a search small enough for a test.
pub fn settings(
  max_index: Size,
  low_lines: Size = 4,
  cell_count: Size = 3,
  max_edge: F64 = 12.0,
  tolerance: F64 = 0.03,
  weak: Percent = 2.0,
) -> Settings {
  Settings { max_index, low_lines, cell_count, criteria: Criteria { tolerance, max_edge }, weak }
}

pub type CellCount = Int where 1 <= it <= 4

// The angle of a line that isn't the crystal's own, in thousandths of a degree.
pub type Stray = Int where 10_000 <= it <= 70_000
pub type Strays = List<Stray> where it.size <= 4

pub fn stray_angles(strays: [Stray]) -> List<TwoTheta> { strays.map(stray => F64(stray) / 1000.0) }

// A line is unexplained just when the textbook puts no listed cell's line near it.
pub fn check_unexplained(indexing: Indexing, tolerance: F64) {
  for line in indexing.pattern.lines {
    gaps = indexing.cells.map(found => Crystal.of(found.cell).degrees_from(line.two_theta))
    gap = gaps.min_by(each => each) else F64.infinity()

    // At the very edge of the tolerance, rounding decides.
    if indexing.unexplained.has(line) {
      expect gap > tolerance - 1e-9
    } else {
      expect gap < tolerance + 1e-9
    }
  }
}
