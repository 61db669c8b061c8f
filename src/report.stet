// The wording of what the program prints.
import ./bit_matrix { BitMatrix }
import ./dependencies { Core, Solution }

const label_width = 16

// Returns a line that names a stage, and says what happened in it.
pub fn line(label: Str, detail: Str) -> Text { "  {label.pad_end(label_width)}{detail}" }

pub fn seconds(time: Duration) -> Text { "{time.float_seconds().to_fixed(3)} s" }

pub fn matrix_line(matrix: BitMatrix) -> Text {
  ones = matrix.count_ones().with_noun("bit")
  line("Matrix", "{shape(matrix.row_count, matrix.column_count)}, with {ones} set")
}

pub fn pruning_line(core: Core) -> Text {
  removed = "{core.pruned_rows.with_noun("row")} in {core.round_count.with_noun("round")}"
  line("Pruning", "removed {removed}, leaving {shape(core.row_count, core.column_count)}")
}

pub fn dependencies_line(solution: Solution) -> Text {
  checked = "{solution.dependencies.size} extracted and checked"
  line("Dependencies", "{solution.available.with_commas()} independent, {checked}")
}

// Rows and columns are numbered from 1 for the reader.
pub fn numbered(positions: [Int]) -> Text { positions.map(at => "{at + 1}").join(" ") }

fn shape(row_count: Int, column_count: Int) -> Text {
  "{row_count.with_noun("row")} by {column_count.with_noun("column")}"
}
