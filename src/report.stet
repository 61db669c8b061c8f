// The wording of what the program prints.
import ./bit_matrix { BitMatrix }

const label_width = 16

// Returns a line that names a stage, and says what happened in it.
pub fn line(label: Str, detail: Str) -> Text { "  {label.pad_end(label_width)}{detail}" }

pub fn seconds(time: Duration) -> Text { "{time.float_seconds().to_fixed(3)} s" }

pub fn matrix_line(matrix: BitMatrix) -> Text {
  ones = matrix.count_ones().with_noun("bit")
  line("Matrix", "{shape(matrix.row_count, matrix.column_count)}, with {ones} set")
}

fn shape(row_count: Int, column_count: Int) -> Text {
  "{row_count.with_noun("row")} by {column_count.with_noun("column")}"
}
