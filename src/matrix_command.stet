// qsieve matrix: a trial of the linear algebra alone, on a generated matrix.
import cli
import ./bit_matrix { BitMatrix }
import ./four_russians { TableWidth, default_table_width }
import ./plain_elimination
import ./report

// The largest of these takes 125 GB, so memory sets the real limit.
pub type Side = Int where 1 <= it <= 1_000_000

pub data Options {
  table_width: TableWidth = default_table_width,  // how many columns one table lookup clears
  seed: Int = 1,                                  // which matrix to generate
  no_plain: Bool,                                 // don't compare with plain elimination
}

pub Options is cli.Cli

pub fn run(size: Side, options: Options) -> u8 {
  Console.print("Matrix trial with seed {options.seed}")
  matrix = BitMatrix.random_dense(size, size, options.seed)
  Console.print(report.matrix_line(matrix))

  start = Clock.monotonic()
  rank = four_russians.eliminate(matrix, options.table_width, 0).rank
  print_rank("Four Russians", rank, start)
  if options.no_plain { return 0 }

  plain_start = Clock.monotonic()
  plain_rank = plain_elimination.rank(matrix)
  print_rank("Plain", plain_rank, plain_start)
  if rank != plain_rank { panic("the two eliminations found different ranks") }
  Console.print("The ranks agree.")
  0
}

fn print_rank(method: Str, rank: Int, start: MonotonicTime) {
  time = report.seconds(Clock.monotonic() - start)
  Console.print(report.line(method, "rank {rank.with_commas()}, in {time}"))
}
