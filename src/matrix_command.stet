// qsieve matrix: a trial of the linear algebra alone, on a generated matrix.
import cli
import ./bit_matrix { BitMatrix }
import ./plain_elimination
import ./report

// The largest of these takes 125 GB, so memory sets the real limit.
pub type Side = Int where 1 <= it <= 1_000_000

pub data Options {
  seed: Int = 1,  // which matrix to generate
}

pub Options is cli.Cli

pub fn run(size: Side, options: Options) -> u8 {
  Console.print("Matrix trial with seed {options.seed}")
  matrix = BitMatrix.random_dense(size, size, options.seed)
  Console.print(report.matrix_line(matrix))

  start = Clock.monotonic()
  rank = plain_elimination.rank(matrix)
  time = report.seconds(Clock.monotonic() - start)
  Console.print(report.line("Plain", "rank {rank.with_commas()}, in {time}"))
  0
}
