// qsieve matrix: a trial of the linear algebra alone, on a generated matrix.
import cli
import ./bit_matrix { BitMatrix, each_bit, word_bits }
import ./coin_matrix { CoinMatrix }
import ./dependencies
import ./matrix { Matrix }
import ./output
import ./plain_elimination
import ./report
import ./tiles { TableWidth, default_table_width }

// The largest of these takes over 30 GB, so memory sets the real limit.
pub type Side = Int where 1 <= it <= 1_000_000

// Each bit is drawn separately. At this limit, ten thousand rows take about a second.
pub type Weight = Int where 1 <= it <= 10_000

// A larger trial needs --huge. One of this size takes up to 3.6 GB, at the largest weight.
const max_ordinary_size = 100_000

const wanted_dependencies = 64

pub data Options {
  weight: Weight?,  // scatter this many bits in each row, as a sieve does, and not half of them
  table_width: TableWidth = default_table_width,  // how many columns one table lookup clears
  seed: Int = 1,  // which matrix to generate
  no_plain: Bool,  // don't compare with plain elimination
  huge: Bool,  // allow a SIZE above 100,000, which may use up memory
  verbose: Bool,  // list each row's columns, and each dependency's rows
}

pub Options is cli.Cli { verbose as "-v --verbose" }

pub fn run(size: Side, options: Options) -> u8 {
  // Without --huge, nothing is begun for more than 100,000 rows. Every other trial is run.
  claim if size > 100_000 and not options.huge {
    run_trial never called and output.show never called and cli.report called
  } else {
    run_trial(size, options) called and if succeeds { run_trial never failed and result == 0 }
  }

  // It fails just when a line is lost.
  claim fails == (output.show failed _)

  if size > max_ordinary_size and not options.huge { return refuse_huge() }

  run_trial(size, options)
  0
}

fn refuse_huge() -> u8 {
  reason: LogLine = "a trial of more than 100,000 rows may use up memory, and --huge runs it anyway"
  cli.report(cli.invalid("qsieve", reason))
}

fn run_trial(size: Side, options: Options) {
  proved require size <= 100_000 or options.huge

  // Unless it's told not to compare them, a trial only finishes once both methods have found the
  // same rank in the same matrix.
  claim if succeeds and not options.no_plain {
    any dependencies.solve(solved, _, _, _) returned fast {
      any plain_elimination.rank(ranked) returned plain { ranked == solved and plain == fast.rank }
    }
  }

  output.show("Matrix trial with seed {options.seed}")
  matrix = if options.weight is some(weight) {
    Matrix.packed(BitMatrix.random_sparse(size, weight, options.seed))
  } else {
    Matrix.tossed(CoinMatrix(size, size, options.seed))
  }

  output.show(report.matrix_line(matrix.summary()))
  if options.verbose { print_rows(matrix) }

  start = Clock.monotonic()
  solution = dependencies.solve(matrix, options.table_width, wanted_dependencies, pruned => {
    output.show(report.pruning_line(pruned))
  })

  print_rank("Four Russians", solution.rank, start)
  output.show(report.dependencies_line(solution))
  if options.verbose { print_dependencies(solution.dependencies) }
  if options.no_plain { return }

  // This gets the whole matrix, so that it checks the pruning too.
  plain_start = Clock.monotonic()
  plain_rank = plain_elimination.rank(matrix)
  print_rank("Plain", plain_rank, plain_start)
  if solution.rank != plain_rank { panic("the two eliminations found different ranks") }
  output.show("The ranks agree.")
}

fn print_rank(method: Str, rank: Int, start: MonotonicTime) {
  time = report.seconds(Clock.monotonic() - start)
  output.show(report.line(method, "rank {rank.with_commas()}, in {time}"))
}

fn print_rows(matrix: Matrix) {
  for row in 0..matrix.row_count() {
    var columns = List<u32>()
    for place, word in matrix.row(row) {
      each_bit(word, bit => columns.push(u32(place * word_bits + bit)))
    }

    output.show("    row {row + 1}: {report.numbered(columns)}".trim_end())
  }
}

fn print_dependencies(found: [List<u32>]) {
  for at, rows in found {
    output.show("    dependency {at + 1}: rows {report.numbered(rows)}")
  }
}
