// The wording of what the program prints.
import ./bit_matrix { BitMatrix }
import ./dependencies { Core, Solution }
import ./factorization { Factorization }
import ./natural { Natural }
import ./stages { Stage }

const label_width = 16
const time_width = 10

// Returns a line that names a stage, and says what happened in it.
pub fn line(label: Str, detail: Str) -> Text { "  {label.pad_end(label_width)}{detail}" }

pub fn seconds(time: Duration) -> Text { "{time.float_seconds().to_fixed(3)} s" }

pub fn matrix_line(matrix: BitMatrix) -> Text {
  ones = matrix.count_ones().with_noun("bit")
  line("Matrix", "{shape(matrix.row_count, matrix.column_count)}, with {ones} set")
}

pub fn pruning_line(core: Core) -> Text {
  removed = "{core.pruned_rows.with_noun("row")} in {core.round_count.with_noun("round")}"
  line("Pruning", "removed {removed}, leaving {shape(core.row_count, core.column_count)}")
}

pub fn dependencies_line(solution: Solution) -> Text {
  checked = "{solution.dependencies.size} extracted and checked"
  line("Dependencies", "{solution.available.with_commas()} independent, {checked}")
}

// Rows and columns are numbered from 1 for the reader.
pub fn numbered(positions: [Int]) -> Text { positions.map(at => "{at + 1}").join(" ") }

fn shape(row_count: Int, column_count: Int) -> Text {
  "{row_count.with_noun("row")} by {column_count.with_noun("column")}"
}

// `elapsed` is the time since the run began.
pub fn stage_text(stage: Stage, elapsed: Duration) -> Text {
  time = seconds(elapsed).pad_start(time_width)
  match stage {
    :trial_division(limit, found) => {
      powers = found.map(factor => power_text(factor.base, factor.exponent))
      outcome = if found.is_empty() { "no factor" } else { powers.join(" * ") }
      time + line("Trial division", "by the primes below {limit.with_commas()} found {outcome}")
    }
    :piece(number) => "\nPiece {sized(number)}"
    :prime_test(verdict) => time + line("Prime test", verdict.name.replace("_", " "))
    :power_test(none) => time + line("Power test", "not a perfect power")
    :power_test(some(power)) => time + line("Power test", power_text(power.base, power.exponent))
  }
}

// Has a line for each factor, with its label.
pub fn factorization_text(found: Factorization) -> Text {
  if found.factors.is_empty() { return "{found.number} has no prime factors" }

  powers = found.factors.map(factor => power_text(factor.base, factor.exponent))
  width = powers.map(power => power.size).max() else 0
  var text = "{found.number} ="
  for at, factor in found.factors {
    sign = if at == 0 { " " } else { "*" }
    text.add("\n  {sign} {powers[at].pad_end(width)}  ({factor.standing.label})")
  }

  text
}

pub fn sized(number: Natural) -> Text {
  digits = number.decimal()
  "{digits} ({digits.size.with_noun("digit")})"
}

fn power_text(base: Natural, exponent: Int) -> Text {
  if exponent == 1 { "{base}" } else { "{base}^{exponent}" }
}
