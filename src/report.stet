// The wording of what the program prints.
import ./bit_matrix
import ./dependencies { PruningSummary, Solution }
import ./natural { Natural }
import ./notation { power_text, product_text, raised }
import ./relations { Relation }
import ./stages { Attempt, BaseSummary, CurveDivisor, Effort, Progress, Stage }

const label_width = 16
const time_width = 10

// Returns a line that names a stage, and says what happened in it.
pub fn line(label: Str, detail: Str) -> Text { "  {label.pad_end(label_width)}{detail}" }

pub fn seconds(time: Duration) -> Text { "{time.float_seconds().to_fixed(3)} s" }

pub fn matrix_line(matrix: bit_matrix.Summary) -> Text {
  ones = matrix.one_count.with_noun("bit")
  line("Matrix", "{shape(matrix.row_count, matrix.column_count)}, with {ones} set")
}

pub fn pruning_line(pruned: PruningSummary) -> Text {
  removed = "{pruned.pruned_rows.with_noun("row")} in {pruned.round_count.with_noun("round")}"
  line("Pruning", "removed {removed}, leaving {shape(pruned.row_count, pruned.column_count)}")
}

pub fn dependencies_line(solution: Solution) -> Text {
  checked = "{solution.dependencies.size} extracted and checked"
  line("Dependencies", "{solution.available.with_commas()} independent, {checked}")
}

// Rows and columns are numbered from 1 for the reader.
pub fn numbered(positions: [u32]) -> Text { positions.map(at => "{at + 1}").join(" ") }

fn shape(row_count: Int, column_count: Int) -> Text {
  "{row_count.with_noun("row")} by {column_count.with_noun("column")}"
}

// Returns none for a stage that only a verbose run shows. `elapsed` is the time since the run
// began.
pub fn stage_text(stage: Stage, elapsed: Duration, is_verbose: Bool) -> Text? {
  time = seconds(elapsed).pad_start(time_width)
  match stage {
    :known(power) => time + line("Known", power_text(power))
    :trial_division(limit, found) => {
      outcome = if found.is_empty() { "no factor" } else { product_text(found, power_text) }
      time + line("Trial division", "by the primes below {limit.with_commas()} found {outcome}")
    }
    :piece(number) => "\nPiece {sized(number)}"
    :power_test(none) => time + line("Power test", "not a perfect power")
    :power_test(some(power)) => time + line("Power test", power_text(power))
    :prime_test(verdict) => time + line("Prime test", verdict.name.replace("_", " "))
    :searching(effort, tenths) => time + depth_line(effort, "{10 * tenths}% of ", "")
    :searched(effort) => time + depth_line(effort, "", " found nothing")
    :curve_divisor(found) => time + curve_line(found)
    :search_ended(digits) => {
      time + line("Search", "stopped at {digits.with_noun("digit")}, and may have missed a factor")
    }
    :too_long(limit) => time + line("Sieve", "skipped, since --sieve-digits is {limit}")
    :lucky_divisor(prime) => time + line("Factor base", "ran into the divisor {prime}")
    :factor_base(base) => time + base_line(base) + "\n" + time + polynomials_line(base)
    :sieving(progress) => time + progress_line(progress)
    :relations(found) => if is_verbose { relation_lines(found) } else { none }
    :matrix(matrix) => time + matrix_line(matrix)
    :pruned(pruned) => time + pruning_line(pruned)
    :solved(solution) => {
      rank = line("Four Russians", "rank {solution.rank.with_commas()}")
      time + rank + "\n" + time + dependencies_line(solution)
    }
    :attempt(attempt) => time + attempt_lines(attempt, is_verbose)
    :split(a, b) => time + line("Split", "{a} * {b}")
    :regrouped(parts) => {
      product = product_text(parts, power_text)
      time + line("Regrouped", "{product}, since those two have a common divisor")
    }
  }
}

fn depth_line(effort: Effort, before: Str, after: Str) -> Text {
  curves = "{effort.curve_count.with_noun("curve")} with {bounds(effort)}"
  line("Search", "to {effort.digits} digits: {before}{curves}{after}")
}

fn curve_line(found: CurveDivisor) -> Text {
  curve = "Suyama's sigma = {found.sigma}, {bounds(found.effort)}"
  line("Search", "found {found.divisor} in stage {found.stage} of ECM, with {curve}")
}

// These have no commas, so that they can be pasted into another program.
fn bounds(effort: Effort) -> Text { "B1 = {effort.b1} and B2 = {effort.b2}" }

fn base_line(base: BaseSummary) -> Text {
  primes = "{base.prime_count.with_noun("prime")} up to {base.largest_prime.with_commas()}"
  large = if base.takes_pairs { "one or two large primes" } else { "one large prime" }
  line("Factor base", "{primes}, and {large} below {base.large_limit.with_commas()}")
}

fn polynomials_line(base: BaseSummary) -> Text {
  line(
    "Polynomials",
    "multiplier {base.multiplier}, with {base.width.with_commas()} positions each",
  )
}

fn progress_line(progress: Progress) -> Text {
  found = "{progress.found.with_commas()} of {progress.wanted.with_noun("relation")}"
  partial = "{progress.paired.with_commas()} paired, {progress.waiting.with_commas()} waiting"
  line("Sieve", "{found} ({partial}) from {progress.polynomial_count.with_noun("polynomial")}")
}

fn relation_lines(found: [Relation]) -> Text {
  var lines = List<Text>()
  for at, relation in found {
    runs = relation.factors.chunks_by(factor => factor)

    // Two negative values make a pair whose sign is (-1)^2.
    product =
      product_text(runs, run => raised(if run[0] < 0 { "(-1)" } else { "{run[0]}" }, run.size))
    lines.push("    relation {at + 1}: {relation.root}^2 = {product}")
  }

  lines.join("\n")
}

fn attempt_lines(attempt: Attempt, is_verbose: Bool) -> Text {
  outcome = if attempt.splits { "" } else { ", which doesn't split it" }
  var details: List<Text> = [
    "x^2 = y^2 modulo the piece, from {attempt.rows.size.with_noun("relation")}",
    "x = {attempt.congruence.x}",
    "y = {attempt.congruence.y}",
    "gcd(x - y, piece) = {attempt.congruence.divisor}{outcome}",
  ]

  if is_verbose { details.insert(1, "relations {numbered(attempt.rows)}") }
  line(
    "Dependency {attempt.position + 1}",
    details.join("\n" + " ".repeat(time_width) + line("", "")),
  )
}

pub fn sized(number: Natural) -> Text {
  digits = number.decimal()
  "{digits} ({digits.size.with_noun("digit")})"
}
