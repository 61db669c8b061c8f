// Runs the built program on numbers that are about as long as a command line allows.
import error
import exec { any_argument }
import system { Setting }
import /src/natural { Natural }
import /src/powers { Power }
import ./made_numbers { product }

// Linux takes an argument of up to 131,071 bytes, and a number of this many bits has fewer digits.
pub const max_bits = 435_000

pub fn program() -> Setting {
  Env.get("PROGRAM") else fail error.other("PROGRAM isn't set")
}

// Returns what the command prints, and fails unless it exits with 0 in time. The limit in seconds
// is on processor time, since other scripts run beside this one.
pub fn output_of(title: Str, command: Command, seconds: Int, timeout: Duration = 10m) -> Text {
  limit = exec.ResourceLimit { resource: :cpu, soft: seconds, hard: seconds }
  run = exec.run(command, exec.Start { limits: [limit] }, timeout)
  report = run.output_if_ok() else fail error.other("{title}: failed, or took over {seconds} s")
  report.utf8_lossy()
}

// Factors a product of powers of rising primes, and fails unless the run lists just those. Returns
// the report's lines, with single spaces between their words.
pub fn expect_factors(
  title: Str,
  primes: [Power],
  seconds: Int,
  known: [Natural] = [],
) -> List<Text> {
  digits = product(primes).decimal()
  command: Command = if known.is_empty() {
    "{program()} factor {any_argument(digits)}"
  } else {
    lists = known.chunks(100).map(entries => entries.map(entry => entry.decimal()).join(","))
    "{program()} factor --known={any_argument(lists)} {any_argument(digits)}"
  }

  lines = output_of(title, command, seconds).lines().map(line => line.words().list().join(" "))
  expected = ["{digits} ="] + List.filled_by(primes.size, at => factor_line(primes[at], at))
  if lines.last_items(expected.size) != expected { fail error.other("{title}: wrong factors") }
  lines
}

fn factor_line(prime: Power, at: Size) -> Text {
  sign = if at == 0 { "" } else { "* " }
  exponent = if prime.exponent == 1 { "" } else { "^{prime.exponent}" }
  label = if prime.base.bit_width() <= 64 { "prime" } else { "probable prime" }
  "{sign}{prime.base}{exponent} ({label})"
}
