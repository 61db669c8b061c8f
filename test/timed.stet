// Runs the built program on numbers that are about as long as a command line allows.
import error
import exec { any_argument }
import /src/natural { Natural }
import /src/powers { Power }
import ./made_numbers { product }

// Linux takes an argument of up to 131,071 bytes, and a number of this many bits has fewer digits.
pub const max_bits = 435_000

// Factors a product of powers of rising primes, and fails unless the run lists just those. Returns
// the report's lines. The limit is on processor time, since other scripts run beside this one.
pub fn expect_factors(
  title: Str,
  primes: [Power],
  seconds: Int,
  known: [Natural] = [],
) -> List<Text> {
  program = Env.get("PROGRAM") else fail error.other("PROGRAM isn't set")
  digits = product(primes).decimal()
  command: Command = if known.is_empty() {
    "{program} factor {any_argument(digits)}"
  } else {
    lists = known.chunks(100).map(entries => entries.map(entry => entry.decimal()).join(","))
    "{program} factor --known={any_argument(lists)} {any_argument(digits)}"
  }

  limit = exec.ResourceLimit { resource: :cpu, soft: seconds, hard: seconds }
  run = exec.run(command, exec.Start { limits: [limit] }, timeout: 10m)
  report = run.output_if_ok() else fail error.other("{title}: failed, or took over {seconds} s")
  lines = report.utf8_lossy().lines().map(line => line.words().list().join(" "))
  expected = ["{digits} ="] + List.filled_by(primes.size, at => factor_line(primes[at], at))
  if lines.last_items(expected.size) != expected { fail error.other("{title}: wrong factors") }
  lines
}

fn factor_line(prime: Power, at: Size) -> Text {
  sign = if at == 0 { "" } else { "* " }
  exponent = if prime.exponent == 1 { "" } else { "^{prime.exponent}" }
  label = if prime.base.bit_width() <= 64 { "prime" } else { "probable prime" }
  "{sign}{prime.base}{exponent} ({label})"
}
