// qsieve factor: takes a number apart, and prints each stage as it finishes.
import cli
import system
import ./answer
import ./depths { SearchDigits }
import ./factoring { SieveDigits, default_sieve_digits }
import ./factorization
import ./known
import ./natural { Natural, is_numeral }
import ./output
import ./report
import ./tiles { TableWidth, default_table_width }

pub data Options {
  known: List<cli.AnyText>,  // factors that you already know, with commas between them
  sieve_digits: SieveDigits = default_sieve_digits,  // leave a longer composite unsplit
  // search for factors this long: 20 by default, less above 200 digits, and 0 for no search
  search_digits: SearchDigits?,
  table_width: TableWidth = default_table_width,  // how many columns one table lookup clears
  seed: Int = 1,  // which curves to search with, and which polynomials to sieve
  quiet: Bool,  // print only the factors
  verbose: Bool,  // list the relations, and those in each dependency that's tried
} where not (quiet and verbose), "--quiet and --verbose can't be used together"

pub Options is cli.Cli {
  known as "--known LIST", quiet as "-q --quiet", verbose as "-v --verbose"
}

// The option may be repeated, and no list is dropped.
fn Options.known_entries(self) -> List<Text> { known.entries(@known.map(list => list.text())) }

const unsplit_exit_code: u8 = 1

pub fn run(digits: Str, options: Options) -> u8 {
  spec given = value_of_digits(digits, 10)
  spec is_valid =
    is_numeral(digits) and given > 0 and known.are_factors(options.known_entries(), given)

  // Every positive number is taken, unless a known factor is wrong. Unless output is lost, the last
  // thing printed is factors that multiply back to it, with the labels that they've earned. The
  // exit code is then 1 if one is unsplit, and otherwise 0.
  claim if succeeds and is_valid {
    any factoring.factor(_, _, _) returned found {
      (last Console.print(printed) returned _ and answer.states(printed, given, found.factors))
        and factorization.product(found.factors) == given
        and (every each in found.factors {
          factoring.is_honest(each.power.base, each.standing, options.sieve_digits)
        })
        and result == Int(any each in found.factors { each.standing is :unsplit })
    }
  }

  // It only fails if a line is lost, and only succeeds if its last line was written.
  claim if fails { output.show failed _ }
  claim if succeeds and is_valid { last output.show returned _ }

  // Anything else is refused, before any work or report.
  claim if not is_valid { factoring.factor never called and output.show never called }
  claim if not is_valid { succeeds and result == 2 }

  // The work is given every known factor.
  claim before factoring.factor(_, settings) {
    every entry in options.known_entries() {
      any factor in settings.known { factor.value() == value_of_digits(entry, 10) }
    }
  }

  number = Natural.parse(digits) else return refuse("NUMBER has to be written in digits alone")
  if number.is_zero() { return refuse("0 has no factorization") }
  known_factors = known.read(options.known_entries(), number) catch refusal {
    // Interpolating the entry into the line would cut a long one short.
    return refuse(system.unquoted_line(refusal.message()))
  }

  settings = factoring.Settings {
    known: known_factors,
    sieve_digits: options.sieve_digits,
    search_digits: options.search_digits,
    table_width: options.table_width,
    seed: options.seed,
  }

  start = Clock.monotonic()
  if not options.quiet { output.show("Factoring {report.sized(number)}") }
  found = factoring.factor(number, settings, stage => {
    if options.quiet { return }
    text = report.stage_text(stage, Clock.monotonic() - start, options.verbose) else return
    output.show(text)
  })

  if not options.quiet { output.show("") }
  output.show(answer.text(found))
  if found.is_complete() { 0 } else { unsplit_exit_code }
}

fn refuse(message: LogLine) -> u8 { cli.report(cli.invalid("qsieve", message)) }
