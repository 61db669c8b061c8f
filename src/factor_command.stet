// qsieve factor: takes a number apart, and prints each stage as it finishes.
import cli
import ./answer
import ./depths { SearchDigits }
import ./factoring { SieveDigits, default_sieve_digits }
import ./factorization
import ./natural { Natural, is_numeral }
import ./output
import ./quadratic_sieve
import ./report
import ./tiles { TableWidth, default_table_width }

pub data Options {
  sieve_digits: SieveDigits = default_sieve_digits,  // leave a longer composite unsplit
  // search for factors this long: 20 by default, less above 200 digits, and 0 for no search
  search_digits: SearchDigits?,
  table_width: TableWidth = default_table_width,  // how many columns one table lookup clears
  seed: Int = 1,  // which curves to search with, and which polynomials to sieve
  quiet: Bool,  // print only the factors
  verbose: Bool,  // list the relations, and those in each dependency that's tried
} where not (quiet and verbose), "--quiet and --verbose can't be used together"

pub Options is cli.Cli { quiet as "-q --quiet", verbose as "-v --verbose" }

const unsplit_exit_code: u8 = 1

pub fn run(digits: Str, options: Options) -> u8 {
  spec given = value_of_digits(digits, 10)

  // Every positive number is taken. Unless output is lost, the last thing printed is factors that
  // multiply back to it, with the labels that they've earned. The exit code is then 1 if one is
  // unsplit, and otherwise 0.
  claim if succeeds and is_numeral(digits) and given > 0 {
    any factoring.factor(_, _, _) returned found {
      (last Console.print(printed) returned _ and answer.states(printed, given, found.factors))
        and factorization.product(found.factors) == given
        and (every each in found.factors {
          factoring.is_honest(each.base, each.standing, options.sieve_digits)
        })
        and result == Int(any each in found.factors { each.standing is :unsplit })
    }
  }

  // It only fails if a line is lost, and only succeeds if its last line was written.
  claim if fails { output.show failed _ }
  claim if succeeds and is_numeral(digits) and given > 0 { last output.show returned _ }

  // Nothing else gets an answer.
  claim if not (is_numeral(digits) and given > 0) { factoring.factor never called }

  number = Natural.parse(digits) else return refuse("NUMBER has to be written in digits alone")
  if number.is_zero() { return refuse("0 has no factorization") }

  settings = factoring.Settings {
    sieve_digits: options.sieve_digits,
    search_digits: options.search_digits,
    search_seed: options.seed,
    sieve: quadratic_sieve.Settings { table_width: options.table_width, seed: options.seed },
  }

  start = Clock.monotonic()
  if not options.quiet { output.show("Factoring {report.sized(number)}") }
  found = factoring.factor(number, settings, stage => {
    if options.quiet { return }
    text = report.stage_text(stage, Clock.monotonic() - start, options.verbose) else return
    output.show(text)
  })

  if not options.quiet { output.show("") }
  output.show(answer.text(found))
  if found.is_complete() { 0 } else { unsplit_exit_code }
}

fn refuse(message: LogLine) -> u8 { cli.report(cli.invalid("qsieve", message)) }
