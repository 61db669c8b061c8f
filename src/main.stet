import cli
import io
import ./factor_command
import ./matrix_command
import ./output

// Factors large numbers with the quadratic sieve, and shows each stage.
type Command =
  // take a whole number apart
  | factor(number: Text, factor_command.Options)
  // eliminate a generated square matrix, of at most 100,000 rows without --huge
  | matrix(size: matrix_command.Side, matrix_command.Options)

Command is cli.Cli

const lost_output_exit_code: u8 = 101

fn main() -> u8 {
  // Nothing that's printed waits in a buffer while the work goes on.
  claim never uses Console except [output.show, cli.read, cli.report]

  // A line that's lost is the last to be shown. That's said once, and the exit code is 101.
  claim before output.show(_) { output.show never failed }
  claim if (factor_command.run failed _) or (matrix_command.run failed _) {
    result == 101 and io.report.calls.size == 1
  }

  command = cli.read<Command>("qsieve") catch e { return cli.report(e) }
  run(command) catch output.Lost(lost) {
    io.report(lost_output_exit_code, "qsieve: the report couldn't be written: {lost.reason}")
  }
}

fn run(command: Command) -> u8 {
  match command {
    :factor(number, options) => factor_command.run(number, options)
    :matrix(size, options) => matrix_command.run(size, options)
  }
}
