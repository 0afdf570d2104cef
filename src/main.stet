// The command line of qform, and its exit codes.
import cli
import io
import ./commands
import ./input

// Reduces and composes binary quadratic forms. Write the form Ax^2 + Bxy + Cy^2 as A,B,C.
type Command =
  | reduce(form: Text)                   // find the standard representative of a form
  | transform(form: Text, change: Text)  // put x = PX + QY and y = RX + SY, for the change P,Q,R,S

Command is cli.Cli

const exit_refused: u8 = 2
const exit_output_lost: u8 = 3

fn run(command: Command) -> u8 {
  match command {
    :reduce(form) => io.write_stdout(commands.reduce(form))
    :transform(form, change) => io.write_stdout(commands.transform(form, change))
  }

  0
}

fn main() -> u8 {
  command = cli.read<Command>("qform") catch e { return cli.report(e) }
  run(command) catch e {
    match e {
      input.Refusal(refusal) => io.report(exit_refused, "qform: {refusal.message}")
      io.Error(error) => io.report(exit_output_lost, "qform: the output is incomplete: {error}")
    }
  }
}
