// The command line of qform, and its exit codes.
import cli
import io
import ./commands
import ./groups { Group }
import ./input
import ./views { View }
import ./wording

// Reduces and composes binary quadratic forms. Write the form Ax^2 + Bxy + Cy^2 as A,B,C.
type Command =
  | reduce(form: Text)  // find the standard representative of a form
  | transform(form: Text, change: Text)  // put x = PX + QY and y = RX + SY, for the change P,Q,R,S
  | equivalent(first: Text, second: Text)  // find a change of variables between two forms
  | compose(form: Text, others: Forms)  // multiply forms by Gauss composition
  // raise a form to a power. 0 gives the identity, and -1 the inverse
  | power(form: Text, exponent: Text)
  // find the reduced primitive forms that represent a prime
  | prime(discriminant: Text, prime: Text)
  // find every x and y that give N, such as 25 or 2^3*65
  | solve(form_or_discriminant: Text, n: Text, SolveOptions)
  | group(discriminant: Text, GroupOptions)  // work out the whole class group

data SolveOptions {
  summary: Bool,  // leave out the solutions, and keep their counts
  proper: Bool,   // list and count only the solutions whose x and y have no common factor
}

fn SolveOptions.view(self) -> View {
  claim result.with_points == not @summary and result.only_proper == @proper

  View { with_points: not @summary, only_proper: @proper }
}

data GroupOptions {
  summary: Bool,  // leave out the list of forms
}

type Forms = List<Text> where it.size > 0

Command is cli.Cli

const exit_no: u8 = 1
const exit_refused: u8 = 2
const exit_output_lost: u8 = 3

fn print_answer(answer: commands.Answer) -> u8 {
  io.write_stdout(answer.text)
  if answer.is_yes { 0 } else { exit_no }
}

// What's printed is the command's answer and nothing else, and the exit code says if that's a yes.
spec fn is_printed(answer: commands.Answer, code: u8) -> Bool {
  io.printed() == answer.text.bytes and code == if answer.is_yes { 0 } else { 1 }
}

fn run(command: Command) -> u8 {
  claim if succeeds {
    match command {
      :reduce(form) => io.printed() == commands.reduce(form).bytes
      :transform(form, change) => io.printed() == commands.transform(form, change).bytes
      :equivalent(first, second) => is_printed(commands.equivalent(first, second), result)
      :compose(form, others) => io.printed() == commands.compose(form, others).bytes
      :power(form, exponent) => io.printed() == commands.power(form, exponent).bytes
      :prime(discriminant, prime) => is_printed(commands.prime(discriminant, prime), result)
      :solve(operand, n, options) => is_printed(commands.solve(operand, n, options.view()), result)
      :group(_, _) => true
    }
  }

  match command {
    :reduce(form) => io.write_stdout(commands.reduce(form))
    :transform(form, change) => io.write_stdout(commands.transform(form, change))
    :equivalent(first, second) => return print_answer(commands.equivalent(first, second))
    :compose(form, others) => io.write_stdout(commands.compose(form, others))
    :power(form, exponent) => io.write_stdout(commands.power(form, exponent))
    :prime(discriminant, prime) => return print_answer(commands.prime(discriminant, prime))
    :solve(operand, n, options) => return print_answer(commands.solve(operand, n, options.view()))
    :group(discriminant, options) => {
      group = Group.new(input.modest_discriminant(discriminant))
      io.with_stdout(add => wording.write_group(group, with_forms: not options.summary, add))
    }
  }

  0
}

fn read_and_run() -> u8 {
  // The library would print the help in a way that can't report lost output.
  command = cli.read<Command>("qform", prints_help: false) catch e {
    if e.reason is not :help { return cli.report(e) }
    io.write_stdout(e.help.map(line => "{line}\n").join(""))
    return 0
  }

  run(command)
}

fn main() -> u8 {
  read_and_run() catch e {
    match e {
      input.Refusal(refusal) => io.report(exit_refused, "qform: {refusal.message}")
      io.Error(error) => io.report(exit_output_lost, "qform: the output is incomplete: {error}")
    }
  }
}
