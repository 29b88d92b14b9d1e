// The command that drives a simulated network of shelters.
import cli
import io
import system
import ./drill
import ./script { Mistake }
import ./session { NotSettled, Session }

// Simulates shelters that share evacuee registrations and same-person claims.
data Options {
  seed: Int = 1,  // decides which messages are lost, and all else that's random
  command: Command,
}

type Command =
  | run(script: cli.File?)  // carry out a script, or the commands on standard input
  | drill(Drill)            // play out a random disaster, and print it as a script

data Drill {
  shelters: Size = 4,  // how many shelters there are
  steps: Size = 100,   // how many things happen
} where shelters >= 1, "a drill needs at least one shelter"

Options is cli.Cli { command as "COMMAND" }
Drill is cli.Cli

// Answers each line as it's read. A mistake ends a script, but not a session at a terminal.
fn run_script(file: cli.File?, seed: Int) -> u8 {
  is_typed = file is none and Terminal.is_terminal(:input)
  var input = io.reader_or_stdin(file?.path()), session = Session.new(seed), line_number = 0
  while input.read_line() is some(bytes) {
    line_number += 1
    {
      line = bytes.utf8() else fail Mistake { message: "it isn't UTF-8" }
      for answer in session.run_line(line) { Console.print(answer) }
    } catch failure {
      code = match failure {
        Mistake(mistake) => report(2, "line {line_number}: {mistake.message}")
        NotSettled(wait) => report(1, "line {line_number}: not settled after {wait.ticks} ticks")
      }

      if not is_typed { return code }
    }
  }

  0
}

fn report(exit_code: u8, message: Str) -> u8 {
  io.report(exit_code, "evacuees: {system.unquoted_line(message)}")
}

fn main() -> u8 {
  options = cli.read<Options>("evacuees") catch e { return cli.report(e) }
  match options.command {
    :run(file) => run_script(file, options.seed) catch e { report(2, "{e}") }
    :drill(size) => {
      drill.play(options.seed, size.shelters, size.steps) catch wait {
        return report(1, "not settled after {wait.ticks} ticks")
      }

      0
    }
  }
}
