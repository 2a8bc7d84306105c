// replay [FILE]
//
// Exits with 1 for a mistake in the scenario, and with 2 for a wrong option or unreadable input.
import cli
import io
import system
import ./replay { Mistake, Replay }

// Replays a scenario of pieces and effects, and explains each result. It reads standard input if
// there's no file.
data Options { file: cli.FileOrDash? }

Options is cli.Cli { file as "FILE" }

fn run(options: Options) {
  var scenario = Replay()
  io.reader_or_stdin(options.file?.path()).each_line(line => print_all(scenario.play(line)))
  print_all(scenario.finish())
}

fn print_all(lines: [Text]) {
  for line in lines { Console.print(line) }
}

fn report_mistake(mistake: Mistake) -> u8 {
  column = if mistake.column is some(number) { ", column {number}" } else { "" }
  message = "line {mistake.line}{column}: {mistake.message}"
  io.report(1, "replay: {system.unquoted_line(message)}")
}

fn main() -> u8 {
  options = cli.read<Options>("replay") catch e { return cli.report(e) }
  run(options) catch e {
    return match e {
      Mistake(mistake) => report_mistake(mistake)
      io.Error(reason) => io.report(2, "replay: {reason}")
    }
  }

  0
}
