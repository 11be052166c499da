// The command line: plays a script, or writes a random one.
import cli
import io
import system
import ./generator { Count }
import ./playback
import ./report
import ./script

// Simulates handheld devices that sync a museum's storage moves.
data Options { command: Command }

type Command =
  | run(Run)            // play a script from a file, or from standard input
  | generate(Generate)  // print a random script

data Run {
  script: cli.File?,
  seed: Int = 1,  // decides what the network loses, delays and repeats
  trace: Bool,    // also print each message that's delivered or lost
}

data Generate {
  seed: Int = 1,     // decides what the script has
  nodes: Count = 3,  // how many devices there are
  items: Count = 8,  // how many items they move
  moves: Size = 30,  // how many moves they try
}

Options is cli.Cli { command as "COMMAND" }
Run is cli.Cli { script as "SCRIPT" }
Generate is cli.Cli

fn run(options: Run) -> u8 {
  // Rule 13: nothing is played until the whole script has been read, and had no mistake.
  claim before playback.play(_, _, _) { script.parse returned _ }

  bytes = io.reader_or_stdin(options.script?.path()).read_all() catch e {
    return report_error(2, "{e}")
  }

  text = bytes.utf8() else return report_error(2, "the script isn't UTF-8")
  parsed = script.parse(text) catch mistake {
    return report_error(2, "line {mistake.line_number}: {mistake.message}")
  }

  playback.play(parsed, options.seed, shows_packets: options.trace) catch violation {
    return report_error(1, report.violation(violation, parsed.names))
  }

  0
}

fn generate(options: Generate) -> u8 {
  generator.generate(
    options.seed,
    options.nodes,
    options.items,
    options.moves,
    line => Console.print(line),
  )
  0
}

fn report_error(exit_code: u8, message: Str) -> u8 {
  io.report(exit_code, "movesync: {system.unquoted_line(message)}")
}

fn main() -> u8 {
  options = cli.read<Options>("movesync") catch e { return cli.report(e) }
  match options.command {
    :run(settings) => run(settings)
    :generate(settings) => generate(settings)
  }
}
