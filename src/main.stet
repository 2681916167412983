// tealots: moves tea leaf through withering, rolling and drying. README.md describes the commands.
import cli
import error
import io
import system
import ./factory
import ./layout { Layout }
import ./lots
import ./replay

// Every lot that rolls has passed the factory's test of its dryer.
claim never uses lots.Lot.start_rolling except [factory.Factory.start_rolling]

// Moves tea leaf through withering, rolling and drying.
data Options { command: Command }

type Command =
  | replay(layout: cli.File, log: cli.File)  // print what the worker would do with a log of reports

Options is cli.Cli { command as "COMMAND" }

fn read_layout(path: Path) -> Layout {
  layout.parse(io.read(path)) catch layout.BadLayout(bad) {
    fail error.other("{path.display()}: {system.unquoted_line(bad.reason)}")
  }
}

fn replay_log(plant: Layout, path: Path) {
  log = io.read_text(path)
  io.with_stdout(print => replay.run(plant, log, print)) catch replay.BadLine(bad) {
    fail error.other("line {bad.number}: {system.unquoted_line(bad.reason)}")
  }
}

fn run(command: Command) -> u8 {
  match command {
    :replay(layout_file, log) => replay_log(read_layout(layout_file.path()), log.path())
  }

  0
}

fn main() -> u8 {
  options = cli.read<Options>("tealots") catch e { return cli.report(e) }
  run(options.command) catch e { io.report(1, "tealots: {e}") }
}
