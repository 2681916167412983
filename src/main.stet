// tealots: moves tea leaf through withering, rolling and drying. README.md describes the commands.
import cli
import error
import io
import streams
import system
import ./board
import ./factory
import ./folder { Folder }
import ./layout { Layout }
import ./lots
import ./replay
import ./reports
import ./stations
import ./worker

// Every lot that rolls has passed the factory's test of its dryer, and every lot that dries has
// passed its test of the rest.
claim never uses lots.Lot.start_rolling except [factory.Factory.start_rolling]
claim never uses lots.Lot.start_drying except [factory.Factory.start_drying]

// Nothing but a report brings leaf in, or takes it out of a machine.
claim never uses factory.Factory.receive except [reports.apply]
claim never uses factory.Factory.end_rolling except [reports.apply]
claim never uses factory.Factory.end_drying except [reports.apply]

// Nor does anything else lift a delay, make up a reading or call a lot ready.
claim never uses factory.Factory.delay except [reports.apply]
claim never uses factory.Factory.weigh except [reports.apply]
claim never uses factory.Factory.call_ready except [reports.apply]

// Or puts a basket right, or throws leaf out.
claim never uses factory.Factory.correct except [reports.apply]
claim never uses factory.Factory.relabel except [reports.apply]
claim never uses factory.Factory.withdraw except [reports.apply]
claim never uses factory.Factory.reject except [reports.apply]
claim never uses factory.Factory.discard except [reports.apply]

// A name can come to mean another worker's folder, so nothing is ever written by name. A run opens
// one folder to write in, and has its lock before it does.
claim never uses files except [
  files.read,
  io.Folder.open_to_edit,
  io.Folder.lock,
  io.Folder.make_folders,
  io.Folder.save,
]

claim before io.Folder.open_to_edit(_) { not io.Folder.open_to_edit called }
claim before io.Folder.save(_, _, _, _, _) { io.Folder.lock returned _ }

const refused_exit_code = 3
const byte_order_mark = "\u{feff}"

// Moves tea leaf through withering, rolling and drying.
data Options { command: Command }

type Command =
  | run(folder: cli.File)  // run the worker, with the layout.json in this folder
  // send the worker a report, or each line of the input
  | send(folder: cli.File, report: List<Text>)
  | status(folder: cli.File)                 // show the lots, and where each plot's grams are
  | replay(layout: cli.File, log: cli.File)  // print what the worker would do with a log of reports

Options is cli.Cli { command as "COMMAND" }

fn replay_log(plant: Layout, path: Path) {
  log = io.read_text(path)
  io.with_stdout(print => replay.run(plant, log, print)) catch replay.BadLine(bad) {
    fail error.other("line {bad.number}: {system.unquoted_line(bad.reason)}")
  }
}

fn show_status(home: Folder) {
  saved = home.load() else fail error.other("no worker has run in that folder")
  io.write_stdout(board.show(saved))
}

fn send(home: Folder, words: [Text]) -> u8 {
  var link = stations.Link(home.socket()), exit_code: u8 = 0
  each_report(words, (report, is_whole) => {
    answer = if is_whole { link.ask(report) } else { stations.refused("the line has no newline") }
    io.write_stdout("{answer}\n")
    if answer != stations.accepted { exit_code = refused_exit_code }
  })

  exit_code
}

// A line with no ending isn't whole, since a pipe ends the same way if its writer dies.
fn each_report<E>(words: [Text], handle: fn([u8], Bool) fails E) {
  if not words.is_empty() { return handle(words.join(" ").replace("\n", " "), true) }
  var lines = streams.LineReader.new(system.no_limit)
  while lines.next(() => io.read_stdin_chunk()) {
    line = lines.line().strip_prefix(byte_order_mark) else lines.line()
    if not line.trim().is_empty() { handle(line, lines.line_with_ending().ends_with("\n")) }
  }
}

fn run(command: Command) -> u8 {
  match command {
    :run(top) => worker.run(Folder(top.path()))
    :send(top, words) => return send(Folder(top.path()), words)
    :status(top) => show_status(Folder(top.path()))
    :replay(layout_file, log) => replay_log(folder.read_layout(layout_file.path()), log.path())
  }

  0
}

fn main() -> u8 {
  options = cli.read<Options>("tealots") catch e { return cli.report(e) }
  run(options.command) catch e { io.report(1, "tealots: {e}") }
}
