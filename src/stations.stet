// The worker's socket. The gate, the scales and the machines each connect to it, send a report on
// each line, and get a line back.
import error
import net
import streams
import tasks
import server/mailbox

pub const accepted = "ok"

// This is many times the longest real report. It keeps a faulty station from filling the memory.
const max_line_bytes = 4096

// Takes a line to the task that owns the factory, and brings back its answer.
pub shared port Desk = mailbox.Mailbox<List<u8>, Text>

pub fn refused(reason: Str) -> Text { "refused: {reason}" }

// Each station has a task of its own, so one that's slow or silent holds up no other.
pub fn serve(listener: net.Conn, room: Int) {
  tasks.workers(
    max_tasks: room,
    () => listener.next_client(),
    station => {
      answer_lines(station) catch _ {
        if not tasks.is_canceled() {
          Log.line("lost a station: it hung up early, or sent too long a line")
        }
      }
    },
  )
}

// A line that's cut off is never passed on, since the start of a weight is also a weight.
fn answer_lines(station: net.Conn) {
  var lines = streams.LineReader.new_fail_fast(max_line_bytes)
  while station.next_line(edit lines) { station.add(mailbox.call(Desk, copy lines.line()) + "\n") }
}

// A station's end of the socket.
pub type Link { connection: net.Conn, answers: streams.LineReader }

pub fn Link.new(socket: Path) -> Link {
  connection = net.connect_at(socket) catch e { fail error.other("can't reach the worker: {e}") }
  Link { connection, answers: streams.LineReader.new(2 * max_line_bytes) }
}

pub fn Link.ask(edit self, report: [u8]) -> Text {
  tasks.limit_waits(30s, () => {
    @connection.add(concat([report, "\n"]))
    if not @connection.next_line(edit @answers) { fail error.other("the worker hung up") }
    @answers.line().utf8_lossy()
  }) catch e {
    fail error.other("no answer, so the report may or may not have been taken: {e}")
  }
}
