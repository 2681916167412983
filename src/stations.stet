// The worker's socket. The gate, the scales and the machines each connect to it, send a report on
// each line, and get a line back.
import error
import net
import runtime
import streams
import tasks
import server/mailbox
import ./roster { Room, Roster, Station }

pub const accepted = "ok"

// This is many times the longest real report. It keeps a faulty station from filling the memory.
const max_line_bytes = 4096

// Takes a line to the task that owns the factory, and brings back its answer.
pub shared port Desk = mailbox.Mailbox<List<u8>, Text>

shared port Served = Roster { advise, add, remove, note }

// A station's place on the roster, which is freed however its task ends.
unique type Place { id: Int } cleanup free_place(id)

const place_freed = tasks.Notify.new()

pub fn refused(reason: Str) -> Text { "refused: {reason}" }

// Allows each station two open files, and 64 KB out of half of any limit on memory.
pub fn room_that_fits() -> Room {
  by_files = (runtime.read(:handles) else panic("a process has a limit on open files")) / 2
  memory = runtime.read(:memory_limit) else return by_files
  min(by_files, memory / 2 / (64 << 10))
}

// Each station has a task of its own, so one that's slow or silent holds up no other.
pub fn serve(listener: net.Conn, room: Room) {
  with Served = Roster(room) {
    tasks.workers(
      // The extra one is for a station that's waiting for room. Any more wait in the listener.
      max_tasks: room + 1,
      () => next_station(listener),
      ((station, place)) => {
        answer_lines(station, place) catch _ {
          if not tasks.is_canceled() {
            Log.line("lost a station: it hung up early, or sent too long a line")
          }
        }
      },
    )
  }
}

// Waits for a station to connect, and then for there to be room for it.
fn next_station(listener: net.Conn) -> tasks.Next<(net.Conn, Place)> {
  station = match take listener.next_client() {
    :ok(client) => client
    :not_yet => return :not_yet
    :done => return :done
  }

  while not tasks.is_canceled() {
    match Served.advise(Clock.monotonic()) {
      :take_on => {
        place = Place { id: Served.add(station.id(), Clock.monotonic()) }
        return :ok((station, place))
      }
      :wait(length) => _ = place_freed.wait(length)
      :drop(_, silent) if is_owed_a_turn(silent) => _ = tasks.sleep(1ms)
      :drop(id, silent) => hang_up(id, silent)
    }
  }

  :done
}

// If the worker has been held up, as by a slow disk, a station that has spoken can still look
// silent. So can one that has hung up, whose reset hides any lines that it left. One that won't
// read its answer isn't let off while it stays, however much more it has sent.
fn is_owed_a_turn(station: Station) -> Bool {
  match station.activity {
    :listening => Net.peek(station.connection) is :has_input | :broken
    :deciding => true
    :answering => Net.peek(station.connection) is :broken
  }
}

fn hang_up(id: Int, station: Station) {
  Net.cancel_holder(station.connection)
  Net.close(station.connection)
  Served.remove(id)
  silence = (Clock.monotonic() - station.silent_since) / 1s
  Log.line("dropped a station that was silent for {silence} s, to make room for a new one")
}

fn free_place(id: Int) {
  Served.remove(id)
  place_freed.wake_all()
}

// A line that's cut off is never passed on, since the start of a weight is also a weight. Every
// whole one is, even once the station has hung up or stopped reading.
fn answer_lines(station: net.Conn, place: Place) {
  var lines = streams.LineReader.new_fail_fast(max_line_bytes), write_failure: error.Error? = none
  while station.next_line(edit lines) {
    Served.note(place.id, :deciding, Clock.monotonic())
    answer = mailbox.call(Desk, copy lines.line())
    Served.note(place.id, :answering, Clock.monotonic())

    // Part of a failed answer may have gone, so no other can follow it.
    if write_failure is none {
      station.add(answer + "\n") catch e {
        // It has been dropped, or the worker is stopping.
        if tasks.is_canceled() { fail e }
        write_failure = e
      }
    }

    Served.note(place.id, :listening, Clock.monotonic())
  }

  if write_failure is some(e) { fail e }
}

// A station's end of the socket.
pub type Link { connection: net.Conn, answers: streams.LineReader }

pub fn Link.new(socket: Path) -> Link {
  connection = net.connect_at(socket) catch e { fail error.other("can't reach the worker: {e}") }
  Link { connection, answers: streams.LineReader.new(2 * max_line_bytes) }
}

pub fn Link.ask(edit self, report: [u8]) -> Text {
  tasks.limit_waits(30s, () => {
    @connection.add(concat([report, "\n"]))
    if not @connection.next_line(edit @answers) { fail error.other("the worker hung up") }
    @answers.line().utf8_lossy()
  }) catch e {
    fail error.other("no answer, so the report may or may not have been taken: {e}")
  }
}
