// These tests fill a socket that has room for just three stations.
import sim
import server/scenarios { HostProcess, start_command }

const small_room = 3

// Stands in for the worker. It prints each line that it takes, and answers with the same line. One
// takes it 15 seconds, and the answer to another is more than a socket holds.
fn echo_lines() -> u8 {
  listener = net.listen_at("socket") catch _ { return 1 }
  with Desk = mailbox.new() {
    tasks.cancel_when(
      () => mailbox.serve(Desk, line => {
        if line == "slow".bytes { _ = tasks.sleep(15s) }
        Console.print(line.utf8_lossy())
        line.utf8_lossy().repeat(if line == "long".bytes { 250_000 } else { 1 })
      }),
      () => serve(listener, small_room),
    )
  }

  1
}

fn with_socket(scene: fn(HostProcess)) {
  sim.set_max_delay(0ms)
  scenarios.run(echo_lines, autostart: false, () => {
    process = start_command("")
    scenarios.wait(1s)
    scenarios.main_host().run_function(() => scene(process))
  })
}

// A station's own view of its connection.
type Caller { connection: net.Conn, sent: Text = "", heard: List<u8> = [] }

fn Caller.new() -> Caller { Caller { connection: net.connect_at("socket") } }

fn Caller.send(edit self, text: Str) {
  @connection.add(text)
  @sent.add(text)
}

// Reads any answers that have come, and returns whether the worker has hung up.
fn Caller.is_dropped(edit self) -> Bool {
  loop {
    :ok(count) = Net.read_some(@connection, edit @heard, 4096) else return true
    if count == 0 { return false }
  }
}

fn Caller.whole_lines(self) -> Str { @sent[..(@sent.find_last('\n') else -1) + 1] }

test "a station makes way after just 10 seconds, whatever the clock or its half line says"
    with scenarios {
  with_socket(worker => {
    var first = Caller()
    _others = [Caller(), Caller()]
    var late = Caller()
    late.send("hello\n")
    scenarios.move_clock(each(-1h, 0h, 1h))
    _ = tasks.sleep(9_990ms)
    first.send("basket B1 P1 14")
    expect not first.is_dropped() and worker.stdout() == ""
    _ = tasks.sleep(20ms)
    expect first.is_dropped() and worker.stdout() == "hello\n"
    expect worker.stderr()
      == "dropped a station that was silent for 10 s, to make room for a new one\n"
  })
}

test "a station isn't dropped while it's waiting for the worker's answer" with scenarios {
  with_socket(_ => {
    var callers = List.filled_by(small_room + 1, _ => Caller())
    callers[0].send("slow\n")
    _ = tasks.sleep(16s)
    expect not callers[0].is_dropped() and callers[0].heard == "slow\n".bytes
    expect callers[1].is_dropped()
  })
}

type Action = connect | send_line(Choice) | send_part(Choice) | hang_up(Choice)
type Choice = Int where 0 <= it < 6
type Pause = Int where 0 <= it <= 4
type Fate = waiting | served | dropped | left

// The callers, and a model of what should have become of each by `now`.
type Crowd {
  now: MonotonicTime,
  callers: List<Caller> = [],
  fates: List<Fate> = [],
  // Those that are served, with when each fell silent. The one that's been silent longest is first.
  silences: List<(Int, MonotonicTime)> = [],
}

fn Crowd.pick(self, among: [Fate], choice: Choice) -> Int? {
  found = List.filled_by(@fates.size, index => index).filter(index => among.has(@fates[index]))
  if found.is_empty() { none } else { found[choice % found.size] }
}

fn Crowd.act(edit self, action: Action) {
  match action {
    :connect => {
      @callers.push(Caller())
      @fates.push(:waiting)
    }
    :send_line(choice) => {
      index = @pick([:waiting, :served], choice) else return
      @callers[index].send("line from {index}\n")
      @silences.retain(((other, _)) => other != index)
      if @fates[index] is :served { @silences.push((index, @now)) }
    }
    :send_part(choice) => {
      index = @pick([:waiting, :served], choice) else return
      @callers[index].send("part ")
    }
    :hang_up(choice) => {
      index = @pick([:served], choice) else return
      Net.close(@callers[index].connection)
      @silences.retain(((other, _)) => other != index)
      @fates[index] = :left
    }
  }
}

fn Crowd.wait(edit self, length: Duration) {
  end = @now + length
  while @fates.find(:waiting) is some(newcomer) {
    if @silences.size == small_room {
      (quietest, since) = @silences[0]
      if since + 10s > end { break }
      @now = max(@now, since + 10s)
      @fates[quietest] = :dropped
      _ = @silences.remove(0)
    }

    @fates[newcomer] = :served
    @silences.push((newcomer, @now))
  }

  @now = end
  _ = tasks.sleep(end - Clock.monotonic())
}

fn Crowd.check(edit self, worker: HostProcess) {
  var taken = ""
  for index, edit caller in @callers {
    fate = @fates[index]
    if fate is not :left { expect caller.is_dropped() == (fate is :dropped) }
    expect caller.heard.utf8_lossy() == if fate is :waiting { "" } else { caller.whole_lines() }
    taken.add(caller.heard.utf8_lossy())
  }

  expect worker.stdout().lines().sorted() == taken.lines().sorted()
  expect worker.stderr().count("dropped a station") == @fates.count(fate => fate is :dropped)
}

test "whoever comes, speaks or goes, each station is served, kept and dropped just when it should be" (
  steps: [(Pause, Action); 30],
) with scenarios {
  with_socket(worker => {
    var crowd = Crowd { now: Clock.monotonic() }

    // Each step comes 50 ms later in its two seconds, so no two silences end at the same instant.
    for (pause, action) in List.filled(small_room, (Pause(0), Action.connect)) + copy steps[..] {
      crowd.wait(pause * 2s + 25ms)
      crowd.check(worker)
      crowd.act(action)
      crowd.wait(25ms)
      crowd.check(worker)
    }

    // Nobody is kept out for good, and then nobody is dropped, however long they're silent.
    crowd.wait(2h)
    crowd.check(worker)
    expect not crowd.fates.has(:waiting)
  })
}

// A station that writes some lines and goes, whether or not it has been taken on or answered.
data Visit { lines: Choice, has_half_line: Bool, stay: Pause, reads_answers: Bool }

test "however soon stations hang up, each whole line is taken once, and in order" (
  visits: [Visit; 6],
  is_worker_busy: Bool,
  is_socket_full: Bool,
) with scenarios {
  with_socket(worker => {
    var holders = List.filled_by(if is_socket_full { small_room } else { 1 }, _ => Caller())
    if is_worker_busy { holders[0].send("slow\n") }
    var sent = List<Text>()
    for index, visit in visits {
      var caller = Caller()
      caller.send(List.filled_by(visit.lines, line => "{index} says {line}\n").join(""))
      if visit.has_half_line { caller.send("{index} says 14") }
      if visit.stay > 0 { _ = tasks.sleep(visit.stay * 1ms) }
      if visit.reads_answers { _ = caller.is_dropped() }
      sent.push(caller.whole_lines())
    }

    _ = tasks.sleep(1m)
    for index, lines in sent {
      expect worker.stdout().lines().filter(line => line.starts_with("{index} ")) == lines.lines()
    }
  })
}

test "a station that never reads has all its lines taken, however long it stays" with scenarios {
  stay = each(5s, 1m)
  with_socket(worker => {
    var caller = Caller()
    caller.send("long\nsecond\nthird\n")
    _ = tasks.sleep(stay)
    Net.close(caller.connection)
    _ = tasks.sleep(1s)
    expect worker.stdout() == caller.sent
  })
}

test "a station that the worker has given up answering can still report" with scenarios {
  with_socket(worker => {
    var caller = Caller()
    caller.send("long\n")
    _ = tasks.sleep(1m)
    caller.send("second\n")
    _ = tasks.sleep(1s)
    expect worker.stdout() == caller.sent
  })
}

test "a station that's dropped for not reading has no more of its lines taken" with scenarios {
  with_socket(worker => {
    var deaf = Caller()
    deaf.send("long\nsecond\n")
    _ = tasks.sleep(1s)
    _others = List.filled_by(small_room, _ => Caller())
    _ = tasks.sleep(1m)
    expect worker.stdout() == "long\n" and worker.stderr().count("dropped a station") == 1
  })
}
