// Runs a log of reports through the factory without waiting, and saves nothing.
import io
import zone
import ./announcer { Announcer, stamped }
import ./factory { Factory, Refusal }
import ./layout { Layout }
import ./planner
import ./reports { Amendment }
import ./units { estate_offset }

pub data BadLine { number: Int, reason: Text }

type Replay { factory: Factory, announcer: Announcer }

// Each line of the log is the estate's date and time, and then a report.
pub fn run(layout: Layout, log: Str, print: fn([u8]) fails io.Error) {
  var replay: Replay? = none
  for index, line in log.lines() {
    if line.is_blank() or line.starts_with("#") { continue }
    (at, report) = split_time(line)
      else fail BadLine { number: index + 1, reason: "expected YYYY-MM-DD HH:MM and a report" }

    if replay is none {
      replay = Replay { factory: Factory(layout, at), announcer: Announcer() }
    }

    edit current = replay else panic("it has just been made")
    if at < current.factory.now {
      fail BadLine { number: index + 1, reason: "it's earlier than the line before" }
    }

    current.wait_until(at, print)
    amendment = reports.apply(edit current.factory, reports.parse(report)) catch Refusal(refusal) {
      print(stamped("line {index + 1} is refused: {refusal.reason}", at))
      none
    }

    current.announce(amendment, print)
  }
}

fn split_time(line: Str) -> (Moment, Str)? {
  (date, some(rest)) = line.cut(' ') else return none
  (clock, some(report)) = rest.cut(' ') else return none
  local = (try zone.parse("%F %R", "{date} {clock}")).local_time()
  (local.date.at(local.time) - estate_offset, report)
}

fn Replay.wait_until(edit self, at: Moment, print: fn([u8]) fails io.Error) {
  while @factory.now < at {
    @factory.advance(if @factory.is_at_rest() { at } else { @factory.now + 1m })
    planner.settle(edit @factory)
    @announce(none, print)
  }
}

fn Replay.announce(edit self, amendment: Amendment?, print: fn([u8]) fails io.Error) {
  @announcer.announce(@factory, amendment, print)
  @factory.forget_ended()
}
