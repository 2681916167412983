// The running worker. One task owns the factory, and wakes for each report and each new minute.
import error
import io
import net
import tasks
import server/mailbox
import ./announcer { Announcer }
import ./factory { Factory, Refusal }
import ./folder { Folder }
import ./planner
import ./records
import ./reports
import ./stations { Desk }
import ./units { show_time }

type Worker { folder: Folder, factory: Factory, announcer: Announcer }

// Every change is saved as it's made, so it's safe to end this by any signal.
pub fn run(home: Folder) {
  _lock = home.lock()
  layout = home.layout()
  factory = home.load() else Factory(layout, Clock.now().round_down(1m))
  var worker = Worker { folder: home, factory, announcer: Announcer() }
  listener = net.listen_at(home.socket())
  with Desk = mailbox.new() {
    tasks.cancel_when(() => worker.work(), () => stations.serve(listener))
  }

  fail error.other("the socket has stopped taking stations")
}

fn Worker.work(edit self) {
  @tick()
  while not tasks.is_canceled() {
    match tasks.limit_waits(@factory.now + 1m - Clock.now(), () => mailbox.receive(Desk)) {
      some((ticket, line)) => Desk.reply(ticket, @answer(line))
      none => if not tasks.is_canceled() { @tick() }
    }
  }
}

fn Worker.tick(edit self) {
  @factory.advance(Clock.now().round_down(1m))
  planner.settle(edit @factory)
  @commit()
}

fn Worker.answer(edit self, line: [u8]) -> Text {
  // A report isn't accepted until it's on the disk.
  claim if succeeds and result == "ok" { Worker.commit returned _ }

  if Clock.now().round_down(1m) != @factory.now { @tick() }
  reports.apply(edit @factory, reports.parse(line)) catch Refusal(refusal) {
    return stations.refused(refusal.reason)
  }

  @commit()
  stations.accepted
}

fn Worker.commit(edit self) {
  // No order is given, and no record is filed, that a crash could take back.
  claim before io.write_stdout(_) { Folder.save returned _ }
  claim before Folder.file_record(_, _) { Folder.save returned _ }
  claim if succeeds { Folder.save returned _ }

  @folder.save(@factory)
  for lot in @factory.lots {
    if lot.stage is :finished { @folder.file_record(records.of(lot)) }
  }

  now = show_time(@factory.now)
  for line in @announcer.news(@factory) { io.write_stdout("{now}  {line}\n") }

  // The saved state has these lots until the next save, by when their records are safe.
  @factory.remove_finished()
}
