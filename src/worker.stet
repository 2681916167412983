// The running worker. One task owns the factory, and wakes for each report and each new minute.
import error
import io
import net
import system
import tasks
import server/mailbox
import ./announcer { Announcer }
import ./factory { Factory, Refusal }
import ./folder { Folder, LockedFolder }
import ./planner
import ./records
import ./reports { Amendment }
import ./stations { Desk }
import ./timekeeper { Timekeeper }

type Worker { folder: LockedFolder, factory: Factory, announcer: Announcer, timekeeper: Timekeeper }

// Every change is saved as it's made, so it's safe to end this by any signal.
pub fn run(home: Folder) {
  // There's no way round the rules on `tick` and `commit`.
  claim never uses Factory.advance except [Worker.tick]
  claim never uses Factory.forget_ended except [Worker.commit]
  claim never uses LockedFolder.save except [Worker.commit]
  claim never uses LockedFolder.file_record except [Worker.commit]
  claim never uses Stdout except [Worker.commit]

  // Lot numbers and accounts only start afresh if there's no saved state.
  claim before Factory.new(_, _) { Folder.load returned none }
  claim Factory.new.calls.size <= 1
  claim before Worker.work(_) { Folder.check_records returned _ }

  locked = home.lock()
  layout = home.layout()
  var factory = home.load() else Factory(layout, Clock.now().round_down(1m))
  home.check_records(factory)
  factory.refit(layout) catch Refusal(refusal) {
    fail error.other("{system.unquoted_line(refusal.reason)}")
  }

  keeper = timekeeper.resume(factory.now, factory.clock_lead, Clock.now(), Clock.monotonic())
  if keeper.has_jumped { factory.note_clock_jump() }
  var worker = Worker { folder: locked, factory, announcer: Announcer(), timekeeper: keeper }

  listener = net.listen_at(home.socket())
  with Desk = mailbox.new() {
    tasks.cancel_when(
      () => worker.work(),
      () => stations.serve(listener, stations.room_that_fits()),
    )
  }

  fail error.other("the socket has stopped taking stations")
}

fn Worker.work(edit self) {
  @tick()
  while not tasks.is_canceled() {
    now = @read_clock()
    match tasks.limit_waits(min(@factory.now + 1m - now, 1m), () => mailbox.receive(Desk)) {
      some((ticket, line)) => Desk.reply(ticket, @answer(line))
      none => if not tasks.is_canceled() { @tick() }
    }
  }
}

fn Worker.read_clock(edit self) -> Moment {
  claim if @timekeeper.has_jumped { Factory.note_clock_jump called }

  system_time = Clock.now()
  now = @timekeeper.read(system_time, Clock.monotonic(), @factory.is_at_rest())
  if @timekeeper.has_jumped { @factory.note_clock_jump() }
  lead = now - system_time

  // The two clocks aren't read at the same instant, so the lead always wavers a little.
  if lead >= @factory.clock_lead + 1s {
    Log.line("the clock has gone back, so times are {lead} ahead of it until the factory is empty")
  }

  @factory.note_clock_lead(lead)
  now
}

fn Worker.tick(edit self) {
  claim before Factory.advance(_, now) {
    last Worker.read_clock returned time and now == time.round_down(1m)
  }

  now = @read_clock()
  @factory.advance(now.round_down(1m))
  planner.settle(edit @factory)
  @commit()
}

fn Worker.answer(edit self, line: [u8]) -> Text {
  // A report isn't accepted until it's on the disk.
  claim if succeeds and result == "ok" { reports.apply returned _ and Worker.commit never failed }
  claim after reports.apply(_, _) returned _ { Worker.commit called }

  // It's timed at the minute that the clock has just shown, however long the worker was idle.
  claim before reports.apply(factory, _) {
    last Worker.read_clock returned time and factory.now == time.round_down(1m)
  }

  now = @read_clock()
  if now.round_down(1m) != @factory.now { @tick() }
  amendment = reports.apply(edit @factory, reports.parse(line)) catch Refusal(refusal) {
    return stations.refused(refusal.reason)
  }

  @commit(amendment)
  stations.accepted
}

fn Worker.commit(edit self, amendment: Amendment? = none) {
  // No order is given, and no record is filed, that a crash could take back.
  claim before io.write_stdout(_) { LockedFolder.save returned _ }
  claim before LockedFolder.file_record(_, _) { LockedFolder.save returned _ }
  claim if succeeds { LockedFolder.save returned _ }
  claim before LockedFolder.save(_, saved) { identical(saved, old @factory) }

  // No lot is forgotten until its own record has been filed.
  claim before Factory.forget_ended(factory) {
    every ended in factory.ended {
      LockedFolder.file_record(record: records.of(ended)) returned _
    }
  }

  @folder.save(@factory)
  for ended in @factory.ended { @folder.file_record(records.of(ended)) }

  @announcer.announce(@factory, amendment, line => io.write_stdout(line))

  // The saved state has these lots until the next save, by when their records are safe.
  @factory.forget_ended()
}
