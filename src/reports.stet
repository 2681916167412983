// The lines that the gate, the scales, the machines and the crew send to the worker.
import ./baskets { Change }
import ./factory { Factory, Refusal }
import ./planner
import ./units { Grams, Minutes, Name }

// A machine names the lot that it has finished, so that sending that twice can't end the next one.
pub type Report =
  | basket(ticket: Name, plot: Name, grams: Grams)
  | weight(trough: Name, grams: Grams)
  | ready(lot: Int)
  | rolled(lot: Int)
  | dried(lot: Int, grams: Grams)
  | delay(machine: Name, length: Minutes)
  | correct(ticket: Name, grams: Grams)
  | relabel(ticket: Name, plot: Name)
  | withdraw(ticket: Name)
  | reject(ticket: Name)
  | discard(lot: Int, reason: Name)

// What a report did to one basket. The factory may keep no trace of it to be announced from.
pub type Amendment = changed(ticket: Name, change: Change) | rejected(ticket: Name, grams: Grams)

const forms = "basket TICKET PLOT GRAMS, weight TROUGH GRAMS, ready LOT, rolled LOT, "
  + "dried LOT GRAMS, delay MACHINE MINUTES, correct TICKET GRAMS, relabel TICKET PLOT, "
  + "withdraw TICKET, reject TICKET or discard LOT REASON"

pub fn parse(line: [u8]) -> Report {
  text = line.utf8() else fail Refusal { reason: "the line isn't UTF-8" }
  match text.words().list() {
    ["basket", ticket, plot, grams] => :basket(name_of(ticket), name_of(plot), grams_of(grams))
    ["weight", trough, grams] => :weight(name_of(trough), grams_of(grams))
    ["ready", lot] => :ready(lot_of(lot))
    ["rolled", lot] => :rolled(lot_of(lot))
    ["dried", lot, grams] => :dried(lot_of(lot), grams_of(grams))
    ["delay", machine, length] => :delay(name_of(machine), minutes_of(length))
    ["correct", ticket, grams] => :correct(name_of(ticket), grams_of(grams))
    ["relabel", ticket, plot] => :relabel(name_of(ticket), name_of(plot))
    ["withdraw", ticket] => :withdraw(name_of(ticket))
    ["reject", ticket] => :reject(name_of(ticket))
    ["discard", lot, reason] => :discard(lot_of(lot), name_of(reason))
    else => fail Refusal { reason: "expected {forms}" }
  }
}

fn name_of(word: Str) -> Name {
  Name.of(word) else fail Refusal { reason: "a name is letters, digits, '-', '_', '.' and '/'" }
}

fn grams_of(word: Str) -> Grams {
  if word.parse_digits(10) is some(number) and Grams.of(number) is some(grams) { return grams }
  fail Refusal { reason: "grams are a whole number from 1 to 1000000000" }
}

fn minutes_of(word: Str) -> Minutes {
  if word.parse_digits(10) is some(number) and Minutes.of(number) is some(length) { return length }
  fail Refusal { reason: "minutes are a whole number from 0 to 1000000" }
}

fn lot_of(word: Str) -> Int {
  if word.strip_prefix("L") is some(digits) and digits.to_int() is some(number) { return number }
  fail Refusal { reason: "a lot is L and its number, such as L7" }
}

// Acts on a report, and on all that follows from it. One that's refused changes nothing.
pub fn apply(edit factory: Factory, report: Report) -> Amendment? {
  claim if fails { identical(factory, old factory) }

  // Leaf only comes in, or leaves a machine, when a report says so, and just as it says.
  claim before Factory.receive(_, ticket, plot, grams) { report == :basket(ticket, plot, grams) }
  claim before Factory.end_rolling(_, lot) { report == :rolled(lot) }
  claim before Factory.end_drying(_, lot, grams) { report == :dried(lot, grams) }

  // The same goes for a delay, a reading and a person's word.
  claim before Factory.delay(_, machine, length) { report == :delay(machine, length) }
  claim before Factory.weigh(_, trough, grams) { report == :weight(trough, grams) }
  claim before Factory.call_ready(_, lot) { report == :ready(lot) }

  // And for putting a basket right, or throwing leaf out.
  claim before Factory.correct(_, ticket, grams) { report == :correct(ticket, grams) }
  claim before Factory.relabel(_, ticket, plot) { report == :relabel(ticket, plot) }
  claim before Factory.withdraw(_, ticket) { report == :withdraw(ticket) }
  claim before Factory.reject(_, ticket) { report == :reject(ticket) }
  claim before Factory.discard(_, lot, reason) { report == :discard(lot, reason) }

  // No report is dropped or refused here. It stands or falls by the factory's own rules.
  claim succeeds
    or Factory.receive failed _
    or Factory.weigh failed _
    or Factory.call_ready failed _
    or Factory.end_rolling failed _
    or Factory.end_drying failed _
    or Factory.delay failed _
    or Factory.correct failed _
    or Factory.relabel failed _
    or Factory.withdraw failed _
    or Factory.reject failed _
    or Factory.discard failed _
  claim if succeeds {
    match report {
      :basket(ticket, plot, grams) => Factory.receive(_, ticket, plot, grams) returned _
      :weight(trough, grams) => Factory.weigh(_, trough, grams) returned _
      :ready(lot) => Factory.call_ready(_, lot) returned _
      :rolled(lot) => Factory.end_rolling(_, lot) returned _
      :dried(lot, grams) => Factory.end_drying(_, lot, grams) returned _
      :delay(machine, length) => Factory.delay(_, machine, length) returned _
      :correct(ticket, grams) => Factory.correct(_, ticket, grams) returned _
      :relabel(ticket, plot) => Factory.relabel(_, ticket, plot) returned _
      :withdraw(ticket) => Factory.withdraw(_, ticket) returned _
      :reject(ticket) => Factory.reject(_, ticket) returned _
      :discard(lot, reason) => Factory.discard(_, lot, reason) returned _
    }
  }

  var amendment: Amendment? = none
  match report {
    :basket(ticket, plot, grams) => factory.receive(ticket, plot, grams)
    :weight(trough, grams) => factory.weigh(trough, grams)
    :ready(lot) => factory.call_ready(lot)
    :rolled(lot) => factory.end_rolling(lot)
    :dried(lot, grams) => factory.end_drying(lot, grams)
    :delay(machine, length) => factory.delay(machine, length)
    :correct(ticket, grams) => {
      was = factory.correct(ticket, grams)
      if was != grams { amendment = :changed(ticket, :reweighed(was, grams)) }
    }
    :relabel(ticket, plot) => {
      was = factory.relabel(ticket, plot)
      if was != plot { amendment = :changed(ticket, :relabelled(was, plot)) }
    }
    :withdraw(ticket) => amendment = :changed(ticket, :withdrawn(factory.withdraw(ticket)))
    :reject(ticket) => amendment = :rejected(ticket, factory.reject(ticket))
    :discard(lot, reason) => factory.discard(lot, reason)
  }

  planner.settle(edit factory)
  amendment
}
