// Reads a state that an earlier version saved. These types are as that version had them.
part of factory

// A finished lot stayed in `lots` until its record was filed, and only then reached its account.
// The changes to queued baskets were kept by ticket.
type FactoryV1 {
  layout: Layout,
  now: Moment,
  queue: List<Basket> = [],
  lots: List<Lot> = [],
  accounts: Map<Text, Account> = Map(),
  lots_opened: Int = 0,
  delays: Map<Text, Moment> = Map(),
  clock_lead: Duration = 0s,
  jumped_at: Moment? = none,
  cut_off: List<CutOff> = [],
  queued_corrections: Map<Text, List<Correction>> = Map(),
} where can_upgrade(lots, accounts, cut_off)
  // allow(slow-guard): an estate has few plots, and only the worker wrote this state.
  claim every plot, account in @accounts {
    account.received
      == account.finished
        + account.discarded
        + @queue.sum(basket => if basket.plot == plot { basket.grams } else { 0 })
        + @lots.sum(lot => if lot.plot == plot { lot.fresh_grams } else { 0 })
  }
  claim every basket in @queue { @accounts.has(basket.plot) }
  claim every lot in @lots { @accounts.has(lot.plot) }
  // allow(slow-guard): the worker filed each one as soon as it was saved.
  claim every ended in @cut_off {
    ended.lot.number <= @lots_opened and every lot in @lots { lot.number != ended.lot.number }
  }
  claim every lot in @lots { lot.number <= @lots_opened }
  // allow(slow-guard): there are about as many lots as troughs and machines.
  claim every j in 0..@lots.size {
    every i in 0..j { @lots[i].number < @lots[j].number }
  }
  // allow(slow-guard): as above.
  claim every i in 0..@lots.size {
    every j in 0..@lots.size { i == j or not @lots[i].shares_place_with(@lots[j]) }
  }
  // allow(slow-guard): as above.
  claim every lot in @lots {
    (if lot.stage is :filling | :withering | :ready { @layout.troughs.has(lot.trough) })
      and (if lot.stage is :rolling { lot.roller is some(roller) and @layout.rollers.has(roller) })
      and if lot.stage is :drying { lot.dryer is some(dryer) and @layout.dryers.has(dryer) }
  }

pub FactoryV1 is Bytes

data CutOff { lot: Lot, at: Moment, cause: Cause }
type Cause = discarded(reason: Name) | cancelled

// Every state that was saved passes this. No lot was cut off once it had finished, and the sums are
// nowhere near overflowing.
fn can_upgrade(among: [Lot], accounts: Map<Text, Account>, cut_off: [CutOff]) -> Bool {
  cut_off.all(cut => cut.lot.stage is not :finished)
    and among.size < 1 << 30
    and accounts.all((_, account) => account.finished >= 0 and account.discarded >= 0)
    and accounts.all((_, account) => account.made < 1 << 62)
}

spec fn unfinished(among: [Lot]) -> [Lot] { among.filter(lot => lot.stage is not :finished) }

spec fn leaf_finished(among: [Lot], plot: Str) -> Int {
  among.sum(lot => if lot.stage is :finished and lot.plot == plot { lot.fresh_grams } else { 0 })
}

spec fn tea_made(among: [Lot], plot: Str) -> Int {
  among.sum(lot => {
    if lot.stage is :finished and lot.plot == plot and lot.made_grams is some(made) {
      made
    } else {
      0
    }
  })
}

fn from_version_1(saved: FactoryV1) -> Factory {
  // Just the finished lots leave, and each plot is credited with the leaf and the tea of its own.
  claim result.lots == unfinished(saved.lots)
  claim result.accounts.size == saved.accounts.size
  claim every plot, was in saved.accounts {
    result.accounts.get(plot) is some(account)
      and account.received == was.received
      and account.finished == was.finished + leaf_finished(saved.lots, plot)
      and account.made == was.made + tea_made(saved.lots, plot)
      and account.discarded == was.discarded
  }

  var accounts = saved.accounts, lots = saved.lots
  var ended = saved.cut_off.map(cut => {
    ending: Ending = if cut.cause is :discarded(reason) { :discarded(reason) } else { :cancelled }
    Ended.cut_off(cut.lot, cut.at, ending)
  })

  while lots.find_where(lot => lot.stage is :finished) is some(index) {
    invariant unfinished(lots) == unfinished(saved.lots)
    invariant every gone in ended {
      gone.lot.number <= saved.lots_opened and every lot in lots { lot.number != gone.lot.number }
    }

    invariant every _, account in accounts {
      account.finished >= 0
        and account.discarded >= 0
        and account.made <= (1 << 62) + 1_000_000_000 * (saved.lots.size - lots.size)
    }

    invariant every plot, was in saved.accounts {
      accounts.get(plot) is some(account)
        and account.finished + leaf_finished(lots, plot)
          == was.finished + leaf_finished(saved.lots, plot)
        and account.made + tea_made(lots, plot) == was.made + tea_made(saved.lots, plot)
    }

    lot = lots.remove(index)
    edit account = account_of(edit accounts, lot.plot)
    account.finished += lot.fresh_grams
    account.made += lot.made_grams else panic("a finished lot has been weighed")
    ended.push(Ended.finished(lot))
  }

  Factory {
    layout: saved.layout,
    now: saved.now,
    queue: saved.queue.map(basket => {
      Queued { basket, corrections: saved.queued_corrections.get(basket.ticket) else [] }
    }),
    lots,
    accounts,
    lots_opened: saved.lots_opened,
    delays: saved.delays,
    clock_lead: saved.clock_lead,
    jumped_at: saved.jumped_at,
    ended,
  }
}
