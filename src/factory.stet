// All that's in the factory, and the only ways in which that can change.
part accounts, corrections, endings, machines, old_states

import bytes { Bytes }
import ./baskets { Basket, Correction, Queued, differs_only_at }
import ./bookings { Booking, Slot }
import ./layout { Layout }
import ./lots { Ended, Ending, Lot, Stage }
import ./units { Grams, Minutes, Name, minutes, show_grams }
import ./withering

// Why a report wasn't accepted. It's sent back to whoever made it.
pub data Refusal { reason: Text }

pub type Factory {
  pub readonly layout: Layout,
  pub readonly now: Moment,
  // The baskets that are waiting for a trough, oldest first.
  pub readonly queue: List<Queued> = [],
  pub readonly lots: List<Lot> = [],
  pub readonly accounts: Map<Text, Account> = Map(),
  pub readonly lots_opened: Int = 0,
  // When each machine that has reported a delay expects to be free.
  pub readonly delays: Map<Text, Moment> = Map(),
  // How far its time is ahead of the system's clock, since that was set back.
  pub readonly clock_lead: Duration = 0s,
  // Its time just before the clock last jumped, unless it has been at rest since.
  pub readonly jumped_at: Moment? = none,
  // The lots that have ended, however that was, until their records are filed. Their grams are
  // already in their plots' accounts.
  pub readonly ended: List<Ended> = [],
}
  // Every gram that a plot sent is in the queue, in a lot, finished or discarded.
  // allow(slow-guard): an estate has few plots, and only the worker writes this state.
  claim every plot, account in @accounts {
    account.received
      == account.finished
        + account.discarded
        + @queue.sum(queued => if queued.basket.plot == plot { queued.basket.grams } else { 0 })
        + @lots.sum(lot => if lot.plot == plot { lot.fresh_grams } else { 0 })
  }
  claim every queued in @queue { @accounts.has(queued.basket.plot) }
  claim every lot in @lots { @accounts.has(lot.plot) }
  // Only a basket's arrival, correction, relabelling or withdrawal changes what a plot has sent.
  claim every method except [receive, correct, relabel, withdraw] {
    every plot, account in old @accounts { @accounts.get(plot)?.received == account.received }
  }
  // Only leaf's leaving changes what a plot has finished, made and discarded.
  claim every method except [receive, correct, relabel, withdraw, reject, discard, end_drying] {
    identical(@accounts, old @accounts)
  }
  // No basket is lost, doubled or altered while it's in the factory.
  claim every method except [receive, correct, relabel, withdraw, reject, discard, end_drying] {
    every basket: Basket { @copies_of(basket) == old @copies_of(basket) }
  }
  // Nor is a change to a basket.
  claim every method except [correct, relabel, withdraw, reject, discard, end_drying] {
    every change: Correction { @entries_of(change) == old @entries_of(change) }
  }
  // A lot that has ended is never among the lots again, and waits as it was for its record.
  claim every lot in @lots { lot.stage is not :finished }
  // allow(slow-guard): the worker files each one as soon as it's saved.
  claim every ended in @ended {
    ended.lot.number <= @lots_opened and every lot in @lots { lot.number != ended.lot.number }
  }
  claim every method except [withdraw, discard, end_drying, forget_ended] { @ended == old @ended }
  // No lot number is used twice. They rise, and a new one is above all that there have ever been.
  claim every lot in @lots { lot.number <= @lots_opened }
  // allow(slow-guard): there are about as many lots as troughs and machines.
  claim every j in 0..@lots.size {
    every i in 0..j { @lots[i].number < @lots[j].number }
  }
  claim every method {
    @lots_opened >= old @lots_opened
      and every i in old @lots.size..@lots.size { @lots[i].number > old @lots_opened }
  }
  // No two lots are in the same place.
  // allow(slow-guard): there are about as many lots as troughs and machines.
  claim every i in 0..@lots.size {
    every j in 0..@lots.size { i == j or not @lots[i].shares_place_with(@lots[j]) }
  }
  // Each lot is in a place that the layout has, however that's edited.
  // allow(slow-guard): as above.
  claim every lot in @lots {
    (if lot.stage is :filling | :withering | :ready { @layout.troughs.has(lot.trough) })
      and (if lot.stage is :rolling { lot.roller is some(roller) and @layout.rollers.has(roller) })
      and if lot.stage is :drying { lot.dryer is some(dryer) and @layout.dryers.has(dryer) }
  }
  // Lots stay in the factory, keep their past and their recipes, and are timed by its clock.
  claim every method except [correct, relabel, withdraw, discard, end_drying] {
    @follows_from(old @lots)
  }
  // There's no other way into or out of a machine, and so no short cut to `finished`.
  claim every method except [
    start_rolling,
    end_rolling,
    start_drying,
    end_drying,
    withdraw,
    discard,
  ] {
    every index, lot in @lots {
      lot.is_in_trough() or (old @lots).get(index)?.stage == lot.stage
    }
  }
  claim every method except [advance] { @now == old @now }
  claim every method except [refit] { @layout == old @layout }
  // A delay stands until it's over, or its machine reports another.
  claim every method except [delay] {
    every machine, free_at in old @delays {
      if free_at > old @now { @delays.get(machine) == free_at }
    }
  }

pub Factory is Bytes {
  is_saved = true
  version = 2
  fn upgrade(take old: FactoryV1) -> Factory { from_version_1(old) }
}

// It has all of these lots, in the same order, and any others have just been opened.
spec fn Factory.follows_from(self, earlier: [Lot]) -> Bool {
  earlier.size <= @lots.size and every index, lot in @lots {
    if index < earlier.size {
      lot.follows_from(earlier[index], @now)
    } else {
      lot.is_opened_at(@now, @layout.recipe)
    }
  }
}

spec fn Factory.copies_of(self, basket: Basket) -> Int {
  @queue.count(queued => queued.basket == basket) + @lots.sum(lot => lot.baskets.count_of(basket))
}

spec fn Factory.entries_of(self, change: Correction) -> Int {
  @queue.sum(queued => queued.corrections.count_of(change))
    + @lots.sum(lot => lot.corrections.count_of(change))
}

// Just the basket at this position has left the queue.
spec fn Factory.has_dequeued(self, was: Factory, position: Size) -> Bool {
  position < was.queue.size and @queue == was.queue[..position] + was.queue[position + 1..]
}

spec fn Factory.has_lot_at(self, number: Int, stage: Stage) -> Bool {
  any lot in @lots { lot.number == number and lot.stage == stage }
}

// Of these lots, the one with this number has moved to this stage, and no other has moved.
spec fn Factory.has_moved(self, earlier: [Lot], number: Int, stage: Stage) -> Bool {
  @lots.size == earlier.size and every index, was in earlier {
    @lots[index].stage == if was.number == number { stage } else { was.stage }
  }
}

pub fn Factory.new(layout: Layout, now: Moment) -> Factory { Factory { layout, now } }

// Takes up an edited layout, unless that would leave some leaf with nowhere to be.
pub fn Factory.refit(edit self, layout: Layout) {
  claim if fails { identical(self, old self) }
  claim if succeeds { @layout == layout }

  for lot in @lots {
    is_housed = match lot.stage {
      :queued | :resting | :finished => true
      :filling | :withering | :ready => layout.troughs.has(lot.trough)
      :rolling => layout.rollers.any(roller => lot.is_in_machine(roller))
      :drying => layout.dryers.any(dryer => lot.is_in_machine(dryer))
    }

    if not is_housed {
      fail Refusal {
        reason: "the layout leaves out the place where {lot.label()} is {lot.stage.name}",
      }
    }
  }

  if @queue.first_where(queued => queued.basket.grams > layout.trough_grams) is some(queued) {
    fail Refusal { reason: "the layout's troughs are too small for basket {queued.basket.ticket}" }
  }

  @layout = layout
}

// Whether there's nothing that time could change. A finish that a restart has yet to repeat counts,
// so that it isn't dated by a clock that was set back.
pub fn Factory.is_at_rest(self) -> Bool {
  @lots.is_empty()
    and @queue.is_empty()
    and @delays.all((_, free_at) => free_at <= @now)
    and not @ended.any(ended => ended.ending is :finished)
}

// Moves the clock on, and ends the filling and the withering that have had their time.
pub fn Factory.advance(edit self, now: Moment) {
  require now >= @now or @is_at_rest()
  claim @now == now

  // Time never goes back while there's leaf in the factory.
  claim if @now < old @now { @lots.is_empty() and @queue.is_empty() }

  // If the clock goes back, a delay that's over mustn't begin again, or an old jump mark new leaf.
  if @is_at_rest() {
    @delays.clear()
    @jumped_at = none
  }

  @now = now
  for index in 0..@lots.size {
    if @lots[index].stage is :filling and @lots[index].closes_at() <= now {
      @lots[index].close(now)
    }

    if @lots[index].is_withered(now) { @lots[index].end_withering(now) }
  }
}

pub fn Factory.note_clock_lead(edit self, lead: Duration) { @clock_lead = lead }

// Marks every lot. A basket in the queue passes the mark to the lot that it opens.
pub fn Factory.note_clock_jump(edit self) {
  claim @jumped_at == @now
  claim every lot in @lots { lot.has_doubtful_times }

  @jumped_at = @now
  for index in 0..@lots.size { @lots[index].doubt_times() }
}

// A basket is never split, so one trough has to hold it.
fn Factory.check_load(self, grams: Grams) {
  if grams > @layout.trough_grams {
    fail Refusal { reason: "a trough only holds {show_grams(@layout.trough_grams)}" }
  }
}

// A basket's position in the queue, or else its lot's position and its own in that lot.
type Whereabouts = queued(position: Size) | loaded(index: Size, position: Size)

// A lot's baskets leave with it, so one that has ended isn't searched.
fn Factory.locate(self, ticket: Name) -> Whereabouts? {
  claim match result {
    some(:queued(position)) => @queue.get(position)?.basket.ticket == ticket
    some(:loaded(index, position)) => {
      @lots.get(index) is some(lot) and lot.baskets.get(position)?.ticket == ticket
    }
    none => {
      (every queued in @queue { queued.basket.ticket != ticket }) and every lot in @lots {
        every basket in lot.baskets { basket.ticket != ticket }
      }
    }
  }

  if @queue.find_where(queued => queued.basket.ticket == ticket) is some(position) {
    return :queued(position)
  }

  for index, lot in @lots {
    if lot.baskets.find_where(basket => basket.ticket == ticket) is some(position) {
      return :loaded(index, position)
    }
  }

  none
}

// Finds the basket that a report names.
fn Factory.find_basket(self, ticket: Name) -> Whereabouts {
  @locate(ticket) else fail Refusal { reason: "basket {ticket} isn't here" }
}

fn Factory.basket_at(self, found: Whereabouts) -> Basket {
  match found {
    :queued(position) => @queue[position].basket
    :loaded(index, position) => @lots[index].baskets[position]
  }
}

pub fn Factory.receive(edit self, ticket: Name, plot: Name, grams: Grams) {
  claim fails == old (@locate(ticket) is not none or grams > @layout.trough_grams)
  claim if fails { identical(self, old self) }
  claim if succeeds {
    @queue == old @queue + [Queued { basket: Basket { ticket, plot, grams, arrived: @now } }]
      and @accounts.get(plot)?.received == ((old @accounts).get(plot)?.received else 0) + grams
  }

  claim identical(@lots, old @lots)
  claim every other: Text {
    other == plot or @accounts.get(other) == (old @accounts).get(other)
  }

  claim if @accounts.get(plot) is some(account) {
    spec was = (old @accounts).get(plot) else Account {}
    account.finished == was.finished
      and account.made == was.made
      and account.discarded == was.discarded
  }

  if @locate(ticket) is not none { fail Refusal { reason: "basket {ticket} is already here" } }
  @check_load(grams)
  @accounts.get_or_insert(plot, Account {}).received += grams
  @queue.push(Queued { basket: Basket { ticket, plot, grams, arrived: @now } })
}

// Puts as many of the queued baskets in troughs as it can, oldest first.
pub fn Factory.fill_troughs(edit self) {
  var position = 0
  while position < @queue.size {
    invariant every index, lot in @lots {
      lot.stage is :filling | :withering or (old @lots).get(index) == lot
    }

    if not @place(position) { position += 1 }
  }
}

// Moves one basket from the queue to a lot. Returns false if it has to go on waiting.
fn Factory.place(edit self, position: Size) -> Bool {
  require position < @queue.size

  // A basket takes its changes with it, into the lot that it joins.
  claim if result {
    spec moved = old @queue[position]
    @has_dequeued(old self, position) and any lot in @lots {
      lot.baskets.last() == moved.basket and lot.corrections.ends_with(moved.corrections)
    }
  }

  queued = @queue[position]
  if @open_lot(queued.basket.plot) is some(open) {
    if @lots[open].add(queued, @layout.trough_grams, @now) {
      _ = @queue.remove(position)
      return true
    }

    @lots[open].close(@now)
  }

  trough = @free_trough() else return false
  @lots_opened += 1
  var lot = Lot.new(@lots_opened, trough, @layout.recipe, queued, @now)
  if @jumped_at is some(jump) and queued.basket.arrived <= jump { lot.doubt_times() }
  @lots.push(lot)
  _ = @queue.remove(position)
  true
}

// Returns the position of the lot whose trough is still taking this plot's baskets.
fn Factory.open_lot(self, plot: Name) -> Size? {
  @lots.find_where(lot => lot.stage is :filling and lot.plot == plot)
}

fn Factory.free_trough(self) -> Name? {
  claim if result is some(trough) {
    every lot in @lots { not (lot.is_in_trough() and lot.trough == trough) }
  }

  @layout.troughs.first_where(trough => {
    not @lots.any(lot => lot.is_in_trough() and lot.trough == trough)
  })
}

// Takes a reading of the net weight of the leaf in a trough.
pub fn Factory.weigh(edit self, trough: Name, grams: Grams) {
  claim if fails { identical(self, old self) }

  if not @layout.troughs.has(trough) { fail Refusal { reason: "there's no trough {trough}" } }
  index = @lots.find_where(lot => lot.is_in_trough() and lot.trough == trough)
    else fail Refusal { reason: "{trough} is empty" }

  if @lots[index].stage is :filling { fail Refusal { reason: "{trough} is still filling" } }
  fresh_grams = @lots[index].fresh_grams
  if not withering.is_plausible(grams, fresh_grams) {
    fail Refusal {
      reason: "{show_grams(fresh_grams)} of leaf can't weigh {show_grams(grams)}: check the scale",
    }
  }

  @lots[index].weigh(grams, @now)
  if @lots[index].is_withered(@now) { @lots[index].end_withering(@now) }
}

// Returns the position of the lot that a report names, which has to be at this stage.
fn Factory.find_lot(self, number: Int, stage: Stage) -> Size {
  index = @lots.find_where(lot => lot.number == number)
    else fail Refusal { reason: "L{number} isn't in the factory" }

  found = @lots[index].stage
  if found != stage {
    fail Refusal { reason: "L{number} is {found.name}, not {stage.name}" }
  }

  index
}

// Takes a person's word that a lot has withered, as when its scale has failed.
pub fn Factory.call_ready(edit self, number: Int) {
  claim succeeds == old @has_lot_at(number, :withering)
  claim if fails { identical(self, old self) }
  claim if succeeds { @has_moved(old @lots, number, :ready) }

  index = @find_lot(number, :withering)
  @lots[index].end_withering(@now)
}
