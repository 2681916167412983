// Puts right a basket that was keyed in wrongly, whether it's queued or in a lot.
part of factory

// Gives a basket its true weight, and returns the one that it had.
pub fn Factory.correct(edit self, ticket: Name, grams: Grams) -> Grams {
  claim succeeds
    == old (@locate(ticket) is some(found)
      and (grams <= @layout.trough_grams or grams == @basket_at(found).grams))
  claim if fails or result == grams { identical(self, old self) }

  // Just that basket changes, and the change is listed where the basket is.
  claim if succeeds and old @locate(ticket) is some(found) {
    spec was = (old self).basket_at(found)
    result == was.grams
      and @has_entered(old self, was.plot, Account { received: grams - was.grams })
  }

  claim if succeeds and result != grams and old @locate(ticket) is some(:queued(position)) {
    differs_only_at(@queue, old @queue, position)
      and @queue[position].is_reweighed(old @queue[position], grams, @now)
      and @lots == old @lots
  }

  claim if succeeds and result != grams and old @locate(ticket) is some(:loaded(index, position)) {
    differs_only_at(@lots, old @lots, index)
      and @lots[index].is_reweighed(old @lots[index], position, grams, @layout.trough_grams, @now)
      and @queue == old @queue
  }

  found = @find_basket(ticket)
  basket = @basket_at(found)
  if grams == basket.grams { return grams }
  @check_load(grams)

  match found {
    :queued(position) => @queue[position].correct(grams, @now)
    :loaded(index, position) => @lots[index].correct(position, grams, @layout.trough_grams, @now)
  }

  account_of(edit @accounts, basket.plot).received += grams - basket.grams
  basket.grams
}

// Gives a basket its true plot, and returns the one that it had.
pub fn Factory.relabel(edit self, ticket: Name, plot: Name) -> Name {
  claim succeeds == match old @locate(ticket) {
    some(:queued(_)) => true
    some(:loaded(index, _)) => old (@lots[index].baskets.size == 1 or @lots[index].plot == plot)
    none => false
  }

  claim if fails or result == plot { identical(self, old self) }
  claim if succeeds and old @locate(ticket) is some(found) {
    spec was = (old self).basket_at(found)
    result == was.plot and if result != plot { @has_transferred(old self, was, plot) }
  }

  // Just that basket changes, and the change is listed where the basket is.
  claim if succeeds and result != plot and old @locate(ticket) is some(:queued(position)) {
    differs_only_at(@queue, old @queue, position)
      and @queue[position].is_relabelled(old @queue[position], plot, @now)
      and @lots == old @lots
  }

  claim if succeeds and result != plot and old @locate(ticket) is some(:loaded(index, _)) {
    spec was = old @lots[index]
    spec closes = was.stage is :filling
      and any lot in old @lots { lot.stage is :filling and lot.plot == plot }
    differs_only_at(@lots, old @lots, index)
      and @lots[index].is_relabelled(was, plot, closes, @now)
      and @queue == old @queue
  }

  found = @find_basket(ticket)
  basket = @basket_at(found)
  if plot == basket.plot { return plot }

  match found {
    :queued(position) => @queue[position].relabel(plot, @now)
    :loaded(index, _) => {
      // The others can't change, and leaf from different plots never shares a lot.
      if @lots[index].baskets.size > 1 {
        fail Refusal {
          reason: "basket {ticket} shares {@lots[index].label()} with other baskets of plot "
            + "{basket.plot}, and a lot can't mix plots",
        }
      }

      if @lots[index].stage is :filling and @open_lot(plot) is not none { @lots[index].close(@now) }
      @lots[index].relabel(plot, @now)
    }
  }

  account_of(edit @accounts, basket.plot).received -= basket.grams
  @accounts.get_or_insert(plot, Account {}).received += basket.grams
  basket.plot
}

// Takes a basket that never came off the books, and returns the weight that it had. A lot that's
// left with none is cancelled.
pub fn Factory.withdraw(edit self, ticket: Name) -> Grams {
  claim succeeds == match old @locate(ticket) {
    some(:queued(_)) => true
    some(:loaded(index, _)) =>
      old (@lots[index].baskets.size > 1 or @lots[index].stage is :filling | :withering | :ready)
    none => false
  }

  claim if fails { identical(self, old self) }
  claim if succeeds and old @locate(ticket) is some(found) {
    spec was = (old self).basket_at(found)
    result == was.grams and @has_entered(old self, was.plot, Account { received: -was.grams })
  }

  claim if old @locate(ticket) is some(:queued(position)) {
    @has_dequeued(old self, position) and @lots == old @lots and @ended == old @ended
  }

  // The change is listed in its lot, even if that's the end of the lot.
  claim if succeeds and old @locate(ticket) is some(:loaded(index, position)) {
    spec was = old @lots[index]
    @queue == old @queue
      and if was.baskets.size > 1 {
        differs_only_at(@lots, old @lots, index)
          and @lots[index].is_withdrawn_from(was, position, @layout.trough_grams, @now)
          and @ended == old @ended
      } else {
        @has_ended(old self, index, :cancelled)
          and @ended[@ended.size - 1].lot.is_withdrawn_from(
            was, position, @layout.trough_grams, @now,
          )
      }
  }

  found = @find_basket(ticket)
  basket = @basket_at(found)
  match found {
    :queued(position) => _ = @queue.remove(position)
    :loaded(index, position) => {
      is_only = @lots[index].baskets.size == 1
      if is_only and not @lots[index].is_in_trough() {
        fail Refusal { reason: "{@lots[index].label()} has left its trough: discard it" }
      }

      @lots[index].withdraw(position, @layout.trough_grams, @now)
      if is_only {
        @ended.push(Ended.cut_off(@lots.remove(index), @now, :cancelled))
      }
    }
  }

  account_of(edit @accounts, basket.plot).received -= basket.grams
  basket.grams
}
