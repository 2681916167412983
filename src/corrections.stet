// Puts right a basket that was keyed in wrongly, whether it's queued or in a lot.
part of factory

fn Factory.basket_at(self, found: Whereabouts) -> Basket {
  match found {
    :queued(position) => @queue[position]
    :loaded(index, position) => @lots[index].baskets[position]
  }
}

// Gives a basket its true weight, and returns the one that it had.
pub fn Factory.correct(edit self, ticket: Name, grams: Grams) -> Grams {
  found = @find_basket(ticket)
  basket = @basket_at(found)
  if grams == basket.grams { return grams }
  @check_load(grams)

  match found {
    :queued(position) => {
      @queue[position].grams = grams
      @queued_corrections.get_or_insert(ticket, []).push(basket.correction(grams, @now))
    }
    :loaded(index, position) => @lots[index].correct(position, grams, @layout.trough_grams, @now)
  }

  edit account = @accounts.get(basket.plot) else panic("every basket's plot has an account")
  account.received += grams - basket.grams
  basket.grams
}

// Takes a basket that never came off the books. A lot that's left with none is cancelled.
pub fn Factory.withdraw(edit self, ticket: Name) {
  found = @find_basket(ticket)
  basket = @basket_at(found)
  match found {
    :queued(position) => {
      _ = @queue.remove(position)
      _ = @queued_corrections.swap_remove(ticket)
    }
    :loaded(index, position) => {
      is_only = @lots[index].baskets.size == 1
      if is_only and not @lots[index].is_in_trough() {
        fail Refusal { reason: "{@lots[index].label()} has left its trough: discard it" }
      }

      @lots[index].withdraw(position, @layout.trough_grams, @now)
      if is_only {
        @cut_off.push(CutOff { lot: @lots.remove(index), at: @now, cause: :cancelled })
      }
    }
  }

  edit account = @accounts.get(basket.plot) else panic("every basket's plot has an account")
  account.received -= basket.grams
}
