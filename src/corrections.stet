// Puts right a basket that was keyed in wrongly, whether it's queued or in a lot.
part of factory

fn Factory.basket_at(self, found: Whereabouts) -> Basket {
  match found {
    :queued(position) => @queue[position]
    :loaded(index, position) => @lots[index].baskets[position]
  }
}

// Gives a basket its true weight, and returns the one that it had.
pub fn Factory.correct(edit self, ticket: Name, grams: Grams) -> Grams {
  found = @find_basket(ticket)
  basket = @basket_at(found)
  if grams == basket.grams { return grams }
  @check_load(grams)

  match found {
    :queued(position) => {
      @queue[position].grams = grams
      @queued_corrections.get_or_insert(ticket, []).push(basket.correction(grams, @now))
    }
    :loaded(index, position) => @lots[index].correct(position, grams, @layout.trough_grams, @now)
  }

  edit account = @accounts.get(basket.plot) else panic("every basket's plot has an account")
  account.received += grams - basket.grams
  basket.grams
}
